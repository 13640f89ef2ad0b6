import ./sketch { after_pouring, middle_row }

test "dry ground has no pools, and a missing height has no depth" {
  survey = after_pouring("825136.", 1, 0).survey()
  expect survey.pools.is_empty() and middle_row(survey.depths) == [0, 0, 0, 0, 0, 0, none]
}

test "two pools have their own levels until both reach their rim" {
  survey = after_pouring("825136", 1, 6).survey()
  expect middle_row(survey.depths) == [0, 3, 0, 2.5, 0.5, 0]
  expect survey.pools == [
    Pool { depression: 0, level: 5, volume: 3, cell_count: 1, is_full: true },
    Pool { depression: 1, level: 3.5, volume: 3, cell_count: 2, is_full: false },
  ]
}

test "they merge at the rim, and then rise together" {
  expect after_pouring("825136", 1, 9).survey().pools
    == [Pool { depression: 2, level: 5, volume: 9, cell_count: 3, is_full: false }]
  expect middle_row(after_pouring("825136", 1, 11).survey().depths) == [0, 3.5, 0.5, 4.5, 2.5, 0]
  expect after_pouring("825136", 1, 99).survey().pools
    == [Pool { depression: 2, level: 6, volume: 13, cell_count: 4, is_full: true }]
}

test "depths add up exactly when the water doesn't divide evenly" {
  expect middle_row(after_pouring("91119", 3, 1).survey().depths)
    == [0, 0.333334, 0.333333, 0.333333, 0]
}

test "two full neighbors are one pool, while a third at their rim is dry" {
  pools = after_pouring("9151519", each(1, 5), 8).survey().pools
  expect pools.map(pool => (pool.level, pool.volume, pool.cell_count, pool.is_full))
    == [(5, 8, 2, true)]
}
