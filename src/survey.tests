import ./flood { Flood }
import ./grid { Cell }
import ./sketch { trench }
import ./units { Depth }

fn after_pouring(heights: Str, column: Int, depth: Depth) -> Survey {
  var flood = Flood.new(Terrain.new(trench(heights)))
  flood.pour(Cell { row: 1, column }, depth)
  flood.survey()
}

fn Survey.middle_row(self) -> List<Length?> {
  copy @depths.values[@depths.columns..2 * @depths.columns]
}

test "dry ground has no pools, and a missing height has no depth" {
  survey = after_pouring("825136.", 1, 0)
  expect survey.pools.is_empty() and survey.middle_row() == [0, 0, 0, 0, 0, 0, none]
}

test "two pools have their own levels until both reach their rim" {
  survey = after_pouring("825136", 1, 6)
  expect survey.middle_row() == [0, 3, 0, 2.5, 0.5, 0]
  expect survey.pools == [
    Pool { depression: 0, level: 5, volume: 3, cell_count: 1, is_full: true },
    Pool { depression: 1, level: 3.5, volume: 3, cell_count: 2, is_full: false },
  ]
}

test "they merge at the rim, and then rise together" {
  expect after_pouring("825136", 1, 9).pools
    == [Pool { depression: 2, level: 5, volume: 9, cell_count: 3, is_full: false }]
  expect after_pouring("825136", 1, 11).middle_row() == [0, 3.5, 0.5, 4.5, 2.5, 0]
  expect after_pouring("825136", 1, 99).pools
    == [Pool { depression: 2, level: 6, volume: 13, cell_count: 4, is_full: true }]
}

test "depths add up exactly when the water doesn't divide evenly" {
  expect after_pouring("91119", 3, 1).middle_row() == [0, 0.333334, 0.333333, 0.333333, 0]
}

test "two full neighbors are one pool, while a third at their rim is dry" {
  pools = after_pouring("9151519", each(1, 5), 8).pools
  expect pools.map(pool => (pool.level, pool.volume, pool.cell_count, pool.is_full))
    == [(5, 8, 2, true)]
}
