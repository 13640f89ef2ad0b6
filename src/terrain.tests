import ./sketch { sketch, trench }

test "each cell that has a height is in one catchment" {
  expect Terrain.new(trench("925139.")).catchments == Catchments { of_pits: [1, 3], off_map: 16 }
}

test "heights may be a billion either way, and no more" {
  var ground = sketch(["999", "919", "999"])
  ground.values.fill(1_000_000_000)
  ground.values[4] = -1_000_000_000
  expect Terrain.new(ground).depressions[0].capacity == 2_000_000_000

  ground.values[5] = each(1_000_000_000.000001, Length.units(Int.min_value()))
  expect Terrain.new(ground) fails :height_out_of_range(Cell { row: 1, column: 2 })
}

// Two halves that each fit are tried too, since their sum is worked out separately.
test "a depression that's too large to count is refused" {
  is_divided = each(false, true)
  values = List<Length?>.filled_by(80 * 80, index => {
    is_wall = index / 80 is 0 | 79 or index % 80 is 0 | 79 or (is_divided and index % 80 == 40)
    if is_wall { 1_000_000_000 } else { -1_000_000_000 }
  })

  expect Terrain.new(Grid { rows: 80, columns: 80, values }) fails :too_large
}
