import ./sketch { sketch, trench }

test "each catchment gets what the soil leaves, before and after it's saturated" {
  terrain = Terrain.new(trench("925139."))
  var soil = Soil.new(terrain.ground, 2)
  depths = sketch(["3000000", "05.1309", "......."]).values
  expect soak_rain(edit soil, terrain, :by_cell(depths)) == Runoff { of_pits: [3, 1], off_map: 1 }
  expect soak_rain(edit soil, terrain, :even(2)) == Runoff { of_pits: [2, 3], off_map: 2 }
  expect soil.is_saturated()
  expect soak_rain(edit soil, terrain, :even(2)) == Runoff { of_pits: [2, 6], off_map: 32 }
}
