// The example in README.md, which sees the library as another project would.
import basins { Balance, Cell, Flood, Grid, Terrain }

test "a bowl keeps the water that reaches it" {
  ground = Grid { rows: 3, columns: 4, values: [9, 9, 9, 9, 9, 1, 2, 4, 9, 9, 9, 9] }
  var flood = Flood.new(Terrain.new(ground))
  expect flood.terrain.depressions[0].capacity == 5

  flood.rain(0.5)
  flood.pour(Cell { row: 1, column: 2 }, 2)
  expect flood.balance() == Balance { added: 8, stored: 3, ran_off: 5 }

  survey = flood.survey()
  expect survey.pools[0].level == 3
  expect survey.depths.get(Cell { row: 1, column: 1 }) == 2

  expect flood.catchments().get(Cell { row: 1, column: 2 }) == 0
  expect flood.flows().additions[0] == basins.Addition { to: 0, cell_count: 2, volume: 3 }
}

test "the soil takes the first of the rain" {
  ground = Grid { rows: 3, columns: 4, values: [9, 9, 9, 9, 9, 1, 2, 4, 9, 9, 9, 9] }
  var flood = Flood.new(Terrain.new(ground), soak: 0.02)
  flood.rain(0.05)
  expect flood.balance() == Balance { soaked: 0.24, added: 0.36, stored: 0.06, ran_off: 0.3 }
  expect flood.balance().fell() == 0.6
}

test "a grid file is read, and its depths are written" {
  header = "ncols 3\nnrows 3\nxllcorner 0\nyllcorner 0\ncellsize 1\nNODATA_value -9999\n"
  raster = basins.parse_grid("{header}5 5 5\n5 1 5\n5 5 5\n")
  var flood = Flood.new(Terrain.new(raster.grid))
  flood.rain(9)

  var written = List<u8>()
  basins.write_grid(raster.placement, flood.survey().depths, line => written.extend(line))
  expect written.utf8() == "{header}0 0 0\n0 4 0\n0 0 0\n"
}

test "a missing height drains a bowl, unless it's patched first" {
  ground = Grid { rows: 3, columns: 4, values: [9, 9, 9, 9, 9, none, 2, 4, 9, 9, 9, 9] }
  expect Terrain.new(ground).depressions.is_empty()
  expect Terrain.new(basins.patch_gaps(ground)).depressions[0].capacity == 4
}
