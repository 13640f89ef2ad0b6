import ./flood { Flood }
import ./grid { Cell }
import ./sketch { trench }
import ./units { Depth }

// The catchments along a trench, after pouring on one of its cells.
fn after_pouring(heights: Str, column: Int, depth: Depth) -> List<Length?> {
  var flood = Flood.new(Terrain.new(trench(heights)))
  flood.pour(Cell { row: 1, column }, depth)
  copy flood.catchments().values[heights.size..2 * heights.size]
}

test "each dry pit is a place, and a missing height stays missing" {
  expect after_pouring("825136.", 1, 0) == [-1, 0, 1, 1, 1, -1, none]
}

test "a full pool keeps its own catchment until it merges" {
  expect after_pouring("825136", 1, 8) == [-1, 0, 1, 1, 1, -1]
  expect after_pouring("825136", 1, 9) == [-1, 2, 2, 2, 2, -1]
}

test "all of a joined pool's parts have its name" {
  expect after_pouring("9151519", 5, 8) == [-1, 0, 0, 1, 1, 1, -1]
}
