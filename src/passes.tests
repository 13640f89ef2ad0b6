import ./drainage { find_drainage }
import ./sketch { sketch, trench }

fn passes_of(ground: Grid) -> List<Pass> { find_passes(ground, find_drainage(ground)) }

test "each two catchments get their lowest pass, and the lowest comes first" {
  passes = passes_of(trench("815236"))
  expect passes.map(pass => pass.height) == [5, 6, 8]
  expect passes.map(pass => pass.saddle) == [8, 11, 6]
  expect passes.map(pass => pass.sides) == [(0, 1), (1, none), (none, 0)]
}

test "of equally low passes, the first in reading order is kept" {
  expect passes_of(sketch(["995", "519", "959"])).map(pass => pass.saddle) == [2]
}
