import ./drainage { find_drainage }
import ./hierarchy { find_hierarchy }
import ./sketch { trench }

// Pours water into one pit, and returns what each layer holds and what ran off.
fn held_after(heights: Str, pit: Id?, water: Water) -> (List<Volume>, Volume) {
  ground = trench(heights)
  depressions = find_hierarchy(ground, find_drainage(ground)).depressions
  var storage = Storage.new(depressions, depressions.count(each => each.children is none))
  storage.pour(depressions, pit, water)
  (storage.layers.map(layer => Volume(layer.held)), storage.ran_off)
}

test "water fills its pit, then the neighbor, then both together, and then runs off" {
  expect held_after("825136", 0, 2.5) == ([2.5, 0, 0], 0)
  expect held_after("825136", 0, 4) == ([3, 1, 0], 0)
  expect held_after("825136", 1, 7) == ([1, 6, 0], 0)
  expect held_after("825136", 0, 10) == ([3, 6, 1], 0)
  expect held_after("825136", 1, 20) == ([3, 6, 4], 7)
  expect held_after("825136", none, 20) == ([0, 0, 0], 20)
}

test "overflow runs down terraces, and never up them" {
  expect held_after("967134", 0, 2) == ([1, 1], 0)
  expect held_after("967134", 1, 9) == ([0, 4], 5)
}

test "where every rim is the same height, water goes from pit to pit and then leaves" {
  expect held_after("5151515", 2, 6) == ([0, 2, 4, 0, 0], 0)
  expect held_after("5151515", each(0, 1, 2), 13) == ([4, 4, 4, 0, 0], 1)
}
