import ./sketch { after_pouring, middle_row }

test "each dry pit is a place, and a missing height stays missing" {
  expect middle_row(after_pouring("825136.", 1, 0).catchments()) == [-1, 0, 1, 1, 1, -1, none]
}

test "a full pool keeps its own catchment until it merges" {
  expect middle_row(after_pouring("825136", 1, 8).catchments()) == [-1, 0, 1, 1, 1, -1]
  expect middle_row(after_pouring("825136", 1, 9).catchments()) == [-1, 2, 2, 2, 2, -1]
}

test "all of a joined pool's parts have its name" {
  expect middle_row(after_pouring("9151519", 5, 8).catchments()) == [-1, 0, 0, 1, 1, 1, -1]
}
