import ./sketch { after_pouring }

// Each overflow's pool, the place that it leads to, its part, its cells and its volume.
fn Flows.spills(self) -> List<(Id, Id?, Id, Int, Volume)> {
  @overflows.map(each => (each.from, each.to, each.part, Int(each.cell_count), each.volume))
}

test "dry ground only has the addition to off the map" {
  expect after_pouring("825136", 1, 0).flows()
    == Flows { additions: [Addition { to: none, cell_count: 14, volume: 0 }], overflows: [] }
}

test "a pool that's just full has an overflow, which may lead to a dry pit" {
  expect after_pouring("825136", 1, 2.999999).flows().spills() == []
  expect after_pouring("825136", 1, 3).flows().spills() == [(0, 1, 0, 1, 0)]
}

test "a pool that's only fed by overflow has nothing added" {
  flows = after_pouring("825136", 1, 5).flows()
  expect flows.additions[1] == Addition { to: 1, cell_count: 3, volume: 0 }
  expect flows.spills() == [(0, 1, 0, 1, 2)]
}

test "water that moved within what's now one pool isn't listed" {
  expect after_pouring("825136", 1, 9).flows().spills() == []
  expect after_pouring("825136", 1, 20).flows().spills() == [(2, none, 2, 4, 7)]
}

test "an overflow counts the cells and the water from further up, whichever way the ids run" {
  expect after_pouring("9786745230", 1, 9).flows().spills()
    == [(0, 1, 0, 1, 8), (1, 2, 1, 3, 7), (2, 3, 2, 5, 6), (3, none, 3, 7, 5)]
  expect after_pouring("0325476879", 8, 9).flows().spills()
    == [(0, none, 0, 7, 5), (1, 0, 1, 5, 6), (2, 1, 2, 3, 7), (3, 2, 3, 1, 8)]
}
