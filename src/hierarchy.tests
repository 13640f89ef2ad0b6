import ./drainage { find_drainage }
import ./sketch { sketch, trench }

fn depressions_of(ground: Grid) -> List<Depression> {
  find_hierarchy(ground, find_drainage(ground)).depressions
}

test "two pits spill into each other, and their parent spills off the map" {
  [left, right, both] = depressions_of(trench("825136")) else panic("expected three")
  expect left == Depression {
    children: none,
    parent: 2,
    lowest_cell: Cell { row: 1, column: 1 },
    outlet: Cell { row: 1, column: 2 },
    rim: 5,
    spills_into: 1,
    cell_count: 1,
    capacity: 3,
  }

  expect right.parent == 2 and right.spills_into == 0 and right.capacity == 6
  expect both == Depression {
    children: (0, 1),
    parent: none,
    lowest_cell: Cell { row: 1, column: 3 },
    outlet: Cell { row: 1, column: 5 },
    rim: 6,
    spills_into: none,
    cell_count: 4,
    capacity: 13,
  }
}

test "a depression on a terrace spills into a lower one, and they never merge" {
  depressions = depressions_of(trench("967134"))
  expect depressions.map(each => (each.rim, each.spills_into)) == [(7, 1), (4, none)]
  expect depressions.all(each => each.parent is none)
}

test "depressions that share a rim merge, even if a way off the map is just as low" {
  depressions = depressions_of(trench("5151515"))
  expect depressions.map(each => each.parent) == [3, 3, 4, 4, none]
  expect depressions.map(each => each.spills_into) == [1, 0, 1, 2, none]
  expect depressions.map(each => each.capacity) == [4, 4, 4, 8, 12]
}

test "ground that drains freely has no depressions" {
  expect depressions_of(sketch(["987", "876", "765"])).is_empty()
}

test "of two equally low outlets, water takes the first in reading order" {
  ground = sketch(["999999999", "999333514", "415999999", "999999999"])
  lake = depressions_of(ground)[0]
  expect lake.outlet == Cell { row: 1, column: 6 } and lake.spills_into == 1
}
