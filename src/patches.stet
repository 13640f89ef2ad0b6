// What it means for a grid's gaps to be patched. These are terms for claims, and never run.
import ./grid { Grid }
import ./routes { has_height, height_of, is_on_border, touches }
import ./units { Length }

pub spec fn is_missing(ground: Grid, cell: Int) -> Bool {
  0 <= cell < ground.values.size and ground.values[cell] is none
}

// Some of a grid's cells.
pub spec data Region { cells: List<Int> }

// Whether two missing heights are joined as neighbors, directly or through others. That's so if
// every region that has one and not the other cuts between two such neighbors. Since `touches` also
// holds across the left and right borders, two gaps that are both off the map may count as one.
pub spec fn in_one_gap(ground: Grid, cell: Int, other: Int) -> Bool {
  opaque

  claim not result or (is_missing(ground, cell) and is_missing(ground, other))
  claim cell != other or result == is_missing(ground, cell)

  is_missing(ground, cell) and is_missing(ground, other) and every region: Region {
    region.cells.has(cell) == region.cells.has(other) or cuts_a_gap(ground, region)
  }
}

pub spec fn cuts_a_gap(ground: Grid, region: Region) -> Bool {
  any cell in region.cells {
    any other in 0..ground.values.size {
      is_missing(ground, cell)
        and is_missing(ground, other)
        and touches(ground, cell, other)
        and not region.cells.has(other)
    }
  }
}

pub spec fn is_enclosed(ground: Grid, cell: Int) -> Bool {
  is_missing(ground, cell) and every other in 0..ground.values.size {
    not (in_one_gap(ground, cell, other) and is_on_border(ground, other))
  }
}

// Whether `shore` has a height, and is next to the gap that `cell` is in.
pub spec fn is_shore(ground: Grid, cell: Int, shore: Int) -> Bool {
  has_height(ground, shore) and any other in 0..ground.values.size {
    in_one_gap(ground, cell, other) and touches(ground, other, shore)
  }
}

// A cell of an enclosed gap takes the lowest height on that gap's shore. Any other stays as it was.
pub spec fn is_patched(ground: Grid, cell: Int, value: Length?) -> Bool {
  opaque

  claim if has_height(ground, cell) and value == ground.values[cell] { result }

  if not is_enclosed(ground, cell) { return ground.values.get(cell) == some(value) }
  height = value else return false
  (every shore in 0..ground.values.size {
    not is_shore(ground, cell, shore) or height_of(ground, shore) >= height.units
  })
    and any shore in 0..ground.values.size {
      is_shore(ground, cell, shore) and height_of(ground, shore) == height.units
    }
}

// Patching leaves no enclosed gap.
pub proof fn none_is_left_enclosed(ground: Grid, patched: Grid, cell: Int) {
  require patched.rows == ground.rows, patched.columns == ground.columns
  require every each, value in patched.values { is_patched(ground, each, value) }
  claim not is_enclosed(patched, cell)

  prove patched.values.size == ground.values.size
  prove every each in 0..ground.values.size {
    is_missing(patched, each) == (is_missing(ground, each) and not is_enclosed(ground, each))
  }

  prove every edge in 0..ground.values.size {
    if is_missing(patched, cell) and in_one_gap(ground, cell, edge) and is_on_border(ground, edge) {
      in_one_gap(patched, cell, edge)
    }
  } by {
    prove every region: Region {
      if not cuts_a_gap(patched, region) { region.cells.has(cell) == region.cells.has(edge) }
    } by {
      rest = Region { cells: region.cells.filter(each => is_missing(patched, each)) }
      prove every one in rest.cells {
        every other in 0..ground.values.size {
          if is_missing(ground, other) and touches(ground, one, other) { rest.cells.has(other) }
        }
      } by {
        neighbors_are_alike(ground, one, other)
      }

      prove not cuts_a_gap(ground, rest)
    }
  }
}

proof fn neighbors_are_alike(ground: Grid, cell: Int, other: Int) {
  require is_missing(ground, cell), is_missing(ground, other), touches(ground, cell, other)
  claim is_enclosed(ground, cell) == is_enclosed(ground, other)
}
