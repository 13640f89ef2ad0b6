// Why the cells that are gathered are just one gap.
part of gaps

// The cells that are left are whole gaps of the original, which haven't been touched. The others
// are done.
spec fn is_under_way(original: Grid, ground: Grid, is_left: [Bool]) -> Bool {
  ground.rows == original.rows
    and ground.columns == original.columns
    and ground.values.size == original.values.size
    and is_left.size == original.values.size
    and (every cell, value in ground.values {
      is_missing(original, cell) or value == original.values[cell]
    })
    and (every cell, value in ground.values {
      if is_left[cell] {
        is_missing(original, cell) and value is none
      } else {
        is_patched(original, cell, value)
      }
    })
    and every cell, left in is_left {
      every other in 0..is_left.size {
        if left and touches(original, cell, other) and is_missing(original, other) {
          is_left[other]
        }
      }
    }
}

// Whether the first `count` cells of a gap have no neighbor left.
spec fn has_spread(ground: Grid, gap: [Int], count: Int, is_left: [Bool]) -> Bool {
  every at in 0..min(count, gap.size) {
    every other, left in is_left { not (left and touches(ground, gap[at], other)) }
  }
}

// Whether `gap` has just the cells that were left before and no longer are, all in one gap with
// `first`.
spec fn is_taken_from(
  ground: Grid,
  first: Int,
  gap: [Int],
  before: [Bool],
  is_left: [Bool],
) -> Bool {
  is_left.size == before.size
    and gap.has(first)
    and (every cell in gap {
      0 <= cell < before.size and before[cell] and in_one_gap(ground, first, cell)
    })
    and every cell, left in is_left { left == (before[cell] and not gap.has(cell)) }
}

spec fn is_whole_gap(ground: Grid, gap: [Int]) -> Bool {
  every cell in gap {
    is_missing(ground, cell)
      and every other in 0..ground.values.size { in_one_gap(ground, cell, other) == gap.has(other) }
  }
}

spec fn is_lowest_beside(ground: Grid, gap: [Int], height: Length) -> Bool {
  (every cell in gap {
    every shore in 0..ground.values.size {
      if touches(ground, cell, shore) and has_height(ground, shore) {
        height_of(ground, shore) >= height.units
      }
    }
  }) and is_height_beside(ground, gap, height)
}

spec fn is_no_lower(ground: Grid, cell: Int, lowest: Length?) -> Bool {
  not has_height(ground, cell)
    or (lowest is some(height) and height_of(ground, cell) >= height.units)
}

spec fn is_height_beside(ground: Grid, gap: [Int], height: Length) -> Bool {
  any cell in gap {
    any shore in 0..ground.values.size {
      touches(ground, cell, shore) and ground.values[shore] == height
    }
  }
}

proof fn gap_grows(ground: Grid, first: Int, cell: Int, next: Int) {
  require in_one_gap(ground, first, cell), is_missing(ground, next), touches(ground, cell, next)
  claim in_one_gap(ground, first, next)
}

proof fn gathers_a_whole_gap(
  original: Grid,
  ground: Grid,
  first: Int,
  gap: [Int],
  before: [Bool],
  is_left: [Bool],
) {
  require is_under_way(original, ground, before), is_taken_from(ground, first, gap, before, is_left)
  require has_spread(ground, gap, gap.size, is_left)
  claim is_whole_gap(original, gap)
  claim every cell in gap {
    every other in 0..ground.values.size {
      not touches(original, cell, other) or ground.values[other] == original.values[other]
    }
  }

  // No missing neighbor was left out, so these cells are a region that cuts no gap.
  prove not cuts_a_gap(original, Region { cells: gap })
}

proof fn open_gap_is_done(ground: Grid, gap: [Int]) {
  require is_whole_gap(ground, gap), any cell in gap { is_on_border(ground, cell) }
  claim every cell in gap { is_patched(ground, cell, none) }
}

proof fn enclosed_gap_is_done(ground: Grid, gap: [Int], height: Length) {
  require is_whole_gap(ground, gap), every cell in gap { not is_on_border(ground, cell) }
  require is_lowest_beside(ground, gap, height)
  claim every cell in gap { is_patched(ground, cell, height) }
}
