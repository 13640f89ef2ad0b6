// Patches the gaps in a grid of heights. A gap is a group of missing heights that are joined as
// neighbors, and it's enclosed if none of them is on the grid's border.
part proofs/gaps

import ./drainage { neighbors }
import ./grid { Grid }
import ./patches {
  Region, cuts_a_gap, in_one_gap, is_enclosed, is_missing, is_patched, is_shore,
  none_is_left_enclosed,
}
import ./routes { has_height, height_of, is_on_border, touches }
import ./units { Length }

// Gives all the cells of each enclosed gap the lowest height that's next to that gap.
pub fn patch_gaps(take ground: Grid) -> Grid {
  spec original = old ground
  claim result.rows == original.rows and result.columns == original.columns
  claim every cell, value in result.values { is_patched(original, cell, value) }
  claim every cell in 0..result.values.size { not is_enclosed(result, cell) } by {
    none_is_left_enclosed(original, result, cell)
  }

  claim terminates

  var is_left = ground.values.map(value => value is none)
  for first in 0..is_left.size {
    invariant is_under_way(original, ground, is_left)

    if not is_left[first] { continue }
    spec (unpatched, before) = (ground, is_left)
    gap = gather(ground, first, edit is_left)
    proof gathers_a_whole_gap(original, ground, first, gap, before, is_left)
    if gap.any(index => is_outermost(ground, index)) {
      proof open_gap_is_done(original, gap)
      continue
    }

    height = lowest_beside(ground, gap)
    proof enclosed_gap_is_done(original, gap, height)
    for at, index in gap {
      invariant every cell, value in ground.values {
        value == if gap[..at].has(cell) { some(height) } else { unpatched.values[cell] }
      }

      ground.values[index] = height
    }
  }

  ground
}

// Returns the cells of the gap that `first` is in, and takes them out of those that are left.
//
// From a cell on the left or right border, `neighbors` runs on to the opposite one. That can only
// join two gaps that are both off the map, so it makes no difference.
fn gather(ground: Grid, first: Int, edit is_left: [Bool]) -> List<Int> {
  proved require is_left.size == ground.values.size and is_left.get(first) == true
  proved require every cell, left in is_left { not left or is_missing(ground, cell) }
  claim is_taken_from(ground, first, result, old is_left, is_left)
  claim has_spread(ground, result, result.size, is_left)
  claim terminates

  var gap: List<Int> = [first], done: Size = 0
  is_left[first] = false
  while done < gap.size {
    decreases is_left.count(left => left) + gap.size - done

    index = gap[done]
    spec total = is_left.count(left => left) + gap.size
    for side, neighbor in neighbors(ground, index) {
      invariant is_taken_from(ground, first, gap, old is_left, is_left)
        and has_spread(ground, gap, done, is_left)
      invariant done < gap.size
        and gap[done] == index
        and is_left.count(left => left) + gap.size == total
      invariant every earlier in 0..side { is_left.get(neighbors(ground, index)[earlier]) != true }

      if is_left.get(neighbor) == true {
        proof gap_grows(ground, first, index, neighbor)
        is_left[neighbor] = false
        gap.push(neighbor)
      }
    }

    prove every other, left in is_left {
      if touches(ground, index, other) { not left }
    }

    done += 1
  }

  gap
}

fn is_outermost(ground: Grid, index: Size) -> Bool {
  claim index >= ground.values.size or result == is_on_border(ground, index)

  cell = ground.cell_at(index)
  cell.row == 0
    or cell.row == ground.rows - 1
    or cell.column == 0
    or cell.column == ground.columns - 1
}

fn lowest_beside(ground: Grid, gap: [Int]) -> Length {
  claim is_lowest_beside(ground, gap, result)

  var lowest: Length? = none
  for at, index in gap {
    invariant if lowest is some(height) { is_height_beside(ground, gap, height) }

    for side, neighbor in neighbors(ground, index) {
      invariant every cell in gap[..at] {
        every shore in 0..ground.values.size {
          not touches(ground, cell, shore) or is_no_lower(ground, shore, lowest)
        }
      }

      invariant every earlier in 0..side {
        is_no_lower(ground, neighbors(ground, index)[earlier], lowest)
      }

      if ground.values[neighbor] is some(height) { lowest = min(height, lowest else height) }
    }

    prove every shore in 0..ground.values.size {
      if touches(ground, index, shore) { is_no_lower(ground, shore, lowest) }
    }
  }

  lowest else panic("an enclosed gap has ground around it")
}
