// Patches the gaps in a grid of heights. A gap is a group of missing heights that are joined as
// neighbors, and it's enclosed if none of them is on the grid's border.
import ./drainage { neighbors }
import ./grid { Grid }
import ./units { Length }

// Gives all the cells of each enclosed gap the lowest height that's next to that gap.
pub fn patch_gaps(take ground: Grid) -> Grid {
  var is_left = ground.values.map(value => value is none)
  for first in 0..is_left.size {
    if not is_left[first] { continue }
    gap = gather(ground, first, edit is_left)
    if gap.any(index => is_outermost(ground, index)) { continue }
    height = lowest_beside(ground, gap)
    for index in gap { ground.values[index] = height }
  }

  ground
}

// Returns the cells of the gap that `first` is in, and takes them out of those that are left.
//
// From a cell on the left or right border, `neighbors` runs on to the opposite one. That can only
// join two gaps that are both off the map, so it makes no difference.
fn gather(ground: Grid, first: Int, edit is_left: [Bool]) -> List<Int> {
  var gap: List<Int> = [first], done: Size = 0
  is_left[first] = false
  while done < gap.size {
    for neighbor in neighbors(ground, gap[done]) {
      if is_left.get(neighbor) == true {
        is_left[neighbor] = false
        gap.push(neighbor)
      }
    }

    done += 1
  }

  gap
}

fn is_outermost(ground: Grid, index: Size) -> Bool {
  cell = ground.cell_at(index)
  cell.row == 0
    or cell.row == ground.rows - 1
    or cell.column == 0
    or cell.column == ground.columns - 1
}

fn lowest_beside(ground: Grid, gap: [Int]) -> Length {
  var lowest: Length? = none
  for index in gap {
    for neighbor in neighbors(ground, index) {
      if ground.values[neighbor] is some(height) { lowest = min(height, lowest else height) }
    }
  }

  lowest else panic("an enclosed gap has ground around it")
}
