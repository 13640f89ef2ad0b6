// Small grids for tests, drawn as text, and floods on them.
import ./flood { Flood }
import ./grid { Cell, Grid }
import ./terrain { Terrain }
import ./units { Depth, Length }

// Each character is a cell: a digit for its height, or a dot if that's missing.
pub fn sketch(rows: [Str]) -> Grid {
  var values = List<Length?>()
  for row in rows {
    for cell in row.bytes { values.push(cell.to_digit(10).map(digit => Length(digit))) }
  }

  Grid { rows: rows.size, columns: rows[0].size, values }
}

// A cross-section, with a high wall along each side. Its cells are in row 1.
pub fn trench(heights: Str) -> Grid {
  wall = "9".repeat(heights.size)
  sketch([wall, heights, wall])
}

pub fn dry_trench(heights: Str, soak: Depth = 0) -> Flood {
  Flood.new(Terrain.new(trench(heights)), soak)
}

// A trench that has had one pour, on the cell in `column`.
pub fn after_pouring(heights: Str, column: Int, depth: Depth) -> Flood {
  var flood = dry_trench(heights)
  flood.pour(Cell { row: 1, column }, depth)
  flood
}

// The values along a trench, in a grid of its depths or catchments.
pub fn middle_row(grid: Grid) -> List<Length?> { copy grid.values[grid.columns..2 * grid.columns] }
