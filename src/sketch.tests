// Small grids for tests, drawn as text.
import ./grid { Grid }
import ./units { Length }

// Each character is a cell: a digit for its height, or a dot if that's missing.
pub fn sketch(rows: [Str]) -> Grid {
  var values = List<Length?>()
  for row in rows {
    for cell in row.bytes { values.push(cell.to_digit(10).map(digit => Length(digit))) }
  }

  Grid { rows: rows.size, columns: rows[0].size, values }
}

// A cross-section, with a high wall along each side. Its cells are in row 1.
pub fn trench(heights: Str) -> Grid {
  wall = "9".repeat(heights.size)
  sketch([wall, heights, wall])
}
