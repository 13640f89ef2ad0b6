// Reads and writes the ESRI ASCII grid format (.asc), which most GIS programs can export.
import scan
import ./grid { Cell, Grid }
import ./units { Length }

// Where a grid lies on the map: its lower left corner, and the side of one square cell.
pub data Placement { west: F64, south: F64, cell_size: F64 }

// A corner may be half a cell further out than the center that a header gives.
spec fn Placement.is_in_range(self) -> Bool {
  @west.abs() <= 2e12 and @south.abs() <= 2e12 and 0.0 < @cell_size <= 1e12
}

pub data Raster { placement: Placement, grid: Grid }

// The format's value for a missing cell, unless the header gives another.
const default_no_data = -9999

// Numbers are read as floats. Up to this size, a float still has all six decimal places right.
const largest_value = 1_000_000_000

// A corner, a center or a cell size. Nothing that's worked out from these can reach infinity.
const largest_distance = 1_000_000_000_000

const spaces = ascii_set(" \t\r\n")
const line_ends = ascii_set("\r\n")

type Key = ncols | nrows | xllcorner | xllcenter | yllcorner | yllcenter | cellsize | nodata_value

type Header { numbers: Map<Key, F64> }

// Values are rounded to six decimal places.
pub fn parse(text: Str) -> Raster fails scan.ParseError {
  // The corner can be written out, and any volume can be given in cubic units.
  claim if succeeds { result.placement.is_in_range() }

  var input = scan.new(text.trim_prefix("\u{feff}"))
  header = read_header(edit input)
  columns = header.count(:ncols, input)
  rows = header.count(:nrows, input)
  placement = header.placement(input)
  no_data = header.numbers.get(:nodata_value) else F64(default_no_data)
  at_values = copy input

  // The list grows as it's read, so that a wrong header can't use up the memory.
  var values = List<Length?>()
  for _ in 0..rows {
    for _ in 0..columns {
      if input.skip_to_token() is none {
        fail input.error("expected {rows} by {columns} values, but found only {values.size}")
      }

      values.push(read_value(edit input, no_data))
    }
  }

  if input.skip_to_token() is not none {
    fail input.error("expected {rows} by {columns} values, but found more")
  }

  // Rows may be wrapped in any other way, but this shape is more likely a mistake in the header.
  if rows != columns and has_on_each_line(at_values, rows) {
    shapes = "{columns.with_noun("line", "lines")} of {rows.with_commas()}, "
      + "not {rows.with_noun("line", "lines")} of {columns.with_commas()}"
    fail at_values.error("ncols and nrows look swapped: the values are on {shapes}")
  }

  Raster { placement, grid: Grid { rows, columns, values } }
}

// Whether each line that isn't blank has `count` words, from the word that `input` is at. It stops
// at the first word that shows otherwise, so it reads little of a usual file.
fn has_on_each_line(take input: scan.Scanner, count: Size) -> Bool {
  while not input.is_at_end() {
    for word in 1..=count {
      _ = input.eat_until_one_of(spaces)
      end = input.offset()
      ends_line =
        input.skip_to_token() is none or input.text_since(end).find_in(line_ends) is not none
      if ends_line != (word == count) { return false }
    }
  }

  true
}

fn read_header(edit input: scan.Scanner) -> Header {
  var numbers = Map<Key, F64>()
  while input.skip_to_token() is some(first) and first.is_letter() {
    start = input.offset()
    var after_word = copy input
    word = after_word.eat_until_one_of(spaces)
    if word.bytes.to_inf_or_nan() is not none { break }  // That's the first cell.

    key = Key.from_name(word.lower_ascii()) else fail input.error("unknown header line")
    if numbers.has(key) {
      fail input.error_at(start, "the header gives {key.name} twice")
    }

    input = after_word
    numbers[key] = read_number(edit input)
  }

  Header { numbers }
}

// In Header's methods, `input` is at the end of the header, which is where a problem is reported.
fn Header.finite(self, key: Key, input: scan.Scanner) -> F64 {
  number = @numbers.get(key) else fail input.error("the header has no {key.name}")
  if not number.is_finite() { fail input.error("{key.name} must be a finite number") }
  number
}

fn Header.count(self, key: Key, input: scan.Scanner) -> Size {
  claim if succeeds { result > 0 }

  number = @finite(key, input)
  if number.to_int(1, 1 << 56) is some(count) and F64(count) == number { return count }
  fail input.error("{key.name} must be a whole number above 0")
}

fn Header.distance(self, key: Key, input: scan.Scanner) -> F64 {
  number = @finite(key, input)
  if number.abs() <= F64(largest_distance) { return number }
  fail input.error("{key.name} must be within {largest_distance.with_commas()} of 0")
}

fn Header.placement(self, input: scan.Scanner) -> Placement {
  cell_size = @distance(:cellsize, input)
  if cell_size <= 0.0 { fail input.error("cellsize must be above 0") }
  Placement {
    west: @corner(:xllcorner, :xllcenter, cell_size, input),
    south: @corner(:yllcorner, :yllcenter, cell_size, input),
    cell_size,
  }
}

// A header places the lower left cell by either its corner or its center.
fn Header.corner(self, corner: Key, center: Key, cell_size: F64, input: scan.Scanner) -> F64 {
  if not @numbers.has(center) { return @distance(corner, input) }
  if @numbers.has(corner) {
    fail input.error("the header has {corner.name} and {center.name}")
  }

  @distance(center, input) - cell_size / 2.0
}

fn read_number(edit input: scan.Scanner) -> F64 {
  _ = input.skip_to_token()
  start = input.offset()
  word = input.eat_until_one_of(spaces)
  word.parse_float() catch e {
    match e {
      // The lowest float is a common marker, and rounding it to 15 digits takes it out of range.
      :too_large => if word.starts_with("-") { -F64.max_value() } else { F64.max_value() }
      :malformed => word.bytes.to_inf_or_nan() else fail input.error_at(start, "expected a number")
    }
  }
}

fn read_value(edit input: scan.Scanner, no_data: F64) -> Length? {
  start = input.offset()
  number = read_number(edit input)
  if number == no_data or number.is_nan() { return none }
  if number.abs() <= F64(largest_value) {
    // Most grids are 32-bit floats, so a marker of -999.9 may be -999.9000244140625 in the cells.
    if F32(number) == F32(no_data) { return none }
    return Length.units((number * 1e6).round().to_int() else panic("its range was just tested"))
  }

  // Many grids mark gaps with the lowest 32-bit float, and print it to fewer digits in the cells
  // than in the header.
  if (number / no_data - 1.0).abs() < 1e-5 { return none }
  fail input.error_at(start, "a value must be within {largest_value.with_commas()} of 0")
}

// Passes the file to `add`, a line at a time. A missing value is written as -9999, so this is for
// grids such as depths, where no real value is.
pub fn write<E>(placement: Placement, grid: Grid, add: fn([u8]) fails E) fails E {
  add("ncols {grid.columns}\nnrows {grid.rows}\n")
  add("xllcorner {placement.west}\nyllcorner {placement.south}\n")
  add("cellsize {placement.cell_size}\nNODATA_value {default_no_data}\n")

  var line = ""
  for row in grid.values.chunks(grid.columns) {
    line.clear()
    for column, value in row {
      if column > 0 { line.push(' ') }
      line.add((value else Length(default_no_data)).text().without_trailing_zeros())
    }

    line.push('\n')
    add(line)
  }
}

// The map's x and y at the center of a cell, in a grid that has `rows` rows.
pub fn Placement.center_of(self, cell: Cell, rows: Size) -> (F64, F64) {
  (
    @west + (F64(cell.column) + 0.5) * @cell_size,
    @south + (F64(rows - cell.row) - 0.5) * @cell_size,
  )
}

// Whether a grid would cover the same cells with either placement. Programs round a header's
// numbers differently, so its edges only have to agree to a tenth of a cell.
pub fn Placement.lines_up_with(self, other: Placement, grid: Grid) -> Bool {
  west_gap = other.west - @west
  south_gap = other.south - @south
  stretch = other.cell_size - @cell_size
  east_gap = west_gap + stretch * F64(grid.columns)
  north_gap = south_gap + stretch * F64(grid.rows)
  [west_gap, south_gap, east_gap, north_gap].all(gap => gap.abs() <= @cell_size / 10.0)
}
