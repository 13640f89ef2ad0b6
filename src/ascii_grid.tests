const two_cells = "ncols 2 nrows 1 xllcorner 0 yllcorner 0 cellsize 1\n"

fn values_of(text: Str) -> List<Length?> { parse(text).grid.values }

fn problem_with(text: Str) -> Text {
  _ = parse(text) catch e { return "{e.line}:{e.column} {e.message}" }
  "none"
}

test "a grid is read with its place on the map" {
  raster = parse(
    "\u{feff}NCOLS 3\r\nnrows 2\r\nxllcenter 105\r\nyllcorner -20.5\r\ncellsize 10\r\n"
      + "NODATA_value -1\r\n 1 2.5 -1\r\n-9999\t1e2\r\n0.000001\r\n"
  )
  expect raster.placement == Placement { west: 100.0, south: -20.5, cell_size: 10.0 }
  expect raster.grid == Grid { rows: 2, columns: 3, values: [1, 2.5, none, -9999, 100, 0.000001] }
}

test "gaps are recognized as other programs write them" {
  expect values_of("{two_cells}-9999.0 1") == [none, 1]
  expect values_of("{two_cells}nodata_value nan\nnan 1") == [none, 1]
  expect values_of("{two_cells}nodata_value -3.4028234663852886e+38\n-3.40282e+38 1") == [none, 1]
  expect values_of("{two_cells}nodata_value 0\n0 0.0000001") == [none, 0]
}

test "a gap is recognized when only the header or the cell has it as a 32-bit float" {
  expect values_of("{two_cells}nodata_value -999.9\n-999.9000244140625 1") == [none, 1]
  expect values_of("{two_cells}nodata_value -9999.900390625\n-9999.9 1") == [none, 1]
  expect values_of("{two_cells}nodata_value -99999999\n-100000000 1") == [none, 1]
}

type Thousandths = Int where -900_000_000_000 <= it <= 900_000_000_000

// A marker as it was chosen, and as a 32-bit float with all its digits or with just enough.
fn spellings(marker: F64) -> List<Text> { ["{marker}", "{F64(F32(marker))}", "{F32(marker)}"] }

test "any marker is a gap at either precision, and the next 32-bit float is ground" (
  thousandths: Thousandths,
) {
  marker = F64(thousandths) / 1000.0
  ground = F64(F32(marker).nextafter(each(F32.min_value(), F32.max_value())))
  for in_header in spellings(marker) {
    for in_cell in spellings(marker) {
      values = values_of("{two_cells}nodata_value {in_header}\n{in_cell} {ground}")
      expect values[0] is none and values[1] is not none
    }
  }
}

test "values are rounded to six places" {
  expect values_of("{two_cells}123.45600128173828125 -0.0000006") == [123.456001, -0.000001]
  expect values_of("{two_cells}999999999.999999 -1e9") == [999_999_999.999999, -1_000_000_000]
}

test problem_with {
  ""                             => "1:1 the header has no ncols"
  "ncols 2\nncols 2"             => "2:1 the header gives ncols twice"
  "ncols 2\ndx 2"                => "2:1 unknown header line"
  "ncols two"                    => "1:7 expected a number"
  "ncols 0"                      => "1:8 ncols must be a whole number above 0"
  "ncols 1 nrows 1.5"            => "1:18 nrows must be a whole number above 0"
  "ncols 1 nrows 1 cellsize 0"   => "1:27 cellsize must be above 0"
  "ncols 1 nrows 1 cellsize inf" => "1:29 cellsize must be a finite number"
  "{two_cells}xllcenter 0\n1 2"  => "3:1 the header has xllcorner and xllcenter"
  "{two_cells}1"                 => "2:2 expected 1 by 2 values, but found only 1"
  "{two_cells}1 2 3"             => "2:5 expected 1 by 2 values, but found more"
  "{two_cells}1 2,5"             => "2:3 expected a number"
  "{two_cells}1 inf"             => "2:3 a value must be within 1,000,000,000 of 0"
  "{two_cells}1 -3.4e38"         => "2:3 a value must be within 1,000,000,000 of 0"
}

test "a header that promises a vast grid is refused once the values run out" {
  expect problem_with("ncols 1e15 nrows 1e15 xllcorner 0 yllcorner 0 cellsize 1 7")
    .ends_with("found only 1")
}

type Millionths = Int where 0 <= it <= 1_000_000_000_000_000

test "what is written reads back the same" (first: Millionths, rest: [Millionths?; 5]) {
  var values: List<Length?> = [Length.units(first)]
  for value in rest { values.push(value.map(units => Length.units(units))) }
  raster = Raster {
    placement: Placement { west: -71.25, south: 4_500_000.125, cell_size: 1.0 / 3600.0 },
    grid: Grid { rows: 2, columns: 3, values },
  }

  var written = List<u8>()
  write(raster.placement, raster.grid, bytes => written.extend(bytes))
  expect parse(written.utf8_lossy()) == raster
}

fn lines_up(corner_and_size: Str) -> Bool {
  other = parse("ncols 2 nrows 1 {corner_and_size} 3 4")
  parse("{two_cells}1 2").placement.lines_up_with(other.placement, other.grid)
}

test lines_up {
  "xllcenter .501 yllcenter .5 cellsize 1" => true
  "xllcorner 0 yllcorner 1 cellsize 1"     => false
  "xllcorner 0 yllcorner 0 cellsize 1.06"  => false
}

// Floats of every size, and those on each side of a trillion.
fn far_numbers(bits: u64) -> List<F64> {
  [F64.from_bits(bits), 1e12, F64(1e12).nextafter(F64.max_value()), F64.max_value()]
}

test "a corner, center or cell size is refused by name just when it's beyond a trillion" (
  bits: u64,
) {
  (x_key, y_key) = each(("xllcorner", "yllcenter"), ("xllcenter", "yllcorner"))
  key = each(x_key, y_key, "cellsize")
  number = far_numbers(bits)[each(0..4)] * each(1.0, -1.0)
  lines = [x_key, y_key, "cellsize"].map(name => "{name} {if name == key { number } else { 1.0 }}")
  problem = problem_with("ncols 1 nrows 1 {lines.join(" ")} 5")
  if number.abs() <= 1e12 and (key != "cellsize" or number > 0.0) {
    expect problem == "none"
  } else {
    expect problem.contains("{key} must be")
  }
}

// Every way to put `count` values on lines, as the number that's on each line.
fn layouts(count: Size) -> List<List<Size>> {
  if count == 0 { return [[]] }
  var all = List<List<Size>>()
  for first in 1..=count {
    for rest in layouts(count - first) { all.push([first] + rest) }
  }

  all
}

test "any layout is read in order, unless it has the shape of the header's sizes swapped" {
  (rows, columns) = each((1, 1), (1, 3), (3, 1), (2, 2), (2, 3), (3, 2), (2, 4), (4, 2), (3, 3))
  line_end = each("\n", "\r\n", "\r", " \n\t\n\n ")
  (after_header, last_end) = (each(" ", line_end), each("", line_end))
  header = "ncols {columns} nrows {rows} xllcorner 0 yllcorner 0 cellsize 1{after_header}"
  values = List<Length?>.filled_by(rows * columns, index => Length(index))
  for layout in layouts(values.size) {
    var next = 0, lines = List<Text>()
    for count in layout {
      lines.push(List.filled_by(count, at => "{next + at}").join(" "))
      next += count
    }

    text = "{header}{lines.join(line_end)}{last_end}"
    if rows != columns and layout.size == columns and layout.all(count => count == rows) {
      expect problem_with(text).contains("ncols and nrows")
    } else {
      expect parse(text).grid == Grid { rows, columns, values }
    }
  }
}

// Exponents that reach past both ends of the range of floats.
type Exponent = Int where -400 <= it <= 400

test "a cell that holds the header's marker is missing, however large that is" (
  digits: Int,
  exponent: Exponent,
) {
  marker = "{digits}{each("e{exponent}", "E+99999999999999999999", "0".repeat(400))}"
  expect values_of("{two_cells}nodata_value {marker}\n{marker} {marker}") == [none, none]
}

type Beyond = Int where 309 <= it

test "a number beyond the range of floats is read as the nearest one, wherever it is" (
  exponent: Beyond,
) {
  sign = each("", "+", "-")
  beyond = "{sign}{each("1e{exponent}", "1.797693134862316e308")}"
  file = "ncols 1 nrows 3 xllcorner 0 yllcenter 0 cellsize 1 nodata_value {sign}1.79769e308 "
    + "1 2 {each("3", "1.7977e308", "-1.7977e308", "1.7976e308", "inf")}"

  // With a word on each line, a problem is at the same position however long a number is.
  var words = file.words().map(word => "{word}")
  at = each(1, 3, 5, 7, 9, 11, 12)
  words[at] = "{sign}{F64.max_value()}"
  nearest = words.join("\n")
  words[at] = beyond
  expect problem_with(words.join("\n")) == problem_with(nearest)
  if problem_with(nearest) == "none" { expect parse(words.join("\n")) == parse(nearest) }
}

test "a number is still refused if it only begins like one that's beyond the range" {
  for word in ["1e999x", "-1e999.5", "0x1p9999"] {
    expect problem_with("{two_cells}1 {word}") == "2:3 expected a number"
  }
}
