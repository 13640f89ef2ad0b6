import ./flows { Overflow }
import ./grid { Cell }

// The x and y that are written for an outlet which is `steps` cells from the corner on both axes.
fn outlet_fields(west: F64, south: F64, cell_size: F64, steps: Size) -> (Text, Text) {
  outlet = Cell { row: 0, column: steps }
  overflow = Overflow { from: 0, to: none, part: 0, outlet, cell_count: 1, volume: 0 }
  var written = List<u8>()
  write_flows(
    Flows { additions: [], overflows: [overflow] },
    Placement { west, south, cell_size },
    steps + 1,
    bytes => written.extend(bytes),
  )

  csv = written.utf8_lossy()
  fields = csv.lines()[1].split(',').list()
  (fields[3], fields[4])
}

test outlet_fields {
  -0.15, -0.15, 0.1, 1                       => ("0", "0")
  -0.45, -0.0, 0.3, 1                        => ("0", "0.45")
  -1000.05, -999.95, 0.1, 9999               => ("-0.1", "0")
  -1000.0, -999.0, 2000.000000012, 0         => ("1e-08", "1.000000006")
  -1.0, 1.0, 2.0 / 3.0, 0                    => ("-0.66666666667", "1.33333333333")
  -1e12, -999_999_999_999.0, 12.4, 0         => ("-999999999990", "-999999999993")
  -1.5e-300, -1.499999999999e-300, 1e-300, 1 => ("0", "0")
}

type Digits = Int where -100_000_000_000_000 <= it <= 100_000_000_000_000
type HalfCell = Int where 1 <= it <= 10_000_000_000
type Steps = Int where 0 <= it <= 10_000
type Scale = Int where -30 <= it <= -2

// The numbers are whole multiples of 10^scale, so the right answer can be worked out exactly.
test "a coordinate is rounded at its own twelfth digit or its corner's, whichever is larger" (
  digits: Digits,
  half_cell: HalfCell,
  steps: Steps,
  scale: Scale,
) {
  reach = (2 * steps + 1) * half_cell
  corner = each(digits, -reach, digits % 1000 - reach)
  exact = corner + reach
  place = Int(10).pow(max("{max(exact.abs(), corner.abs())}".size - 12, 0))

  // Within a float's error of a tie, it may go either way.
  nearest = [-place / 1000, place / 1000].flat_map(error => {
    [place / 2, (place - 1) / 2].map(half => (exact + error + half).floor_div(place) * place)
  })

  allowed = nearest.map(each => printf.format_double(F64.from_decimal(each, scale), 'g', 12))

  (start, cell_size) = (F64.from_decimal(corner, scale), F64.from_decimal(2 * half_cell, scale))
  expect allowed.has(outlet_fields(start, 1e12, cell_size, steps).0)
  expect allowed.has(outlet_fields(1e12, start, cell_size, steps).1)
}
