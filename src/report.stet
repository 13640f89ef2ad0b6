// The command's tables, as CSV. Each volume is given twice: exactly, as a depth on one cell, and in
// cubic units, to 12 digits.
import printf
import ./ascii_grid { Placement }
import ./flood { Balance }
import ./flows { Flows }
import ./hierarchy { Id }
import ./survey { Pool }
import ./terrain { Terrain }
import ./units { Length, Volume }

pub fn write_depressions<E>(terrain: Terrain, cell_size: F64, add: fn([u8]) fails E) fails E {
  add("id,parent,first_child,second_child,lowest_row,lowest_column,lowest_height,")
  add("outlet_row,outlet_column,rim,spills_into,cells,capacity,cubic_capacity\n")
  for id, depression in terrain.depressions {
    children = depression.children.map(((first, second)) => "{first},{second}") else ","
    lowest = depression.lowest_cell
    lowest_height = terrain.ground.get(lowest) else panic("a pit has a height")
    add("{id},{id_field(depression.parent)},{children},")
    add("{lowest.row},{lowest.column},{length_field(lowest_height)},")
    add("{depression.outlet.row},{depression.outlet.column},{length_field(depression.rim)},")
    add("{id_field(depression.spills_into)},{depression.cell_count},")
    add("{volume_fields(depression.capacity, cell_size)}\n")
  }
}

pub fn write_pools<E>(terrain: Terrain, pools: [Pool], cell_size: F64, add: fn([u8]) fails E)
    fails E {
  add("depression,lowest_row,lowest_column,level,is_full,cells,volume,cubic_volume,joined_with\n")
  for pool in pools {
    lowest = terrain.depressions[pool.depression].lowest_cell
    add("{pool.depression},{lowest.row},{lowest.column},{length_field(pool.level)},")
    add("{pool.is_full},{pool.cell_count},{volume_fields(pool.volume, cell_size)},")
    add("{pool.joined_with.map(id => "{id}").join(" ")}\n")
  }
}

pub fn write_flows<E>(flows: Flows, placement: Placement, rows: Size, add: fn([u8]) fails E)
    fails E {
  add("from,to,part,outlet_x,outlet_y,cells,volume,cubic_volume\n")
  for addition in flows.additions {
    add("added,{place_field(addition.to)},,,,{addition.cell_count},")
    add("{volume_fields(addition.volume, placement.cell_size)}\n")
  }

  (x_power, y_power) = (leading_power(placement.west), leading_power(placement.south))
  for overflow in flows.overflows {
    (x, y) = placement.center_of(overflow.outlet, rows)
    add("{overflow.from},{place_field(overflow.to)},{overflow.part},")
    add("{coordinate_field(x, x_power)},{coordinate_field(y, y_power)},{overflow.cell_count},")
    add("{volume_fields(overflow.volume, placement.cell_size)}\n")
  }
}

pub fn balance_table(balance: Balance, cell_size: F64, shows_soil: Bool) -> Text {
  soil_rows = "fell,{volume_fields(balance.fell(), cell_size)}\n"
    + "soaked,{volume_fields(balance.soaked, cell_size)}\n"
  "water,volume,cubic_volume\n"
    + (if shows_soil { soil_rows } else { "" })
    + "added,{volume_fields(balance.added, cell_size)}\n"
    + "stored,{volume_fields(balance.stored, cell_size)}\n"
    + "ran_off,{volume_fields(balance.ran_off, cell_size)}\n"
}

fn id_field(id: Id?) -> Text { id.map(number => "{number}") else "" }

fn place_field(place: Id?) -> Text { place.map(id => "{id}") else "off_map" }

fn float_field(number: F64) -> Text { printf.format_double(number, 'g', 12) }

// The power of ten that a number's first digit stands for, as 3 for -1000.05. It's none for 0.
fn leading_power(number: F64) -> Int? {
  (digits, exponent) = number.decimal_digits() else panic("a corner is finite")
  if digits == 0 { none } else { digits.abs().ilog10() + exponent }
}

// A coordinate is a sum that starts from the corner, so it's no more precise than the corner is. If
// its own first digit comes later than the corner's, it's rounded at the corner's twelfth.
fn coordinate_field(coordinate: F64, corner_power: Int?) -> Text {
  power = corner_power else return float_field(coordinate)
  if coordinate.abs() >= F64.from_decimal(1, power) { return float_field(coordinate) }
  float_field(round_at_power(coordinate, power - 11))
}

// Rounds to a multiple of ten to the `power`. It goes by way of an Int, so it never gives -0.
fn round_at_power(number: F64, power: Int) -> F64 {
  (digits, exponent) = number.decimal_digits() else panic("a coordinate is finite")
  if exponent >= power { return F64.from_decimal(digits, exponent) }

  // A float has at most 17 digits, so a step that's too large for an Int leaves none.
  step = Int(10).checked_pow(power - exponent) else return 0.0
  F64.from_decimal(digits.mul_div(1, step, :half_even) else panic("it only shrinks"), power)
}

fn length_field(length: Length) -> Text { length.text().without_trailing_zeros() }

fn volume_fields(volume: Volume, cell_size: F64) -> Text {
  cubic = float_field(F64(volume) * cell_size * cell_size)
  "{volume.text().without_trailing_zeros()},{cubic}"
}

test volume_fields {
  1.5, 30.0 => "1.5,1350"
  3, 0.1    => "3,0.03"
  0, 2.0    => "0,0"
}
