import ./sketch { dry_trench, sketch, trench }
import ./units { Length }

test "rain falls on every cell that has a height" {
  var flood = dry_trench("825136.")
  flood.rain(0.5)
  expect flood.balance() == Balance { added: 10, stored: 2, ran_off: 8 }
  flood.rain(10)
  expect flood.balance() == Balance { added: 210, stored: 13, ran_off: 197 }
}

test "water is poured on one cell, and runs off if that's on the border" {
  var flood = dry_trench("825136")
  flood.pour(Cell { row: 1, column: 4 }, 2.5)
  flood.pour(Cell { row: 0, column: 1 }, 1)
  expect flood.balance() == Balance { added: 3.5, stored: 2.5, ran_off: 1 }
}

test "a grid of rain adds nothing where a depth or a height is missing" {
  var flood = dry_trench("825136.")
  flood.rain_by_cell(sketch(["1000000", "02.3009", "......."]))
  expect flood.balance() == Balance { added: 6, stored: 5, ran_off: 1 }
}

test "water that can't be added is refused, and none of it is kept" {
  var flood = dry_trench("825136.")
  inside = Cell { row: 1, column: 1 }
  flood.pour(inside, 1)

  expect flood.pour(Cell { row: 3, column: 0 }, 1) fails :outside_grid(_)
  expect flood.pour(Cell { row: 1, column: 6 }, 1) fails :no_height(_)
  expect flood.pour(inside, Length.units(Int.max_value())) fails :too_much_water
  expect flood.rain(Length.units(Int.max_value() / each(1, 20))) fails :too_much_water
  expect flood.rain_by_cell(sketch([
    "111", "111", "111", "111", "111", "111", "111",
  ])) fails :different_size

  var depths = trench("1111111")
  depths.values[20] = -1
  expect flood.rain_by_cell(depths) fails :negative_depth(Cell { row: 2, column: 6 })
  depths.values[20] = Length.units(Int.max_value()) - each(Length(0), Length(123))
  expect flood.rain_by_cell(depths) fails :too_much_water

  expect flood.balance() == Balance { added: 1, stored: 1, ran_off: 0 }
}

test "every cell that has a height soaks up the depth once, however the water comes" {
  var flood = dry_trench("825136.", soak: 2)
  flood.rain(0.5)
  expect flood.balance() == Balance { soaked: 10, added: 0, stored: 0, ran_off: 0 }
  flood.pour(Cell { row: 1, column: 1 }, 2)
  expect flood.balance() == Balance { soaked: 11.5, added: 0.5, stored: 0.5, ran_off: 0 }
  flood.rain_by_cell(sketch(["3000000", "01.1009", "......."]))
  expect flood.balance() == Balance { soaked: 14, added: 3, stored: 1.5, ran_off: 1.5 }
  flood.rain(1.5)
  expect flood.balance() == Balance { soaked: 40, added: 7, stored: 4, ran_off: 3 }
  flood.rain(1)
  expect flood.balance() == Balance { soaked: 40, added: 27, stored: 8, ran_off: 19 }
  expect flood.balance().fell() == 67
}

test "water that runs onto a cell doesn't soak in, but what falls on it under a pool does" {
  var flood = dry_trench("825136", soak: 1)
  flood.pour(Cell { row: 1, column: 4 }, 5)
  expect flood.balance() == Balance { soaked: 1, added: 4, stored: 4, ran_off: 0 }
  flood.pour(Cell { row: 1, column: 3 }, 1)
  expect flood.balance() == Balance { soaked: 2, added: 4, stored: 4, ran_off: 0 }
}

test "the limit on water counts what soaked in, and refused water doesn't wet the soil" {
  most = Length.units(Int.max_value())
  var flood = dry_trench("825136", soak: each(Length(5), most))
  flood.pour(Cell { row: 1, column: 1 }, most - 1)
  (before, other) = (flood.balance(), Cell { row: 1, column: 3 })

  expect flood.pour(other, 1.000001) fails :too_much_water
  expect flood.rain(0.1) fails :too_much_water
  expect flood.rain_by_cell(sketch(["......", "...11.", "......"])) fails :too_much_water
  expect flood.balance() == before

  flood.pour(other, 1)
  expect flood.balance().fell().units == most.units and flood.balance().added == before.added
}
