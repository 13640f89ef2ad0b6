import ./sketch { sketch, trench }

fn dry(heights: Str) -> Flood { Flood.new(Terrain.new(trench(heights))) }

test "rain falls on every cell that has a height" {
  var flood = dry("825136.")
  flood.rain(0.5)
  expect flood.balance() == Balance { added: 10, stored: 2, ran_off: 8 }
  flood.rain(10)
  expect flood.balance() == Balance { added: 210, stored: 13, ran_off: 197 }
}

test "water is poured on one cell, and runs off if that's on the border" {
  var flood = dry("825136")
  flood.pour(Cell { row: 1, column: 4 }, 2.5)
  flood.pour(Cell { row: 0, column: 1 }, 1)
  expect flood.balance() == Balance { added: 3.5, stored: 2.5, ran_off: 1 }
}

test "a grid of rain adds nothing where a depth or a height is missing" {
  var flood = dry("825136.")
  flood.rain_by_cell(sketch(["1000000", "02.3009", "......."]))
  expect flood.balance() == Balance { added: 6, stored: 5, ran_off: 1 }
}

test "water that can't be added is refused, and none of it is kept" {
  var flood = dry("825136.")
  inside = Cell { row: 1, column: 1 }
  flood.pour(inside, 1)

  expect flood.pour(Cell { row: 3, column: 0 }, 1) fails :outside_grid(_)
  expect flood.pour(Cell { row: 1, column: 6 }, 1) fails :no_height(_)
  expect flood.pour(inside, Length.units(Int.max_value())) fails :too_much_water
  expect flood.rain(Length.units(Int.max_value() / each(1, 20))) fails :too_much_water
  expect flood.rain_by_cell(sketch([
    "111", "111", "111", "111", "111", "111", "111",
  ])) fails :different_size

  var depths = trench("1111111")
  depths.values[20] = -1
  expect flood.rain_by_cell(depths) fails :negative_depth(Cell { row: 2, column: 6 })
  depths.values[20] = Length.units(Int.max_value()) - each(Length(0), Length(123))
  expect flood.rain_by_cell(depths) fails :too_much_water

  expect flood.balance() == Balance { added: 1, stored: 1, ran_off: 0 }
}
