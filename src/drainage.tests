import ./sketch { sketch, trench }

// Draws the pit that each cell drains to, with a dash for none and a space between rows.
fn catchments(ground: Grid) -> Text {
  marks = find_drainage(ground).pit_of.map(pit => pit.map(id => "{id}") else "-")
  marks.chunks(ground.columns).map(row => row.join("")).join(" ")
}

test "water runs down the steeper side, and a tie goes to the first neighbor" {
  expect catchments(trench("925139")) == "------ -0111- ------"
  expect catchments(trench("915139")) == "------ -0011- ------"
}

test "a diagonal neighbor has to be √2 times as far below to win" {
  expect catchments(sketch(["99999", "91999", "99659", "99999"])) == "----- -001- -001- -----"
  expect catchments(sketch(["99999", "92999", "99639", "99999"])) == "----- -001- -011- -----"
}

// Each pair's ratio is so close to √2 that a float can't tell which side it's on.
test "slopes are compared exactly, however large the heights are" {
  for (straight, diagonal, expected) in [
    (299_713_796_309_065, 423_859_315_570_607, "----- -001- -011- -----"),
    (723_573_111_879_672, 1_023_286_908_188_737, "----- -001- -001- -----"),
  ] {
    var ground = sketch(["99999", "90999", "99009", "99999"])
    for edit value in ground.values { value = 1_000_000_000 }
    ground.values[12] = 900_000_000
    ground.values[13] = 900_000_000 - Length.units(straight)
    ground.values[6] = 900_000_000 - Length.units(diagonal)
    expect catchments(ground) == expected
  }
}

test "a flat drains to its nearest way down" {
  expect catchments(trench("915555519")) == "--------- -0000111- ---------"
  expect catchments(trench("91555555")) == "-------- -0000--- --------"
}

test "a level area with no way down is one pit" {
  ground = sketch(["99999", "93939", "99399", "99999"])
  expect find_drainage(ground).pits == [6]
  expect catchments(ground) == "----- -000- -000- -----"
}

test "water leaves at the border, and next to a missing height" {
  expect catchments(trench("941.9519")) == "-------- -----00- --------"
  for rows in [["5"], ["519"], ["."]] { expect find_drainage(sketch(rows)).pits.is_empty() }
  expect find_drainage(sketch(["555", "555", "555"])).pits.is_empty()
}
