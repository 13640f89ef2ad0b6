// Tries the library on random landscapes. Heights and depths are a few steps, so that flats, ties
// and pools that are exactly full are common. A drop in the model is one millionth.
import random
import ./flood { Flood }
import ./grid { Grid }
import ./model { Model, ModelOverflow, ModelPool }
import ./survey { Pool }
import ./terrain { Terrain }
import ./units { Depth, Length }

// In millionths: the lowest step's height, a step's size, and how far a value may be above its
// step.
table Relief | base: Int              | step: Int           | noise: Int {
  tiny       | -3                     | 1                   | 0
  terraces   | -430_500_000           | 2_500_000           | 0
  near_ties  | 8_848_000_000          | 1_000_000           | 2
  hills      | 120_000_000            | 10_000_000          | 9_999_999
  extreme    | -1_000_000_000_000_000 | 117_000_000_000_000 | 116_999_999_999_999
}

fn Relief.steps(self, edit rng: random.Rng, count: Int) -> Int {
  count * @step + rng.below(@noise + 1)
}

fn random_ground(edit rng: random.Rng, relief: Relief, largest_side: Int) -> Grid {
  rows = Size(3 + rng.below(largest_side - 2))
  columns = Size(3 + rng.below(largest_side - 2))
  spread = 2 + rng.below(8)
  wall = rng.below(2) * rng.below(spread)  // A raised border makes for deeper nesting.
  has_gaps = rng.below(4) == 0
  var values = List<Length?>()
  for row in 0..rows {
    for column in 0..columns {
      is_border = row == 0 or row == rows - 1 or column == 0 or column == columns - 1
      height = relief.base + relief.steps(edit rng, rng.below(spread) + Int(is_border) * wall)
      values.push(if has_gaps and rng.below(20) == 0 { none } else { Length.units(height) })
    }
  }

  Grid { rows, columns, values }
}

fn model_of(ground: Grid, soak: Int = 0) -> Model {
  Model.new(ground.columns, ground.values.map(value => value.map(height => height.units)), soak)
}

// A depth for each cell. Most are 0, so that full depressions often stand next to dry ones.
fn random_rain(edit rng: random.Rng, relief: Relief, ground: Grid) -> Grid {
  most = 2 + rng.below(12)
  var depths = copy ground
  for edit value in depths.values {
    if value is not none {
      value =
        Length.units(if rng.below(6) == 0 { relief.steps(edit rng, rng.below(most)) } else { 0 })
    }
  }

  depths
}

fn drops(depths: Grid) -> List<Int> { depths.values.map(depth => depth?.units else 0) }

// Gives the model the drops that fell on each cell, one at a time if there are few enough.
fn feed(edit model: Model, relief: Relief, counts: [Int]) {
  for cell, count in counts {
    if relief is :tiny {
      for _ in 0..count { model.add_drop(cell) }
    } else {
      model.add_drops(cell, count)
    }
  }
}

fn expect_same(flood: Flood, model: Model) {
  survey = flood.survey()
  expect drops(survey.depths) == model.depths
  expect flood.balance().ran_off.units == model.ran_off
  expect_same_pools(flood, survey.pools, model)

  names = names_by_bottom(flood, survey.pools)
  expect_same_catchments(flood, names, model)
  expect_same_additions(flood, survey.pools, model)
  expect_same_overflows(flood, names, model)
}

fn expect_same_pools(flood: Flood, pools: [Pool], model: Model) {
  found = pools.map(pool => ModelPool {
    bottom: bottom_of(flood, pool.depression),
    level: pool.level.units,
    volume: pool.volume.units,
    wet_count: pool.cell_count,
    is_full: pool.is_full,
  })

  expect found.sorted_by(pool => pool.bottom) == model.pools()
}

fn expect_same_catchments(flood: Flood, names: Map<Int, Int>, model: Model) {
  catchments = flood.catchments()
  for cell, place in model.places() {
    name = if place is some(bottom) { names[bottom] } else { -1 }
    expect catchments.values[cell] == flood.terrain.ground.values[cell].map(_ => Length(name))
  }
}

fn expect_same_additions(flood: Flood, pools: [Pool], model: Model) {
  (additions, places) = (flood.flows().additions, model.places())
  expect additions.map(each => each.to) == pools.map(pool => some(pool.depression)) + [none]
  for addition in additions {
    expect (Int(addition.cell_count), addition.volume.units)
      == model.addition(places, addition.to.map(id => bottom_of(flood, id)))
  }
}

fn expect_same_overflows(flood: Flood, names: Map<Int, Int>, model: Model) {
  overflows = flood.flows().overflows
  expect overflows.map(each => (each.from, each.part)).is_sorted()
  for overflow in overflows {
    expect names[bottom_of(flood, overflow.from)] == overflow.from
    if overflow.to is some(id) { expect names[bottom_of(flood, id)] == id }
  }

  found = overflows.map(each => ModelOverflow {
    from: bottom_of(flood, each.from),
    to: each.to.map(id => bottom_of(flood, id)),
    lake: bottom_of(flood, each.part),
    outlet: each.outlet.row * flood.terrain.ground.columns + each.outlet.column,
    cell_count: each.cell_count,
    volume: each.volume.units,
  })

  expect found.sorted_by(each => each.lake) == model.overflows()
}

// The model knows a place by its lowest cell. Of the depressions that share that cell, a pool goes
// by the one in the survey, and a dry pit by the first.
fn names_by_bottom(flood: Flood, pools: [Pool]) -> Map<Int, Int> {
  var names = Map<Int, Int>()
  for id, _ in reverse flood.terrain.depressions { names[bottom_of(flood, id)] = id }
  for pool in pools { names[bottom_of(flood, pool.depression)] = pool.depression }
  names
}

fn bottom_of(flood: Flood, id: Int) -> Int {
  cell = flood.terrain.depressions[id].lowest_cell
  cell.row * flood.terrain.ground.columns + cell.column
}

test "depths, pools, catchments and flows match a model that moves one drop at a time" (seed: u64) {
  var rng = random.new(seed)
  relief = each(Relief.all)
  ground = random_ground(edit rng, relief, 9)
  var flood = Flood.new(Terrain.new(ground)), model = model_of(ground)
  for _ in 0..3 {
    rain = random_rain(edit rng, relief, ground)
    flood.rain_by_cell(rain)
    feed(edit model, relief, drops(rain))
    expect_same(flood, model)
  }
}

test "they match the model when some of each rain, pour and grid soaks in" (seed: u64) {
  var rng = random.new(seed)
  relief = each(Relief.all)
  ground = random_ground(edit rng, relief, 7)
  soak = relief.steps(edit rng, rng.below(4))
  var flood = Flood.new(Terrain.new(ground), Length.units(soak)), model = model_of(ground, soak)
  var fell = 0
  for _ in 0..5 {
    counts = add_random_water(edit rng, relief, edit flood)
    feed(edit model, relief, counts)
    fell += counts.sum()

    expect flood.balance().fell().units == fell
    expect flood.balance().soaked.units == model.soaked.sum()
    expect_same(flood, model)
  }
}

// Adds an even rain, a grid of rain or some pours, and returns the drops that fell on each cell.
fn add_random_water(edit rng: random.Rng, relief: Relief, edit flood: Flood) -> List<Int> {
  if rng.below(3) == 0 {
    count = relief.steps(edit rng, rng.below(3))
    flood.rain(Length.units(count))
    return flood.terrain.ground.values.map(height => if height is none { 0 } else { count })
  }

  rain = random_rain(edit rng, relief, flood.terrain.ground)
  if rng.below(2) == 0 {
    flood.rain_by_cell(rain)
  } else {
    for cell, value in rain.values {
      if value is some(depth) { flood.pour(rain.cell_at(cell), depth) }
    }
  }

  drops(rain)
}

// Hollows of any depth, with low and mostly equal banks between them, inside a wall.
fn random_paddies(edit rng: random.Rng) -> Grid {
  rows = Size(3 + 2 * rng.below(4))
  columns = Size(7 + 2 * rng.below(3))
  var values = List<Length?>()
  for row in 0..rows {
    for column in 0..columns {
      is_border = row == 0 or row == rows - 1 or column == 0 or column == columns - 1
      bank = if is_border { 5 + rng.below(8) } else { 5 + rng.below(3) / 2 }
      values.push(Length.units(if row % 2 == 1 and column % 2 == 1 { rng.below(5) } else { bank }))
    }
  }

  Grid { rows, columns, values }
}

test "they match the model where many hollows share a rim" (seed: u64) {
  var rng = random.new(seed)
  ground = random_paddies(edit rng)
  var flood = Flood.new(Terrain.new(ground)), model = model_of(ground)
  for _ in 0..12 {
    (cell, count) = (rng.below(ground.values.size), rng.below(10))
    flood.pour(ground.cell_at(cell), Length.units(count))
    model.add_drops(cell, count)
    expect_same(flood, model)
  }
}

test "the depths and the pools each add up to what didn't run off" (seed: u64) {
  var rng = random.new(seed)
  relief = each(Relief.all)
  ground = random_ground(edit rng, relief, 24)
  rain = random_rain(edit rng, relief, ground)
  var flood = Flood.new(Terrain.new(ground))
  flood.rain_by_cell(rain)

  survey = flood.survey()
  kept = drops(rain).sum() - flood.balance().ran_off.units
  expect drops(survey.depths).sum() == kept
  expect survey.pools.sum(pool => pool.volume.units) == kept
}

test "the flows balance, only leave full pools, and never lead in a circle" (seed: u64) {
  var rng = random.new(seed)
  relief = each(Relief.all)
  ground = random_ground(edit rng, relief, 24)
  var flood = Flood.new(Terrain.new(ground))
  flood.rain_by_cell(random_rain(edit rng, relief, ground))

  (flows, pools) = (flood.flows(), flood.survey().pools)
  var kept = Map<u32?, Int>()
  for addition in flows.additions { kept[addition.to] = addition.volume.units }
  expect kept.values().sum() == flood.balance().added.units and kept.all((_, water) => water >= 0)
  for overflow in flows.overflows {
    expect overflow.volume >= 0
    expect pools.any(pool => pool.depression == overflow.from and pool.is_full)
    kept.get_or_insert(overflow.to, 0) += overflow.volume.units
    kept.get_or_insert(overflow.from, 0) -= overflow.volume.units
  }

  expect kept[none] == flood.balance().ran_off.units
  for pool in pools { expect kept[pool.depression] == pool.volume.units }

  // Taking away the overflows that nothing spills into, over and over, would leave a circle behind.
  var left = copy flows.overflows
  while not left.is_empty() {
    fed = left.filter(overflow => left.any(other => other.to == overflow.from))
    expect fed.size < left.size
    left = fed
  }
}

test "no water stands above a lower neighbor, or at an edge" (seed: u64) {
  var rng = random.new(seed)
  relief = each(Relief.all)
  ground = random_ground(edit rng, relief, 24)
  var flood = Flood.new(Terrain.new(ground))
  flood.rain_by_cell(random_rain(edit rng, relief, ground))

  model = model_of(ground)
  heights = drops(ground)
  depths = drops(flood.survey().depths)
  for cell, depth in depths {
    expect depth >= 0
    if depth == 0 { continue }
    expect model.around(cell).size == 8

    // A pool is level to within the one drop that didn't divide evenly.
    for other in model.around(cell) {
      expect heights[cell] + depth - 1 <= heights[other] + depths[other]
    }
  }
}

test "a deluge fills every cell to the lowest level that it can drain at" (seed: u64) {
  var rng = random.new(seed)
  relief = each(Relief.all)
  ground = random_ground(edit rng, relief, 24)
  var flood = Flood.new(Terrain.new(ground))
  flood.rain(2_000_000_000)

  survey = flood.survey()
  for cell, brim in model_of(ground).brims {
    expect survey.depths.values[cell]?.units == brim.map(level => level - drops(ground)[cell])
  }

  outermost = flood.terrain.depressions.filter(depression => depression.parent is none)
  expect survey.pools.map(pool => (pool.level, pool.volume, pool.cell_count, pool.is_full))
    == outermost.map(each => (each.rim, each.capacity, each.cell_count, true))
}

test "each depression names its lowest cell, and the cell that it overflows across" (seed: u64) {
  var rng = random.new(seed)
  ground = random_ground(edit rng, each(Relief.all), 12)
  terrain = Terrain.new(ground)
  var model = model_of(ground)
  heights = drops(ground)
  var catchments = List<List<Int>>()
  for id, depression in terrain.depressions {
    cells = match depression.children {
      some((first, second)) => catchments[first] + catchments[second]
      none => List<Int>
        .filled_by(heights.size, cell => cell)
        .filter(cell => terrain.pit_of[cell] == u32(id))
    }

    expect ground.index_of(depression.lowest_cell) == cells.min_by(cell => (heights[cell], cell))

    outlet = ground.index_of(depression.outlet) else panic("the outlet is outside the grid")
    expect heights[outlet] == depression.rim.units
    expect model.around(outlet).any(other => {
      (inner, outer) = if cells.has(outlet) { (Int(outlet), other) } else { (other, Int(outlet)) }
      heights[other] <= heights[outlet]
        and cells.has(inner)
        and terrain.pit_of[outer] == depression.spills_into
    })

    if depression.children is some((first, second)) {
      model.join(catchments[first][0], catchments[second][0])
    }

    expect outlet == model.outlet_cell(cells[0])
    catchments.push(cells)
  }
}

// Divides some drops into portions of at most a step each.
fn split(edit rng: random.Rng, relief: Relief, count: Int) -> List<Depth> {
  var portions = List<Depth>(), left = count
  while left > 0 {
    portion = min(left, 1 + rng.below(relief.step))
    portions.push(Length.units(portion))
    left -= portion
  }

  portions
}

test "water added in portions, in any order, ends up as it does all at once" (seed: u64) {
  var rng = random.new(seed)
  relief = each(Relief.all)
  ground = random_ground(edit rng, relief, 24)
  rain = random_rain(edit rng, relief, ground)
  even_drops = relief.steps(edit rng, rng.below(3))
  soak = Length.units(each(0, relief.steps(edit rng, 1 + rng.below(3))))
  terrain = Terrain.new(ground)

  var total = copy rain
  for edit value in total.values { value = value.map(depth => depth + Length.units(even_drops)) }
  var at_once = Flood.new(terrain, soak)
  at_once.rain_by_cell(total)

  // Each portion falls on one cell, or on all of them if that's none.
  var portions = List<(Size?, Depth)>()
  for depth in split(edit rng, relief, even_drops) { portions.push((none, depth)) }
  for cell, count in drops(rain) {
    for depth in split(edit rng, relief, count) { portions.push((cell, depth)) }
  }

  rng.shuffle(edit portions)
  var in_portions = Flood.new(terrain, soak)
  for (place, depth) in portions {
    match place {
      some(cell) => in_portions.pour(ground.cell_at(cell), depth)
      none => in_portions.rain(depth)
    }
  }

  expect in_portions.survey() == at_once.survey() and in_portions.balance() == at_once.balance()
  expect in_portions.catchments() == at_once.catchments()
  expect in_portions.flows() == at_once.flows()
}
