// Tries the library on random landscapes. Their heights are a few millionths, so that flats, ties
// and pools that are exactly full are common, and a drop in the model is one millionth.
import random
import ./flood { Flood }
import ./grid { Grid }
import ./model { Model }
import ./terrain { Terrain }
import ./units { Length }

fn random_ground(edit rng: random.Rng, largest_side: Int) -> Grid {
  rows = Size(3 + rng.below(largest_side - 2))
  columns = Size(3 + rng.below(largest_side - 2))
  spread = 2 + rng.below(8)
  wall = rng.below(2) * rng.below(spread)  // A raised border makes for deeper nesting.
  has_gaps = rng.below(4) == 0
  var values = List<Length?>()
  for row in 0..rows {
    for column in 0..columns {
      is_border = row == 0 or row == rows - 1 or column == 0 or column == columns - 1
      height = rng.below(spread) - 3 + (if is_border { wall } else { 0 })
      values.push(if has_gaps and rng.below(20) == 0 { none } else { Length.units(height) })
    }
  }

  Grid { rows, columns, values }
}

fn model_of(ground: Grid) -> Model {
  Model.new(ground.columns, ground.values.map(value => value.map(height => height.units)))
}

// A depth for each cell. Most are 0, so that full depressions often stand next to dry ones.
fn random_rain(edit rng: random.Rng, ground: Grid) -> Grid {
  most = 2 + rng.below(12)
  var depths = copy ground
  for edit value in depths.values {
    if value is not none {
      value = Length.units(if rng.below(6) == 0 { rng.below(most) } else { 0 })
    }
  }

  depths
}

fn drops(depths: Grid) -> List<Int> { depths.values.map(depth => depth?.units else 0) }

test "depths and pools match a model that moves one drop at a time" (seed: u64) {
  var rng = random.new(seed)
  ground = random_ground(edit rng, 9)
  var flood = Flood.new(Terrain.new(ground)), model = model_of(ground)
  for _ in 0..3 {
    rain = random_rain(edit rng, ground)
    flood.rain_by_cell(rain)
    for cell, count in drops(rain) {
      for _ in 0..count { model.add_drop(cell) }
    }

    survey = flood.survey()
    expect drops(survey.depths) == model.depths
    expect flood.balance().ran_off.units == model.ran_off
    expect model.pools()
      == survey.pools
        .map(pool => (pool.level.units, pool.volume.units, Int(pool.cell_count), pool.is_full))
        .sorted()
  }
}

test "the depths and the pools each add up to what didn't run off" (seed: u64) {
  var rng = random.new(seed)
  ground = random_ground(edit rng, 24)
  rain = random_rain(edit rng, ground)
  var flood = Flood.new(Terrain.new(ground))
  flood.rain_by_cell(rain)

  survey = flood.survey()
  kept = drops(rain).sum() - flood.balance().ran_off.units
  expect drops(survey.depths).sum() == kept
  expect survey.pools.sum(pool => pool.volume.units) == kept
}

test "no water stands above a lower neighbor, or at an edge" (seed: u64) {
  var rng = random.new(seed)
  ground = random_ground(edit rng, 24)
  var flood = Flood.new(Terrain.new(ground))
  flood.rain_by_cell(random_rain(edit rng, ground))

  model = model_of(ground)
  heights = drops(ground)
  depths = drops(flood.survey().depths)
  for cell, depth in depths {
    expect depth >= 0
    if depth == 0 { continue }
    expect model.around(cell).size == 8

    // A pool is level to within the one drop that didn't divide evenly.
    for other in model.around(cell) {
      expect heights[cell] + depth - 1 <= heights[other] + depths[other]
    }
  }
}

test "a deluge fills every cell to the lowest level that it can drain at" (seed: u64) {
  var rng = random.new(seed)
  ground = random_ground(edit rng, 24)
  var flood = Flood.new(Terrain.new(ground))
  flood.rain(1)

  survey = flood.survey()
  for cell, brim in model_of(ground).brims {
    expect survey.depths.values[cell]?.units == brim.map(level => level - drops(ground)[cell])
  }

  outermost = flood.terrain.depressions.filter(depression => depression.parent is none)
  expect survey.pools.map(pool => (pool.level, pool.volume, pool.cell_count, pool.is_full))
    == outermost.map(each => (each.rim, each.capacity, each.cell_count, true))
}

test "water added in portions, in any order, ends up as it does all at once" (seed: u64) {
  var rng = random.new(seed)
  ground = random_ground(edit rng, 24)
  rain = random_rain(edit rng, ground)
  even_drops = rng.below(3)
  terrain = Terrain.new(ground)

  var total = copy rain
  for edit value in total.values { value = value.map(depth => depth + Length.units(even_drops)) }
  var at_once = Flood.new(terrain)
  at_once.rain_by_cell(total)

  // Each portion is a drop on one cell, or on all of them if it's none.
  var portions = List<Size?>.filled(Size(even_drops), none)
  for cell, count in drops(rain) { portions.grow_by(Size(count), cell) }
  rng.shuffle(edit portions)
  var in_portions = Flood.new(terrain)
  for portion in portions {
    match portion {
      some(cell) => in_portions.pour(ground.cell_at(cell), 0.000001)
      none => in_portions.rain(0.000001)
    }
  }

  expect in_portions.survey() == at_once.survey() and in_portions.balance() == at_once.balance()
}
