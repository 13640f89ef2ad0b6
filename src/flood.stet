// Water on a terrain: adding it, and finding where it has gone.
import ./catchments { are_catchments, map_catchments, places_are_the_pools, shows_places }
import ./flows { Flows, places_hold_the_pools, runs_down, trace_flows }
import ./grid { Cell, Grid }
import ./places { find_places }
import ./portions { Amounts }
import ./rainfall {
  fits, has_run_into, is_never_negative, left_of, more_on_every_cell, more_on_one_cell,
  rain_only_grows, total_rain, with_more, with_rain,
}
import ./runoff { Rain, even_rain_adds_up, left_by, rain_by_cell_adds_up, rain_on, soak_rain }
import ./soil { Soil }
import ./storage { Storage, Water, amounts_of, total_held }
import ./survey { Survey, are_apart, are_pools_of, are_whole, is_survey_of, take_survey }
import ./terrain { Terrain, cells_with_height }
import ./units { Depth, Volume, volume_of }

pub type FloodError =
  | outside_grid(Cell)
  | no_height(Cell)
  | negative_depth(Cell)
  | different_size
  | too_much_water

FloodError is Shown {
  fn text(self) -> Text {
    match self {
      :outside_grid(cell) => "{cell} is outside the grid"
      :no_height(cell) => "{cell} has no height"
      :negative_depth(cell) => "the depth at {cell} is negative"
      :different_size => "the rain's grid isn't the same size as the ground's"
      :too_much_water => "that's more water than can be counted"
    }
  }
}

// `added` is what the soil left of the water that fell.
pub data Balance { soaked: Volume = 0, added: Volume, stored: Volume, ran_off: Volume }

pub fn Balance.fell(self) -> Volume { @soaked + @added }

pub type Flood {
  pub readonly terrain: Terrain,
  soil: Soil,
  storage: Storage,
  // For proofs: the depth that a cell can soak up, and all the water that has fallen on each.
  soak: ProofOnly<Depth>,
  fallen: ProofOnly<Amounts>,
}
  claim @storage.depressions == @terrain.depressions and @storage.inflows.size == @terrain.pits.size

  // Each cell's soil has taken the first of what has fallen on it.
  claim @fallen.each.size == @terrain.ground.values.size
  claim every cell, water in @fallen.each {
    if @terrain.ground.values[cell] is none {
      water == 0
    } else {
      water >= 0 and @soil.room_at(cell) == max(@soak.units - water, 0)
    }
  }

  // The rest has gone into the pit that the cell drains to, if there is one.
  claim @soil.soaked.units + @storage.added.units == @fallen.each.sum() <= Int.max_value()
  claim @storage.added.units == left_of(@fallen.each, @soak).each.sum()
  claim has_run_into(
    @terrain.pit_of,
    left_of(@fallen.each, @soak).each,
    amounts_of(@storage.inflows).each,
  )
  claim every method { identical(@terrain, old @terrain) and @soak == old @soak }

// Starts with dry ground. The first `soak` of all the water that falls on a cell soaks in there.
pub fn Flood.new(take terrain: Terrain, soak: Depth = 0) -> Flood {
  claim result.storage.added == 0 and every water in result.fallen.each { water == 0 }
  claim identical(result.terrain, terrain) and result.soak == soak

  Flood {
    soil: Soil.new(terrain.ground, soak),
    storage: Storage.new(terrain.depressions, terrain.catchments.of_pits.size),
    soak: proof_only(soak),
    fallen: proof_only(Amounts { each: terrain.pit_of.map(_ => 0) }),
    terrain,
  }
}

pub fn Flood.balance(self) -> Balance {
  claim result.added == result.stored + result.ran_off
  claim result.added == @storage.added and result.stored.units == total_held(@storage.layers)
  claim result.stored >= 0 and result.ran_off >= 0
  claim result.fell().units == @fallen.each.sum() == result.soaked.units + result.added.units

  // Each cell has soaked up its depth, or all that fell on it if that's less.
  claim result.soaked.units == @fallen.each.sum(water => min(water, @soak.units))
  claim 0 <= result.soaked <= result.fell()

  Balance {
    soaked: @soil.soaked,
    added: @storage.added,
    stored: @storage.stored(),
    ran_off: @storage.ran_off,
  }
}

// Works out the pools and each cell's depth. This goes over the whole grid, and `balance` doesn't.
pub fn Flood.survey(self) -> Survey {
  claim is_survey_of(@terrain, result, @balance().stored.units)
  claim are_pools_of(@terrain.depressions, @storage.layers, result.pools)
  claim are_apart(@terrain, result.pools) and are_whole(@terrain, @storage.layers, result.pools)
  claim terminates

  take_survey(@terrain, @storage.layers, find_places(@terrain, @storage.layers))
}

// A grid that has, for each cell, the place that rain on it reaches first, before any overflow.
// That's a pool's `depression`, or else a dry pit's id, or -1 if it's off the map. A missing height
// stays missing. For each pit's count of cells, see `Terrain.catchments`.
pub fn Flood.catchments(self) -> Grid {
  claim shows_places(@terrain, find_places(@terrain, @storage.layers), result.values)
  claim result.rows == @terrain.ground.rows and result.columns == @terrain.ground.columns
  claim terminates

  map_catchments(@terrain, find_places(@terrain, @storage.layers))
}

// Where each pool's water came from, and where it went. Places are named as in the catchments.
pub fn Flood.flows(self) -> Flows {
  claim every each in result.overflows { runs_down(@terrain.depressions, @storage.layers, each) }
  claim result.account_for(@balance().added, @balance().ran_off)
  claim terminates

  trace_flows(@terrain, @storage, find_places(@terrain, @storage.layers))
}

// Adds water to one cell.
pub fn Flood.pour(edit self, cell: Cell, depth: Depth) fails FloodError {
  claim fails == (@terrain.ground.get(cell) is none or not fits(old @fallen, depth.units))
  claim if succeeds {
    @fallen.each.sum() == (old @fallen).each.sum() + depth.units
      and @fallen
        == (old @fallen).plus(cell.row * @terrain.ground.columns + cell.column, depth.units)
  }

  claim if fails { identical(self, old self) }
  claim terminates
  claim never panics

  index = @terrain.ground.index_of(cell) else fail :outside_grid(cell)
  if @terrain.ground.values[index] is none { fail :no_height(cell) }
  water = Volume.units(depth.units)
  if not @can_take(water) { fail :too_much_water }
  @fall_on(index, water)
}

// Adds the same depth of water to every cell that has a height.
pub fn Flood.rain(edit self, depth: Depth) fails FloodError {
  spec total = depth.units * cells_with_height((old @terrain).ground)
  claim fails == not fits(old @fallen, total)
  claim if succeeds { @fallen.each.sum() == (old @fallen).each.sum() + total }
  claim if succeeds {
    @fallen.each == with_rain(@terrain.ground.values, (old @fallen).each, depth)
  }

  claim if fails { identical(self, old self) }
  claim terminates
  claim never panics

  proof even_rain_adds_up(@terrain.ground.values, depth)

  water = volume_of(depth, @terrain.cell_count) else fail :too_much_water
  if not @can_take(water) { fail :too_much_water }
  @fall(:even(depth))
}

// Adds a depth of its own to every cell that has a height. A missing depth adds nothing.
pub fn Flood.rain_by_cell(edit self, depths: Grid) fails FloodError {
  spec under = (old @terrain).ground
  spec all = total_rain(under.values, depths.values, depths.values.size)
  claim succeeds
    == (depths.rows == under.rows
      and depths.columns == under.columns
      and is_never_negative(under.values, depths.values, depths.values.size)
      and fits(old @fallen, all))
  claim if succeeds { @fallen.each.sum() == (old @fallen).each.sum() + all }
  claim if succeeds {
    every cell, water in @fallen.each {
      water
        == (old @fallen).each[cell]
          + if under.values[cell] is none { 0 } else { depths.values[cell]?.units else 0 }
    }
  }

  claim if fails { identical(self, old self) }
  claim terminates
  claim never panics

  proof rain_by_cell_adds_up(under.values, depths)

  ground = @terrain.ground
  if depths.rows != ground.rows or depths.columns != ground.columns { fail :different_size }

  // The whole grid is checked before any of it is added, so that a refusal changes nothing.
  var total: Water = 0
  for index in 0..depths.values.size {
    invariant total.units == total_rain(ground.values, depths.values, index)
    invariant is_never_negative(ground.values, depths.values, index)

    proof rain_only_grows(ground.values, depths.values, index + 1, depths.values.size)

    water = rain_on(ground.values[index], depths.values[index])
    if water < 0 { fail :negative_depth(ground.cell_at(index)) }
    total = total.checked_add(water) else fail :too_much_water
  }

  if not @can_take(total) { fail :too_much_water }
  @fall(:by_cell(depths.values))
}

fn Flood.can_take(self, water: Water) -> Bool {
  claim result == fits(@fallen, water.units)

  @balance().fell().checked_add(water) is not none
}

// The soil takes what it can, and the rest runs to the cell's pit.
fn Flood.fall_on(edit self, index: Size, water: Water) {
  proved require index < @terrain.ground.values.size and fits(@fallen, water.units)
  proved require water == 0 or @terrain.ground.values[index] is not none
  claim @fallen == (old @fallen).plus(index, water.units)
  claim @fallen.each.sum() == (old @fallen).each.sum() + water.units

  // No cell soaks up more than falls on it, and the soil never takes from a pool.
  claim 0 <= @soil.soaked.units - old @soil.soaked.units <= water.units
  claim every id, layer in (old @storage).layers { @storage.layers[id].held >= layer.held }
  claim terminates
  claim never panics

  spec inflows = amounts_of(@storage.inflows)
  proof more_on_one_cell(@terrain.pit_of, @fallen, @soak, inflows, index, water.units)
  @fallen = proof_only(@fallen.plus(index, water.units))

  left = @soil.soak(index, water)
  @storage.pour(@terrain.depressions, @terrain.pit_of[index], left)
}

// The same for every cell at once. Each catchment's runoff goes into its pit in one pour.
inline fn Flood.fall(edit self, rain: Rain) {
  spec amounts = rain.amounts((old @terrain).ground.values)
  proved require rain.suits(@terrain.ground.values) and fits(@fallen, amounts.sum())
  claim @fallen == with_more(old @fallen, amounts)
  claim @fallen.each.sum() == (old @fallen).each.sum() + amounts.sum()

  // The soil takes no more than falls, and never takes from a pool.
  claim 0 <= @soil.soaked.units - old @soil.soaked.units <= amounts.sum()
  claim every id, layer in (old @storage).layers { @storage.layers[id].held >= layer.held }
  claim terminates
  claim never panics

  proof more_on_every_cell(@terrain.pit_of, @fallen, @soak, amounts, left_by(@soil, amounts))
  @fallen = proof_only(with_more(@fallen, amounts))

  runoff = soak_rain(edit @soil, @terrain, rain)
  @storage.pour_into_each(@terrain.depressions, runoff.of_pits)
  @storage.pour(@terrain.depressions, none, runoff.off_map)
}

// Water that's added in portions, in any order and by any of the methods, leaves the same pools,
// depths, flows and catchments as adding it all at once.
pub proof fn only_the_totals_matter(one: Flood, other: Flood) {
  require identical(one.terrain, other.terrain), one.soak == other.soak, one.fallen == other.fallen
  claim one.balance() == other.balance()
  claim if one.survey() returns first and other.survey() returns second { first == second }
  claim if one.flows() returns first and other.flows() returns second { first == second }
  claim if one.catchments() returns first and other.catchments() returns second { first == second }

  prove amounts_of(one.storage.inflows) == amounts_of(other.storage.inflows)
  prove one.storage.layers == other.storage.layers
}

// The catchments name the pools as the survey does.
pub proof fn catchments_match_the_pools(flood: Flood) {
  spec (terrain, layers) = (flood.terrain, flood.storage.layers)
  claim if flood.survey() returns found and flood.catchments() returns catchments {
    are_catchments(terrain, found.pools, catchments.values)
  }

  if flood.survey() returns found and flood.catchments() returns catchments {
    places_are_the_pools(
      terrain,
      layers,
      find_places(terrain, layers),
      found.pools,
      catchments.values,
    )
  }
}

// The flows into each pool less the flows out of it are exactly its volume.
pub proof fn flows_match_the_pools(flood: Flood) {
  spec (terrain, layers) = (flood.terrain, flood.storage.layers)
  claim if flood.survey() returns found and flood.flows() returns traced {
    every pool in found.pools { traced.left_in(pool.depression) == pool.volume.units }
  }

  if flood.survey() returns found and flood.flows() returns traced {
    places_hold_the_pools(terrain, layers, find_places(terrain, layers), found.pools, traced)
  }
}
