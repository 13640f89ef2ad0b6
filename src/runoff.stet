// Works out what the soil leaves of a rain, and adds that up for each catchment.
part proofs/runoff

import ./grid { Grid }
import ./rainfall { share_of, total_rain }
import ./soil { Soil }
import ./storage { Water }
import ./terrain { Terrain }
import ./units { Depth, Length, Volume }

// One depth for every cell, or a grid's values.
pub type Rain = even(Depth) | by_cell([Length?])

// The water that runs to each pit, and the water that runs straight off the map.
pub data Runoff { of_pits: List<Water>, off_map: Water }

// This is inlined so that each kind of rain gets its own loop, which needn't ask which kind it is.
pub inline fn soak_rain(edit soil: Soil, terrain: Terrain, rain: Rain) -> Runoff {
  spec amounts = rain.amounts(terrain.ground.values)
  proved require can_soak(soil, terrain, rain)
  claim has_soaked(old soil, soil, amounts)
  claim is_runoff_of(terrain, left_by(old soil, amounts), result)
  claim terminates
  claim never panics

  prove not soil.is_saturated() or left_by(soil, amounts) == amounts

  // Until the soil is saturated, the cells of a catchment may each leave a different amount.
  if rain is :even(depth) and soil.is_saturated() {
    runoff_by_size(terrain, depth)
  } else {
    soak_each_cell(edit soil, terrain, rain)
  }
}

inline fn soak_each_cell(edit soil: Soil, terrain: Terrain, rain: Rain) -> Runoff {
  spec amounts = rain.amounts(terrain.ground.values)
  spec lefts = left_by(old soil, amounts)
  proved require can_soak(soil, terrain, rain)
  claim has_soaked(old soil, soil, amounts) and is_runoff_of(terrain, lefts, result)
  claim terminates
  claim never panics

  var runoff = Runoff {
    of_pits: List<Water>.filled(terrain.catchments.of_pits.size, 0),
    off_map: 0,
  }

  for index, height in terrain.ground.values {
    invariant has_soaked_up_to(old soil, soil, amounts, index)
    invariant is_runoff_up_to(terrain, lefts, runoff, index)

    proof next_cell_fits(old soil, amounts, runoff, index)

    left = soil.soak(index, rain_on(height, rain.depth_at(index)))
    if terrain.pit_of[index] is some(pit) {
      runoff.of_pits[pit] += left
    } else {
      runoff.off_map += left
    }
  }

  runoff
}

// The runoff of an even rain of which nothing soaks in. This doesn't go over the grid.
fn runoff_by_size(terrain: Terrain, depth: Depth) -> Runoff {
  spec amounts = Rain.even(depth).amounts(terrain.ground.values)
  proved require amounts.sum() <= Int.max_value()
  claim is_runoff_of(terrain, amounts, result)
  claim terminates
  claim never panics

  proof even_rain_is_shared_by_size(terrain, depth)

  sizes = terrain.catchments.of_pits
  Runoff {
    of_pits: List<Water>.filled_by(sizes.size, pit => Volume.units(depth.units * sizes[pit])),
    off_map: Volume.units(depth.units * terrain.catchments.off_map),
  }
}

fn Rain.depth_at(self, index: Size) -> Length? {
  match self {
    :even(depth) => depth
    :by_cell(depths) => depths[index]
  }
}

// No rain falls where there's no height, and a missing depth adds nothing.
pub fn rain_on(height: Length?, depth: Length?) -> Volume {
  if height is not none and depth is some(fallen) { Volume.units(fallen.units) } else { 0 }
}
