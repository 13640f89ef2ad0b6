// Turns the amount of water in each depression into pools, their levels and each cell's depth.
part proofs/depths, proofs/pools, proofs/survey

import ./grid { Grid }
import ./hierarchy { BedCell, Depression, Id }
import ./nesting { is_within, parents_of }
import ./parts {
  are_layers, assigns_parts, drains_into, is_part, meet_at, part_volume, parts_hold_it_all,
  volume_in, water_in,
}
import ./places { Places, are_places }
import ./rims { are_leaders, are_linked, leads_shared_rims }
import ./routes { height_of }
import ./storage { Layer, total_held }
import ./terrain { Terrain }
import ./units { Length, Volume, volume_of }
import ./volumes {
  bed_holds_it_all, catchment_cells, cells_under, is_measured, is_rising, rises_evenly, water_under,
}

pub data Pool {
  // The largest depression whose water has merged into this pool. Full ones that share a rim are
  // parts of one pool, and this is then the part with the lowest ground.
  depression: Id,
  // The height of its surface, rounded down to a millionth.
  level: Length,
  volume: Volume,
  // How many cells have water on them.
  cell_count: Size,
  // Whether it has reached its outlet.
  is_full: Bool,
  // The other parts, in ascending order.
  joined_with: List<Id> = [],
}

pub spec fn Pool.parts(self) -> [Id] { [@depression] + @joined_with }

pub data Survey {
  // In order of their depressions' ids. A dry depression has no pool.
  pools: List<Pool>,
  // A depth is missing where the height is.
  depths: Grid,
}

// Whether a survey shows just `stored` millionths of water, all of it in level pools.
pub spec fn is_survey_of(terrain: Terrain, survey: Survey, stored: Int) -> Bool {
  depths = survey.depths.values
  total_depth(depths) == stored
    and survey.pools.sum(pool => pool.volume.units) == stored
    and (every pool in survey.pools { is_level(terrain, depths, pool) })
    and survey.depths.rows == terrain.ground.rows
    and survey.depths.columns == terrain.ground.columns
    and depths.size == terrain.ground.values.size
    and every cell, depth in depths {
      (depth is none) == (terrain.ground.values[cell] is none)
        and ((depth else 0) == 0 or any pool in survey.pools {
          any id in pool.parts() { drains_into(terrain, cell, id) }
        })
    }
}

// A pool has one level in all of its parts, and their depths add up to its volume.
spec fn is_level(terrain: Terrain, depths: [Length?], pool: Pool) -> Bool {
  pool.volume > 0
    and pool.volume.units == pool.parts().sum(id => depth_in(terrain, depths, id))
    and every id in pool.parts() { is_level_in(terrain, depths, id, pool.level, pool.is_full) }
}

// A depression's water covers the ground below its level, to within a millionth, and doesn't rise
// above its rim. It's full just when it's at its rim, and just when its depths add up to its
// capacity.
spec fn is_level_in(
  terrain: Terrain,
  depths: [Length?],
  id: Int,
  level: Length,
  is_full: Bool,
) -> Bool {
  opaque

  depression = terrain.depressions.get(id) else return false
  depth_in(terrain, depths, id) > 0
    and level <= depression.rim
    and is_full == (level == depression.rim)
    and is_full == (depth_in(terrain, depths, id) == depression.capacity.units)
    and every cell, depth in depths {
      below = level.units - height_of(terrain.ground, cell)
      not drains_into(terrain, cell, id)
        or depth?.units == max(below, 0)
        or (depth?.units == below + 1 and below >= 0 and not is_full)
    }
}

// Whether no two of these pools share a rim.
pub spec fn are_apart(terrain: Terrain, pools: [Pool]) -> Bool {
  every one in pools {
    every other in pools {
      if one.is_full and other.is_full and one.level == other.level and one != other {
        every first in one.parts() {
          every second in other.parts() { not meet_at(terrain, first, second, one.level) }
        }
      }
    }
  }
}

// Whether each pool's parts share a rim, directly or through others.
pub spec fn are_whole(terrain: Terrain, layers: [Layer], pools: [Pool]) -> Bool {
  every pool in pools {
    every id in pool.joined_with { are_linked(terrain, layers, id, pool.depression) }
  }
}

spec fn total_depth(depths: [Length?]) -> Int { depths.sum(depth => depth?.units else 0) }

// The sum of the depths on the cells that drain into a depression.
spec fn depth_in(terrain: Terrain, depths: [Length?], id: Int) -> Int {
  last = depths.last() else return 0
  cell = depths.size - 1
  depth_in(terrain, depths[..cell], id)
    + if drains_into(terrain, cell, id) { last?.units else 0 } else { 0 }
}

// Each of the largest depressions that have merged is listed at most once, with the water that's
// there. Only full ones are joined.
pub spec fn are_pools_of(depressions: [Depression], layers: [Layer], pools: [Pool]) -> Bool {
  (every at in 1..pools.size { pools[at - 1].depression < pools[at].depression })
    and (every one in pools {
      every other in pools {
        one == other or every id in one.parts() { not other.parts().has(id) }
      }
    })
    and every pool in pools {
      (every at in 1..pool.joined_with.size { pool.joined_with[at - 1] < pool.joined_with[at] })
        and not pool.joined_with.has(pool.depression)
        and (pool.is_full or pool.joined_with.is_empty())
        and (every id in pool.parts() { is_part(depressions, layers, id) })
        and pool.volume.units == pool.parts().sum(id => water_in(depressions, layers, id))
    }
}

// Whether each pool is made of just the depressions that have it as their leader, and no depression
// that has water is left out.
pub spec fn are_led_by(
  depressions: [Depression],
  layers: [Layer],
  leaders: [Id],
  pools: [Pool],
) -> Bool {
  (every pool in pools {
    leaders.get(pool.depression) == pool.depression
      and part_volume(depressions, layers, pool.depression) > 0
      and layers.get(pool.depression)?.is_full == pool.is_full
      and (every id in pool.parts() { leaders.get(id) == pool.depression })
      and every id, leader in leaders { leader != pool.depression or pool.parts().has(Id(id)) }
  })
    and every id in 0..layers.size {
      part_volume(depressions, layers, id) == 0 or is_listed(pools, id)
    }
}

// A part's water as it's being spread over its cells, from the lowest one up.
type Surface {
  level: Length,
  // How many cells are at or below the level.
  cell_count: Size = 0,
  // The water that hasn't been spread yet.
  left: Volume,
}

pub fn take_survey(terrain: Terrain, layers: [Layer], places: Places) -> Survey {
  proved require are_places(terrain, layers, places)
  claim is_survey_of(terrain, result, total_held(layers))
  claim are_pools_of(terrain.depressions, layers, result.pools)
  claim are_apart(terrain, result.pools) and are_whole(terrain, layers, result.pools)
  claim are_led_by(terrain.depressions, layers, places.leaders, result.pools)

  part_of = places.part_of
  var surfaces = find_surfaces(terrain, layers, part_of)
  spec (depressions, settled) = (terrain.depressions, surfaces)

  var depths = List<Length?>(), wet_counts = List<Size>.filled(layers.size, 0)
  spec var given = layers.map(_ => 0)
  for index, value in terrain.ground.values {
    invariant depths.size == index
      and surfaces.size == layers.size
      and wet_counts.size == layers.size
      and given.size == layers.size
    invariant total_depth(depths) == given.sum()
    invariant every id, water in given { water >= 0 and (wet_counts[id] > 0) == (water > 0) }
    invariant every id, water in given {
      if is_part(depressions, layers, id) {
        has_given(terrain, depths, id, water, settled[id], surfaces[id])
      } else {
        water == 0
      }
    }

    invariant every cell, depth in depths {
      is_from_surface(terrain, part_of, settled, given, cell, depth)
    }

    spec (earlier, before, given_before) = (depths, surfaces, given)
    if value is some(height) and terrain.pit_of[index] is some(pit) {
      prove is_part(depressions, layers, part_of[pit])
      prove surfaces[part_of[pit]].level == settled[part_of[pit]].level
        and 0 <= surfaces[part_of[pit]].left <= settled[part_of[pit]].left
      depth = surfaces[part_of[pit]].take_depth(height)
      if depth > 0 { wet_counts[part_of[pit]] += 1 }
      depths.push(depth)
      spec given = given.with_item_at(part_of[pit], given[part_of[pit]] + depth.units)
    } else {
      depths.push(value.map(_ => Length(0)))
    }

    prove every id, water in given {
      if is_part(depressions, layers, id) {
        has_given(terrain, depths, id, water, settled[id], surfaces[id])
      }
    } by {
      if is_part(depressions, layers, id) {
        gives_one_more(
          terrain,
          earlier,
          depths[index],
          id,
          given_before[id],
          water,
          settled[id],
          before[id],
          surfaces[id],
        )
      }
    }
  }

  prove every id, water in given { water == part_volume(depressions, layers, id) } by {
    if is_part(depressions, layers, id) {
      gives_it_all(
        terrain,
        depths,
        id,
        water_in(depressions, layers, id),
        water,
        settled[id],
        surfaces[id],
      )
    }
  }

  proof parts_hold_it_all(depressions, layers, given)
  prove every id, water in given {
    if water > 0 { has_level_water(terrain, layers, surfaces, depths, id) }
  } by {
    water_is_level(terrain, layers, part_of, settled, given, depths, surfaces[id], id)
  }

  pools = list_pools(terrain.depressions, layers, surfaces, wet_counts, places)
  spec leaders = places.leaders
  proof pools_are_level(terrain, layers, surfaces, leaders, depths, pools)
  proof pools_are_apart(terrain, layers, surfaces, leaders, depths, pools)
  proof pools_are_listed_once(depressions, layers, surfaces, leaders, pools)
  proof pools_follow_leaders(depressions, layers, surfaces, leaders, pools)
  proof wet_cells_are_in_pools(terrain, layers, part_of, settled, given, depths, pools)
  Survey {
    pools,
    depths: Grid { rows: terrain.ground.rows, columns: terrain.ground.columns, values: depths },
  }
}

// Makes a pool for each leader that has water, and then adds its other parts to it.
fn list_pools(
  depressions: [Depression],
  layers: [Layer],
  surfaces: [Surface],
  wet_counts: [Size],
  places: Places,
) -> List<Pool> {
  spec leaders = places.leaders
  proved require follows_leaders(depressions, layers, places)
  proved require are_layers(depressions, layers) and are_leaders(depressions, layers, leaders)
  proved require counts_the_wet(depressions, layers, wet_counts)
  claim are_gathered(depressions, layers, surfaces, leaders, leaders.size, result)
  claim every id in 0..layers.size {
    part_volume(depressions, layers, id) == 0 or is_listed(result, id)
  }

  claim result.sum(pool => pool.volume.units) == total_held(layers)

  var pools = List<Pool>()
  spec var unlisted = range_list(0, layers.size).map(id => part_volume(depressions, layers, id))
  proof parts_hold_it_all(depressions, layers, unlisted)
  for id, cell_count in wet_counts {
    invariant are_gathered(depressions, layers, surfaces, leaders, 0, pools)
    invariant every pool in pools { pool.depression < id }
    invariant every each in 0..id {
      wet_counts[each] == 0
        or leaders[each] != each
        or pools.map(pool => Int(pool.depression)).has(each)
    }

    invariant pools.sum(pool => pool.volume.units) + unlisted.sum() == total_held(layers)
    invariant unlisted.size == layers.size and every each, water in unlisted {
      water
        == if each < id and leaders[each] == each {
          0
        } else {
          part_volume(depressions, layers, each)
        }
    }

    if cell_count == 0 or places.place_of[id] != id { continue }
    spec unlisted = unlisted.with_item_at(id, 0)
    pools.push(Pool {
      depression: Id(id),
      level: surfaces[id].level,
      volume: volume_in(depressions[id], layers[id]),
      cell_count,
      is_full: layers[id].is_full,
    })
  }

  spec listed = pools.map(pool => Int(pool.depression))
  for id, leader in places.place_of {
    invariant are_gathered(depressions, layers, surfaces, leaders, id, pools)
    invariant pools.size == listed.size
      and every at, pool in pools { pool.depression == listed[at] }
    invariant every pool in pools {
      every each in 0..id {
        leaders[each] != pool.depression
          or each == pool.depression
          or pool.joined_with.has(Id(each))
      }
    }

    invariant pools.sum(pool => pool.volume.units) + unlisted.sum() == total_held(layers)
    invariant unlisted.size == layers.size and every each, water in unlisted {
      water
        == if each < id or leaders[each] == each {
          0
        } else {
          part_volume(depressions, layers, each)
        }
    }

    if leader == id or places.part_of[id] != id { continue }
    at = pools.partition_point(pool => pool.depression < leader)
    prove listed.has(leader)
    prove at < pools.size and pools[at].depression == leader
    spec before = pools[at]
    spec unlisted = unlisted.with_item_at(id, 0)
    pools[at].joined_with.push(Id(id))
    pools[at].volume += volume_in(depressions[id], layers[id])
    pools[at].cell_count += wet_counts[id]
    prove pools[at].parts() == before.parts() + [Id(id)]
    prove is_gathered(depressions, layers, surfaces, leaders, id + 1, pools[at])
  }

  prove every id in 0..layers.size {
    if part_volume(depressions, layers, id) > 0 { is_listed(pools, id) }
  } by {
    prove listed.has(leaders[id])
  }

  pools
}

// Raises each part's surface until it has used up the part's water.
fn find_surfaces(terrain: Terrain, layers: [Layer], part_of: [Id]) -> List<Surface> {
  spec depressions = terrain.depressions
  spec parents = parents_of(depressions)
  proved require are_layers(depressions, layers) and assigns_parts(depressions, layers, part_of)
  claim result.size == layers.size
  claim every id, surface in result {
    not is_part(depressions, layers, id)
      or is_settled(terrain, id, water_in(depressions, layers, id), surface)
  }

  var surfaces = List.filled_by(layers.size, id => Surface {
    level: 0,
    left: volume_in(terrain.depressions[id], layers[id]),
  })

  proof bed_is_in_pits(terrain)
  for done, cell in terrain.bed {
    invariant every id, surface in surfaces {
      not is_part(depressions, layers, id)
        or has_reached(parents, terrain.bed, done, id, water_in(depressions, layers, id), surface)
    }

    spec before = surfaces
    surfaces[part_of[cell.pit]].try_to_reach(cell.height)
    prove every id, surface in surfaces {
      if is_part(depressions, layers, id) {
        has_reached(parents, terrain.bed, done + 1, id, water_in(depressions, layers, id), surface)
      }
    } by {
      if is_part(depressions, layers, id) {
        reaches_one_more(
          parents,
          terrain.bed,
          done,
          id,
          water_in(depressions, layers, id),
          before[id],
          surface,
        )
      }
    }
  }

  spec reached = surfaces
  for id in 0..surfaces.size {
    surfaces[id].spread_evenly()
    proof if is_part(depressions, layers, id) {
      spreading_settles(terrain, id, water_in(depressions, layers, id), reached[id], surfaces[id])
    }
  }

  surfaces
}

// Rises to the next cell if there's enough water left. If there isn't, it can't reach a later one.
fn Surface.try_to_reach(edit self, height: Length) {
  if volume_of(height - @level, @cell_count) is some(needed) and needed <= @left {
    @left -= needed
    @level = height
    @cell_count += 1
  }
}

// Leaves less than a millionth for each cell.
fn Surface.spread_evenly(edit self) {
  if @cell_count == 0 { return }
  @level += Length.units(@left.units / @cell_count)
  @left = Volume.units(@left.units % @cell_count)
}

// The millionths that didn't divide evenly go one each to the pool's first cells, so that its
// depths add up to exactly its volume.
fn Surface.take_depth(edit self, height: Length) -> Length {
  if height > @level { return 0 }
  extra = min(@left.units, 1)
  @left -= Volume.units(extra)
  @level - height + Length.units(extra)
}
