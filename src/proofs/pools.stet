// What's known while the pools are being listed, and what follows for the survey.
part of survey

// Just the parts that have water have wet cells.
spec fn counts_the_wet(depressions: [Depression], layers: [Layer], wet_counts: [Size]) -> Bool {
  wet_counts.size == layers.size and every id, count in wet_counts {
    (count > 0) == (part_volume(depressions, layers, id) > 0)
      and part_volume(depressions, layers, id) >= 0
  }
}

// A part's place is its leader, and a depression that's inside a part has no water of its own.
spec fn follows_leaders(depressions: [Depression], layers: [Layer], places: Places) -> Bool {
  places.part_of.size == layers.size
    and places.place_of.size == layers.size
    and places.leaders.size == layers.size
    and every id, part in places.part_of {
      if part == id {
        places.place_of[id] == places.leaders[id]
      } else {
        not is_part(depressions, layers, id)
      }
    }
}

// A pool is its leader's, and has been joined with those before `count` that have that leader.
spec fn is_gathered(
  depressions: [Depression],
  layers: [Layer],
  surfaces: [Surface],
  leaders: [Id],
  count: Int,
  pool: Pool,
) -> Bool {
  leader = pool.depression
  leaders.get(leader) == leader
    and part_volume(depressions, layers, leader) > 0
    and surfaces.get(leader)?.level == pool.level
    and layers.get(leader)?.is_full == pool.is_full
    and (every at in 1..pool.joined_with.size { pool.joined_with[at - 1] < pool.joined_with[at] })
    and (every id in pool.joined_with { id < count and id != leader and leaders.get(id) == leader })
    and pool.volume.units == pool.parts().sum(id => water_in(depressions, layers, id))
}

spec fn are_gathered(
  depressions: [Depression],
  layers: [Layer],
  surfaces: [Surface],
  leaders: [Id],
  count: Int,
  pools: [Pool],
) -> Bool {
  (every j in 0..pools.size {
    every i in 0..j { pools[i].depression < pools[j].depression }
  })
    and every pool in pools {
      is_gathered(depressions, layers, surfaces, leaders, count, pool)
    }
}

spec fn is_listed(pools: [Pool], id: Int) -> Bool {
  any pool in pools {
    any each in pool.parts() { each == id }
  }
}

// What `take_survey` knows once it has listed the pools.
spec fn is_surveyed(
  terrain: Terrain,
  layers: [Layer],
  surfaces: [Surface],
  leaders: [Id],
  depths: [Length?],
  pools: [Pool],
) -> Bool {
  depressions = terrain.depressions
  are_layers(depressions, layers)
    and are_leaders(depressions, layers, leaders)
    and are_gathered(depressions, layers, surfaces, leaders, leaders.size, pools)
    and every id in 0..layers.size {
      part_volume(depressions, layers, id) <= 0
        or has_level_water(terrain, layers, surfaces, depths, id)
    }
}

proof fn parts_are_alike(
  terrain: Terrain,
  layers: [Layer],
  surfaces: [Surface],
  leaders: [Id],
  depths: [Length?],
  pools: [Pool],
  pool: Pool,
  id: Id,
) {
  require is_surveyed(terrain, layers, surfaces, leaders, depths, pools),
    pools.has(pool),
    pool.parts().has(id)
  claim is_part(terrain.depressions, layers, id)
    and leaders[id] == pool.depression
    and layers[id].is_full == pool.is_full
  claim is_level_in(terrain, depths, id, pool.level, pool.is_full)
  claim depth_in(terrain, depths, id) == water_in(terrain.depressions, layers, id)
  claim not pool.is_full or pool.level == terrain.depressions[id].rim

  prove is_gathered(terrain.depressions, layers, surfaces, leaders, leaders.size, pool)
  prove has_level_water(terrain, layers, surfaces, depths, pool.depression)
  prove has_level_water(terrain, layers, surfaces, depths, id)
}

proof fn pools_are_level(
  terrain: Terrain,
  layers: [Layer],
  surfaces: [Surface],
  leaders: [Id],
  depths: [Length?],
  pools: [Pool],
) {
  require is_surveyed(terrain, layers, surfaces, leaders, depths, pools)
  claim every pool in pools { is_level(terrain, depths, pool) }

  prove every pool in pools { is_level(terrain, depths, pool) } by {
    prove every id in pool.parts() {
      is_level_in(terrain, depths, id, pool.level, pool.is_full)
        and depth_in(terrain, depths, id) == water_in(terrain.depressions, layers, id) > 0
    }
  }
}

proof fn pools_are_apart(
  terrain: Terrain,
  layers: [Layer],
  surfaces: [Surface],
  leaders: [Id],
  depths: [Length?],
  pools: [Pool],
) {
  require is_surveyed(terrain, layers, surfaces, leaders, depths, pools),
    leads_shared_rims(terrain, layers, leaders)
  claim are_apart(terrain, pools)

  prove every pool in pools {
    every id in pool.parts() {
      is_part(terrain.depressions, layers, id)
        and leaders[id] == pool.depression
        and layers[id].is_full == pool.is_full
        and (not pool.is_full or pool.level == terrain.depressions[id].rim)
    }
  } by {
    parts_are_alike(terrain, layers, surfaces, leaders, depths, pools, pool, id)
  }
}

proof fn pools_are_listed_once(
  depressions: [Depression],
  layers: [Layer],
  surfaces: [Surface],
  leaders: [Id],
  pools: [Pool],
) {
  require are_leaders(depressions, layers, leaders)
  require are_gathered(depressions, layers, surfaces, leaders, leaders.size, pools)
  claim are_pools_of(depressions, layers, pools)

  prove every pool in pools {
    every id in pool.parts() { leaders.get(id) == pool.depression }
  }

  prove every one in pools {
    every other in pools { one == other or one.depression != other.depression }
  }
}

proof fn pools_follow_leaders(
  depressions: [Depression],
  layers: [Layer],
  surfaces: [Surface],
  leaders: [Id],
  pools: [Pool],
) {
  require are_layers(depressions, layers), are_leaders(depressions, layers, leaders)
  require are_gathered(depressions, layers, surfaces, leaders, leaders.size, pools)
  require every id in 0..layers.size {
    part_volume(depressions, layers, id) == 0 or is_listed(pools, id)
  }

  claim are_led_by(depressions, layers, leaders, pools)
}

proof fn wet_cells_are_in_pools(
  terrain: Terrain,
  layers: [Layer],
  part_of: [Id],
  settled: [Surface],
  given: [Int],
  depths: [Length?],
  pools: [Pool],
) {
  require assigns_parts(terrain.depressions, layers, part_of)
  require every id, water in given { water == 0 or is_listed(pools, id) }
  require every cell, depth in depths {
    is_from_surface(terrain, part_of, settled, given, cell, depth)
  }

  claim every cell, depth in depths {
    (depth else 0) == 0 or any pool in pools {
      any id in pool.parts() { drains_into(terrain, cell, id) }
    }
  }
}
