// Finds the full pools that share a rim. The hierarchy merges depressions two at a time, so where
// three or more meet at one height, two can be full and touch while their parents still have room.
import ./drainage { height_at, neighbors }
import ./hierarchy { Id, depth_rank }
import ./redirects { Redirects }
import ./storage { Layer }
import ./terrain { Terrain }

// Returns each depression's leader. Of full pools that share a rim, directly or through others,
// that's the one with the lowest ground. Any other depression is its own leader.
// `pool_of` gives the largest depression that each pit has merged into.
pub fn find_leaders(terrain: Terrain, layers: [Layer], pool_of: [Id]) -> List<Id> {
  var joins = Redirects.new(layers.size)
  for index, drains_to in terrain.pit_of {
    pit = drains_to else continue
    id = pool_of[pit]
    rim = terrain.depressions[id].rim

    // No way out is below the rim, so of two cells that share one, the higher is just at it.
    if not layers[id].is_full or height_at(terrain.ground, index) != rim { continue }

    for neighbor in neighbors(terrain.ground, index) {
      other_pit = terrain.pit_of[neighbor] else continue
      other = pool_of[other_pit]
      if other != id
          and layers[other].is_full
          and terrain.depressions[other].rim == rim
          and height_at(terrain.ground, neighbor) <= rim {
        join(terrain, edit joins, id, other)
      }
    }
  }

  var leaders = List<Id>()
  for id in 0..layers.size { leaders.push(leader_of(edit joins, Id(id))) }
  leaders
}

fn join(terrain: Terrain, edit joins: Redirects, one: Id, other: Id) {
  first = leader_of(edit joins, one)
  second = leader_of(edit joins, other)
  if first == second { return }
  is_second_lower = depth_rank(terrain.ground, terrain.depressions[second])
    < depth_rank(terrain.ground, terrain.depressions[first])
  if is_second_lower { joins.redirect(first, second) } else { joins.redirect(second, first) }
}

fn leader_of(edit joins: Redirects, id: Id) -> Id {
  joins.follow(id) else panic("a pool is only ever joined to another pool")
}
