// Names the places that water runs to: each pool, each dry pit, and the outside of the map.
part proofs/places

import ./drainage { PitId }
import ./grid { Grid }
import ./hierarchy { Id }
import ./nesting { parents_of, spills_rightly }
import ./outlets { has_lowest_outlet, leads_out }
import ./parts {
  are_layers, assigns_parts, drains_into, find_parts, is_merged, is_part, largest_around,
  largest_is_the_part, meet_at,
}
import ./rims { are_full_at_one_level, are_leaders, find_leaders, leads_shared_rims, share_a_rim }
import ./routes { height_between }
import ./storage { Layer }
import ./survey { Pool, are_led_by, are_pools_of }
import ./terrain { Terrain }
import ./units { Length }

// What a grid of catchments holds for a cell that drains straight off the map.
const off_map: Length = -1

// The lists have an item for each depression.
pub data Places {
  // The part that it's inside, or else itself.
  part_of: List<Id>,
  // The id that its part's pool or dry pit goes by.
  place_of: List<Id>,
  leaders: ProofOnly<List<Id>>,
}

pub spec fn are_places(terrain: Terrain, layers: [Layer], places: Places) -> Bool {
  depressions = terrain.depressions
  are_layers(depressions, layers)
    and assigns_parts(depressions, layers, places.part_of)
    and are_leaders(depressions, layers, places.leaders)
    and leads_shared_rims(terrain, layers, places.leaders)
    and places.place_of.size == layers.size
    and every id, part in places.part_of {
      part == largest_around(depressions, layers, id)
        and part < layers.size
        and places.place_of[id] == places.leaders[part]
    }
}

pub fn find_places(terrain: Terrain, layers: [Layer]) -> Places {
  proved require are_layers(terrain.depressions, layers)
  claim are_places(terrain, layers, result)
  claim result.leaders == find_leaders(terrain, layers, find_parts(terrain.depressions, layers))

  part_of = find_parts(terrain.depressions, layers)
  leaders = find_leaders(terrain, layers, part_of)
  Places { place_of: part_of.map(part => leaders[part]), part_of, leaders: proof_only(leaders) }
}

// The pool or the dry pit that water is in once it has run to a pit. None is off the map.
pub fn Places.around(self, pit: PitId?) -> Id? { @place_of[try pit] }

// Whether each cell holds the pool that it drains into, or else its dry pit, or -1 if it has no
// pit.
pub spec fn are_catchments(terrain: Terrain, pools: [Pool], values: [Length?]) -> Bool {
  values.size == terrain.pit_of.size
    and every cell, value in values { is_place_of(terrain, pools, cell, value) }
}

spec fn is_place_of(terrain: Terrain, pools: [Pool], cell: Int, value: Length?) -> Bool {
  some(some(_)) = terrain.ground.values.get(cell) else return value is none
  some(some(pit)) = terrain.pit_of.get(cell) else return value == Length(-1)
  (every pool in pools {
    not feeds(terrain, cell, pool) or value == Length(pool.depression)
  }) and (value == Length(pit) or any pool in pools { feeds(terrain, cell, pool) })
}

spec fn feeds(terrain: Terrain, cell: Int, pool: Pool) -> Bool {
  any id in pool.parts() { drains_into(terrain, cell, id) }
}

pub fn map_catchments(terrain: Terrain, places: Places) -> Grid {
  claim result.rows == terrain.ground.rows and result.columns == terrain.ground.columns
  claim shows_places(terrain, places, result.values)

  ground = terrain.ground
  values = List<Length?>.filled_by(ground.values.size, cell => {
    if ground.values[cell] is none { return none }
    if places.around(terrain.pit_of[cell]) is some(id) { Length(id) } else { off_map }
  })

  Grid { rows: ground.rows, columns: ground.columns, values }
}
