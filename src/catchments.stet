// Makes the grid of catchments, which has the place that each cell drains to.
part proofs/catchments

import ./grid { Grid }
import ./parts { drains_into, is_part }
import ./places { Places, are_places }
import ./storage { Layer }
import ./survey { Pool, are_led_by, are_pools_of }
import ./terrain { Terrain }
import ./units { Length }

// What a grid of catchments holds for a cell that drains straight off the map.
const off_map: Length = -1

// Whether each cell holds the pool that it drains into, or else its dry pit, or -1 if it has no
// pit.
pub spec fn are_catchments(terrain: Terrain, pools: [Pool], values: [Length?]) -> Bool {
  values.size == terrain.pit_of.size
    and every cell, value in values { is_place_of(terrain, pools, cell, value) }
}

spec fn is_place_of(terrain: Terrain, pools: [Pool], cell: Int, value: Length?) -> Bool {
  some(some(_)) = terrain.ground.values.get(cell) else return value is none
  some(some(pit)) = terrain.pit_of.get(cell) else return value == Length(-1)
  (every pool in pools {
    not feeds(terrain, cell, pool) or value == Length(pool.depression)
  }) and (value == Length(pit) or any pool in pools { feeds(terrain, cell, pool) })
}

spec fn feeds(terrain: Terrain, cell: Int, pool: Pool) -> Bool {
  any id in pool.parts() { drains_into(terrain, cell, id) }
}

pub fn map_catchments(terrain: Terrain, places: Places) -> Grid {
  claim result.rows == terrain.ground.rows and result.columns == terrain.ground.columns
  claim shows_places(terrain, places, result.values)

  ground = terrain.ground
  values = List<Length?>.filled_by(ground.values.size, cell => {
    if ground.values[cell] is none { return none }
    if places.around(terrain.pit_of[cell]) is some(id) { Length(id) } else { off_map }
  })

  Grid { rows: ground.rows, columns: ground.columns, values }
}
