// Names the places that water runs to: each pool, each dry pit, and the outside of the map.
import ./drainage { PitId }
import ./grid { Grid }
import ./hierarchy { Id }
import ./rims { find_leaders }
import ./storage { Layer }
import ./survey { are_layers, merged_into }
import ./terrain { Terrain }
import ./units { Length }

// What a grid of catchments holds for a cell that drains straight off the map.
const off_map: Length = -1

// Both lists have an item for each depression. A *part* is a depression whose water has merged, and
// isn't inside a larger such one. It's a pool, one of a joined pool's parts, or a dry pit.
pub data Places {
  // The part that it's inside, or else itself.
  part_of: List<Id>,
  // The id that that part's pool or dry pit goes by.
  place_of: List<Id>,
}

pub fn find_places(terrain: Terrain, layers: [Layer]) -> Places {
  proved require are_layers(terrain.depressions, layers)

  part_of = merged_into(terrain.depressions, layers)
  leaders = find_leaders(terrain, layers, part_of)
  Places { place_of: part_of.map(part => leaders[part]), part_of }
}

// The pool or the dry pit that water is in once it has run to a pit. None is off the map.
pub fn Places.around(self, pit: PitId?) -> Id? { @place_of[try pit] }

pub fn map_catchments(terrain: Terrain, places: Places) -> Grid {
  ground = terrain.ground
  values = List<Length?>.filled_by(ground.values.size, cell => {
    if ground.values[cell] is none { return none }
    if places.around(terrain.pit_of[cell]) is some(id) { Length(id) } else { off_map }
  })

  Grid { rows: ground.rows, columns: ground.columns, values }
}
