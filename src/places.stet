// Names the places that water runs to: each pool, each dry pit, and the outside of the map. The
// survey, the catchments and the flows all start from these.
part proofs/places

import ./drainage { PitId }
import ./hierarchy { Id }
import ./nesting { parents_of, spills_rightly }
import ./outlets { has_lowest_outlet, leads_out }
import ./parts {
  are_layers, assigns_parts, find_parts, is_merged, is_part, largest_around, largest_is_the_part,
  meet_at,
}
import ./rims {
  are_full_at_one_level, are_leaders, are_linked, find_leaders, leads_shared_rims, share_a_rim,
}
import ./routes { height_between }
import ./storage { Layer }
import ./terrain { Terrain }

// The lists have an item for each depression.
pub data Places {
  // The part that it's inside, or else itself.
  part_of: List<Id>,
  // The id that its part's pool or dry pit goes by.
  place_of: List<Id>,
  // For proofs: the same as `place_of` for a part, and its own id for any other depression.
  leaders: ProofOnly<List<Id>>,
}

pub spec fn are_places(terrain: Terrain, layers: [Layer], places: Places) -> Bool {
  depressions = terrain.depressions
  are_layers(depressions, layers)
    and assigns_parts(depressions, layers, places.part_of)
    and are_leaders(depressions, layers, places.leaders)
    and leads_shared_rims(terrain, layers, places.leaders)
    and (every id, leader in places.leaders { are_linked(terrain, layers, id, leader) })
    and places.place_of.size == layers.size
    and every id, part in places.part_of {
      part == largest_around(depressions, layers, id)
        and part < layers.size
        and places.place_of[id] == places.leaders[part]
    }
}

pub fn find_places(terrain: Terrain, layers: [Layer]) -> Places {
  proved require are_layers(terrain.depressions, layers)
  claim are_places(terrain, layers, result)

  part_of = find_parts(terrain.depressions, layers)
  leaders = find_leaders(terrain, layers, part_of)
  Places { place_of: part_of.map(part => leaders[part]), part_of, leaders: proof_only(leaders) }
}

// The pool or the dry pit that water is in once it has run to a pit. None is off the map.
pub fn Places.around(self, pit: PitId?) -> Id? { @place_of[try pit] }
