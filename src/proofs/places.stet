// What follows from how the places are named.
part of places

pub proof fn parts_name_themselves(terrain: Terrain, layers: [Layer], places: Places) {
  spec depressions = terrain.depressions

  require are_places(terrain, layers, places)

  claim every id, part in places.part_of {
    (part == id or is_part(depressions, layers, part))
      and is_part(depressions, layers, id) == (part == id and is_merged(depressions, layers, id))
  } by {
    largest_is_the_part(depressions, layers, id, id)
  }
}

// The pass that a part spills over also leads out of the part beyond, so its rim is no higher. If
// that's full to the same level, the two are joined.
pub proof fn overflow_runs_down(terrain: Terrain, layers: [Layer], places: Places, id: Int) {
  spec depressions = terrain.depressions

  require are_places(terrain, layers, places), is_part(depressions, layers, id), layers[id].is_full

  spec from = places.place_of[id]
  claim layers[from].is_full
  claim if depressions[id].spills_into is some(pit) {
    to = places.place_of[pit]
    to == from or not layers[to].is_full or depressions[to].rim < depressions[from].rim
  }

  (ground, pit_of, parents) = (terrain.ground, terrain.pit_of, parents_of(depressions))
  prove spills_rightly(depressions, id)
  if depressions[id].spills_into is some(pit) {
    next = places.part_of[pit]
    prove has_lowest_outlet(ground, pit_of, depressions, id)
    prove has_lowest_outlet(ground, pit_of, depressions, next)
    prove every cell in 0..pit_of.size {
      every other in 0..pit_of.size {
        if leads_out(ground, pit_of, parents, id, cell, other)
            and height_between(ground, cell, other) == depressions[id].rim.units
            and pit_of[other] == pit {
          depressions[next].rim <= depressions[id].rim
            and meet_at(terrain, id, next, depressions[id].rim)
        }
      }
    } by {
      prove leads_out(ground, pit_of, parents, next, other, cell)
    }

    prove depressions[next].rim <= depressions[id].rim
    prove not are_full_at_one_level(depressions, layers, id, next)
      or share_a_rim(terrain, layers, id, next)
  }
}
