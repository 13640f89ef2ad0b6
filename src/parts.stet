// Finds the parts that pools are made of, and defines the terms that claims use for them.
//
// A depression has *merged* once both its children are full, and a pit's always has. A *part* is
// one that has merged, and isn't inside a larger one that has. It's a pool, one of a joined pool's
// parts, or a dry pit.
part proofs/parts

import ./hierarchy { Depression, Id }
import ./nesting { is_inside, is_within, parents_of }
import ./portions { room_in }
import ./routes { height_between, touches }
import ./spilling { has_full_children, is_stacked }
import ./storage { Layer, filling_of, has_merged, is_brimming, total_held }
import ./terrain { Terrain }
import ./units { Length, Volume }

// Whether these could be the layers of a Storage for these depressions.
pub spec fn are_layers(depressions: [Depression], layers: [Layer]) -> Bool {
  is_full = filling_of(layers).is_full
  is_stacked(depressions, is_full) and every id, layer in layers {
    layer.room.units == room_in(depressions, id)
      and layer.held <= layer.room
      and (not layer.is_full or layer.held == layer.room)
      and (layer.held == 0 or has_full_children(depressions, is_full, id))
      and not is_brimming(depressions, layers, id)
      and depressions[id].capacity > 0
  }
}

pub spec fn is_merged(depressions: [Depression], layers: [Layer], id: Int) -> Bool {
  0 <= id < depressions.size and has_full_children(depressions, filling_of(layers).is_full, id)
}

pub spec fn is_part(depressions: [Depression], layers: [Layer], id: Int) -> Bool {
  is_merged(depressions, layers, id)
    and not (depressions[id].parent is some(parent) and is_merged(depressions, layers, parent))
}

// The largest depression that this one has merged into, which may be itself.
pub spec fn largest_around(depressions: [Depression], layers: [Layer], id: Int) -> Int {
  decreases depressions.size - id

  if depressions.get(id)?.parent is some(parent)
      and parent > id
      and is_merged(depressions, layers, parent) {
    largest_around(depressions, layers, parent)
  } else {
    id
  }
}

// `part_of` gives each pit the one part that it's within.
pub spec fn assigns_parts(depressions: [Depression], layers: [Layer], part_of: [Id]) -> Bool {
  part_of.size == depressions.size and every pit, depression in depressions {
    depression.children is not none
      or (is_part(depressions, layers, part_of[pit]) and every id in 0..depressions.size {
        not is_part(depressions, layers, id)
          or is_within(parents_of(depressions), pit, id) == (part_of[pit] == id)
      })
  }
}

// The water in a depression that has merged: its children's capacity, and what its own layer holds.
pub spec fn water_in(depressions: [Depression], layers: [Layer], id: Int) -> Int {
  depression = depressions.get(id) else return 0
  layer = layers.get(id) else return 0
  depression.capacity.units - layer.room.units + layer.held.units
}

// It's 0 for a depression that isn't a part.
pub spec fn part_volume(depressions: [Depression], layers: [Layer], id: Int) -> Int {
  if is_part(depressions, layers, id) { water_in(depressions, layers, id) } else { 0 }
}

pub spec fn drains_into(terrain: Terrain, cell: Int, id: Int) -> Bool {
  terrain.pit_of.get(cell) is some(pit) and is_inside(parents_of(terrain.depressions), pit, id)
}

// Whether there are two neighbors, one draining into each depression, with neither above the level.
pub spec fn meet_at(terrain: Terrain, first: Int, second: Int, level: Length) -> Bool {
  any cell in 0..terrain.pit_of.size {
    any other in 0..terrain.pit_of.size {
      touches(terrain.ground, cell, other)
        and drains_into(terrain, cell, first)
        and drains_into(terrain, other, second)
        and height_between(terrain.ground, cell, other) <= level.units
    }
  }
}

// For each depression, the part that it's inside, or else itself.
pub fn find_parts(depressions: [Depression], layers: [Layer]) -> List<Id> {
  proved require are_layers(depressions, layers)
  claim assigns_parts(depressions, layers, result)
  claim every id, largest in result { largest == largest_around(depressions, layers, id) }

  var largest = List.filled_by(depressions.size, id => Id(id))
  for id, depression in reverse depressions {
    invariant every each, part in largest {
      part == if each < id { each } else { largest_around(depressions, layers, each) }
    }

    if depression.parent is some(parent) and has_merged(depressions[parent], layers) {
      largest[id] = largest[parent]
    }
  }

  proof largest_are_parts(depressions, layers, largest)
  largest
}

// The water in a depression that has merged, whose children are therefore full.
pub fn volume_in(depression: Depression, layer: Layer) -> Volume {
  depression.capacity - layer.room + layer.held
}
