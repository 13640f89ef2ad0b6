// Keeps count of the water in each depression, and passes on what doesn't fit. This is the only
// module that changes an amount of water.
import ./hierarchy { Depression, Id }
import ./redirects { Redirects }
import ./units { Volume }

pub type Water = Volume where it >= 0

// The total that has been added would be more than a Volume can count.
pub data TooMuchWater {}

// The part of a depression that's above its children's shared rim, or all of it if it has none.
pub data Layer { room: Water, held: Water = 0, is_full: Bool = false }

pub type Storage {
  // One for each depression.
  pub readonly layers: List<Layer>,
  pub readonly added: Water = 0,
  pub readonly ran_off: Water = 0,
  // Leads from each full layer to the one that takes its overflow now.
  overflow: Redirects,
}
  // No water is lost or invented.
  claim @added.units == total_held(@layers) + @ran_off.units

  // No layer holds more than it has room for, and none counts as full while it still has room.
  claim every layer in @layers {
    layer.held <= layer.room and (not layer.is_full or layer.held == layer.room)
  }

pub spec fn total_held(layers: [Layer]) -> Int { layers.sum(layer => layer.held.units) }

pub fn Storage.new(depressions: [Depression]) -> Storage {
  claim result.added == 0 and result.ran_off == 0

  layers = depressions.map(depression => Layer { room: own_room(depressions, depression) })
  Storage { layers, overflow: Redirects.new(layers.size) }
}

fn own_room(depressions: [Depression], depression: Depression) -> Water {
  (first, second) = depression.children else return depression.capacity
  depression.capacity - depressions[first].capacity - depressions[second].capacity
}

pub fn Storage.stored(self) -> Volume {
  claim result.units == total_held(@layers)

  @added - @ran_off
}

pub fn Storage.can_take(self, water: Water) -> Bool {
  claim result == (@added.units + water.units <= Int.max_value())

  @added.checked_add(water) is not none
}

// Adds water to a pit, or to what has run off if `pit` is none. `depressions` has to be the list
// that this was made from.
pub fn Storage.pour(edit self, depressions: [Depression], pit: Id?, water: Water) {
  require @can_take(water)
  claim @added == old @added + water
  claim terminates

  // More water never makes a depression lose any, and what has run off never comes back.
  claim @ran_off >= old @ran_off and @layers.size == (old @layers).size
  claim every id in 0..@layers.size {
    @layers[id].held >= (old @layers)[id].held and @layers[id].room == (old @layers)[id].room
  }

  @added += water
  var left: Water = water, from = pit

  // This goes on when nothing is left, so that a parent with no room of its own becomes full along
  // with its children, and not only when more water happens to reach it.
  while @overflow.follow(from) is some(id) {
    invariant @added.units == total_held(@layers) + @ran_off.units + left.units
    decreases @layers.count(layer => not layer.is_full)

    layer = @layers[id]
    if layer.is_full { panic("overflow is never led to a full layer") }
    space = layer.room - layer.held
    if left < space {
      @layers[id].held += left
      return
    }

    left -= space
    @layers[id] = Layer { room: layer.room, held: layer.room, is_full: true }
    @overflow.redirect(id, overflow_target(depressions, @layers, id))
    from = id
  }

  @ran_off += left
}

// A full depression spills over its outlet, unless the one that shares its rim is full too. Then
// both rise together. The first of the two to fill needn't be redirected again at that point, since
// its overflow runs through the second.
fn overflow_target(depressions: [Depression], layers: [Layer], id: Id) -> Id? {
  depression = depressions[id]
  if depression.parent is some(parent) and has_merged(depressions[parent], layers) { return parent }
  depression.spills_into
}

// Whether a depression's water is one pool, as a pit's always is.
pub fn has_merged(depression: Depression, layers: [Layer]) -> Bool {
  (first, second) = depression.children else return true
  layers[first].is_full and layers[second].is_full
}
