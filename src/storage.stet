// Keeps count of the water in each depression, and passes on what doesn't fit. It only sees the
// water that soil.stet has left.
import ./hierarchy { Depression, Id }
import ./nesting { has_pits, is_hierarchy, is_inside, is_pit_or_off_map, is_within, parents_of }
import ./portions {
  Amounts, all_at_once, can_pour, no_water_leaves_it_dry, portion_joins_its_dose, room_in, when_dry,
}
import ./redirects { Redirects, lead }
import ./spilling {
  Filling, filling_moves_on, has_full_children, is_open, is_stacked, landing,
  lands_above_full_children, lands_within_all, next_from, overflow_lands_elsewhere, poured,
}
import ./units { Volume }

pub type Water = Volume where it >= 0

// The part of a depression that's above its children's shared rim, or all of it if it has none.
pub data Layer { room: Water, held: Water = 0, is_full: Bool = false }

pub type Storage {
  // One for each depression.
  pub readonly layers: List<Layer>,
  pub readonly added: Water = 0,
  pub readonly ran_off: Water = 0,
  // All that has been poured into each pit.
  pub readonly inflows: List<Water>,
  // Leads from each full layer to the one that takes its overflow now.
  overflow: Redirects,
  // The list that this was made from.
  pub readonly depressions: ProofOnly<List<Depression>>,
}
  // No water is lost or invented.
  claim @added.units == total_held(@layers) + @ran_off.units

  // What wasn't poured into a pit was poured off the map.
  claim amounts_of(@inflows).each.sum() <= @added.units

  // No layer holds more than it has room for, and none counts as full while it still has room.
  claim every layer in @layers {
    layer.held <= layer.room and (not layer.is_full or layer.held == layer.room)
  }

  // A parent holds no water while either of its children has room.
  claim is_stacked(@depressions, filling_of(@layers).is_full)
  claim every id, layer in @layers {
    layer.held == 0 or has_full_children(@depressions, filling_of(@layers).is_full, id)
  }

  // A depression overflows as soon as it's filled, so two that have reached their rim are one pool.
  claim every id in 0..@layers.size { not is_brimming(@depressions, @layers, id) }

  // However the water was added, it's where it would be if each pit had got its own in one dose.
  claim has_pits(@depressions, @inflows.size) and can_pour(@depressions, amounts_of(@inflows).each)
  claim filling_of(@layers) == all_at_once(@depressions, amounts_of(@inflows).each)
  claim every id, layer in @layers { layer.room.units == room_in(@depressions, id) }

  // The shortcuts lead where the overflow would have gone, one step at a time.
  claim are_shortcuts(@depressions, filling_of(@layers).is_full, @overflow.leads())

pub spec fn filling_of(layers: [Layer]) -> Filling {
  opaque

  claim result.space.size == layers.size and result.is_full.size == layers.size
  claim every id, layer in layers {
    result.space[id] == layer.room.units - layer.held.units and result.is_full[id] == layer.is_full
  }

  Filling {
    space: layers.map(layer => layer.room.units - layer.held.units),
    is_full: layers.map(layer => layer.is_full),
  }
}

pub spec fn amounts_of(inflows: [Water]) -> Amounts {
  opaque

  claim result.each.size == inflows.size
  claim every pit, water in inflows { result.each[pit] == water.units }

  Amounts { each: inflows.map(water => water.units) }
}

// Whether a depression is filled to its rim, but doesn't yet count as full.
pub spec fn is_brimming(depressions: [Depression], layers: [Layer], id: Int) -> Bool {
  layers.get(id) is some(layer)
    and not layer.is_full
    and layer.held == layer.room
    and has_full_children(depressions, filling_of(layers).is_full, id)
}

spec fn are_shortcuts(depressions: [Depression], is_full: [Bool], leads: [u32?]) -> Bool {
  is_stacked(depressions, is_full)
    and leads.size == is_full.size
    and every id, end in leads { end == landing(depressions, is_full, id) }
}

pub spec fn total_held(layers: [Layer]) -> Int { layers.sum(layer => layer.held.units) }

pub fn Storage.new(depressions: [Depression], pit_count: Size) -> Storage {
  proved require is_hierarchy(depressions)
    and every depression in depressions { depression.capacity > 0 }
  proved require has_pits(depressions, pit_count)
  claim result.inflows.size == pit_count and every water in result.inflows { water == 0 }
  claim result.added == 0 and result.ran_off == 0 and result.depressions == depressions

  layers = depressions.map(depression => Layer { room: own_room(depressions, depression) })
  inflows = List<Water>.filled(pit_count, 0)
  prove filling_of(layers) == when_dry(depressions)
  proof no_water_leaves_it_dry(depressions, amounts_of(inflows).each)
  Storage {
    layers,
    inflows,
    overflow: Redirects.new(layers.size),
    depressions: proof_only(depressions),
  }
}

fn own_room(depressions: [Depression], depression: Depression) -> Water {
  (first, second) = depression.children else return depression.capacity
  depression.capacity - depressions[first].capacity - depressions[second].capacity
}

pub fn Storage.stored(self) -> Volume {
  claim result.units == total_held(@layers)

  @added - @ran_off
}

pub fn Storage.can_take(self, water: Water) -> Bool {
  claim result == (@added.units + water.units <= Int.max_value())

  @added.checked_add(water) is not none
}

// Adds water to a pit, or to what has run off if `pit` is none.
pub fn Storage.pour(edit self, depressions: [Depression], pit: Id?, water: Water) {
  proved require @can_take(water)
  proved require depressions == @depressions and is_pit_or_off_map(depressions, pit)
  claim @added == old @added + water
  spec earlier = amounts_of(old @inflows)
  claim amounts_of(@inflows)
    == if pit is some(id) { earlier.plus(id, water.units) } else { earlier }
  claim filling_of(@layers) == poured(depressions, filling_of(old @layers), pit, water.units)
  claim terminates
  claim never panics

  // Water never leaves a depression that isn't full, at any level of the hierarchy.
  claim every outer in 0..@layers.size {
    if is_inside(parents_of(depressions), pit, outer) and not @layers[outer].is_full {
      @ran_off == old @ran_off
        and is_same_outside(parents_of(depressions), old @layers, @layers, outer)
    }
  }

  // More water never makes a depression lose any, and what has run off never comes back.
  claim @ran_off >= old @ran_off and @layers.size == (old @layers).size
  claim every id in 0..@layers.size {
    @layers[id].held >= (old @layers)[id].held and @layers[id].room == (old @layers)[id].room
  }

  proof {
    if pit is some(id) {
      portion_joins_its_dose(depressions, earlier.each, id, water.units)
    } else {
      unfold poured(depressions, filling_of(@layers), none, water.units)
    }
  }

  if pit is some(id) { @inflows[id] += water }
  @added += water
  var left: Water = water, from = pit

  // This goes on when nothing is left, so that a parent with no room of its own becomes full along
  // with its children, and not only when more water happens to reach it.
  while @overflow.follow(from) is some(id) {
    invariant @added.units == total_held(@layers) + @ran_off.units + left.units
    invariant @layers.size == depressions.size and @ran_off == old @ran_off
    invariant are_shortcuts(depressions, filling_of(@layers).is_full, @overflow.leads())
    invariant is_open(depressions, filling_of(@layers).is_full, from)
    invariant every each, layer in @layers {
      layer.held <= layer.room
        and (not layer.is_full or layer.held == layer.room)
        and (layer.held == 0 or has_full_children(depressions, filling_of(@layers).is_full, each))
    }

    invariant every each in 0..@layers.size {
      not is_brimming(depressions, @layers, each)
        or landing(depressions, filling_of(@layers).is_full, from) == each
    }

    invariant poured(depressions, filling_of(@layers), from, left.units)
      == poured(depressions, filling_of(old @layers), pit, water.units)
    invariant every outer in 0..@layers.size {
      if is_inside(parents_of(depressions), pit, outer) and not @layers[outer].is_full {
        is_inside(parents_of(depressions), from, outer)
          and is_same_outside(parents_of(depressions), old @layers, @layers, outer)
      }
    }

    decreases @layers.count(layer => not layer.is_full)

    spec before = filling_of(@layers)
    proof lands_above_full_children(depressions, before.is_full, from)
    proof lands_within_all(depressions, before.is_full, from)
    proof unfold poured(depressions, before, from, left.units)
    layer = @layers[id]
    space = layer.room - layer.held
    if left < space {
      @layers[id].held += left
      prove filling_of(@layers) == before.with_more(id, left.units)
      return
    }

    left -= space
    @layers[id] = Layer { room: layer.room, held: layer.room, is_full: true }
    prove filling_of(@layers) == before.with_full(id)
    proof overflow_lands_elsewhere(depressions, before.is_full, id)
    prove landing(depressions, before.is_full, id) == id
    @overflow.redirect(id, overflow_target(depressions, @layers, id))
    prove every each, end in @overflow.leads() {
      end == landing(depressions, filling_of(@layers).is_full, each)
    } by {
      filling_moves_on(depressions, before.is_full, id, each)
    }

    prove every each in 0..@layers.size {
      not is_brimming(depressions, @layers, each)
        or landing(depressions, filling_of(@layers).is_full, id) == each
    } by {
      unfold landing(depressions, filling_of(@layers).is_full, id)
      unfold landing(depressions, filling_of(@layers).is_full, each)
    }

    from = id
  }

  proof unfold poured(depressions, filling_of(@layers), from, left.units)
  proof lands_within_all(depressions, filling_of(@layers).is_full, from)
  @ran_off += left
}

// Gives each pit its own amount.
pub fn Storage.pour_into_each(edit self, depressions: [Depression], amounts: [Water]) {
  spec total = amounts.sum(water => water.units)
  proved require depressions == @depressions and amounts.size == @inflows.size <= 1 << 32
  proved require @added.units + total <= Int.max_value()
  claim @added.units == old @added.units + total and @inflows.size == amounts.size
  claim every pit, water in amounts { @inflows[pit] == (old @inflows)[pit] + water }
  claim every id, layer in old @layers { @layers[id].held >= layer.held }
  claim terminates
  claim never panics

  prove every count in 0..=amounts.size { amounts[..count].sum(water => water.units) <= total }

  for pit, water in amounts {
    invariant @added.units == old @added.units + amounts[..pit].sum(each => each.units)
    invariant @inflows.size == amounts.size and every each, inflow in amounts_of(@inflows).each {
      inflow == (old @inflows)[each].units + if each < pit { amounts[each].units } else { 0 }
    }

    @pour(depressions, Id(pit), water)
  }
}

spec fn is_same_outside(parents: [Id?], before: [Layer], after: [Layer], outer: Int) -> Bool {
  before.size == after.size
    and every id, layer in before { is_within(parents, id, outer) or after[id] == layer }
}

// A full depression spills over its outlet, unless the one that shares its rim is full too. Then
// both rise together. The first of the two to fill needn't be redirected again at that point, since
// its overflow runs through the second.
fn overflow_target(depressions: [Depression], layers: [Layer], id: Id) -> Id? {
  proved require is_hierarchy(depressions)
    and id < layers.size == depressions.size
    and layers[id].is_full
  claim result == next_from(depressions, filling_of(layers).is_full, id)

  depression = depressions[id]
  if depression.parent is some(parent) and has_merged(depressions[parent], layers) { return parent }
  depression.spills_into
}

// Whether a depression's children are both full, so that their water is one. A pit has none to
// fill.
pub fn has_merged(depression: Depression, layers: [Layer]) -> Bool {
  (first, second) = depression.children else return true
  layers[first].is_full and layers[second].is_full
}
