// Why overflow never circles, and how filling one layer changes where water lands.
part of spilling

// The smallest depression around this one that isn't full, or a larger number if there's none.
spec fn ceiling(parents: [u32?], is_full: [Bool], id: Int) -> Int {
  decreases parents.size - id
  claim 0 <= result <= parents.size

  if not 0 <= id < parents.size { return parents.size }
  if is_full.get(id) == false { return id }
  if parents[id] is some(parent) and parent > id {
    ceiling(parents, is_full, parent)
  } else {
    parents.size
  }
}

// A number that's in the order of the highest rims around depressions, and is lowest off the map.
spec fn terrace(depressions: [Depression], place: Int?) -> Int {
  claim result >= 0

  id = place else return 0
  outer = depressions.get(outermost(parents_of(depressions), id)) else return 0
  outer.rim.units - Int.min_value() + 1
}

// Each step of overflow goes down a terrace, or in under a lower ceiling, or up toward the ceiling.
pub spec fn way_to_go(depressions: [Depression], is_full: [Bool], place: Int?) -> Int {
  claim result >= 0

  id = place else return 0
  in_order(
    depressions.size,
    terrace(depressions, id),
    ceiling(parents_of(depressions), is_full, id),
    max(depressions.size - max(id, 0), 0),
  )
}

// One number that sorts as three do, if the last two are at most `limit`.
spec fn in_order(limit: Int, first: Int, second: Int, third: Int) -> Int {
  (first * (limit + 1) + second) * (limit + 1) + third + 1
}

proof fn within_stays_under(parents: [u32?], is_full: [Bool], inner: Int, outer: Int) {
  require is_within(parents, inner, outer)
  decreases parents.size - inner
  claim outermost(parents, inner) == outermost(parents, outer)
  claim if is_full.get(outer) == false { ceiling(parents, is_full, inner) <= outer }

  if inner != outer and parents[inner] is some(parent) {
    within_stays_under(parents, is_full, parent, outer)
  }
}

pub proof fn overflow_gets_on(depressions: [Depression], is_full: [Bool], id: Int) {
  require is_stacked(depressions, is_full), 0 <= id < is_full.size, is_full[id]

  spec next = next_from(depressions, is_full, id)
  claim way_to_go(depressions, is_full, next) < way_to_go(depressions, is_full, id)
  claim is_open(depressions, is_full, next)

  parents = parents_of(depressions)
  if sibling_of(depressions, id) is some(sibling) and depressions[id].parent is some(parent) {
    prove ceiling(parents, is_full, id) == ceiling(parents, is_full, parent)
    if not is_full[sibling] and next is some(pit) {
      within_stays_under(parents, is_full, pit, sibling)
    }
  }
}

pub proof fn lands_above_full_children(depressions: [Depression], is_full: [Bool], from: Int?) {
  require is_stacked(depressions, is_full), is_open(depressions, is_full, from)
  decreases way_to_go(depressions, is_full, from)
  claim is_open(depressions, is_full, landing(depressions, is_full, from))

  if from is some(id) and is_full[id] {
    overflow_gets_on(depressions, is_full, id)
    lands_above_full_children(depressions, is_full, next_from(depressions, is_full, id))
  }
}

proof fn never_lands_higher(depressions: [Depression], is_full: [Bool], from: Int?) {
  require is_stacked(depressions, is_full)
  decreases way_to_go(depressions, is_full, from)
  claim terrace(depressions, landing(depressions, is_full, from)) <= terrace(depressions, from)

  if from is some(id) and is_full.get(id) == true {
    overflow_gets_on(depressions, is_full, id)
    never_lands_higher(depressions, is_full, next_from(depressions, is_full, id))
  }
}

pub proof fn full_all_through(depressions: [Depression], is_full: [Bool], inner: Int, outer: Int) {
  require is_stacked(depressions, is_full), is_within(parents_of(depressions), inner, outer)
  require has_full_children(depressions, is_full, outer)
  decreases depressions.size - inner
  claim inner == outer or is_full[inner]
  claim landing(depressions, is_full, inner) == landing(depressions, is_full, outer)

  if inner != outer and depressions[inner].parent is some(parent) {
    full_all_through(depressions, is_full, parent, outer)
  }
}

// Water never leaves a depression that isn't full.
pub proof fn lands_within(depressions: [Depression], is_full: [Bool], inner: Int, outer: Int) {
  spec parents = parents_of(depressions)

  require is_stacked(depressions, is_full), is_within(parents, inner, outer), not is_full[outer]
  decreases way_to_go(depressions, is_full, inner)

  claim landing(depressions, is_full, inner) is some(id) and is_within(parents, id, outer)

  if is_full[inner]
      and sibling_of(depressions, inner) is some(sibling)
      and next_from(depressions, is_full, inner) is some(next) {
    overflow_gets_on(depressions, is_full, inner)
    if not is_full[sibling] { within_is_transitive(parents, next, sibling, outer) }
    lands_within(depressions, is_full, next, outer)
  }
}

// Once a layer fills, what landed there goes on from it, and all other water lands where it did.
pub proof fn filling_moves_on(depressions: [Depression], is_full: [Bool], filled: Int, from: Int?) {
  require is_stacked(depressions, is_full),
    is_open(depressions, is_full, filled),
    not is_full[filled]

  spec after = is_full.with_item_at(filled, true)
  spec was = landing(depressions, is_full, from)

  decreases way_to_go(depressions, is_full, from)

  claim is_stacked(depressions, after)
  claim landing(depressions, after, from)
    == if was == filled { landing(depressions, after, filled) } else { was }

  if from is some(id) and is_full.get(id) == true {
    if sibling_of(depressions, id) == filled and depressions[id].spills_into is some(pit) {
      full_all_through(depressions, is_full, pit, filled)
    } else {
      overflow_gets_on(depressions, is_full, id)
      filling_moves_on(depressions, is_full, filled, next_from(depressions, is_full, id))
    }
  }
}

// A layer's overflow never comes back to it.
pub proof fn overflow_lands_elsewhere(depressions: [Depression], is_full: [Bool], filled: Int) {
  require is_stacked(depressions, is_full),
    is_open(depressions, is_full, filled),
    not is_full[filled]

  spec after = is_full.with_item_at(filled, true)
  spec next = next_from(depressions, after, filled)
  claim is_stacked(depressions, after)
  claim landing(depressions, after, filled) == landing(depressions, is_full, next)

  filling_moves_on(depressions, is_full, filled, next)
  if sibling_of(depressions, filled) is some(sibling) and is_full[sibling] {
    // The parent can't be full yet, so the water lands there.
    prove next is some(parent) and parent != filled and not is_full[parent]
    unfold landing(depressions, is_full, next)
  } else {
    spill_lands_elsewhere(depressions, is_full, filled)
  }

  // These two steps keep the search short for importers, who don't get this project's saved proofs.
  prove landing(depressions, is_full, next) != filled
  unfold landing(depressions, after, filled)
}

// What goes over an outlet stays in the sibling until that's full, or else lands on a lower
// terrace.
proof fn spill_lands_elsewhere(depressions: [Depression], is_full: [Bool], id: Int) {
  require is_stacked(depressions, is_full), 0 <= id < depressions.size
  require not (sibling_of(depressions, id) is some(sibling) and is_full[sibling])

  spec next = depressions[id].spills_into
  claim landing(depressions, is_full, next) != id

  prove spills_rightly(depressions, id)
  if depressions[id].parent is some(parent)
      and sibling_of(depressions, id) is some(sibling)
      and next is some(pit) {
    lands_within(depressions, is_full, pit, sibling)
    within_a_child(depressions, id, parent)
  } else {
    prove terrace(depressions, next) < terrace(depressions, id)
    never_lands_higher(depressions, is_full, next)
  }
}

// The same, for all the depressions around a place at once.
pub proof fn lands_within_all(depressions: [Depression], is_full: [Bool], from: Int?) {
  require is_stacked(depressions, is_full)

  spec parents = parents_of(depressions)
  claim every outer, full in is_full {
    if is_inside(parents, from, outer) and not full {
      is_inside(parents, landing(depressions, is_full, from), outer)
    }
  } by {
    if from is some(inner) and is_within(parents, inner, outer) and not full {
      lands_within(depressions, is_full, inner, outer)
    }
  }
}
