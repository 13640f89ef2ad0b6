// Where poured water goes, written as plainly as it can be. These are terms for claims, and never
// run. storage.stet is proved to agree with them, and mustn't share them with its code.
part proofs/spilling

import ./hierarchy { Depression }
import ./nesting {
  is_hierarchy, is_inside, is_within, outermost, parents_of, sibling_of, spills_rightly,
  within_a_child, within_is_transitive,
}

// For each depression's own layer: how many more millionths it can take, and whether it overflows.
pub spec data Filling { space: List<Int>, is_full: List<Bool> }

pub spec fn has_full_children(depressions: [Depression], is_full: [Bool], id: Int) -> Bool {
  (first, second) = depressions.get(id)?.children else return true
  is_full.get(first) == true and is_full.get(second) == true
}

// No parent is full before its children.
pub spec fn is_stacked(depressions: [Depression], is_full: [Bool]) -> Bool {
  is_hierarchy(depressions)
    and is_full.size == depressions.size
    and every id, full in is_full { not full or has_full_children(depressions, is_full, id) }
}

// Where a full depression's water goes: up if its sibling is full too, or else over its outlet.
pub spec fn next_from(depressions: [Depression], is_full: [Bool], id: Int) -> Int? {
  depression = try depressions.get(id)
  if sibling_of(depressions, id) is some(sibling) and is_full.get(sibling) == true {
    depression.parent
  } else {
    depression.spills_into
  }
}

// The first layer with room that water comes to, or none if it leaves the map. The prover only
// accepts this definition because the recursion is sure to end.
pub spec fn landing(depressions: [Depression], is_full: [Bool], from: Int?) -> Int? {
  opaque

  require is_stacked(depressions, is_full)
  decreases way_to_go(depressions, is_full, from)
  claim if result is some(id) { 0 <= id < is_full.size and not is_full[id] }

  id = try from
  if not 0 <= id < is_full.size { return none }
  if not is_full[id] { return id }
  proof overflow_gets_on(depressions, is_full, id)
  landing(depressions, is_full, next_from(depressions, is_full, id))
}

// Water fills the layer that it lands in, and what's left goes on from there.
pub spec fn poured(depressions: [Depression], filling: Filling, from: Int?, water: Int) -> Filling {
  opaque

  require can_fill(depressions, filling), is_open(depressions, filling.is_full, from), water >= 0
  decreases filling.is_full.count(full => not full)
  claim can_fill(depressions, result)
  claim every id, full in filling.is_full { not full or result.is_full[id] }

  id = landing(depressions, filling.is_full, from) else return filling
  space = filling.space[id]
  if water < space { return filling.with_more(id, water) }
  proof lands_above_full_children(depressions, filling.is_full, from)
  poured(depressions, filling.with_full(id), id, water - space)
}

pub spec fn Filling.with_more(self, id: Int, water: Int) -> Filling {
  require 0 <= id < @space.size

  Filling { space: @space.with_item_at(id, @space[id] - water), is_full: @is_full }
}

pub spec fn Filling.with_full(self, id: Int) -> Filling {
  require 0 <= id < @space.size, id < @is_full.size

  Filling { space: @space.with_item_at(id, 0), is_full: @is_full.with_item_at(id, true) }
}

pub spec fn can_fill(depressions: [Depression], filling: Filling) -> Bool {
  is_stacked(depressions, filling.is_full)
    and filling.space.size == depressions.size
    and every space in filling.space { space >= 0 }
}

// Whether water can be put straight into a place: off the map, a pit, or above full children.
pub spec fn is_open(depressions: [Depression], is_full: [Bool], place: Int?) -> Bool {
  id = place else return true
  0 <= id < depressions.size and has_full_children(depressions, is_full, id)
}
