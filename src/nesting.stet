// What it means for depressions to nest. These are terms for claims, and never run.
import ./hierarchy { Depression, Id }

pub spec fn parents_of(depressions: [Depression]) -> [Id?] {
  opaque

  claim result.size == depressions.size
  claim every id, depression in depressions { result[id] == depression.parent }

  depressions.map(depression => depression.parent)
}

// Whether `inner` is `outer`, or one of the depressions that merge to make it.
pub spec fn is_within(parents: [Id?], inner: Int, outer: Int) -> Bool {
  decreases parents.size - inner
  claim if result { 0 <= inner <= outer < parents.size }

  0 <= inner < parents.size
    and (inner == outer
      or (parents[inner] is some(parent) and parent > inner and is_within(parents, parent, outer)))
}

// The same for a place that water drains to, which is none if it's off the map.
pub spec fn is_inside(parents: [Id?], place: Int?, outer: Int) -> Bool {
  place is some(inner) and is_within(parents, inner, outer)
}

// The largest depression that this one is within.
pub spec fn outermost(parents: [Id?], id: Int) -> Int {
  decreases parents.size - id
  claim if 0 <= id < parents.size { is_within(parents, id, result) }

  if 0 <= id < parents.size and parents[id] is some(parent) and id < parent < parents.size {
    outermost(parents, parent)
  } else {
    id
  }
}

// Parents and children agree with each other, and a parent comes after its children.
pub spec fn is_nested(depressions: [Depression]) -> Bool {
  (every id, depression in depressions {
    if depression.parent is some(parent) {
      id < parent < depressions.size
        and depressions[parent].children is some((first, second))
        and (id == first or id == second)
    }
  })
    and every id, depression in depressions {
      if depression.children is some((first, second)) {
        first < second < id and depressions[first].parent == id and depressions[second].parent == id
      }
    }
}

// The pits come first.
pub spec fn has_pits(depressions: [Depression], count: Int) -> Bool {
  0 <= count <= depressions.size
    and every id, depression in depressions { (depression.children is none) == (id < count) }
}

pub spec fn is_pit_or_off_map(depressions: [Depression], place: Int?) -> Bool {
  id = place else return true
  0 <= id < depressions.size and depressions[id].children is none
}

// The depression that this one merges with.
pub spec fn sibling_of(depressions: [Depression], id: Int) -> Int? {
  (first, second) = try (try depressions.get(try (try depressions.get(id)).parent)).children
  if id == first { second } else { first }
}

// A depression spills into a pit. If it merges, that's in its sibling, which has the same rim.
// Otherwise it's one whose water can never rise as high, unless it spills off the map.
pub spec fn spills_rightly(depressions: [Depression], id: Int) -> Bool {
  if not 0 <= id < depressions.size { return false }
  parents = parents_of(depressions)
  depression = depressions[id]
  pit = depression.spills_into else return depression.parent is none
  pit < depressions.size
    and depressions[pit].children is none
    and match sibling_of(depressions, id) {
      some(sibling) =>
        is_within(parents, pit, sibling) and depressions[sibling].rim == depression.rim
      none => every outer, around in depressions {
        not is_within(parents, pit, outer) or around.rim < depression.rim
      }
    }
}

pub spec fn is_hierarchy(depressions: [Depression]) -> Bool {
  is_nested(depressions) and every id in 0..depressions.size { spills_rightly(depressions, id) }
}

pub proof fn within_is_transitive(parents: [Id?], inner: Int, middle: Int, outer: Int) {
  require is_within(parents, inner, middle)
  decreases parents.size - inner
  claim if outer >= middle {
    is_within(parents, inner, outer) == is_within(parents, middle, outer)
  }

  if inner != middle and parents[inner] is some(parent) {
    within_is_transitive(parents, parent, middle, outer)
  }
}

// A depression is made of itself and its children, which have nothing in common.
pub proof fn within_a_child(depressions: [Depression], inner: Int, outer: Int) {
  require is_nested(depressions), 0 <= outer < depressions.size
  decreases depressions.size - inner

  spec parents = parents_of(depressions)
  claim match depressions[outer].children {
    none => is_within(parents, inner, outer) == (inner == outer)
    some((first, second)) => Int(is_within(parents, inner, outer))
      == Int(inner == outer)
        + Int(is_within(parents, inner, first))
        + Int(is_within(parents, inner, second))
  }

  if 0 <= inner < depressions.size and depressions[inner].parent is some(parent) {
    within_a_child(depressions, parent, outer)
  }
}
