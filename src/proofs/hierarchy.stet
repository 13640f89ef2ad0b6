// What's known while the water rises. `leads` is where `Builder.rising` leads from each id.
part of hierarchy

// Each depression leads to the rising one that it's within, or off the map if there's none.
spec fn is_tracked(parents: [Id?], leads: [u32?]) -> Bool {
  parents.size <= leads.size
    and (every id in parents.size..leads.size { leads[id] == id })
    and (every id, parent in parents {
      if parent is some(outer) { id < outer < parents.size and leads[id] == leads[outer] }
    })
    and every id in 0..parents.size {
      if leads[id] is some(outer) { is_within(parents, id, outer) and parents[outer] is none }
    }
}

proof fn nested_lead_alike(parents: [Id?], leads: [u32?], inner: Int, outer: Int) {
  about is_tracked(parents, leads), is_within(parents, inner, outer)

  decreases parents.size - inner

  claim if is_tracked(parents, leads) and is_within(parents, inner, outer) {
    leads[inner] == leads[outer]
  }

  if 0 <= inner < parents.size and parents[inner] is some(parent) and parent > inner {
    nested_lead_alike(parents, leads, parent, outer)
  }
}

// Whether water that crosses a pass leaves a depression, and if so, where it goes.
spec fn leaves_for(parents: [Id?], pass: Pass, id: Int, target: PitId?) -> Bool {
  not is_inside(parents, target, id)
    and ((is_inside(parents, pass.sides.0, id) and pass.sides.1 == target)
      or (is_inside(parents, pass.sides.1, id) and pass.sides.0 == target))
}

spec fn has_lowest_pass(
  parents: [Id?],
  passes: [Pass],
  id: Int,
  rim: Length,
  target: PitId?,
) -> Bool {
  opaque

  (any pass in passes { pass.height == rim and leaves_for(parents, pass, id, target) })
    and every pass in passes {
      pass.height >= rim
        or is_inside(parents, pass.sides.0, id) == is_inside(parents, pass.sides.1, id)
    }
}

spec fn is_closed(leads: [u32?], pass: Pass) -> Bool {
  lead(leads, pass.sides.0) == lead(leads, pass.sides.1)
}

// The water has risen to `level`, and has crossed every pass that's lower.
spec fn has_risen(
  depressions: [Depression],
  leads: [u32?],
  passes: [Pass],
  pit_count: Int,
  level: Length,
) -> Bool {
  parents = parents_of(depressions)
  is_nested(depressions)
    and is_tracked(parents, leads)
    and has_pits(depressions, pit_count)
    and (every pass in passes {
      joins_pits(pass, pit_count) and (pass.height >= level or is_closed(leads, pass))
    })
    and every id, depression in depressions {
      leads[id] == id
        or (depression.rim <= level
          and spills_rightly(depressions, id)
          and has_lowest_pass(parents, passes, id, depression.rim, depression.spills_into)
          and (depression.parent is not none or lead(leads, depression.spills_into) is none))
    }
}

spec fn joins_pits(pass: Pass, pit_count: Int) -> Bool {
  not (pass.sides.0 is some(first) and first >= pit_count)
    and not (pass.sides.1 is some(second) and second >= pit_count)
}

// Whether a place is off the map, or in depressions that all found their rims below `level`.
spec fn is_below(depressions: [Depression], leads: [u32?], place: PitId?, level: Length) -> Bool {
  lead(leads, place) is none and every id, depression in depressions {
    not is_inside(parents_of(depressions), place, id) or depression.rim < level
  }
}

// Whether there's nothing left to merge across a pass.
spec fn is_merged_across(depressions: [Depression], leads: [u32?], pass: Pass) -> Bool {
  is_closed(leads, pass)
    or is_below(depressions, leads, pass.sides.0, pass.height)
    or is_below(depressions, leads, pass.sides.1, pass.height)
}

// Whether a pass isn't between two rising depressions.
spec fn is_quiet(leads: [u32?], pass: Pass) -> Bool {
  is_closed(leads, pass) or lead(leads, pass.sides.0) is none or lead(leads, pass.sides.1) is none
}

// No depression has drained away at `level` yet.
spec fn drained_below(depressions: [Depression], leads: [u32?], level: Length) -> Bool {
  every id, depression in depressions { lead(leads, id) is not none or depression.rim < level }
}

// Whether `after` has a new last depression, which is the parent of two that had none.
spec fn is_merger(before: [Id?], after: [Id?], first: Int, second: Int) -> Bool {
  after.size == before.size + 1
    and after[before.size] is none
    and 0 <= first < before.size
    and 0 <= second < before.size
    and before[first] is none
    and before[second] is none
    and (every parent in before {
      if parent is some(outer) { outer < before.size }
    })
    and every id, parent in before {
      if id == first or id == second { after[id] == before.size } else { after[id] == parent }
    }
}

proof fn within_after_merger(
  before: [Id?],
  after: [Id?],
  first: Int,
  second: Int,
  inner: Int,
  outer: Int,
) {
  about is_merger(before, after, first, second), is_within(after, inner, outer)

  decreases after.size - inner

  claim if is_merger(before, after, first, second) {
    is_within(after, inner, outer)
      == if outer == before.size {
        inner == outer or is_within(before, inner, first) or is_within(before, inner, second)
      } else {
        is_within(before, inner, outer)
      }
  }

  if 0 <= inner < after.size and after[inner] is some(parent) and parent > inner {
    within_after_merger(before, after, first, second, parent, outer)
  }
}

proof fn merger_keeps_lowest_pass(
  before: [Id?],
  after: [Id?],
  first: Int,
  second: Int,
  passes: [Pass],
  id: Int,
  rim: Length,
  target: PitId?,
) {
  about is_merger(before, after, first, second), has_lowest_pass(before, passes, id, rim, target)
  claim if is_merger(before, after, first, second)
      and id < before.size
      and has_lowest_pass(before, passes, id, rim, target) {
    has_lowest_pass(after, passes, id, rim, target)
  }
}

// The first pass that a rising depression meets is its lowest.
proof fn first_pass_is_lowest(
  parents: [Id?],
  leads: [u32?],
  passes: [Pass],
  pass: Pass,
  id: Int,
  target: PitId?,
) {
  require is_tracked(parents, leads), passes.has(pass), 0 <= id < parents.size, leads[id] == id
  require every each in passes { each.height >= pass.height or is_closed(leads, each) }
  require lead(leads, target) != id
  require (lead(leads, pass.sides.0) == id and pass.sides.1 == target)
    or (lead(leads, pass.sides.1) == id and pass.sides.0 == target)
  claim has_lowest_pass(parents, passes, id, pass.height, target)
}

spec fn Builder.has_risen_to(self, level: Length) -> Bool {
  has_risen(@depressions, @rising.leads(), @passes, @pit_count, level)
}

// The height of a group of tied passes, or of the last one once they've all been crossed.
spec fn level_of(ties: [List<Pass>], at: Int) -> Length {
  ties.get(min(at, ties.size - 1))?.get(0)?.height else 0
}

spec fn are_ties(passes: [Pass], ties: [List<Pass>]) -> Bool {
  (every tied in ties {
    tied.size > 0 and every pass in tied { pass.height == tied[0].height and passes.has(pass) }
  })
    and (every j in 0..ties.size {
      every i in 0..j { ties[i][0].height < ties[j][0].height }
    })
    and every pass in passes {
      any tied in ties { tied.has(pass) }
    }
}

proof fn ties_are_in_order(passes: [Pass]) {
  require every j in 0..passes.size {
    every i in 0..j { passes[i].height <= passes[j].height }
  }

  decreases passes.size

  spec ties = passes.chunks_by(pass => pass.height)
  claim are_ties(passes, ties)

  if passes.size > 0 {
    unfold passes.chunks_by(pass => pass.height)
    rest = passes[ties[0].size..]
    prove ties == [passes[..ties[0].size]] + rest.chunks_by(pass => pass.height)
    prove every pass in ties[0] { pass.height == passes[0].height }
    prove every pass in rest { pass.height > passes[0].height }
    ties_are_in_order(rest)
    prove every at, pass in passes {
      if at < ties[0].size { ties[0].has(pass) } else { rest.has(pass) }
    }
  }
}

spec fn Builder.is_ready_for(self, ties: [List<Pass>], done: Int) -> Bool {
  @has_risen_to(level_of(ties, done))
    and if done < ties.size {
      drained_below(@depressions, @rising.leads(), level_of(ties, done))
    } else {
      every pass in @passes { is_closed(@rising.leads(), pass) }
    }
}

proof fn ready_for_the_next(builder: Builder, ties: [List<Pass>], done: Int) {
  require are_ties(builder.passes, ties), 0 <= done < ties.size
  require builder.has_risen_to(level_of(ties, done))
  require every pass in ties[done] { is_closed(builder.rising.leads(), pass) }
  claim builder.is_ready_for(ties, done + 1)
}

// Once every pass is crossed, nothing is still rising, and each rim is the lowest way out.
proof fn all_find_outlets(ground: Grid, drainage: Drainage, builder: Builder, level: Length) {
  spec (pits, pit_of) = (drainage.pits, drainage.pit_of)
  spec (depressions, leads, passes) = (builder.depressions, builder.rising.leads(), builder.passes)

  require has_catchments(ground, pits, pit_of), are_the_passes(ground, pit_of, passes)
  require has_risen(depressions, leads, passes, pits.size, level)
  require every pass in passes { is_closed(leads, pass) }

  claim every id in 0..depressions.size { leads[id] is none }
  claim is_hierarchy(depressions)
  claim every id in 0..depressions.size { has_lowest_outlet(ground, pit_of, depressions, id) }

  // Each cell leads where the one before it does, and the first is on the border.
  prove every cell in 1..pit_of.size {
    pit_of[cell] is none or lead(leads, pit_of[cell]) == lead(leads, pit_of[cell - 1])
  } by {
    prove touches(ground, cell, cell - 1)
  }

  prove every cell in 0..pit_of.size { lead(leads, pit_of[cell]) is none }

  // So every pit has drained, and with it each depression that it's within.
  prove every id in 0..depressions.size { leads[id] is none }
  prove every id in 0..depressions.size { has_lowest_outlet(ground, pit_of, depressions, id) } by {
    lowest_pass_is_outlet(ground, pit_of, depressions, passes, id)
  }
}

proof fn lowest_pass_is_outlet(
  ground: Grid,
  pit_of: [PitId?],
  depressions: [Depression],
  passes: [Pass],
  id: Int,
) {
  require are_the_passes(ground, pit_of, passes), 0 <= id < depressions.size

  spec parents = parents_of(depressions)
  spec depression = depressions[id]

  require has_lowest_pass(parents, passes, id, depression.rim, depression.spills_into)

  claim has_lowest_outlet(ground, pit_of, depressions, id)

  if passes.first_where(
    pass => pass.height == depression.rim and leaves_for(parents, pass, id, depression.spills_into)
  ) is some(pass) {
    (first, second) = pass.cells
    prove leads_out(ground, pit_of, parents, id, first, second)
      or leads_out(ground, pit_of, parents, id, second, first)
  }
}
