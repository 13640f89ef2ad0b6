// Why water that's added in portions, in any order, ends up as it would all at once. These are
// terms and lemmas for claims, and never run.
import ./hierarchy { Depression }
import ./spilling {
  Filling, can_fill, filling_moves_on, is_open, landing, lands_above_full_children, poured,
}

// Amounts of water, in millionths.
pub spec data Amounts { each: List<Int> }

pub spec fn Amounts.plus(self, at: Int, water: Int) -> Amounts {
  if 0 <= at < @each.size {
    Amounts { each: @each.with_item_at(at, @each[at] + water) }
  } else {
    self
  }
}

// What a depression can hold above its children.
pub spec fn room_in(depressions: [Depression], id: Int) -> Int {
  depression = depressions.get(id) else return 0
  (first, second) = depression.children else return depression.capacity.units
  depression.capacity.units
    - (depressions.get(first)?.capacity.units else 0)
    - (depressions.get(second)?.capacity.units else 0)
}

pub spec fn when_dry(depressions: [Depression]) -> Filling {
  opaque

  claim result.space.size == depressions.size and result.is_full.size == depressions.size
  claim every id, space in result.space { space == room_in(depressions, id) }
  claim every full in result.is_full { not full }

  Filling {
    space: range_list(0, depressions.size).map(id => room_in(depressions, id)),
    is_full: depressions.map(_ => false),
  }
}

// Whether this is an amount for each of the first few pits.
pub spec fn can_pour(depressions: [Depression], inflows: [Int]) -> Bool {
  can_fill(depressions, when_dry(depressions))
    and inflows.size <= depressions.size
    and every pit, water in inflows { water >= 0 and depressions[pit].children is none }
}

// Starts from dry ground, and gives each pit all of its water in one dose.
pub spec fn all_at_once(depressions: [Depression], inflows: [Int]) -> Filling {
  opaque

  require can_pour(depressions, inflows)
  claim can_fill(depressions, result)

  water = inflows.last() else return when_dry(depressions)
  pit = inflows.size - 1
  poured(depressions, all_at_once(depressions, inflows[..pit]), pit, water)
}

pub proof fn no_water_leaves_it_dry(depressions: [Depression], inflows: [Int]) {
  require can_pour(depressions, inflows)
  require every pit, water in inflows { water == 0 and depressions[pit].capacity > 0 }
  decreases inflows.size
  claim all_at_once(depressions, inflows) == when_dry(depressions)

  if inflows.size > 0 {
    pit = inflows.size - 1
    no_water_leaves_it_dry(depressions, inflows[..pit])
  }
}

// A later portion leaves things as if it had been part of its pit's one dose.
pub proof fn portion_joins_its_dose(
  depressions: [Depression],
  inflows: [Int],
  pit: Int,
  water: Int,
) {
  require can_pour(depressions, inflows), 0 <= pit < inflows.size, water >= 0
  decreases inflows.size

  spec more = inflows.with_item_at(pit, inflows[pit] + water)
  claim poured(depressions, all_at_once(depressions, inflows), pit, water)
    == all_at_once(depressions, more)

  last = inflows.size - 1
  earlier = all_at_once(depressions, inflows[..last])
  if pit == last {
    pours_add_up(depressions, earlier, pit, inflows[pit], pit, water)
  } else {
    portion_joins_its_dose(depressions, inflows[..last], pit, water)
    pours_commute(depressions, earlier, last, inflows[last], pit, water)
  }
}

// Two pours that land in the same place can be made one.
proof fn pours_add_up(
  depressions: [Depression],
  filling: Filling,
  first: Int?,
  first_water: Int,
  second: Int?,
  second_water: Int,
) {
  require can_fill(depressions, filling), first_water >= 0, second_water >= 0
  require is_open(depressions, filling.is_full, first),
    is_open(depressions, filling.is_full, second)
  require landing(depressions, filling.is_full, first)
    == landing(depressions, filling.is_full, second)
  decreases filling.is_full.count(full => not full)

  spec between = poured(depressions, filling, first, first_water)
  claim poured(depressions, between, second, second_water)
    == poured(depressions, filling, first, first_water + second_water)

  lands_above_full_children(depressions, filling.is_full, first)
  if landing(depressions, filling.is_full, first) is some(id) and first_water >= filling.space[id] {
    filling_moves_on(depressions, filling.is_full, id, second)
    pours_add_up(
      depressions,
      filling.with_full(id),
      id,
      first_water - filling.space[id],
      second,
      second_water,
    )
  }
}

// Water that leaves the map still does after any pour.
proof fn still_runs_off(
  depressions: [Depression],
  filling: Filling,
  from: Int?,
  water: Int,
  other: Int?,
) {
  require can_fill(depressions, filling), is_open(depressions, filling.is_full, from), water >= 0
  require landing(depressions, filling.is_full, other) is none
  decreases filling.is_full.count(full => not full)
  claim landing(depressions, poured(depressions, filling, from, water).is_full, other) is none

  lands_above_full_children(depressions, filling.is_full, from)
  if landing(depressions, filling.is_full, from) is some(id) and water >= filling.space[id] {
    filling_moves_on(depressions, filling.is_full, id, other)
    still_runs_off(depressions, filling.with_full(id), id, water - filling.space[id], other)
  }
}

// Two pours can be made in either order.
proof fn pours_commute(
  depressions: [Depression],
  filling: Filling,
  first: Int?,
  first_water: Int,
  second: Int?,
  second_water: Int,
) {
  require can_fill(depressions, filling), first_water >= 0, second_water >= 0
  require is_open(depressions, filling.is_full, first),
    is_open(depressions, filling.is_full, second)
  decreases filling.is_full.count(full => not full)

  spec after_first = poured(depressions, filling, first, first_water)
  spec after_second = poured(depressions, filling, second, second_water)
  claim poured(depressions, after_first, second, second_water)
    == poured(depressions, after_second, first, first_water)

  first_landing = landing(depressions, filling.is_full, first)
  second_landing = landing(depressions, filling.is_full, second)
  lands_above_full_children(depressions, filling.is_full, first)
  if first_landing == second_landing {
    pours_add_up(depressions, filling, first, first_water, second, second_water)
    pours_add_up(depressions, filling, second, second_water, first, first_water)
  } else if first_landing is some(one) and second_landing is some(other) {
    // Each takes one step, which doesn't affect the other's. What overflows has fewer layers to
    // fill.
    first_left = first_water - filling.space[one]
    second_left = second_water - filling.space[other]
    with_one = if first_left < 0 {
      filling.with_more(one, first_water)
    } else {
      filling.with_full(one)
    }

    with_other = if second_left < 0 {
      filling.with_more(other, second_water)
    } else {
      filling.with_full(other)
    }

    both = if second_left < 0 {
      with_one.with_more(other, second_water)
    } else {
      with_one.with_full(other)
    }

    prove both
      == if first_left < 0 {
        with_other.with_more(one, first_water)
      } else {
        with_other.with_full(one)
      }

    filling_moves_on(depressions, filling.is_full, one, second)
    filling_moves_on(depressions, filling.is_full, other, first)
    prove can_fill(depressions, with_one)
      and can_fill(depressions, with_other)
      and can_fill(depressions, both)
    if first_left >= 0 {
      pours_commute(depressions, with_one, one, first_left, second, second_water)
    }

    if second_left >= 0 {
      pours_commute(depressions, with_other, first, first_water, other, second_left)
    }

    if first_left >= 0 and second_left >= 0 {
      pours_commute(depressions, both, one, first_left, other, second_left)
    }
  } else if first_landing is none {
    still_runs_off(depressions, filling, second, second_water, first)
  } else {
    // The same goes if it's the second pour that leaves the map.
    still_runs_off(depressions, filling, first, first_water, second)
  }
}
