// How much has spilled from each depression, found by following every dose of water on its way
// down. These are terms and lemmas for claims, and never run.
part proofs/ledger

import ./hierarchy { Depression, Id }
import ./parts { are_layers, is_merged, is_part, part_volume, parts_hold_it_all, water_in }
import ./portions { all_at_once, can_pour, when_dry }
import ./spilling {
  Filling, can_fill, has_full_children, is_open, is_stacked, landing, lands_above_full_children,
  next_from, overflow_gets_on, poured, way_to_go,
}
import ./storage { Layer, filling_of, total_held }

// Adds some water to what has spilled from each full layer between `from` and where it lands.
spec fn carried(
  depressions: [Depression],
  is_full: [Bool],
  from: Int?,
  water: Int,
  spilled: [Int],
) -> [Int] {
  opaque

  require is_stacked(depressions, is_full), are_spills(is_full, spilled), water >= 0
  decreases way_to_go(depressions, is_full, from)
  claim are_spills(is_full, result)

  id = from else return spilled
  if is_full.get(id) != true { return spilled }
  proof overflow_gets_on(depressions, is_full, id)
  more = spilled.with_item_at(id, spilled[id] + water)
  carried(depressions, is_full, next_from(depressions, is_full, id), water, more)
}

// The same for a whole pour, whose rest goes on from each layer that it fills.
spec fn spilled_by(
  depressions: [Depression],
  filling: Filling,
  from: Int?,
  water: Int,
  spilled: [Int],
) -> [Int] {
  opaque

  require can_fill(depressions, filling), is_open(depressions, filling.is_full, from), water >= 0
  require are_spills(filling.is_full, spilled)
  decreases filling.is_full.count(full => not full)
  claim are_spills(poured(depressions, filling, from, water).is_full, result)

  proof unfold poured(depressions, filling, from, water)

  more = carried(depressions, filling.is_full, from, water, spilled)
  id = landing(depressions, filling.is_full, from) else return more
  if water < filling.space[id] { return more }
  proof lands_above_full_children(depressions, filling.is_full, from)
  spilled_by(depressions, filling.with_full(id), id, water - filling.space[id], more)
}

pub spec fn all_spilled(depressions: [Depression], inflows: [Int]) -> [Int] {
  opaque

  require can_pour(depressions, inflows)
  claim are_spills(all_at_once(depressions, inflows).is_full, result)

  proof unfold all_at_once(depressions, inflows)

  water = inflows.last() else return depressions.map(_ => 0)
  earlier = inflows[..inflows.size - 1]
  spilled_by(
    depressions,
    all_at_once(depressions, earlier),
    earlier.size,
    water,
    all_spilled(depressions, earlier),
  )
}

// None is negative, and only full layers have spilled.
pub spec fn are_spills(is_full: [Bool], spilled: [Int]) -> Bool {
  spilled.size == is_full.size
    and every id, water in spilled { water >= 0 and (is_full[id] or water == 0) }
}

// `labels` puts the depressions into groups. Off the map is a group of its own.
pub spec fn label_of(labels: [Id], place: Int?) -> Int? {
  if place is some(id) and 0 <= id < labels.size { labels[id] } else { none }
}

// Whether two children that have merged are in their parent's group, as is the pit that each spills
// into.
pub spec fn keeps_parts_whole(depressions: [Depression], is_full: [Bool], labels: [Id]) -> Bool {
  labels.size == depressions.size and every id, depression in depressions {
    if depression.parent is some(parent) and has_full_children(depressions, is_full, parent) {
      label_of(labels, parent) == labels[id]
        and label_of(labels, depression.spills_into) == labels[id]
    }
  }
}

// The sum of a group's amounts, among the first `count`.
pub spec fn owned(labels: [Id], amounts: [Int], label: Int, count: Int) -> Int {
  if count <= 0 or count > amounts.size { return 0 }
  owned(labels, amounts, label, count - 1)
    + if label_of(labels, count - 1) == label { amounts[count - 1] } else { 0 }
}

// What the first `count` depressions have spilled into a group.
pub spec fn received(
  depressions: [Depression],
  labels: [Id],
  spilled: [Int],
  label: Int?,
  count: Int,
) -> Int {
  if count <= 0 or count > spilled.size or count > depressions.size { return 0 }
  is_into = label_of(labels, depressions[count - 1].spills_into) == label
  received(depressions, labels, spilled, label, count - 1)
    + if is_into { spilled[count - 1] } else { 0 }
}

// What has spilled into a group, less what has spilled from it.
pub spec fn gained(depressions: [Depression], labels: [Id], spilled: [Int], label: Int) -> Int {
  received(depressions, labels, spilled, label, spilled.size)
    - owned(labels, spilled, label, spilled.size)
}

pub spec fn if_in(labels: [Id], place: Int?, label: Int?, water: Int) -> Int {
  if label_of(labels, place) == label { water } else { 0 }
}

pub proof fn owned_changes(
  labels: [Id],
  amounts: [Int],
  label: Int,
  count: Int,
  id: Int,
  amount: Int,
) {
  require 0 <= id < amounts.size, count <= amounts.size
  decreases count
  claim owned(labels, amounts.with_item_at(id, amount), label, count)
    == owned(labels, amounts, label, count)
      + if id < count { if_in(labels, id, label, amount - amounts[id]) } else { 0 }

  if count > 0 { owned_changes(labels, amounts, label, count - 1, id, amount) }
}

pub proof fn received_changes(
  depressions: [Depression],
  labels: [Id],
  spilled: [Int],
  label: Int?,
  count: Int,
  id: Int,
  water: Int,
) {
  require 0 <= id < spilled.size, count <= spilled.size == depressions.size
  decreases count
  claim received(depressions, labels, spilled.with_item_at(id, water), label, count)
    == received(depressions, labels, spilled, label, count)
      + if id < count {
        if_in(labels, depressions[id].spills_into, label, water - spilled[id])
      } else {
        0
      }

  if count > 0 {
    received_changes(depressions, labels, spilled, label, count - 1, id, water)
  }
}

// Water that's carried leaves the group that it starts in, and reaches the one that it lands in.
proof fn carrying_balances(
  depressions: [Depression],
  is_full: [Bool],
  from: Int?,
  water: Int,
  spilled: [Int],
  labels: [Id],
  label: Int,
) {
  require is_stacked(depressions, is_full), are_spills(is_full, spilled), water >= 0
  require keeps_parts_whole(depressions, is_full, labels)
  decreases way_to_go(depressions, is_full, from)
  claim gained(depressions, labels, carried(depressions, is_full, from, water, spilled), label)
      + if_in(labels, from, label, water)
    == gained(depressions, labels, spilled, label)
      + if_in(labels, landing(depressions, is_full, from), label, water)

  if from is some(id) and is_full.get(id) == true {
    // Water that rises into a parent stays in the group that it would have spilled into.
    next = next_from(depressions, is_full, id)
    prove label_of(labels, next) == label_of(labels, depressions[id].spills_into)
    owned_changes(labels, spilled, label, spilled.size, id, spilled[id] + water)
    received_changes(depressions, labels, spilled, label, spilled.size, id, spilled[id] + water)
    overflow_gets_on(depressions, is_full, id)
    carrying_balances(
      depressions,
      is_full,
      next,
      water,
      spilled.with_item_at(id, spilled[id] + water),
      labels,
      label,
    )
  }
}

// A group's empty space, and the water that has spilled into it and not out again.
spec fn account(
  depressions: [Depression],
  filling: Filling,
  spilled: [Int],
  labels: [Id],
  label: Int,
) -> Int {
  owned(labels, filling.space, label, filling.space.size)
    + gained(depressions, labels, spilled, label)
}

proof fn pouring_balances(
  depressions: [Depression],
  filling: Filling,
  from: Int?,
  water: Int,
  spilled: [Int],
  labels: [Id],
  label: Int,
) {
  require can_fill(depressions, filling), is_open(depressions, filling.is_full, from), water >= 0
  require are_spills(filling.is_full, spilled)

  spec after = poured(depressions, filling, from, water)

  require keeps_parts_whole(depressions, after.is_full, labels)
  decreases filling.is_full.count(full => not full)

  claim account(
    depressions,
    after,
    spilled_by(depressions, filling, from, water, spilled),
    labels,
    label,
  ) == account(depressions, filling, spilled, labels, label) - if_in(labels, from, label, water)

  carrying_balances(depressions, filling.is_full, from, water, spilled, labels, label)
  if landing(depressions, filling.is_full, from) is some(id) {
    space = filling.space[id]
    owned_changes(labels, filling.space, label, filling.space.size, id, max(space - water, 0))
    if water >= space {
      lands_above_full_children(depressions, filling.is_full, from)
      more = carried(depressions, filling.is_full, from, water, spilled)
      pouring_balances(depressions, filling.with_full(id), id, water - space, more, labels, label)
    }
  }
}

// The space that a group has lost is what was added to it and spilled into it, less what it
// spilled.
pub proof fn every_group_balances(
  depressions: [Depression],
  inflows: [Int],
  count: Int,
  labels: [Id],
  label: Int,
) {
  require can_pour(depressions, inflows), 0 <= count <= inflows.size

  spec filling = all_at_once(depressions, inflows[..count])

  require keeps_parts_whole(depressions, filling.is_full, labels)
  decreases count

  claim owned(labels, when_dry(depressions).space, label, depressions.size)
      - owned(labels, filling.space, label, depressions.size)
    == owned(labels, inflows, label, count)
      + gained(depressions, labels, all_spilled(depressions, inflows[..count]), label)

  if count > 0 {
    pit = count - 1
    (before, spilled) =
      (all_at_once(depressions, inflows[..pit]), all_spilled(depressions, inflows[..pit]))
    every_group_balances(depressions, inflows, pit, labels, label)
    pouring_balances(depressions, before, pit, inflows[pit], spilled, labels, label)
  }
}
