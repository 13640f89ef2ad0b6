// Why the flows that are found from the totals are those in the ledger.
part of flows

spec fn inflows_of(storage: Storage) -> [Int] { amounts_of(storage.inflows).each }

pub spec fn can_trace(terrain: Terrain, storage: Storage, places: Places) -> Bool {
  are_places(terrain, storage.layers, places)
    and is_filled_by(terrain.depressions, storage.layers, inflows_of(storage))
    and has_pits(terrain.depressions, storage.inflows.size)
}

// What has been added to the pits that have a label.
spec fn added_under(storage: Storage, labels: [Id], label: Int) -> Int {
  owned(labels, inflows_of(storage), label, storage.inflows.size)
}

proof fn places_keep_parts_whole(terrain: Terrain, layers: [Layer], places: Places) {
  require are_places(terrain, layers, places)

  spec (depressions, is_full) = (terrain.depressions, filling_of(layers).is_full)
  claim keeps_parts_whole(depressions, is_full, places.part_of)
  claim keeps_parts_whole(depressions, is_full, places.place_of)

  prove every id, depression in depressions {
    if depression.parent is some(parent) and is_merged(depressions, layers, parent) {
      places.part_of[parent] == places.part_of[id]
        and label_of(places.part_of, depression.spills_into) == places.part_of[id]
    }
  } by {
    if depression.parent is some(parent) and is_merged(depressions, layers, parent) {
      largest_is_the_part(depressions, layers, parent, parent)
      if depression.spills_into is some(pit) and sibling_of(depressions, id) is some(sibling) {
        within_is_transitive(parents_of(depressions), pit, sibling, parent)
        within_is_transitive(parents_of(depressions), pit, parent, places.part_of[parent])
      }
    }
  }
}

// If only some different ids have an amount under a label, that label has just their sum.
proof fn owned_by_just(labels: [Id], amounts: [Int], label: Int, ids: [Id]) {
  require labels.size == amounts.size, ids.all_distinct(id => id)
  require every id in ids { label_of(labels, id) == label }
  require every id, amount in amounts {
    amount == 0 or labels[id] != label or any each in ids { each == id }
  }

  decreases ids.size
  claim owned(labels, amounts, label, amounts.size) == ids.sum(id => amounts.get(id) else 0)

  if ids.last() is some(last) {
    (earlier, rest) = (ids[..ids.size - 1], amounts.with_item_at(last, 0))
    owned_changes(labels, amounts, label, amounts.size, last, 0)
    owned_by_just(labels, rest, label, earlier)
  }
}

// A full part spills all that reaches it, less its capacity.
proof fn part_balances(terrain: Terrain, storage: Storage, places: Places, id: Id) {
  spec (depressions, layers) = (terrain.depressions, storage.layers)

  require can_trace(terrain, storage, places), is_part(depressions, layers, id), layers[id].is_full

  spec spills = part_spills(depressions, layers, inflows_of(storage))
  claim added_under(storage, places.part_of, id)
      + received(depressions, places.part_of, spills, id, layers.size)
    == spills[id] + depressions[id].capacity.units

  parts_name_themselves(terrain, layers, places)
  places_keep_parts_whole(terrain, layers, places)
  parts_balance(depressions, layers, inflows_of(storage), places.part_of, id)
  owned_by_just(places.part_of, spills, id, [id])
  owned_by_just(places.part_of, part_volumes(depressions, layers), id, [id])
}

// No water has been added under an id that isn't a pool's.
proof fn nothing_is_added_elsewhere(terrain: Terrain, storage: Storage, places: Places, id: Int) {
  spec (depressions, layers, labels) = (terrain.depressions, storage.layers, places.place_of)

  require can_trace(terrain, storage, places), 0 <= id < layers.size

  claim added_under(storage, labels, id) >= 0
  claim if labels[id] != id or part_volume(depressions, layers, id) <= 0 {
    added_under(storage, labels, id) == 0
  }

  spills = part_spills(depressions, layers, inflows_of(storage))
  if labels[id] != id or part_volume(depressions, layers, id) <= 0 {
    parts_name_themselves(terrain, layers, places)
    prove every each in 0..layers.size {
      if is_part(depressions, layers, each) and labels[each] == id {
        not layers[each].is_full and part_volume(depressions, layers, each) == 0
      }
    }

    places_keep_parts_whole(terrain, layers, places)
    parts_balance(depressions, layers, inflows_of(storage), labels, id)
    owns_nothing(labels, spills, id, layers.size)
    owns_nothing(labels, part_volumes(depressions, layers), id, layers.size)
    prove every count in 0..=layers.size { received(depressions, labels, spills, id, count) >= 0 }
  }
}

// Whether `id` is a full part whose outlet leads into `part`.
spec fn spills_to(
  depressions: [Depression],
  layers: [Layer],
  part_of: [Id],
  id: Int,
  part: Int,
) -> Bool {
  layers.get(id)?.is_full == true
    and label_of(part_of, id) == id
    and depressions.get(id) is some(depression)
    and label_of(part_of, depression.spills_into) == part
}

// Whether each id comes once, and after the parts that spill into it.
spec fn is_upstream_first(
  depressions: [Depression],
  layers: [Layer],
  part_of: [Id],
  order: [u32],
) -> Bool {
  order.size == depressions.size
    and order.all_distinct(id => id)
    and (every id in order { id < depressions.size })
    and (every id in 0..depressions.size { comes_before(order, id, order.size) })
    and every at, part in order {
      every id in 0..depressions.size {
        not spills_to(depressions, layers, part_of, id, part) or comes_before(order, id, at)
      }
    }
}

spec fn comes_before(order: [u32], id: Int, count: Int) -> Bool {
  any at in 0..min(count, order.size) { order[at] == id }
}

// Only the spills that lead into a group matter to what it receives.
proof fn receives_the_same(
  depressions: [Depression],
  labels: [Id],
  one: [Int],
  other: [Int],
  label: Int,
  count: Int,
) {
  require one.size == other.size == depressions.size
  require every id, depression in depressions {
    label_of(labels, depression.spills_into) != label or one[id] == other[id]
  }

  decreases count
  claim received(depressions, labels, one, label, count)
    == received(depressions, labels, other, label, count)

  if count > 0 {
    receives_the_same(depressions, labels, one, other, label, count - 1)
  }
}

// Whether these overflows move as much to each place as the first `count` depressions have spilled.
spec fn are_spills_of(
  overflows: [Overflow],
  depressions: [Depression],
  labels: [Id],
  spills: [Int],
  count: Int,
) -> Bool {
  moved_to(overflows, none) == received(depressions, labels, spills, none, count)
    and every id in 0..depressions.size {
      moved_to(overflows, id)
        == received(depressions, labels, spills, id, count) - owned(labels, spills, id, count)
    }
}

// Whether the flows leave each place with the water of the parts that go by its id.
pub spec fn balance_places(
  flows: Flows,
  depressions: [Depression],
  layers: [Layer],
  place_of: [Id],
) -> Bool {
  every id in 0..layers.size {
    flows.left_in(id) == owned(place_of, part_volumes(depressions, layers), id, layers.size)
  }
}

pub proof fn places_hold_the_pools(
  terrain: Terrain,
  layers: [Layer],
  places: Places,
  pools: [Pool],
  flows: Flows,
) {
  spec depressions = terrain.depressions

  require are_places(terrain, layers, places),
    balance_places(flows, depressions, layers, places.place_of)
  require are_pools_of(depressions, layers, pools),
    are_led_by(depressions, layers, places.leaders, pools)

  claim every pool in pools { flows.left_in(pool.depression) == pool.volume.units }

  volumes = part_volumes(depressions, layers)
  parts_name_themselves(terrain, layers, places)
  prove every pool in pools { flows.left_in(pool.depression) == pool.volume.units } by {
    prove every j in 0..pool.joined_with.size {
      every i in 0..j { pool.joined_with[i] < pool.joined_with[j] }
    }

    owned_by_just(places.place_of, volumes, pool.depression, pool.parts())
    sum_same(pool.parts(), id => volumes.get(id) else 0, id => water_in(depressions, layers, id))
  }
}
