// The same balance in terms of whole parts, which hold their children's water and spill as one.
part of ledger

// Whether these layers are what the inflows leave.
pub spec fn is_filled_by(depressions: [Depression], layers: [Layer], inflows: [Int]) -> Bool {
  are_layers(depressions, layers)
    and can_pour(depressions, inflows)
    and filling_of(layers) == all_at_once(depressions, inflows)
}

// What has spilled from each depression that's a part.
pub spec fn part_spills(depressions: [Depression], layers: [Layer], inflows: [Int]) -> [Int] {
  opaque

  require is_filled_by(depressions, layers, inflows)
  claim result.size == layers.size
  claim every id, water in result {
    water >= 0 and (water == 0 or (layers[id].is_full and is_part(depressions, layers, id)))
  }

  spilled = all_spilled(depressions, inflows)
  range_list(0, layers.size)
    .map(id => if is_part(depressions, layers, id) { spilled[id] } else { 0 })
}

pub spec fn part_volumes(depressions: [Depression], layers: [Layer]) -> [Int] {
  opaque

  claim result.size == layers.size
  claim every id, water in result { water == part_volume(depressions, layers, id) }

  range_list(0, layers.size).map(id => part_volume(depressions, layers, id))
}

// The water in a part, if only the depressions before `limit` existed.
spec fn volume_before(depressions: [Depression], layers: [Layer], limit: Int, id: Int) -> Int {
  is_largest = id < limit
    and is_merged(depressions, layers, id)
    and not (depressions[id].parent is some(parent)
      and parent < limit
      and is_merged(depressions, layers, parent))
  if is_largest { water_in(depressions, layers, id) } else { 0 }
}

spec fn volumes_before(depressions: [Depression], layers: [Layer], limit: Int) -> [Int] {
  opaque

  claim result.size == layers.size
  claim every id, water in result { water == volume_before(depressions, layers, limit, id) }

  range_list(0, layers.size).map(id => volume_before(depressions, layers, limit, id))
}

pub proof fn owns_nothing(labels: [Id], amounts: [Int], label: Int, count: Int) {
  require every id, amount in amounts { amount == 0 or label_of(labels, id) != label }
  decreases count
  claim owned(labels, amounts, label, count) == 0

  if count > 0 { owns_nothing(labels, amounts, label, count - 1) }
}

proof fn parts_hold_their_layers(
  depressions: [Depression],
  layers: [Layer],
  labels: [Id],
  label: Int,
  limit: Int,
) {
  spec filling = filling_of(layers)

  require are_layers(depressions, layers), keeps_parts_whole(depressions, filling.is_full, labels)
  require 0 <= limit <= layers.size
  decreases limit

  claim owned(labels, volumes_before(depressions, layers, limit), label, layers.size)
    == owned(labels, when_dry(depressions).space, label, limit)
      - owned(labels, filling.space, label, limit)

  after = volumes_before(depressions, layers, limit)
  if limit > 0 {
    id = limit - 1
    parts_hold_their_layers(depressions, layers, labels, label, id)
    before = volumes_before(depressions, layers, id)
    with_own = before.with_item_at(id, after[id])
    owned_changes(labels, before, label, layers.size, id, after[id])
    if is_merged(depressions, layers, id) and depressions[id].children is some((first, second)) {
      // The parent takes over its children's water.
      prove before[first] == depressions[first].capacity.units and labels[first] == labels[id]
      prove before[second] == depressions[second].capacity.units and labels[second] == labels[id]
      prove after == with_own.with_item_at(first, 0).with_item_at(second, 0)
      owned_changes(labels, with_own, label, layers.size, first, 0)
      owned_changes(labels, with_own.with_item_at(first, 0), label, layers.size, second, 0)
    } else {
      prove after == with_own and after[id] == layers[id].held.units
    }
  }
}

// What spilled between the children of a part stayed in its group.
proof fn inner_spills_cancel(
  depressions: [Depression],
  layers: [Layer],
  inflows: [Int],
  labels: [Id],
  label: Int,
  count: Int,
) {
  require is_filled_by(depressions, layers, inflows), 0 <= count <= layers.size
  require keeps_parts_whole(depressions, filling_of(layers).is_full, labels)

  spec (all, outer) = (all_spilled(depressions, inflows), part_spills(depressions, layers, inflows))

  decreases count

  claim received(depressions, labels, all, label, count) - owned(labels, all, label, count)
    == received(depressions, labels, outer, label, count) - owned(labels, outer, label, count)

  if count > 0 {
    inner_spills_cancel(depressions, layers, inflows, labels, label, count - 1)
  }
}

// A group's parts hold what was added to them and spilled into them, less what they spilled.
pub proof fn parts_balance(
  depressions: [Depression],
  layers: [Layer],
  inflows: [Int],
  labels: [Id],
  label: Int,
) {
  require is_filled_by(depressions, layers, inflows)
  require keeps_parts_whole(depressions, filling_of(layers).is_full, labels)
  claim owned(labels, part_volumes(depressions, layers), label, layers.size)
    == owned(labels, inflows, label, inflows.size)
      + gained(depressions, labels, part_spills(depressions, layers, inflows), label)

  prove part_volumes(depressions, layers) == volumes_before(depressions, layers, layers.size)

  every_group_balances(depressions, inflows, inflows.size, labels, label)
  parts_hold_their_layers(depressions, layers, labels, label, layers.size)
  inner_spills_cancel(depressions, layers, inflows, labels, label, layers.size)
}

// What was poured into the pits and isn't held has spilled off the map.
pub proof fn the_rest_runs_off(
  depressions: [Depression],
  layers: [Layer],
  inflows: [Int],
  labels: [Id],
) {
  require is_filled_by(depressions, layers, inflows), labels.size == layers.size

  spec spills = part_spills(depressions, layers, inflows)
  claim received(depressions, labels, spills, none, layers.size)
    == inflows.sum() - total_held(layers)

  // The whole map is taken as one group.
  one = labels.map(_ => Id(0))
  volumes = part_volumes(depressions, layers)
  parts_balance(depressions, layers, inflows, one, 0)
  parts_hold_it_all(depressions, layers, volumes)
  prove every count in 0..=inflows.size { owned(one, inflows, 0, count) == inflows[..count].sum() }
  prove every count in 0..=layers.size { owned(one, volumes, 0, count) == volumes[..count].sum() }
  prove every count in 0..=layers.size {
    owned(one, spills, 0, count)
      == received(depressions, one, spills, 0, count)
        + received(depressions, labels, spills, none, count)
  }
}
