// Works out where each pool's water came from, and where it went. This is found from the totals,
// since following each pour down a long chain of full pools would take too long.
part proofs/flows

import graph
import ./grid { Cell }
import ./hierarchy { Depression, Id }
import ./ledger {
  is_filled_by, keeps_parts_whole, label_of, owned, owned_changes, owns_nothing, part_spills,
  part_volumes, parts_balance, received, received_changes, the_rest_runs_off,
}
import ./nesting { has_pits, parents_of, sibling_of, within_is_transitive }
import ./parts { is_merged, is_part, largest_is_the_part, part_volume, volume_in, water_in }
import ./places { Places, are_places, overflow_runs_down, parts_name_themselves }
import ./storage { Layer, Storage, amounts_of, filling_of, has_merged }
import ./survey { Pool, are_led_by, are_pools_of }
import ./terrain { Terrain }
import ./units { Volume }

// A place is a pool's `depression` or a dry pit's id, or none if it's off the map.
pub data Flows {
  // One for each pool, in order of id, and then one for off the map.
  additions: List<Addition>,
  // In order of `from`, and then of `part`.
  overflows: List<Overflow>,
}

// The cells that drain straight to a place, and all the water that was added on them.
pub data Addition { to: Id?, cell_count: Size, volume: Volume }

// A part of a full pool whose outlet leads out of that pool, even if it has spilled nothing yet.
pub data Overflow {
  from: Id,
  to: Id?,
  // The pool's `depression`, or one in its `joined_with`.
  part: Id,
  outlet: Cell,
  // The cells from which one more millionth would spill from this part, through any full pools.
  cell_count: Size,
  // All that the part has spilled, including water that came from further up.
  volume: Volume,
}

// The flows into a place less the flows out of it, in millionths.
pub spec fn Flows.left_in(self, place: Int?) -> Int {
  added_at(@additions, place) + moved_to(@overflows, place)
}

spec fn added_at(additions: [Addition], place: Int?) -> Int {
  additions.sum(addition => if addition.to == place { addition.volume.units } else { 0 })
}

spec fn moved_to(overflows: [Overflow], place: Int?) -> Int {
  overflows.sum(overflow => overflow.change_at(place))
}

spec fn Overflow.change_at(self, place: Int?) -> Int {
  (if @to == place { @volume.units } else { 0 }) - (if place == @from { @volume.units } else { 0 })
}

// Whether no flow is negative, and they sum to what was added and to what ran off.
pub spec fn Flows.account_for(self, added: Volume, ran_off: Volume) -> Bool {
  (every addition in @additions { addition.volume >= 0 })
    and (every overflow in @overflows { overflow.volume >= 0 })
    and @additions.sum(addition => addition.volume.units) == added.units
    and @left_in(none) == ran_off.units
}

// Whether an overflow leaves a full pool, for a place that's lower or that nothing leaves. Flows
// that all do can't lead in a circle.
pub spec fn runs_down(depressions: [Depression], layers: [Layer], overflow: Overflow) -> Bool {
  from = depressions.get(overflow.from) else return false
  layers.get(overflow.from)?.is_full == true
    and if overflow.to is some(id) {
      depressions.get(id) is some(to) and (layers.get(id)?.is_full == false or to.rim < from.rim)
    }
}

// Some ground, and the water that comes from it.
data Supply { cell_count: Size = 0, volume: Volume = 0 }

fn Supply.plus(self, other: Supply) -> Supply {
  Supply { cell_count: @cell_count + other.cell_count, volume: @volume + other.volume }
}

pub fn trace_flows(terrain: Terrain, storage: Storage, places: Places) -> Flows {
  proved require can_trace(terrain, storage, places)
  claim every each in result.overflows { runs_down(terrain.depressions, storage.layers, each) }
  claim result.account_for(storage.added, storage.ran_off)
  claim balance_places(result, terrain.depressions, storage.layers, places.place_of)

  spec (depressions, layers, inflows) = (terrain.depressions, storage.layers, inflows_of(storage))
  proof the_rest_runs_off(depressions, layers, inflows, places.place_of)
  proof places_keep_parts_whole(terrain, layers, places)
  flows = Flows {
    additions: list_additions(terrain, storage, places),
    overflows: list_overflows(terrain, storage, places),
  }

  prove every id in 0..layers.size {
    flows.left_in(id) == owned(places.place_of, part_volumes(depressions, layers), id, layers.size)
  } by {
    parts_balance(depressions, layers, inflows, places.place_of, id)
  }

  flows
}

fn list_additions(terrain: Terrain, storage: Storage, places: Places) -> List<Addition> {
  proved require can_trace(terrain, storage, places)
  claim every addition in result { addition.volume >= 0 }
  claim result.sum(addition => addition.volume.units) == storage.added.units
  claim added_at(result, none) == storage.added.units - inflows_of(storage).sum()
  claim every id in 0..storage.layers.size {
    added_at(result, id) == added_under(storage, places.place_of, id)
  }

  proof parts_name_themselves(terrain, storage.layers, places)
  supplies = added_to(terrain, storage, places.place_of)
  var additions = List<Addition>()
  for id, supply in supplies {
    invariant every addition in additions { addition.volume >= 0 }
    invariant additions.sum(addition => addition.volume.units)
      == supplies[..id].sum(each => each.volume.units)
    invariant added_at(additions, none) == 0
    invariant every each in 0..supplies.size {
      added_at(additions, each) == if each < id { supplies[each].volume.units } else { 0 }
    }

    proof nothing_is_added_elsewhere(terrain, storage, places, id)
    if places.place_of[id] == id and has_water(terrain.depressions, storage.layers, id) {
      additions.push(Addition { to: Id(id), cell_count: supply.cell_count, volume: supply.volume })
    }
  }

  prove storage.inflows.sum(water => water.units) == inflows_of(storage).sum() by {
    unfold amounts_of(storage.inflows)
  }

  off_map = storage.added - Volume.units(storage.inflows.sum(water => water.units))
  additions.push(Addition { to: none, cell_count: terrain.catchments.off_map, volume: off_map })
  additions
}

fn list_overflows(terrain: Terrain, storage: Storage, places: Places) -> List<Overflow> {
  proved require can_trace(terrain, storage, places)
  claim every each in result { runs_down(terrain.depressions, storage.layers, each) }
  claim every each in result { each.volume >= 0 }
  spec spills = part_spills(terrain.depressions, storage.layers, inflows_of(storage))
  claim are_spills_of(result, terrain.depressions, places.place_of, spills, spills.size)

  proof parts_name_themselves(terrain, storage.layers, places)
  var overflows = List<Overflow>()
  for id, spill in find_spills(terrain, storage, places) {
    invariant every each in overflows { runs_down(terrain.depressions, storage.layers, each) }
    invariant are_spills_of(overflows, terrain.depressions, places.place_of, spills, id)

    depression = terrain.depressions[id]
    (from, to) = (places.place_of[id], places.around(depression.spills_into))
    if is_full_part(storage.layers, places.part_of, id) and to != from {
      proof overflow_runs_down(terrain, storage.layers, places, id)
      overflows.push(Overflow {
        from,
        to,
        part: Id(id),
        outlet: depression.outlet,
        cell_count: spill.cell_count,
        volume: spill.volume,
      })
    }
  }

  // The sort is stable, so each pool's parts stay in order.
  spec unsorted = overflows
  overflows.sort_by_int(overflow => overflow.from)
  prove every place: Int? { moved_to(overflows, place) == moved_to(unsorted, place) }

  overflows
}

// Adds up the pits' catchments and the water that was added on them, under the ids in `owner_of`.
fn added_to(terrain: Terrain, storage: Storage, owner_of: [Id]) -> List<Supply> {
  claim result.size == owner_of.size
  claim every id, supply in result { supply.volume.units == added_under(storage, owner_of, id) }
  claim result.sum(supply => supply.volume.units) == inflows_of(storage).sum()

  var supplies = List.filled(owner_of.size, Supply {})
  for pit, volume in storage.inflows {
    invariant every id, supply in supplies {
      supply.volume.units == owned(owner_of, inflows_of(storage), id, pit)
    }

    own = Supply { cell_count: terrain.catchments.of_pits[pit], volume }
    supplies[owner_of[pit]] = supplies[owner_of[pit]].plus(own)
  }

  supplies
}

// Returns what each full part spills, which is all that reaches it less what it holds. The items
// for other depressions are of no use.
fn find_spills(terrain: Terrain, storage: Storage, places: Places) -> List<Supply> {
  proved require can_trace(terrain, storage, places)
  spec depressions = terrain.depressions
  spec layers = storage.layers
  spec spills = part_spills(depressions, layers, inflows_of(storage))
  claim result.size == layers.size
  claim every id, supply in result {
    not (layers[id].is_full and is_part(depressions, layers, id))
      or supply.volume.units == spills[id]
  }

  part_of = places.part_of
  order = upstream_first(terrain.depressions, storage.layers, part_of)
  var supplies = added_to(terrain, storage, part_of)
  proof parts_name_themselves(terrain, layers, places)
  spec var sent = layers.map(_ => 0)
  prove every id in 0..layers.size {
    every count in 0..=layers.size { received(depressions, part_of, sent, id, count) == 0 }
  }

  for done, id in order {
    invariant supplies.size == layers.size and sent.size == layers.size
    invariant every each, water in sent {
      water == if comes_before(order, each, done) { spills[each] } else { 0 }
    }

    invariant every each, supply in supplies {
      if layers[each].is_full and part_of[each] == each {
        supply.volume.units
          == if comes_before(order, each, done) {
            spills[each]
          } else {
            added_under(storage, part_of, each)
              + received(depressions, part_of, sent, each, layers.size)
          }
      }
    }

    prove not comes_before(order, id, done)
    if not is_full_part(storage.layers, part_of, id) { continue }
    depression = terrain.depressions[id]
    proof receives_the_same(depressions, part_of, sent, spills, id, layers.size)
    proof part_balances(terrain, storage, places, id)
    supplies[id].volume -= depression.capacity
    prove supplies[id].volume.units == spills[id]
    spec earlier = sent
    spec sent = sent.with_item_at(id, spills[id])
    prove every each in 0..layers.size {
      received(depressions, part_of, sent, each, layers.size)
        == received(depressions, part_of, earlier, each, layers.size)
          + if label_of(part_of, depression.spills_into) == each { spills[id] } else { 0 }
    } by {
      received_changes(depressions, part_of, earlier, each, layers.size, id, spills[id])
    }

    pit = depression.spills_into else continue
    prove spills_to(depressions, layers, part_of, id, part_of[pit])
    prove not comes_before(order, part_of[pit], done + 1)
    supplies[part_of[pit]] = supplies[part_of[pit]].plus(supplies[id])
  }

  supplies
}

// All the ids, with each part after those that spill into it.
fn upstream_first(depressions: [Depression], layers: [Layer], part_of: [Id]) -> List<u32> {
  claim is_upstream_first(depressions, layers, part_of, result)

  var fed_by = List<(Int, Int)>()
  for id, depression in depressions {
    invariant every each in 0..id {
      every part in 0..depressions.size {
        not spills_to(depressions, layers, part_of, each, part) or fed_by.has((part, each))
      }
    }

    if is_full_part(layers, part_of, id) and depression.spills_into is some(pit) {
      fed_by.push((part_of[pit], id))
    }
  }

  sources = graph.Graph.from_edges(depressions.size, fed_by) else panic("too many depressions")
  order = sources.reverse_toposort() catch _ { panic("overflow never circles") }
  proof pigeonhole(range_list(0, depressions.size), id => u32.wrap(id), order)
  order
}

fn is_full_part(layers: [Layer], part_of: [Id], id: Size) -> Bool {
  layers[id].is_full and part_of[id] == id
}

fn has_water(depressions: [Depression], layers: [Layer], id: Size) -> Bool {
  has_merged(depressions[id], layers) and volume_in(depressions[id], layers[id]) > 0
}
