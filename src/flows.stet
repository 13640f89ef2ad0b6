// Works out where each pool's water came from, and where it went. This is found from the totals,
// since following each pour down a long chain of full pools would take too long.
import graph
import ./grid { Cell }
import ./hierarchy { Depression, Id }
import ./places { Places, are_places, overflow_runs_down, parts_are_pools }
import ./storage { Layer, Storage, has_merged }
import ./survey { is_pool, volume_in }
import ./terrain { Terrain }
import ./units { Volume }

// A place is a pool's `depression` or a dry pit's id, or none if it's off the map.
pub data Flows {
  // One for each pool, in order of id, and then one for off the map.
  additions: List<Addition>,
  // In order of `from`, and then of `part`.
  overflows: List<Overflow>,
}

// The cells that drain straight to a place, and all the water that was added on them.
pub data Addition { to: Id?, cell_count: Size, volume: Volume }

// A part of a full pool whose outlet leads out of that pool, even if it has spilled nothing yet.
pub data Overflow {
  from: Id,
  to: Id?,
  // The pool's `depression`, or one in its `joined_with`.
  part: Id,
  outlet: Cell,
  // How many cells any more water would spill from this part from, through any full pools between.
  cell_count: Size,
  // All that the part has spilled, including water that came from further up.
  volume: Volume,
}

// Whether an overflow leaves a full pool, for a place that's lower or that nothing leaves. Flows
// that all do can't lead in a circle.
pub spec fn runs_down(depressions: [Depression], layers: [Layer], overflow: Overflow) -> Bool {
  from = depressions.get(overflow.from) else return false
  layers.get(overflow.from)?.is_full == true
    and if overflow.to is some(id) {
      depressions.get(id) is some(to) and (layers.get(id)?.is_full == false or to.rim < from.rim)
    }
}

// Some ground, and the water that comes from it.
data Supply { cell_count: Size = 0, volume: Volume = 0 }

fn Supply.plus(self, other: Supply) -> Supply {
  Supply { cell_count: @cell_count + other.cell_count, volume: @volume + other.volume }
}

pub fn trace_flows(terrain: Terrain, storage: Storage, places: Places) -> Flows {
  proved require are_places(terrain, storage.layers, places)
  claim every each in result.overflows { runs_down(terrain.depressions, storage.layers, each) }

  Flows {
    additions: list_additions(terrain, storage, places),
    overflows: list_overflows(terrain, storage, places),
  }
}

fn list_additions(terrain: Terrain, storage: Storage, places: Places) -> List<Addition> {
  var additions = List<Addition>()
  for id, supply in added_to(terrain, storage, places.place_of) {
    if places.place_of[id] == id and has_water(terrain.depressions, storage.layers, id) {
      additions.push(Addition { to: Id(id), cell_count: supply.cell_count, volume: supply.volume })
    }
  }

  off_map = storage.added - Volume.units(storage.inflows.sum(water => water.units))
  additions.push(Addition { to: none, cell_count: terrain.catchments.off_map, volume: off_map })
  additions
}

fn list_overflows(terrain: Terrain, storage: Storage, places: Places) -> List<Overflow> {
  proved require are_places(terrain, storage.layers, places)
  claim every each in result { runs_down(terrain.depressions, storage.layers, each) }

  proof parts_are_pools(terrain, storage.layers, places)
  var overflows = List<Overflow>()
  for id, spill in find_spills(terrain, storage, places.part_of) {
    invariant every each in overflows { runs_down(terrain.depressions, storage.layers, each) }

    depression = terrain.depressions[id]
    (from, to) = (places.place_of[id], places.around(depression.spills_into))
    if is_full_part(storage.layers, places.part_of, id) and to != from {
      proof overflow_runs_down(terrain, storage.layers, places, id)
      overflows.push(Overflow {
        from,
        to,
        part: Id(id),
        outlet: depression.outlet,
        cell_count: spill.cell_count,
        volume: spill.volume,
      })
    }
  }

  // The sort is stable, so each pool's parts stay in order.
  overflows.sort_by_int(overflow => overflow.from)
  overflows
}

// Adds up the pits' catchments and the water that was added on them, under the ids in `owner_of`.
fn added_to(terrain: Terrain, storage: Storage, owner_of: [Id]) -> List<Supply> {
  var supplies = List.filled(owner_of.size, Supply {})
  for pit, volume in storage.inflows {
    own = Supply { cell_count: terrain.catchments.of_pits[pit], volume }
    supplies[owner_of[pit]] = supplies[owner_of[pit]].plus(own)
  }

  supplies
}

// Returns what each full part spills, which is all that reaches it less what it holds. The items
// for other depressions are of no use.
fn find_spills(terrain: Terrain, storage: Storage, part_of: [Id]) -> List<Supply> {
  var supplies = added_to(terrain, storage, part_of)
  for id in upstream_first(terrain.depressions, storage.layers, part_of) {
    if not is_full_part(storage.layers, part_of, id) { continue }
    depression = terrain.depressions[id]
    supplies[id].volume -= depression.capacity
    pit = depression.spills_into else continue
    supplies[part_of[pit]] = supplies[part_of[pit]].plus(supplies[id])
  }

  supplies
}

// All the ids, with each part after those that spill into it.
fn upstream_first(depressions: [Depression], layers: [Layer], part_of: [Id]) -> List<u32> {
  var fed_by = List<(Int, Int)>()
  for id, depression in depressions {
    if is_full_part(layers, part_of, id) and depression.spills_into is some(pit) {
      fed_by.push((part_of[pit], id))
    }
  }

  sources = graph.Graph.from_edges(depressions.size, fed_by) else panic("too many depressions")
  sources.reverse_toposort() catch _ { panic("overflow never circles") }
}

fn is_full_part(layers: [Layer], part_of: [Id], id: Size) -> Bool {
  layers[id].is_full and part_of[id] == id
}

fn has_water(depressions: [Depression], layers: [Layer], id: Size) -> Bool {
  has_merged(depressions[id], layers) and volume_in(depressions[id], layers[id]) > 0
}
