// Finds the full parts that share a rim. The hierarchy merges depressions two at a time, so where
// three or more meet at one height, two can be full and touch while their parents still have room.
part proofs/rims

import ./drainage { height_at, neighbors }
import ./hierarchy { Depression, Id, depth_rank }
import ./nesting { parents_of }
import ./outlets { has_lowest_outlet, leads_out }
import ./parts { assigns_parts, drains_into, is_part, meet_at }
import ./redirects { Redirects, lead }
import ./routes { height_between, height_of, touches }
import ./storage { Layer }
import ./terrain { Terrain }

pub spec fn are_full_at_one_level(
  depressions: [Depression],
  layers: [Layer],
  first: Int,
  second: Int,
) -> Bool {
  is_part(depressions, layers, first)
    and is_part(depressions, layers, second)
    and layers.get(first)?.is_full == true
    and layers.get(second)?.is_full == true
    and depressions[first].rim == depressions[second].rim
}

pub spec fn share_a_rim(terrain: Terrain, layers: [Layer], first: Int, second: Int) -> Bool {
  are_full_at_one_level(terrain.depressions, layers, first, second)
    and meet_at(terrain, first, second, terrain.depressions[first].rim)
}

// Some of the depressions, by their ids.
spec data Group { ids: List<Int> }

// Whether two parts share a rim, directly or through others. That's so if every group that has one
// and not the other is crossed by a shared rim.
pub spec fn are_linked(terrain: Terrain, layers: [Layer], one: Int, other: Int) -> Bool {
  opaque

  claim one != other or result

  every group: Group {
    group.ids.has(one) == group.ids.has(other) or is_crossed(terrain, layers, group)
  }
}

spec fn is_crossed(terrain: Terrain, layers: [Layer], group: Group) -> Bool {
  any first in 0..layers.size {
    any second in 0..layers.size {
      share_a_rim(terrain, layers, first, second) and group.ids.has(first) != group.ids.has(second)
    }
  }
}

// A leader leads itself, and otherwise only parts that are full at its own level.
pub spec fn are_leaders(depressions: [Depression], layers: [Layer], leaders: [Id]) -> Bool {
  leaders.size == depressions.size and every id, leader in leaders {
    leader < leaders.size
      and leaders[leader] == leader
      and (leader == id or are_full_at_one_level(depressions, layers, id, leader))
  }
}

pub spec fn leads_shared_rims(terrain: Terrain, layers: [Layer], leaders: [Id]) -> Bool {
  every first in 0..leaders.size {
    every second in 0..leaders.size {
      not share_a_rim(terrain, layers, first, second) or leaders[first] == leaders[second]
    }
  }
}

// Returns each depression's leader. Of full parts that share a rim, directly or through others,
// that's the one with the lowest ground. Any other depression is its own leader.
pub fn find_leaders(terrain: Terrain, layers: [Layer], part_of: [Id]) -> List<Id> {
  spec depressions = terrain.depressions
  proved require layers.size == depressions.size and assigns_parts(depressions, layers, part_of)
  claim are_leaders(depressions, layers, result) and leads_shared_rims(terrain, layers, result)
  claim every id, leader in result { are_linked(terrain, layers, id, leader) }

  var joins = Redirects.new(layers.size)
  for index, drains_to in terrain.pit_of {
    invariant follows_rims(terrain, layers, joins.leads())
    invariant has_joined_up_to(terrain, layers, part_of, joins.leads(), index)

    pit = drains_to else continue
    id = part_of[pit]
    rim = terrain.depressions[id].rim

    // No way out is below the rim, so of two cells that share one, the higher is just at it.
    if not layers[id].is_full or height_at(terrain.ground, index) != rim { continue }

    for side, neighbor in neighbors(terrain.ground, index) {
      invariant is_joining(depressions, layers, joins.leads())
      invariant follows_rims(terrain, layers, joins.leads())
      invariant has_joined_up_to(terrain, layers, part_of, joins.leads(), index)
      invariant every earlier in 0..side {
        is_joined_across(
          terrain,
          layers,
          part_of,
          joins.leads(),
          index,
          neighbors(terrain.ground, index)[earlier],
        )
      }

      other_pit = terrain.pit_of[neighbor] else continue
      other = part_of[other_pit]
      if other != id
          and layers[other].is_full
          and terrain.depressions[other].rim == rim
          and height_at(terrain.ground, neighbor) <= rim {
        prove touches(terrain.ground, index, neighbor)
          and drains_into(terrain, index, id)
          and drains_into(terrain, neighbor, other)
        join(terrain, layers, edit joins, id, other)
      }
    }

    prove every other in 0..terrain.pit_of.size {
      if touches(terrain.ground, index, other) {
        is_joined_across(terrain, layers, part_of, joins.leads(), index, other)
      }
    } by {
      prove neighbors(terrain.ground, index).has(other)
    }
  }

  var leaders = List<Id>()
  spec leads = joins.leads()
  for id in 0..layers.size {
    invariant joins.leads() == leads and leaders.size == id

    leaders.push(leader_of(edit joins, Id(id)))
  }

  prove every first in 0..leaders.size {
    every second in 0..leaders.size {
      if share_a_rim(terrain, layers, first, second) and first != second {
        leaders[first] == leaders[second]
      }
    }
  } by {
    shared_rim_was_found(terrain, layers, part_of, leads, first, second)
  }

  leaders
}

fn join(terrain: Terrain, _layers: [Layer], edit joins: Redirects, one: Id, other: Id) {
  spec before = (old joins).leads()
  proved require is_joining(terrain.depressions, _layers, joins.leads())
    and follows_rims(terrain, _layers, joins.leads())
  proved require _layers.size == terrain.depressions.size
    and share_a_rim(terrain, _layers, one, other)
  claim is_joining(terrain.depressions, _layers, joins.leads())
  claim follows_rims(terrain, _layers, joins.leads())
  claim every id, end in joins.leads() {
    end
      == if before[id] == before[one] or before[id] == before[other] {
        joins.leads()[one]
      } else {
        before[id]
      }
  }

  first = leader_of(edit joins, one)
  second = leader_of(edit joins, other)
  if first == second { return }
  is_second_lower = depth_rank(terrain.ground, terrain.depressions[second])
    < depth_rank(terrain.ground, terrain.depressions[first])
  if is_second_lower { joins.redirect(first, second) } else { joins.redirect(second, first) }

  // The two leaders are linked across this rim, and so each part is linked to its new leader.
  proof links_pass_on(terrain, _layers, one, first, other)
  proof links_pass_on(terrain, _layers, other, first, second)
  prove every id, end in joins.leads() {
    end is some(leader) and are_linked(terrain, _layers, id, leader)
  } by {
    if before[id] is some(was) and end is some(leader) and leader != was {
      links_pass_on(terrain, _layers, id, id, was)
      links_pass_on(terrain, _layers, was, id, leader)
    }
  }
}

fn leader_of(edit joins: Redirects, id: Id) -> Id {
  claim lead(joins.leads(), id) == result and joins.leads() == (old joins).leads()

  joins.follow(id) else panic("a part is only ever joined to another part")
}
