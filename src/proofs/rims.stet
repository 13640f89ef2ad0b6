// What's known while the parts are being joined.
part of rims

spec fn is_joining(depressions: [Depression], layers: [Layer], leads: [Id?]) -> Bool {
  leads.size == depressions.size and every id, end in leads {
    end is some(leader)
      and leader < leads.size
      and leads[leader] == leader
      and (leader == id or are_full_at_one_level(depressions, layers, id, leader))
  }
}

// Whether only parts that are linked by shared rims have been joined.
spec fn follows_rims(terrain: Terrain, layers: [Layer], leads: [Id?]) -> Bool {
  every id, end in leads {
    end is some(leader) and are_linked(terrain, layers, id, leader)
  }
}

// Whether two cells' parts have been joined, if the first is on a rim that they share.
spec fn is_joined_across(
  terrain: Terrain,
  layers: [Layer],
  part_of: [Id],
  leads: [Id?],
  cell: Int,
  other: Int,
) -> Bool {
  some(some(pit)) = terrain.pit_of.get(cell) else return true
  some(some(other_pit)) = terrain.pit_of.get(other) else return true
  first = part_of.get(pit) else return true
  second = part_of.get(other_pit) else return true
  not are_full_at_one_level(terrain.depressions, layers, first, second)
    or height_of(terrain.ground, cell) != terrain.depressions[first].rim.units
    or height_of(terrain.ground, other) > height_of(terrain.ground, cell)
    or lead(leads, first) == lead(leads, second)
}

spec fn has_joined_up_to(
  terrain: Terrain,
  layers: [Layer],
  part_of: [Id],
  leads: [Id?],
  count: Int,
) -> Bool {
  every cell in 0..count {
    every other in 0..terrain.pit_of.size {
      not touches(terrain.ground, cell, other)
        or is_joined_across(terrain, layers, part_of, leads, cell, other)
    }
  }
}

proof fn shared_rim_was_found(
  terrain: Terrain,
  layers: [Layer],
  part_of: [Id],
  leads: [Id?],
  first: Int,
  second: Int,
) {
  require assigns_parts(terrain.depressions, layers, part_of)
  require has_joined_up_to(terrain, layers, part_of, leads, terrain.pit_of.size)
  require share_a_rim(terrain, layers, first, second), first != second
  claim lead(leads, first) == lead(leads, second)

  (ground, rim) = (terrain.ground, terrain.depressions[first].rim.units)
  prove has_lowest_outlet(ground, terrain.pit_of, terrain.depressions, first)
  prove every cell in 0..terrain.pit_of.size {
    every other in 0..terrain.pit_of.size {
      if touches(ground, cell, other)
          and drains_into(terrain, cell, first)
          and drains_into(terrain, other, second)
          and height_between(ground, cell, other) <= rim {
        lead(leads, first) == lead(leads, second)
      }
    }
  } by {
    prove leads_out(ground, terrain.pit_of, parents_of(terrain.depressions), first, cell, other)

    // No way out is below the rim, so one of the two cells is just at it, and was looked at.
    prove height_between(ground, cell, other) == rim
    prove is_joined_across(terrain, layers, part_of, leads, cell, other)
    prove is_joined_across(terrain, layers, part_of, leads, other, cell)
  }
}

proof fn links_pass_on(terrain: Terrain, layers: [Layer], middle: Int, first: Int, second: Int) {
  require are_linked(terrain, layers, middle, first), are_linked(terrain, layers, middle, second)
  claim are_linked(terrain, layers, first, second) and are_linked(terrain, layers, second, first)
}
