// What each stage of finding the drainage leaves for the next.
part of drainage

spec fn follows_slope(ground: Grid, cell: Int, flow: Flow) -> Bool {
  stops_rightly(ground, cell, flow)
    and (flow is not :toward(_)
      or height_of(ground, step(ground, cell, flow)) < height_of(ground, cell))
}

spec fn stops_only_rightly(ground: Grid, flows: [Flow]) -> Bool {
  flows.size == ground.values.size
    and every cell, flow in flows { stops_rightly(ground, cell, flow) }
}

// Whether a cell's flow leads to a lower cell, or else to one that has a way down itself.
spec fn leads_on(ground: Grid, flows: [Flow], cell: Int) -> Bool {
  if not 0 <= cell < flows.size or flows[cell] is not :toward(_) { return true }
  next = step(ground, cell, flows[cell])
  0 <= next < flows.size
    and (height_of(ground, next) < height_of(ground, cell) or flows[next] is not :level)
}

spec fn can_cross(ground: Grid, flows: [Flow], cell: Int, direction: Direction) -> Bool {
  next = step(ground, cell, :toward(direction))
  0 <= cell < flows.size
    and 0 <= next < flows.size
    and flows[cell] is :level
    and flows[next] is not :level
    and height_of(ground, next) == height_of(ground, cell)
}

spec fn is_in(ring: [(Int, Direction)], cell: Int) -> Bool { ring.map(entry => entry.0).has(cell) }

// Whether a ring has just the cells that could be given a flow next.
spec fn is_frontier(ground: Grid, flows: [Flow], ring: [(Int, Direction)]) -> Bool {
  (every (cell, direction) in ring { can_cross(ground, flows, cell, direction) })
    and every cell in 0..flows.size { not is_stranded(ground, flows, cell) or is_in(ring, cell) }
}

// Only level cells have been named, each for a pit of its own height.
spec fn is_named_so_far(ground: Grid, flows: [Flow], pits: [Size], pit_of: [PitId?]) -> Bool {
  pit_of.size == flows.size
    and (every pit, cell in pits { cell < flows.size and pit_of[cell] == pit })
    and every cell, named in pit_of {
      if named is some(pit) {
        flows[cell] is :level
          and pit < pits.size
          and height_of(ground, pits[pit]) == height_of(ground, cell)
      }
    }
}

// If a cell has been named, its level neighbors have the same name.
spec fn has_spread(ground: Grid, flows: [Flow], pit_of: [PitId?], cell: Int) -> Bool {
  pit_of.size == flows.size and 0 <= cell < flows.size and every other, flow in flows {
    if pit_of[cell] is not none and flow is :level and touches(ground, cell, other) {
      pit_of[other] == pit_of[cell]
    }
  }
}
