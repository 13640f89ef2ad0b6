// What each stage of finding the drainage leaves for the next.
part of drainage

spec fn follows_slope(ground: Grid, cell: Int, heading: Heading) -> Bool {
  stops_rightly(ground, cell, heading)
    and (heading is not :toward(_)
      or height_of(ground, step(ground, cell, heading)) < height_of(ground, cell))
}

spec fn stops_only_rightly(ground: Grid, headings: [Heading]) -> Bool {
  headings.size == ground.values.size
    and every cell, heading in headings { stops_rightly(ground, cell, heading) }
}

// Whether a cell's heading leads to a lower cell, or else to one that has a way down itself.
spec fn leads_on(ground: Grid, headings: [Heading], cell: Int) -> Bool {
  if not 0 <= cell < headings.size or headings[cell] is not :toward(_) { return true }
  next = step(ground, cell, headings[cell])
  0 <= next < headings.size
    and (height_of(ground, next) < height_of(ground, cell) or headings[next] is not :level)
}

spec fn can_cross(ground: Grid, headings: [Heading], cell: Int, direction: Direction) -> Bool {
  next = step(ground, cell, :toward(direction))
  0 <= cell < headings.size
    and 0 <= next < headings.size
    and headings[cell] is :level
    and headings[next] is not :level
    and height_of(ground, next) == height_of(ground, cell)
}

spec fn is_in(ring: [(Int, Direction)], cell: Int) -> Bool { ring.map(entry => entry.0).has(cell) }

// Whether a ring has just the cells that could be given a heading next.
spec fn is_frontier(ground: Grid, headings: [Heading], ring: [(Int, Direction)]) -> Bool {
  (every (cell, direction) in ring { can_cross(ground, headings, cell, direction) })
    and every cell in 0..headings.size {
      not is_stranded(ground, headings, cell) or is_in(ring, cell)
    }
}

// Only level cells have been named, each for a pit of its own height.
spec fn is_named_so_far(ground: Grid, headings: [Heading], pits: [Size], pit_of: [PitId?]) -> Bool {
  pit_of.size == headings.size
    and (every pit, cell in pits { cell < headings.size and pit_of[cell] == pit })
    and every cell, named in pit_of {
      if named is some(pit) {
        headings[cell] is :level
          and pit < pits.size
          and height_of(ground, pits[pit]) == height_of(ground, cell)
      }
    }
}

// If a cell has been named, its level neighbors have the same name.
spec fn has_spread(ground: Grid, headings: [Heading], pit_of: [PitId?], cell: Int) -> Bool {
  pit_of.size == headings.size and 0 <= cell < headings.size and every other, heading in headings {
    if pit_of[cell] is not none and heading is :level and touches(ground, cell, other) {
      pit_of[other] == pit_of[cell]
    }
  }
}
