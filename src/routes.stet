// What it means for water to find its way downhill. These are terms for claims, and never run.
import ./drainage { Heading, PitId }
import ./grid { Grid }

// A cell's height, in millionths.
pub spec fn height_of(ground: Grid, cell: Int) -> Int {
  if 0 <= cell < ground.values.size and ground.values[cell] is some(height) {
    height.units
  } else {
    0
  }
}

pub spec fn has_height(ground: Grid, cell: Int) -> Bool {
  0 <= cell < ground.values.size and ground.values[cell] is not none
}

// Whether two cells are neighbors, given that one of them isn't on the border.
pub spec fn touches(ground: Grid, cell: Int, other: Int) -> Bool {
  gap = max(cell - other, other - cell)
  gap == 1 or ground.columns - 1 <= gap <= ground.columns + 1
}

pub spec fn is_on_border(ground: Grid, cell: Int) -> Bool {
  claim result
    or (ground.columns > 2 and ground.columns < cell < ground.values.size - ground.columns - 1)

  not (0 < cell / ground.columns < ground.rows - 1
    and 0 < cell % ground.columns < ground.columns - 1)
}

// Water leaves the map from any cell that isn't inland.
pub spec fn is_inland(ground: Grid, cell: Int) -> Bool {
  opaque

  claim if result {
    ground.columns > 2 and ground.columns < cell < ground.values.size - ground.columns - 1
  }

  has_height(ground, cell)
    and not is_on_border(ground, cell)
    and every other in 0..ground.values.size {
      if touches(ground, cell, other) { has_height(ground, other) }
    }
}

pub spec fn has_no_lower_neighbor(ground: Grid, cell: Int) -> Bool {
  every other in 0..ground.values.size {
    if touches(ground, cell, other) { height_of(ground, other) >= height_of(ground, cell) }
  }
}

// The neighbor that a cell's water runs to, or the cell itself if it runs no further.
pub spec fn step(ground: Grid, cell: Int, heading: Heading) -> Int {
  claim heading is not :toward(_) or ground.columns < 3 or touches(ground, cell, result)

  :toward(direction) = heading else return cell
  if direction < 3 { return cell - ground.columns - 1 + direction }
  if direction > 4 { return cell + ground.columns - 6 + direction }
  if direction == 3 { cell - 1 } else { cell + 1 }
}

// Each cell's heading, and on a flat, the number of its ring from the way down.
pub spec data Routes { headings: List<Heading>, rings: List<Int> }

// Water leaves from the edges and nowhere else, and only stays where no neighbor is lower.
pub spec fn stops_rightly(ground: Grid, cell: Int, heading: Heading) -> Bool {
  (heading is not :off_map) == is_inland(ground, cell)
    and (heading is not :level or has_no_lower_neighbor(ground, cell))
}

// Whether `lower` is below `upper`, or as high and nearer to the way down.
pub spec fn is_further(ground: Grid, rings: [Int], lower: Int, upper: Int) -> Bool {
  0 <= lower < rings.size
    and 0 <= upper < rings.size
    and (height_of(ground, lower) < height_of(ground, upper)
      or (height_of(ground, lower) == height_of(ground, upper) and rings[lower] < rings[upper]))
}

// Every step takes water further down, so no route goes uphill or comes back to a cell.
pub spec fn runs_downhill(ground: Grid, headings: [Heading], rings: [Int]) -> Bool {
  headings.size == ground.values.size
    and rings.size == headings.size
    and (every cell, heading in headings {
      stops_rightly(ground, cell, heading) and rings[cell] >= 0
    })
    and every cell, heading in headings {
      if heading is :toward(_) { is_further(ground, rings, step(ground, cell, heading), cell) }
    }
}

// Whether water stays on this cell, although it goes on from a neighbor of the same height.
pub spec fn is_stranded(ground: Grid, headings: [Heading], cell: Int) -> Bool {
  0 <= cell < headings.size and headings[cell] is :level and any other, heading in headings {
    touches(ground, cell, other)
      and heading is not :level
      and height_of(ground, other) == height_of(ground, cell)
  }
}

// The cell where the water that lands on `cell` stops. The prover only accepts this definition
// because the recursion is sure to end.
pub spec fn end_of(ground: Grid, headings: [Heading], rings: [Int], cell: Int) -> Int {
  require runs_downhill(ground, headings, rings), 0 <= cell < headings.size
  decreases (height_of(ground, cell) - Int.min_value(), rings[cell])
  claim 0 <= result < headings.size and headings[result] is not :toward(_)
  claim height_of(ground, result) <= height_of(ground, cell)

  if headings[cell] is not :toward(_) { return cell }
  end_of(ground, headings, rings, step(ground, cell, headings[cell]))
}

// Whether each level area is one pit, and no edge is in any. `pits` has a cell of each.
pub spec fn names_pits(ground: Grid, headings: [Heading], pits: [Size], pit_of: [PitId?]) -> Bool {
  pit_of.size == headings.size
    and (every pit, cell in pits {
      cell < headings.size and headings[cell] is :level and pit_of[cell] == pit
    })
    and (every cell, heading in headings { heading is not :off_map or pit_of[cell] is none })
    and (every cell, heading in headings {
      heading is not :level
        or (pit_of[cell] is some(pit)
          and pit < pits.size
          and height_of(ground, pits[pit]) == height_of(ground, cell))
    })
    and every cell, heading in headings {
      every other, other_heading in headings {
        if heading is :level and other_heading is :level and touches(ground, cell, other) {
          pit_of[other] == pit_of[cell]
        }
      }
    }
}

// Each cell's water runs downhill until it leaves the map or reaches a pit, which has no way down,
// and `pit_of` says which.
pub spec fn ends_in_pits(ground: Grid, routes: Routes, pits: [Size], pit_of: [PitId?]) -> Bool {
  opaque

  runs_downhill(ground, routes.headings, routes.rings)
    and (every cell in 0..routes.headings.size { not is_stranded(ground, routes.headings, cell) })
    and names_pits(ground, routes.headings, pits, pit_of)
    and every cell, pit in pit_of {
      pit == pit_of[end_of(ground, routes.headings, routes.rings, cell)]
    }
}

// What the later stages rely on: only inland cells drain to a pit, and water has to rise above a
// pit's bottom to get out of its catchment.
pub spec fn has_catchments(ground: Grid, pits: [Size], pit_of: [PitId?]) -> Bool {
  pit_of.size == ground.values.size
    and (every pit, cell in pits { cell < pit_of.size and pit_of[cell] == pit })
    and (every cell, drains_to in pit_of {
      if drains_to is some(pit) {
        pit < pits.size and is_inland(ground, cell) and has_height(ground, cell) and cell > 0
      }
    })
    and every cell, drains_to in pit_of {
      every other in 0..pit_of.size {
        if drains_to is some(pit) and touches(ground, cell, other) and pit_of[other] != pit {
          height_between(ground, cell, other) > height_of(ground, pits[pit])
        }
      }
    }
}

// How high water has to rise to get from one of two neighbors to the other.
pub spec fn height_between(ground: Grid, cell: Int, other: Int) -> Int {
  max(height_of(ground, cell), height_of(ground, other))
}

pub proof fn pits_have_catchments(ground: Grid, routes: Routes, pits: [Size], pit_of: [PitId?]) {
  require ends_in_pits(ground, routes, pits, pit_of)
  claim has_catchments(ground, pits, pit_of)

  prove every cell in 0..pit_of.size {
    end = end_of(ground, routes.headings, routes.rings, cell)
    end == cell
      or routes.headings[end] is :off_map
      or height_of(ground, end) < height_of(ground, cell)
  } by {
    reaches_pits_by_slopes(ground, routes.headings, routes.rings, cell)
  }
}

// A flat that leads to a pit has a slope on the way, or it would be part of that pit.
proof fn reaches_pits_by_slopes(ground: Grid, headings: [Heading], rings: [Int], cell: Int) {
  require runs_downhill(ground, headings, rings), 0 <= cell < headings.size
  require every each in 0..headings.size { not is_stranded(ground, headings, each) }
  decreases (height_of(ground, cell) - Int.min_value(), rings[cell])

  spec end = end_of(ground, headings, rings, cell)
  claim end == cell or headings[end] is :off_map or height_of(ground, end) < height_of(ground, cell)

  if headings[cell] is :toward(_) {
    reaches_pits_by_slopes(ground, headings, rings, step(ground, cell, headings[cell]))
  }
}
