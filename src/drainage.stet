// Works out where the water that lands on each cell of dry ground comes to rest.
//
// A cell has eight neighbors. Water runs to the one that's most steeply below it, and across a flat
// toward the nearest way down. Every tie goes to the neighbor that's first in reading order. Water
// leaves the map once it's on the grid's border or next to a missing height.
part proofs/drainage

import ./grid { Grid }
import ./routes {
  Routes, end_of, ends_in_pits, has_height, has_no_lower_neighbor, height_of, is_further, is_inland,
  is_on_border, is_stranded, names_pits, runs_downhill, step, stops_rightly, touches,
}
import ./units { Length }

// A pit is a cell, or a level area, with no way down. They're numbered in reading order.
pub type PitId = u32

pub data Drainage {
  // The index of each pit's first cell.
  pits: List<Size>,
  // For each cell, the pit that it drains to. It's none if it drains off the map or has no height.
  pit_of: List<PitId?>,
  // The way that each cell's water goes.
  routes: ProofOnly<Routes>,
}

// Where one cell's water goes next. `level` is for a cell that has no lower neighbor, and hasn't
// been given a way across its flat.
pub type Heading = off_map | level | toward(Direction)

// A position in the result of `neighbors`.
pub type Direction = u8 where it < 8

const is_diagonal = [true, false, true, false, false, true, false, true]

// The indexes of a cell's neighbors, in reading order. For a cell on the grid's border, some are
// outside the grid or on the opposite border.
pub inline fn neighbors(ground: Grid, index: Int) -> [Int; 8] {
  above = index - ground.columns
  below = index + ground.columns
  [above - 1, above, above + 1, index - 1, index + 1, below - 1, below, below + 1]
}

pub inline fn height_at(ground: Grid, index: Int) -> Length {
  ground.values[index] else panic("a cell next to a missing height drains off the map")
}

pub fn find_drainage(ground: Grid) -> Drainage {
  claim ends_in_pits(ground, result.routes, result.pits, result.pit_of)
  claim terminates

  var headings = follow_slopes(ground)
  routes = cross_flats(ground, edit headings)
  var drainage = find_pits(ground, headings, routes)
  follow_headings(ground, headings, routes, edit drainage.pit_of)
  drainage
}

fn follow_slopes(ground: Grid) -> List<Heading> {
  claim result.size == ground.values.size
  claim every cell, heading in result { follows_slope(ground, cell, heading) }

  var headings = List.filled(ground.values.size, Heading.off_map)
  for row in 1..ground.rows - 1 {
    for index in row * ground.columns + 1..(row + 1) * ground.columns - 1 {
      headings[index] = steepest_heading(ground, index)
    }
  }

  headings
}

fn steepest_heading(ground: Grid, index: Int) -> Heading {
  proved require not is_on_border(ground, index)
  claim follows_slope(ground, index, result)

  height = ground.values[index] else return :off_map
  var heading = Heading.level, steepest: i128 = 0
  for direction, neighbor in neighbors(ground, index) {
    invariant every earlier in 0..direction {
      has_height(ground, neighbors(ground, index)[earlier])
        and (heading is not :level
          or height_of(ground, neighbors(ground, index)[earlier]) >= height.units)
    }

    invariant heading is not :off_map and (heading is not :level or steepest == 0)
    invariant heading is :level or height_of(ground, step(ground, index, heading)) < height.units

    drop = height - (ground.values[neighbor] else return :off_map)
    if drop <= 0 { continue }

    // A diagonal step is √2 times as long. This is twice the slope's square, which is exact.
    steepness = i128(drop.units) * i128(drop.units) * (if is_diagonal[direction] { 1 } else { 2 })
    if steepness > steepest {
      (heading, steepest) = (:toward(Direction(direction)), steepness)
    }
  }

  heading
}

// Gives each flat a heading toward its nearest way down, working inward one ring of cells at a
// time. A cell only heads for an earlier ring, so no route leads in a circle.
fn cross_flats(ground: Grid, edit headings: [Heading]) -> ProofOnly<Routes> {
  proved require headings.size == ground.values.size
  proved require every cell, heading in headings { follows_slope(ground, cell, heading) }
  claim result.headings == headings and runs_downhill(ground, headings, result.rings)
  claim every cell in 0..headings.size { not is_stranded(ground, headings, cell) }
  claim terminates
  claim never panics

  var ring = first_ring(ground, headings), is_reached = List.filled(headings.size, false)
  spec var rings = headings.map(_ => 0)
  spec var number = 1
  while not ring.is_empty() {
    invariant runs_downhill(ground, headings, rings) and is_reached.size == headings.size
    invariant every earlier in rings { earlier < number }
    invariant number > 0
    invariant every cell in 0..headings.size { leads_on(ground, headings, cell) }
    invariant is_frontier(ground, headings, ring)
    invariant every cell, heading in headings {
      not is_reached[cell] or heading is not :level or is_in(ring, cell)
    }

    decreases headings.count(heading => heading is :level)

    spec before = headings
    spec rings_before = rings
    for at, (index, direction) in ring {
      invariant headings.size == before.size and rings.size == headings.size
      invariant every cell, heading in headings {
        (heading == before[cell] and rings[cell] == rings_before[cell])
          or (heading is :toward(way)
            and can_cross(ground, before, cell, way)
            and rings[cell] == number
            and is_in(ring, cell))
      }

      invariant every done in 0..at { headings[ring[done].0] is not :level }
      invariant headings.count(heading => heading is :level) + min(at, 1)
        <= before.count(heading => heading is :level)

      headings[index] = :toward(direction)
      spec rings = rings.with_item_at(index, number)
    }

    ring = ring_beyond(ground, headings, ring, edit is_reached)
    spec number += 1
  }

  proof_only(Routes { headings, rings })
}

// Level cells that can be given a heading, each with its direction.
type Ring = List<(Int, Direction)>

fn first_ring(ground: Grid, headings: [Heading]) -> Ring {
  proved require stops_only_rightly(ground, headings)
  claim is_frontier(ground, headings, result)

  var ring = Ring()
  for index, heading in headings {
    invariant every (cell, direction) in ring { can_cross(ground, headings, cell, direction) }
    invariant every cell in 0..index {
      not is_stranded(ground, headings, cell) or is_in(ring, cell)
    }

    if heading is :level and way_across(ground, headings, index) is some(direction) {
      ring.push((index, direction))
    }
  }

  ring
}

// The level cells around a ring that has just been given its headings.
fn ring_beyond(ground: Grid, headings: [Heading], ring: Ring, edit is_reached: [Bool]) -> Ring {
  proved require stops_only_rightly(ground, headings) and is_reached.size == headings.size
  proved require every cell, heading in headings { not is_reached[cell] or heading is not :level }
  proved require every cell in 0..headings.size {
    not is_stranded(ground, headings, cell)
      or any at in 0..ring.size { touches(ground, ring[at].0, cell) }
  }

  proved require every (cell, _) in ring {
    is_inland(ground, cell) and headings[cell] is not :level and has_no_lower_neighbor(ground, cell)
  }

  claim never panics
  claim is_frontier(ground, headings, result)
  claim every cell, heading in headings {
    not is_reached[cell] or heading is not :level or is_in(result, cell)
  }

  var next_ring = Ring()
  for at, (index, _) in ring {
    invariant every (cell, direction) in next_ring { can_cross(ground, headings, cell, direction) }
    invariant every cell, heading in headings {
      not is_reached[cell] or heading is not :level or is_in(next_ring, cell)
    }

    invariant every done in 0..at {
      every cell, heading in headings {
        if heading is :level and touches(ground, ring[done].0, cell) { is_reached[cell] }
      }
    }

    spec reached_before = is_reached
    for side, neighbor in neighbors(ground, index) {
      invariant every (cell, direction) in next_ring {
        can_cross(ground, headings, cell, direction)
      }

      invariant every cell, heading in headings {
        not is_reached[cell] or heading is not :level or is_in(next_ring, cell)
      }

      invariant every cell, was in reached_before { not was or is_reached[cell] }
      invariant every earlier in 0..side {
        cell = neighbors(ground, index)[earlier]
        0 <= cell < headings.size and (headings[cell] is not :level or is_reached[cell])
      }

      if headings[neighbor] is not :level or is_reached[neighbor] { continue }

      // Two neighbors with nothing below them have the same height.
      prove touches(ground, neighbor, index) and is_stranded(ground, headings, neighbor)
      direction = way_across(ground, headings, neighbor) else panic("it can run to this ring")
      is_reached[neighbor] = true
      next_ring.push((neighbor, direction))
    }
  }

  next_ring
}

// The first neighbor that's at the same height and already has a way down.
fn way_across(ground: Grid, headings: [Heading], index: Int) -> Direction? {
  proved require stops_only_rightly(ground, headings)
    and 0 <= index < headings.size
    and headings[index] is :level
  claim if result is some(direction) {
    can_cross(ground, headings, index, direction)
  } else {
    not is_stranded(ground, headings, index)
  }

  direction = try neighbors(ground, index).find_where(neighbor => {
    headings[neighbor] is not :level and ground.values[neighbor] == ground.values[index]
  })

  Direction(direction)
}

// Numbers the level areas that have no way down, and sets `pit_of` for their own cells.
fn find_pits(ground: Grid, headings: [Heading], routes: ProofOnly<Routes>) -> Drainage {
  proved require stops_only_rightly(ground, headings)
  claim names_pits(ground, headings, result.pits, result.pit_of) and result.routes == routes
  claim terminates

  var pits = List<Size>(), pit_of = List<PitId?>.filled(headings.size, none), to_visit = List<Int>()
  for first, heading in headings {
    invariant is_named_so_far(ground, headings, pits, pit_of) and to_visit.is_empty()
    invariant every cell in 0..first { headings[cell] is not :level or pit_of[cell] is not none }
    invariant every cell in 0..headings.size { has_spread(ground, headings, pit_of, cell) }

    if heading is not :level or pit_of[first] is not none { continue }
    spec before = pit_of
    pit = PitId(pits.size)
    pits.push(first)
    pit_of[first] = pit
    to_visit.push(first)
    while to_visit.pop() is some(index) {
      invariant is_named_so_far(ground, headings, pits, pit_of) and pit_of[first] == pit
      invariant every cell, was in before {
        pit_of[cell] == was or (was is none and pit_of[cell] == pit)
      }

      invariant every cell in to_visit { 0 <= cell < headings.size and pit_of[cell] == pit }
      invariant every cell in 0..headings.size {
        has_spread(ground, headings, pit_of, cell) or to_visit.has(cell)
      }

      decreases (pit_of.count(each => each is none), to_visit.size)

      spec (unnamed, waiting) = (pit_of.count(each => each is none), to_visit.size)
      for side, neighbor in neighbors(ground, index) {
        invariant is_named_so_far(ground, headings, pits, pit_of)
          and pit_of[first] == pit
          and pit_of[index] == pit
        invariant every cell, was in before {
          pit_of[cell] == was or (was is none and pit_of[cell] == pit)
        }

        invariant every cell in to_visit { 0 <= cell < headings.size and pit_of[cell] == pit }
        invariant every cell in 0..headings.size {
          has_spread(ground, headings, pit_of, cell) or to_visit.has(cell) or cell == index
        }

        invariant every earlier in 0..side {
          cell = neighbors(ground, index)[earlier]
          0 <= cell < headings.size and (headings[cell] is not :level or pit_of[cell] == pit)
        }

        invariant pit_of.count(each => each is none) + to_visit.size == unnamed + waiting
          and to_visit.size >= waiting

        if headings[neighbor] is :level and pit_of[neighbor] is none {
          pit_of[neighbor] = pit
          to_visit.push(neighbor)
        }
      }
    }
  }

  Drainage { pits, pit_of, routes }
}

// Sets `pit_of` for the remaining cells. No cell is walked over twice.
fn follow_headings(
  ground: Grid,
  headings: [Heading],
  _routes: ProofOnly<Routes>,
  edit pit_of: [PitId?],
) {
  spec rings = _routes.rings
  proved require runs_downhill(ground, headings, rings) and pit_of.size == headings.size
  claim every cell, pit in pit_of { pit == (old pit_of)[end_of(ground, headings, rings, cell)] }
  claim every cell, heading in headings {
    heading is :toward(_) or pit_of[cell] == (old pit_of)[cell]
  }

  claim terminates

  spec answers =
    range_list(0, headings.size).map(cell => pit_of[end_of(ground, headings, rings, cell)])

  var is_walked = List.filled(headings.size, false), path = List<Int>()
  for start in 0..headings.size {
    invariant every cell, heading in headings {
      pit_of[cell] == answers[cell]
        or (heading is :toward(_) and not is_walked[cell] and cell >= start)
    }

    var index: Int = start
    while headings[index] is :toward(direction) and not is_walked[index] {
      invariant index == start or path.has(start)
      invariant every cell in path {
        is_further(ground, rings, index, cell) and answers[cell] == answers[index]
      }

      invariant every cell, heading in headings {
        pit_of[cell] == answers[cell]
          or path.has(cell)
          or (heading is :toward(_) and not is_walked[cell] and cell >= start)
      }

      decreases is_walked.count(each => not each)

      is_walked[index] = true
      path.push(index)
      index = neighbors(ground, index)[direction]
    }

    while path.pop() is some(upstream) {
      invariant pit_of[index] == answers[index]
      invariant every cell, heading in headings {
        pit_of[cell] == answers[cell]
          or path.has(cell)
          or (heading is :toward(_) and not is_walked[cell] and cell > start)
      }

      pit_of[upstream] = pit_of[index]
    }
  }
}
