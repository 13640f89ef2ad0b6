// Works out where the water that lands on each cell of dry ground comes to rest.
//
// A cell has eight neighbors. Water runs to the one that's most steeply below it, and across a flat
// toward the nearest way down. Every tie goes to the neighbor that's first in reading order. Water
// leaves the map once it's on the grid's border or next to a missing height.
part proofs/drainage

import ./grid { Grid }
import ./routes {
  Routes, end_of, ends_in_pits, has_height, has_no_lower_neighbor, height_of, is_further, is_inland,
  is_on_border, is_stranded, names_pits, runs_downhill, step, stops_rightly, touches,
}
import ./units { Length }

// A pit is a cell, or a patch of level cells, with no way down. They're numbered in reading order.
pub type PitId = u32

pub data Drainage {
  // The index of each pit's first cell.
  pits: List<Size>,
  // For each cell, the pit that it drains to. It's none if it drains off the map or has no height.
  pit_of: List<PitId?>,
  // The way that each cell's water goes.
  routes: ProofOnly<Routes>,
}

// `level` is for a cell that has no lower neighbor, and hasn't been given a way across its flat.
pub type Flow = off_map | level | toward(Direction)

// A position in the result of `neighbors`.
pub type Direction = u8 where it < 8

const is_diagonal = [true, false, true, false, false, true, false, true]

// The indexes of a cell's neighbors, in reading order. For a cell on the grid's border, some are
// outside the grid or on the opposite border.
pub inline fn neighbors(ground: Grid, index: Int) -> [Int; 8] {
  above = index - ground.columns
  below = index + ground.columns
  [above - 1, above, above + 1, index - 1, index + 1, below - 1, below, below + 1]
}

pub inline fn height_at(ground: Grid, index: Int) -> Length {
  ground.values[index] else panic("a cell next to a missing height drains off the map")
}

pub fn find_drainage(ground: Grid) -> Drainage {
  claim ends_in_pits(ground, result.routes, result.pits, result.pit_of)
  claim terminates

  var flows = follow_slopes(ground)
  routes = cross_flats(ground, edit flows)
  var drainage = find_pits(ground, flows, routes)
  follow_flows(ground, flows, routes, edit drainage.pit_of)
  drainage
}

fn follow_slopes(ground: Grid) -> List<Flow> {
  claim result.size == ground.values.size
  claim every cell, flow in result { follows_slope(ground, cell, flow) }

  var flows = List.filled(ground.values.size, Flow.off_map)
  for row in 1..ground.rows - 1 {
    for index in row * ground.columns + 1..(row + 1) * ground.columns - 1 {
      flows[index] = steepest_flow(ground, index)
    }
  }

  flows
}

fn steepest_flow(ground: Grid, index: Int) -> Flow {
  proved require not is_on_border(ground, index)
  claim follows_slope(ground, index, result)

  height = ground.values[index] else return :off_map
  var flow = Flow.level, steepest: i128 = 0
  for direction, neighbor in neighbors(ground, index) {
    invariant every earlier in 0..direction {
      has_height(ground, neighbors(ground, index)[earlier])
        and (flow is not :level
          or height_of(ground, neighbors(ground, index)[earlier]) >= height.units)
    }

    invariant flow is not :off_map and (flow is not :level or steepest == 0)
    invariant flow is :level or height_of(ground, step(ground, index, flow)) < height.units

    drop = height - (ground.values[neighbor] else return :off_map)
    if drop <= 0 { continue }

    // A diagonal step is √2 times as long. This is twice the slope's square, which is exact.
    steepness = i128(drop.units) * i128(drop.units) * (if is_diagonal[direction] { 1 } else { 2 })
    if steepness > steepest {
      (flow, steepest) = (:toward(Direction(direction)), steepness)
    }
  }

  flow
}

// Gives each flat a flow toward its nearest way down, working inward one ring of cells at a time.
// A cell only flows to an earlier ring, so no flow leads in a circle.
fn cross_flats(ground: Grid, edit flows: [Flow]) -> ProofOnly<Routes> {
  proved require flows.size == ground.values.size
  proved require every cell, flow in flows { follows_slope(ground, cell, flow) }
  claim result.flows == flows and runs_downhill(ground, flows, result.rings)
  claim every cell in 0..flows.size { not is_stranded(ground, flows, cell) }
  claim terminates
  claim never panics

  var ring = first_ring(ground, flows), is_reached = List.filled(flows.size, false)
  spec var rings = flows.map(_ => 0)
  spec var number = 1
  while not ring.is_empty() {
    invariant runs_downhill(ground, flows, rings) and is_reached.size == flows.size
    invariant every earlier in rings { earlier < number }
    invariant number > 0
    invariant every cell in 0..flows.size { leads_on(ground, flows, cell) }
    invariant is_frontier(ground, flows, ring)
    invariant every cell, flow in flows {
      not is_reached[cell] or flow is not :level or is_in(ring, cell)
    }

    decreases flows.count(flow => flow is :level)

    spec before = flows
    spec rings_before = rings
    for at, (index, direction) in ring {
      invariant flows.size == before.size and rings.size == flows.size
      invariant every cell, flow in flows {
        (flow == before[cell] and rings[cell] == rings_before[cell])
          or (flow is :toward(way)
            and can_cross(ground, before, cell, way)
            and rings[cell] == number
            and is_in(ring, cell))
      }

      invariant every done in 0..at { flows[ring[done].0] is not :level }
      invariant flows.count(flow => flow is :level) + min(at, 1)
        <= before.count(flow => flow is :level)

      flows[index] = :toward(direction)
      spec rings = rings.with_item_at(index, number)
    }

    ring = ring_beyond(ground, flows, ring, edit is_reached)
    spec number += 1
  }

  proof_only(Routes { flows, rings })
}

// Level cells that can be given a flow, each with its direction.
type Ring = List<(Int, Direction)>

fn first_ring(ground: Grid, flows: [Flow]) -> Ring {
  proved require stops_only_rightly(ground, flows)
  claim is_frontier(ground, flows, result)

  var ring = Ring()
  for index, flow in flows {
    invariant every (cell, direction) in ring { can_cross(ground, flows, cell, direction) }
    invariant every cell in 0..index { not is_stranded(ground, flows, cell) or is_in(ring, cell) }

    if flow is :level and way_across(ground, flows, index) is some(direction) {
      ring.push((index, direction))
    }
  }

  ring
}

// The level cells around a ring that has just been given its flows.
fn ring_beyond(ground: Grid, flows: [Flow], ring: Ring, edit is_reached: [Bool]) -> Ring {
  proved require stops_only_rightly(ground, flows) and is_reached.size == flows.size
  proved require every cell, flow in flows { not is_reached[cell] or flow is not :level }
  proved require every cell in 0..flows.size {
    not is_stranded(ground, flows, cell)
      or any at in 0..ring.size { touches(ground, ring[at].0, cell) }
  }

  proved require every (cell, _) in ring {
    is_inland(ground, cell) and flows[cell] is not :level and has_no_lower_neighbor(ground, cell)
  }

  claim never panics
  claim is_frontier(ground, flows, result)
  claim every cell, flow in flows {
    not is_reached[cell] or flow is not :level or is_in(result, cell)
  }

  var next_ring = Ring()
  for at, (index, _) in ring {
    invariant every (cell, direction) in next_ring { can_cross(ground, flows, cell, direction) }
    invariant every cell, flow in flows {
      not is_reached[cell] or flow is not :level or is_in(next_ring, cell)
    }

    invariant every done in 0..at {
      every cell, flow in flows {
        if flow is :level and touches(ground, ring[done].0, cell) { is_reached[cell] }
      }
    }

    spec reached_before = is_reached
    for side, neighbor in neighbors(ground, index) {
      invariant every (cell, direction) in next_ring { can_cross(ground, flows, cell, direction) }
      invariant every cell, flow in flows {
        not is_reached[cell] or flow is not :level or is_in(next_ring, cell)
      }

      invariant every cell, was in reached_before { not was or is_reached[cell] }
      invariant every earlier in 0..side {
        cell = neighbors(ground, index)[earlier]
        0 <= cell < flows.size and (flows[cell] is not :level or is_reached[cell])
      }

      if flows[neighbor] is not :level or is_reached[neighbor] { continue }

      // Two neighbors with nothing below them have the same height.
      prove touches(ground, neighbor, index) and is_stranded(ground, flows, neighbor)
      direction = way_across(ground, flows, neighbor) else panic("it can flow to this ring")
      is_reached[neighbor] = true
      next_ring.push((neighbor, direction))
    }
  }

  next_ring
}

// The first neighbor that's at the same height and already has a way down.
fn way_across(ground: Grid, flows: [Flow], index: Int) -> Direction? {
  proved require stops_only_rightly(ground, flows)
    and 0 <= index < flows.size
    and flows[index] is :level
  claim if result is some(direction) {
    can_cross(ground, flows, index, direction)
  } else {
    not is_stranded(ground, flows, index)
  }

  direction = try neighbors(ground, index).find_where(neighbor => {
    flows[neighbor] is not :level and ground.values[neighbor] == ground.values[index]
  })

  Direction(direction)
}

// Numbers the patches that are still level, and sets `pit_of` for their own cells.
fn find_pits(ground: Grid, flows: [Flow], routes: ProofOnly<Routes>) -> Drainage {
  proved require stops_only_rightly(ground, flows)
  claim names_pits(ground, flows, result.pits, result.pit_of) and result.routes == routes
  claim terminates

  var pits = List<Size>(), pit_of = List<PitId?>.filled(flows.size, none), patch = List<Int>()
  for first, flow in flows {
    invariant is_named_so_far(ground, flows, pits, pit_of) and patch.is_empty()
    invariant every cell in 0..first { flows[cell] is not :level or pit_of[cell] is not none }
    invariant every cell in 0..flows.size { has_spread(ground, flows, pit_of, cell) }

    if flow is not :level or pit_of[first] is not none { continue }
    spec before = pit_of
    pit = PitId(pits.size)
    pits.push(first)
    pit_of[first] = pit
    patch.push(first)
    while patch.pop() is some(index) {
      invariant is_named_so_far(ground, flows, pits, pit_of) and pit_of[first] == pit
      invariant every cell, was in before {
        pit_of[cell] == was or (was is none and pit_of[cell] == pit)
      }

      invariant every cell in patch { 0 <= cell < flows.size and pit_of[cell] == pit }
      invariant every cell in 0..flows.size {
        has_spread(ground, flows, pit_of, cell) or patch.has(cell)
      }

      decreases (pit_of.count(each => each is none), patch.size)

      spec (unnamed, waiting) = (pit_of.count(each => each is none), patch.size)
      for side, neighbor in neighbors(ground, index) {
        invariant is_named_so_far(ground, flows, pits, pit_of)
          and pit_of[first] == pit
          and pit_of[index] == pit
        invariant every cell, was in before {
          pit_of[cell] == was or (was is none and pit_of[cell] == pit)
        }

        invariant every cell in patch { 0 <= cell < flows.size and pit_of[cell] == pit }
        invariant every cell in 0..flows.size {
          has_spread(ground, flows, pit_of, cell) or patch.has(cell) or cell == index
        }

        invariant every earlier in 0..side {
          cell = neighbors(ground, index)[earlier]
          0 <= cell < flows.size and (flows[cell] is not :level or pit_of[cell] == pit)
        }

        invariant pit_of.count(each => each is none) + patch.size == unnamed + waiting
          and patch.size >= waiting

        if flows[neighbor] is :level and pit_of[neighbor] is none {
          pit_of[neighbor] = pit
          patch.push(neighbor)
        }
      }
    }
  }

  Drainage { pits, pit_of, routes }
}

// Sets `pit_of` for the remaining cells. No cell is walked over twice.
fn follow_flows(ground: Grid, flows: [Flow], _routes: ProofOnly<Routes>, edit pit_of: [PitId?]) {
  spec rings = _routes.rings
  proved require runs_downhill(ground, flows, rings) and pit_of.size == flows.size
  claim every cell, pit in pit_of { pit == (old pit_of)[end_of(ground, flows, rings, cell)] }
  claim every cell, flow in flows { flow is :toward(_) or pit_of[cell] == (old pit_of)[cell] }
  claim terminates

  spec answers = range_list(0, flows.size).map(cell => pit_of[end_of(ground, flows, rings, cell)])

  var is_walked = List.filled(flows.size, false), path = List<Int>()
  for start in 0..flows.size {
    invariant every cell, flow in flows {
      pit_of[cell] == answers[cell]
        or (flow is :toward(_) and not is_walked[cell] and cell >= start)
    }

    var index: Int = start
    while flows[index] is :toward(direction) and not is_walked[index] {
      invariant index == start or path.has(start)
      invariant every cell in path {
        is_further(ground, rings, index, cell) and answers[cell] == answers[index]
      }

      invariant every cell, flow in flows {
        pit_of[cell] == answers[cell]
          or path.has(cell)
          or (flow is :toward(_) and not is_walked[cell] and cell >= start)
      }

      decreases is_walked.count(each => not each)

      is_walked[index] = true
      path.push(index)
      index = neighbors(ground, index)[direction]
    }

    while path.pop() is some(upstream) {
      invariant pit_of[index] == answers[index]
      invariant every cell, flow in flows {
        pit_of[cell] == answers[cell]
          or path.has(cell)
          or (flow is :toward(_) and not is_walked[cell] and cell > start)
      }

      pit_of[upstream] = pit_of[index]
    }
  }
}
