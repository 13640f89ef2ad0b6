// Works out where the water that lands on each cell of dry ground comes to rest.
//
// A cell has eight neighbors. Water runs to the one that's most steeply below it, and across a flat
// toward the nearest way down. Every tie goes to the neighbor that's first in reading order. Water
// leaves the map once it's on the grid's border or next to a missing height.
import ./grid { Grid }
import ./units { Length }

// A pit is a cell, or a patch of level cells, with no way down. They're numbered in reading order.
pub type PitId = u32

pub data Drainage {
  // The index of each pit's first cell.
  pits: List<Size>,
  // For each cell, the pit that it drains to. It's none if it drains off the map or has no height.
  pit_of: List<PitId?>,
}

// `level` is for a cell that has no lower neighbor, and hasn't been given a way across its flat.
type Flow = off_map | level | toward(Direction)

// A position in the result of `neighbors`.
type Direction = u8 where it < 8

const is_diagonal = [true, false, true, false, false, true, false, true]

// The indexes of a cell's neighbors, in reading order. The cell mustn't be on the grid's border.
pub inline fn neighbors(ground: Grid, index: Int) -> [Int; 8] {
  above = index - ground.columns
  below = index + ground.columns
  [above - 1, above, above + 1, index - 1, index + 1, below - 1, below, below + 1]
}

pub inline fn height_at(ground: Grid, index: Int) -> Length {
  ground.values[index] else panic("a cell next to a missing height drains off the map")
}

pub fn find_drainage(ground: Grid) -> Drainage {
  var flows = List.filled(ground.values.size, Flow.off_map)
  for row in 1..ground.rows - 1 {
    for index in row * ground.columns + 1..(row + 1) * ground.columns - 1 {
      flows[index] = steepest_flow(ground, index)
    }
  }

  cross_flats(ground, edit flows)
  var drainage = find_pits(ground, flows)
  follow_flows(ground, flows, edit drainage.pit_of)
  drainage
}

fn steepest_flow(ground: Grid, index: Int) -> Flow {
  height = ground.values[index] else return :off_map
  var flow = Flow.level, steepest: i128 = 0
  for direction, neighbor in neighbors(ground, index) {
    drop = height - (ground.values[neighbor] else return :off_map)
    if drop <= 0 { continue }

    // A diagonal step is √2 times as long. This is twice the slope's square, which is exact.
    steepness = i128(drop.units) * i128(drop.units) * (if is_diagonal[direction] { 1 } else { 2 })
    if steepness > steepest {
      (flow, steepest) = (:toward(Direction(direction)), steepness)
    }
  }

  flow
}

// Gives each flat a flow toward its nearest way down, working inward one ring of cells at a time.
// A cell only flows to an earlier ring, so no flow leads in a circle.
fn cross_flats(ground: Grid, edit flows: [Flow]) {
  var ring = List<(Int, Direction)>()
  for index, flow in flows {
    if flow is :level and way_across(ground, flows, index) is some(direction) {
      ring.push((index, direction))
    }
  }

  var is_reached = List.filled(flows.size, false)
  while not ring.is_empty() {
    for (index, direction) in ring { flows[index] = :toward(direction) }

    var next_ring = List<(Int, Direction)>()
    for (index, _) in ring {
      for neighbor in neighbors(ground, index) {
        if flows[neighbor] is not :level or is_reached[neighbor] { continue }

        // Two neighbors with nothing below them have the same height.
        direction = way_across(ground, flows, neighbor) else panic("it can flow to this ring")
        is_reached[neighbor] = true
        next_ring.push((neighbor, direction))
      }
    }

    ring = next_ring
  }
}

// The first neighbor that's at the same height and already has a way down.
fn way_across(ground: Grid, flows: [Flow], index: Int) -> Direction? {
  direction = try neighbors(ground, index).find_where(neighbor => {
    flows[neighbor] is not :level and ground.values[neighbor] == ground.values[index]
  })

  Direction(direction)
}

// Numbers the patches that are still level, and sets `pit_of` for their own cells.
fn find_pits(ground: Grid, flows: [Flow]) -> Drainage {
  var pits = List<Size>(), pit_of = List<PitId?>.filled(flows.size, none), patch = List<Int>()
  for first, flow in flows {
    if flow is not :level or pit_of[first] is not none { continue }
    pit = PitId(pits.size)
    pits.push(first)
    pit_of[first] = pit
    patch.push(first)
    while patch.pop() is some(index) {
      for neighbor in neighbors(ground, index) {
        if flows[neighbor] is :level and pit_of[neighbor] is none {
          pit_of[neighbor] = pit
          patch.push(neighbor)
        }
      }
    }
  }

  Drainage { pits, pit_of }
}

// Sets `pit_of` for the remaining cells. No cell is walked over twice.
fn follow_flows(ground: Grid, flows: [Flow], edit pit_of: [PitId?]) {
  var is_walked = List.filled(flows.size, false), path = List<Int>()
  for start in 0..flows.size {
    var index: Int = start
    while flows[index] is :toward(direction) and not is_walked[index] {
      is_walked[index] = true
      path.push(index)
      index = neighbors(ground, index)[direction]
    }

    while path.pop() is some(upstream) { pit_of[upstream] = pit_of[index] }
  }
}
