// Finds the lowest places where water could cross from one pit's catchment to another.
part proofs/passes

import ./drainage { Drainage, PitId, height_at, neighbors }
import ./grid { Grid }
import ./routes { has_height, height_between, height_of, touches }
import ./units { Length }

// A pair of neighboring cells that drain to different places.
pub data Pass {
  // The higher of the two cells, or the first if they're level. Water has to rise to its height.
  saddle: Size,
  height: Length,
  // Where the two cells drain to. A side that's none drains off the map.
  sides: (PitId?, PitId?),
  // The two cells' indexes, with the smaller one first.
  cells: (Size, Size),
}

// Returns the lowest pass between each two catchments that touch, from lowest to highest. Passes of
// the same height are in the reading order of their saddles, and then of their other cells.
pub fn find_passes(ground: Grid, drainage: Drainage) -> List<Pass> {
  claim are_the_passes(ground, drainage.pit_of, result)
  claim every j in 0..result.size {
    every i in 0..j { result[i].height <= result[j].height }
  }

  spec pit_of = drainage.pit_of
  var passes = List<Pass>(), position_of = Map<(PitId, PitId?), Size>()
  for index, drains_to in drainage.pit_of {
    invariant every found in passes { is_real(ground, pit_of, found) }
    invariant is_indexed(passes, position_of)
    invariant every cell in 0..index {
      every other in 0..pit_of.size {
        not touches(ground, cell, other)
          or is_noted(ground, pit_of, passes, position_of, cell, other)
      }
    }

    pit = drains_to else continue
    for side, neighbor in neighbors(ground, index) {
      invariant every found in passes { is_real(ground, pit_of, found) }
      invariant is_indexed(passes, position_of)
      invariant every cell in 0..index {
        every other in 0..pit_of.size {
          not touches(ground, cell, other)
            or is_noted(ground, pit_of, passes, position_of, cell, other)
        }
      }

      invariant every earlier in 0..side {
        is_noted(ground, pit_of, passes, position_of, index, neighbors(ground, index)[earlier])
      }

      // Each pair is seen from one side only.
      other = drainage.pit_of[neighbor]
      if other is some(other_pit) and other_pit <= pit { continue }

      pass = pass_between(ground, drainage, min(index, neighbor), max(index, neighbor))
      position = position_of.get_or_insert((pit, other), passes.size)
      if position == passes.size {
        passes.push(pass)
      } else if pass.rank() < passes[position].rank() {
        passes[position] = pass
      }
    }
  }

  prove are_the_passes(ground, pit_of, passes)
  passes.sort_by(pass => pass.rank())
  passes
}

fn Pass.rank(self) -> (Length, Size, Size, Size) { (@height, @saddle, @cells.0, @cells.1) }

fn pass_between(ground: Grid, drainage: Drainage, first: Size, second: Size) -> Pass {
  saddle = if height_at(ground, second) > height_at(ground, first) { second } else { first }
  Pass {
    saddle,
    height: height_at(ground, saddle),
    sides: (drainage.pit_of[first], drainage.pit_of[second]),
    cells: (first, second),
  }
}

// Whether each of these is a pass, and there's no lower way between any two catchments.
pub spec fn are_the_passes(ground: Grid, pit_of: [PitId?], passes: [Pass]) -> Bool {
  (every pass in passes { is_real(ground, pit_of, pass) }) and every cell in 0..pit_of.size {
    every other in 0..pit_of.size {
      if touches(ground, cell, other) and pit_of[cell] != pit_of[other] {
        any pass in passes {
          pass.joins(pit_of[cell], pit_of[other])
            and pass.height.units <= height_between(ground, cell, other)
        }
      }
    }
  }
}

pub spec fn is_real(ground: Grid, pit_of: [PitId?], pass: Pass) -> Bool {
  (first, second) = pass.cells
  first < second < pit_of.size
    and touches(ground, first, second)
    and pass.sides == (pit_of[first], pit_of[second])
    and (pass.saddle == first or pass.saddle == second)
    and has_height(ground, pass.saddle)
    and pass.height.units == height_of(ground, pass.saddle)
    and pass.height.units == height_between(ground, first, second)
}

pub spec fn Pass.joins(self, one: PitId?, other: PitId?) -> Bool {
  @sides == (one, other) or @sides == (other, one)
}
