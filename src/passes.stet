// Finds the lowest places where water could cross from one pit's catchment to another.
import ./drainage { Drainage, PitId, height_at, neighbors }
import ./grid { Grid }
import ./units { Length }

// A pair of neighboring cells that drain to different places.
pub data Pass {
  // The higher of the two cells, or the first if they're level. Water has to rise to its height.
  saddle: Size,
  height: Length,
  // Where the two cells drain to. A side that's none drains off the map.
  sides: (PitId?, PitId?),
  // The two cells' indexes, with the smaller one first.
  cells: (Size, Size),
}

// Returns the lowest pass between each two catchments that touch, from lowest to highest. Passes of
// the same height are in the reading order of their cells.
pub fn find_passes(ground: Grid, drainage: Drainage) -> List<Pass> {
  var passes = List<Pass>(), position_of = Map<(PitId, PitId?), Size>()
  for index, drains_to in drainage.pit_of {
    pit = drains_to else continue
    for neighbor in neighbors(ground, index) {
      // Each pair is seen from one side only.
      other = drainage.pit_of[neighbor]
      if other is some(other_pit) and other_pit <= pit { continue }

      pass = pass_between(ground, drainage, min(index, neighbor), max(index, neighbor))
      position = position_of.get_or_insert((pit, other), passes.size)
      if position == passes.size {
        passes.push(pass)
      } else if pass.rank() < passes[position].rank() {
        passes[position] = pass
      }
    }
  }

  passes.sort_by(pass => pass.rank())
  passes
}

fn Pass.rank(self) -> (Length, Size, Size) { (@height, @cells.0, @cells.1) }

fn pass_between(ground: Grid, drainage: Drainage, first: Size, second: Size) -> Pass {
  saddle = if height_at(ground, second) > height_at(ground, first) { second } else { first }
  Pass {
    saddle,
    height: height_at(ground, saddle),
    sides: (drainage.pit_of[first], drainage.pit_of[second]),
    cells: (first, second),
  }
}
