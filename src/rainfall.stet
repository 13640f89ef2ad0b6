// How much water has fallen on each cell, and where what the soil leaves of it has run to. These
// are terms for claims, and never run.
part proofs/rainfall

import ./drainage { PitId }
import ./portions { Amounts }
import ./units { Length }

// Whether some more water could still be counted.
pub spec fn fits(fallen: Amounts, millionths: Int) -> Bool {
  fallen.each.sum() + millionths <= Int.max_value()
}

// The sum of the depths on those of the first `count` cells that have a height, in millionths.
pub spec fn total_rain(heights: [Length?], depths: [Length?], count: Int) -> Int {
  if count <= 0 or count > heights.size or count > depths.size { return 0 }
  last = if heights[count - 1] is not none and depths[count - 1] is some(depth) {
    depth.units
  } else {
    0
  }

  total_rain(heights, depths, count - 1) + last
}

// Whether none of those depths is negative.
pub spec fn is_never_negative(heights: [Length?], depths: [Length?], count: Int) -> Bool {
  every index in 0..min(count, min(heights.size, depths.size)) {
    if heights[index] is not none and depths[index] is some(depth) { depth >= 0 }
  }
}

// What has fallen on each cell, after some more on all those that have a height.
pub spec fn with_rain(heights: [Length?], fallen: [Int], depth: Length) -> [Int] {
  range_list(0, min(heights.size, fallen.size))
    .map(cell => fallen[cell] + if heights[cell] is none { 0 } else { depth.units })
}

// The same, after an amount of its own on each cell.
pub spec fn with_more(fallen: Amounts, amounts: [Int]) -> Amounts {
  opaque

  require amounts.size == fallen.each.size
  claim result.each.size == amounts.size
  claim every cell, water in amounts { result.each[cell] == fallen.each[cell] + water }

  Amounts { each: range_list(0, amounts.size).map(cell => fallen.each[cell] + amounts[cell]) }
}

// What the soil leaves of all that has fallen on each cell.
pub spec fn left_of(fallen: [Int], soak: Length) -> Amounts {
  opaque

  claim result.each.size == fallen.size
  claim every cell, water in fallen { result.each[cell] == max(water - soak.units, 0) }
  claim result.each.sum() + fallen.sum(water => min(water, soak.units)) == fallen.sum()

  Amounts { each: fallen.map(water => max(water - soak.units, 0)) }
}

// What has fallen on those of the first `count` cells that drain to a pit.
pub spec fn share_of(pit_of: [PitId?], fallen: [Int], pit: Int, count: Int) -> Int {
  if count <= 0 or count > pit_of.size or count > fallen.size { return 0 }
  share_of(pit_of, fallen, pit, count - 1)
    + if pit_of[count - 1] == pit { fallen[count - 1] } else { 0 }
}

pub spec fn has_run_into(pit_of: [PitId?], fallen: [Int], inflows: [Int]) -> Bool {
  fallen.size == pit_of.size
    and every pit, inflow in inflows { inflow == share_of(pit_of, fallen, pit, pit_of.size) }
}
