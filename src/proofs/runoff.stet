// What a rain does to the soil, and why its runoff is the sum of what each cell leaves.
part of runoff

// What falls on each cell, in millionths.
pub spec fn Rain.amounts(self, heights: [Length?]) -> [Int] {
  opaque

  claim result.size == heights.size
  claim every cell, height in heights { result[cell] == @amount_at(cell, height) }

  range_list(0, heights.size).map(cell => @amount_at(cell, heights[cell]))
}

spec fn Rain.amount_at(self, cell: Int, height: Length?) -> Int {
  if height is none { return 0 }
  match self {
    :even(depth) => depth.units
    :by_cell(depths) => if depths.get(cell) is some(some(depth)) { depth.units } else { 0 }
  }
}

// Whether a rain is the ground's size, and is nowhere negative.
pub spec fn Rain.suits(self, heights: [Length?]) -> Bool {
  (if self is :by_cell(depths) { depths.size == heights.size })
    and every water in @amounts(heights) { water >= 0 }
}

spec fn can_soak(soil: Soil, terrain: Terrain, rain: Rain) -> Bool {
  rain.suits(terrain.ground.values)
    and soil.soaked.units + rain.amounts(terrain.ground.values).sum() <= Int.max_value()
}

// What the soil would leave of an amount on each cell.
pub spec fn left_by(soil: Soil, amounts: [Int]) -> [Int] {
  opaque

  claim result.size == amounts.size
  claim every cell, water in amounts { result[cell] == max(water - soil.room_at(cell), 0) }

  range_list(0, amounts.size).map(cell => max(amounts[cell] - soil.room_at(cell), 0))
}

// Whether each of the first `count` cells has taken what it could of its amount.
spec fn has_soaked_up_to(before: Soil, after: Soil, amounts: [Int], count: Int) -> Bool {
  0 <= count <= amounts.size
    and after.soaked >= before.soaked
    and after.soaked.units + left_by(before, amounts)[..count].sum()
      == before.soaked.units + amounts[..count].sum()
    and every cell, water in amounts {
      after.room_at(cell) == max(before.room_at(cell) - if cell < count { water } else { 0 }, 0)
    }
}

spec fn has_soaked(before: Soil, after: Soil, amounts: [Int]) -> Bool {
  has_soaked_up_to(before, after, amounts, amounts.size)
}

spec fn Runoff.total(self) -> Int { @of_pits.sum(water => water.units) + @off_map.units }

// Whether what the first `count` cells left has each run to where that cell drains.
spec fn is_runoff_up_to(terrain: Terrain, lefts: [Int], runoff: Runoff, count: Int) -> Bool {
  0 <= count <= lefts.size
    and runoff.of_pits.size == terrain.pits.size
    and runoff.total() == lefts[..count].sum()
    and every pit, water in runoff.of_pits {
      water.units == share_of(terrain.pit_of, lefts, pit, count)
    }
}

spec fn is_runoff_of(terrain: Terrain, lefts: [Int], runoff: Runoff) -> Bool {
  is_runoff_up_to(terrain, lefts, runoff, lefts.size)
}

// What has fallen so far is a part of the whole rain, so the next cell's water can be counted too.
proof fn next_cell_fits(soil: Soil, amounts: [Int], runoff: Runoff, cell: Int) {
  require 0 <= cell < amounts.size, every water in amounts { water >= 0 }

  spec lefts = left_by(soil, amounts)
  claim amounts[..cell].sum() + amounts[cell] <= amounts.sum()
  claim 0 <= lefts[..cell].sum() <= amounts[..cell].sum()
  claim 0 <= runoff.off_map.units <= runoff.total()
  claim every water in runoff.of_pits { water.units <= runoff.total() }
}

pub proof fn even_rain_adds_up(heights: [Length?], depth: Depth) {
  spec amounts = Rain.even(depth).amounts(heights)
  claim amounts.sum() == depth.units * heights.count(height => height is not none)
}

pub proof fn rain_by_cell_adds_up(heights: [Length?], grid: Grid) {
  spec depths = grid.values
  spec amounts = Rain.by_cell(depths).amounts(heights)
  claim heights.size != depths.size or amounts.sum() == total_rain(heights, depths, depths.size)
}

proof fn even_rain_is_shared_by_size(terrain: Terrain, depth: Depth) {
  spec (pit_of, sizes) = (terrain.pit_of, terrain.catchments.of_pits)
  spec amounts = Rain.even(depth).amounts(terrain.ground.values)
  claim amounts.sum() == depth.units * sizes.sum() + depth.units * terrain.catchments.off_map
  claim 0 <= depth.units * terrain.catchments.off_map <= amounts.sum()
  claim every pit, size in sizes {
    share_of(pit_of, amounts, pit, pit_of.size) == depth.units * size
      and 0 <= depth.units * size <= amounts.sum()
  }

  even_rain_adds_up(terrain.ground.values, depth)
  prove every pit: Int {
    every count in 0..=pit_of.size {
      share_of(pit_of, amounts, pit, count)
        == depth.units * pit_of[..count].count(each => each == pit)
    }
  }
}
