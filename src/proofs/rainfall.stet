// How water that's added to cells adds up.
part of rainfall

pub proof fn rain_only_grows(heights: [Length?], depths: [Length?], fewer: Int, more: Int) {
  require 0 <= fewer <= more <= heights.size, more <= depths.size
  claim if is_never_negative(heights, depths, more) {
    total_rain(heights, depths, fewer) <= total_rain(heights, depths, more)
  }

  if fewer < more { rain_only_grows(heights, depths, fewer, more - 1) }
}

pub proof fn more_on_one_cell(
  pit_of: [PitId?],
  fallen: Amounts,
  inflows: Amounts,
  cell: Int,
  water: Int,
) {
  require has_run_into(pit_of, fallen.each, inflows.each), 0 <= cell < pit_of.size

  spec more = if pit_of[cell] is some(pit) { inflows.plus(pit, water) } else { inflows }
  claim has_run_into(pit_of, fallen.plus(cell, water).each, more.each)
}

pub proof fn more_on_every_cell(
  heights: [Length?],
  pit_of: [PitId?],
  fallen: [Int],
  depth: Length,
) {
  require heights.size == pit_of.size == fallen.size
  require every cell, pit in pit_of { pit is none or heights[cell] is not none }

  spec more = with_rain(heights, fallen, depth)
  claim more.sum() == fallen.sum() + depth.units * heights.count(height => height is not none)
  claim every pit: Int {
    share_of(pit_of, more, pit, pit_of.size)
      == share_of(pit_of, fallen, pit, pit_of.size)
        + depth.units * pit_of.count(each => each == pit)
  }

  prove every count in 0..=pit_of.size {
    more[..count].sum()
      == fallen[..count].sum() + depth.units * heights[..count].count(height => height is not none)
  }

  prove every pit: Int {
    every count in 0..=pit_of.size {
      share_of(pit_of, more, pit, count)
        == share_of(pit_of, fallen, pit, count)
          + depth.units * pit_of[..count].count(each => each == pit)
    }
  }
}
