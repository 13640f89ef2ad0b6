// How water that's added to cells adds up.
part of rainfall

pub proof fn rain_only_grows(heights: [Length?], depths: [Length?], fewer: Int, more: Int) {
  require 0 <= fewer <= more <= heights.size, more <= depths.size
  claim if is_never_negative(heights, depths, more) {
    total_rain(heights, depths, fewer) <= total_rain(heights, depths, more)
  }

  if fewer < more { rain_only_grows(heights, depths, fewer, more - 1) }
}

// What the soil leaves of some more water on a cell is all that its pit gains.
pub proof fn more_on_one_cell(
  pit_of: [PitId?],
  fallen: Amounts,
  soak: Length,
  inflows: Amounts,
  cell: Int,
  water: Int,
) {
  spec (before, after) = (left_of(fallen.each, soak), left_of(fallen.plus(cell, water).each, soak))

  require has_run_into(pit_of, before.each, inflows.each), 0 <= cell < pit_of.size

  spec left = after.each[cell] - before.each[cell]
  spec more = if pit_of[cell] is some(pit) { inflows.plus(pit, left) } else { inflows }
  claim after == before.plus(cell, left)
  claim has_run_into(pit_of, after.each, more.each)

  runs_into_its_pit(pit_of, before, inflows, cell, left)
}

proof fn runs_into_its_pit(
  pit_of: [PitId?],
  left: Amounts,
  inflows: Amounts,
  cell: Int,
  water: Int,
) {
  require has_run_into(pit_of, left.each, inflows.each), 0 <= cell < pit_of.size

  spec more = if pit_of[cell] is some(pit) { inflows.plus(pit, water) } else { inflows }
  claim has_run_into(pit_of, left.plus(cell, water).each, more.each)
}

// If the soil leaves `lefts` of some more `amounts`, each pit gains its share of those.
pub proof fn more_on_every_cell(
  pit_of: [PitId?],
  fallen: Amounts,
  soak: Length,
  amounts: [Int],
  lefts: [Int],
) {
  require pit_of.size == fallen.each.size == amounts.size == lefts.size

  spec more = with_more(fallen, amounts).each
  spec (before, after) = (left_of(fallen.each, soak).each, left_of(more, soak).each)

  require every cell, left in lefts { left >= 0 and after[cell] == before[cell] + left }

  claim more.sum() == fallen.each.sum() + amounts.sum()
  claim after.sum() == before.sum() + lefts.sum() and lefts.sum() >= 0
  claim every pit: Int {
    share_of(pit_of, after, pit, pit_of.size)
      == share_of(pit_of, before, pit, pit_of.size) + share_of(pit_of, lefts, pit, pit_of.size)
  }
}
