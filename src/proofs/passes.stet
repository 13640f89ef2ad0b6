// What's known while the passes are being gathered.
part of passes

spec fn is_indexed(passes: [Pass], position_of: Map<(PitId, PitId?), Size>) -> Bool {
  every key, position in position_of {
    position < passes.size and passes[position].joins(key.0, key.1) and is_in_order(key.0, key.1)
  }
}

spec fn is_in_order(pit: PitId, other: PitId?) -> Bool {
  not (other is some(second) and second <= pit)
}

// Whether a pass that's as low as the way between two cells has been found, if this is the side
// that it's seen from.
spec fn is_noted(
  ground: Grid,
  pit_of: [PitId?],
  passes: [Pass],
  position_of: Map<(PitId, PitId?), Size>,
  cell: Int,
  other: Int,
) -> Bool {
  if not (0 <= cell < pit_of.size and 0 <= other < pit_of.size) { return true }
  pit = pit_of[cell] else return true
  not is_in_order(pit, pit_of[other])
    or (position_of.get((pit, pit_of[other])) is some(position)
      and position < passes.size
      and passes[position].height.units <= height_between(ground, cell, other))
}
