// How each depression's capacity keeps up with its cells while the water rises.
part of hierarchy

// One depression's totals are right for the bed so far, all of which is below `level`.
spec fn is_counted(
  parents: [Id?],
  bed: [BedCell],
  id: Int,
  depression: Depression,
  is_rising: Bool,
  level: Length,
) -> Bool {
  top = if is_rising { level } else { depression.rim }
  depression.capacity.units == water_under(parents, bed, id, depression.rim.units)
    and depression.cell_count == cells_under(parents, bed, id, top.units)
    and (not is_rising or every cell in bed {
      not is_within(parents, cell.pit, id) or cell.height <= depression.rim
    })
}

spec fn are_counted(
  depressions: [Depression],
  leads: [u32?],
  bed: [BedCell],
  dry: [BedCell],
  level: Length,
) -> Bool {
  (every cell in bed { cell.height < level and cell.pit < depressions.size })
    and (every cell in dry {
      cell.pit < depressions.size
        and lead(leads, cell.pit) is none
        and is_above_rims(depressions, cell)
    })
    and every id, depression in depressions {
      is_counted(parents_of(depressions), bed, id, depression, lead(leads, id) == id, level)
    }
}

spec fn Builder.is_counted_to(self, level: Length) -> Bool {
  are_counted(@depressions, @rising.leads(), @bed, @dry, level)
}

// Whether the bed so far, and each rim that has been found, is no higher than this.
spec fn Builder.is_under(self, height: Length) -> Bool {
  (every cell in @bed { cell.height <= height }) and every id, depression in @depressions {
    lead(@rising.leads(), id) == id or depression.rim <= height
  }
}

// The cells before `next` have been counted, and the rest are above them.
spec fn Builder.has_taken(self, cells: [BedCell], next: Int, level: Length) -> Bool {
  0 <= next <= cells.size
    and is_rising(cells)
    and is_rising(@bed)
    and is_permutation(@bed + @dry, cells[..next])
    and @is_counted_to(level)
    and (next == cells.size or @is_under(cells[next].height))
}

// A rising depression's water may be raised to any height that none of its cells is above.
proof fn raising_adds_a_layer(builder: Builder, id: Int, height: Length, level: Length) {
  require builder.is_counted_to(level),
    0 <= id < builder.depressions.size,
    lead(builder.rising.leads(), id) == id

  spec parents = parents_of(builder.depressions)
  spec bed = builder.bed
  spec depression = builder.depressions[id]

  require every cell in bed { cell.height <= height }

  claim water_under(parents, bed, id, height.units)
    == depression.capacity.units + (height.units - depression.rim.units) * depression.cell_count
  claim if height <= level {
    water_under(parents, bed, id, height.units) <= most_under(bed, level)
  }

  claim depression.cell_count == 0
    or height >= depression.rim
    or depression.capacity.units >= (depression.rim.units - height.units) * depression.cell_count

  low = min(height.units, depression.rim.units)
  rises_evenly(parents, bed, id, low, max(height.units, depression.rim.units))
}

proof fn merger_adds_up(
  before: [Id?],
  after: [Id?],
  first: Int,
  second: Int,
  bed: [BedCell],
  id: Int,
  level: Int,
) {
  require is_merger(before, after, first, second), every cell in bed { cell.pit < before.size }
  require every cell in bed {
    not is_within(before, cell.pit, first) or not is_within(before, cell.pit, second)
  }

  claim if id == before.size {
    water_under(after, bed, id, level)
        == water_under(before, bed, first, level) + water_under(before, bed, second, level)
      and cells_under(after, bed, id, level)
        == cells_under(before, bed, first, level) + cells_under(before, bed, second, level)
  } else {
    water_under(after, bed, id, level) == water_under(before, bed, id, level)
      and cells_under(after, bed, id, level) == cells_under(before, bed, id, level)
  }

  decreases bed.size

  if bed.size > 0 {
    merger_adds_up(before, after, first, second, bed[..bed.size - 1], id, level)
  }
}

proof fn counted_higher(builder: Builder, level: Length, higher: Length) {
  require builder.is_counted_to(level), level <= higher
  claim builder.is_counted_to(higher)
}

proof fn all_are_measured(
  ground: Grid,
  drainage: Drainage,
  builder: Builder,
  cells: [BedCell],
  next: Int,
  level: Length,
) {
  spec depressions = builder.depressions
  spec all = catchment_cells(ground, drainage.pit_of, drainage.pit_of.size)

  require has_catchments(ground, drainage.pits, drainage.pit_of), is_permutation(cells, all)
  require builder.has_taken(cells, next, level)
  require every id in 0..depressions.size {
    lead(builder.rising.leads(), id) is none
      and has_lowest_outlet(ground, drainage.pit_of, depressions, id)
  }

  spec dry = builder.dry + cells[next..]
  claim is_bed(depressions, all, builder.bed, dry)
  claim every id in 0..depressions.size { is_measured(depressions, all, id) }

  prove every id in 0..depressions.size { is_measured(depressions, all, id) } by {
    bed_holds_it_all(depressions, all, builder.bed, dry, id, depressions[id].rim.units)
    bottom_is_below_rim(ground, drainage.pits, drainage.pit_of, depressions, id)
  }
}

// Every depression has a pit in it, whose bottom is below its rim.
proof fn bottom_is_below_rim(
  ground: Grid,
  pits: [Size],
  pit_of: [PitId?],
  depressions: [Depression],
  id: Int,
) {
  require has_catchments(ground, pits, pit_of),
    has_lowest_outlet(ground, pit_of, depressions, id),
    0 <= id < depressions.size

  spec cells = catchment_cells(ground, pit_of, pit_of.size)
  spec parents = parents_of(depressions)
  claim water_under(parents, cells, id, depressions[id].rim.units) > 0

  prove any pit in 0..pits.size {
    is_within(parents, pit, id) and height_of(ground, pits[pit]) < depressions[id].rim.units
  }

  if range_list(0, pits.size).first_where(
    pit => is_within(parents, pit, id) and height_of(ground, pits[pit]) < depressions[id].rim.units
  ) is some(pit) {
    cell_is_listed(ground, pit_of, pits[pit], pit_of.size)
  }
}

proof fn cell_is_listed(ground: Grid, pit_of: [PitId?], index: Int, count: Int) {
  require 0 <= index < count <= pit_of.size, has_height(ground, index), pit_of[index] is not none
  decreases count
  claim any cell in catchment_cells(ground, pit_of, count) {
    cell.pit == pit_of[index] and cell.height.units == height_of(ground, index)
  }

  if index < count - 1 { cell_is_listed(ground, pit_of, index, count - 1) }
}

// All the water that could stand on the bed up to a level.
spec fn most_under(bed: [BedCell], level: Length) -> Int {
  bed.sum(cell => max(level.units - cell.height.units, 0))
}

spec fn could_overflow(bed: [BedCell], level: Length) -> Bool {
  most_under(bed, level) > Int.max_value()
}

proof fn holds_at_most(
  parents: [Id?],
  bed: [BedCell],
  first: Int,
  second: Int,
  height: Int,
  level: Length,
) {
  require every cell in bed {
    not is_within(parents, cell.pit, first) or not is_within(parents, cell.pit, second)
  }

  decreases bed.size
  claim if height <= level.units {
    water_under(parents, bed, first, height) + water_under(parents, bed, second, height)
      <= most_under(bed, level)
  }

  if bed.size > 0 {
    holds_at_most(parents, bed[..bed.size - 1], first, second, height, level)
  }
}

proof fn cells_are_real(ground: Grid, pit_of: [PitId?], count: Int) {
  decreases count
  require count >= 0

  spec cells = catchment_cells(ground, pit_of, count)
  claim cells.size <= count
  claim every cell in cells {
    any index in 0..ground.values.size {
      has_height(ground, index) and height_of(ground, index) == cell.height.units
    }
  }

  if count > 0 { cells_are_real(ground, pit_of, count - 1) }
}

proof fn overflow_is_vast(
  ground: Grid,
  drainage: Drainage,
  builder: Builder,
  cells: [BedCell],
  next: Int,
  pass: Pass,
) {
  spec all = catchment_cells(ground, drainage.pit_of, drainage.pit_of.size)

  require has_catchments(ground, drainage.pits, drainage.pit_of),
    is_real(ground, drainage.pit_of, pass)
  require is_permutation(cells, all), builder.has_taken(cells, next, pass.height)

  claim not could_overflow(builder.bed, pass.height) or is_vast(ground)

  cells_are_real(ground, drainage.pit_of, drainage.pit_of.size)
  bed = builder.bed
  if bed.size > 0 {
    rise = pass.height.units - bed[0].height.units
    sum_bounds(bed, cell => max(pass.height.units - cell.height.units, 0), 0, rise)
    prove rise * bed.size <= rise * ground.values.size
    prove cells[..next].has(bed[0])
  }
}
