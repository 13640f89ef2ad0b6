// How much water the ground can hold, counted cell by cell. These are terms for claims.
import ./drainage { PitId }
import ./grid { Grid }
import ./hierarchy { BedCell, Depression, Id }
import ./nesting { is_within, parents_of }
import ./routes { has_height, height_of }

// Those of the grid's first `count` cells that drain to a pit.
pub spec fn catchment_cells(ground: Grid, pit_of: [PitId?], count: Int) -> [BedCell] {
  if count <= 0 { return [] }
  earlier = catchment_cells(ground, pit_of, count - 1)
  some(some(pit)) = pit_of.get(count - 1) else return earlier
  some(some(height)) = ground.values.get(count - 1) else return earlier
  earlier + [BedCell { height, pit }]
}

// The water that would stand on a depression's cells if it came up to `level`, in millionths.
pub spec fn water_under(parents: [Id?], cells: [BedCell], id: Int, level: Int) -> Int {
  claim result >= 0

  cells.sum(cell => if is_within(parents, cell.pit, id) {
    max(level - cell.height.units, 0)
  } else {
    0
  })
}

// How many cells that water would cover.
pub spec fn cells_under(parents: [Id?], cells: [BedCell], id: Int, level: Int) -> Int {
  claim result >= 0

  cells.count(cell => is_within(parents, cell.pit, id) and cell.height.units < level)
}

// A depression's capacity and cell count are those of the ground below its rim, and it has some.
pub spec fn is_measured(depressions: [Depression], cells: [BedCell], id: Int) -> Bool {
  depression = depressions.get(id) else return false
  depression.capacity.units == water_under(parents_of(depressions), cells, id, depression.rim.units)
    and depression.cell_count
      == cells_under(parents_of(depressions), cells, id, depression.rim.units)
    and depression.capacity > 0
}

// Whether a box as wide as the grid and as tall as its relief would hold more than can be counted.
pub spec fn is_vast(ground: Grid) -> Bool {
  opaque

  any high in 0..ground.values.size {
    any low in 0..ground.values.size {
      has_height(ground, high)
        and has_height(ground, low)
        and ground.values.size * (height_of(ground, high) - height_of(ground, low))
          > Int.max_value()
    }
  }
}

// `bed` is in order of height, and together with `dry` it's all the cells. No water can reach those
// in `dry`.
pub spec fn is_bed(
  depressions: [Depression],
  cells: [BedCell],
  bed: [BedCell],
  dry: [BedCell],
) -> Bool {
  is_permutation(bed + dry, cells)
    and is_rising(bed)
    and every cell in dry { is_above_rims(depressions, cell) }
}

pub spec fn is_rising(cells: [BedCell]) -> Bool {
  every j in 0..cells.size {
    every i in 0..j { cells[i].height <= cells[j].height }
  }
}

pub spec fn is_above_rims(depressions: [Depression], cell: BedCell) -> Bool {
  every id, depression in depressions {
    not is_within(parents_of(depressions), cell.pit, id) or cell.height >= depression.rim
  }
}

// Up to a rim, the bed's cells are the only ones that matter.
pub proof fn bed_holds_it_all(
  depressions: [Depression],
  cells: [BedCell],
  bed: [BedCell],
  dry: [BedCell],
  id: Int,
  level: Int,
) {
  require is_bed(depressions, cells, bed, dry), 0 <= id < depressions.size

  spec parents = parents_of(depressions)
  claim cells_under(parents, bed, id, level) <= cells_under(parents, cells, id, level)
  claim if level <= depressions[id].rim.units {
    water_under(parents, bed, id, level) == water_under(parents, cells, id, level)
      and cells_under(parents, bed, id, level) == cells_under(parents, cells, id, level)
  }

  prove water_under(parents, cells, id, level) == water_under(parents, bed + dry, id, level)
}

// Between two levels that no cell is at, each millionth of height adds one for each covered cell.
pub proof fn rises_evenly(parents: [Id?], cells: [BedCell], id: Int, low: Int, high: Int) {
  require low <= high
  require every cell in cells {
    not is_within(parents, cell.pit, id) or not low < cell.height.units < high
  }

  decreases cells.size
  claim water_under(parents, cells, id, high)
    == water_under(parents, cells, id, low)
      + (high - low) * cells_under(parents, cells, id, low + 1)

  if cells.size > 0 {
    rises_evenly(parents, cells[..cells.size - 1], id, low, high)
  }
}
