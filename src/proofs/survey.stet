// How a surface rises over its cells until it holds all its water.
part of survey

proof fn bed_is_in_pits(terrain: Terrain) {
  claim every cell in terrain.bed { cell.pit < terrain.pits.size }

  prove every count in 0..=terrain.pit_of.size {
    every cell in catchment_cells(terrain.ground, terrain.pit_of, count) {
      cell.pit < terrain.pits.size
    }
  }
}

// A surface has covered those of the bed's first `done` cells that its water can reach.
spec fn has_reached(
  parents: [Id?],
  bed: [BedCell],
  done: Int,
  id: Int,
  water: Int,
  surface: Surface,
) -> Bool {
  opaque

  claim if done == 0 and surface.cell_count == 0 and surface.left.units == water >= 0 { result }

  if not 0 <= done <= bed.size { return false }
  level = surface.level.units
  surface.left >= 0
    and water == water_under(parents, bed[..done], id, level) + surface.left.units
    and surface.cell_count == cells_under(parents, bed[..done], id, level + 1)
    and every at, cell in bed {
      if at >= done {
        surface.cell_count == 0 or cell.height >= surface.level
      } else {
        not is_within(parents, cell.pit, id)
          or cell.height <= surface.level
          or (cell.height.units - level) * surface.cell_count > surface.left.units
      }
    }
}

proof fn reaches_one_more(
  parents: [Id?],
  bed: [BedCell],
  done: Int,
  id: Int,
  water: Int,
  before: Surface,
  after: Surface,
) {
  require is_rising(bed), 0 <= done < bed.size, has_reached(parents, bed, done, id, water, before)

  spec height = bed[done].height
  spec needed = (height.units - before.level.units) * before.cell_count

  require if is_within(parents, bed[done].pit, id) and needed <= before.left.units and needed >= 0 {
    after.level == height
      and after.cell_count == before.cell_count + 1
      and after.left.units == before.left.units - needed
  } else {
    needed < 0 and is_within(parents, bed[done].pit, id) or after == before
  }

  claim has_reached(parents, bed, done + 1, id, water, after)

  unfold has_reached(parents, bed, done, id, water, before)
  unfold has_reached(parents, bed, done + 1, id, water, after)
  if is_within(parents, bed[done].pit, id) and needed <= before.left.units {
    if before.cell_count > 0 {
      rises_evenly(parents, bed[..done], id, before.level.units, height.units)
    }
  }
}

// A surface holds all its water, bar less than a millionth for each cell, and isn't above the rim.
spec fn is_settled(terrain: Terrain, id: Int, water: Int, surface: Surface) -> Bool {
  opaque

  depression = terrain.depressions.get(id) else return false
  parents = parents_of(terrain.depressions)
  cells = catchment_cells(terrain.ground, terrain.pit_of, terrain.pit_of.size)
  water == water_under(parents, cells, id, surface.level.units) + surface.left.units
    and 0 <= surface.left.units < cells_under(parents, cells, id, surface.level.units + 1)
    and surface.level <= depression.rim
    and (surface.level == depression.rim) == (water == depression.capacity.units)
    and (surface.level < depression.rim or surface.left == 0)
}

proof fn higher_holds_more(parents: [Id?], cells: [BedCell], id: Int, low: Int, high: Int) {
  decreases cells.size
  claim if low < high {
    water_under(parents, cells, id, high)
      >= water_under(parents, cells, id, low) + cells_under(parents, cells, id, low + 1)
  }

  claim water_under(parents, cells, id, low) == 0 or cells_under(parents, cells, id, low + 1) > 0

  if cells.size > 0 {
    higher_holds_more(parents, cells[..cells.size - 1], id, low, high)
  }
}

proof fn spreading_settles(terrain: Terrain, id: Int, water: Int, before: Surface, after: Surface) {
  spec depressions = terrain.depressions
  spec parents = parents_of(depressions)
  spec bed = terrain.bed

  require 0 <= id < depressions.size, water <= depressions[id].capacity.units
  require has_reached(parents, bed, bed.size, id, water, before)
  require before.cell_count == 0
    or (after.level.units == before.level.units + before.left.units / before.cell_count
      and after.left.units == before.left.units % before.cell_count)

  claim is_settled(terrain, id, water, after)

  prove bed[..bed.size] == bed
  cells = catchment_cells(terrain.ground, terrain.pit_of, terrain.pit_of.size)
  (level, rim) = (after.level.units, depressions[id].rim.units)
  prove is_measured(depressions, cells, id)
  bed_holds_it_all(depressions, cells, bed, terrain.dry, id, rim)
  prove any cell in bed { is_within(parents, cell.pit, id) }
  prove before.cell_count > 0
  prove every cell in bed {
    not is_within(parents, cell.pit, id) or cell.height <= before.level or cell.height > after.level
  }

  rises_evenly(parents, bed, id, before.level.units, level)
  prove cells_under(parents, bed, id, level + 1) == before.cell_count
  prove water == water_under(parents, bed, id, level) + after.left.units
  higher_holds_more(parents, bed, id, rim, level)
  higher_holds_more(parents, bed, id, level, rim)
  bed_holds_it_all(depressions, cells, bed, terrain.dry, id, level)
  bed_holds_it_all(depressions, cells, bed, terrain.dry, id, level + 1)
}
