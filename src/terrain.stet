// The ground and its depressions. This is worked out once, and doesn't depend on any water.
import ./drainage { PitId, find_drainage }
import ./grid { Cell, Grid }
import ./hierarchy { BedCell, Depression, find_hierarchy }
import ./nesting { has_pits, is_hierarchy, is_pit_or_off_map }
import ./outlets { has_lowest_outlet }
import ./routes { Routes, ends_in_pits, pits_have_catchments }
import ./units { Length }
import ./volumes { catchment_cells, is_bed, is_measured, is_vast }

// Heights have to be this close to 0, so that slopes can be compared exactly.
const largest_height: Length = 1_000_000_000

pub type TerrainError = height_out_of_range(Cell) | too_large

TerrainError is Shown {
  fn text(self) -> Text {
    match self {
      :height_out_of_range(cell) => "the height at {cell} is beyond a billion"
      :too_large => "a depression holds more water than can be counted"
    }
  }
}

pub type Terrain {
  pub readonly ground: Grid,
  // A depression's id is its position here.
  pub readonly depressions: List<Depression>,
  // For each cell, the pit that it drains to, or none if it drains off the map or has no height.
  pub readonly pit_of: List<PitId?>,
  // Each catchment's count of cells. For a grid of each cell's place, see `Flood.catchments`.
  pub readonly catchments: Catchments,
  // How many cells have a height, and so get rain.
  internal readonly cell_count: Size,
  internal readonly bed: List<BedCell>,
  // For proofs: the cells that the bed leaves out, a cell of each pit, and each cell's route.
  internal readonly dry: ProofOnly<List<BedCell>>,
  internal readonly pits: ProofOnly<List<Size>>,
  routes: ProofOnly<Routes>,
}
  // Each cell's water runs downhill, and ends off the map or in the pit that `pit_of` names.
  claim ends_in_pits(@ground, @routes, @pits, @pit_of)
  claim @pits.size <= 1 << 32
  claim @pit_of.size == @ground.values.size
  claim every cell, pit in @pit_of {
    is_pit_or_off_map(@depressions, pit) and (pit is none or @ground.values[cell] is not none)
  }

  // Each cell that has a height is counted in its own catchment.
  claim @catchments.of_pits.size == @pits.size
    and @catchments.cell_count() == cells_with_height(@ground)
    and @cell_count == cells_with_height(@ground)
  claim every pit, size in @catchments.of_pits { size == @pit_of.count(each => each == pit) }

  // The depressions nest, and each spills over its lowest outlet.
  claim is_hierarchy(@depressions) and has_pits(@depressions, @pits.size)
  claim every id in 0..@depressions.size { has_lowest_outlet(@ground, @pit_of, @depressions, id) }

  // Each holds just what the ground below its rim can.
  claim every id in 0..@depressions.size {
    is_measured(@depressions, catchment_cells(@ground, @pit_of, @pit_of.size), id)
  }
  claim is_bed(@depressions, catchment_cells(@ground, @pit_of, @pit_of.size), @bed, @dry)

// The sizes of the catchments: how many cells drain to each pit, and how many straight off the map.
pub data Catchments { of_pits: List<Size>, off_map: Size }

pub spec fn Catchments.cell_count(self) -> Int { @of_pits.sum() + @off_map }

pub spec fn cells_with_height(ground: Grid) -> Int {
  ground.values.count(height => height is not none)
}

pub fn Terrain.new(take ground: Grid) -> Terrain fails TerrainError {
  claim if succeeds { result.ground == old ground }
  claim (fails :height_out_of_range(_)) == any value in ground.values {
    value is some(height) and not -1_000_000_000 <= height <= 1_000_000_000
  }

  claim if fails :too_large { is_vast(ground) }
  claim terminates

  for index, value in ground.values {
    if value is some(height) and not -largest_height <= height <= largest_height {
      fail :height_out_of_range(ground.cell_at(index))
    }
  }

  drainage = find_drainage(ground)
  proof pits_have_catchments(ground, drainage.routes, drainage.pits, drainage.pit_of)
  found = find_hierarchy(ground, drainage) catch _ { fail :too_large }
  prove if drainage.pits.last() is some(cell) { drainage.pit_of[cell] == drainage.pits.size - 1 }
  catchments = measure_catchments(ground, drainage.pit_of, drainage.pits.size)
  Terrain {
    cell_count: catchments.of_pits.sum() + catchments.off_map,
    catchments,
    ground,
    depressions: found.depressions,
    pit_of: drainage.pit_of,
    bed: found.bed,
    dry: found.dry,
    pits: proof_only(drainage.pits),
    routes: drainage.routes,
  }
}

fn measure_catchments(ground: Grid, pit_of: [PitId?], pit_count: Size) -> Catchments {
  proved require pit_of.size == ground.values.size
    and every cell, pit in pit_of { pit is none or ground.values[cell] is not none }
  claim result.cell_count() == cells_with_height(ground) and result.of_pits.size == pit_count
  claim every pit, size in result.of_pits { size == pit_of.count(each => each == pit) }

  var of_pits = List<Size>.filled(pit_count, 0), off_map: Size = 0
  for index, height in ground.values {
    if height is none { continue }
    if pit_of[index] is some(pit) { of_pits[pit] += 1 } else { off_map += 1 }
  }

  Catchments { of_pits, off_map }
}
