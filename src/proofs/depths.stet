// Why the depths add up to what each part holds.
part of survey

// A surface has given `water` to the cells that have their depths so far.
spec fn has_given(
  terrain: Terrain,
  depths: [Length?],
  id: Int,
  water: Int,
  settled: Surface,
  surface: Surface,
) -> Bool {
  opaque

  claim if result {
    surface.level == settled.level and 0 <= surface.left <= settled.left
  }

  parents = parents_of(terrain.depressions)
  cells = catchment_cells(terrain.ground, terrain.pit_of, depths.size)
  extra = min(settled.left.units, cells_under(parents, cells, id, settled.level.units + 1))
  surface.level == settled.level
    and settled.left >= 0
    and surface.left.units == settled.left.units - extra
    and water == water_under(parents, cells, id, settled.level.units) + extra
    and water == depth_in(terrain, depths, id)
}

proof fn gives_one_more(
  terrain: Terrain,
  depths: [Length?],
  depth: Length?,
  id: Int,
  was: Int,
  water: Int,
  settled: Surface,
  before: Surface,
  after: Surface,
) {
  require has_given(terrain, depths, id, was, settled, before), depths.size < terrain.pit_of.size

  spec below = settled.level.units - height_of(terrain.ground, depths.size)
  spec extra = if below >= 0 { min(before.left.units, 1) } else { 0 }

  require if drains_into(terrain, depths.size, id) {
    depth?.units == max(below, 0) + extra
      and water == was + max(below, 0) + extra
      and after.level == before.level
      and after.left.units == before.left.units - extra
  } else {
    water == was and after == before
  }

  claim has_given(terrain, depths + [depth], id, water, settled, after)
}

proof fn gives_it_all(
  terrain: Terrain,
  depths: [Length?],
  id: Int,
  volume: Int,
  water: Int,
  settled: Surface,
  surface: Surface,
) {
  require is_settled(terrain, id, volume, settled),
    has_given(terrain, depths, id, water, settled, surface)
  require depths.size == terrain.pit_of.size
  claim water == volume
}

// A cell's depth comes from the surface of the part that it drains to, and is part of what that
// gave.
spec fn is_from_surface(
  terrain: Terrain,
  part_of: [Id],
  settled: [Surface],
  given: [Int],
  cell: Int,
  depth: Length?,
) -> Bool {
  value = terrain.ground.values.get(cell) else return false
  height = value else return depth is none
  some(some(pit)) = terrain.pit_of.get(cell) else return depth == Length(0)
  id = part_of.get(pit) else return false
  surface = settled.get(id) else return false
  below = surface.level.units - height.units
  (depth?.units == max(below, 0) or (depth?.units == below + 1 and below >= 0 and surface.left > 0))
    and (depth == Length(0) or (given.get(id) else 0) > 0)
}

// A depression's water is level with its surface, and its depths add up to what it holds.
spec fn has_level_water(
  terrain: Terrain,
  layers: [Layer],
  surfaces: [Surface],
  depths: [Length?],
  id: Int,
) -> Bool {
  0 <= id < layers.size
    and id < surfaces.size
    and is_level_in(terrain, depths, id, surfaces[id].level, layers[id].is_full)
    and depth_in(terrain, depths, id) == water_in(terrain.depressions, layers, id)
}

proof fn water_is_level(
  terrain: Terrain,
  layers: [Layer],
  part_of: [Id],
  settled: [Surface],
  given: [Int],
  depths: [Length?],
  surface: Surface,
  id: Int,
) {
  spec water = water_in(terrain.depressions, layers, id)

  require are_layers(terrain.depressions, layers),
    assigns_parts(terrain.depressions, layers, part_of)
  require is_part(terrain.depressions, layers, id), settled.size == layers.size, water > 0
  require is_settled(terrain, id, water, settled[id])
  require has_given(terrain, depths, id, water, settled[id], surface)
  require every cell, depth in depths {
    is_from_surface(terrain, part_of, settled, given, cell, depth)
  }

  claim is_level_in(terrain, depths, id, surface.level, layers[id].is_full)
  claim depth_in(terrain, depths, id) == water
}
