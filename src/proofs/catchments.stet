// Why the catchments name the pools as the survey does.
part of catchments

pub spec fn shows_places(terrain: Terrain, places: Places, values: [Length?]) -> Bool {
  values.size == terrain.pit_of.size and every cell, value in values {
    if terrain.pit_of[cell] is some(pit) {
      places.place_of.get(pit) is some(id) and value == Length(id)
    } else {
      value == terrain.ground.values[cell].map(_ => Length(-1))
    }
  }
}

pub proof fn places_are_the_pools(
  terrain: Terrain,
  layers: [Layer],
  places: Places,
  pools: [Pool],
  values: [Length?],
) {
  spec depressions = terrain.depressions

  require are_places(terrain, layers, places), shows_places(terrain, places, values)
  require are_pools_of(depressions, layers, pools),
    are_led_by(depressions, layers, places.leaders, pools)

  claim are_catchments(terrain, pools, values)

  prove every cell, value in values { is_place_of(terrain, pools, cell, value) } by {
    if terrain.pit_of[cell] is some(pit) {
      part = places.part_of[pit]
      prove is_part(depressions, layers, part) and drains_into(terrain, cell, part)
    }
  }
}
