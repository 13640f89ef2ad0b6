// Turns the amount of water in each depression into pools, their levels and each cell's depth.
import ./grid { Grid }
import ./hierarchy { Depression, Id }
import ./storage { Layer, has_merged }
import ./terrain { Terrain }
import ./units { Length, Volume, volume_of }

pub data Pool {
  // The largest depression whose water has merged into this pool.
  depression: Id,
  // The height of its surface, rounded down to a millionth.
  level: Length,
  volume: Volume,
  // How many cells have water on them.
  cell_count: Size,
  // Whether it has reached its outlet.
  is_full: Bool,
}

pub data Survey {
  // In order of their depressions' ids. A dry depression has no pool.
  pools: List<Pool>,
  // A depth is missing where the height is.
  depths: Grid,
}

// A pool's water as it's being spread over its cells, from the lowest one up.
type Surface {
  level: Length,
  // How many cells are at or below the level.
  cell_count: Size = 0,
  // The water that hasn't been spread yet.
  left: Volume,
}

pub fn take_survey(terrain: Terrain, layers: [Layer]) -> Survey {
  pool_of = merged_into(terrain.depressions, layers)
  var surfaces = List.filled_by(layers.size, id => Surface {
    level: 0,
    left: volume_in(terrain.depressions[id], layers[id]),
  })

  for cell in terrain.bed { surfaces[pool_of[cell.pit]].try_to_reach(cell.height) }
  for edit surface in surfaces { surface.spread_evenly() }

  var depths = List<Length?>(), wet_counts = List<Size>.filled(layers.size, 0)
  for index, value in terrain.ground.values {
    if value is some(height) and terrain.pit_of[index] is some(pit) {
      depth = surfaces[pool_of[pit]].take_depth(height)
      if depth > 0 { wet_counts[pool_of[pit]] += 1 }
      depths.push(depth)
    } else {
      depths.push(value.map(_ => Length(0)))
    }
  }

  var pools = List<Pool>()
  for id, cell_count in wet_counts {
    if cell_count == 0 { continue }
    pools.push(Pool {
      depression: Id(id),
      level: surfaces[id].level,
      volume: volume_in(terrain.depressions[id], layers[id]),
      cell_count,
      is_full: layers[id].is_full,
    })
  }

  Survey {
    pools,
    depths: Grid { rows: terrain.ground.rows, columns: terrain.ground.columns, values: depths },
  }
}

// For each depression, the largest one that it has merged into, which may be itself.
fn merged_into(depressions: [Depression], layers: [Layer]) -> List<Id> {
  var largest = List.filled_by(depressions.size, id => Id(id))
  for id, depression in reverse depressions {
    if depression.parent is some(parent) and has_merged(depressions[parent], layers) {
      largest[id] = largest[parent]
    }
  }

  largest
}

// The water in a depression that has merged, whose children are therefore full.
fn volume_in(depression: Depression, layer: Layer) -> Volume {
  depression.capacity - layer.room + layer.held
}

// Rises to the next cell if there's enough water left. If there isn't, it can't reach a later one.
fn Surface.try_to_reach(edit self, height: Length) {
  if volume_of(height - @level, @cell_count) is some(needed) and needed <= @left {
    @left -= needed
    @level = height
    @cell_count += 1
  }
}

// Leaves less than a millionth for each cell.
fn Surface.spread_evenly(edit self) {
  if @cell_count == 0 { return }
  @level += Length.units(@left.units / @cell_count)
  @left = Volume.units(@left.units % @cell_count)
}

// The millionths that didn't divide evenly go one each to the pool's first cells, so that its
// depths add up to exactly its volume.
fn Surface.take_depth(edit self, height: Length) -> Length {
  if height > @level { return 0 }
  extra = min(@left.units, 1)
  @left -= Volume.units(extra)
  @level - height + Length.units(extra)
}
