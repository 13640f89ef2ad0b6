// Each pit is within just one part, and the parts hold all the water that the layers do.
part of parts

pub proof fn largest_is_the_pool(
  depressions: [Depression],
  layers: [Layer],
  inner: Int,
  outer: Int,
) {
  require are_layers(depressions, layers), 0 <= inner < depressions.size
  decreases depressions.size - inner

  spec largest = largest_around(depressions, layers, inner)
  claim is_within(parents_of(depressions), inner, largest)
  claim not is_one_pool(depressions, layers, inner) or is_pool(depressions, layers, largest)
  claim if is_pool(depressions, layers, outer)
      and is_within(parents_of(depressions), inner, outer) {
    largest == outer and is_one_pool(depressions, layers, inner)
  }

  if depressions[inner].parent is some(parent) {
    largest_is_the_pool(depressions, layers, parent, outer)
  }
}

proof fn largest_are_pools(depressions: [Depression], layers: [Layer], largest: [Id]) {
  require are_layers(depressions, layers), largest.size == depressions.size
  require every id, pool in largest { pool == largest_around(depressions, layers, id) }
  claim assigns_pools(depressions, layers, largest)

  prove every pit in 0..depressions.size {
    depressions[pit].children is not none or is_pool(depressions, layers, largest[pit])
  } by {
    largest_is_the_pool(depressions, layers, pit, pit)
  }

  prove every pit in 0..depressions.size {
    every id in 0..depressions.size {
      not is_pool(depressions, layers, id)
        or is_within(parents_of(depressions), pit, id) == (largest[pit] == id)
    }
  } by {
    largest_is_the_pool(depressions, layers, pit, id)
  }
}

// The water in the first `count` depressions' pools, if only those before `limit` existed.
spec fn pooled(depressions: [Depression], layers: [Layer], limit: Int, count: Int) -> Int {
  if count <= 0 { return 0 }
  id = count - 1
  is_largest = is_one_pool(depressions, layers, id)
    and not (depressions[id].parent is some(parent)
      and parent < limit
      and is_one_pool(depressions, layers, parent))
  pooled(depressions, layers, limit, id)
    + if is_largest { water_in(depressions, layers, id) } else { 0 }
}

proof fn parent_takes_over(depressions: [Depression], layers: [Layer], parent: Int, count: Int) {
  require are_layers(depressions, layers), 0 <= count <= parent < depressions.size
  decreases count
  claim pooled(depressions, layers, parent, count) - pooled(depressions, layers, parent + 1, count)
    == if is_one_pool(depressions, layers, parent)
        and depressions[parent].children is some((first, second)) {
          (if first < count { depressions[first].capacity.units } else { 0 })
            + (if second < count { depressions[second].capacity.units } else { 0 })
        } else {
          0
        }

  if count > 0 { parent_takes_over(depressions, layers, parent, count - 1) }
}

proof fn pooled_is_held(depressions: [Depression], layers: [Layer], count: Int) {
  require are_layers(depressions, layers), 0 <= count <= depressions.size
  decreases count
  claim pooled(depressions, layers, count, count) == total_held(layers[..count])

  if count > 0 {
    pooled_is_held(depressions, layers, count - 1)
    parent_takes_over(depressions, layers, count - 1, count - 1)
  }
}

pub proof fn pools_hold_it_all(depressions: [Depression], layers: [Layer], volumes: [Int]) {
  require are_layers(depressions, layers), volumes.size == layers.size
  require every id, volume in volumes { volume == pool_volume(depressions, layers, id) }
  claim volumes.sum() == total_held(layers)

  pooled_is_held(depressions, layers, layers.size)
}
