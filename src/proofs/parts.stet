// Each pit is within just one part, and the parts hold all the water that the layers do.
part of parts

pub proof fn largest_is_the_part(
  depressions: [Depression],
  layers: [Layer],
  inner: Int,
  outer: Int,
) {
  require are_layers(depressions, layers), 0 <= inner < depressions.size
  decreases depressions.size - inner

  spec largest = largest_around(depressions, layers, inner)
  claim is_within(parents_of(depressions), inner, largest)
  claim not is_merged(depressions, layers, inner) or is_part(depressions, layers, largest)
  claim if is_part(depressions, layers, outer)
      and is_within(parents_of(depressions), inner, outer) {
    largest == outer and is_merged(depressions, layers, inner)
  }

  if depressions[inner].parent is some(parent) {
    largest_is_the_part(depressions, layers, parent, outer)
  }
}

proof fn largest_are_parts(depressions: [Depression], layers: [Layer], largest: [Id]) {
  require are_layers(depressions, layers), largest.size == depressions.size
  require every id, part in largest { part == largest_around(depressions, layers, id) }
  claim assigns_parts(depressions, layers, largest)

  prove every pit in 0..depressions.size {
    depressions[pit].children is not none or is_part(depressions, layers, largest[pit])
  } by {
    largest_is_the_part(depressions, layers, pit, pit)
  }

  prove every pit in 0..depressions.size {
    every id in 0..depressions.size {
      not is_part(depressions, layers, id)
        or is_within(parents_of(depressions), pit, id) == (largest[pit] == id)
    }
  } by {
    largest_is_the_part(depressions, layers, pit, id)
  }
}

// The water in the parts among the first `count` depressions, if only those before `limit` existed.
spec fn held_by_parts(depressions: [Depression], layers: [Layer], limit: Int, count: Int) -> Int {
  if count <= 0 { return 0 }
  id = count - 1
  is_largest = is_merged(depressions, layers, id)
    and not (depressions[id].parent is some(parent)
      and parent < limit
      and is_merged(depressions, layers, parent))
  held_by_parts(depressions, layers, limit, id)
    + if is_largest { water_in(depressions, layers, id) } else { 0 }
}

proof fn parent_takes_over(depressions: [Depression], layers: [Layer], parent: Int, count: Int) {
  require are_layers(depressions, layers), 0 <= count <= parent < depressions.size
  decreases count
  claim held_by_parts(depressions, layers, parent, count)
      - held_by_parts(depressions, layers, parent + 1, count)
    == if is_merged(depressions, layers, parent)
        and depressions[parent].children is some((first, second)) {
          (if first < count { depressions[first].capacity.units } else { 0 })
            + (if second < count { depressions[second].capacity.units } else { 0 })
        } else {
          0
        }

  if count > 0 { parent_takes_over(depressions, layers, parent, count - 1) }
}

proof fn parts_hold_it_so_far(depressions: [Depression], layers: [Layer], count: Int) {
  require are_layers(depressions, layers), 0 <= count <= depressions.size
  decreases count
  claim held_by_parts(depressions, layers, count, count) == total_held(layers[..count])

  if count > 0 {
    parts_hold_it_so_far(depressions, layers, count - 1)
    parent_takes_over(depressions, layers, count - 1, count - 1)
  }
}

pub proof fn parts_hold_it_all(depressions: [Depression], layers: [Layer], volumes: [Int]) {
  require are_layers(depressions, layers), volumes.size == layers.size
  require every id, volume in volumes { volume == part_volume(depressions, layers, id) }
  claim volumes.sum() == total_held(layers)

  parts_hold_it_so_far(depressions, layers, layers.size)
}
