// Arranges the pits into nested depressions, by raising the water in all of them together and
// noting what meets at each pass.
part proofs/capacity, proofs/hierarchy

import ./drainage { Drainage, PitId, height_at }
import ./grid { Cell, Grid }
import ./nesting {
  has_pits, is_hierarchy, is_inside, is_nested, is_within, parents_of, spills_rightly,
}
import ./outlets { has_lowest_outlet, leads_out }
import ./passes { Pass, are_the_passes, find_passes, is_real }
import ./redirects { Redirects, lead }
import ./routes { has_catchments, has_height, height_of, touches }
import ./units { Length, Volume, volume_of }
import ./volumes {
  bed_holds_it_all, catchment_cells, cells_under, is_above_rims, is_bed, is_measured, is_rising,
  is_vast, rises_evenly, water_under,
}

// A depression's position in the list of them. The pits come first, with their own numbers, and a
// parent comes after its children.
pub type Id = u32

pub data Depression {
  // The two depressions that merge to make this one. A pit's own depression has none.
  children: (Id, Id)?,
  // It's none if this one never merges, because its overflow can't back up into it.
  parent: Id?,
  lowest_cell: Cell,
  // The cell that it overflows across, and that cell's height.
  outlet: Cell,
  rim: Length,
  // The pit that its overflow runs to, or none if that runs off the map.
  spills_into: PitId?,
  // How many cells it covers and how much it holds when it's full, including its children.
  cell_count: Size,
  capacity: Volume,
}

// A cell that's under water when every depression is full.
pub data BedCell { height: Length, pit: PitId }

// `bed` is sorted from lowest to highest. The other cells that drain to a pit are `dry`.
pub data Hierarchy {
  depressions: List<Depression>,
  bed: List<BedCell>,
  dry: ProofOnly<List<BedCell>>,
}

// A depression holds more than a Volume can count.
pub data TooLarge {}

// While a depression is still rising, its `rim` is the level so far, and it has no outlet yet.
type Builder {
  ground: read Grid,
  depressions: List<Depression>,
  // Leads from a pit to the rising depression that it's part of, or off the map if it's done.
  rising: Redirects,
  bed: List<BedCell> = [],
  dry: ProofOnly<List<BedCell>> = proof_only([]),
  passes: ProofOnly<List<Pass>>,
  pit_count: ProofOnly<Size>,
}

pub fn find_hierarchy(ground: Grid, drainage: Drainage) -> Hierarchy fails TooLarge {
  proved require has_catchments(ground, drainage.pits, drainage.pit_of)
  claim if succeeds {
    is_hierarchy(result.depressions) and has_pits(result.depressions, drainage.pits.size)
  }

  claim if succeeds {
    every id in 0..result.depressions.size {
      has_lowest_outlet(ground, drainage.pit_of, result.depressions, id)
    }
  }

  spec all = catchment_cells(ground, drainage.pit_of, drainage.pit_of.size)
  claim if succeeds { is_bed(result.depressions, all, result.bed, result.dry) }
  claim if succeeds {
    every id in 0..result.depressions.size { is_measured(result.depressions, all, id) }
  }

  claim if fails { is_vast(ground) }
  claim terminates

  passes = find_passes(ground, drainage)
  cells = cells_by_height(ground, drainage)
  ties = passes.chunks_by(pass => pass.height)
  proof ties_are_in_order(passes)
  var builder = Builder.new(ground, drainage.pits, passes), next = 0
  for done, tied in ties {
    invariant builder.is_ready_for(ties, done)
      and builder.has_taken(cells, next, level_of(ties, done))

    while cells.get(next) is some(cell) and cell.height < tied[0].height {
      invariant builder.is_ready_for(ties, done) and builder.has_taken(cells, next, tied[0].height)

      proof overflow_is_vast(ground, drainage, builder, cells, next, tied[0])
      builder.submerge(cell, tied[0].height)
      next += 1
    }

    proof overflow_is_vast(ground, drainage, builder, cells, next, tied[0])
    builder.cross(tied)
    proof ready_for_the_next(builder, ties, done)
    proof counted_higher(builder, tied[0].height, level_of(ties, done + 1))
  }

  proof all_find_outlets(ground, drainage, builder, level_of(ties, ties.size))
  proof all_are_measured(ground, drainage, builder, cells, next, level_of(ties, ties.size))
  Hierarchy {
    depressions: builder.depressions,
    dry: proof_only(builder.dry + cells[next..]),
    bed: builder.bed,
  }
}

fn cells_by_height(ground: Grid, drainage: Drainage) -> List<BedCell> {
  proved require has_catchments(ground, drainage.pits, drainage.pit_of)
  claim is_permutation(result, catchment_cells(ground, drainage.pit_of, drainage.pit_of.size))
  claim is_rising(result) and every cell in result { cell.pit < drainage.pits.size }

  var cells = List<BedCell>()
  for index, drains_to in drainage.pit_of {
    if drains_to is some(pit) {
      cells.push(BedCell { height: height_at(ground, index), pit })
    }
  }

  cells.sort_by_int(cell => cell.height.units)
  cells
}

fn Builder.new(ground: Grid, pits: [Size], _passes: [Pass]) -> Builder {
  claim result.passes == _passes
    and result.pit_count == pits.size
    and result.depressions.size == pits.size
  claim every depression in result.depressions {
    depression.parent is none
      and depression.children is none
      and depression.capacity == 0
      and depression.cell_count == 0
  }

  claim result.bed.is_empty() and result.dry.is_empty()

  claim result.rising.leads().size == 2 * pits.size
    and every id, end in result.rising.leads() { end == id }

  depressions = pits.map(index => Depression {
    children: none,
    parent: none,
    lowest_cell: ground.cell_at(index),
    outlet: ground.cell_at(index),
    rim: height_at(ground, index),
    spills_into: none,
    cell_count: 0,
    capacity: 0,
  })

  // Each merge makes one depression out of two, so there are fewer merges than pits.
  Builder {
    ground,
    depressions,
    rising: Redirects.new(2 * pits.size),
    passes: proof_only(_passes),
    pit_count: proof_only(pits.size),
  }
}

// Adds a cell to the depression around it, unless that has already found its rim.
fn Builder.submerge(edit self, cell: BedCell, _level: Length) {
  proved require @is_counted_to(_level)
    and @is_under(cell.height)
    and cell.height < _level
    and cell.pit < @pit_count
  proved require @has_risen_to(_level) and drained_below(@depressions, @rising.leads(), _level)
  claim if succeeds {
    @has_risen_to(_level) and drained_below(@depressions, @rising.leads(), _level)
  }

  claim if fails { could_overflow(old @bed, _level) }
  claim if succeeds { @is_counted_to(_level) and @is_under(cell.height) }
  claim if succeeds {
    (@bed == old @bed + [cell] and @dry == old @dry)
      or (@bed == old @bed and @dry == old @dry + [cell])
  }

  id = @rising.follow(cell.pit) else {
    @dry = proof_only(@dry + [cell])
    return
  }

  proof raising_adds_a_layer(self, id, cell.height, _level)
  @depressions[id].rise_to(cell.height)
  @depressions[id].cell_count += 1
  @bed.push(cell)
  prove parents_of(@depressions) == parents_of(old @depressions)
  prove every each in 0..@depressions.size {
    @rising.leads()[each] == each or spills_rightly(@depressions, each)
  }
}

// Raises the water over some passes that are all the same height.
fn Builder.cross(edit self, tied: [Pass]) {
  proved require tied.size > 0
  spec level = tied[0].height
  proved require every pass in tied { pass.height == level and @passes.has(pass) }
  proved require @has_risen_to(level) and drained_below(@depressions, @rising.leads(), level)
  proved require @is_counted_to(level)
  claim if succeeds { @is_counted_to(level) } else { could_overflow(@bed, level) }
  claim if succeeds {
    @has_risen_to(level) and every pass in tied { is_closed(@rising.leads(), pass) }
  }

  // Merging goes first. Otherwise one of two depressions that share a rim could be given an
  // outlet of the same height that leads away, and they would never become one pool.
  for done, pass in tied {
    invariant @has_risen_to(level) and drained_below(@depressions, @rising.leads(), level)
    invariant @is_counted_to(level)
    invariant every earlier in 0..done { is_quiet(@rising.leads(), tied[earlier]) }

    @merge_across(pass)
  }

  for done, pass in tied {
    invariant every each in tied { is_merged_across(@depressions, @rising.leads(), each) }
    invariant every earlier in 0..done { is_closed(@rising.leads(), tied[earlier]) }

    @drain_across(pass)
  }
}

// If the pass is between two rising depressions, it's the outlet of both, and they get a parent.
fn Builder.merge_across(edit self, pass: Pass) {
  proved require @has_risen_to(pass.height) and @is_counted_to(pass.height) and @passes.has(pass)
  proved require drained_below(@depressions, @rising.leads(), pass.height)
  claim if succeeds { @has_risen_to(pass.height) and @is_counted_to(pass.height) }
  claim if succeeds { drained_below(@depressions, @rising.leads(), pass.height) }
  claim if fails { could_overflow(@bed, pass.height) }
  claim if succeeds {
    every each in @passes {
      if each == pass or is_quiet((old @rising).leads(), each) { is_quiet(@rising.leads(), each) }
    }
  }

  first = @rising.follow(pass.sides.0) else return
  second = @rising.follow(pass.sides.1) else return
  if first == second { return }

  spec (before, leads) = (parents_of(@depressions), @rising.leads())
  proof first_pass_is_lowest(before, leads, @passes, pass, first, pass.sides.1)
  proof first_pass_is_lowest(before, leads, @passes, pass, second, pass.sides.0)
  proof raising_adds_a_layer(self, first, pass.height, pass.height)
  proof raising_adds_a_layer(self, second, pass.height, pass.height)
  proof holds_at_most(before, @bed, first, second, pass.height.units, pass.height)
  @set_outlet(first, pass, pass.sides.1)
  @set_outlet(second, pass, pass.sides.0)
  parent = Id(@depressions.size)
  @depressions.push(@parent_of(min(first, second), max(first, second)))
  @depressions[first].parent = parent
  @depressions[second].parent = parent
  @rising.redirect(first, parent)
  @rising.redirect(second, parent)

  spec after = parents_of(@depressions)
  prove is_merger(before, after, first, second)
  prove every id, end in leads {
    @rising.leads()[id] == if end == first or end == second { some(parent) } else { end }
  }

  prove is_nested(@depressions)
  prove is_tracked(after, @rising.leads())
  prove every id in 0..before.size {
    @rising.leads()[id] == id or spills_rightly(@depressions, id)
  }

  prove every id, depression in @depressions {
    is_counted(after, @bed, id, depression, @rising.leads()[id] == id, pass.height)
  } by {
    merger_adds_up(before, after, first, second, @bed, id, depression.rim.units)
    merger_adds_up(before, after, first, second, @bed, id, pass.height.units)
  }
}

// If just one side of the pass is still rising, that side spills over it and rises no further.
fn Builder.drain_across(edit self, pass: Pass) {
  proved require @has_risen_to(pass.height) and @is_counted_to(pass.height) and @passes.has(pass)
  proved require is_merged_across(@depressions, @rising.leads(), pass)
  claim if fails { could_overflow(@bed, pass.height) }
  claim if succeeds {
    @has_risen_to(pass.height) and @is_counted_to(pass.height) and is_closed(@rising.leads(), pass)
  }

  claim if succeeds {
    every each in @passes {
      (not is_closed((old @rising).leads(), each) or is_closed(@rising.leads(), each))
        and (not is_merged_across(old @depressions, (old @rising).leads(), each)
          or is_merged_across(@depressions, @rising.leads(), each))
    }
  }

  (id, target) = match (@rising.follow(pass.sides.0), @rising.follow(pass.sides.1)) {
    (some(first), none) => (first, pass.sides.1)
    (none, some(second)) => (second, pass.sides.0)
    else => return
  }

  proof first_pass_is_lowest(parents_of(@depressions), @rising.leads(), @passes, pass, id, target)
  proof raising_adds_a_layer(self, id, pass.height, pass.height)
  @set_outlet(id, pass, target)
  @rising.redirect(id, none)
  prove parents_of(@depressions) == parents_of(old @depressions)
  prove every each in 0..@depressions.size {
    @rising.leads()[each] == each or spills_rightly(@depressions, each)
  }
}

fn Builder.set_outlet(edit self, id: Id, pass: Pass, target: PitId?) {
  edit depression = @depressions[id]
  depression.rise_to(pass.height)
  depression.outlet = @ground.cell_at(pass.saddle)
  depression.spills_into = target
}

fn Builder.parent_of(self, first_id: Id, second_id: Id) -> Depression {
  first = @depressions[first_id]
  second = @depressions[second_id]
  is_second_lower = depth_rank(@ground, second) < depth_rank(@ground, first)
  Depression {
    ..first,
    children: (first_id, second_id),
    lowest_cell: if is_second_lower { second.lowest_cell } else { first.lowest_cell },
    cell_count: first.cell_count + second.cell_count,
    capacity: first.capacity.checked_add(second.capacity) else fail TooLarge {},
  }
}

// Orders depressions by their lowest ground, with ties going by reading order.
pub fn depth_rank(ground: Grid, depression: Depression) -> (Length, Int, Int) {
  cell = depression.lowest_cell
  (ground.get(cell) else panic("a pit has a height"), cell.row, cell.column)
}

fn Depression.rise_to(edit self, level: Length) {
  layer = volume_of(level - @rim, @cell_count) else fail TooLarge {}
  @capacity = @capacity.checked_add(layer) else fail TooLarge {}
  @rim = level
}
