// Arranges the pits into nested depressions, by raising the water in all of them together and
// noting what meets at each pass.
import ./drainage { Drainage, PitId, height_at }
import ./grid { Cell, Grid }
import ./passes { Pass, find_passes }
import ./redirects { Redirects }
import ./units { Length, Volume, volume_of }

// A depression's position in the list of them. The pits come first, with their own numbers, and a
// parent comes after its children.
pub type Id = u32

pub data Depression {
  // The two depressions that merge to make this one. A pit's own depression has none.
  children: (Id, Id)?,
  // It's none if this one never merges, because its overflow can't back up into it.
  parent: Id?,
  lowest_cell: Cell,
  // The cell that it overflows across, and that cell's height.
  outlet: Cell,
  rim: Length,
  // The pit that its overflow runs to, or none if that runs off the map.
  spills_into: PitId?,
  // How many cells it covers and how much it holds when it's full, including its children.
  cell_count: Size,
  capacity: Volume,
}

// A cell that's under water when every depression is full.
pub data BedCell { height: Length, pit: PitId }

// `bed` is sorted from lowest to highest.
pub data Hierarchy { depressions: List<Depression>, bed: List<BedCell> }

// A depression holds more than a Volume can count.
pub data TooLarge {}

// While a depression is still rising, its `rim` is the level so far, and it has no outlet yet.
type Builder {
  ground: read Grid,
  depressions: List<Depression>,
  // Leads from a pit to the rising depression that it's part of, or off the map if it's done.
  rising: Redirects,
}

pub fn find_hierarchy(ground: Grid, drainage: Drainage) -> Hierarchy fails TooLarge {
  passes = find_passes(ground, drainage)
  cells = cells_by_height(ground, drainage)
  var builder = Builder.new(ground, drainage.pits), bed = List<BedCell>(), next = 0
  for tied in passes.chunks_by(pass => pass.height) {
    while cells.get(next) is some(cell) and cell.height < tied[0].height {
      if builder.submerge(cell) { bed.push(cell) }
      next += 1
    }

    // Merging goes first. Otherwise one of two depressions that share a rim could be given an
    // outlet of the same height that leads away, and they would never become one pool.
    for pass in tied { builder.merge_across(pass) }
    for pass in tied { builder.drain_across(pass) }
  }

  Hierarchy { depressions: builder.depressions, bed }
}

fn cells_by_height(ground: Grid, drainage: Drainage) -> List<BedCell> {
  var cells = List<BedCell>()
  for index, drains_to in drainage.pit_of {
    if drains_to is some(pit) {
      cells.push(BedCell { height: height_at(ground, index), pit })
    }
  }

  cells.sort_by_int(cell => cell.height.units)
  cells
}

fn Builder.new(ground: Grid, pits: [Size]) -> Builder {
  depressions = pits.map(index => Depression {
    children: none,
    parent: none,
    lowest_cell: ground.cell_at(index),
    outlet: ground.cell_at(index),
    rim: height_at(ground, index),
    spills_into: none,
    cell_count: 0,
    capacity: 0,
  })

  // Each merge makes one depression out of two, so there are fewer merges than pits.
  Builder { ground, depressions, rising: Redirects.new(2 * pits.size) }
}

// Adds a cell to the depression around it. Returns false if that has already found its rim.
fn Builder.submerge(edit self, cell: BedCell) -> Bool {
  id = @rising.follow(cell.pit) else return false
  @depressions[id].rise_to(cell.height)
  @depressions[id].cell_count += 1
  true
}

// If the pass is between two rising depressions, it's the outlet of both, and they get a parent.
fn Builder.merge_across(edit self, pass: Pass) {
  first = @rising.follow(pass.sides.0) else return
  second = @rising.follow(pass.sides.1) else return
  if first == second { return }

  @set_outlet(first, pass, pass.sides.1)
  @set_outlet(second, pass, pass.sides.0)
  parent = Id(@depressions.size)
  @depressions.push(@parent_of(min(first, second), max(first, second)))
  for child in [first, second] {
    @depressions[child].parent = parent
    @rising.redirect(child, parent)
  }
}

// If just one side of the pass is still rising, that side spills over it and rises no further.
fn Builder.drain_across(edit self, pass: Pass) {
  (id, target) = match (@rising.follow(pass.sides.0), @rising.follow(pass.sides.1)) {
    (some(first), none) => (first, pass.sides.1)
    (none, some(second)) => (second, pass.sides.0)
    else => return
  }

  @set_outlet(id, pass, target)
  @rising.redirect(id, none)
}

fn Builder.set_outlet(edit self, id: Id, pass: Pass, target: PitId?) {
  edit depression = @depressions[id]
  depression.rise_to(pass.height)
  depression.outlet = @ground.cell_at(pass.saddle)
  depression.spills_into = target
}

fn Builder.parent_of(self, first_id: Id, second_id: Id) -> Depression {
  first = @depressions[first_id]
  second = @depressions[second_id]
  is_second_lower = @depth_rank(second.lowest_cell) < @depth_rank(first.lowest_cell)
  Depression {
    ..first,
    children: (first_id, second_id),
    lowest_cell: if is_second_lower { second.lowest_cell } else { first.lowest_cell },
    cell_count: first.cell_count + second.cell_count,
    capacity: first.capacity.checked_add(second.capacity) else fail TooLarge {},
  }
}

fn Builder.depth_rank(self, cell: Cell) -> (Length, Int, Int) {
  (@ground.get(cell) else panic("a pit has a height"), cell.row, cell.column)
}

fn Depression.rise_to(edit self, level: Length) {
  layer = volume_of(level - @rim, @cell_count) else fail TooLarge {}
  @capacity = @capacity.checked_add(layer) else fail TooLarge {}
  @rim = level
}
