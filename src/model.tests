// A slow model that moves water one drop at a time, written from the rules in README.md. It has no
// hierarchy and shares no code with the library. Heights and depths are counted in drops.

// Two neighboring cells: the one that water has to rise over, and the one beside it. Lower ranks
// are preferred.
data Crossing { height: Int, leads_away: Bool, over: Int, beside: Int }

Crossing is Ordered

pub type Model {
  columns: Size,
  heights: List<Int?>,
  // How high water could ever stand on each cell.
  pub readonly brims: List<Int?> = [],
  // A label for the lake that each cell drains to, or none if it drains off the map.
  lake_of: List<Int?> = [],
  pub readonly depths: List<Int>,
  pub readonly ran_off: Int = 0,
  // How many drops a cell's soil can take, and how many each has taken.
  soak: Int,
  pub readonly soaked: List<Int>,
  // The drops that have been added on each cell, and didn't soak in.
  added: List<Int>,
  spills: List<Spill> = [],
}

// Some drops that left the lake around one cell for the cell beyond its outlet.
data Spill { from: Int, beyond: Int, count: Int }

// A lake that has water, along with any that it shares a rim with. `bottom` is its lowest cell.
pub data ModelPool { bottom: Int, level: Int, volume: Int, wet_count: Int, is_full: Bool }

// A full lake that spills out of its pool. The pool, the place that it spills into and the lake
// itself each go by their lowest cell.
pub data ModelOverflow {
  from: Int?,
  to: Int?,
  lake: Int,
  outlet: Int,
  // The number of cells from which one more drop would spill from it.
  cell_count: Int,
  // All that it has spilled.
  volume: Int,
}

pub fn Model.new(columns: Size, heights: [Int?], soak: Int) -> Model {
  nothing = List<Int>.filled(heights.size, 0)
  var model = Model { columns, heights, depths: nothing, soak, soaked: nothing, added: nothing }
  model.brims = model.find_brims()
  steps = model.steps_to_a_way_down()
  model.lake_of = List.filled_by(heights.size, cell => model.resting_place(steps, cell))

  // Resting places that touch are the same pit.
  for cell in 0..heights.size {
    for other in model.around(cell) {
      if steps[cell] is none and steps[other] is none { model.join(cell, other) }
    }
  }

  model
}

// The neighbors that have a height, in reading order.
pub fn Model.around(self, cell: Int) -> List<Int> {
  var found = List<Int>()
  for row in cell / @columns - 1..=cell / @columns + 1 {
    for column in cell % @columns - 1..=cell % @columns + 1 {
      other = row * @columns + column
      if other == cell or not 0 <= column < @columns { continue }
      if @heights.get(other) is some(some(_)) { found.push(other) }
    }
  }

  found
}

fn Model.height(self, cell: Int) -> Int { @heights[cell] else panic("no height") }
fn Model.is_edge(self, cell: Int) -> Bool { @heights[cell] is none or @around(cell).size < 8 }
pub fn Model.surface(self, cell: Int) -> Int { @height(cell) + @depths[cell] }

// Drowns the map, and then lets water sink wherever a neighbor's is lower.
fn Model.find_brims(self) -> List<Int?> {
  var brims = List<Int?>.filled_by(@heights.size, cell => {
    if @is_edge(cell) { @heights[cell] } else { Int.max_value() }
  })

  loop {
    before = copy brims
    for cell in 0..brims.size {
      if @is_edge(cell) { continue }
      lowest = @around(cell).filter_map(other => brims[other]).min() else panic("it has eight")
      brims[cell] = max(@height(cell), lowest)
    }

    if brims == before { return brims }
  }
}

// How far each cell is, over level ground, from an edge or a downward slope. It's none in a pit.
fn Model.steps_to_a_way_down(self) -> List<Int?> {
  var steps = List<Int?>.filled_by(@heights.size, cell => {
    is_way_down = @is_edge(cell) or @around(cell).any(other => @height(other) < @height(cell))
    if is_way_down { 0 } else { none }
  })

  for count in 1..steps.size {
    if not steps.has(count - 1) { break }
    for cell in 0..steps.size {
      if steps[cell] is none and @level_step(steps, cell, count - 1) is not none {
        steps[cell] = count
      }
    }
  }

  steps
}

fn Model.level_step(self, steps: [Int?], cell: Int, count: Int) -> Int? {
  @around(cell).first_where(other => @height(other) == @height(cell) and steps[other] == count)
}

fn Model.resting_place(self, steps: [Int?], cell: Int) -> Int? {
  if @is_edge(cell) { return none }
  count = steps[cell] else return cell
  next = if count > 0 {
    @level_step(steps, cell, count - 1)
  } else {
    @around(cell).min_by(other => {
      is_straight = other / @columns == cell / @columns or other % @columns == cell % @columns
      F64(@height(other) - @height(cell)) / (if is_straight { 1.0 } else { F64(2).sqrt() })
    })
  }

  @resting_place(steps, next else panic("it has a way down"))
}

pub fn Model.join(edit self, cell: Int, other: Int) {
  (kept, dropped) = (@lake_of[cell], @lake_of[other])
  for edit lake in @lake_of {
    if lake == dropped { lake = kept }
  }
}

fn Model.cells_of(self, lake: Int) -> List<Int> {
  List<Int>.filled_by(@heights.size, cell => cell).filter(cell => @lake_of[cell] == lake)
}

// The lake's outlet, and the cell on its far side.
fn Model.outlet(self, lake: Int) -> (Crossing, Int) {
  var crossings = List<(Crossing, Int)>()
  for cell in @cells_of(lake) {
    for other in @around(cell) {
      if @lake_of[other] == lake { continue }
      height = max(@height(cell), @height(other))
      leads_away = [cell, other].any(side => not @can_fill_to(side, height))
      sides = [cell, other].sorted_by(side => (-@height(side), side))
      crossings.push((Crossing { height, leads_away, over: sides[0], beside: sides[1] }, other))
    }
  }

  crossings.min() else panic("every lake has a shore")
}

// The cell that the lake which this one drains to overflows across.
pub fn Model.outlet_cell(self, cell: Int) -> Int {
  @outlet(@lake_of[cell] else panic("it drains off the map")).0.over
}

// Whether the lake that this cell drains to could ever be that high.
fn Model.can_fill_to(self, cell: Int, height: Int) -> Bool {
  lake = @lake_of[cell] else return false
  @brims[lake] is some(brim) and brim >= height
}

fn Model.is_full(self, lake: Int) -> Bool {
  rim = @outlet(lake).0.height
  @cells_of(lake).all(cell => @surface(cell) >= rim)
}

pub fn Model.add_drop(edit self, cell: Int) {
  if @soaked[cell] < @soak {
    @soaked[cell] += 1
  } else {
    @added[cell] += 1
    @move_drop(cell)
  }
}

// Notes that some drops overflow a lake, and returns the cell that they come to.
fn Model.spill(edit self, lake: Int, count: Int) -> Int {
  beyond = @outlet(lake).1
  @spills.push(Spill { from: lake, beyond, count })
  beyond
}

fn Model.move_drop(edit self, cell: Int) {
  lake = @lake_of[cell] else {
    @ran_off += 1
    return
  }

  if @is_full(lake) {
    beyond = @spill(lake, 1)
    return @move_drop(beyond)
  }

  lowest = @cells_of(lake).min_by(each => @surface(each)) else panic("a lake has a cell")
  @depths[lowest] += 1
  @merge_if_full(lake)
}

// Adds more drops than could be moved one by one, by raising a lake's lowest cells together.
pub fn Model.add_drops(edit self, cell: Int, count: Int) {
  left = max(@soaked[cell] + count - @soak, 0)
  @soaked[cell] += count - left
  @added[cell] += left
  @move_drops(cell, left)
}

fn Model.move_drops(edit self, cell: Int, count: Int) {
  var left = count
  while left > 0 {
    lake = @lake_of[cell] else {
      @ran_off += left
      return
    }

    if @is_full(lake) {
      beyond = @spill(lake, left)
      return @move_drops(beyond, left)
    }

    outlet = @outlet(lake).0
    surfaces = @cells_of(lake).map(each => @surface(each))
    level = surfaces.min() else panic("a lake has a cell")
    lowest = @cells_of(lake).filter(each => @surface(each) == level)
    next_level = min(outlet.height, surfaces.filter(each => each > level).min() else outlet.height)
    rise = min(next_level - level, left / lowest.size)
    if rise == 0 {
      @move_drop(cell)
      left -= 1
    } else {
      for each in lowest { @depths[each] += rise }
      left -= rise * lowest.size
      @merge_if_full(lake)
    }
  }
}

fn Model.merge_if_full(edit self, lake: Int) {
  (outlet, beyond) = @outlet(lake)
  other = @lake_of[beyond] else return
  if @is_full(lake) and @is_full(other) and @outlet(other).0 == outlet {
    @join(lake, other)
    @merge_if_full(lake)
  }
}

// The level that the lake which this cell drains to has filled to, or none if that isn't full.
fn Model.full_level(self, cell: Int) -> Int? {
  lake = try @lake_of[cell]
  if @is_full(lake) { @outlet(lake).0.height } else { none }
}

// A copy in which full lakes that share a rim are one.
fn Model.joined_at_rims(self) -> Model {
  full_levels = List.filled_by(@heights.size, cell => @full_level(cell))
  var joined = copy self
  for cell, full_level in full_levels {
    level = full_level else continue
    for other in @around(cell) {
      if full_levels[other] == level and @height(cell) <= level and @height(other) <= level {
        joined.join(cell, other)
      }
    }
  }

  joined
}

// The lowest cell of the lake that this one drains to, or none if it drains off the map.
fn Model.bottom(self, cell: Int) -> Int? {
  @cells_of(try @lake_of[cell]).min_by(each => (@height(each), each))
}

// For each cell, the lowest cell of the pool or the dry pit that it drains to.
pub fn Model.places(self) -> List<Int?> {
  joined = @joined_at_rims()
  List.filled_by(@heights.size, cell => joined.bottom(cell))
}

// In order of their lowest cells.
pub fn Model.pools(self) -> List<ModelPool> {
  joined = @joined_at_rims()
  var pools = List<ModelPool>()
  for lake in Set.of(joined.lake_of.filter_map(each => each)) {
    cells = joined.cells_of(lake)
    bottom = cells.min_by(cell => (@height(cell), cell)) else panic("a lake has a cell")
    level = cells.map(cell => @surface(cell)).min() else panic("a lake has a cell")
    volume = cells.sum(cell => @depths[cell])
    wet_count = cells.count(cell => @depths[cell] > 0)
    if volume > 0 {
      is_full = @full_level(bottom) is not none
      pools.push(ModelPool { bottom, level, volume, wet_count, is_full })
    }
  }

  pools.sorted_by(pool => pool.bottom)
}

// How many cells drain straight to a place, and the drops that were added on them.
pub fn Model.addition(self, places: [Int?], place: Int?) -> (Int, Int) {
  cells = List<Int>
    .filled_by(@heights.size, cell => cell)
    .filter(cell => @heights[cell] is not none and places[cell] == place)
  (cells.size, cells.sum(cell => @added[cell]))
}

// All the drops that have left what's now this lake.
fn Model.spilled_from(self, lake: Int) -> Int {
  @spills
    .filter(spill => @lake_of[spill.from] == lake and @lake_of[spill.beyond] != lake)
    .sum(spill => spill.count)
}

// In order of the lakes' lowest cells.
pub fn Model.overflows(self) -> List<ModelOverflow> {
  var fed_by = Map<Int?, Int>()
  for cell in 0..@heights.size {
    var trial = Model { ..self, spills: [] }
    trial.move_drop(cell)  // A cell counts whether or not its soil could take more.
    for spill in trial.spills { fed_by.increment(@lake_of[spill.from]) }
  }

  places = @places()
  var overflows = List<ModelOverflow>()
  for lake in Set.of(@lake_of.filter_map(each => each)) {
    (outlet, beyond) = @outlet(lake)
    if @is_full(lake) and places[beyond] != places[lake] {
      overflows.push(ModelOverflow {
        from: places[lake],
        to: places[beyond],
        lake: @bottom(lake) else panic("a lake has a cell"),
        outlet: outlet.over,
        cell_count: fed_by[lake],
        volume: @spilled_from(lake),
      })
    }
  }

  overflows.sorted_by(each => each.lake)
}

// Works out each missing cell's gap afresh, and patches that cell if the gap is enclosed.
pub fn patched_heights(columns: Size, heights: [Int?]) -> List<Int?> {
  cells = List<Int>.filled_by(heights.size, cell => cell)
  cells.map(cell => {
    if heights[cell] is not none { return heights[cell] }
    var gap: List<Int> = [cell]
    loop {
      near = cells.filter(other => gap.any(each => is_within_a_step(columns, each, other)))
      missing = near.filter(other => heights[other] is none)
      if missing == gap {
        is_enclosed = gap.all(each => {
          0 < each / columns < heights.size / columns - 1 and 0 < each % columns < columns - 1
        })

        return if is_enclosed { near.filter_map(other => heights[other]).min() } else { none }
      }

      gap = missing
    }
  })
}

fn is_within_a_step(columns: Size, cell: Int, other: Int) -> Bool {
  (cell / columns - other / columns).abs() <= 1 and (cell % columns - other % columns).abs() <= 1
}
