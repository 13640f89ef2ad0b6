// Keeps count of the water that soaks in, and of how much more each cell can take.
import ./grid { Grid }
import ./storage { Water }
import ./units { Depth, Volume }

pub type Soil {
  pub readonly soaked: Water = 0,
  // How much more each cell can take. It's empty for paved ground, which so needs no memory.
  room: List<Water> = [],
  cells_with_room: Size = 0,
}
  claim @cells_with_room == @room.count(each => each > 0)

// In millionths.
pub spec fn Soil.room_at(self, cell: Int) -> Int { @room.get(cell)?.units else 0 }

// Each cell that has a height can take `depth` in all.
pub fn Soil.new(ground: Grid, depth: Depth) -> Soil {
  claim result.soaked == 0
  claim every cell, height in ground.values {
    result.room_at(cell) == if height is none { 0 } else { depth.units }
  }

  if depth == 0 { return Soil {} }
  room = List<Water>.filled_by(ground.values.size, cell => {
    if ground.values[cell] is none { 0 } else { Volume.units(depth.units) }
  })

  Soil { cells_with_room: room.count(each => each > 0), room }
}

pub fn Soil.is_saturated(self) -> Bool {
  claim if result {
    every cell: Int { @room_at(cell) == 0 }
  }

  @cells_with_room == 0
}

// Takes what it can of some water that falls on a cell, and returns the rest.
pub fn Soil.soak(edit self, cell: Size, water: Water) -> Water {
  proved require @soaked.units + water.units <= Int.max_value()
  spec share = min((old self).room_at(cell), water.units)
  claim @soaked.units == old @soaked.units + share and result.units == water.units - share
  claim every each: Int {
    @room_at(each) == (old self).room_at(each) - if each == cell { share } else { 0 }
  }

  room = @room.get(cell) else return water
  taken = min(room, water)
  if 0 < room <= water { @cells_with_room -= 1 }
  @room[cell] -= taken
  @soaked += taken
  water - taken
}

test "soil is saturated once each cell that has a height has had its depth" {
  ground = Grid { rows: 1, columns: 3, values: [5, none, 5] }
  expect Soil.new(ground, 0).is_saturated()

  var soil = Soil.new(ground, 2)
  for (cell, water, left) in [(0, 3, 1), (0, 3, 3), (2, 0, 0), (2, 1, 0), (2, 1, 0)] {
    expect not soil.is_saturated()
    expect soil.soak(cell, Volume(water)) == Volume(left)
  }

  expect soil.is_saturated() and soil.soaked == 4
}
