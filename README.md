# Basin fill and spill

A library that finds the nested depressions in a grid of ground heights, and works out how water
fills them, spills over and merges into larger pools. A small command runs it on grid files.

## The command

Build it with `stet build -o tmp/basins`. It reads [ESRI ASCII grids](examples/valley.asc), which
most GIS programs can export.

    $ tmp/basins depressions examples/valley.asc
    id,parent,first_child,second_child,lowest_row,lowest_column,lowest_height,outlet_row,outlet_column,rim,spills_into,cells,capacity,cubic_capacity
    0,3,,,1,1,2,1,2,5,1,1,3,300
    1,3,,,1,3,1,1,2,5,0,2,6,600
    2,,,,1,6,2,1,7,4,,1,2,200
    3,,0,1,1,3,1,1,5,6,2,4,13,1300

Depressions 0 and 1 spill into each other, and merge into 3. That spills into 2, which spills off the
map. A depression's cells and capacity include its children's.

    $ tmp/basins fill examples/valley.asc --rain 0.5 --pour 1,1,4 --depths tmp/depths.asc --pools tmp/pools.csv
    water,volume,cubic_volume
    added,16,1600
    stored,7,700
    ran_off,9,900

`--rain DEPTH` adds water to every cell, `--pour ROW,COLUMN,DEPTH` to one, and `--rain-grid FILE` to
each by a grid of depths. All three can be repeated. The exit code is 1 for a grid or water that
can't be used, 2 for a wrong argument or a file that can't be read, and 3 if output couldn't be
saved. A grid of 4,000 by 4,000 cells takes 2 to 7 seconds, and 0.4 to 2 GB.

## The library

Add this folder to a project with `stet add DIR hydro/basins`. [basins.stet](basins.stet) lists what
it offers.

```stet
import hydro/basins { Balance, Cell, Flood, Grid, Terrain }

test "a bowl keeps the water that reaches it" {
  ground = Grid { rows: 3, columns: 4, values: [9, 9, 9, 9, 9, 1, 2, 4, 9, 9, 9, 9] }
  var flood = Flood.new(Terrain.new(ground))
  expect flood.terrain.depressions[0].capacity == 5

  flood.rain(0.5)
  flood.pour(Cell { row: 1, column: 2 }, 2)
  expect flood.balance() == Balance { added: 8, stored: 3, ran_off: 5 }

  survey = flood.survey()
  expect survey.pools[0].level == 3
  expect survey.depths.get(Cell { row: 1, column: 1 }) == 2
}
```

## The rules

- **Numbers** are exact decimals with six places, and a file's values are rounded to that. A *volume*
  is a depth on one cell. The command also multiplies it by a cell's area, to 12 digits, which gives
  cubic units if the cell size is in the same unit as the heights.
- **Cells** count from row 0, column 0 at the top left, and have eight neighbors. *Reading order* is
  the top row first, and each row from left to right.
- **Water runs** down the steepest slope, and across a flat toward the nearest way down.
- **It leaves the map** from any cell that's on the border or next to a missing height. No rain falls
  on a cell whose height is missing.
- **Ties** go to the first cell in reading order. Among equally low outlets, though, one into a
  depression that can fill to the same height comes before one that leads down and away.
- **Pools are level** to a millionth. The millionths that don't divide evenly go one each to a pool's
  first cells, so its depths add up to exactly its volume.

## What's proved and what's tested

Proved, for every call that returns:
- In a flood's balance, water added equals water stored plus water that ran off, and what's stored is
  the sum of what the depressions hold.
- Rain, a pour and a grid of rain each add exactly the water that falls on cells with a height, or
  are refused and change nothing. Rain and a pour are refused only if the total would be too large to
  count, or the cell has no height or is outside the grid. When a grid of rain is refused is only
  tested.
- No depression holds more than the room that was worked out for it, and adding water to one never
  takes any from another.

Checked on every call: overflow is never led to a depression that's already full. With that check,
passing overflow along is proved to end.

Only tested: where water runs, the hierarchy with its rims and capacities, the pools and depths, that
portions give the same result as one dose, the file formats and the command. Random landscapes that
are full of ties and flats are compared with a separate model that moves one drop at a time, and a
script runs the command on four million cells.
