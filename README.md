# Basin fill and spill

This library shows where rain will pond on a landscape. From a grid of ground heights it finds the
*depressions*, which are hollows that water can't drain from, and works out how water fills them, spills
over and merges into larger pools. A small command runs it on grid files.

## Rain on a grid

Build the command in this folder.

    stet build -o tmp/basins

It reads ESRI ASCII grids, which most GIS programs can export. This one is a valley with three hollows,
between two high walls. Each cell is 10 units wide.

    $ cat examples/valley.asc
    ncols 8
    nrows 3
    xllcorner 0
    yllcorner 0
    cellsize 10
    9 9 9 9 9 9 9 9
    8 2 5 1 3 6 2 4
    9 9 9 9 9 9 9 9

Let 2 units of rain fall on every cell, and save the pools and the depths that it leaves.

    $ tmp/basins fill examples/valley.asc --rain 2 --pools tmp/pools.csv --depths tmp/depths.asc
    water,volume,cubic_volume
    added,48,4800
    stored,10,1000
    ran_off,38,3800

The command prints the **balance**: the water that was added, how much of it is stored in pools, and how
much ran off the map. A `volume` is a depth on one cell, so 2 units on 24 cells are 48. A `cubic_volume`
is that times a cell's area.

The **pools** are a table with one row for each pool.

    $ cat tmp/pools.csv
    depression,lowest_row,lowest_column,level,is_full,cells,volume,cubic_volume,joined_with
    0,1,1,4,false,1,2,200,
    1,1,3,5,true,2,6,600,
    2,1,6,4,true,1,2,200,

| Column | What it means |
|-|-|
| `depression` | The id of the depression that holds the pool. The other outputs call the pool by this id. |
| `lowest_row`, `lowest_column` | The pool's lowest cell. Cells count from row 0, column 0 at the top left. |
| `level` | The height of the water's surface. |
| `is_full` | Whether the pool has reached its rim, so that any more water would spill. |
| `cells` | How many cells have water on them. |
| `volume`, `cubic_volume` | How much water the pool holds. |
| `joined_with` | Full pools that share a rim are listed as one, and each is then a *part* of it. This has the ids of the other parts, with spaces between them. |

The **depths** are a grid like the ground's, with the depth of the water on each cell.

    $ tail -n 3 tmp/depths.asc
    0 0 0 0 0 0 0 0
    0 2 0 4 2 0 2 0
    0 0 0 0 0 0 0 0

## Before you use your own grid

- **Use one unit for the heights, the rain and the cell size.** Cells that are measured in degrees give
  meaningless cubic volumes, with no warning.
- **A value is missing** if it's `nan` or the header's `NODATA_value`, which is -9999 if the header gives
  none. Any other marker, such as a -32768 that the header doesn't give, is read as ground.
- **Enclosed gaps in the ground are patched,** so that one missing height doesn't drain a lake. A patch is
  a guess: where a gap lies across a ridge, it can cut a notch that lets a lake out. With `--open-gaps`
  nothing is patched, and every gap drains.
- **Numbers are exact decimals with six places,** and a file's values are rounded to that. Cubic volumes
  are given to 12 digits.
- **The exit code** is 1 for a grid or water that can't be used, 2 for a wrong argument or a file that
  can't be read, and 3 if an output or the balance couldn't be written. Each output is saved whole or
  not at all.
- **A grid of 4,000 by 4,000 cells** takes 2 to 15 seconds, and 0.4 to 2 GB. With four million pools and
  all four outputs, it can take 20 to 30 seconds.

[Rarer limits and warnings](#rarer-limits-and-warnings) are at the end of this page.

## More of the command

### Other ways to add water

`--rain DEPTH` adds water to every cell, `--pour ROW,COLUMN,DEPTH` adds it to one, and `--rain-grid FILE`
gives each cell its own depth, from a grid of the same size. All three can be repeated, and any number of
`--rain` options take about as long as one. A grid of rain is never patched. A missing depth in it counts
as dry, so a radar outage looks like dry weather.

With `--soak DEPTH`, the soil takes the first of the water that falls on each cell, up to that depth.
The balance then begins with all that `fell` and what `soaked` in. `added` is the rest, and the other
outputs are those of that water alone.

    $ tmp/basins fill examples/valley.asc --rain 3 --soak 0.5
    water,volume,cubic_volume
    fell,72,7200
    soaked,12,1200
    added,60,6000
    stored,12,1200
    ran_off,48,4800

### Where the water came from, and where it went

Two more outputs trace the water. Here a pour has filled the first two hollows, which have merged into
pool 3. That spills into pool 2, which spills off the map.

    $ tmp/basins fill examples/valley.asc --rain 1 --pour 1,1,12 --flows tmp/flows.csv --catchments tmp/catchments.asc
    water,volume,cubic_volume
    added,36,3600
    stored,15,1500
    ran_off,21,2100
    $ tail -n 3 tmp/catchments.asc
    -1 -1 -1 -1 -1 -1 -1 -1
    -1 3 3 3 3 2 2 -1
    -1 -1 -1 -1 -1 -1 -1 -1
    $ cat tmp/flows.csv
    from,to,part,outlet_x,outlet_y,cells,volume,cubic_volume
    added,2,,,,2,2,200
    added,3,,,,4,16,1600
    added,off_map,,,,18,18,1800
    2,off_map,2,75,15,6,3,300
    3,2,3,55,15,4,3,300

The **catchments** are a grid with the same header as the depths. Each cell holds the *place* that rain
on it reaches first, before any overflow. That's a pool's `depression`, or else a dry pit's id, or -1 if
the cell drains straight off the map. A *pit* is a cell or a level area with no way down. A missing
height stays missing.

The **flows** name the same places, with `off_map` for -1. First comes a row from `added` to each pool
and one to `off_map`, with the cells that have that place and all the water that was added on them. A dry
pit has no such row, so its cells aren't counted in any of them.

Then come the overflows, in order of `from` and then of `part`. A full pool has one for each of its
parts that spills out of the pool, even if it has spilled nothing yet.

| Column | What it means for an overflow |
|-|-|
| `from` | The pool that spills. |
| `to` | The place that it spills into, which can be a dry pit. |
| `part` | The pool's `depression`, or one in its `joined_with`. |
| `outlet_x`, `outlet_y` | The map coordinates of the center of the cell that it spills across. |
| `cells` | The area that now feeds it: the cells from which one more millionth would spill from this part, through however many full pools on its way. A cell counts even if its soil could take more. |
| `volume`, `cubic_volume` | All that it has spilled, including water that came from further up. |

### The depressions themselves

`depressions` lists the ground's hollows, and how they nest, before any rain falls. It patches gaps as
`fill` does, and takes `--open-gaps` too.

    $ tmp/basins depressions examples/valley.asc
    id,parent,first_child,second_child,lowest_row,lowest_column,lowest_height,outlet_row,outlet_column,rim,spills_into,cells,capacity,cubic_capacity
    0,3,,,1,1,2,1,2,5,1,1,3,300
    1,3,,,1,3,1,1,2,5,0,2,6,600
    2,,,,1,6,2,1,7,4,,1,2,200
    3,,0,1,1,3,1,1,5,6,2,4,13,1300

Depressions 0 and 1 spill into each other, and merge into 3. That spills into 2, which spills off the map.

| Column | What it means |
|-|-|
| `id` | The number that the depression goes by. |
| `parent` | The depression that it merges into, if any. |
| `first_child`, `second_child` | The two that merge to make it. A pit's own depression has none. |
| `lowest_row`, `lowest_column`, `lowest_height` | Its lowest cell, and that cell's height. |
| `outlet_row`, `outlet_column`, `rim` | The cell that it spills across, and that cell's height. |
| `spills_into` | The pit that its overflow runs to. It's empty if that runs off the map. |
| `cells`, `capacity`, `cubic_capacity` | How many cells it covers and how much it holds when it's full, including its children. |

## The library

Add this folder to a project with `stet add DIR hydro/basins`. [basins.stet](basins.stet) lists what
it offers.

```stet
import hydro/basins { Balance, Cell, Flood, Grid, Terrain }

test "a bowl keeps the water that reaches it" {
  ground = Grid { rows: 3, columns: 4, values: [9, 9, 9, 9, 9, 1, 2, 4, 9, 9, 9, 9] }
  var flood = Flood.new(Terrain.new(ground))
  expect flood.terrain.depressions[0].capacity == 5

  flood.rain(0.5)
  flood.pour(Cell { row: 1, column: 2 }, 2)
  expect flood.balance() == Balance { added: 8, stored: 3, ran_off: 5 }

  survey = flood.survey()
  expect survey.pools[0].level == 3
  expect survey.depths.get(Cell { row: 1, column: 1 }) == 2

  expect flood.catchments().get(Cell { row: 1, column: 2 }) == 0
  expect flood.flows().additions[0] == basins.Addition { to: 0, cell_count: 2, volume: 3 }
}
```

`flood.flows()` and `flood.catchments()` give the flows and the catchments, at any point in a flood. In
the flows, a place that's `none` is off the map. `basins.write_grid` writes the catchments as a file.
`terrain.catchments` is not that grid: it counts the cells that drain to each pit.

`Flood.new(terrain, soak: 0.02)` gives the ground a soil that takes that depth. The balance's `soaked`
is what it has taken, and its `fell()` is that plus `added`. Until every cell's soil is full, each
`rain` goes over the whole grid.

A terrain takes its grid as it is, so every gap in it drains. To patch the enclosed ones first, write
`Terrain.new(basins.patch_gaps(ground))`.

## How the water moves

- **Cells** have eight neighbors. *Reading order* is the top row first, and each row from left to right.
- **Water soaks in** only where it falls, and alike on every cell that has a height, even one that's on
  the border, patched or under a pool. A cell takes the depth once, from all rains, pours and grids
  together, so `--rain 1 --rain 2` is still the same as `--rain 3`. Pools lose nothing.
- **Water runs** down the steepest slope, and across a flat toward the nearest way down.
- **It leaves the map** from any cell that's on the border or next to a missing height. No rain falls
  on a cell whose height is missing.
- **A gap** is a group of missing heights that are joined as neighbors. It's off the map if it has a
  cell on the border, and otherwise it's *enclosed*. *Patching* gives all the cells of an enclosed gap
  the lowest height that's next to that gap, and they're then ground like any other.
- **Ties** go to the first cell in reading order. Among equally low outlets, though, one into a
  depression that can fill to the same height comes before one that leads down and away.
- **Pools are level** to a millionth. The millionths that don't divide evenly go one each to a pool's
  first cells, so its depths add up to exactly its volume.
- **Full pools that share a rim are one pool,** even if they share it only through other such pools.
  Two at one level share a rim if two neighboring cells drain one into each, and neither is above that
  level. The pool's cells and volume are its parts' sums. Its `depression` and lowest cell are those of
  the part with the lowest ground, and `joined_with` has the other parts' ids, in ascending order.

## What's proved and what's tested

The compiler proves the following of the library, for every grid and every series of calls. A *survey*
is the pools and the depths.

- **No water is lost or invented.** What fell equals what soaked in plus what was added, and what was
  added equals what's stored plus what ran off. A survey's depths add up to what's stored, and so do
  its pools' volumes.
- **No cell soaks up more than fell on it.** Each takes the `soak` depth, or all that fell on it if
  that's less, and the rest runs to where the cell drains. The soil takes nothing from a pool.
- **Water finds an end.** From each cell it steps from neighbor to neighbor, never uphill and never in
  a circle, until it leaves the map at an edge or reaches a pit. It never stops on a slope, or on a
  flat that has a way down ([routes.stet](src/routes.stet)).
- **A depression's rim is the lowest way out** of the ground that drains into it, and it spills over
  such a way. If it merges, it spills into the depression that it merges with, which has the same rim.
  If not, it spills into one that can't fill as high, or off the map. Its capacity and cell count are
  those of the ground below its rim
  ([nesting.stet](src/nesting.stet), [outlets.stet](src/outlets.stet), [volumes.stet](src/volumes.stet)).
- **Water fills, then spills, then merges,** just as in the plain model in
  [spilling.stet](src/spilling.stet). None leaves a depression that still has room, a parent holds none
  until both its children are full, and they're then one pool. Overflow never circles, and adding
  water never takes any from a depression.
- **Every pool is level** to a millionth, no higher than its rim, and marked full exactly when it's at
  its rim. Its volume is the water in its own depressions, and its depths add up to that. Cells outside
  the pools are dry.
- **Full pools that share a rim are never listed apart,** and no others are joined. No depression is
  part of two pools ([rims.stet](src/rims.stet)).
- **The flows balance.** The flows into a pool less the flows out of it are exactly its volume. Those
  from `added` sum to what was added, and those to `off_map` to what ran off. None is negative, and
  none leaves a pool that isn't full. Each overflow leads off the map, to a place that isn't full or to
  a lower pool, so they never lead in a circle ([flows.stet](src/flows.stet)).
- **The catchments name the pool that each cell drains into,** as the survey does, or else its dry pit,
  or -1 if it drains off the map ([catchments.stet](src/catchments.stet)).
- **Portions give the same result as one dose.** Two floods with the same terrain and soak that have
  had the same total on each cell have the same balance, pools, depths, flows and catchments, in
  whatever order and by whichever calls it was added ([portions.stet](src/portions.stet)).
- **Water is added exactly, or refused with no change.** Adding it always ends, and never panics. It's
  refused in these cases and no others:
  - the total that fell would pass about 9.2 trillion, which is the most that can be counted
  - a pour's cell has no height, or is outside the grid
  - a grid of rain is the wrong size, or has a negative depth on a cell that has a height
- **A terrain is refused** if a height is more than a billion from 0. Otherwise it can only be refused
  if the number of cells times the range of the heights is over about 9.2 trillion.
- **Patching leaves no enclosed gap, and changes no other cell.** Each patched cell has the lowest
  height that's next to its gap ([patches.stet](src/patches.stet)).
- **A grid that's read has a finite place on the map.** Its cell size is at most a trillion, and its
  corner is within two trillion of 0. Which headers are refused is only tested.

**Of the command, only these are proved:**
- No file is written if it refuses a grid or some water as unusable, which is exit code 1.
- `fill` succeeds only if a standard stream has taken the whole table that it made of the balance.
- It rains at most once, however many `--rain` options it has. Adding up the rains loses no water, and
  refuses only what can't be counted. That the options reach that sum is only tested.

**Where the proofs stop.**
- Only adding water is proved never to panic. The other calls make some checks as they run, and what's
  proved of them holds when they return. Patching, making a terrain, taking a survey and finding the
  flows or the catchments are proved to end.
- The proofs start from valid arguments. A negative depth for `rain`, `pour` or `soak`, or a `Grid` with
  the wrong number of values, panics in your own code, where `catch` doesn't see it. So check those first.
- The proofs assume the claims of Stet's own libraries, and that memory doesn't run out.

**These are only tested:**
- which way water takes when it has a choice, and so which pit it reaches: the steepest slope, the
  nearest way off a flat, and the tie rule, including which cells get a pool's spare millionths
- that two level areas at one height which don't touch are separate pits
- which cells are reported as a depression's outlet and its lowest, a pool's count of cells, and which
  of its parts it's listed under
- which rows the flows have and their order, and each row's own places, part, outlet, cells and volume,
  beyond the balance above
- whether a terrain beyond that 9.2 trillion is refused, and which reason is given for refusing water
- that a grid file's values are read and written correctly, including which of them are missing, and
  that swapped sizes are refused
- the rest of the command: its options, its tables with their cubic volumes and coordinates, that two
  outputs which are one file are refused and leave it as it was, that each output is saved whole or not
  at all, and that the balance goes to a stream that's free and hasn't been replaced

Random landscapes are compared with a separate model that has no hierarchy. They range from a few
millionths high, full of ties and flats, to the whole range of heights. The model notes every spill, and
finds what feeds an overflow by trying one more drop on each cell. Patching is compared with a model of
its own. Scripts run the command on this page's examples, on four million cells, on a million pools in one
chain, on years of hourly rains, and on outputs that are links to each other or to the standard streams.

## Rarer limits and warnings

- **A file's rows may be wrapped** over lines in any way but one. If `ncols` and `nrows` differ, and the
  values stand on exactly `ncols` lines with `nrows` on each, the two are taken to be swapped and the
  grid is refused. Blank lines don't count. So rows that are wrapped to just that shape are refused too.
- **A file that's cut inside its last number** isn't noticed.
- **A marker that the cells round** more coarsely than a 32-bit float does, such as -9999999 written as
  -1e+07, is read as ground.
- **If an output is sent to standard output,** as by `--pools /dev/stdout`, the balance goes to standard
  error. If another is sent to standard error, the balance has nowhere to go, and the command is refused.
- **An outlet's coordinates are rounded.** Each is rounded at the twelfth digit of itself or of the grid's
  corner on that axis, whichever is further from 0.
- **`basins.write_grid` is meant for depths and catchments.** It writes a real height of -9999 just as it
  does a missing one.

[NOTES.md](NOTES.md) has the finer rules for grid files, ties and saving.
