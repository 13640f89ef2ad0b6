// Finds the nested depressions in a grid of heights, and works out how water fills them.
//
//     var flood = basins.Flood.new(basins.Terrain.new(ground))
//     flood.rain(0.05)
//     flood.pour(basins.Cell { row: 3, column: 4 }, 12)
//     pools = flood.survey().pools

pub module

import scan
import ./src/ascii_grid
import ./src/flood
import ./src/flows
import ./src/gaps
import ./src/grid
import ./src/hierarchy
import ./src/survey
import ./src/terrain
import ./src/units

pub type Length = units.Length
pub type Depth = units.Depth
pub type Volume = units.Volume

pub type Cell = grid.Cell
pub type Grid = grid.Grid

pub type Terrain = terrain.Terrain
pub type TerrainError = terrain.TerrainError

// Counts of cells, as in `Terrain.catchments`. `Flood.catchments` gives a Grid instead.
pub type Catchments = terrain.Catchments
pub type Depression = hierarchy.Depression

pub type Flood = flood.Flood
pub type FloodError = flood.FloodError
pub type Balance = flood.Balance
pub type Survey = survey.Survey
pub type Pool = survey.Pool
pub type Flows = flows.Flows
pub type Addition = flows.Addition
pub type Overflow = flows.Overflow

pub type Raster = ascii_grid.Raster
pub type Placement = ascii_grid.Placement

// Gives each group of missing heights that doesn't reach the grid's border the lowest height that's
// next to it. `Terrain.new` doesn't do this, and lets water leave the map at any missing height.
pub fn patch_gaps(take ground: Grid) -> Grid { gaps.patch_gaps(ground) }

// Reads a file in the ESRI ASCII grid format.
pub fn parse_grid(text: Str) -> Raster fails scan.ParseError { ascii_grid.parse(text) }

// Passes a grid of depths or catchments to `add` in that format, a line at a time.
pub fn write_grid<E>(placement: Placement, depths: Grid, add: fn([u8]) fails E) fails E {
  ascii_grid.write(placement, depths, add)
}
