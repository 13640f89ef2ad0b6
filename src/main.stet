// The `basins` command, which runs the library on grid files.
import cli
import io
import ./ascii_grid { Placement, Raster }
import ./failure { Failure }
import ./flood { Flood, FloodError }
import ./gaps { patch_gaps }
import ./grid { Cell }
import ./outputs { Content, Output, refuse_overwrites, save }
import ./report
import ./streams { choose_stream, print_balance }
import ./survey { Pool }
import ./terrain { Terrain, cells_with_height }
import ./units { Depth, Length }

// Finds where water ponds on a grid of heights, in the ESRI ASCII format.
type Command =
  | depressions(ground: cli.File, Depressions)  // list the depressions, as CSV
  | fill(ground: cli.File, Fill)  // add water, and print how much is stored and how much ran off

data Depressions {
  open_gaps: Bool,  // patch no missing heights, so that every gap drains
}

data Fill {
  open_gaps: Bool,            // patch no missing heights, so that every gap drains
  rain: List<Depth>,          // add this depth to every cell
  rain_grid: List<cli.File>,  // add a grid of depths, cell by cell
  pour: List<Pour>,           // add a depth to one cell, counting from 0,0 at the top left
  soak: Depth?,               // let each cell soak up this depth, in all, of what falls on it
  depths: cli.File?,          // save each cell's depth, as a grid
  pools: cli.File?,           // save the pools, as CSV
  flows: cli.File?,           // save where each pool's water came from and went, as CSV
  catchments: cli.File?,      // save the place that each cell drains to first, as a grid
}

Command is cli.Cli

Fill is cli.Cli {
  rain as "--rain DEPTH",
  rain_grid as "--rain-grid FILE",
  pour as "--pour ROW,COLUMN,DEPTH",
  soak as "--soak DEPTH",
  depths as "--depths FILE",
  pools as "--pools FILE",
  flows as "--flows FILE",
  catchments as "--catchments FILE"
}

// The outputs that were asked for, in the order that they're saved.
fn Fill.outputs(self) -> List<Output> {
  options: List<(Content, cli.File?)> = [
    (:depths, @depths),
    (:pools, @pools),
    (:flows, @flows),
    (:catchments, @catchments),
  ]

  options.filter_map(((content, file)) => Output { content, file: try file })
}

data Pour { cell: Cell, depth: Depth }

Pour is Shown {
  fn text(self) -> Text { "{@cell.row},{@cell.column},{@depth}" }
}

Pour is FromText {
  misfit = "must be ROW,COLUMN,DEPTH, with a depth of 0 or more to at most 6 places"

  fn read(text: Str) -> Pour? {
    [row, column, depth] = text.split(',').list() else return none
    Pour {
      cell: Cell { row: try row.to_int(), column: try column.to_int() },
      depth: try Depth.of(try Length.read(depth)),
    }
  }
}

fn main() -> u8 {
  command = cli.read<Command>("basins") catch e { return cli.report(e) }
  run(command) catch failure { return failure.report() }
  0
}

fn run(command: Command) fails Failure {
  // If a grid or some water can't be used, no file is written.
  claim if fails :bad_data(_) { save never called }
  claim never uses files except [files.read, save]

  match command {
    :depressions(ground, options) => list_depressions(ground, options)
    :fill(ground, options) => fill(ground, options)
  }
}

fn list_depressions(ground: cli.File, options: Depressions) fails Failure {
  (terrain, placement) = read_terrain(ground, options.open_gaps)
  io.with_stdout(add => report.write_depressions(terrain, placement.cell_size, add)) catch e {
    fail :write_failed("{e}")
  }
}

fn fill(ground: cli.File, options: Fill) fails Failure {
  claim if succeeds {
    any report.balance_table(_, _, _) returned table { print_balance(table, _) returned _ }
  }

  // A rain may go over the whole grid, so the time mustn't grow with the number of --rain options.
  claim Flood.rain.calls.size <= 1

  outputs = options.outputs()
  stream = choose_stream(outputs)
  refuse_overwrites(outputs, [ground] + options.rain_grid)

  (terrain, placement) = read_terrain(ground, options.open_gaps)
  var flood = Flood.new(terrain, options.soak else 0)
  add_water(edit flood, placement, options)

  save_outputs(flood, placement, outputs)
  balance = report.balance_table(flood.balance(), placement.cell_size, options.soak is not none)
  print_balance(balance, stream)
}

fn add_water(edit flood: Flood, placement: Placement, options: Fill) fails Failure {
  rain_all_at_once(edit flood, options.rain) catch e { fail :bad_data("--rain: {e}") }
  for pour in options.pour {
    flood.pour(pour.cell, pour.depth) catch e { fail :bad_data("--pour: {e}") }
  }

  for file in options.rain_grid {
    rain = read_raster(file)
    if not placement.lines_up_with(rain.placement, rain.grid) {
      fail :bad_data("{file.text()}: its corner or its cell size differs from the ground's")
    }

    flood.rain_by_cell(rain.grid) catch e { fail :bad_data("{file.text()}: {e}") }
  }
}

// Portions give the same result as one dose, so this is the same as each rain in turn.
fn rain_all_at_once(edit flood: Flood, depths: [Depth]) fails FloodError {
  spec water = depths.sum(depth => depth.units) * cells_with_height((old flood).terrain.ground)
  spec fell = (old flood).balance().fell().units + water
  claim fails == (fell > Int.max_value())
  claim if succeeds { flood.balance().fell().units == fell }

  // Where no cell has a height, no water falls, even if the depths are too large to add up.
  if flood.terrain.ground.values.all(height => height is none) { return }

  var total: Depth = 0
  for depth in depths { total = total.checked_add(depth) else fail :too_much_water }
  if total > 0 { flood.rain(total) }
}

fn save_outputs(flood: Flood, placement: Placement, outputs: [Output]) fails Failure {
  // A survey goes over the whole grid, so the one for the depths is used for the pools too.
  var surveyed: List<Pool>? = none
  for at, output in outputs {
    (file, later) = (output.file, outputs[at + 1..])
    match output.content {
      :depths => {
        survey = flood.survey()
        save(file, later, add => ascii_grid.write(placement, survey.depths, add))
        if later.any(other => other.content is :pools) { surveyed = take survey.pools }
      }
      :pools => {
        pools = surveyed.take() else flood.survey().pools
        save(file, later, add => report.write_pools(flood.terrain, pools, placement.cell_size, add))
      }
      :flows => {
        (flows, rows) = (flood.flows(), flood.terrain.ground.rows)
        save(file, later, add => report.write_flows(flows, placement, rows, add))
      }
      :catchments => {
        catchments = flood.catchments()
        save(file, later, add => ascii_grid.write(placement, catchments, add))
      }
    }
  }
}

fn read_terrain(file: cli.File, open_gaps: Bool) -> (Terrain, Placement) fails Failure {
  Raster { placement, grid } = read_raster(file)
  ground = if open_gaps { grid } else { patch_gaps(grid) }
  terrain = Terrain.new(ground) catch e { fail :bad_data("{file.text()}: {e}") }
  (terrain, placement)
}

fn read_raster(file: cli.File) -> Raster fails Failure {
  text = io.read_text(file.path()) catch e { fail :bad_argument("{e}") }
  ascii_grid.parse(text) catch e {
    fail :bad_data("{file.text()}:{e.line}:{e.column}: {e.message}")
  }
}
