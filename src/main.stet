// The `basins` command, which runs the library on grid files.
import cli
import file_details
import io
import system
import unix { Stderr }
import ./ascii_grid { Placement, Raster }
import ./flood { Flood, FloodError }
import ./gaps { patch_gaps }
import ./grid { Cell }
import ./report
import ./terrain { Terrain, cells_with_height }
import ./units { Depth, Length }

// Finds where water ponds on a grid of heights, in the ESRI ASCII format.
type Command =
  | depressions(ground: cli.File, Depressions)  // list the depressions, as CSV
  | fill(ground: cli.File, Fill)  // add water, and print how much is stored and how much ran off

data Depressions {
  open_gaps: Bool,  // patch no missing heights, so that every gap drains
}

data Fill {
  open_gaps: Bool,            // patch no missing heights, so that every gap drains
  rain: List<Depth>,          // add this depth to every cell
  rain_grid: List<cli.File>,  // add a grid of depths, cell by cell
  pour: List<Pour>,           // add a depth to one cell, counting from 0,0 at the top left
  soak: Depth?,               // let each cell soak up this depth, in all, of what falls on it
  depths: cli.File?,          // save each cell's depth, as a grid
  pools: cli.File?,           // save the pools, as CSV
  flows: cli.File?,           // save where each pool's water came from and went, as CSV
  catchments: cli.File?,      // save the place that each cell drains to first, as a grid
}

Command is cli.Cli

Fill is cli.Cli {
  rain as "--rain DEPTH",
  rain_grid as "--rain-grid FILE",
  pour as "--pour ROW,COLUMN,DEPTH",
  soak as "--soak DEPTH",
  depths as "--depths FILE",
  pools as "--pools FILE",
  flows as "--flows FILE",
  catchments as "--catchments FILE"
}

data Pour { cell: Cell, depth: Depth }

Pour is Shown {
  fn text(self) -> Text { "{@cell.row},{@cell.column},{@depth}" }
}

Pour is FromText {
  misfit = "must be ROW,COLUMN,DEPTH, with a depth of 0 or more to at most 6 places"

  fn read(text: Str) -> Pour? {
    [row, column, depth] = text.split(',').list() else return none
    Pour {
      cell: Cell { row: try row.to_int(), column: try column.to_int() },
      depth: try Depth.of(try Length.read(depth)),
    }
  }
}

// Each case holds the message for the user.
type Failure = bad_data(Text) | bad_argument(Text) | write_failed(Text)

fn main() -> u8 {
  command = cli.read<Command>("basins") catch e { return cli.report(e) }
  run(command) catch failure {
    (exit_code, message) = match failure {
      :bad_data(message) => (u8(1), message)
      :bad_argument(message) => (u8(2), message)
      :write_failed(message) => (u8(3), message)
    }

    return io.report(exit_code, "basins: {system.unquoted_line(message)}")
  }

  0
}

fn run(command: Command) fails Failure {
  // If a grid or some water can't be used, no file is written.
  claim if fails :bad_data(_) { save never called }
  claim never uses files except [files.read, save]

  match command {
    :depressions(ground, options) => list_depressions(ground, options)
    :fill(ground, options) => fill(ground, options)
  }
}

fn list_depressions(ground: cli.File, options: Depressions) fails Failure {
  (terrain, placement) = read_terrain(ground, options.open_gaps)
  io.with_stdout(add => report.write_depressions(terrain, placement.cell_size, add)) catch e {
    fail :write_failed("{e}")
  }
}

// The files to save, in the order that they're saved.
fn Fill.outputs(self) -> List<cli.File> {
  [@depths, @pools, @flows, @catchments].filter_map(file => file)
}

fn fill(ground: cli.File, options: Fill) fails Failure {
  claim if succeeds {
    any report.balance_table(_, _, _) returned table { print_balance(table, _) returned _ }
  }

  // A rain may go over the whole grid, so the time mustn't grow with the number of --rain options.
  claim Flood.rain.calls.size <= 1

  (inputs, outputs) = ([ground] + options.rain_grid, options.outputs())

  // These have to be asked before saving, which replaces a file that the shell has opened.
  printed = printed_output(outputs)
  is_also_stderr = printed is some(file) and is_stderr(file)

  for at, output in outputs {
    for input in inputs { check_apart(output, input) }
    for earlier in outputs[..at] { check_apart(output, earlier) }
  }

  (terrain, placement) = read_terrain(ground, options.open_gaps)
  var flood = Flood.new(terrain, options.soak else 0)
  add_water(edit flood, placement, options)
  if options.depths is not none or options.pools is not none {
    save_survey(flood, placement, options)
  }

  if options.flows is some(file) {
    flows = flood.flows()
    save(file, options, add => report.write_flows(flows, placement, flood.terrain.ground.rows, add))
  }

  if options.catchments is some(file) {
    catchments = flood.catchments()
    save(file, options, add => ascii_grid.write(placement, catchments, add))
  }

  // After `--pools out > out 2>&1`, the balance would go into a file that no longer has a name.
  if is_also_stderr and printed is some(file) and not is_stderr(file) {
    fail :write_failed("the balance was lost: saving {file.text()} replaced standard error")
  }

  balance = report.balance_table(flood.balance(), placement.cell_size, options.soak is not none)
  print_balance(balance, to_stderr: printed is not none)
}

// The output that goes to standard output, if any. The balance then needs standard error.
fn printed_output(outputs: [cli.File]) -> cli.File? fails Failure {
  printed = try outputs.first_where(is_stdout)
  for other in outputs {
    if other.text() != printed.text() and is_stderr(other) {
      taken = "{printed.text()} is standard output and {other.text()} is standard error"
      fail :bad_argument("the balance has nowhere to go: {taken}")
    }
  }

  printed
}

fn print_balance(balance: Str, to_stderr: Bool) fails Failure {
  // It only succeeds once the stream has taken the whole balance.
  claim if succeeds and to_stderr { Stderr.write(balance.bytes) returned :done }
  claim if succeeds and not to_stderr { io.printed() == balance.bytes }

  if not to_stderr {
    io.with_stdout(add => add(balance)) catch e { fail :write_failed("{e}") }
  } else if Stderr.write(balance) is :failed(reason) {
    fail :write_failed("{io.Error { path: "standard error", reason }}")
  }
}

fn add_water(edit flood: Flood, placement: Placement, options: Fill) fails Failure {
  rain_all_at_once(edit flood, options.rain) catch e { fail :bad_data("--rain: {e}") }
  for pour in options.pour {
    flood.pour(pour.cell, pour.depth) catch e { fail :bad_data("--pour: {e}") }
  }

  for file in options.rain_grid {
    rain = read_raster(file)
    if not placement.lines_up_with(rain.placement, rain.grid) {
      fail :bad_data("{file.text()}: its corner or its cell size differs from the ground's")
    }

    flood.rain_by_cell(rain.grid) catch e { fail :bad_data("{file.text()}: {e}") }
  }
}

// Portions give the same result as one dose, so this is the same as each rain in turn.
fn rain_all_at_once(edit flood: Flood, depths: [Depth]) fails FloodError {
  spec water = depths.sum(depth => depth.units) * cells_with_height((old flood).terrain.ground)
  spec fell = (old flood).balance().fell().units + water
  claim fails == (fell > Int.max_value())
  claim if succeeds { flood.balance().fell().units == fell }

  // Where no cell has a height, no water falls, even if the depths are too large to add up.
  if flood.terrain.ground.values.all(height => height is none) { return }

  var total: Depth = 0
  for depth in depths { total = total.checked_add(depth) else fail :too_much_water }
  if total > 0 { flood.rain(total) }
}

fn save_survey(flood: Flood, placement: Placement, options: Fill) fails Failure {
  survey = flood.survey()
  if options.depths is some(file) {
    save(file, options, add => ascii_grid.write(placement, survey.depths, add))
  }

  if options.pools is some(file) {
    save(file, options, add => {
      report.write_pools(flood.terrain, survey.pools, placement.cell_size, add)
    })
  }
}

fn save(file: cli.File, options: Fill, write: fn(fn([u8]) fails io.Error) fails io.Error)
    fails Failure {
  io.save_or_print(file.path(), write) catch e { fail :write_failed("{e}") }

  // On a disk that ignores case, say, two new names can only be found to be one file once it
  // exists. `fill` has refused any that existed before, so removing this one loses nothing.
  for later in reverse options.outputs() {
    if later.text() == file.text() { break }
    if io.is_same_file(later.path(), file.path()) catch e { fail :write_failed("{e}") } {
      io.remove(file_details.resolve_link(file.path())) catch e { fail :write_failed("{e}") }
      fail would_overwrite(later, file)
    }
  }
}

fn check_apart(output: cli.File, other: cli.File) fails Failure {
  is_same = output.text() == other.text()
    or (is_one_file(output.path(), other.path()) catch e { fail :bad_argument("{e}") })
  if is_same { fail would_overwrite(output, other) }
}

// Neither has to exist yet.
fn is_one_file(first: Path, second: Path) -> Bool fails io.Error {
  if io.stat(first) is not none or io.stat(second) is not none {
    return io.is_same_file(first, second)
  }

  lead_to_one_name(first, second) catch e {
    // No file can be made at such a path, and saving it will say so.
    if e.reason is :not_folder | :invalid | :denied { false } else { fail e }
  }
}

// Paths can't be compared, but two that are each within the other are the same.
fn lead_to_one_name(first: Path, second: Path) -> Bool fails io.Error {
  (one, other) = (file_details.resolve_link(first), file_details.resolve_link(second))
  io.is_within(one, other) and io.is_within(other, one)
}

fn is_stdout(output: cli.File) -> Bool fails Failure {
  output.text() == "/dev/stdout"
    or (io.is_same_file(output.path(), "/dev/stdout") catch e { fail :bad_argument("{e}") })
}

fn is_stderr(output: cli.File) -> Bool fails Failure {
  // The balance can't spoil an output that's thrown away, even after `2> /dev/null`.
  if output.text() == "/dev/null" { return false }
  output.text() == "/dev/stderr"
    or (io.is_same_file(output.path(), "/dev/stderr") catch e { fail :bad_argument("{e}") })
}

fn would_overwrite(output: cli.File, other: cli.File) -> Failure {
  :bad_argument("saving {output.text()} would overwrite {other.text()}")
}

fn read_terrain(file: cli.File, open_gaps: Bool) -> (Terrain, Placement) fails Failure {
  Raster { placement, grid } = read_raster(file)
  ground = if open_gaps { grid } else { patch_gaps(grid) }
  terrain = Terrain.new(ground) catch e { fail :bad_data("{file.text()}: {e}") }
  (terrain, placement)
}

fn read_raster(file: cli.File) -> Raster fails Failure {
  text = io.read_text(file.path()) catch e { fail :bad_argument("{e}") }
  ascii_grid.parse(text) catch e {
    fail :bad_data("{file.text()}:{e.line}:{e.column}: {e.message}")
  }
}
