// The `basins` command, which runs the library on grid files.
import cli
import io
import system
import ./ascii_grid { Raster }
import ./report
import ./terrain { Terrain }

// Finds where water ponds on a grid of heights, in the ESRI ASCII format.
type Command =
  | depressions(ground: cli.File)  // list the depressions, as CSV

Command is cli.Cli

// Each case holds the message for the user.
type Failure = bad_data(Text) | bad_argument(Text) | write_failed(Text)

fn main() -> u8 {
  command = cli.read<Command>("basins") catch e { return cli.report(e) }
  run(command) catch failure {
    (exit_code, message) = match failure {
      :bad_data(message) => (u8(1), message)
      :bad_argument(message) => (u8(2), message)
      :write_failed(message) => (u8(3), message)
    }

    return io.report(exit_code, "basins: {system.unquoted_line(message)}")
  }

  0
}

fn run(command: Command) fails Failure {
  match command {
    :depressions(ground) => list_depressions(ground)
  }
}

fn list_depressions(ground: cli.File) fails Failure {
  Raster { placement, grid } = read_raster(ground)
  terrain = Terrain.new(grid) catch e { fail :bad_data("{ground.text()}: {e}") }
  io.with_stdout(add => report.write_depressions(terrain, placement.cell_size, add)) catch e {
    fail :write_failed("{e}")
  }
}

fn read_raster(file: cli.File) -> Raster fails Failure {
  text = io.read_text(file.path()) catch e { fail :bad_argument("{e}") }
  ascii_grid.parse(text) catch e {
    fail :bad_data("{file.text()}:{e.line}:{e.column}: {e.message}")
  }
}
