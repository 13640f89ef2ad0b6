// These tests run the real main on a simulated machine.
import server/scenarios { CommandResult, check_all_or_nothing, read_file, run_command, write_file }
import ./units { Volume }

const valley: [u8] = embed "../examples/valley.asc"

const origin = "xllcorner 0\nyllcorner 0"
const wall = "9 9 9 9 9 9 9 9 9"
const dry_row = "0 0 0 0 0 0 0 0"
const off_map_row = "-1 -1 -1 -1 -1 -1 -1 -1 -1"

const depressions_header = "id,parent,first_child,second_child,lowest_row,lowest_column,"
  + "lowest_height,outlet_row,outlet_column,rim,spills_into,cells,capacity,cubic_capacity\n"

const pools_header =
  "depression,lowest_row,lowest_column,level,is_full,cells,volume,cubic_volume,joined_with\n"

const flows_header = "from,to,part,outlet_x,outlet_y,cells,volume,cubic_volume\n"

fn with_tool(scene: fn()) {
  scenarios.run(main, autostart: false, () => {
    write_file("valley.asc", valley)
    scene()
  })
}

fn output_of(command: Str) -> Text {
  ended = run_command(command)
  expect ended.exit_code == 0
  ended.stdout
}

fn refused(exit_code: Int, message: Str) -> CommandResult {
  CommandResult { exit_code, stderr: "basins: {message}\n" }
}

fn header(
  columns: Int,
  rows: Int,
  cell_size: F64,
  place: Str = origin,
  marker: Str? = none,
) -> Text {
  marker_line = marker.map(number => "NODATA_value {number}\n") else ""
  "ncols {columns}\nnrows {rows}\n{place}\ncellsize {cell_size}\n{marker_line}"
}

// A grid file that has one row on each line.
fn grid_file(cell_size: F64, rows: [Str], place: Str = origin, marker: Str? = none) -> Text {
  header(rows[0].words().count(), rows.size, cell_size, place, marker) + "{rows.join("\n")}\n"
}

// The same, as the command saves it.
fn saved_grid(cell_size: F64, rows: [Str]) -> Text { grid_file(cell_size, rows, marker: "-9999") }

fn write_ground(cell_size: F64, rows: [Str], place: Str = origin, marker: Str? = none) {
  write_file("g.asc", grid_file(cell_size, rows, place, marker))
}

fn write_lake_with_a_gap() {
  write_ground(10, ["5 5 5 5 5", "5 3 2 3 5", "5 3 -9999 3 5", "5 3 3 3 5", "5 5 5 5 5"])
}

// The table that `fill` prints. `soil` is what fell and what soaked in, if there's a --soak.
fn balance(
  cell_size: Int,
  added: Volume,
  stored: Volume,
  ran_off: Volume,
  soil: (Volume, Volume)? = none,
) -> Text {
  var rows = List<(Str, Volume)>()
  if soil is some((fell, soaked)) { rows.extend([("fell", fell), ("soaked", soaked)]) }
  rows.extend([("added", added), ("stored", stored), ("ran_off", ran_off)])

  var text = "water,volume,cubic_volume\n"
  for (name, volume) in rows {
    fields =
      [volume, volume * cell_size * cell_size].map(each => each.text().without_trailing_zeros())
    text.add("{name},{fields.join(",")}\n")
  }

  text
}

// ---- Listing the depressions ----

test "depressions lists the hierarchy" with scenarios {
  with_tool(() => {
    expect run_command("depressions valley.asc") == CommandResult {
      stdout: depressions_header
        + "0,3,,,1,1,2,1,2,5,1,1,3,300\n"
        + "1,3,,,1,3,1,1,2,5,0,2,6,600\n"
        + "2,,,,1,6,2,1,7,4,,1,2,200\n"
        + "3,,0,1,1,3,1,1,5,6,2,4,13,1300\n",
    }
  })
}

test "three hollows at one height merge two at a time" with scenarios {
  with_tool(() => {
    write_ground(2, ["9 9 9 9 9 9 9", "5 1 5 2 5 3 5", "9 9 9 9 9 9 9"])
    expect output_of("depressions g.asc")
      == depressions_header
        + "0,3,,,1,1,1,1,2,5,1,1,4,16\n"
        + "1,3,,,1,3,2,1,2,5,0,1,3,12\n"
        + "2,4,,,1,5,3,1,4,5,1,1,2,8\n"
        + "3,4,0,1,1,1,1,1,4,5,2,2,7,28\n"
        + "4,,2,3,1,1,1,1,0,5,,3,9,36\n"
  })
}

// ---- Reading grids ----

test "a grid that's missing or damaged is reported" with scenarios {
  with_tool(() => {
    write_file("bad.asc", "ncols 8\nnrows three")
    expect run_command("depressions bad.asc") == refused(1, "bad.asc:2:7: expected a number")
    expect run_command("depressions x") == refused(2, `"x": no such file or folder`)
  })
}

test "a grid that's placed too far away to be written out is refused" with scenarios {
  with_tool(() => {
    far = "xllcorner 0\nyllcenter -1.7e308"
    write_ground(1, ["5 5 5", "5 1 5", "5 5 5"], far)
    expect run_command("fill g.asc --rain 1")
      == refused(1, "g.asc:6:1: yllcenter must be within 1,000,000,000,000 of 0")

    write_ground(1e308, ["5"], far)
    expect run_command("fill g.asc --rain 1 --depths d")
      == refused(1, "g.asc:6:1: cellsize must be within 1,000,000,000,000 of 0")
    expect read_file("d") is none
  })
}

test "a grid whose header has its two sizes swapped is refused" with scenarios {
  with_tool(() => {
    swapped = "ncols and nrows look swapped: the values are on"
    write_file("g.asc", valley.replace("ncols 8\nnrows 3", "ncols 3\nnrows 8"))
    expect run_command(each("fill g.asc --rain 5", "depressions g.asc"))
      == refused(1, "g.asc:6:1: {swapped} 3 lines of 8, not 8 lines of 3")

    rain = header(8, 3, 10) + "{"0 1 0\n".repeat(4)}\n{"0 2 0\n".repeat(4)}\n"
    write_file("r.asc", rain.replace("\n", "\r\n"))
    expect run_command("fill valley.asc --rain-grid r.asc")
      == refused(1, "r.asc:6:1: {swapped} 8 lines of 3, not 3 lines of 8")
  })
}

test "a cell that holds the marker as a 32-bit float is missing" with scenarios {
  with_tool(() => {
    write_ground(3, ["9 9 9 9", "9 1 9 9", "9 9 9 -999.9000244140625"], marker: "-999.9")
    expect output_of("fill g.asc --rain 1") == balance(3, 11, 1, 10)
  })
}

test "the lowest and highest 64-bit floats mark gaps, even when rounded outward" with scenarios {
  with_tool(() => {
    lowest = "-1.79769313486232e+308"
    bowl: List<Text> = ["9 9 9 9", "9 1 9 9", "9 9 9 {lowest}"]
    write_ground(1, bowl, marker: each(lowest, "-1.7976931348623157e+308"))
    expect output_of("fill g.asc --rain 1") == balance(1, 11, 1, 10)

    write_ground(1, bowl, marker: "-9999")
    expect run_command("depressions g.asc")
      == refused(1, "g.asc:9:7: a value must be within 1,000,000,000 of 0")

    heights = ["6 6 6 6 6", "6 2 -1.797693134862316e+308 3 6", "6 6 6 6 6"]
    write_ground(2, heights, marker: "-1.7976931348623157e+308")
    depths = ["1 0 0 0 1.7977e+308", "0 1.7977e+308 3 1.5 0", "0 0 0 0 0"]
    write_file("r.asc", grid_file(2, depths, marker: "1.79769313486232e+308"))
    expect output_of("fill g.asc --rain-grid r.asc") == balance(2, 5.5, 4.5, 1)
  })
}

// ---- Gaps ----

test "a lake with a missing height holds water, and can be poured on there" with scenarios {
  with_tool(() => {
    write_lake_with_a_gap()
    expect output_of("fill g.asc --pour 2,2,30") == balance(10, 30, 20, 10)
  })
}

test "with --open-gaps, either command lets every gap drain" with scenarios {
  with_tool(() => {
    write_lake_with_a_gap()
    expect output_of("fill g.asc --open-gaps --rain 2") == balance(10, 48, 0, 48)
    expect run_command("fill g.asc --open-gaps --pour 2,2,30")
      == refused(1, "--pour: row 2, column 2 has no height")
    expect output_of("depressions g.asc --open-gaps") == depressions_header
  })
}

test "both commands patch an enclosed gap, and not one that reaches the border" with scenarios {
  with_tool(() => {
    write_ground(1, [
      "-9999 8 8 8 8 8 8 8",
      "8 -9999 8 8 6 5 6 8",
      "8 2 8 8 -9999 7 4 8",
      "8 8 8 8 6 -9999 6 8",
      "8 8 8 8 8 8 8 8",
    ])

    expect output_of("fill g.asc --rain 10 --depths /dev/stdout") == saved_grid(1, [
      "-9999 0 0 0 0 0 0 0",
      "0 -9999 0 0 2 3 2 0",
      "0 0 0 0 4 1 4 0",
      "0 0 0 0 2 4 2 0",
      dry_row,
    ])
    expect output_of("depressions g.asc") == "{depressions_header}0,,,,2,4,4,0,2,8,,9,24,24\n"
  })
}

test "a grid of rain isn't patched, and its depth over a patched cell counts" with scenarios {
  with_tool(() => {
    write_lake_with_a_gap()
    (center, added) = each(("-9999", "24,2400"), ("3", "27,2700"))
    ones = "1 ".repeat(12)
    write_file("r", header(5, 5, 10) + "{ones}{center} {ones}")
    expect output_of("fill g.asc --rain-grid r").lines()[1] == "added,{added}"
  })
}

// ---- Adding water ----

test "fill prints the balance, and saves the depths and the pools" with scenarios {
  with_tool(() => {
    expect run_command("fill valley.asc --rain 0.5 --pour 1,1,4 --depths d --pools p")
      == CommandResult { stdout: balance(10, 16, 7, 9) }

    expect read_file("d") == saved_grid(10, [dry_row, "0 3 0 2.5 0.5 0 1 0", dry_row])
    expect read_file("p")
      == pools_header + "0,1,1,5,true,1,3,300,\n1,1,3,3.5,false,2,3,300,\n2,1,6,3,false,1,1,100,\n"
  })
}

test "options may be repeated, and their water adds up" with scenarios {
  with_tool(() => {
    write_file("rain.asc", grid_file(10, [dry_row, "0 2 -9999 0 0 0 0 0", dry_row]))
    expect run_command("fill valley.asc --rain .2 --rain .3 --rain-grid rain.asc --pour 1,1,2")
      == run_command("fill valley.asc --rain 0.5 --pour 1,1,4")
  })
}

test "rains add up, whatever comes between them and however the rows are wrapped" with scenarios {
  with_tool(() => {
    write_file(
      "g.asc",
      header(8, 3, 10) + "9 9 9\n9 9 9\n9 9\n8 2 5\n1 3 6\n2 4\n9 9 9\n9 9 9\n9 9\n",
    )
    water = "--rain 0 --rain 0.2 --rain 0 --pour 1,1,4 --rain 0.4 --rain 0.4"
    expect output_of("fill g.asc {water} --soak 0.5") == balance(10, 16, 7, 9, soil: (28, 12))
  })
}

// Two or three of the large depths come to just what can be counted, or just more, on some grid.
table Shower | depth: Depth {
  dry        | 0
  drop       | 0.000001
  storm      | 3
  third      | 1_024_819_115_206.086200
  half       | 4_611_686_018_427.387903
  everything | 9_223_372_036_854.775807
}

type Showers = List<Shower> where it.size <= 5

test "rains give the balance or the refusal that they would one at a time" (showers: Showers)
    with scenarios {
  with_tool(() => {
    heights = each(
      "nan nan nan nan nan nan nan nan nan",
      "nan nan nan nan nan nan nan nan 1",
      "5 5 5 5 1 5 5 5 5",
    )
    ground = header(3, 3, 1) + heights
    write_file("g.asc", ground)
    soak: Depth = each(0, 4)
    rains = showers.map(shower => "--rain {shower.depth}").join(" ")
    ended = run_command("fill g.asc --soak {soak} {rains}")

    var flood = Flood.new(Terrain.new(ascii_grid.parse(ground).grid), soak)
    for shower in showers {
      flood.rain(shower.depth) catch e {
        expect ended == refused(1, "--rain: {e}")
        return
      }
    }

    expect ended == CommandResult { stdout: report.balance_table(flood.balance(), 1.0, true) }
  })
}

test "water that can't be added is reported, and nothing is saved" with scenarios {
  with_tool(() => {
    write_file("dry.asc", grid_file(10, [dry_row, dry_row, "0 0 0 0 0 0 0 -1"]))
    write_file("small.asc", grid_file(10, ["1"]))
    write_file("moved.asc", valley.replace("xllcorner 0", "xllcorner 10"))
    for (options, message) in [
      ("--pour 3,0,1", "--pour: row 3, column 0 is outside the grid"),
      ("--rain 1e12", "--rain: that's more water than can be counted"),
      ("--rain-grid dry.asc", "dry.asc: the depth at row 2, column 7 is negative"),
      ("--rain-grid small.asc", "small.asc: the rain's grid isn't the same size as the ground's"),
      ("--rain-grid moved.asc", "moved.asc: its corner or its cell size differs from the ground's"),
    ] {
      expect run_command("fill valley.asc --depths d {options}") == refused(1, message)
    }

    for options in ["--rain -1", "--rain 0.0000001", "--pour 1,1", "--pour 1,1,-1"] {
      expect run_command("fill valley.asc --depths d {options}").exit_code == 2
    }

    expect read_file("d") is none
  })
}

test "a grid of rain that's a fifth of a cell away from the ground is refused" with scenarios {
  with_tool(() => {
    write_file(
      "r.asc",
      header(8, 3, 10, "xllcorner 2\nyllcorner 0") + "1 1 1 1 1 1 1 1\n".repeat(3),
    )
    expect run_command("fill valley.asc --rain-grid r.asc")
      == refused(1, "r.asc: its corner or its cell size differs from the ground's")
  })
}

// ---- Soil ----

test "with --soak, even of 0, the balance begins with what fell and what soaked in" with scenarios {
  with_tool(() => {
    expect output_of("fill valley.asc --rain 3 --soak 0.5")
      == balance(10, 60, 12, 48, soil: (72, 12))
    expect output_of("fill valley.asc --soak 2 --rain 0.5") == balance(10, 0, 0, 0, soil: (12, 12))
    expect output_of("fill valley.asc --pour 1,3,2 --soak 0") == balance(10, 2, 2, 0, soil: (2, 0))
  })
}

test "the soil takes the last --soak's depth once, from all the options together" with scenarios {
  with_tool(() => {
    write_file("r.asc", header(8, 3, 10) + "0.25 ".repeat(24))
    options = each("--rain 1 --rain 2", "--rain-grid r.asc --rain 2.75", "--soak 2 --rain 3")
    expect output_of("fill valley.asc {options} --soak 0.5")
      == balance(10, 60, 12, 48, soil: (72, 12))
  })
}

test "what the soil leaves is spread evenly, with the spare millionth first" with scenarios {
  with_tool(() => {
    write_ground(1, ["9 9 9 9 9", "9 1 1 1 9", "9 9 9 9 9"])
    expect run_command("fill g.asc --pour 1,3,1.5 --soak 3 --soak 0.5 --depths /dev/stdout")
      == CommandResult {
        stdout: saved_grid(1, ["0 0 0 0 0", "0 0.333334 0.333333 0.333333 0", "0 0 0 0 0"]),
        stderr: balance(1, 1, 1, 0, soil: (1.5, 0.5)),
      }
  })
}

test "a grid of rain soaks in cell by cell" with scenarios {
  with_tool(() => {
    rain = ["0.5 0 0 0 0 0 0 3", "0 0.4 1 2.5 -9999 4 1.000001 0", dry_row]
    write_file("r.asc", grid_file(10, rain))
    expect run_command("fill valley.asc --rain-grid r.asc --soak 1 --depths /dev/stdout")
      == CommandResult {
        stdout: saved_grid(10, [dry_row, "0 0 0 1.5 0 0 2 0", dry_row]),
        stderr: balance(10, 6.500001, 3.5, 3.000001, soil: (12.400001, 5.9)),
      }
  })
}

test "a patched cell soaks like any other, and a missing one doesn't" with scenarios {
  with_tool(() => {
    write_ground(2, [
      "5 5 5 5 5 5 -9999", "5 3 2 3 5 5 5", "5 3 -9999 3 5 5 5", "5 3 3 3 5 5 5", "5 5 5 5 5 5 5",
    ])
    expect output_of("fill g.asc --rain 1 --soak 0.25")
      == balance(2, 25.5, 10.5, 15, soil: (34, 8.5))
  })
}

test "the flows leave out what soaked in, but still count its cells" with scenarios {
  with_tool(() => {
    expect run_command("fill valley.asc --pour 1,1,17 --pour 1,6,0.5 --soak 1 --flows /dev/stdout")
      == CommandResult {
        stdout: "{flows_header}added,2,,,,2,0,0\nadded,3,,,,4,16,1600\nadded,off_map,,,,18,0,0\n"
          + "2,off_map,2,75,15,6,1,100\n3,2,3,55,15,4,3,300\n",
        stderr: balance(10, 16, 15, 1, soil: (17.5, 1.5)),
      }
  })
}

test "a wrong --soak is refused, and so is too much water that would all soak in" with scenarios {
  with_tool(() => {
    for depth in ["-0.5", "0.0000001", "wet"] {
      ended = run_command("fill valley.asc --depths d --rain 1 --soak {depth}")
      expect ended.exit_code == 2 and ended.stdout == "" and ended.stderr.contains("--soak")
    }

    expect run_command("fill valley.asc --depths d --rain 1e12 --soak 1e12")
      == refused(1, "--rain: that's more water than can be counted")
    expect read_file("d") is none
  })
}

// ---- Pools ----

test "full pools that share a rim are listed as one, under the lowest" with scenarios {
  with_tool(() => {
    write_ground(1, ["9 9 9 9 9 9 9", "9 1 5 1 5 1 9", "9 9 9 9 9 9 9"])
    expect output_of("fill g.asc --pour 1,5,8 --pools /dev/stdout")
      == "{pools_header}1,1,3,5,true,2,8,8,2\n"

    write_ground(2, ["9 9 9 9 9 9 9 9 9", "9 1 5 3 5 2 5 0 9", "9 9 9 9 9 9 9 9 9"])
    expect output_of("fill g.asc --pour 1,7,11 --pools /dev/stdout")
      == "{pools_header}0,1,1,2,false,1,1,4,\n3,1,7,5,true,3,10,40,1 2\n"
  })
}

test "full pools stay apart if a ridge is between them, or their levels differ" with scenarios {
  with_tool(() => {
    write_ground(1, ["9 9 9 9 9 9 9", "5 1 7 1 5 2 4", "9 9 9 9 9 9 9"])
    expect output_of("fill g.asc --rain 3 --pools /dev/stdout")
      == "{pools_header}0,1,1,5,true,1,4,4,\n1,1,3,5,true,1,4,4,\n2,1,5,4,true,1,2,2,\n"
  })
}

// ---- Catchments ----

test "the catchments name each cell's pool, or else its dry pit" with scenarios {
  with_tool(() => {
    write_ground(1, [wall, "9 1 5 1 5 1 7 3 4", wall])
    expect output_of("fill g.asc --pour 1,5,10 --catchments /dev/stdout")
      == saved_grid(1, [off_map_row, "-1 0 0 1 1 1 1 3 -1", off_map_row])
  })
}

test "with no water, the catchments follow each slope and flat to a dry pit" with scenarios {
  with_tool(() => {
    high = "9 9 9 9 9 9 9 9 9 9 9 9"
    write_ground(1, [high, "9 2 9 9 9 9 9 9 9 9 9 9", "9 9 6 3 5 5 5 5 5 1 9 9", high])
    edge = "-1 -1 -1 -1 -1 -1 -1 -1 -1 -1 -1 -1"
    expect run_command("fill g.asc --catchments /dev/stdout") == CommandResult {
      stdout: saved_grid(1, [edge, "-1 0 0 1 1 1 1 2 2 2 2 -1", "-1 0 1 1 1 1 1 2 2 2 2 -1", edge]),
      stderr: balance(1, 0, 0, 0),
    }
  })
}

test "in the catchments, a patched cell is ground and a missing one stays missing" with scenarios {
  with_tool(() => {
    write_ground(1, [wall, "9 2 -9999 6 1 7 8 3 -9999", wall])
    expect output_of("fill g.asc --pour 1,2,14 --catchments /dev/stdout")
      == saved_grid(1, [off_map_row, "-1 2 2 2 2 2 -1 -1 -9999", off_map_row])
  })
}

// ---- Flows ----

test "the flows lead from pool to pool and off the map, with each outlet's place" with scenarios {
  with_tool(() => {
    write_file("g.asc", valley.replace(origin, "xllcorner 500000\nyllcorner 5200000"))
    expect output_of("fill g.asc --rain 1 --pour 1,1,12 --flows /dev/stdout")
      == "{flows_header}added,2,,,,2,2,200\nadded,3,,,,4,16,1600\nadded,off_map,,,,18,18,1800\n"
        + "2,off_map,2,500075,5200015,6,3,300\n3,2,3,500055,5200015,4,3,300\n"
  })
}

test "water that moved between a joined pool's parts has no row" with scenarios {
  with_tool(() => {
    write_ground(1, ["9 9 9 9 9 9 9", "9 1 5 1 5 1 9", "9 9 9 9 9 9 9"])
    expect output_of("fill g.asc --pour 1,5,10 --flows /dev/stdout")
      == "{flows_header}added,0,,,,2,0,0\nadded,1,,,,3,10,10\nadded,off_map,,,,16,0,0\n"
        + "1,0,1,2.5,1.5,3,2,2\n"
  })
}

test "a pool that has spilled nothing yet has a row, and row 0 has the largest y" with scenarios {
  with_tool(() => {
    heights = ["9 9 9 9 9 9 9", "9 1 6 1 5 2 4", "9 9 9 9 9 9 9", "9 9 9 9 9 9 9"]
    write_ground(0.5, heights, "xllcenter 100\nyllcenter -50")
    expect output_of("fill g.asc --pour 1,1,2 --pour 1,2,3 --flows /dev/stdout")
      == "{flows_header}added,0,,,,4,5,1.25\nadded,off_map,,,,18,0,0\n0,1,0,101,-49,4,0,0\n"
  })
}

test "a joined pool has a row for each part that spills out of it" with scenarios {
  with_tool(() => {
    write_ground(2, [
      "9 9 9 9 9 9 9", "9 1 1 9 9 2 9", "9 5 9 5 1 5 9", "9 1 5 5 5 1 9", "9 9 9 9 9 9 9",
    ])
    rain = "1.5 {"0 ".repeat(17)}12 {"0 ".repeat(16)}"
    write_file("r.asc", header(7, 5, 2) + rain)
    expect output_of("fill g.asc --pour 3,1,5 --rain-grid r.asc --flows /dev/stdout")
      == "{flows_header}added,0,,,,5,0,0\nadded,1,,,,10,17,68\nadded,off_map,,,,20,1.5,6\n"
        + "1,0,1,7,5,8,1,4\n1,0,2,3,5,2,1,4\n"
  })
}

test "an outlet's coordinates have no digits that only a float's error gave them" with scenarios {
  with_tool(() => {
    write_ground(0.1, ["9 4 9 9 9", "9 1 9 2 3", "9 9 9 9 9"], "xllcorner -0.15\nyllcorner -0.15")
    expect output_of("fill g.asc --rain 5 --flows /dev/stdout")
      == "{flows_header}added,0,,,,2,10,0.1\nadded,1,,,,1,5,0.05\nadded,off_map,,,,12,60,0.6\n"
        + "0,off_map,0,0,0.1,2,7,0.07\n1,off_map,1,0.3,0,1,4,0.04\n"
  })
}

// ---- Outputs that clash ----

test "an output never replaces an input, or the other output" with scenarios {
  with_tool(() => {
    expect run_command("fill valley.asc --depths ./valley.asc")
      == refused(2, "saving ./valley.asc would overwrite valley.asc")
    expect read_file("valley.asc") == valley.utf8()
    expect run_command("fill valley.asc --depths d --pools d")
      == refused(2, "saving d would overwrite d")
    expect run_command("fill valley.asc --rain-grid d --pools d")
      == refused(2, "saving d would overwrite d")
  })
}

test "the flows don't replace the ground" with scenarios {
  with_tool(() => {
    expect run_command("fill valley.asc --rain 1 --flows ./valley.asc")
      == refused(2, "saving ./valley.asc would overwrite valley.asc")
  })
}

test "neither the flows nor the catchments replace an input" with scenarios {
  with_tool(() => {
    write_file("r.asc", valley)
    (option, input) = (each("--flows", "--catchments"), each("valley.asc", "r.asc"))
    expect run_command("fill valley.asc --rain-grid r.asc --depths d {option} ./{input}")
      == refused(2, "saving ./{input} would overwrite {input}")
    expect read_file(input) == valley.utf8() and read_file("d") is none
  })
}

test "two outputs that are one file are refused, and it's left as it was" with scenarios {
  with_tool(() => {
    before: Text? = each(none, "old")
    if before is some(text) { write_file("x", text) }
    pools = each("x", "./x")
    expect run_command("fill valley.asc --rain 1 --depths x --pools {pools}")
      == refused(2, "saving {pools} would overwrite x")
    expect read_file("x") == before
  })
}

test "an earlier output is left as it was if two later ones are one file" with scenarios {
  with_tool(() => {
    write_file("old.asc", "old")
    expect run_command("fill valley.asc --rain 1 --depths old.asc --flows out --catchments ./out")
      == refused(2, "saving ./out would overwrite out")
    expect read_file("old.asc") == "old" and read_file("out") is none
  })
}

test "two new names that only the disk takes for one are refused too" with scenarios {
  with_tool(() => {
    laptop = scenarios.host("laptop")
    laptop.edit_disk(disk => { disk.ignores_case = true })
    laptop.write_file("valley.asc", valley)
    expect laptop.run_command("fill valley.asc --depths x --pools X")
      == refused(2, "saving X would overwrite x")
    expect laptop.read_file("x") is none
  })
}

// ---- Outputs that can't be saved ----

test "an output that can't be saved is reported" with scenarios {
  with_tool(() => {
    expect run_command("fill valley.asc --pools nowhere/p")
      == refused(3, `"nowhere/p": no such file or folder`)
    expect run_command("fill valley.asc --depths d --pools valley.asc/p")
      == refused(3, `"valley.asc/p": it isn't a folder`)
  })
}

test "the depths stay if the pools can't be saved, and can be read back as rain" with scenarios {
  with_tool(() => {
    expect run_command("fill valley.asc --rain 5 --depths d.asc --pools nowhere/p.csv")
      == refused(3, `"nowhere/p.csv": no such file or folder`)
    expect output_of("fill valley.asc --rain-grid d.asc") == balance(10, 15, 15, 0)
  })
}

test "the depths stay if the disk fails when the pools' file is looked at" with scenarios {
  with_tool(() => {
    write_file("d", "old")
    write_file("p", "old")
    ended = simulate(replay: "error(FileInfo.stat, 14, failed(other))", () => {
      run_command("fill valley.asc --rain 1 --depths d --pools p")
    })

    expect ended == refused(3, `"p": the system reported an error`)
    expect read_file("d")?.starts_with(header(8, 3, 10)) == true and read_file("p") == "old"
  })
}

test "whatever fails, one output is old or new, and a second run saves it" with scenarios {
  with_tool(() => {
    write_file("out", "old")
    check_all_or_nothing("fill valley.asc --rain 1 {each("--depths", "--pools")} out")
  })
}

test "whatever fails, outputs are saved whole and in order, as the exit code says" with scenarios {
  with_tool(() => {
    // The two outputs that share a survey are tried alone, and then all four.
    (count, rain) = each((2, 1), (4, 4))
    names = ["depths", "pools", "flows", "catchments"][..count]
    fill = "fill valley.asc --rain {rain}"
    _ = run_command("{fill} {names.map(name => "--{name} new_{name}").join(" ")}")
    before: Text? = each(none, "old")
    if before is some(text) {
      for name in names { write_file(name, text) }
    }

    backward = names.reversed().map(name => "--{name} {name}").join(" ")
    ended = simulate(() => run_command("{fill} {backward}"))
    saved = names.count(name => read_file(name) != before)
    for at, name in names {
      expect read_file(name) == if at < saved { read_file("new_{name}") } else { before }
    }

    if ended.exit_code == 0 { expect saved == count }
    if ended.exit_code is 1 | 2 { expect saved == 0 }
  })
}

// ---- Standard streams ----

test "an output that's printed doesn't have the balance added to its end" with scenarios {
  with_tool(() => {
    expect run_command("fill valley.asc --pour 1,1,1 --pools /dev/stdout") == CommandResult {
      stdout: pools_header + "0,1,1,3,false,1,1,100,\n",
      stderr: balance(10, 1, 1, 0),
    }
  })
}

test "outputs on both standard streams are refused, as the balance would spoil one" with scenarios {
  with_tool(() => {
    nowhere = "/dev/stdout is standard output and /dev/stderr is standard error"
    expect run_command(
      "fill valley.asc --rain 5 --depths d --pools /dev/stdout --flows /dev/stderr"
    ) == refused(2, "the balance has nowhere to go: {nowhere}")
    expect read_file("d") is none
  })
}
