// These tests run the real main on a simulated machine.
import server/scenarios { CommandResult, run_command, write_file }

const valley: [u8] = embed "../examples/valley.asc"

fn with_tool(scene: fn()) {
  scenarios.run(main, autostart: false, () => {
    write_file("valley.asc", valley)
    scene()
  })
}

fn refused(exit_code: Int, message: Str) -> CommandResult {
  CommandResult { exit_code, stderr: "basins: {message}\n" }
}

test "depressions lists the hierarchy" with scenarios {
  with_tool(() => {
    expect run_command("depressions valley.asc") == CommandResult {
      stdout: "id,parent,first_child,second_child,lowest_row,lowest_column,lowest_height,"
        + "outlet_row,outlet_column,rim,spills_into,cells,capacity,cubic_capacity\n"
        + "0,3,,,1,1,2,1,2,5,1,1,3,300\n"
        + "1,3,,,1,3,1,1,2,5,0,2,6,600\n"
        + "2,,,,1,6,2,1,7,4,,1,2,200\n"
        + "3,,0,1,1,3,1,1,5,6,2,4,13,1300\n",
    }
  })
}

test "a grid that's missing or damaged is reported" with scenarios {
  with_tool(() => {
    write_file("bad.asc", "ncols 8\nnrows three")
    expect run_command("depressions bad.asc") == refused(1, "bad.asc:2:7: expected a number")
    expect run_command("depressions x") == refused(2, `"x": no such file or folder`)
  })
}
