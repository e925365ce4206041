// These tests run the real main on a simulated machine.
import server/scenarios { CommandResult, run_command, start_command, write_file }

const boxes = "box,district,ballots\n1,Quay,100\n2,Quay,100\n3,Hill,300\n"

fn with_tool(scene: fn()) {
  scenarios.run(main, autostart: false, files: [("boxes.csv", boxes)], scene)
}

test "the boxes are counted" with scenarios {
  with_tool(() => {
    expect run_command("boxes.csv") == CommandResult { stdout: "3 boxes in 2 districts\n" }
  })
}

test "a mistake in a file exits with 1, and a file that can't be read with 2" with scenarios {
  with_tool(() => {
    write_file("bad.csv", "box,district,ballots\n1,Quay,lots\n")
    expect run_command("bad.csv") == CommandResult {
      exit_code: 1,
      stderr: "tally: bad.csv, line 2: \"ballots\" is \"lots\", which isn't a number of ballots\n",
    }

    expect run_command("x")
      == CommandResult { exit_code: 2, stderr: "tally: x: no such file or folder\n" }
  })
}

test "a reader that goes away ends the tool with 141" with scenarios {
  with_tool(() => {
    process = start_command("boxes.csv")
    process.close_output()
    expect process.wait_for_exit(1m) == 141
  })
}
