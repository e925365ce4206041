// These tests run the real main on a simulated machine.
import server/scenarios { CommandResult, run_command, start_command, write_file }

const boxes_csv = "box,district,ballots\n1,Quay,100\n2,Quay,100\n3,Hill,300\n"
const sheets_csv = "box,Ahern,Byrne\n1,60,30\n1,62,33\n2,70,30\n"

fn with_tool(scene: fn()) {
  scenarios.run(
    main,
    autostart: false,
    files: [("boxes.csv", boxes_csv), ("sheets.csv", sheets_csv)],
    scene,
  )
}

const expected_report = """
  Tallied 2 of 3 boxes, and 195 of 500 ballots.
  Set aside 1 duplicate sheet.
  UNOPENED, with no box tallied: Hill

  Candidate  Tallied  Likely    Range  Share       Range  Place
  Ahern          132     310  134-436  62.0%  26.8-87.2%  1st to 2nd
  Byrne           63     190   64-366  38.0%  12.8-73.2%  1st to 2nd

  Placings:
  - 1st to 2nd are uncertain among Ahern, Byrne

  District   Boxes  Seen  Unseen
  Quay      2 of 2   195       5
  Hill      0 of 1     0     300  UNOPENED

  Tally next:
  - Box 3, Hill: 300 unseen ballots, in an unopened district
  - Box 1, Quay: 5 unseen ballots, missed by its sheet

  """

test "the whole report is printed" with scenarios {
  with_tool(() => {
    expect run_command("boxes.csv sheets.csv") == CommandResult { stdout: expected_report }
  })
}

test "the options are obeyed, and too few resamples refused" with scenarios {
  with_tool(() => {
    expect not run_command("boxes.csv sheets.csv --next 1").stdout.contains("Box 1")
    for option in ["--seed 1", "--resamples 1000"] {
      changed = run_command("boxes.csv sheets.csv {option}")
      expect changed.exit_code == 0 and changed.stdout != expected_report
    }

    expect run_command("boxes.csv sheets.csv --resamples 999").exit_code == 2
  })
}

test "doubtful sheets are listed last" with scenarios {
  with_tool(() => {
    write_file("sheets.csv", "box,Ahern,Byrne\n1,60,30\n1,30,59\n2,700,30\n")
    expect run_command("boxes.csv sheets.csv").stdout.ends_with("""
      Check these sheets:
      - Box 1: line 3 disagrees with line 2, which was counted.
      - Box 2: line 4 has 730 ballots, but the box is listed with 100.

      """)
  })
}

test "a mistake in a file exits with 1, and a file that can't be read with 2" with scenarios {
  with_tool(() => {
    write_file("bad.csv", "box,district,ballots\n1,Quay,lots\n")
    expect run_command("bad.csv sheets.csv") == CommandResult {
      exit_code: 1,
      stderr: "tally: bad.csv, line 2: \"ballots\" is \"lots\", which isn't a number of ballots\n",
    }

    expect run_command("boxes.csv x")
      == CommandResult { exit_code: 2, stderr: "tally: x: no such file or folder\n" }
  })
}

test "a reader that goes away ends the tool with 141" with scenarios {
  with_tool(() => {
    process = start_command("boxes.csv sheets.csv")
    process.close_output()
    expect process.wait_for_exit(1m) == 141
  })
}

// Changes one byte of either file, or cuts the file off there.
test "a damaged file gets a report or a message, and never a crash" (
  is_boxes: Bool,
  position: u8,
  new_byte: u8?,
) with scenarios {
  (name, text) = if is_boxes { ("boxes.csv", boxes_csv) } else { ("sheets.csv", sheets_csv) }
  var damaged = copy text.bytes
  at = Int(position) % damaged.size
  if new_byte is some(byte) { damaged[at] = byte } else { damaged.truncate(at) }
  with_tool(() => {
    write_file(name, damaged)
    result = run_command("boxes.csv sheets.csv --resamples 1000")
    if result.exit_code == 0 {
      expect result.stdout.starts_with("Tallied ") and result.stderr.is_empty()
    } else {
      expect result.exit_code == if damaged.utf8() is none { 2 } else { 1 }
      expect result.stdout.is_empty() and result.stderr.starts_with("tally: ")
    }
  })
}
