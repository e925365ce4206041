// Runs the real main on a simulated machine, and tests the command as a whole: its report, its
// options and its exit codes. The files in end_to_end/ run it in the same way, each for one rule.
import random
import server/scenarios { CommandResult, run_command, start_command }
import ./audit { Count }
import ./end_to_end/samples { boxes_csv, sheets_csv }

// Starts a machine that has the tool and these files on it.
fn with_files(files: [(Str, [u8])], scene: fn()) {
  scenarios.run(main, autostart: false, files: files, scene)
}

// Runs the tool once, on a file of boxes and a file of sheets that have these contents.
pub fn run_on(boxes: [u8], sheets: [u8], options: Str = "") -> CommandResult {
  var result = CommandResult {}
  with_files([("boxes.csv", boxes), ("sheets.csv", sheets)], () => {
    result = run_command("boxes.csv sheets.csv {options}")
  })

  result
}

// Returns what was printed by a run that has to succeed.
pub fn printed(result: CommandResult) -> Text {
  expect result.exit_code == 0 and result.stderr.is_empty()
  result.stdout
}

// Returns just the candidates' table and the placings.
pub fn printed_figures(result: CommandResult) -> Text {
  printed(result).split_text("\n\n").list()[1..3].join("\n\n")
}

const expected_report = """
  Tallied 2 of 3 boxes, and 195 of 500 ballots.
  Set aside 1 duplicate sheet.
  UNOPENED, with no box tallied: Hill

  Candidate  Tallied  Likely    Range  Share       Range  Place
  Ahern          132     310  132-436  62.0%  26.8-87.2%  1st to 2nd
  Byrne           63     190   63-366  38.0%  12.8-73.2%  1st to 2nd

  Placings:
  - 1st to 2nd are uncertain among Ahern, Byrne

  District   Boxes  Seen  Unseen
  Quay      2 of 2   195       5
  Hill      0 of 1     0     300  UNOPENED

  Tally next:
  - Box 3, Hill: 300 unseen ballots, in an unopened district
  - Box 1, Quay: 5 unseen ballots, missed by its sheet

  """

test "the whole report is printed" with scenarios {
  expect run_on(boxes_csv, sheets_csv) == CommandResult { stdout: expected_report }
}

test "doubtful sheets are listed last" with scenarios {
  expect printed(run_on(boxes_csv, "box,Ahern,Byrne\n1,60,30\n1,30,59\n2,700,30\n")).ends_with("""
    Check these sheets:
    - Box 1: line 3 disagrees with line 2, which was counted.
    - Box 2: line 4 has 730 ballots, but the box is listed with 100.

    """)
}

test "any fair pair of files is accepted, and its report passes an audit" (seed: Int)
    with scenarios {
  var rng = random.new(seed)
  count = Count.made_up(edit rng)
  result = run_on(count.boxes_file(edit rng), count.sheets_file(edit rng), "--resamples 1000")
  unspoiled = count.unspoiled()
  all_valid =
    run_on(unspoiled.boxes_file(edit rng), unspoiled.sheets_file(edit rng), "--resamples 1000")
  count.check(printed(result), printed(all_valid))
}

test "the options are obeyed, and too few or too many resamples refused" with scenarios {
  expect not printed(run_on(boxes_csv, sheets_csv, "--next 1")).contains("Box 1")
  for option in ["--seed 1", "--resamples 1000"] {
    expect printed(run_on(boxes_csv, sheets_csv, option)) != expected_report
  }

  expect run_on(boxes_csv, sheets_csv, "--resamples 999").exit_code == 2
  expect run_on(boxes_csv, sheets_csv, "--resamples 1000001").exit_code == 2
}

test "a mistake in a file exits with 1, and a file that can't be read with 2" with scenarios {
  bad = "box,district,ballots\n1,Quay,lots\n"
  with_files([("boxes.csv", boxes_csv), ("bad.csv", bad), ("sheets.csv", sheets_csv)], () => {
    expect run_command("bad.csv sheets.csv") == CommandResult {
      exit_code: 1,
      stderr: "tally: bad.csv, line 2: \"ballots\" is \"lots\", which isn't a number of ballots\n",
    }

    expect run_command("boxes.csv x")
      == CommandResult { exit_code: 2, stderr: "tally: x: no such file or folder\n" }
  })
}

test "a reader that goes away ends the tool with 141" with scenarios {
  with_files([("boxes.csv", boxes_csv), ("sheets.csv", sheets_csv)], () => {
    process = start_command("boxes.csv sheets.csv")
    process.close_output()
    expect process.wait_for_exit(1m) == 141
  })
}
