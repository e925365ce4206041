// Which files are refused, and with what message.
import server/scenarios { CommandResult }
import ../main { run_on }
import ./samples { boxes_csv, numbered, sheets_csv, three_boxes }

const ditto_complaint = "a cell starts with a quote that stands alone. Is it a ditto mark?"

test "ditto marks are refused, since they'd join the rows between them" with scenarios {
  complaint = "line 3: {ditto_complaint}"
  expect run_on(boxes_csv, "box,volunteer,Ahern,Byrne\n1,Mo,60,30\n2,\",10,90\n3,\",70,30\n")
    == CommandResult { exit_code: 1, stderr: "tally: sheets.csv, {complaint}\n" }

  expect run_on("box,district,ballots\n1,Quay,100\n2,\",100\n3,Hill,300\n4,\",300\n", sheets_csv)
    == CommandResult { exit_code: 1, stderr: "tally: boxes.csv, {complaint}\n" }
}

test "a ditto mark is refused on a line that's short of cells" with scenarios {
  rows = """
    box,volunteer,Ahern,Byrne,spoiled
    1,Aoife,280,210,4
    2,",300,100
    3,",150,245,5
    """

  expect run_on(three_boxes, rows)
    == CommandResult { exit_code: 1, stderr: "tally: sheets.csv, line 3: {ditto_complaint}\n" }

  boxes = "box,district,ballots,station\n1,A,500,Hall\n2,\",500\n3,\",500,Hall\n"
  expect run_on(boxes, sheets_csv)
    == CommandResult { exit_code: 1, stderr: "tally: boxes.csv, line 3: {ditto_complaint}\n" }
}

test "ditto marks that a spreadsheet saved aren't a district" with scenarios {
  saved = `""""`
  boxes = numbered(6, box => "{["A", saved, "B", saved, saved, saved][box - 1]},500").join("\n")
  complaint = `the district """ has no letter or digit. Is it a ditto mark?`
  expect run_on("box,district,ballots\n{boxes}", "box,Ahern,Byrne\n1,350,150\n2,350,150\n")
    == CommandResult { exit_code: 1, stderr: "tally: boxes.csv, line 3: {complaint}\n" }
}

test "a column of totals isn't taken for a candidate" with scenarios {
  complaint = "the heading \"Total Votes\" has the word \"total\", so it can't be a candidate"
  expect run_on(three_boxes, "box,Ahern,Byrne,Total Votes\n1,300,190,490\n2,290,200,490\n")
    == CommandResult { exit_code: 1, stderr: "tally: sheets.csv, line 1: {complaint}\n" }
}

test "a box with neither number is a mistake" with scenarios {
  boxes = "box,district,ballots,electorate\n1,Harbour,,500\n2,Harbour,,\n"
  expect run_on(boxes, "box,Ahern,Byrne,Costello,spoiled\n1,180,90,25,1\n", "--turnout 55-65")
    == CommandResult {
      exit_code: 1,
      stderr: "tally: boxes.csv, line 3: box \"2\" has neither ballots nor an electorate\n",
    }
}

// Changes one byte of either file, or cuts the file off there.
test "a damaged file gets a report or a message, and never a crash" (
  is_boxes: Bool,
  position: u8,
  new_byte: u8?,
) with scenarios {
  var damaged = if is_boxes { copy boxes_csv.bytes } else { copy sheets_csv.bytes }
  at = Int(position) % damaged.size
  if new_byte is some(byte) { damaged[at] = byte } else { damaged.truncate(at) }
  result = if is_boxes {
    run_on(damaged, sheets_csv, "--resamples 1000")
  } else {
    run_on(boxes_csv, damaged, "--resamples 1000")
  }

  if result.exit_code == 0 {
    expect result.stdout.starts_with("Tallied ") and result.stderr.is_empty()
  } else {
    expect result.exit_code == if damaged.utf8() is none { 2 } else { 1 }
    expect result.stdout.is_empty() and result.stderr.starts_with("tally: ")
  }
}
