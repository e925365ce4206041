// Which files are read, and what is said of those that are refused.
import server/scenarios { CommandResult }
import ../main { run_on }
import ./samples { boxes_csv, numbered, one_sheet, sheets_csv, three_boxes }

const ditto_complaint = "a cell starts with a quote that stands alone. Is it a ditto mark?"

test "a spreadsheet's files are read, whatever their case, spaces and other columns"
    with scenarios {
  boxes = "\u{feff}Station,Box,District,Ballots\r\n"
    + "Hall,1a,Dún Mór,400\r\n"
    + "Hall,2, DÚN MÓR ,350\r\n"
    + "School,3,Quay,300\r\n"
  rows = "\u{feff}Volunteer,Box,Ahern,Byrne,Costello,Spoilt,Total\r\n"
    + "Aoife,1A,220,130,40,2,390\r\n"
    + "Cian,1a,130,220,40,2,392\r\n"
    + "Niamh, 3 ,170,120,,,\r\n"
    + ",,,,,,\r\n"
  report = """
    Tallied 2 of 3 boxes, and 682 of 1,050 ballots.
    Set aside 1 duplicate sheet.

    Candidate  Tallied  Likely    Range  Share       Range  Place
    Byrne          340     541  446-567  51.6%  42.6-54.2%  1st to 2nd
    Ahern          300     428  388-523  40.8%  37.1-50.0%  1st to 2nd
    Costello        40      79   40-125   7.5%   3.8-12.0%  3rd

    Placings:
    - 1st to 2nd are uncertain among Byrne, Ahern
    - 3rd is called for Costello

    District   Boxes  Seen  Unseen
    Dún Mór   1 of 2   392     358
    Quay      1 of 1   290      10

    Tally next:
    - Box 2, Dún Mór: 350 unseen ballots
    - Box 3, Quay: 10 unseen ballots, missed by its sheet
    - Box 1a, Dún Mór: 8 unseen ballots, missed by its sheet

    Check these sheets:
    - Box 1a: line 2 disagrees with line 3, which was counted.

    """

  expect run_on(boxes, rows) == CommandResult { stdout: report }
}

test "ditto marks are refused, since they'd join the rows between them" with scenarios {
  complaint = "line 3: {ditto_complaint}"
  expect run_on(boxes_csv, "box,volunteer,Ahern,Byrne\n1,Mo,60,30\n2,\",10,90\n3,\",70,30\n")
    == CommandResult { exit_code: 1, stderr: "tally: sheets.csv, {complaint}\n" }

  expect run_on("box,district,ballots\n1,Quay,100\n2,\",100\n3,Hill,300\n4,\",300\n", sheets_csv)
    == CommandResult { exit_code: 1, stderr: "tally: boxes.csv, {complaint}\n" }
}

test "a ditto mark is refused on a line that's short of cells" with scenarios {
  rows = """
    box,volunteer,Ahern,Byrne,spoiled
    1,Aoife,280,210,4
    2,",300,100
    3,",150,245,5
    """

  expect run_on(three_boxes, rows)
    == CommandResult { exit_code: 1, stderr: "tally: sheets.csv, line 3: {ditto_complaint}\n" }

  boxes = "box,district,ballots,station\n1,A,500,Hall\n2,\",500\n3,\",500,Hall\n"
  expect run_on(boxes, sheets_csv)
    == CommandResult { exit_code: 1, stderr: "tally: boxes.csv, line 3: {ditto_complaint}\n" }
}

test "ditto marks that a spreadsheet saved aren't a district" with scenarios {
  saved = `""""`
  boxes = numbered(6, box => "{["A", saved, "B", saved, saved, saved][box - 1]},500").join("\n")
  complaint = `the district """ has no letter or digit. Is it a ditto mark?`
  expect run_on("box,district,ballots\n{boxes}", "box,Ahern,Byrne\n1,350,150\n2,350,150\n")
    == CommandResult { exit_code: 1, stderr: "tally: boxes.csv, line 3: {complaint}\n" }
}

test "a column of totals isn't taken for a candidate" with scenarios {
  complaint = "the heading \"Total Votes\" has the word \"total\", so it can't be a candidate"
  expect run_on(three_boxes, "box,Ahern,Byrne,Total Votes\n1,300,190,490\n2,290,200,490\n")
    == CommandResult { exit_code: 1, stderr: "tally: sheets.csv, line 1: {complaint}\n" }
}

test "a box with neither number is a mistake" with scenarios {
  boxes = "box,district,ballots,electorate\n1,Harbour,,500\n2,Harbour,,\n"
  expect run_on(boxes, one_sheet, "--turnout 55-65") == CommandResult {
    exit_code: 1,
    stderr: "tally: boxes.csv, line 3: box \"2\" has neither ballots nor an electorate\n",
  }
}

test "a total that doesn't add up is refused" with scenarios {
  boxes = "box,district,ballots\n1,Harbour,400\n2,Harbour,300\n"
  rows = "box,Ahern,Byrne,spoiled,total\n1,220,130,2,352\n2,150,120,4,272\n"
  complaint = "the total is 272, but the votes add up to 270"
  expect run_on(boxes, rows)
    == CommandResult { exit_code: 1, stderr: "tally: sheets.csv, line 3: {complaint}\n" }
}

test "a bad electorate is refused at its own line, once a later box is estimated" with scenarios {
  boxes = """
    box,district,ballots,electorate
    1,Harbour,400,unknown
    2,Harbour,300,500
    3,Kilbrack,,600

    """

  rows = "box,Ahern,Byrne\n1,220,130\n"
  complaint = "the electorate is \"unknown\", which isn't a number of electors"
  expect run_on(boxes, rows, "--turnout 55-65")
    == CommandResult { exit_code: 1, stderr: "tally: boxes.csv, line 2: {complaint}\n" }
}

test "a mistake in a file's quotes is reported before others that are above it" with scenarios {
  boxes = "box,district,ballots\n1,Harbour,400\n1,Harbour,300\n3,Kilbrack\n4,\",350\n"
  rows = "box,Ahern,Byrne\n1,220,130\n"
  expect run_on(boxes, rows)
    == CommandResult { exit_code: 1, stderr: "tally: boxes.csv, line 5: {ditto_complaint}\n" }
}

// Changes one byte of either file, or cuts the file off there.
test "a damaged file gets a report or a message, and never a crash" (
  is_boxes: Bool,
  position: u8,
  new_byte: u8?,
) with scenarios {
  var damaged = if is_boxes { copy boxes_csv.bytes } else { copy sheets_csv.bytes }
  at = Int(position) % damaged.size
  if new_byte is some(byte) { damaged[at] = byte } else { damaged.truncate(at) }
  result = if is_boxes {
    run_on(damaged, sheets_csv, "--resamples 1000")
  } else {
    run_on(boxes_csv, damaged, "--resamples 1000")
  }

  if result.exit_code == 0 {
    expect result.stdout.starts_with("Tallied ") and result.stderr.is_empty()
  } else {
    expect result.exit_code == if damaged.utf8() is none { 2 } else { 1 }
    expect result.stdout.is_empty() and result.stderr.starts_with("tally: ")
  }
}
