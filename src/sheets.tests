import random
import ./input { Mistake }
import ./plain_input { PlainSheet }

fn read(text: Str) -> Sheets {
  parse(text, register.parse("box,district,ballots\n1,Quay,100\n2a,Hill,100"))
}

test "each row is a sheet, and a blank cell is no votes" {
  expect read("Volunteer,Ahern,Box,Ní Bhriain,Spoilt,\nMo,4,2A,,1,\n,0,1,7,,") == Sheets {
    candidates: ["Ahern", "Ní Bhriain"],
    has_spoiled_column: true,
    rows: [
      Frozen.of(Sheet(line: 2, box: 1, votes: [4, 0], spoiled: 1)),
      Frozen.of(Sheet(line: 3, box: 0, votes: [0, 7])),
    ],
  }
}

test "there may be no sheets yet" { expect read("box,Ahern").rows.is_empty() }

test "a total isn't a candidate, and has to add up" {
  expect read("box,A,B,spoiled,total\n1,2,3,1,{each("5", "6", "")}").candidates == ["A", "B"]
  expect read("box,A,B,total\n1,2,30,5") fails Mistake {
    line: 2,
    message: "the total is 5, but the votes add up to 32",
  }
}

test "votes that belong to no known box or candidate are refused, and not dropped" {
  expect read("box,A\n3,1") fails Mistake {
    line: 2,
    message: "box \"3\" isn't in the list of boxes",
  }

  expect read("box,A\n,1") fails Mistake { line: 2, message: "\"box\" is blank" }
  expect read("box,A,\n1,1,1") fails Mistake { line: 2, message: "column 3 has no heading" }
}

test "the headings have to make sense" {
  expect read("box,total") fails Mistake {
    line: 1,
    message: "no column is headed with a candidate",
  }

  expect read("box,A,spoiled,spoilt") fails Mistake {
    line: 1,
    message: "two columns are for spoiled ballots",
  }
}

// The names have such words inside them, with a fada typed either way.
test "a heading with a word for a count of ballots is refused, and no other" (seed: Int) {
  var rng = random.new(seed)
  counts = ["total", "spoiled", "spoilt", "valid", "invalid", "ballots"]
  names = ["Votes", "Valida", "Totals", "subtotal", "Ballot", "Ótotal", "O\u{301}total", "validж"]
  gaps = [" ", "-", "_", ".", "2", " (", "’", "\u{a0}"]
  for _ in 0..10 {
    var words: List<Str> = [names[rng.below(names.size)]]
    has_count = rng.chance(0.5)
    if rng.chance(0.5) { words.push(names[rng.below(names.size)]) }
    if has_count {
      words.insert(rng.below(words.size + 1), counts[rng.below(counts.size)])
    }

    heading = words.join(gaps[rng.below(gaps.size)]).chars
      .map(char => {
        "{if rng.chance(0.3) { unicode.upper_char(char) } else { char }}"
      })
      .join("")

    text = "\nbox,Ahern,{heading},total,spoiled"
    if has_count {
      expect read(text) fails Mistake { line: 2, message } and message.contains("\"{heading}\"")
    } else {
      expect read(text).candidates == ["Ahern", heading]
    }
  }

  expect read("box,Ahern,{each("Valid", "INVALID", "ballots", "Total:")}") fails Mistake {
    line: 1,
    ..,
  }
}

// Leaves a stray quote in two or three of the rows, usually in the same column.
fn with_stray_quotes(take lines: List<List<Text>>, edit rng: random.Rng) -> Text {
  var column = rng.below(lines[0].size)
  for _ in 0..2 + rng.below(2) {
    if rng.chance(0.2) { column = rng.below(lines[0].size) }
    edit cell = lines[1 + rng.below(lines.size - 1)][column]
    cell = match rng.below(4) {
      0 => "\"{cell}"
      1 => "{cell}\""
      else => "\""
    }
  }

  lines.map(cells => cells.join(",")).join(if rng.chance(0.5) { "\n" } else { "\r\n" })
}

// Returns a heading and `count` rows, with the columns in any order.
fn lines_of(
  headings: Str,
  count: Size,
  edit rng: random.Rng,
  row: fn(Int) -> Text,
) -> List<List<Text>> {
  var order = List.filled_by(headings.count(",") + 1, at => at)
  rng.shuffle(edit order)
  List.filled_by(1 + count, at => {
    line: Text = if at == 0 { headings } else { row(at) }
    order.map(column => copy line.split(',').list()[column])
  })
}

test "wherever quotes stray, a list of boxes is refused or has a box for each line" (seed: Int) {
  var rng = random.new(seed)
  for count in 2..8 {
    lines = lines_of("box,district,ballots,station", count, edit rng, at => "{at},D{at},9,Hall")
    listed = register.parse(with_stray_quotes(lines, edit rng)) catch _ { continue }
    expect listed.boxes.size == count
  }
}

test "wherever quotes stray, the sheets are refused or there's a sheet for each line" (seed: Int) {
  var rng = random.new(seed)
  for count in 2..8 {
    lines = lines_of("box,volunteer,A,B", count, edit rng, at => "1,Mo,{at},7")
    handed_in = read(with_stray_quotes(lines, edit rng)) catch _ { continue }
    expect handed_in.rows.map(sheet => sheet.line) == List.filled_by(count, at => at + 2)
  }
}

// Cuts some rows short, and puts ditto marks in any cells. Returns the text, and the line that the
// first mark is on.
fn with_dittos(take lines: List<List<Text>>, edit rng: random.Rng) -> (Text, Int) {
  for edit cells in lines[1..] {
    if rng.chance(0.4) { _ = cells.pop() }
  }

  for _ in 0..1 + rng.below(4) {
    edit cells = lines[rng.below(lines.size)]
    cells[rng.below(cells.size)] = ["^", "^", "^", "^  ", "^\t", "^\u{a0}", " ^"][rng.below(7)]
  }

  text = lines.map(cells => cells.join(",")).join(if rng.chance(0.5) { "\n" } else { "\r\n" })
  (text.replace("^", "\""), 1 + text.cut('^').0.count("\n"))
}

test "wherever ditto marks are, either file is refused at the first one's line" (seed: Int) {
  var rng = random.new(seed)
  for count in 1..8 {
    name = ["Mo", "\"Mo\"", "\"Mo\nJo\""][rng.below(3)]
    boxes = lines_of("box,district,ballots,station", count, edit rng, at => "{at},D,9,{name}")
    (listed, first_in_boxes) = with_dittos(boxes, edit rng)
    expect register.parse(listed) fails Mistake { line, .. } and line == first_in_boxes

    rows = lines_of("box,volunteer,A,B,spoiled", count, edit rng, at => "1,{name},{at},7,0")
    (handed_in, first_in_sheets) = with_dittos(rows, edit rng)
    expect read(handed_in) fails Mistake { line: told, .. } and told == first_in_sheets
  }
}

test "a cell that's meant to have a line break is read, in any column" {
  name = each("\"Mo\nJo\"", "\"Ó Sé, Mo\r\nÓ Sé, Jo\"", "\"Mo\n\nJo\n\"")
  text = each(
    "volunteer,box,A,B\n{name},1,5,6",
    "box,volunteer,A,B\n1,{name},5,6",
    "box,A,B,volunteer\n1,5,6,{name}",
    "box,{name},\"Byrne, Bob\",total\n1,5,6,11",
  )

  expect read(text).rows.map(sheet => sheet.votes) == [[5, 6]]
}

const oddities: List<Text> = [
  ",",
  "\n",
  "\r\n",
  "\r",
  "\"",
  "\"\"",
  ",\"a\nb\"",
  "\"7\"",
  " ",
  "\t",
  "\u{b}",
  "\u{a0}",
  "\u{feff}",
  "\n,,\n",
  "0",
  "12345",
  "x",
  "É",
  "\u{212a}",
  "+",
  "\n\u{feff}\"",
  "                                                             ",
]

// Puts some oddities in, or takes characters out.
fn damaged(text: Str, edit rng: random.Rng) -> Text {
  var pieces = text.char_list().map(char => "{char}")
  for _ in 0..rng.below(3) {
    at = rng.below(pieces.size)
    if rng.chance(0.2) { pieces[at] = "" } else { pieces[at] += oddities[rng.below(oddities.size)] }
  }

  pieces.join("")
}

fn fast_reading(
  boxes: Str,
  rows: Str,
) -> (List<Text>, List<register.BallotBox>, List<Text>, List<PlainSheet>) {
  listed = register.parse(boxes)
  handed_in = parse(rows, listed)
  found = handed_in.rows.map(sheet => PlainSheet {
    line: sheet.line,
    box: sheet.box,
    votes: sheet.votes,
    spoiled: sheet.spoiled,
  })

  (listed.districts, listed.boxes, handed_in.candidates, found)
}

fn plain_reading(
  boxes: Str,
  rows: Str,
) -> (List<Text>, List<register.BallotBox>, List<Text>, List<PlainSheet>) {
  listed = plain_input.parse_boxes(boxes)
  (candidates, found) = plain_input.parse_sheets(rows, listed)
  (listed.districts, listed.boxes, candidates, found)
}

test "damaged files are read, or refused, just as the plain readers do it" (seed: Int) {
  boxes = each(
    "\u{feff}box,District,ballots\r\n1,Quay,100\r\n\r\nK2,\"Dún, Mór\",70000\n3,QUAY,5",
    "box,district,ballots,Electorate\n1,Quay,100,150\nK2,Hill,,700\n3,Quay,5,",
    "box,district,ballots,electorate\n1,Quay,100,?\nK2,Hill,7,700\n3,Quay,5,9",
    "electorate,box,district\n150,1,Quay\n7,K2,Hill\n9,3,Quay",
  )

  rows = "Box,\"Ó Sé, Ann\",B,spoiled,C,total,\n1,60,7,1,2,70,\nk2,1234,,,,,\n\"3\",0,00009,2,1,,\n1,4,5,,10203,,"
  var rng = random.new(seed)
  for _ in 0..20 {
    odd_boxes: Text = if rng.chance(0.4) { damaged(boxes, edit rng) } else { boxes }
    odd_rows = damaged(rows, edit rng)
    expected = plain_reading(odd_boxes, odd_rows) catch mistake {
      expect fast_reading(odd_boxes, odd_rows) fails Mistake { line, message }
        and (line, message) == (mistake.line, mistake.message)
      continue
    }

    expect fast_reading(odd_boxes, odd_rows) == expected
  }
}
