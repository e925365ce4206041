// The volunteers' tally sheets, as they were handed in. A box may have any number of them.
import unicode
import ./format { Row, as_text, cell_under, count_in, heading_key }
import ./input { Grid }
import ./names { key_of }
import ./register { Register }

part proofs/sheets

// `box` is a position in the register, and `votes` has a number for each candidate.
pub type Sheet {
  pub readonly line: Int,
  pub readonly box: Size,
  pub readonly votes: List<u32>,
  pub readonly spoiled: u32,
  pub readonly valid_votes: Size,  // for all the candidates
}
  claim @valid_votes == @votes.sum()

pub Sheet is Equal

pub fn Sheet.new(line: Int, box: Size, take votes: List<u32>, spoiled: u32 = 0) -> Sheet {
  valid_votes = votes.sum()
  Sheet { line, box, votes, spoiled, valid_votes }
}

// The rows are frozen so that a tally can share them.
pub data Sheets { candidates: List<Text>, has_spoiled_column: Bool, rows: List<Frozen<Sheet>> }

// The number of ballots that the volunteer saw, with the spoiled ones.
pub spec fn Sheet.seen_ballots(self) -> Int { @votes.sum() + @spoiled }

pub fn Sheet.seen(self) -> Int {
  claim result == @seen_ballots()

  @valid_votes + @spoiled
}

type Column = box | volunteer | spoiled | total | unnamed | candidate

table column_for(key: Str) -> Column {
  "box"                 => :box
  "volunteer"           => :volunteer
  "spoiled" or "spoilt" => :spoiled
  "total"               => :total
  ""                    => :unnamed
  else                  => :candidate
}

// A heading with one of these words is for a count of ballots, and not for a person.
const counting_words: List<Text> = ["total", "spoiled", "spoilt", "valid", "invalid", "ballots"]

// Returns the first of them in a heading. A word is a whole run of letters, however its fadas were
// typed.
fn counting_word_in(heading: Str) -> Text? {
  unicode
    .split_where(unicode.nfc(heading), char => not unicode.is_letter(char))
    .map(word => unicode.name_key(word))
    .first_where(word => counting_words.has(word))
}

pub spec fn is_for_spoiled(heading: [u8]) -> Bool {
  heading_key(heading) == "spoiled" or heading_key(heading) == "spoilt"
}

pub spec fn is_candidate(heading: [u8]) -> Bool {
  key = heading_key(heading)
  not (key == "box" or key == "volunteer" or key == "total" or key == "" or is_for_spoiled(heading))
}

// The row's cells that are in the candidates' columns.
pub spec fn candidates_cells(headings: Row, row: Row) -> Row {
  picked(headings.map(heading => is_candidate(heading)), row)
}

pub spec fn picked(is_wanted: [Bool], row: Row) -> Row {
  range_list(0, min(is_wanted.size, row.size)).filter(at => is_wanted[at]).map(at => row[at])
}

// The sheet has each candidate's votes from their own column, and the spoiled ballots from theirs.
pub spec fn has_counts_of(sheet: Sheet, headings: Row, row: Row) -> Bool {
  row.size == headings.size
    and are_counts_in(sheet.votes, candidates_cells(headings, row))
    and (sheet.spoiled == 0 or headings.any(heading => is_for_spoiled(heading)))
    and every column, heading in headings {
      if is_for_spoiled(heading) { count_in(row[column]) == Int(sheet.spoiled) }
    }
}

pub spec fn are_counts_in(votes: [u32], cells: Row) -> Bool {
  votes.size == cells.size and every at, cell in cells { count_in(cell) == Int(votes[at]) }
}

// The sheet is for the box that its row names.
pub spec fn has_box_of(sheet: Sheet, register: Register, headings: Row, row: Row) -> Bool {
  register.boxes.get(sheet.box) is some(box)
    and key_of(box.name) == key_of(as_text(cell_under("box", headings, row)))
}

// There's one sheet for each row, in the same order.
pub spec fn Sheets.are_read_from(self, register: Register, headings: Row, rows: [Row]) -> Bool {
  @candidates.map(name => name.bytes) == candidates_cells(headings, headings)
    and @has_spoiled_column == headings.any(heading => is_for_spoiled(heading))
    and @rows.size == rows.size
    and every at, sheet in @rows {
      has_box_of(sheet, register, headings, rows[at]) and has_counts_of(sheet, headings, rows[at])
    }
}

// Reads a file with a row for each sheet. Every heading that `column_for` doesn't know is the name
// of a candidate, or else a mistake.
pub fn parse(text: Str, register: Register) -> Sheets {
  spec file = format.rows_of(text)
  claim if succeeds {
    file.size > 0 and result.are_read_from(register, file[0], file[1..])
  }

  input.read(text, (edit grid) => parse_grid(edit grid, register))
}

fn parse_grid(edit grid: Grid, register: Register) -> Sheets {
  spec headings = old grid.heading_row()
  spec file_rows = old grid.remaining()
  claim if succeeds { result.are_read_from(register, headings, file_rows) }

  box_column = grid.column("box")
  columns = grid.headings.map(name => column_for(unicode.name_key(name)))
  if columns.count(column => column is :spoiled) > 1 {
    fail grid.heading_mistake("two columns are for spoiled ballots")
  }

  prove are_kinds_of(columns, headings)
  spec wanted = headings.map(heading => is_candidate(heading))
  prove wanted == columns.map(column => column is :candidate)
  var candidates = List<Text>()
  for at, name in grid.headings {
    invariant candidates.map(each => each.bytes) == candidates_cells(headings, headings[..at])

    proof pick_run(wanted, headings, at, at + 1)
    if columns[at] is :candidate { candidates.push(name) }
  }

  if candidates.is_empty() {
    fail grid.heading_mistake("no column is headed with a candidate")
  }

  check_names(candidates, grid)
  var rows = List<Frozen<Sheet>>()
  rows.reserve(grid.most_rows())
  runs = runs_of(columns)
  proof runs_fit_headings(runs, columns, headings)
  while grid.next() {
    invariant grid.heading_row() == headings
    invariant rows.size <= file_rows.size and grid.remaining() == file_rows[rows.size..]
    invariant every at, sheet in rows {
      has_box_of(sheet, register, headings, file_rows[at])
        and has_counts_of(sheet, headings, file_rows[at])
    }

    prove grid.row() == file_rows[rows.size]
    proof picks_as_many(wanted, headings, grid.row())
    name = grid.filled_cell(box_column)
    box = register.find(name) else fail grid.mistake("box \"{name}\" isn't in the list of boxes")
    rows.push(Frozen.of(parse_sheet(grid, runs, candidates.size, box)))
  }

  Sheets { candidates, has_spoiled_column: columns.has(:spoiled), rows }
}

fn check_names(candidates: [Text], grid: Grid) {
  for name in candidates {
    word = counting_word_in(name) else continue
    fail grid.heading_mistake(
      "the heading \"{name}\" has the word \"{word}\", so it can't be a candidate"
    )
  }
}

// Candidates' columns that are side by side are read together. Any other run has one column.
data Run { column: Column, first: Size, size: Size = 1 }

fn runs_of(columns: [Column]) -> List<Run> {
  claim covers(result, columns)

  var runs = List<Run>()
  for at, column in columns {
    invariant covers(runs, columns[..at])

    if column is :candidate and at > 0 and columns[at - 1] is :candidate {
      runs[runs.size - 1].size += 1
    } else {
      runs.push(Run { column, first: at })
    }
  }

  runs
}

fn parse_sheet(grid: Grid, runs: [Run], candidates: Size, box: Size) -> Sheet {
  spec headings = grid.heading_row()
  spec row = grid.row()
  proved require row.size == headings.size and fit(runs, headings)
  proved require candidates == candidates_cells(headings, row).size
  claim if succeeds { result.box == box and has_counts_of(result, headings, row) }

  spec wanted = headings.map(heading => is_candidate(heading))
  var votes = List.filled(candidates, u32(0)), filled = 0, spoiled = u32(0), total: u32? = none
  for done, run in runs {
    spec reached = end_of(runs, done)

    invariant 0 <= reached <= row.size and filled <= votes.size == candidates
    invariant are_counts_in(votes[..filled], candidates_cells(headings, row[..reached]))
    invariant spoiled == 0 or headings.any(heading => is_for_spoiled(heading))
    invariant every column in 0..reached {
      if is_for_spoiled(headings[column]) { count_in(row[column]) == Int(spoiled) }
    }

    at = run.first
    proof pick_run(wanted, row, at, at + run.size)
    match run.column {
      :candidate => {
        grid.read_counts(at, edit votes[filled..filled + run.size])
        filled += run.size
      }
      :spoiled => spoiled = grid.count_or_zero(at)
      :total => if not grid.cell(at).is_empty() { total = grid.count(at) }
      :unnamed => if not grid.cell(at).is_empty() {
        fail grid.mistake("column {at + 1} has no heading")
      }
      :box | :volunteer => {}
    }
  }

  sheet = Sheet(grid.line, box, votes, spoiled)

  // Volunteers differ on whether a total includes the spoiled ballots.
  if total is some(stated) and stated != sheet.valid_votes and stated != sheet.seen() {
    fail grid.mistake("the total is {stated}, but the votes add up to {sheet.valid_votes}")
  }

  sheet
}
