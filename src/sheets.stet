// The volunteers' tally sheets, as they were handed in. A box may have any number of them.
import unicode
import ./input { Grid }
import ./register { Register }

// `box` is a position in the register, and `votes` has a number for each candidate.
pub type Sheet {
  pub readonly line: Int,
  pub readonly box: Size,
  pub readonly votes: List<u32>,
  pub readonly spoiled: u32,
  pub readonly valid: Size,  // the sum of the votes
}
  claim @valid == @votes.sum()

pub Sheet is Equal

pub fn Sheet.new(line: Int, box: Size, take votes: List<u32>, spoiled: u32 = 0) -> Sheet {
  valid = votes.sum()
  Sheet { line, box, votes, spoiled, valid }
}

// The rows are frozen so that a tally can share them.
pub data Sheets { candidates: List<Text>, rows: List<Frozen<Sheet>> }

// The number of ballots that the volunteer saw.
pub spec fn Sheet.ballots(self) -> Int { @votes.sum() + @spoiled }

pub fn Sheet.noted(self) -> Int {
  claim result == @ballots()

  @valid + @spoiled
}

type Column = box | volunteer | spoiled | total | unnamed | candidate

table column_for(key: Str) -> Column {
  "box"                 => :box
  "volunteer"           => :volunteer
  "spoiled" or "spoilt" => :spoiled
  "total"               => :total
  ""                    => :unnamed
  else                  => :candidate
}

// Reads a file with a row for each sheet. Every heading that `column_for` doesn't know is the name
// of a candidate.
pub fn parse(text: Str, register: Register) -> Sheets {
  input.read(text, (edit grid) => parse_grid(edit grid, register))
}

fn parse_grid(edit grid: Grid, register: Register) -> Sheets {
  box_column = grid.column("box")
  columns = grid.headings.map(name => column_for(unicode.name_key(name)))
  if columns.count(column => column is :spoiled) > 1 {
    fail grid.heading_mistake("two columns are for spoiled ballots")
  }

  var candidates = List<Text>()
  for at, name in grid.headings {
    if columns[at] is :candidate { candidates.push(name) }
  }

  if candidates.is_empty() {
    fail grid.heading_mistake("no column is headed with a candidate")
  }

  var rows = List<Frozen<Sheet>>()
  rows.reserve(grid.most_rows())
  runs = runs_of(columns)
  while grid.next() {
    name = grid.filled_cell(box_column)
    box = register.find(name) else fail grid.mistake("box \"{name}\" isn't in the list of boxes")
    rows.push(Frozen.of(parse_sheet(grid, runs, candidates.size, box)))
  }

  Sheets { candidates, rows }
}

// Candidates' columns that are side by side are read together. Any other run has one column.
data Run { column: Column, first: Size, size: Size = 1 }

fn runs_of(columns: [Column]) -> List<Run> {
  var runs = List<Run>()
  for at, column in columns {
    if column is :candidate and at > 0 and columns[at - 1] is :candidate {
      runs[runs.size - 1].size += 1
    } else {
      runs.push(Run { column, first: at })
    }
  }

  runs
}

fn parse_sheet(grid: Grid, runs: [Run], candidates: Size, box: Size) -> Sheet {
  var votes = List.filled(candidates, u32(0)), filled = 0, spoiled = u32(0), total: u32? = none
  for run in runs {
    at = run.first
    match run.column {
      :candidate => {
        grid.read_counts(at, edit votes[filled..filled + run.size])
        filled += run.size
      }
      :spoiled => spoiled = grid.count_or_zero(at)
      :total => if not grid.cell(at).is_empty() { total = grid.count(at) }
      :unnamed => if not grid.cell(at).is_empty() {
        fail grid.mistake("column {at + 1} has no heading")
      }
      :box | :volunteer => {}
    }
  }

  sheet = Sheet(grid.line, box, votes, spoiled)

  // Volunteers differ on whether a total includes the spoiled ballots.
  if total is some(stated) and stated != sheet.valid and stated != sheet.noted() {
    fail grid.mistake("the total is {stated}, but the votes add up to {sheet.valid}")
  }

  sheet
}
