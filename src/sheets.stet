// The volunteers' tally sheets, as they were handed in. A box may have any number of them.
import unicode
import ./input { Grid, Row }
import ./register { Register }

// `box` is a position in the register, and `votes` has a number for each candidate.
pub data Sheet { line: Int, box: Size, votes: List<u32>, spoiled: u32 = 0 }

pub data Sheets { candidates: List<Text>, rows: List<Sheet> }

// The number of ballots that the volunteer saw.
pub fn Sheet.noted(self) -> Int { @votes.sum() + @spoiled }

type Column = box | volunteer | spoiled | total | unnamed | candidate

table column_for(key: Str) -> Column {
  "box"                 => :box
  "volunteer"           => :volunteer
  "spoiled" or "spoilt" => :spoiled
  "total"               => :total
  ""                    => :unnamed
  else                  => :candidate
}

// Reads a file with a row for each sheet. Every heading that `column_for` doesn't know is the name
// of a candidate.
pub fn parse(text: Str, register: Register) -> Sheets {
  grid = input.read_grid(text)
  box_column = grid.column("box")
  columns = grid.heading.cells.map(name => column_for(unicode.name_key(name)))
  if columns.count(column => column is :spoiled) > 1 {
    fail grid.heading.mistake("two columns are for spoiled ballots")
  }

  var candidates = List<Text>()
  for at, name in grid.heading.cells {
    if columns[at] is :candidate { candidates.push(name) }
  }

  if candidates.is_empty() {
    fail grid.heading.mistake("no column is headed with a candidate")
  }

  rows = grid.rows.map(row => {
    name = grid.filled_cell(row, box_column)
    box = register.find(name) else fail row.mistake("box \"{name}\" isn't in the list of boxes")
    parse_sheet(grid, columns, row, box)
  })

  Sheets { candidates, rows }
}

fn parse_sheet(grid: Grid, columns: [Column], row: Row, box: Size) -> Sheet {
  var sheet = Sheet { line: row.line, box, votes: [] }, total: u32? = none
  for at, column in columns {
    is_blank = row.cells[at].is_empty()
    match column {
      :candidate => sheet.votes.push(if is_blank { 0 } else { grid.count(row, at) })
      :spoiled => if not is_blank { sheet.spoiled = grid.count(row, at) }
      :total => if not is_blank { total = grid.count(row, at) }
      :unnamed => if not is_blank { fail row.mistake("column {at + 1} has no heading") }
      :box | :volunteer => {}
    }
  }

  // Volunteers differ on whether a total includes the spoiled ballots.
  if total is some(stated) and stated != sheet.votes.sum() and stated != sheet.noted() {
    fail row.mistake("the total is {stated}, but the votes add up to {sheet.votes.sum()}")
  }

  sheet
}
