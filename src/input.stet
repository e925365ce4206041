// What the two input files have in common. Both are CSV, typed in a hurry, with a heading row.
import csv
import unicode

// A mistake in an input file.
pub data Mistake { line: Int, message: Text }

// A line of a file, with the spaces around each cell removed.
pub data Row { line: Int, cells: List<Text> }

// Every row has a cell for each heading.
pub data Grid { heading: Row, rows: List<Row> }

pub fn Row.mistake(self, message: Str) -> Mistake { Mistake { line: @line, message } }

// Reads a file, leaving out the rows that have nothing in them.
pub fn read_grid(text: Str) -> Grid {
  var reader = csv.reader(text, ','), rows = List<Row>()
  while reader.next() catch e { fail Mistake { line: e.line, message: "{e.kind.message()}" } } {
    cells: List<Text> = reader.row.map(cell => copy unicode.trim(cell))
    if cells.any(cell => not cell.is_empty()) { rows.push(Row { line: reader.line, cells }) }
  }

  if rows.is_empty() {
    fail Mistake { line: 1, message: "the heading row is missing" }
  }

  heading = rows.remove(0)
  var keys = Set<Text>()
  for name in heading.cells {
    if not name.is_empty() and not keys.add(unicode.name_key(name)) {
      fail heading.mistake("two columns are headed \"{name}\"")
    }
  }

  for row in rows {
    if row.cells.size != heading.cells.size {
      fail row.mistake("expected {heading.cells.size.with_noun("cell")}, found {row.cells.size}")
    }
  }

  Grid { heading, rows }
}

// `key` is the heading in lower case.
pub fn Grid.find_column(self, key: Str) -> Int? {
  @heading.cells.find_where(name => unicode.name_key(name) == key)
}

pub fn Grid.column(self, key: Str) -> Int {
  @find_column(key) else fail @heading.mistake("there's no \"{key}\" column")
}

pub fn Grid.filled_cell(self, row: Row, column: Int) -> Text {
  cell = row.cells[column]
  if cell.is_empty() { fail row.mistake("\"{@heading.cells[column]}\" is blank") }
  cell
}

// Reads a number of ballots.
pub fn Grid.count(self, row: Row, column: Int) -> u32 {
  cell = @filled_cell(row, column)
  if cell.parse_digits(10) is some(number) and u32.of(number) is some(count) { return count }
  fail row.mistake("\"{@heading.cells[column]}\" is \"{cell}\", which isn't a number of ballots")
}
