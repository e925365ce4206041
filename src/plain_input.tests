// Slow, plain readers of the two files, which split a whole file into cells first. They have every
// rule of the real ones, which have to read the same things, and find the same first mistake.
import csv
import unicode
import ./box_size { BoxSize }
import ./input { Mistake }
import ./register { BallotBox }

pub data Listing { districts: List<Text>, boxes: List<BallotBox>, positions: Map<Text, Size> }
pub data PlainSheet { line: Int, box: Size, votes: List<u32>, spoiled: u32 = 0 }

// A line of a file, with the spaces around each cell removed.
data Row { line: Int, cells: List<Text> }

// Every row has a cell for each heading.
data Grid { heading: Row, rows: List<Row> }

fn Row.mistake(self, message: Str) -> Mistake { Mistake { line: @line, message } }

// Finds the first quote that has only whole cells before it, and only spaces after it in its own.
fn first_ditto(text: Str) -> Mistake? {
  file = text.trim_prefix("\u{feff}")
  for at, byte in file.bytes {
    if byte != '"' or not (at == 0 or file[at - 1] == ',' or file[at - 1] == '\n') { continue }
    if not unicode.trim(file[at + 1..].cut('\n').0.cut(',').0).is_empty() { continue }
    _ = csv.rows(text[..text.size - file.size + at], ',') catch _ { continue }
    return Mistake {
      line: 1 + file[..at].count("\n"),
      message: "a cell starts with a quote that stands alone. Is it a ditto mark?",
    }
  }

  none
}

// Reads a file, leaving out the rows that have nothing in them.
fn read_grid(text: Str) -> Grid {
  var reader = csv.reader(text, ','), rows = List<Row>()
  ditto = first_ditto(text)
  while reader.next() catch e {
    fail ditto else Mistake { line: e.line, message: "{e.kind.message()}" }
  } {
    typed = text.lines()[reader.line - 1..][..1 + reader.row.sum(cell => cell.count("\n"))]
    if ditto is some(mistake) and mistake.line < reader.line + typed.size { fail mistake }
    if typed.count(line => line.has(',') and line.split(',').count() >= reader.row.size) > 1 {
      fail Mistake {
        line: reader.line,
        message: "a quote joins this row to a later one. Is it a ditto mark?",
      }
    }

    cells: List<Text> = reader.row.map(cell => copy unicode.trim(cell))
    if cells.any(cell => not cell.is_empty()) { rows.push(Row { line: reader.line, cells }) }
  }

  if rows.is_empty() {
    fail Mistake { line: 1, message: "the heading row is missing" }
  }

  heading = rows.remove(0)
  var keys = Set<Text>()
  for name in heading.cells {
    if not name.is_empty() and not keys.add(unicode.name_key(name)) {
      fail heading.mistake("two columns are headed \"{name}\"")
    }
  }

  for row in rows {
    if row.cells.size != heading.cells.size {
      fail row.mistake("expected {heading.cells.size.with_noun("cell")}, found {row.cells.size}")
    }
  }

  Grid { heading, rows }
}

// `key` is the heading in lower case.
fn Grid.find_column(self, key: Str) -> Int? {
  @heading.cells.find_where(name => unicode.name_key(name) == key)
}

fn Grid.column(self, key: Str) -> Int {
  @find_column(key) else fail @heading.mistake("there's no \"{key}\" column")
}

fn Grid.filled_cell(self, row: Row, column: Int) -> Text {
  cell = row.cells[column]
  if cell.is_empty() { fail row.mistake("\"{@heading.cells[column]}\" is blank") }
  cell
}

// Reads a number of ballots.
fn Grid.count(self, row: Row, column: Int) -> u32 {
  cell = @filled_cell(row, column)
  if cell.parse_digits(10) is some(number) and u32.of(number) is some(count) { return count }
  fail row.mistake("\"{@heading.cells[column]}\" is \"{cell}\", which isn't a number of ballots")
}

// A column that's left out is blank.
fn Grid.cell_under(self, row: Row, key: Str) -> Text {
  if @find_column(key) is some(column) { row.cells[column] } else { "" }
}

fn Grid.electorate(self, row: Row) -> u32? {
  u32.of(try @cell_under(row, "electorate").parse_digits(10))
}

// `so_far` is the rows up to this one.
fn Grid.box_size(self, row: Row, so_far: [Row]) -> BoxSize {
  if @find_column("electorate") is none { return :given(@count(row, @column("ballots")), none) }
  is_given = not @cell_under(row, "ballots").is_empty()
  ballots: u32? = if is_given { @count(row, @column("ballots")) } else { none }
  if so_far.any(each => @cell_under(each, "ballots").is_empty()) {
    for each in so_far {
      cell = @cell_under(each, "electorate")
      if not cell.is_empty() and @electorate(each) is none {
        fail each.mistake("the electorate is \"{cell}\", which isn't a number of electors")
      }
    }
  }

  if ballots is some(count) { return :given(count, @electorate(row)) }
  if @electorate(row) is some(electors) { return :estimated(electors) }
  fail row.mistake("box \"{@cell_under(row, "box")}\" has neither ballots nor an electorate")
}

// Reads a file with the columns box and district, and ballots or electorate or both.
pub fn parse_boxes(text: Str) -> Listing {
  grid = read_grid(text)
  name_column = grid.column("box")
  district_column = grid.column("district")
  if grid.find_column("electorate") is none { _ = grid.column("ballots") }
  if grid.rows.is_empty() { fail grid.heading.mistake("no boxes are listed") }

  var districts = List<Text>(), district_positions = Map<Text, Size>()
  var boxes = List<BallotBox>(), positions = Map<Text, Size>()
  for at, row in grid.rows {
    name = grid.filled_cell(row, name_column)
    key = unicode.name_key(name)
    if positions.has(key) { fail row.mistake("box \"{name}\" is listed twice") }
    positions[key] = boxes.size

    district_name = grid.filled_cell(row, district_column)
    if district_name.chars.all(char => not unicode.is_letter(char) and not unicode.is_digit(char)) {
      fail row.mistake(
        "the district \"{district_name}\" has no letter or digit. Is it a ditto mark?"
      )
    }

    district = district_positions.get_or_insert(unicode.name_key(district_name), districts.size)
    if district == districts.size { districts.push(district_name) }
    boxes.push(BallotBox { name, district, size: grid.box_size(row, grid.rows[..=at]) })
  }

  Listing { districts, boxes, positions }
}

type Column = box | volunteer | spoiled | total | unnamed | candidate

table column_for(key: Str) -> Column {
  "box"                 => :box
  "volunteer"           => :volunteer
  "spoiled" or "spoilt" => :spoiled
  "total"               => :total
  ""                    => :unnamed
  else                  => :candidate
}

// Reads a file with a row for each sheet. Every heading that `column_for` doesn't know is the name
// of a candidate, or else a mistake.
pub fn parse_sheets(text: Str, listing: Listing) -> (List<Text>, List<PlainSheet>) {
  grid = read_grid(text)
  box_column = grid.column("box")
  columns = grid.heading.cells.map(name => column_for(unicode.name_key(name)))
  if columns.count(column => column is :spoiled) > 1 {
    fail grid.heading.mistake("two columns are for spoiled ballots")
  }

  var candidates = List<Text>()
  for at, name in grid.heading.cells {
    if columns[at] is :candidate { candidates.push(name) }
  }

  if candidates.is_empty() {
    fail grid.heading.mistake("no column is headed with a candidate")
  }

  for name in candidates {
    spaced =
      unicode.nfc(name).chars.map(char => if unicode.is_letter(char) { "{char}" } else { " " })
    for word in unicode.lower(spaced.join("")).words() {
      if word is "total" | "spoiled" | "spoilt" | "valid" | "invalid" | "ballots" {
        fail grid.heading.mistake(
          "the heading \"{name}\" has the word \"{word}\", so it can't be a candidate"
        )
      }
    }
  }

  rows = grid.rows.map(row => {
    name = grid.filled_cell(row, box_column)
    box = listing.positions.get(unicode.name_key(name))
      else fail row.mistake("box \"{name}\" isn't in the list of boxes")
    parse_sheet(grid, columns, row, box)
  })

  (candidates, rows)
}

fn parse_sheet(grid: Grid, columns: [Column], row: Row, box: Size) -> PlainSheet {
  var sheet = PlainSheet { line: row.line, box, votes: [] }, total: u32? = none
  for at, column in columns {
    is_blank = row.cells[at].is_empty()
    match column {
      :candidate => sheet.votes.push(if is_blank { 0 } else { grid.count(row, at) })
      :spoiled => if not is_blank { sheet.spoiled = grid.count(row, at) }
      :total => if not is_blank { total = grid.count(row, at) }
      :unnamed => if not is_blank { fail row.mistake("column {at + 1} has no heading") }
      :box | :volunteer => {}
    }
  }

  // Volunteers differ on whether a total includes the spoiled ballots.
  if total is some(stated)
      and stated != sheet.votes.sum()
      and stated != sheet.votes.sum() + sheet.spoiled {
    fail row.mistake("the total is {stated}, but the votes add up to {sheet.votes.sum()}")
  }

  sheet
}
