// The list of every ballot box in the constituency, whether or not it has been opened.
import unicode
import ./format { Row, as_text, cell_under }
import ./input { Grid, Mistake }
import ./names { Names, has_no_repeats, key_of }

// A box is estimated if its ballots aren't given.
pub type BoxSize = given(ballots: u32, electorate: u32?) | estimated(electorate: u32)

// `district` is a position in the register's districts.
pub data BallotBox { name: Text, district: Size, size: BoxSize }

pub fn BallotBox.is_estimated(self) -> Bool { @size is :estimated(_) }

pub type Register {
  pub readonly districts: List<Text>,
  pub readonly boxes: List<BallotBox>,
  box_names: Names,
}
  // No box is listed twice, and no district is split in two by case or surrounding spaces.
  claim has_no_repeats(@boxes.map(box => key_of(box.name)))
  claim has_no_repeats(@districts.map(name => key_of(name)))
  // A mark that stands for the line above is never taken for a district.
  claim every name in @districts { has_letter_or_digit(name) }
  // Each box is in a district, and each district has a box.
  claim every box in @boxes { box.district < @districts.size }
  claim every district in 0..@districts.size {
    any box in @boxes { box.district == district }
  }
  claim @box_names.all() == @boxes.map(box => key_of(box.name))

fn has_letter_or_digit(name: Str) -> Bool {
  name.chars.any(char => unicode.is_letter(char) or unicode.is_digit(char))
}

// The box has the name, the district and the numbers that are in the row.
pub spec fn is_read_from(box: BallotBox, districts: [Text], headings: Row, row: Row) -> Bool {
  box.name.bytes == cell_under("box", headings, row)
    and districts.get(box.district) is some(district)
    and key_of(district) == key_of(as_text(cell_under("district", headings, row)))
    and is_size_in(box.size, headings, row)
}

spec fn is_size_in(size: BoxSize, headings: Row, row: Row) -> Bool {
  ballots = cell_under("ballots", headings, row)
  electorate = cell_under("electorate", headings, row)
  match size {
    :given(count, electors) =>
      ballots.parse_digits(10) == Int(count) and is_electorate_in(electors, electorate)
    :estimated(electors) => ballots.size == 0 and electorate.parse_digits(10) == Int(electors)
  }
}

// A cell that isn't a count gives no electorate.
spec fn is_electorate_in(electorate: u32?, cell: [u8]) -> Bool {
  if electorate is some(count) { cell.parse_digits(10) == Int(count) } else { not is_count(cell) }
}

spec fn is_count(cell: [u8]) -> Bool {
  cell.parse_digits(10) is some(number) and number <= 4_294_967_295
}

spec fn has_fair_electorate(headings: Row, row: Row) -> Bool {
  cell = cell_under("electorate", headings, row)
  cell.size == 0 or is_count(cell)
}

// There's one box for each row, in the same order. If any is estimated, every electorate is blank
// or a count.
pub spec fn Register.lists(self, headings: Row, rows: [Row]) -> Bool {
  @boxes.size == rows.size
    and (every at, box in @boxes { is_read_from(box, @districts, headings, rows[at]) })
    and if any box in @boxes { box.is_estimated() } {
      every row in rows { has_fair_electorate(headings, row) }
    }
}

// Reads a file with the columns box and district, and ballots or electorate or both. Any others
// are ignored.
pub fn parse(text: Str) -> Register {
  spec file = format.rows_of(text)
  claim if succeeds { file.size > 0 and result.lists(file[0], file[1..]) }

  input.read(text, (edit grid) => parse_grid(edit grid))
}

fn parse_grid(edit grid: Grid) -> Register {
  spec headings = old grid.heading_row()
  spec rows = old grid.remaining()
  claim if succeeds { result.lists(headings, rows) }

  name_column = grid.column("box")
  district_column = grid.column("district")
  electorate_column = grid.find_column("electorate")
  ballots_column: Int? = if electorate_column is none {
    grid.column("ballots")
  } else {
    grid.find_column("ballots")
  }

  var districts = List<Text>(), district_names = Names()
  var boxes = List<BallotBox>(), box_names = Names()
  var is_estimating = false, bad_electorate: Mistake? = none
  boxes.reserve(grid.most_rows())
  while grid.next() {
    invariant box_names.all() == boxes.map(box => key_of(box.name))
    invariant district_names.all() == districts.map(each => key_of(each))
    invariant grid.heading_row() == headings
    invariant boxes.size <= rows.size and grid.remaining() == rows[boxes.size..]
    invariant every at, box in boxes { is_read_from(box, districts, headings, rows[at]) }
    invariant if any box in boxes { box.is_estimated() } { is_estimating }
    invariant if is_estimating { bad_electorate is none }
    invariant if bad_electorate is none {
      every at in 0..boxes.size { has_fair_electorate(headings, rows[at]) }
    }

    prove grid.row() == rows[boxes.size]
    name = grid.filled_cell(name_column)
    if box_names.add(name) != boxes.size { fail grid.mistake("box \"{name}\" is listed twice") }

    district_name = grid.filled_cell(district_column)
    district = district_names.add(district_name)
    if district == districts.size {
      if not has_letter_or_digit(district_name) {
        fail grid.mistake(
          "the district \"{district_name}\" has no letter or digit. Is it a ditto mark?"
        )
      }

      districts.push(district_name)
    }

    ballots = read_ballots(grid, ballots_column, may_be_blank: electorate_column is not none)
    electorate = read_electorate(grid, electorate_column, edit bad_electorate)

    // A bad electorate only matters if some box is estimated, which may be in a later row.
    if ballots is none { is_estimating = true }
    if is_estimating and bad_electorate is some(mistake) { fail mistake }

    size: BoxSize = match (ballots, electorate) {
      (some(count), _) => :given(count, electorate)
      (none, some(electors)) => :estimated(electors)
      (none, none) => fail grid.mistake("box \"{name}\" has neither ballots nor an electorate")
    }

    boxes.push(BallotBox { name, district, size })
  }

  if boxes.is_empty() { fail grid.heading_mistake("no boxes are listed") }
  Register { districts, boxes, box_names }
}

fn read_ballots(grid: Grid, column: Int?, may_be_blank: Bool) -> u32? {
  at = try column
  if may_be_blank and grid.cell(at).is_empty() { none } else { grid.count(at) }
}

// Returns none for a cell that isn't a count. `first_bad` keeps the first of those that isn't
// blank.
fn read_electorate(grid: Grid, column: Int?, edit first_bad: Mistake?) -> u32? {
  cell = grid.cell(try column)
  if cell.parse_digits(10) is some(number) and u32.of(number) is some(count) { return count }
  if not cell.is_empty() and first_bad is none {
    first_bad = grid.mistake("the electorate is \"{cell}\", which isn't a number of electors")
  }

  none
}

// Returns the position of the box with this name, however it's capitalized.
pub fn Register.find(self, name: Str) -> Size? {
  claim if result is some(at) { at < @boxes.size }
  claim every at, box in @boxes { (result == at) == (key_of(box.name) == key_of(name)) }

  @box_names.find(name)
}
