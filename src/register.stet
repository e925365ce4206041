// The list of every ballot box in the constituency, whether or not it has been opened.
import ./format { Row, as_text, cell_under }
import ./input { Grid }
import ./names { Names, has_no_repeats, key_of }

// `district` is a position in the register's districts.
pub data BallotBox { name: Text, district: Size, ballots: u32 }

pub type Register {
  pub readonly districts: List<Text>,
  pub readonly boxes: List<BallotBox>,
  box_names: Names,
}
  // No box is listed twice, and no district is split in two by case or surrounding spaces.
  claim has_no_repeats(@boxes.map(box => key_of(box.name)))
  claim has_no_repeats(@districts.map(name => key_of(name)))
  // Each box is in a district, and each district has a box.
  claim every box in @boxes { box.district < @districts.size }
  claim every district in 0..@districts.size {
    any box in @boxes { box.district == district }
  }
  claim @box_names.all() == @boxes.map(box => key_of(box.name))

// The box has the name, the district and the ballots that are in the row.
pub spec fn is_read_from(box: BallotBox, districts: [Text], headings: Row, row: Row) -> Bool {
  box.name.bytes == cell_under("box", headings, row)
    and districts.get(box.district) is some(district)
    and key_of(district) == key_of(as_text(cell_under("district", headings, row)))
    and cell_under("ballots", headings, row).parse_digits(10) == Int(box.ballots)
}

// There's one box for each row, in the same order.
pub spec fn Register.lists(self, headings: Row, rows: [Row]) -> Bool {
  @boxes.size == rows.size
    and every at, box in @boxes { is_read_from(box, @districts, headings, rows[at]) }
}

// Reads a file with the columns box, district and ballots. Any others are ignored.
pub fn parse(text: Str) -> Register {
  spec file = format.rows_of(text)
  claim if succeeds { file.size > 0 and result.lists(file[0], file[1..]) }

  input.read(text, (edit grid) => parse_grid(edit grid))
}

fn parse_grid(edit grid: Grid) -> Register {
  spec headings = old grid.heading_row()
  spec rows = old grid.remaining()
  claim if succeeds { result.lists(headings, rows) }

  name_column = grid.column("box")
  district_column = grid.column("district")
  ballots_column = grid.column("ballots")

  var districts = List<Text>(), district_names = Names()
  var boxes = List<BallotBox>(), box_names = Names()
  boxes.reserve(grid.most_rows())
  while grid.next() {
    invariant box_names.all() == boxes.map(box => key_of(box.name))
    invariant district_names.all() == districts.map(each => key_of(each))
    invariant grid.heading_row() == headings
    invariant boxes.size <= rows.size and grid.remaining() == rows[boxes.size..]
    invariant every at, box in boxes { is_read_from(box, districts, headings, rows[at]) }

    prove grid.row() == rows[boxes.size]
    name = grid.filled_cell(name_column)
    if box_names.add(name) != boxes.size { fail grid.mistake("box \"{name}\" is listed twice") }

    district_name = grid.filled_cell(district_column)
    district = district_names.add(district_name)
    if district == districts.size { districts.push(district_name) }
    boxes.push(BallotBox { name, district, ballots: grid.count(ballots_column) })
  }

  if boxes.is_empty() { fail grid.heading_mistake("no boxes are listed") }
  Register { districts, boxes, box_names }
}

// Returns the position of the box with this name, however it's capitalized.
pub fn Register.find(self, name: Str) -> Size? {
  claim if result is some(at) { at < @boxes.size }
  claim every at, box in @boxes { (result == at) == (key_of(box.name) == key_of(name)) }

  @box_names.find(name)
}
