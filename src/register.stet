// The list of every ballot box in the constituency, whether or not it has been opened.
import unicode
import ./input

// `district` is a position in the register's districts.
pub data BallotBox { name: Text, district: Size, ballots: u32 }

pub type Register {
  pub readonly districts: List<Text>,
  pub readonly boxes: List<BallotBox>,
  positions: Map<Text, Size>,  // of the boxes, by name key
}

// Reads a file with the columns box, district and ballots. Any others are ignored.
pub fn parse(text: Str) -> Register {
  grid = input.read_grid(text)
  name_column = grid.column("box")
  district_column = grid.column("district")
  ballots_column = grid.column("ballots")
  if grid.rows.is_empty() { fail grid.heading.mistake("no boxes are listed") }

  var districts = List<Text>(), district_positions = Map<Text, Size>()
  var boxes = List<BallotBox>(), positions = Map<Text, Size>()
  for row in grid.rows {
    name = grid.filled_cell(row, name_column)
    key = unicode.name_key(name)
    if positions.has(key) { fail row.mistake("box \"{name}\" is listed twice") }
    positions[key] = boxes.size

    district_name = grid.filled_cell(row, district_column)
    district = district_positions.get_or_insert(unicode.name_key(district_name), districts.size)
    if district == districts.size { districts.push(district_name) }
    boxes.push(BallotBox { name, district, ballots: grid.count(row, ballots_column) })
  }

  Register { districts, boxes, positions }
}

// Returns the position of the box with this name, however it's capitalized.
pub fn Register.find(self, name: Str) -> Size? { @positions.get(unicode.name_key(name)) }
