// The list of every ballot box in the constituency, whether or not it has been opened.
import ./input { Grid }
import ./names { Names, has_no_repeats, key_of }

// `district` is a position in the register's districts.
pub data BallotBox { name: Text, district: Size, ballots: u32 }

pub type Register {
  pub readonly districts: List<Text>,
  pub readonly boxes: List<BallotBox>,
  box_names: Names,
}
  // No box is listed twice, and no district is split in two by the way that it was typed.
  claim has_no_repeats(@boxes.map(box => key_of(box.name)))
  claim has_no_repeats(@districts.map(name => key_of(name)))
  claim every box in @boxes { box.district < @districts.size }
  claim @box_names.all() == @boxes.map(box => key_of(box.name))

// Reads a file with the columns box, district and ballots. Any others are ignored.
pub fn parse(text: Str) -> Register { input.read(text, (edit grid) => parse_grid(edit grid)) }

fn parse_grid(edit grid: Grid) -> Register {
  name_column = grid.column("box")
  district_column = grid.column("district")
  ballots_column = grid.column("ballots")

  var districts = List<Text>(), district_names = Names()
  var boxes = List<BallotBox>(), box_names = Names()
  boxes.reserve(grid.most_rows())
  while grid.next() {
    invariant box_names.all() == boxes.map(box => key_of(box.name))
    invariant district_names.all() == districts.map(each => key_of(each))

    name = grid.filled_cell(name_column)
    if box_names.add(name) != boxes.size { fail grid.mistake("box \"{name}\" is listed twice") }

    district_name = grid.filled_cell(district_column)
    district = district_names.add(district_name)
    if district == districts.size { districts.push(district_name) }
    boxes.push(BallotBox { name, district, ballots: grid.count(ballots_column) })
  }

  if boxes.is_empty() { fail grid.heading_mistake("no boxes are listed") }
  Register { districts, boxes, box_names }
}

// Returns the position of the box with this name, however it's capitalized.
pub fn Register.find(self, name: Str) -> Size? {
  claim if result is some(at) { at < @boxes.size }
  claim every at, box in @boxes { (result == at) == (key_of(box.name) == key_of(name)) }

  @box_names.find(name)
}
