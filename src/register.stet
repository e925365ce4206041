// The list of every ballot box in the constituency, whether or not it has been opened.
import unicode
import ./box_size { BoxSize, SizeReader, has_fair_electorate, is_size_in }
import ./format { Row, as_text, cell_under }
import ./input { Grid }
import ./names { Names, has_no_repeats, key_of }

part proofs/register

// `district` is a position in the register's districts.
pub data BallotBox { name: Text, district: Size, size: BoxSize }

pub fn BallotBox.is_estimated(self) -> Bool { @size is :estimated(_) }

pub type Register {
  pub readonly districts: List<Text>,
  pub readonly boxes: List<BallotBox>,
  box_names: Names,
}
  // No box is listed twice, and no district is split in two by case or surrounding spaces.
  claim has_no_repeats(@boxes.map(box => key_of(box.name)))
  claim has_no_repeats(@districts.map(name => key_of(name)))
  // A mark that stands for the line above is never taken for a district.
  claim every name in @districts { has_letter_or_digit(name) }
  // Each box is in a district, and each district has a box.
  claim every box in @boxes { box.district < @districts.size }
  claim every district in 0..@districts.size {
    any box in @boxes { box.district == district }
  }
  claim @box_names.all() == @boxes.map(box => key_of(box.name))

fn has_letter_or_digit(name: Str) -> Bool {
  name.chars.any(char => unicode.is_letter(char) or unicode.is_digit(char))
}

// The box has the name, the district and the numbers that are in the row.
pub spec fn is_read_from(box: BallotBox, districts: [Text], headings: Row, row: Row) -> Bool {
  box.name.bytes == cell_under("box", headings, row)
    and districts.get(box.district) is some(district)
    and key_of(district) == key_of(as_text(cell_under("district", headings, row)))
    and is_size_in(box.size, headings, row)
}

// There's one box for each row, in the same order. If any is estimated, every electorate is blank
// or a count.
pub spec fn Register.lists(self, headings: Row, rows: [Row]) -> Bool {
  @boxes.size == rows.size
    and (every at, box in @boxes { is_read_from(box, @districts, headings, rows[at]) })
    and if any box in @boxes { box.is_estimated() } {
      every row in rows { has_fair_electorate(headings, row) }
    }
}

// Reads a file with the columns box and district, and ballots or electorate or both. Any others
// are ignored.
pub fn parse(text: Str) -> Register {
  spec file = format.rows_of(text)
  claim if succeeds { file.size > 0 and result.lists(file[0], file[1..]) }

  input.read(text, (edit grid) => parse_grid(edit grid))
}

fn parse_grid(edit grid: Grid) -> Register {
  spec headings = old grid.heading_row()
  spec rows = old grid.remaining()
  claim if succeeds { result.lists(headings, rows) }

  name_column = grid.column("box")
  district_column = grid.column("district")
  var sizes = SizeReader(grid), districts = Districts {}
  var boxes = List<BallotBox>(), box_names = Names()
  boxes.reserve(grid.most_rows())
  while grid.next() {
    invariant box_names.all() == boxes.map(box => key_of(box.name))
    invariant grid.heading_row() == headings and sizes.has_columns_of(headings)
    invariant boxes.size <= rows.size and grid.remaining() == rows[boxes.size..]
    invariant every at, box in boxes { is_read_from(box, districts.names, headings, rows[at]) }
    invariant if any box in boxes { box.is_estimated() } { sizes.electorates is :needed }
    invariant if sizes.electorates is not :bad(_) {
      every at in 0..boxes.size { has_fair_electorate(headings, rows[at]) }
    }

    prove grid.row() == rows[boxes.size]
    spec keys = box_names.all()
    prove keys.size == boxes.size  // So only a new name gets the position that's tested for below.
    name = grid.filled_cell(name_column)
    if box_names.add(name) != boxes.size { fail grid.mistake("box \"{name}\" is listed twice") }
    prove box_names.all() == keys + [key_of(name)]

    spec known = districts.names
    district = districts.add(grid.filled_cell(district_column), grid)
    next = BallotBox { name, district, size: sizes.read(grid, name) }
    proof one_more_box(boxes, next, known, districts.names, headings, rows)
    boxes.push(next)
  }

  if boxes.is_empty() { fail grid.heading_mistake("no boxes are listed") }
  Register { districts: take districts.names, boxes, box_names }
}

// The districts that have been read so far, each as its name was first typed.
type Districts { names: List<Text> = [], positions: Names = Names() }
  claim @positions.all() == @names.map(name => key_of(name))

// Returns the position of the district that's named in the grid's latest row, which may be new.
fn Districts.add(edit self, name: Str, grid: Grid) -> Size {
  claim if succeeds {
    result < @names.size and key_of(@names[result]) == key_of(name)
  }

  claim if succeeds and @names != old @names {
    @names == old @names + [name] and result == (old @names).size and has_letter_or_digit(name)
  }

  position = @positions.add(name)
  if position < @names.size { return position }

  @names.push(name)  // The names match their positions even if this one is refused.
  if not has_letter_or_digit(name) {
    fail grid.mistake("the district \"{name}\" has no letter or digit. Is it a ditto mark?")
  }

  position
}

// Returns the position of the box with this name, however it's capitalized.
pub fn Register.find(self, name: Str) -> Size? {
  claim if result is some(at) { at < @boxes.size }
  claim every at, box in @boxes { (result == at) == (key_of(box.name) == key_of(name)) }

  @box_names.find(name)
}
