// How large each box is, by the `ballots` and `electorate` columns of the list of boxes.
import ./format { Row, cell_under, heading_key }
import ./input { Grid, Mistake }

// A box is estimated if its ballots aren't given.
pub type BoxSize = given(ballots: u32, electorate: u32?) | estimated(electorate: u32)

// The size has the numbers that are in the row.
pub spec fn is_size_in(size: BoxSize, headings: Row, row: Row) -> Bool {
  ballots = cell_under("ballots", headings, row)
  electorate = cell_under("electorate", headings, row)
  match size {
    :given(count, electors) =>
      ballots.parse_digits(10) == Int(count) and is_electorate_in(electors, electorate)
    :estimated(electors) => ballots.size == 0 and electorate.parse_digits(10) == Int(electors)
  }
}

// A cell that isn't a count gives no electorate.
spec fn is_electorate_in(electorate: u32?, cell: [u8]) -> Bool {
  if electorate is some(count) { cell.parse_digits(10) == Int(count) } else { not is_count(cell) }
}

spec fn is_count(cell: [u8]) -> Bool {
  cell.parse_digits(10) is some(number) and number <= 4_294_967_295
}

pub spec fn has_fair_electorate(headings: Row, row: Row) -> Bool {
  cell = cell_under("electorate", headings, row)
  cell.size == 0 or is_count(cell)
}

// A bad electorate only matters if some box is estimated, which may be in a later row.
pub type Electorates =
  | unneeded             // No box is estimated so far, and no electorate is bad.
  | bad(first: Mistake)  // No box is estimated so far, and the first that is will stop the run.
  | needed               // A box is estimated, so a bad electorate stops the run at once.

// Reads the size in each row of a file, from the top down.
pub type SizeReader {
  ballots_column: Int?,
  electorate_column: Int?,
  pub readonly electorates: Electorates = :unneeded,
}

pub spec fn SizeReader.has_columns_of(self, headings: Row) -> Bool {
  @ballots_column == headings.find_where(heading => heading_key(heading) == "ballots")
    and @electorate_column == headings.find_where(heading => heading_key(heading) == "electorate")
}

// The file needs one of the two columns.
pub fn SizeReader.new(grid: Grid) -> SizeReader {
  claim if succeeds { result.has_columns_of(grid.heading_row()) }

  electorate_column = grid.find_column("electorate")
  ballots_column: Int? = if electorate_column is none {
    grid.column("ballots")
  } else {
    grid.find_column("ballots")
  }

  SizeReader { ballots_column, electorate_column }
}

// Returns the size in the grid's latest row, which is that of the box called `name`.
pub fn SizeReader.read(edit self, grid: Grid, name: Str) -> BoxSize {
  spec headings = grid.heading_row()
  proved require @has_columns_of(headings) and grid.row().size == headings.size
  claim @has_columns_of(headings)
  claim if succeeds { is_size_in(result, headings, grid.row()) }

  // Neither an estimated box nor a bad electorate is forgotten.
  claim if succeeds and (result is :estimated(_) or old @electorates is :needed) {
    @electorates is :needed
  }

  claim if succeeds and @electorates is not :bad(_) {
    old @electorates is not :bad(_) and has_fair_electorate(headings, grid.row())
  }

  if @read_ballots(grid) is some(ballots) { return :given(ballots, @read_electorate(grid)) }

  if @electorates is :bad(first) { fail first }
  @electorates = :needed
  electorate = @read_electorate(grid)
    else fail grid.mistake("box \"{name}\" has neither ballots nor an electorate")
  :estimated(electorate)
}

// The ballots can only be left blank in a file that has electorates.
fn SizeReader.read_ballots(self, grid: Grid) -> u32? {
  column = try @ballots_column
  if @electorate_column is not none and grid.cell(column).is_empty() { return none }
  grid.count(column)
}

// Returns none for a blank, and for a bad electorate that doesn't matter yet.
fn SizeReader.read_electorate(edit self, grid: Grid) -> u32? {
  cell = grid.cell(try @electorate_column)
  if cell.is_empty() { return none }
  if cell.parse_digits(10) is some(number) and u32.of(number) is some(count) { return count }

  match @electorates {
    :unneeded => @electorates = :bad(bad_electorate(grid, cell))
    :bad(_) => {}
    :needed => fail bad_electorate(grid, cell)
  }

  none
}

fn bad_electorate(grid: Grid, cell: Str) -> Mistake {
  grid.mistake("the electorate is \"{cell}\", which isn't a number of electors")
}
