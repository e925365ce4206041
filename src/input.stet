// What the two input files have in common. Both are CSV, typed in a hurry, with a heading row.
//
// A file is read a row at a time. Most rows are just split at their commas, and one with a quote or
// a stray CR is left to quoted_row.stet.
import masks
import unicode
import ./digits { short_count }
import ./format { Row, count_in, is_special, trimmed }
import ./quoted_row { QuotedRow }

part proofs/input

// A mistake in an input file.
pub data Mistake { line: Int, message: Text }

// A file that's being read, and its latest row.
pub type Grid {
  text: Str,
  pub readonly headings: List<Text> = [],
  heading_line: Int = 1,
  at: Size = 0,  // where the next row starts
  next_line: Int = 1,
  pub readonly line: Int = 1,
  cells: Size = 0,
  edges: List<Size> = [],   // Cell n of a simple row runs from edge n to just before edge n + 1.
  quoted: List<Text> = [],  // the cells of any other row
}

// The cells of the latest row.
pub spec fn Grid.row(self) -> Row { @typed_row().map(cell => trimmed(cell)) }

// The rows that come after it.
pub spec fn Grid.remaining(self) -> [Row] { format.rows_from(@text.bytes, @at) }

pub spec fn Grid.heading_row(self) -> Row { @headings.map(name => name.bytes) }

spec fn Grid.typed_row(self) -> [[u8]] { range_list(0, @cells).map(column => @typed(column)) }

spec fn Grid.typed(self, column: Int) -> [u8] {
  if @quoted.size > 0 { return @quoted.get(column)?.bytes else [] }
  between_edges(@text.bytes, @edges, column)
}

spec fn between_edges(bytes: [u8], edges: [Size], column: Int) -> [u8] {
  if 0 <= column < edges.size - 1 and edges[column] <= edges[column + 1] - 1 <= bytes.size {
    bytes[edges[column]..edges[column + 1] - 1]
  } else {
    []
  }
}

// Passes `parse` a grid that's at its heading row. If the file isn't a table at all, that's the
// mistake to report, wherever it is, so a bad file is read again to look for one.
pub fn read<T: Owned>(text: Str, parse: fn(edit Grid) -> T fails Mistake) -> T {
  {
    var grid = Grid.at_heading(text)
    parse(edit grid)
  } catch mistake {
    // These are two passes, so that a mistake in the quotes is reported before any other, even
    // one that's above it.
    check_quotes(text)
    check_shape(text)
    fail mistake
  }
}

fn check_quotes(text: Str) {
  var grid = Grid { text }
  while grid.next_filled() {}
}

// There has to be a fair heading row, and a cell for each heading in every other row.
fn check_shape(text: Str) {
  var grid = Grid.at_heading(text)
  while grid.next() {}
}

fn Grid.at_heading(text: Str) -> Grid {
  claim if succeeds {
    format.rows_of(text) == [result.heading_row()] + result.remaining()
  }

  var grid = Grid { text }
  if not grid.next_filled() {
    fail Mistake { line: 1, message: "the heading row is missing" }
  }

  grid.headings = List.filled_by(grid.cells, column => copy grid.cell(column))
  grid.heading_line = grid.line
  var keys = Set<Text>()
  for name in grid.headings {
    if not name.is_empty() and not keys.add(unicode.name_key(name)) {
      fail grid.mistake("two columns are headed \"{name}\"")
    }
  }

  grid
}

// Moves to the next row, which has a cell for each heading. Returns false at the end.
pub fn Grid.next(edit self) -> Bool {
  claim if succeeds {
    old @remaining() == if result { [@row()] + @remaining() } else { [] }
  }

  claim if succeeds {
    if result { @row().size == @headings.size } else { @remaining().size == 0 }
  }

  claim @headings == old @headings

  if not @next_filled() { return false }
  if @cells != @headings.size {
    fail @mistake("expected {@headings.size.with_noun("cell")}, found {@cells}")
  }

  true
}

// Passes over the rows that have nothing in them.
fn Grid.next_filled(edit self) -> Bool {
  claim if succeeds {
    old @remaining() == if result { [@row()] + @remaining() } else { [] }
  }

  claim if succeeds and not result { @remaining().size == 0 }

  while @at < @text.size {
    invariant @remaining() == old @remaining()

    spec start = @at
    @line = @next_line
    if not @split_simple_row() { @read_quoted_row() }
    prove @typed_row() == format.typed_cells(@text.bytes, start)
    for column in 0..@cells {
      invariant every earlier in 0..column { @row()[earlier].size == 0 }

      if not @cell(column).is_empty() { return true }
    }
  }

  false
}

pub const byte_order_mark = "\u{feff}"

// Returns false, without moving on, if the row isn't a simple one.
simd fn Grid.split_simple_row(edit self) -> Bool {
  proved require @at <= @text.size
  claim result == format.is_simple(@text.bytes, old @at)
  claim if result {
    @typed_row() == format.simple_cells(@text.bytes, old @at)
      and @at == format.row_end(@text.bytes, old @at, false)
  } else {
    @at == old @at
  }

  bytes = @text.bytes
  var at = if @at == 0 and @text.starts_with(byte_order_mark) { byte_order_mark.size } else { @at }
  spec start = at
  var found: Size = 1, stop: Int = 64
  @edges.grow_to(1, 0)
  @edges[0] = at
  while stop == 64 {
    // The scan stops at the first LF, CR or quote.
    invariant every before in start..at { not is_special(bytes[before]) }
    invariant stop == 64 or at == bytes.size or is_special(bytes[at])

    // Each comma so far has its edge.
    invariant marks_commas(@edges, found, bytes, start, at)

    (commas, size) = scan_block(bytes, at)
    @edges.grow_to(found + 65, 0)
    var left = commas
    spec var from = 0
    while left != 0 {
      invariant 0 <= from <= size and 0 < found and found + 65 - from <= @edges.size
      invariant every k in 0..64 { has_bit(left, k) == (k >= from and has_bit(commas, k)) }
      invariant marks_commas(@edges, found, bytes, start, at + from)

      comma = masks.first_set_bit(left)
      prove every between in at + from..at + comma {
        not has_bit(commas, between - at) and bytes[between] != ','
      }

      @edges[found] = at + comma + 1
      found += 1
      left = masks.clear_first_set_bit(left)
      spec from = comma + 1
    }

    stop = size
    at += stop
  }

  ending = match bytes[at..] {
    [] => 0
    ['\n', ..] => 1
    ['\r', '\n', ..] => 2
    else => return false
  }

  proof simple_row_ends(bytes, @at, at, ending)
  @edges[found] = at + 1
  proof edges_give_parts(@edges, found, bytes, start, at)
  (@cells, @at) = (found, at + ending)
  @next_line += 1
  @quoted.clear()
  true
}

// Returns a bit for each comma before the first LF, CR or quote, and how many bytes come before
// that. It looks at 64 bytes at most.
inline fn scan_block(bytes: [u8], at: Size) -> (u64, Int) {
  proved require at <= bytes.size
  claim 0 <= result.1 <= 64 and at + result.1 <= bytes.size
  claim every before in at..at + result.1 { not is_special(bytes[before]) }
  claim result.1 == 64 or at + result.1 == bytes.size or is_special(bytes[at + result.1])
  claim every k in 0..64 {
    has_bit(result.0, k) == (k < result.1 and bytes[at + k] == ',')
  }

  var block = [u8('\n'); 64]
  if at + 64 <= bytes.size {
    for k in 0..64 { block[k] = bytes[at + k] }
  } else {
    block[..bytes.size - at].copy_from(bytes[at..])
  }

  prove every k in 0..64 {
    block[k] == if at + k < bytes.size { bytes[at + k] } else { '\n' }
  }

  stops = masks.bitmask_x64(k => (block[k] == '\n') | (block[k] == '\r') | (block[k] == '"'))
  commas = masks.bitmask_x64(k => block[k] == ',')
  size = masks.first_set_bit(stops)
  (before_first(commas, stops), size)
}

// Returns the bits that come before the first of `stops`.
inline fn before_first(bits: u64, stops: u64) -> u64 {
  claim every k in 0..64 {
    has_bit(result, k) == (has_bit(bits, k) and k < masks.first_set_bit(stops))
  } by bits

  bits & (stops -% 1) & ~stops
}

fn Grid.read_quoted_row(edit self) {
  proved require @at <= @text.size
  claim if succeeds {
    @typed_row() == format.quoted_cells(@text.bytes, old @at)
      and @at == format.row_end(@text.bytes, old @at, false)
  }

  row = QuotedRow(@text, @at, @line)
  @quoted = row.cells()
  (@cells, @at) = (@quoted.size, row.end)
  @next_line = row.line_at(row.end)
}

pub fn Grid.mistake(self, message: Str) -> Mistake { Mistake { line: @line, message } }

pub fn Grid.heading_mistake(self, message: Str) -> Mistake {
  Mistake { line: @heading_line, message }
}

// `key` is the heading in lower case.
pub fn Grid.find_column(self, key: Str) -> Int? {
  claim @heading_row().find_where(heading => format.heading_key(heading) == key.bytes) == result

  @headings.find_where(name => unicode.name_key(name) == key)
}

// The same, for a column that has to be there.
pub fn Grid.column(self, key: Str) -> Int {
  claim if succeeds {
    @heading_row().find_where(heading => format.heading_key(heading) == key.bytes) == result
  }

  @find_column(key) else fail @heading_mistake("there's no \"{key}\" column")
}

// Returns a cell of the row, without the spaces around it.
pub fn Grid.cell(self, column: Int) -> Str {
  claim if column < @row().size { result.bytes == @row()[column] }

  unicode.trim(
    if @quoted.is_empty() {
      @text[@edges[column]..@edges[column + 1] - 1]
    } else {
      @quoted[column][..]
    }
  )
}

pub fn Grid.filled_cell(self, column: Int) -> Str {
  claim if column < @row().size {
    if @row()[column].size == 0 { fails } else { succeeds and result.bytes == @row()[column] }
  }

  cell = @cell(column)
  if cell.is_empty() { fail @mistake("\"{@headings[column]}\" is blank") }
  cell
}

// Reads a number of ballots.
pub fn Grid.count(self, column: Int) -> u32 {
  claim if column < @row().size {
    if @row()[column].parse_digits(10) is some(number) and number <= 4_294_967_295 {
      succeeds and result == number
    } else {
      fails
    }
  }

  cell = @filled_cell(column)
  if cell.parse_digits(10) is some(number) and u32.of(number) is some(count) { return count }
  fail @mistake("\"{@headings[column]}\" is \"{cell}\", which isn't a number of ballots")
}

// The same, but a blank cell is 0.
pub fn Grid.count_or_zero(self, column: Int) -> u32 {
  claim if succeeds and column < @row().size { count_in(@row()[column]) == Int(result) }

  if @cell(column).is_empty() { 0 } else { @count(column) }
}

// Does that for a run of cells, from the column `first` on.
pub fn Grid.read_counts(self, first: Size, edit counts: [u32]) {
  claim if succeeds and first + counts.size <= @row().size {
    every at, count in counts { count_in(@row()[first + at]) == Int(count) }
  }

  var done: Size = 0
  if @quoted.is_empty() {
    done = short_counts(@text.bytes, @edges[first..=first + counts.size], edit counts)
  }

  prove every at in 0..done { count_in(trimmed(@typed(first + at))) == Int(counts[at]) }

  for at in done..counts.size { counts[at] = @count_or_zero(first + at) }
}

// Returns how many cells it read, before one that wasn't just a short number.
fn short_counts(bytes: [u8], edges: [Size], edit counts: [u32]) -> Size {
  require edges.size == counts.size + 1
  claim result <= counts.size
  claim every at in 0..result { count_in(between_edges(bytes, edges, at)) == Int(counts[at]) }

  for at in 0..counts.size {
    counts[at] = short_count(bytes, edges[at], edges[at + 1] - 1) else return at
  }

  counts.size
}

// Returns at least the number of rows that are left.
pub fn Grid.most_rows(self) -> Size {
  rest = @text.bytes[@at..]
  min(rest.count(byte => byte == '\n'), rest.size / @headings.size) + 1
}
