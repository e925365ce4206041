// What the text of an input file means. Only claims use this, so it's as plain as it can be.
import csv
import unicode

// A row's cells, without the spaces around them.
pub type Row = [[u8]]

// The heading row, and then the others. Rows that have nothing in them are left out.
pub spec fn rows_of(text: Str) -> [Row] { rows_from(text.bytes, 0) }

pub spec fn rows_from(text: [u8], at: Int) -> [Row] {
  decreases text.size - at

  if not (0 <= at < text.size) { return [] }
  row = typed_cells(text, at).map(cell => trimmed(cell))
  rest = rows_from(text, row_end(text, at, false))
  if every cell in row { cell.size == 0 } { rest } else { [row] + rest }
}

pub spec fn typed_cells(text: [u8], at: Int) -> [[u8]] {
  require 0 <= at <= text.size

  if is_simple(text, at) { simple_cells(text, at) } else { quoted_cells(text, at) }
}

// Any other row means what the csv library says. The LF before it keeps its first character from
// being taken for a byte-order mark.
pub spec fn quoted_cells(text: [u8], at: Int) -> [[u8]] {
  require 0 <= at <= text.size

  row = text[max(at - 1, 0)..row_end(text, at, false)]
  csv.table_of(csv.without_bom(row, true), ',').first() else []
}

// Where the first cell of the row at `at` starts, which is after any byte-order mark.
pub spec fn cells_start(text: [u8], at: Int) -> Int {
  if at == 0 and text.starts_with("\u{feff}") { 3 } else { at }
}

pub spec fn is_special(byte: u8) -> Bool { byte == '\n' or byte == '\r' or byte == '"' }

// Where the first LF, CR or quote from `at` on is, or else the end of the text.
pub spec fn next_special(text: [u8], at: Int) -> Int {
  require 0 <= at <= text.size
  decreases text.size - at
  claim at <= result <= text.size
  claim every before in at..result { not is_special(text[before]) }
  claim result == text.size or is_special(text[result])

  if at == text.size or is_special(text[at]) { at } else { next_special(text, at + 1) }
}

// A simple row has no quote, and no CR but the one in a CR LF.
pub spec fn is_simple(text: [u8], at: Int) -> Bool {
  require 0 <= at <= text.size

  rest = text[next_special(text, cells_start(text, at))..]
  rest.size == 0 or rest[0] == '\n' or (rest.size > 1 and rest[0] == '\r' and rest[1] == '\n')
}

// The cells of a simple row are what's between its commas.
pub spec fn simple_cells(text: [u8], at: Int) -> [[u8]] {
  require 0 <= at <= text.size

  start = cells_start(text, at)
  text[start..next_special(text, start)].parts(',')
}

// A row ends after the first LF that isn't in quotes.
pub spec fn row_end(text: [u8], at: Int, is_in_quotes: Bool) -> Int {
  require 0 <= at <= text.size
  decreases text.size - at
  claim min(at + 1, text.size) <= result <= text.size

  if at == text.size { return at }
  if text[at] == '\n' and not is_in_quotes { return at + 1 }
  row_end(text, at + 1, is_in_quotes != (text[at] == '"'))
}

// A cell as it was typed, without the spaces around it.
pub spec fn trimmed(typed: [u8]) -> [u8] {
  if typed.size <= 1 << 48 and is_utf8(typed) { unicode.trim(typed).bytes } else { typed }
}

// The number in a cell, where a blank is 0.
pub spec fn count_in(cell: [u8]) -> Int? {
  if cell.size == 0 { 0 } else { cell.parse_digits(10) }
}

// Cells are cut at ASCII characters, so they're always text.
pub spec fn as_text(cell: [u8]) -> Str {
  if cell.size <= 1 << 48 and is_utf8(cell) { cell } else { "" }
}

// A heading in lower case.
pub spec fn heading_key(heading: [u8]) -> [u8] { unicode.name_key(as_text(heading)).bytes }

// The row's cell in the column that has this heading, or a blank if there's no such column.
pub spec fn cell_under(key: [u8], headings: Row, row: Row) -> [u8] {
  column = headings.find_where(heading => heading_key(heading) == key) else return []
  row.get(column) else []
}
