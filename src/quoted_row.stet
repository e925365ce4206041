// Reads a row that has a quote or a stray CR. The csv library says what its cells are, but two
// kinds of stray quote that it would accept are refused, since they'd lose the rows between them.
import csv
import unicode
import ./format
import ./input { Mistake, byte_order_mark }

// The row is `file[start..end]`, and begins on `line`.
pub type QuotedRow { file: Str, start: Size, pub readonly end: Size, line: Int }
  claim @start <= @end <= @file.size and @end == format.row_end(@file.bytes, @start, false)

pub fn QuotedRow.new(file: Str, start: Size, line: Int) -> QuotedRow {
  proved require start <= file.size

  QuotedRow { file, start, end: row_end(file.bytes, start), line }
}

// A row ends after the first LF that isn't in quotes.
fn row_end(file: [u8], start: Size) -> Size {
  proved require start <= file.size
  claim result == format.row_end(file, start, false)

  var is_in_quotes = false
  for at in start..file.size {
    // Going on from here finds the same end as going from the row's start.
    invariant format.row_end(file, at, is_in_quotes) == format.row_end(file, start, false)

    if file[at] == '"' { is_in_quotes = not is_in_quotes }
    if file[at] == '\n' and not is_in_quotes { return at + 1 }
  }

  file.size
}

// `at` is a position in the file, from the row's start to its end.
pub fn QuotedRow.line_at(self, at: Size) -> Int {
  @line + @file.bytes[@start..at].count(byte => byte == '\n')
}

pub fn QuotedRow.cells(self) -> List<Text> {
  @refuse_ditto_mark()
  cells = @cells_before(@end) else panic("a line with a quote or a stray CR is a row or a mistake")
  @refuse_joined_rows(cells.size)
  cells
}

// Returns what the csv library makes of the row, as far as `end`.
fn QuotedRow.cells_before(self, end: Size) -> List<Text>? {
  // The library is given the LF before the row, so that only the file's start can have a mark.
  (start, lines_before) = if @start == 0 { (0, 0) } else { (@start - 1, @line - 2) }
  var reader = csv.reader(@file[start..end], ',')
  has_row = reader.next() catch e {
    fail Mistake { line: lines_before + e.line, message: "{e.kind.message()}" }
  }

  if has_row { reader.row } else { none }
}

fn QuotedRow.refuse_ditto_mark(self) {
  var is_in_quotes = false
  for at in @start..@end {
    if @file[at] != '"' { continue }
    if not is_in_quotes and is_ditto_mark(@file, at) {
      _ = @cells_before(at)  // An earlier mistake comes first.
      fail Mistake {
        line: @line_at(at),
        message: "a cell starts with a quote that stands alone. Is it a ditto mark?",
      }
    }

    is_in_quotes = not is_in_quotes
  }
}

// The quote at `at` opens a cell, and has only spaces between it and a comma or the line's end.
fn is_ditto_mark(file: Str, at: Size) -> Bool {
  before = file[..at].trim_prefix(byte_order_mark)
  (_, after) = unicode.split_prefix_where(file[at + 1..], char => char.is_space() and char != '\n')
  (before.bytes is [] | [.., ','] | [.., '\n']) and (after.bytes is [] | [',', ..] | ['\n', ..])
}

// To CSV, all that's between two stray quotes is one cell, and the row that's left has as many
// cells as ever. What gives it away is that several of its lines have the commas of a whole row.
fn QuotedRow.refuse_joined_rows(self, cells: Size) {
  row = @file[@start..@end]
  if row.split('\n').filter(line => line.count(",") >= max(cells - 1, 1)).size > 1 {
    fail Mistake {
      line: @line,
      message: "a quote joins this row to a later one. Is it a ditto mark?",
    }
  }
}
