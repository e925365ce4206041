// What the text of an input file means. Only claims use this, so it's as plain as it can be.
import unicode

// A cell as it was typed, without the spaces around it.
pub spec fn trimmed(typed: [u8]) -> [u8] {
  if typed.size <= 1 << 48 and is_utf8(typed) { unicode.trim(typed).bytes } else { typed }
}

// The number in a cell, where a blank is 0.
pub spec fn count_in(cell: [u8]) -> Int? {
  if cell.size == 0 { 0 } else { cell.parse_digits(10) }
}
