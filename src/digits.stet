// Reads the short numbers that fill a tally sheet.
import ./format { count_in }

// Reads up to four digits at once, with no branch on how many there are.
pub inline fn short_count(bytes: [u8], start: Size, end: Int) -> u32? {
  claim if result is some(count) {
    start <= end <= bytes.size and count_in(bytes[start..end]) == Int(count)
  }

  size = end - start
  if not (0 <= size <= 4 and start + 4 <= bytes.size) { return none }
  first_digits(bytes.load_le32(start), size)
}

spec fn byte_of(word: u32, at: Int) -> Int {
  match at {
    0 => word & 0xff
    1 => (word >> 8) & 0xff
    2 => (word >> 16) & 0xff
    else => word >> 24
  }
}

// The word's first `size` bytes are digits, and `count` is the number that they make.
spec fn spells(word: u32, size: Int, count: u32) -> Bool {
  (a, b, c, d) =
    (byte_of(word, 0) - '0', byte_of(word, 1) - '0', byte_of(word, 2) - '0', byte_of(word, 3) - '0')
  match size {
    0 => count == 0
    1 => 0 <= a <= 9 and count == a
    2 => 0 <= a <= 9 and 0 <= b <= 9 and count == 10 * a + b
    3 => 0 <= a <= 9 and 0 <= b <= 9 and 0 <= c <= 9 and count == 100 * a + 10 * b + c
    else => 0 <= a <= 9
      and 0 <= b <= 9
      and 0 <= c <= 9
      and 0 <= d <= 9
      and count == 1000 * a + 100 * b + 10 * c + d
  }
}

// Returns the number in the word's first `size` bytes, if they're all digits.
inline fn first_digits(word: u32, size: Int) -> u32? {
  require 0 <= size <= 4
  claim if result is some(count) { spells(word, size, count) } by bits

  digits = u32.wrap(u64(word ^ 0x3030_3030) << (32 - 8 * size))
  if (digits | (digits +% 0x7676_7676)) & 0x8080_8080 != 0 { return none }
  pairs = (digits * 10 + (digits >> 8)) & 0x00ff_00ff
  (pairs & 0xff) * 100 + (pairs >> 16)
}
