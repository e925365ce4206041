// Finds who got a random one of a tallied box's votes.
//
// The answer is the candidate at whom a fraction runs out, as their shares are taken from it in
// turn. That's nearly always clear from one vector comparison with the shares' running totals.
import masks
import ./streams
import ./weighted { Shares }

// The running totals are in steps of 1 / `scale`.
const scale = 65_536

// The candidates whose totals are compared at once.
const block = 32

pub type Favorites {
  totals: List<[u16; block]>,  // by block, and then by row
  margin: u32,                 // the steps by which rounding might carry a fraction across a total
}

pub fn Favorites.new(shares: Shares) -> Favorites {
  var totals =
    List.filled(shares.candidates.ceil_div(block) * shares.rows, [u16.max_value(); block])
  for row in 0..shares.rows {
    var total = 0.0
    for candidate in 0..shares.candidates {
      total += F64(shares.get(candidate, row))
      totals[candidate / block * shares.rows + row][candidate % block] =
        u16((total * scale).to_int_clamped(0, scale - 1))
    }
  }

  // The fraction and each subtraction are rounded by up to 2^-25, which is 1 / 512 of a step.
  Favorites { totals, margin: u32(1 + shares.candidates / 512) }
}

// The shares add up to 1 only roughly, so from here up, random bits may give a vote that's
// nobody's.
pub fn Favorites.doubtful_from(self) -> u64 { u64(max(scale - 1 - Int(@margin), 0)) << 48 }

// Returns what `scan` does, for bits that are below `doubtful_from`.
pub inline fn Favorites.find(self, shares: Shares, row: Size, bits: u64) -> u32 {
  if find_in_block(@totals[row], bits, @margin) is some(candidate) { return candidate }
  @find_further(shares, row, bits)
}

// Returns none if the answer is in another block, or too close to call.
inline fn find_in_block(totals: [u16; block], bits: u64, margin: u32) -> u32? {
  step = Int(bits >> 48)
  passed = u16(max(step - margin, 0))
  at = masks.bitmask_x32(k => totals[k] < passed).count_ones()
  if at < block and totals[at] > step + margin { u32(at) } else { none }
}

simd fn Favorites.find_further(self, shares: Shares, row: Size, bits: u64) -> u32 {
  var at = row, first = u32(0)
  while at + shares.rows < @totals.size and @totals[at][block - 1] < Int(bits >> 48) - @margin {
    (at, first) = (at + shares.rows, first + block)
  }

  if find_in_block(@totals[at], bits, @margin) is some(candidate) { return first + candidate }
  u32(scan(shares, row, bits) else panic("a fraction that's well below 1 runs out"))
}

pub fn scan(shares: Shares, row: Size, bits: u64) -> Size? {
  var vote = F32(streams.fraction(bits))
  for candidate in 0..shares.candidates {
    vote -= shares.get(candidate, row)
    if vote < 0.0 { return candidate }
  }

  none
}
