// Finds the number of a given rank among very many, while keeping only a few of them.
//
// The numbers are independent draws, so those that have come so far show roughly where that rank
// will end up. Only a window around there is kept, and the numbers below it are just counted. The
// answer is exact, unless the window turns out to have missed it, and then there's none.
import masks
import cpu/simd512
import sorted/numbers

// Until then, the window is narrowed each time that the count of numbers doubles.
const most_between_narrowings = 50_000

pub type Search {
  rank: Size,    // counted from 0
  total: Size,   // how many numbers there will be
  caution: F64,  // how far the window reaches each way, in standard deviations
  window: Window = Window { low: 0, high: u32.max_value() },
  seen: Size = 0,
  narrowed_at: Size = 0,
}

// The numbers at its ends are only counted too, since there may be any number of ties.
type Window {
  low: u32,
  high: u32,
  under: Size = 0,
  at_low: Size = 0,
  between: List<u32> = [],
  at_high: Size = 0,
}

pub fn Search.new(rank: Size, total: Size, caution: F64) -> Search {
  Search { rank, total, caution }
}

// Adds those of the numbers whose bits are set in `wanted`.
pub simd fn Search.add(edit self, found: [u32; 64], wanted: u64) {
  simd512.enable()
  high = @window.high
  var left = wanted & masks.bitmask_x64(at => found[at] <= high)
  while left != 0 {
    @window.add(found[masks.first_set_bit(left)], 1)
    left = masks.clear_first_set_bit(left)
  }

  @seen += wanted.count_ones()
  if @seen - @narrowed_at > min(@narrowed_at, most_between_narrowings) { @narrow() }
}

// Call this when all of the numbers have been added.
pub fn Search.answer(edit self) -> u32? {
  numbers.sort_u32s(edit @window.between)
  @window.at_rank(@rank)
}

fn Search.narrow(edit self) {
  @narrowed_at = @seen
  expected = F64(@seen) * F64(@rank) / F64(@total)
  reach = @caution * (expected.sqrt() + 1.0)
  numbers.sort_u32s(edit @window.between)
  low = @window.at_rank((expected - reach).to_int_clamped(-1, @seen)) else @window.low
  high = @window.at_rank((expected + reach).to_int_clamped(0, @seen)) else @window.high
  @window.narrow(low, high)
}

fn Window.narrow(edit self, low: u32, high: u32) {
  var narrower = Window { low, high, under: @under }
  narrower.add(@low, @at_low)
  narrower.add(@high, @at_high)
  var kept = replace(edit @between, [])
  for number in kept {
    if not (low < number < high) { narrower.add(number, 1) }
  }

  kept.retain(number => low < number < high)
  self = Window { ..narrower, between: kept }
}

inline fn Window.add(edit self, number: u32, times: Size) {
  if number < @low {
    @under += times
  } else if number == @low {
    @at_low += times
  } else if number < @high {
    @between.grow_by(times, number)
  } else if number == @high {
    @at_high += times
  }
}

// `between` has to be sorted. Returns none for a rank that's outside the window.
fn Window.at_rank(self, rank: Int) -> u32? {
  at = rank - @under - @at_low
  if rank < @under or at >= @between.size + @at_high { return none }
  if at < 0 { @low } else { @between.get(at) else @high }
}
