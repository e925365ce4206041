// Finds the number of a given rank among very many, while keeping only a few of them.
//
// The numbers are independent draws, so those that have come so far show roughly where that rank
// will end up. Only a window around there is kept, and the numbers below it are just counted. The
// answer is exact, unless the window turns out to have missed it, and then there's none.
import masks
import cpu/simd512
import sorted/numbers

part proofs/percentile

// The window is narrowed each time that the count of numbers doubles, or grows by this many if that
// comes first.
const most_between_narrowings = 50_000

// `number` is the one that a sort of them all would put at `rank`.
pub spec fn is_at_rank(number: u32, rank: Int, all: [u32]) -> Bool {
  all.count(each => each < number) <= rank < all.count(each => each <= number)
}

// Those of the numbers whose bits are set in `wanted`.
pub spec fn chosen(found: [u32], wanted: u64) -> [u32] {
  range_list(0, found.size).filter(at => has_bit(wanted, at)).map(at => found[at])
}

pub type Search {
  pub readonly rank: Size,  // counted from 0
  total: Size,              // how many numbers there will be
  caution: F64,             // how far the window reaches each way, in standard deviations
  window: Window = Window { low: 0, high: u32.max_value() },
  seen: Size = 0,
  narrowed_at: Size = 0,
  pub readonly added: ProofOnly<List<u32>> = proof_only([]),
}
  claim @window.stands_for(@added)

// The numbers at its ends are only counted too, since there may be any number of ties.
type Window {
  low: u32,
  high: u32,
  under: Size = 0,
  at_low: Size = 0,
  between: List<u32> = [],
  at_high: Size = 0,
}

pub fn Search.new(rank: Size, total: Size, caution: F64) -> Search {
  claim result.rank == rank and result.added.size == 0

  Search { rank, total, caution }
}

// Adds those of the numbers whose bits are set in `wanted`.
pub simd fn Search.add(edit self, found: [u32; 64], wanted: u64) {
  claim @added == old @added + chosen(found, wanted) and @rank == old @rank

  simd512.enable()
  high = @window.high
  var left = wanted & masks.bitmask_x64(at => found[at] <= high)
  spec var from = 0
  while left != 0 {
    invariant every at in 0..64 {
      has_bit(left, at) == (at >= from and has_bit(wanted, at) and found[at] <= high)
    }

    // The window stands for the numbers before `from`, even those that were too high to add.
    invariant @window.stands_for(@added + chosen(found[..from], wanted))

    at = masks.first_set_bit(left)
    proof pass_over(@window, @added, found, wanted, from, at)
    proof choose_next(found, wanted, at)
    spec before = @window
    @window.add(found[at], 1)
    proof one_more(before, @window, @added + chosen(found[..at], wanted), found[at])
    left = masks.clear_first_set_bit(left)
    spec from = at + 1
  }

  proof pass_over(@window, @added, found, wanted, from, 64)
  @added = proof_only(@added + chosen(found, wanted))
  @seen += wanted.count_ones()
  if @seen - @narrowed_at > min(@narrowed_at, most_between_narrowings) { @narrow() }
}

// Call this when all of the numbers have been added.
pub fn Search.answer(edit self) -> u32? {
  claim if result is some(number) { is_at_rank(number, @rank, @added) }
  claim @added == old @added and @rank == old @rank

  @window.sort()
  @window.at_rank(@rank)
}

fn Search.narrow(edit self) {
  claim @added == old @added and @rank == old @rank

  @narrowed_at = @seen
  expected = F64(@seen) * F64(@rank) / F64(@total)
  reach = @caution * (expected.sqrt() + 1.0)
  @window.sort()
  low = @window.at_rank((expected - reach).to_int_clamped(-1, @seen)) else @window.low
  high = @window.at_rank((expected + reach).to_int_clamped(0, @seen)) else @window.high
  @window.narrow(low, max(low, high))
}

fn Window.sort(edit self) {
  proved require @is_valid()
  claim @is_valid() and @is_sorted() and @low == old @low and @high == old @high
  claim every limit in @low..=@high + 1 { @below(limit) == (old self).below(limit) }

  numbers.sort_u32s(edit @between)
}

fn Window.narrow(edit self, low: u32, high: u32) {
  proved require @is_valid() and @low <= low <= high <= @high
  claim @is_valid() and @low == low and @high == high
  claim every limit in low..=high + 1 { @below(limit) == (old self).below(limit) }

  var narrower = Window { low, high, under: @under }
  narrower.add(@low, @at_low)
  narrower.add(@high, @at_high)
  var kept = replace(edit @between, [])
  spec at_ends = narrower
  for at, number in kept {
    invariant narrower.is_valid()
      and narrower.low == low
      and narrower.high == high
      and narrower.between.size == 0
    invariant every limit in low..=high + 1 {
      narrower.below(limit)
        == at_ends.below(limit) + kept[..at].count(each => each < limit and not (low < each < high))
    }

    if not (low < number < high) { narrower.add(number, 1) }
  }

  kept.retain(number => low < number < high)
  self = Window { ..narrower, between: kept }
}

inline fn Window.add(edit self, number: u32, times: Size) {
  proved require @is_valid()
  claim @is_valid() and @low == old @low and @high == old @high
  claim every limit in @low..=@high + 1 {
    @below(limit) == (old self).below(limit) + if number < limit { times } else { 0 }
  }

  claim @low < number < @high or @between == old @between

  if number < @low {
    @under += times
  } else if number == @low {
    @at_low += times
  } else if number < @high {
    @between.grow_by(times, number)
  } else if number == @high {
    @at_high += times
  }
}

// Returns none for a rank that's outside the window.
fn Window.at_rank(self, rank: Int) -> u32? {
  proved require @is_valid() and @is_sorted()
  claim if result is some(number) {
    @low <= number <= @high and @below(number) <= rank < @below(number + 1)
  }

  claim (result is not none) == (@below(@low) <= rank < @below(@high + 1))

  at = rank - @under - @at_low

  if rank < @under or at >= @between.size + @at_high { return none }
  if at < 0 { @low } else { @between.get(at) else @high }
}

// `is_at_rank` allows one answer, which is that of a plain sort.
pub proof fn agrees_with_a_sort(all: [u32], sorted: [u32], rank: Int, number: u32) {
  require is_permutation(sorted, all), is_ascending(sorted), is_at_rank(number, rank, all)
  claim 0 <= rank < sorted.size and sorted[rank] == number

  sorted_counts(sorted, rank)
}
