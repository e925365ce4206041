// Why a window can stand for all of the numbers: it knows how many are below any limit inside it.
part of percentile

spec fn Window.is_valid(self) -> Bool {
  @low <= @high and every number in @between { @low < number < @high }
}

spec fn Window.is_sorted(self) -> Bool { is_ascending(@between) }

spec fn is_ascending(all: [u32]) -> Bool {
  every j in 0..all.size {
    every i in 0..j { all[i] <= all[j] }
  }
}

// How many numbers it has been given that are below `limit`.
spec fn Window.below(self, limit: Int) -> Int {
  @under
    + (if @low < limit { @at_low } else { 0 })
    + @between.count(each => each < limit)
    + (if @high < limit { @at_high } else { 0 })
}

spec fn Window.stands_for(self, all: [u32]) -> Bool {
  @is_valid()
    and every limit in @low..=@high + 1 { @below(limit) == all.count(each => each < limit) }
}

proof fn one_more(before: Window, after: Window, all: [u32], number: u32) {
  require before.stands_for(all),
    after.is_valid(),
    after.low == before.low,
    after.high == before.high
  require every limit in after.low..=after.high + 1 {
    after.below(limit) == before.below(limit) + if number < limit { 1 } else { 0 }
  }

  claim after.stands_for(all + [number])
}

proof fn choose_next(found: [u32], wanted: u64, at: Int) {
  require 0 <= at < found.size
  claim chosen(found[..at + 1], wanted)
    == chosen(found[..at], wanted) + if has_bit(wanted, at) { [found[at]] } else { [] }
}

// The numbers above a window make no difference to it.
proof fn pass_over(window: Window, earlier: [u32], found: [u32], wanted: u64, from: Int, to: Int) {
  require 0 <= from <= to <= found.size, window.stands_for(earlier + chosen(found[..from], wanted))
  require every at in from..to { not has_bit(wanted, at) or found[at] > window.high }
  decreases to
  claim window.stands_for(earlier + chosen(found[..to], wanted))

  if from < to {
    pass_over(window, earlier, found, wanted, from, to - 1)
    choose_next(found, wanted, to - 1)
  }
}

proof fn sorted_counts(all: [u32], at: Int) {
  require is_ascending(all), 0 <= at < all.size
  claim all.count(each => each < all[at]) <= at < all.count(each => each < all[at] + 1)
}
