// Why the contests agree with each candidate's own placing. A ranking is their votes, from the
// highest exact likely total down.
part of placings

spec fn is_ranking(ranking: [Rounded]) -> Bool {
  is_descending(ranking) and every each in ranking { each.low <= each.exact_likely <= each.high }
}

// Every range before `cut` is wholly above every range from there on.
spec fn splits_at(ranking: [Rounded], cut: Int) -> Bool {
  0 <= cut <= ranking.size and every i in 0..cut {
    every j in cut..ranking.size { ranking[j].high < ranking[i].low }
  }
}

// The lowest place that any of the first `count` could finish in.
spec fn worst_of_first(ranking: [Rounded], count: Int) -> Int {
  require count <= ranking.size

  if count <= 0 { return 0 }
  max(worst_of_first(ranking, count - 1), reaching(ranking, ranking[count - 1].low))
}

spec fn reaching(ranking: [Rounded], votes: Int) -> Int {
  ranking.count(each => each.high >= votes)
}

spec fn lowest_of_first(ranking: [Rounded], count: Int) -> Int {
  require 0 < count <= ranking.size
  claim every i in 0..count { result <= ranking[i].low }
  claim any i in 0..count { result == ranking[i].low }

  if count == 1 { return ranking[0].low }
  min(lowest_of_first(ranking, count - 1), ranking[count - 1].low)
}

proof fn worst_is_the_lowest_range(ranking: [Rounded], count: Int) {
  require 0 < count <= ranking.size
  claim worst_of_first(ranking, count) == reaching(ranking, lowest_of_first(ranking, count))

  if count > 1 { worst_is_the_lowest_range(ranking, count - 1) }
}

// All of the first `cut` reach the lowest of their own ranges, so the count says if any others do.
proof fn worst_shows_split(ranking: [Rounded], cut: Int) {
  require is_ranking(ranking), 0 < cut <= ranking.size
  claim (worst_of_first(ranking, cut) == cut) == splits_at(ranking, cut)

  worst_is_the_lowest_range(ranking, cut)
  spec lowest = lowest_of_first(ranking, cut)
  prove reaching(ranking[..cut], lowest) == cut
}

proof fn ranking_keeps_counts(projected: [Rounded], order: [Size], own: Rounded) {
  require lists_each_once(order, projected.size)
  claim reaching(ranked(projected, order), own.low) == reaching(projected, own.low)
  claim ranked(projected, order).count(each => each.low > own.high)
    == projected.count(each => each.low > own.high)

  spec positions = order.map(each => Int(each))
  spec all = range_list(0, projected.size)
  permutation_map(positions, all, at => projected.get(at) else own)
  prove positions.map(at => projected.get(at) else own) == ranked(projected, order)
}

// A range stands clear if it's the only one that reaches it without being wholly above it.
proof fn clear_by_count(projected: [Rounded], at: Int) {
  require 0 <= at < projected.size, every each in projected { each.low <= each.high }

  spec own = projected[at]
  claim stands_clear(projected, at)
    == (reaching(projected, own.low) == 1 + projected.count(each => each.low > own.high))
}

// A run between two splits, with none inside it, is a fair contest.
proof fn run_is_fair(
  projected: [Rounded],
  order: [Size],
  start: Int,
  end: Int,
  at: Int,
  places: Placing,
) {
  require lists_each_once(order, projected.size), 0 <= start <= at < end <= order.size

  spec ranking = ranked(projected, order)

  require is_ranking(ranking), splits_at(ranking, start), splits_at(ranking, end)
  require every cut in start + 1..end { not splits_at(ranking, cut) }
  require places.best == start + 1, places.worst == end

  claim is_fair_to(places, projected, order[at])

  spec own = ranking[at]
  ranking_keeps_counts(projected, order, own)
  prove ranking[..start].count(each => each.low > own.high) == start
  prove reaching(ranking[end..], own.low) == 0
  clear_by_count(ranking, at)
  clear_by_count(projected, order[at])
  prove if stands_clear(ranking, at) { splits_at(ranking, at) and splits_at(ranking, at + 1) }
}
