// Decides which placings can be called, from the candidates' printed ranges alone.
import ./rounding { Rounded }

part proofs/placings

// The places that a candidate could finish in, where 1 is the top of the poll.
pub data Placing { best: Int, worst: Int }

pub fn Placing.is_called(self) -> Bool { @best == @worst }

// Ranges that only touch count too, since the two could tie.
spec fn overlap(a: Rounded, b: Rounded) -> Bool { max(a.low, b.low) <= min(a.high, b.high) }

// No other range overlaps the candidate's.
pub spec fn stands_clear(projected: [Rounded], candidate: Int) -> Bool {
  projected.get(candidate) is some(own)
    and every other, theirs in projected { other == candidate or not overlap(theirs, own) }
}

pub fn placing(projected: [Rounded], candidate: Size) -> Placing {
  require candidate < projected.size
  require every each in projected { each.low <= each.high }

  // A placing is called exactly when no other range overlaps the candidate's.
  claim result.is_called() == stands_clear(projected, candidate)

  claim result.best == 1 + projected.count(each => each.low > projected[candidate].high)
  claim result.worst == projected.count(each => each.high >= projected[candidate].low)

  own = projected[candidate]
  var ahead = 0, close = 0
  for other, theirs in projected {
    invariant ahead + close + Int(candidate < other)
      == projected[..other].count(each => each.high >= own.low)

    if theirs.low > own.high {
      ahead += 1
    } else if other != candidate and theirs.high >= own.low {
      close += 1
    }
  }

  Placing { best: 1 + ahead, worst: 1 + ahead + close }
}

// If everyone finishes inside their range, then nobody finishes outside their placing, whichever
// way a tie is broken.
pub proof fn placings_come_true(projected: [Rounded], totals: [Int], candidate: Size) {
  require totals.size == projected.size, candidate < projected.size
  require every at, each in projected { each.low <= totals[at] <= each.high }
  claim placing(projected, candidate).best <= 1 + totals.count(total => total > totals[candidate])
  claim totals.count(total => total >= totals[candidate]) <= placing(projected, candidate).worst
}

pub spec fn lists_each_once(order: [Size], candidates: Int) -> Bool {
  order.size == candidates
    and (every candidate in order { candidate < candidates })
    and is_permutation(order.map(candidate => Int(candidate)), range_list(0, candidates))
}

spec fn ranked(projected: [Rounded], order: [Size]) -> [Rounded] {
  require every candidate in order { candidate < projected.size }

  order.map(candidate => projected[candidate])
}

spec fn is_descending(ranking: [Rounded]) -> Bool {
  every j in 0..ranking.size {
    every i in 0..j { ranking[i].exact_likely >= ranking[j].exact_likely }
  }
}

// Returns the candidates, from the likeliest to top the poll down.
pub fn likely_order(projected: [Rounded]) -> List<Size> {
  claim lists_each_once(result, projected.size)
  claim is_descending(ranked(projected, result))

  spec listed = List.filled_by(projected.size, at => Size(at))
  order =
    List.filled_by(projected.size, at => Size(at)).sorted_by(at => -projected[at].exact_likely)
  prove listed.map(at => Int(at)) == range_list(0, projected.size)
  proof permutation_map(order, listed, at => Int(at))
  order
}

// Candidates who share a run of places between them. A called candidate is alone in theirs.
pub data Contest { places: Placing, candidates: List<Size> }

// The contest is called exactly if the candidate's range overlaps no other, and its places take in
// all that the candidate could finish in.
pub spec fn is_fair_to(places: Placing, projected: [Rounded], candidate: Int) -> Bool {
  projected.get(candidate) is some(own)
    and (places.best == places.worst) == stands_clear(projected, candidate)
    and places.best <= 1 + projected.count(each => each.low > own.high)
    and places.worst >= projected.count(each => each.high >= own.low)
}

// Splits the poll wherever no range reaches across.
pub fn contests(projected: [Rounded]) -> List<Contest> {
  proved require every each in projected { each.low <= each.exact_likely <= each.high }

  // Everyone is in one contest, which has as many places as candidates.
  claim result.flat_map(contest => contest.candidates) == likely_order(projected)
  claim every contest in result {
    0 < contest.candidates.size == contest.places.worst - contest.places.best + 1
  }

  claim every contest in result {
    every candidate in contest.candidates { is_fair_to(contest.places, projected, candidate) }
  }

  order = likely_order(projected)
  spec ranking = ranked(projected, order)
  var found = List<Contest>(), rivals = List<Size>(), worst = 0
  spec var start = 0
  for above, candidate in order {
    invariant 0 <= start <= above and rivals == order[start..above]
    invariant found.flat_map(contest => contest.candidates) == order[..start]
    invariant worst == worst_of_first(ranking, above)

    // The rivals run from the latest place where no range reaches across.
    invariant splits_at(ranking, start)

    // Some range reaches across every place since then.
    invariant every cut in start + 1..above + 1 { not splits_at(ranking, cut) }

    rivals.push(candidate)
    worst = max(worst, placing(projected, candidate).worst)
    proof ranking_keeps_counts(projected, order, projected[candidate])
    proof worst_shows_split(ranking, above + 1)
    if worst == above + 1 {
      places = Placing { best: worst - rivals.size + 1, worst }
      prove every at in start..above + 1 { is_fair_to(places, projected, order[at]) } by {
        run_is_fair(projected, order, start, above + 1, at, places)
      }

      found.push(Contest { places, candidates: replace(edit rivals, []) })
      spec start = above + 1
    }
  }

  found
}
