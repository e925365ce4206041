// Decides which placings can be called, from the candidates' ranges alone.
import ./projection { Projection }

// The places that a candidate could finish in, where 1 is the top of the poll.
pub data Placing { best: Int, worst: Int }

pub fn Placing.is_called(self) -> Bool { @best == @worst }

// Ranges that only touch count too, since the two could tie.
spec fn overlap(a: Projection, b: Projection) -> Bool { max(a.low, b.low) <= min(a.high, b.high) }

pub fn placing(projected: [Projection], candidate: Size) -> Placing {
  require candidate < projected.size
  require every each in projected { each.low <= each.high }

  // A placing is called exactly when no other range overlaps the candidate's.
  claim result.is_called() == every other, theirs in projected {
    other == candidate or not overlap(theirs, projected[candidate])
  }

  claim result.best == 1 + projected.count(each => each.low > projected[candidate].high)
  claim result.worst == projected.count(each => each.high >= projected[candidate].low)

  own = projected[candidate]
  var ahead = 0, close = 0
  for other, theirs in projected {
    invariant ahead + close + Int(candidate < other)
      == projected[..other].count(each => each.high >= own.low)

    if theirs.low > own.high {
      ahead += 1
    } else if other != candidate and theirs.high >= own.low {
      close += 1
    }
  }

  Placing { best: 1 + ahead, worst: 1 + ahead + close }
}

// If everyone finishes inside their range, then nobody finishes outside their placing, whichever
// way a tie is broken.
pub proof fn placings_come_true(projected: [Projection], totals: [Int], candidate: Size) {
  require totals.size == projected.size, candidate < projected.size
  require every at, each in projected { each.low <= totals[at] <= each.high }
  claim placing(projected, candidate).best <= 1 + totals.count(total => total > totals[candidate])
  claim totals.count(total => total >= totals[candidate]) <= placing(projected, candidate).worst
}

// Returns the candidates, from the likeliest to top the poll down.
pub fn likely_order(projected: [Projection]) -> List<Size> {
  List.filled_by(projected.size, at => Size(at)).sorted_by(at => -projected[at].likely)
}

// Candidates who share a run of places between them. A called candidate is alone in theirs.
pub data Contest { places: Placing, candidates: List<Size> }

// Splits the poll wherever no range reaches across.
pub fn contests(projected: [Projection]) -> List<Contest> {
  var found = List<Contest>(), rivals = List<Size>(), worst = 0
  for above, candidate in likely_order(projected) {
    rivals.push(candidate)
    worst = max(worst, placing(projected, candidate).worst)
    if worst == above + 1 {
      places = Placing { best: worst - rivals.size + 1, worst }
      found.push(Contest { places, candidates: replace(edit rivals, []) })
    }
  }

  found
}
