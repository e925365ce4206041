// Rounds a candidate's projected votes, so that they can be read out.
import ./projection { Projection }

// Votes are rounded to a multiple of this.
pub type Step = Int where 1 <= it <= 10_000

// A candidate's votes as they're printed. The candidates are put in order by `exact_likely`, since
// several of them can have the same `likely`.
pub data Rounded { tallied: Int, low: Int, likely: Int, high: Int, exact_likely: Int }

// A half goes up.
spec fn nearest_multiple(votes: Int, step: Step) -> Int {
  over = votes.floor_mod(step)
  if 2 * over < step { votes - over } else { votes - over + step }
}

// Each end is at the next multiple outward from the exact one, and the likely total is at the
// nearest, unless a limit comes first.
pub spec fn is_rounded(rounded: Rounded, exact: Projection, step: Step, most_unseen: Int) -> Bool {
  most = exact.tallied + most_unseen
  rounded.tallied == exact.tallied
    and rounded.exact_likely == exact.likely
    and rounded.low == max(exact.low - exact.low.floor_mod(step), exact.tallied)
    and rounded.high == min(exact.high + (-exact.high).floor_mod(step), most)
    and rounded.likely == min(max(nearest_multiple(exact.likely, step), exact.tallied), most)
}

// No figure is rounded below the tallied votes, or above those plus `most_unseen`.
pub fn round(exact: Projection, step: Step, most_unseen: Size) -> Rounded {
  require exact.tallied <= exact.low <= exact.likely <= exact.high <= exact.tallied + most_unseen
  claim is_rounded(result, exact, step, most_unseen)
  claim if step == 1 {
    result.low == exact.low and result.likely == exact.likely and result.high == exact.high
  }

  // The range is never narrowed, takes in nothing that can't happen, and holds the likely total.
  claim exact.tallied <= result.low <= exact.low
  claim exact.high <= result.high <= exact.tallied + most_unseen
  claim result.low <= result.likely <= result.high

  most = exact.tallied + most_unseen
  nearest = (exact.likely + step / 2).floor_div(step) * step
  Rounded {
    tallied: exact.tallied,
    low: max(exact.low.floor_div(step) * step, exact.tallied),
    likely: nearest.clamp(exact.tallied, most),
    high: min(exact.high.round_up(step), most),
    exact_likely: exact.likely,
  }
}
