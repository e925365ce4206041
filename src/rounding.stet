// Rounds a candidate's projected votes, so that they can be read out.
import ./projection { Projection }

// Votes are rounded to a multiple of this.
pub type Step = Int where 1 <= it <= 10_000

// Each end is at the next multiple outward from the exact one, unless a limit comes first.
pub spec fn is_outward(
  rounded: Projection,
  exact: Projection,
  step: Step,
  most_unseen: Int,
) -> Bool {
  rounded.tallied == exact.tallied
    and rounded.likely == exact.likely
    and rounded.low == max(exact.low - exact.low.floor_mod(step), exact.tallied)
    and rounded.high == min(exact.high + (-exact.high).floor_mod(step), exact.tallied + most_unseen)
}

// Rounds the range outward, but not below the tallied votes, or above those plus `most_unseen`.
// The likely total stays exact, since the candidates are put in order by it.
pub fn outward(votes: Projection, step: Step, most_unseen: Size) -> Projection {
  require votes.tallied <= votes.low and votes.high <= votes.tallied + most_unseen
  claim is_outward(result, votes, step, most_unseen)
  claim if step == 1 { result == votes }

  // The range is never narrowed, and takes in nothing that can't happen.
  claim votes.tallied <= result.low <= votes.low
  claim votes.high <= result.high <= votes.tallied + most_unseen

  Projection {
    ..votes,
    low: max(votes.low.floor_div(step) * step, votes.tallied),
    high: min(votes.high.round_up(step), votes.tallied + most_unseen),
  }
}

// A half goes up.
spec fn nearest_multiple(votes: Int, step: Step) -> Int {
  over = votes.floor_mod(step)
  if 2 * over < step { votes - over } else { votes - over + step }
}

// Returns the likely total to print beside a range that's been rounded outward.
pub fn likely(votes: Projection, step: Step) -> Int {
  claim result == min(max(nearest_multiple(votes.likely, step), votes.low), votes.high)
  claim votes.low <= result <= votes.high
  claim if step == 1 and votes.low <= votes.likely <= votes.high { result == votes.likely }

  nearest = (votes.likely + step / 2).floor_div(step) * step
  nearest.clamp(votes.low, votes.high)
}

// Keeping the likely total in its range only moves it where it would be past a limit.
pub proof fn likely_only_stops_at_a_limit(
  rounded: Projection,
  exact: Projection,
  step: Step,
  most_unseen: Int,
) {
  require is_outward(rounded, exact, step, most_unseen), exact.low <= exact.likely <= exact.high

  spec nearest = nearest_multiple(rounded.likely, step)
  claim if nearest < rounded.low { rounded.low == exact.tallied }
  claim if nearest > rounded.high { rounded.high == exact.tallied + most_unseen }
}
