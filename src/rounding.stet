// Rounds a candidate's projected votes, so that they can be read out.
import ./projection { Projection }

// Votes are rounded to a multiple of this.
pub type Step = Int where 1 <= it <= 10_000

// Rounds the range outward, but not below the tallied votes, or above those plus `most_unseen`.
// The likely total stays exact, since the candidates are put in order by it.
pub fn outward(votes: Projection, step: Step, most_unseen: Size) -> Projection {
  Projection {
    ..votes,
    low: max(votes.low.floor_div(step) * step, votes.tallied),
    high: min(votes.high.round_up(step), votes.tallied + most_unseen),
  }
}

// Returns the likely total to print beside a range that's been rounded outward. Its nearest
// multiple is only outside that range if an end stopped at a limit, and then it stops there too.
pub fn likely(votes: Projection, step: Step) -> Int {
  nearest = (votes.likely + step / 2).floor_div(step) * step
  nearest.clamp(votes.low, votes.high)
}
