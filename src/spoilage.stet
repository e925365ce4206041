// A projection takes every unseen ballot for a vote, but some will be spoiled. This lowers the low
// end of each range to allow for them.
import ./projection { Projection }
import ./tally { Tally }

// With no column for them, spoiled ballots are guessed to be at most 2% of all, seen or not.
const guessed_valid_percent = 98

// Only the low end differs from the range that takes every unseen ballot for a vote.
pub spec fn is_lowered(lowered: Projection, all_valid: Projection, counted: Tally) -> Bool {
  votes = counted.boxes.sum(box => box.sheet?.votes.sum() else 0)
  ballots = counted.boxes.sum(box => box.sheet?.seen_ballots() else 0)
  lowered.tallied == all_valid.tallied
    and lowered.likely == all_valid.likely
    and lowered.high == all_valid.high
    and lowered.low
      == if not counted.has_spoiled_column {
        max(all_valid.low * 98 / 100, all_valid.tallied)
      } else if ballots == 0 {
        all_valid.low
      } else {
        all_valid.tallied + (all_valid.low - all_valid.tallied) * votes / ballots
      }
}

pub fn allow_for(projected: [Projection], counted: Tally) -> List<Projection> {
  require every each in projected { 0 <= each.tallied <= each.low }
  claim result.size == projected.size
  claim every at, each in projected { is_lowered(result[at], each, counted) }

  // No range is narrowed, or loses a vote that was seen.
  claim every at, each in projected { each.tallied <= result[at].low <= each.low }

  votes = counted.boxes.sum(box => box.valid_votes())
  ballots = counted.boxes.sum(box => box.seen())
  projected.map(each => Projection {
    ..each,
    low: if counted.has_spoiled_column {
      each.tallied + valid_part(each.low - each.tallied, votes, ballots)
    } else {
      max(valid_part(each.low, guessed_valid_percent, 100), each.tallied)
    },
  })
}

// Returns how many of `count` ballots are valid, if `votes` in every `ballots` are.
fn valid_part(count: Int, votes: Int, ballots: Int) -> Int {
  require count >= 0, 0 <= votes <= ballots
  claim result == if ballots == 0 { count } else { count * votes / ballots }
  claim 0 <= result <= count

  if ballots == 0 { return count }
  count.mul_div(votes, ballots, :floor) else panic("the votes are among the ballots")
}
