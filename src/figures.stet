// The way from the resamplings to the figures that are printed for the candidates. Each step works
// on what the one before it gave, so the order matters:
//
// 1. Each poll is resampled, which gives likely totals and ranges of votes.
// 2. Its ranges are widened for the unopened districts.
// 3. Its shares are worked out from those.
// 4. The middle poll's ranges, of votes and of shares, are stretched over the other polls'.
// 5. The low ends of the votes are lowered for spoiled ballots.
// 6. The votes are rounded. Places and calls follow these ranges, and no number changes after this.
import ./polls { Polls }
import ./projection { Projection }
import ./rounding { Rounded, Step }
import ./spoilage
import ./tally { Tally }
import ./widening

// In tenths of a percent.
pub data Share { low: Int, likely: Int, high: Int }

// Both are by candidate.
pub data Figures { votes: List<Rounded>, shares: List<Share> }

// The same before the last step.
data Exact { votes: List<Projection>, shares: List<Share> }

// No range goes above the tallied votes plus the unseen ballots of the largest poll.
spec fn most_unseen_in(polls: Polls) -> Int {
  tally.unseen_ballots(polls.estimate?.high else polls.middle)
}

spec fn votes_keep_rules(votes: [Projection], polls: Polls) -> Bool {
  projection.are_possible(votes, polls.middle, most_unseen_in(polls))
    and widening.allow_for_unopened(votes, polls.middle)
}

// The rules are about the printed ranges, but measure the widening from the exact likely totals.
pub spec fn Figures.keep_rules(self, polls: Polls) -> Bool {
  ranges = @votes.map(each => {
    Projection { tallied: each.tallied, low: each.low, likely: each.exact_likely, high: each.high }
  })

  votes_keep_rules(ranges, polls) and every each in @votes { each.low <= each.likely <= each.high }
}

// Each of these ranges reaches as far as the other figures' does, at both ends.
spec fn Exact.take_in(self, other: Exact) -> Bool {
  @votes.size == other.votes.size
    and @shares.size == other.shares.size
    and (every at, own in @votes {
      own.low <= other.votes[at].low and other.votes[at].high <= own.high
    })
    and every at, own in @shares {
      own.low <= other.shares[at].low and other.shares[at].high <= own.high
    }
}

pub fn work_out(polls: Polls, resamples: Size, seed: Int, step: Step) -> Figures {
  require resamples > 0
  claim result.keep_rules(polls)

  // Allowing for spoiled ballots lowers the low ends of the votes, and changes nothing else.
  claim before Exact.rounded(lowered, _, _) {
    any across_polls(its_polls, its_resamples, its_seed) returned all_valid {
      identical(its_polls, polls)
        and its_resamples == resamples
        and its_seed == seed
        and lowered.take_in(all_valid)
        and lowered.shares == all_valid.shares
        and every at, own in lowered.votes {
          spoilage.is_lowered(own, all_valid.votes[at], polls.middle)
        }
    }
  }

  // Rounding comes last.
  claim any Exact.rounded(_, its_polls, its_step) returned last {
    identical(its_polls, polls) and its_step == step and result == last
  }

  all_valid = across_polls(polls, resamples, seed)
  lowered = Exact { ..all_valid, votes: spoilage.allow_for(all_valid.votes, polls.middle) }
  lowered.rounded(polls, step)
}

// Takes every unseen ballot for a vote.
fn across_polls(polls: Polls, resamples: Size, seed: Int) -> Exact {
  require resamples > 0
  claim votes_keep_rules(result.votes, polls)

  // Every poll is projected, in the same way, and each range takes in what it gave.
  claim before of_one_poll(_, its_resamples, its_seed) {
    its_resamples == resamples and its_seed == seed
  }

  claim any of_one_poll(counted, _, _) returned own {
    identical(counted, polls.middle)
      and result.take_in(own)
      and (polls.estimate is not none or result == own)
  }

  claim if polls.estimate is some(estimate) {
    (any of_one_poll(counted, _, _) returned own {
      identical(counted, estimate.low) and result.take_in(own)
    })
      and any of_one_poll(counted, _, _) returned own {
        identical(counted, estimate.high) and result.take_in(own)
      }
  }

  middle = of_one_poll(polls.middle, resamples, seed)
  estimate = polls.estimate else return middle
  proof tally.polls_are_in_order(estimate.low, polls.middle, estimate.high, estimate.turnout)
  span(
    of_one_poll(estimate.low, resamples, seed),
    middle,
    of_one_poll(estimate.high, resamples, seed),
  )
}

fn of_one_poll(counted: Tally, resamples: Size, seed: Int) -> Exact {
  require resamples > 0
  claim projection.are_possible(result.votes, counted, tally.unseen_ballots(counted))
  claim widening.allow_for_unopened(result.votes, counted)
  claim result.shares.size == result.votes.size

  resampled = projection.from_resamplings(counted, resamples, seed)
  votes = widening.for_unopened(resampled, counted)
  poll = votes.sum(each => each.tallied) + counted.unseen()
  shares = votes.map(each => Share {
    low: tenths(each.low, poll, :floor),
    likely: tenths(each.likely, poll, :half_up),
    high: tenths(each.high, poll, :ceiling),
  })

  Exact { votes, shares }
}

fn tenths(part: Int, whole: Int, direction: Round) -> Int {
  if whole == 0 { return 0 }
  part.mul_div(1000, whole, direction) else panic("a part is no more than its whole")
}

// Any of the three can have either end. A share is of its own poll, so its ends needn't come from
// the same polls as those of the votes.
fn span(low: Exact, middle: Exact, high: Exact) -> Exact {
  Exact {
    votes: List.filled_by(middle.votes.size, at => Projection {
      ..middle.votes[at],
      low: min(min(low.votes[at].low, middle.votes[at].low), high.votes[at].low),
      high: max(max(low.votes[at].high, middle.votes[at].high), high.votes[at].high),
    }),
    shares: List.filled_by(middle.shares.size, at => Share {
      ..middle.shares[at],
      low: min(min(low.shares[at].low, middle.shares[at].low), high.shares[at].low),
      high: max(max(low.shares[at].high, middle.shares[at].high), high.shares[at].high),
    }),
  }
}

fn Exact.rounded(self, polls: Polls, step: Step) -> Figures {
  proved require votes_keep_rules(@votes, polls)
  claim result.keep_rules(polls) and result.shares == @shares
  claim result.votes.size == @votes.size and every at, exact in @votes {
    own = result.votes[at]
    rounding.is_rounded(own, exact, step, most_unseen_in(polls))
      and own.low <= exact.low
      and exact.high <= own.high
      and if step == 1 {
        own.low == exact.low and own.likely == exact.likely and own.high == exact.high
      }
  }

  most_unseen = polls.estimate?.high.unseen() else polls.middle.unseen()
  Figures { votes: @votes.map(each => rounding.round(each, step, most_unseen)), shares: @shares }
}
