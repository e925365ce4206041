// The figures that are printed for the candidates: the middle poll's, with ranges that take in
// those of every poll, and allow for spoiled ballots.
import ./polls { Polls }
import ./projection { Projection }
import ./rounding { Step }
import ./spoilage
import ./tally { Tally }
import ./widening

// In tenths of a percent.
pub data Share { low: Int, likely: Int, high: Int }

// Both are by candidate.
pub data Figures { votes: List<Projection>, shares: List<Share> }

// No range goes above the tallied votes plus the unseen ballots of the largest poll.
pub spec fn Figures.keep_rules(self, polls: Polls) -> Bool {
  largest = polls.estimate?.high else polls.middle
  projection.are_possible(@votes, polls.middle, tally.unseen_ballots(largest))
    and widening.allow_for_unopened(@votes, polls.middle)
}

// Each of these ranges reaches as far as the other figures' does, at both ends.
pub spec fn Figures.take_in(self, other: Figures) -> Bool {
  @votes.size == other.votes.size
    and @shares.size == other.shares.size
    and (every at, own in @votes {
      own.low <= other.votes[at].low and other.votes[at].high <= own.high
    })
    and every at, own in @shares {
      own.low <= other.shares[at].low and other.shares[at].high <= own.high
    }
}

pub fn project(polls: Polls, resamples: Size, seed: Int) -> Figures {
  require resamples > 0
  claim result.keep_rules(polls)

  // Allowing for spoiled ballots lowers the low ends of the votes, and changes nothing else.
  claim any across_polls(its_polls, its_resamples, its_seed) returned all_valid {
    identical(its_polls, polls)
      and its_resamples == resamples
      and its_seed == seed
      and result.take_in(all_valid)
      and result.shares == all_valid.shares
      and every at, own in result.votes {
        spoilage.is_lowered(own, all_valid.votes[at], polls.middle)
      }
  }

  all_valid = across_polls(polls, resamples, seed)
  Figures { ..all_valid, votes: spoilage.allow_for(all_valid.votes, polls.middle) }
}

// Takes every unseen ballot for a vote.
fn across_polls(polls: Polls, resamples: Size, seed: Int) -> Figures {
  require resamples > 0
  claim result.keep_rules(polls)

  // Every poll is projected, in the same way, and each range takes in what it gave.
  claim before of_one_poll(_, its_resamples, its_seed) {
    its_resamples == resamples and its_seed == seed
  }

  claim any of_one_poll(counted, _, _) returned own {
    identical(counted, polls.middle)
      and result.take_in(own)
      and (polls.estimate is not none or result == own)
  }

  claim if polls.estimate is some(estimate) {
    (any of_one_poll(counted, _, _) returned own {
      identical(counted, estimate.low) and result.take_in(own)
    })
      and any of_one_poll(counted, _, _) returned own {
        identical(counted, estimate.high) and result.take_in(own)
      }
  }

  middle = of_one_poll(polls.middle, resamples, seed)
  estimate = polls.estimate else return middle
  proof tally.polls_are_in_order(estimate.low, polls.middle, estimate.high, estimate.turnout)
  span(
    of_one_poll(estimate.low, resamples, seed),
    middle,
    of_one_poll(estimate.high, resamples, seed),
  )
}

// Rounds each range of votes outward, as far as the largest poll allows.
pub fn Figures.with_rounded_ranges(self, polls: Polls, step: Step) -> Figures {
  proved require @keep_rules(polls)
  claim result.keep_rules(polls) and result.take_in(self)
  claim result.shares == @shares
  claim if step == 1 { result == self }

  spec largest = polls.estimate?.high else polls.middle
  claim every at, exact in @votes {
    rounding.is_outward(result.votes[at], exact, step, tally.unseen_ballots(largest))
  }

  most_unseen = polls.estimate?.high.unseen() else polls.middle.unseen()
  Figures { ..self, votes: @votes.map(each => rounding.outward(each, step, most_unseen)) }
}

fn of_one_poll(counted: Tally, resamples: Size, seed: Int) -> Figures {
  require resamples > 0
  claim projection.are_possible(result.votes, counted, tally.unseen_ballots(counted))
  claim widening.allow_for_unopened(result.votes, counted)
  claim result.shares.size == result.votes.size

  resampled = projection.from_resamplings(counted, resamples, seed)
  votes = widening.for_unopened(resampled, counted)
  poll = votes.sum(each => each.tallied) + counted.unseen()
  shares = votes.map(each => Share {
    low: tenths(each.low, poll, :floor),
    likely: tenths(each.likely, poll, :half_up),
    high: tenths(each.high, poll, :ceiling),
  })

  Figures { votes, shares }
}

fn tenths(part: Int, whole: Int, direction: Round) -> Int {
  if whole == 0 { return 0 }
  part.mul_div(1000, whole, direction) else panic("a part is no more than its whole")
}

// Any of the three can have either end. A share is of its own poll, so its ends needn't come from
// the same polls as those of the votes.
fn span(low: Figures, middle: Figures, high: Figures) -> Figures {
  Figures {
    votes: List.filled_by(middle.votes.size, at => Projection {
      ..middle.votes[at],
      low: min(min(low.votes[at].low, middle.votes[at].low), high.votes[at].low),
      high: max(max(low.votes[at].high, middle.votes[at].high), high.votes[at].high),
    }),
    shares: List.filled_by(middle.shares.size, at => Share {
      ..middle.shares[at],
      low: min(min(low.shares[at].low, middle.shares[at].low), high.shares[at].low),
      high: max(max(low.shares[at].high, middle.shares[at].high), high.shares[at].high),
    }),
  }
}
