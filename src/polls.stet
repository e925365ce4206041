// The polls that a tally could be part of. There are three if any box is estimated, and else one.
import ./box_size { BoxSize }
import ./tally { BoxTally, Tally }
import ./turnout { Turnout }

pub data Estimate { turnout: Turnout, low: Tally, high: Tally }

pub type Polls { pub readonly middle: Tally, pub readonly estimate: Estimate? }
  claim (@estimate is not none) == has_estimated_box(@middle)
  claim if @estimate is some(estimate) {
    estimate.low.is_poll_of(@middle, estimate.turnout, :low)
      and @middle.is_poll_of(@middle, estimate.turnout, :middle)
      and estimate.high.is_poll_of(@middle, estimate.turnout, :high)
  }

// A box is estimated, and there's too little to estimate it from.
pub data NoTurnout {}

pub spec fn has_estimated_box(counted: Tally) -> Bool {
  any box in counted.boxes { box.listed.size is :estimated(_) }
}

// What a box adds to each side of a turnout. One that's left out adds nothing to either.
spec data Voting { ballots: Int = 0, electors: Int = 0 }

// A box with more ballots than electors, such as a postal one, says nothing about the turnout.
spec fn known_voting(size: BoxSize) -> Voting {
  if size is :given(ballots, some(electors)) and ballots <= electors {
    Voting { ballots, electors }
  } else {
    Voting {}
  }
}

spec fn is_known_turnout(found: Turnout?, counted: Tally) -> Bool {
  ballots = counted.boxes.sum(box => known_voting(box.listed.size).ballots)
  electors = counted.boxes.sum(box => known_voting(box.listed.size).electors)
  estimated =
    counted.boxes.sum(box => if box.listed.size is :estimated(count) { Int(count) } else { 0 })
  if 10 * electors < estimated {
    found is none
  } else {
    turnout.is_around(found, ballots, electors)
  }
}

// `stated` is the turnout that the user gave, if any.
pub fn Polls.new(take counted: Tally, stated: Turnout?) -> Polls {
  claim if succeeds { result.middle.has_sheets_of(old counted) }
  claim if not has_estimated_box(old counted) { succeeds and identical(result.middle, old counted) }

  // A stated turnout is used as it is. Otherwise it comes from the boxes that have both numbers.
  claim if has_estimated_box(old counted) {
    if stated is not none {
      succeeds and result.estimate?.turnout == stated
    } else if succeeds {
      is_known_turnout(result.estimate?.turnout, old counted)
    } else {
      is_known_turnout(none, old counted)
    }
  }

  if not counted.boxes.any(box => box.listed.is_estimated()) {
    return Polls { middle: counted, estimate: none }
  }

  used = stated else known_turnout(counted) else fail NoTurnout {}
  Polls {
    middle: counted.in_poll(used, :middle),
    estimate: Estimate {
      turnout: used,
      low: counted.in_poll(used, :low),
      high: counted.in_poll(used, :high),
    },
  }
}

// The known boxes need at least one elector for this many in the estimated ones.
const most_estimated_per_known = 10

fn known_turnout(counted: Tally) -> Turnout? {
  claim is_known_turnout(result, counted)

  var all_ballots: Size = 0, all_electors: Size = 0, estimated_electors: Size = 0
  for box in counted.boxes {
    match box.listed.size {
      :given(ballots, some(electorate)) if ballots <= electorate => {
        all_ballots += ballots
        all_electors += electorate
      }
      :given(_, _) => {}
      :estimated(electorate) => estimated_electors += electorate
    }
  }

  if most_estimated_per_known * all_electors < estimated_electors { return none }
  turnout.around(all_ballots, all_electors)
}

// The ballots that were seen in a box that's estimated and tallied, and its electors.
spec fn seen_voting(box: BoxTally) -> Voting {
  if box.listed.size is :estimated(electors)
      and box.sheet is some(sheet)
      and tally.has_a_vote(box) {
    Voting { ballots: sheet.seen_ballots(), electors }
  } else {
    Voting {}
  }
}

// Together, those boxes' sheets note more than `percent` of their electors.
pub spec fn has_sheets_above(counted: Tally, percent: Int) -> Bool {
  100 * counted.boxes.sum(box => seen_voting(box).ballots)
    > percent * counted.boxes.sum(box => seen_voting(box).electors)
}

// Every poll has the same sheets, so any of them will do.
pub proof fn polls_agree_on_sheets(poll: Tally, other: Tally, percent: Int) {
  require poll.has_sheets_of(other)
  claim has_sheets_above(poll, percent) == has_sheets_above(other, percent)
}

// Returns true if the sheets alone show a higher turnout than this estimate's.
pub fn Estimate.is_too_low(self) -> Bool {
  claim result == has_sheets_above(@high, @turnout.high)

  var seen: Size = 0, electors: Size = 0
  for at, box in @high.boxes {
    // The two sums are those of the boxes so far.
    invariant seen == @high.boxes[..at].sum(each => seen_voting(each).ballots)
    invariant electors == @high.boxes[..at].sum(each => seen_voting(each).electors)

    if box.listed.size is :estimated(electorate) and box.is_tallied() {
      seen += box.seen()
      electors += electorate
    }
  }

  100 * seen > @turnout.high * electors
}
