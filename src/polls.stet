// The polls that a tally could be part of. There are three if any box is estimated, and else one.
import ./tally { Tally }
import ./turnout { Turnout }

pub data Estimate { turnout: Turnout, low: Tally, high: Tally }

pub type Polls { pub readonly middle: Tally, pub readonly estimate: Estimate? }
  claim (@estimate is not none) == has_estimated_box(@middle)
  claim if @estimate is some(estimate) {
    estimate.low.is_poll_of(@middle, estimate.turnout, :low)
      and @middle.is_poll_of(@middle, estimate.turnout, :middle)
      and estimate.high.is_poll_of(@middle, estimate.turnout, :high)
  }

// A box is estimated, and there's nothing to estimate it from.
pub data NoTurnout {}

pub spec fn has_estimated_box(counted: Tally) -> Bool {
  any box in counted.boxes { box.listed.size is :estimated(_) }
}

spec fn is_known_turnout(found: Turnout?, counted: Tally) -> Bool {
  turnout.is_around(
    found,
    counted.boxes.sum(box => if box.listed.size is :given(count, some(_)) {
      Int(count)
    } else {
      0
    }),
    counted.boxes.sum(box => if box.listed.size is :given(_, some(count)) {
      Int(count)
    } else {
      0
    }),
  )
}

// `stated` is the turnout that the user gave, if any.
pub fn Polls.new(take counted: Tally, stated: Turnout?) -> Polls {
  claim if succeeds { result.middle.has_sheets_of(old counted) }
  claim if not has_estimated_box(old counted) { succeeds and identical(result.middle, old counted) }

  // A stated turnout is used as it is. Otherwise it comes from the boxes that have both numbers.
  claim if has_estimated_box(old counted) {
    if stated is not none {
      succeeds and result.estimate?.turnout == stated
    } else if succeeds {
      is_known_turnout(result.estimate?.turnout, old counted)
    } else {
      is_known_turnout(none, old counted)
    }
  }

  if not counted.boxes.any(box => box.listed.is_estimated()) {
    return Polls { middle: counted, estimate: none }
  }

  used = stated else known_turnout(counted) else fail NoTurnout {}
  Polls {
    middle: counted.in_poll(used, :middle),
    estimate: Estimate {
      turnout: used,
      low: counted.in_poll(used, :low),
      high: counted.in_poll(used, :high),
    },
  }
}

fn known_turnout(counted: Tally) -> Turnout? {
  claim is_known_turnout(result, counted)

  var all_ballots: Size = 0, all_electors: Size = 0
  for box in counted.boxes {
    :given(ballots, some(electorate)) = box.listed.size else continue
    all_ballots += ballots
    all_electors += electorate
  }

  turnout.around(all_ballots, all_electors)
}
