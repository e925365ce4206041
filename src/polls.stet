// The polls that a tally could be part of. There are three if any box is estimated, and else one.
import ./tally { Tally }
import ./turnout { Turnout }

pub data Estimate { turnout: Turnout, low: Tally, high: Tally }

pub type Polls { pub readonly middle: Tally, pub readonly estimate: Estimate? }
  claim (@estimate is not none) == has_estimated_box(@middle)
  claim if @estimate is some(estimate) {
    estimate.low.is_poll_of(@middle, estimate.turnout, :low)
      and @middle.is_poll_of(@middle, estimate.turnout, :middle)
      and estimate.high.is_poll_of(@middle, estimate.turnout, :high)
  }

// A box is estimated, and there's nothing to estimate it from.
pub data NoTurnout {}

pub spec fn has_estimated_box(counted: Tally) -> Bool {
  any box in counted.boxes { box.listed.size is :estimated(_) }
}

// `stated` is the turnout that the user gave, if any.
pub fn Polls.new(take counted: Tally, stated: Turnout?) -> Polls {
  claim if succeeds { result.middle.has_sheets_of(old counted) }
  claim if not has_estimated_box(old counted) { succeeds and identical(result.middle, old counted) }

  claim if stated is some(turnout) and has_estimated_box(old counted) {
    succeeds and result.estimate?.turnout == turnout
  }

  if not counted.boxes.any(box => box.listed.is_estimated()) {
    return Polls { middle: counted, estimate: none }
  }

  turnout = stated else fail NoTurnout {}
  Polls {
    middle: counted.in_poll(turnout, :middle),
    estimate: Estimate {
      turnout,
      low: counted.in_poll(turnout, :low),
      high: counted.in_poll(turnout, :high),
    },
  }
}
