// Widens the ranges while any district is unopened.
//
// The resamplings take the opened districts for a fair sample of the rest. But boxes tend to arrive
// an area at a time, so they may all be from one candidate's home area.
import ./districts
import ./projection { Projection }
import ./tally { Tally }

// A range allows for a candidate winning 1 in 5 of the unopened districts' ballots unexpectedly.
const surprise_one_in = 5

// The range reaches down to the candidate getting nothing from the `unopened` ballots, and their
// likely share of the other unseen ones. It reaches up to their getting a fifth of the `unopened`
// more than is likely, or else every unseen ballot.
spec fn reaches_far_enough(votes: Projection, unseen: Int, unopened: Int) -> Bool {
  (votes.low - votes.tallied) * unseen <= (votes.likely - votes.tallied) * (unseen - unopened)
    and ((votes.high - votes.likely) * 5 >= unopened or votes.high >= votes.tallied + unseen)
}

// However many districts are open, and however alike they are, the rest may vote differently.
pub spec fn allow_for_unopened(projected: [Projection], counted: Tally) -> Bool {
  every each in projected {
    reaches_far_enough(each, tally.unseen_ballots(counted), districts.unseen_in_unopened(counted))
  }
}

pub fn for_unopened(resampled: [Projection], counted: Tally) -> List<Projection> {
  proved require projection.are_possible(resampled, counted, tally.unseen_ballots(counted))
  claim projection.are_possible(result, counted, tally.unseen_ballots(counted))
  claim allow_for_unopened(result, counted)

  // No range is narrowed, and no likely total changes.
  claim every at, each in resampled {
    result[at].low <= each.low and result[at].likely == each.likely and each.high <= result[at].high
  }

  // The widening stops as soon as it's enough for the numbers that it's given, so they're exact.
  claim before widen(_, all_unseen, in_unopened) {
    all_unseen == tally.unseen_ballots(counted)
      and in_unopened == districts.unseen_in_unopened(counted)
  }

  unseen = counted.unseen()
  unopened = districts.unopened_ballots(counted)
  resampled.map(each => widen(each, unseen, unopened))
}

fn widen(votes: Projection, unseen: Size, unopened: Size) -> Projection {
  require unopened <= unseen
  require votes.tallied <= votes.low <= votes.likely <= votes.high <= votes.tallied + unseen
  claim result.tallied == votes.tallied and result.likely == votes.likely
  claim result.low <= votes.low and result.high >= votes.high
  claim reaches_far_enough(result, unseen, unopened)

  // An end that moves stops as soon as it reaches far enough.
  claim if result.low < votes.low {
    not reaches_far_enough(Projection { ..result, low: result.low + 1 }, unseen, unopened)
  }

  claim if result.high > votes.high {
    not reaches_far_enough(Projection { ..result, high: result.high - 1 }, unseen, unopened)
  }

  // A range that's wide enough is left alone, as every range is when nothing is unopened.
  claim if reaches_far_enough(votes, unseen, unopened) { result == votes }

  if unopened == 0 { return votes }

  further = votes.likely - votes.tallied
  from_opened = further.mul_div(unseen - unopened, unseen, :floor)
    else panic("the unopened districts' ballots are among the unseen ones")
  with_surprise = min(further + unopened.ceil_div(surprise_one_in), unseen)
  Projection {
    ..votes,
    low: min(votes.low, votes.tallied + from_opened),
    high: max(votes.high, votes.tallied + with_surprise),
  }
}
