// Turns the resamplings into a likely total and a range for each candidate.
//
// Floats only ever estimate the votes that are still to come. Those are made whole and added to the
// tallied votes, so no rounding can eat into what was seen.
import ./districts
import ./resample
import ./spread { Further }
import ./tally { Tally }

// A candidate's votes so far, and at the end of the first count.
pub data Projection { tallied: Int, low: Int, likely: Int, high: Int }

// The standard deviations that leave out 1 in 40 of a normal distribution at each end.
const tail_deviations = 1.96

// A range allows for a candidate winning 1 in 5 of the unopened districts' ballots unexpectedly.
const surprise_one_in = 5

// The range reaches down to the candidate getting nothing from the `unopened` ballots, and their
// likely share of the other unseen ones. It reaches up to their getting a fifth of the `unopened`
// more than is likely, or else every unseen ballot.
spec fn allows_for_unopened(votes: Projection, unseen: Int, unopened: Int) -> Bool {
  (votes.low - votes.tallied) * unseen <= (votes.likely - votes.tallied) * (unseen - unopened)
    and ((votes.high - votes.likely) * 5 >= unopened or votes.high >= votes.tallied + unseen)
}

// What has to be true of the figures that are printed for a tally. `most_unseen` is how many
// ballots could be left, which is more than the tally's own figure if that's partly an estimate.
pub spec fn keeps_rules(projected: [Projection], counted: Tally, most_unseen: Int) -> Bool {
  unseen = tally.unseen_ballots(counted)
  projected.size == counted.candidates.size and every candidate, each in projected {
    // The tallied votes are those on the one sheet that counts for each box.
    each.tallied == tally.sum_of_sheets(counted, candidate)
      // Nobody loses a vote that was seen, or gains more than there are left.
      and each.tallied <= each.low <= each.likely <= each.high <= each.tallied + most_unseen
      // However many districts are open, and however alike they are, the rest may vote differently.
      and allows_for_unopened(each, unseen, districts.unseen_in_unopened(counted))
  }
}

// Returns a projection for each candidate.
pub fn project(counted: Tally, resamples: Size, seed: Int) -> List<Projection> {
  require resamples > 0
  claim keeps_rules(result, counted, tally.unseen_ballots(counted))

  // The widening stops as soon as it's enough for the numbers that it's given, so they're exact.
  claim before widen_for_unopened(_, all_unseen, in_unopened) {
    all_unseen == tally.unseen_ballots(counted)
      and in_unopened == districts.unseen_in_unopened(counted)
  }

  unseen = counted.unseen()
  unopened = districts.unopened_ballots(counted)
  tallied = counted.totals()
  estimates = estimate_all(counted, resamples, seed)
  List.filled_by(counted.candidates.size, candidate => {
    resampled = add_to_tallied(tallied[candidate], estimates[candidate], unseen)
    widen_for_unopened(resampled, unseen, unopened)
  })
}

fn estimate_all(counted: Tally, resamples: Size, seed: Int) -> List<Further> {
  unseen = F64(counted.unseen())
  chance = resample.chance_variance(counted)
  spread.further_votes(counted, resamples, seed).map(further => widen(further, unseen, chance))
}

// A resampling gives each candidate an exact share of some ballots, but real ballots fall by
// chance. That's most of the doubt that's left late in a count. The two doubts are independent, so
// their squares add.
fn widen(further: Further, unseen: F64, chance_variance: F64) -> Further {
  // Agresti and Coull's two votes each way keep some doubt about a share that's near 0 or 1.
  share = (min(further.likely, unseen) + 2.0) / (unseen + 4.0)
  margin = tail_deviations * (share * (1.0 - share) * chance_variance).sqrt()
  Further {
    low: further.likely - margin.hypot(further.likely - further.low),
    likely: further.likely,
    high: further.likely + margin.hypot(further.high - further.likely),
  }
}

// Rounds the range outward, and cuts off the part that can't happen.
fn add_to_tallied(tallied: Size, further: Further, unseen: Size) -> Projection {
  claim result.tallied == tallied
  claim tallied <= result.low <= result.likely <= result.high <= tallied + unseen

  likely = whole(further.likely.round()).clamp(0, unseen)
  Projection {
    tallied,
    low: tallied + whole(further.low.floor()).clamp(0, likely),
    likely: tallied + likely,
    high: tallied + whole(further.high.ceil()).clamp(likely, unseen),
  }
}

// The resamplings take the opened districts for a fair sample of the rest. But boxes tend to arrive
// an area at a time, so they may all be from one candidate's home area.
fn widen_for_unopened(votes: Projection, unseen: Size, unopened: Size) -> Projection {
  require unopened <= unseen
  require votes.tallied <= votes.low <= votes.likely <= votes.high <= votes.tallied + unseen
  claim result.tallied == votes.tallied and result.likely == votes.likely
  claim result.low <= votes.low and result.high >= votes.high
  claim allows_for_unopened(result, unseen, unopened)

  // An end that moves stops as soon as it reaches far enough.
  claim if result.low < votes.low {
    not allows_for_unopened(Projection { ..result, low: result.low + 1 }, unseen, unopened)
  }

  claim if result.high > votes.high {
    not allows_for_unopened(Projection { ..result, high: result.high - 1 }, unseen, unopened)
  }

  // A range that's wide enough is left alone, as every range is when nothing is unopened.
  claim if allows_for_unopened(votes, unseen, unopened) { result == votes }

  if unopened == 0 { return votes }

  further = votes.likely - votes.tallied
  from_opened = further.mul_div(unseen - unopened, unseen, :floor)
    else panic("the unopened districts' ballots are among the unseen ones")
  with_surprise = min(further + unopened.ceil_div(surprise_one_in), unseen)
  Projection {
    ..votes,
    low: min(votes.low, votes.tallied + from_opened),
    high: max(votes.high, votes.tallied + with_surprise),
  }
}

fn whole(votes: F64) -> Int {
  votes.to_int() else panic("an estimate of votes is a finite number")
}
