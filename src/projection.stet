// Turns the resamplings into a likely total and a range for each candidate.
//
// Floats only ever estimate the votes that are still to come. Those are made whole and added to the
// tallied votes, so no rounding can eat into what was seen.
import ./resample
import ./spread { Further }
import ./tally { Tally }

// A candidate's votes so far, and at the end of the first count.
pub data Projection { tallied: Int, low: Int, likely: Int, high: Int }

// The standard deviations that leave out 1 in 40 of a normal distribution at each end.
const tail_deviations = 1.96

// `most_unseen` is how many ballots could be left, which is more than the tally's own figure if
// that's partly an estimate.
pub spec fn are_possible(projected: [Projection], counted: Tally, most_unseen: Int) -> Bool {
  projected.size == counted.candidates.size and every candidate, each in projected {
    // The tallied votes are those on the one sheet that counts for each box.
    each.tallied == tally.sum_of_sheets(counted, candidate)
      // Nobody loses a vote that was seen, or gains more than there are left.
      and each.tallied <= each.low <= each.likely <= each.high <= each.tallied + most_unseen
  }
}

// Returns a projection for each candidate.
pub fn from_resamplings(counted: Tally, resamples: Size, seed: Int) -> List<Projection> {
  require resamples > 0
  claim are_possible(result, counted, tally.unseen_ballots(counted))

  unseen = counted.unseen()
  tallied = counted.totals()
  estimates = estimate_all(counted, resamples, seed)
  List.filled_by(counted.candidates.size, candidate => {
    add_to_tallied(tallied[candidate], estimates[candidate], unseen)
  })
}

fn estimate_all(counted: Tally, resamples: Size, seed: Int) -> List<Further> {
  unseen = F64(counted.unseen())
  chance = resample.chance_variance(counted)
  spread.further_votes(counted, resamples, seed).map(further => add_chance(further, unseen, chance))
}

// A resampling gives each candidate an exact share of some ballots, but real ballots fall by
// chance. That's most of the doubt that's left late in a count. The two doubts are independent, so
// their squares add.
fn add_chance(further: Further, unseen: F64, chance_variance: F64) -> Further {
  // Agresti and Coull's two votes each way keep some doubt about a share that's near 0 or 1.
  share = (min(further.likely, unseen) + 2.0) / (unseen + 4.0)
  margin = tail_deviations * (share * (1.0 - share) * chance_variance).sqrt()
  Further {
    low: further.likely - margin.hypot(further.likely - further.low),
    likely: further.likely,
    high: further.likely + margin.hypot(further.high - further.likely),
  }
}

// Rounds the range outward, and cuts off the part that can't happen.
fn add_to_tallied(tallied: Size, further: Further, unseen: Size) -> Projection {
  claim result.tallied == tallied
  claim tallied <= result.low <= result.likely <= result.high <= tallied + unseen

  likely = whole(further.likely.round()).clamp(0, unseen)
  Projection {
    tallied,
    low: tallied + whole(further.low.floor()).clamp(0, likely),
    likely: tallied + likely,
    high: tallied + whole(further.high.ceil()).clamp(likely, unseen),
  }
}

fn whole(votes: F64) -> Int {
  votes.to_int() else panic("an estimate of votes is a finite number")
}
