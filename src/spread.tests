import ./fixtures { made_up_tally }
import ./plain_resample

test "a range runs from the 2.5th to the 97.5th percentile" {
  var ends = Ends(1000, 1000.0), total = 0.0
  for first in 0..1000 by 40 {
    var votes = weighted.zeros
    for slot in 0..40 { votes[slot] = F32(999 - first - slot) }
    wanted: SlotSet = [(u64(1) << 40) - 1, 0]
    ends.add(votes, wanted)
    total += sum(votes, wanted)
  }

  expect ends.answer() == (25.0, 974.0) and total / 1000.0 == 499.5
}

fn plain_further_votes(counted: Tally, resamples: Size, seed: Int) -> List<Further> {
  plain_resample.further_votes(counted, resamples, seed).map(votes => {
    sorted = votes.map(each => F64(each)).sorted()
    tail = sorted.size / 40
    likely = sorted.sum() / F64(sorted.size)
    Further { low: sorted[tail], likely, high: sorted[sorted.size - 1 - tail] }
  })
}

test "the ends and the mean are those of a plain sort, wherever the resamplings stop" {
  resamples = each(1, 17, 256, 257, 1000, 2048, 2049, 4500)
  counted = made_up_tally(3, 30, 5, 4)
  expect further_votes(counted, resamples, 2) == plain_further_votes(counted, resamples, 2)
}

test "a search that misses is run again, and gets the same answer" {
  counted = made_up_tally(3, 30, 5, 4)
  expect try_with(0.0, Model(counted), 2500, 2) is none
  expect further_votes(counted, 2500, 2, first_caution: 0.0)
    == plain_further_votes(counted, 2500, 2)
}
