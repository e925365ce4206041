import random { Rng }
import ./fixtures { Few, SmallCount, made_up_tally, tally_of }
import ./plain_resample
import ./streams { lanes, slot_of }

// Returns, for each candidate, how many of the unseen ballots they got in each resampling.
fn further_votes(counted: Tally, resamples: Size, seed: Int) -> List<List<F32>> {
  model = Model(counted)
  var votes = List.filled(model.candidates(), List.filled(resamples, F32(0))), batch = Batch(model)
  for first in 0..resamples by 16 * slots {
    var from = Streams(seed, first / 256)
    for start in first..min(first + 256, resamples) by lanes {
      batch.draw(model, edit from)
      for stream in 0..streams.count {
        for lane in 0..min(resamples - start - 256 * stream, lanes) {
          for candidate, row in batch.votes {
            votes[candidate][start + 256 * stream + lane] = row[slot_of(stream, lane)]
          }
        }
      }
    }
  }

  votes
}

fn mean(votes: [F32]) -> F64 { votes.sum(each => F64(each)) / F64(votes.size) }

test "every resampling gives out each unseen ballot once" (count: SmallCount, seed: Int) {
  counted = count.tally()
  votes = further_votes(counted, 40, seed)
  expect votes.size == 3 and votes.all(each => each.size == 40)
  for at in 0..40 {
    expect votes.all(each => each[at] >= 0.0)
    expect (votes.sum(each => F64(each[at])) - F64(counted.unseen())).abs() < 0.01
  }
}

test "a seed repeats its resamplings, and no job repeats another's" {
  counted = tally_of("1,Quay,200\n2,Hill,200", "1,100,50,30")
  votes = further_votes(counted, 512, 7)
  expect votes == further_votes(counted, 512, 7) and votes != further_votes(counted, 512, 8)
  expect votes[0][..256] != votes[0][256..]
}

test "an untallied box mostly votes like its own district" {
  boxes = "1,Quay,200\n2,Quay,200\n3,Hill,200\n4,Hill,200\n5,Hill,1000"
  votes = further_votes(tally_of(boxes, "1,200,0,0\n2,200,0,0\n3,0,200,0\n4,0,200,0"), 2000, 1)
  expect mean(votes[1]) > 900.0
}

test "the ballots that a sheet missed mostly vote like that sheet" {
  votes = further_votes(tally_of("1,Quay,500\n2,Quay,500", "1,400,0,0\n2,0,500,0"), 2000, 1)
  expect 85.0 < mean(votes[0]) < 95.0
}

test "a sheet of two ballots doesn't outweigh a full one" {
  boxes = "1,Quay,2\n2,Quay,200\n3,Quay,1000"
  expect mean(further_votes(tally_of(boxes, "1,2,0,0\n2,0,200,0"), 2000, 1)[0]) < 120.0
}

test "an unopened district may favor a candidate who has no votes so far" {
  votes = further_votes(tally_of("1,Quay,200\n2,Hill,1000", "1,150,50,0"), 2000, 1)
  expect votes[2].count(each => each > 400.0) > 100
}

test "a generated count is resampled just as the plain version does it" (
  seed: Int,
  boxes: u8,
  districts: Few,
  candidates: Few,
) {
  counted = made_up_tally(seed, 1 + boxes / 2, 1 + districts, 1 + candidates)
  expect further_votes(counted, 40, seed) == plain_resample.further_votes(counted, 40, seed)
}

test "counts of every shape are resampled just as the plain version does it" {
  (boxes, districts, candidates, resamples) = each(
    (2500, 250, 27, 20),
    (5000, 1, 2, 20),
    (400, 400, 4, 20),
    (40, 8, 300, 20),
    (60, 10, 5, 4400),
  )

  counted = made_up_tally(3, boxes, districts, candidates)
  expect further_votes(counted, resamples, 1) == plain_resample.further_votes(counted, resamples, 1)
}

// Returns a generator that gives `bits` after `steps` other numbers, by running one backward.
fn rigged(bits: u64, steps: Size) -> Rng {
  var (a, b, c, d) = random.new(steps).stand_in()
  b = (bits *% 0x8e38_e38e_38e3_8e39).rotate_right(7) *% 0xcccc_cccc_cccc_cccd
  for _ in 0..steps {
    (mixed, turned) = (b ^ c, d.rotate_right(45))
    earlier = mixed ^ (mixed <<% 17) ^ (mixed <<% 34) ^ (mixed <<% 51)
    (a, b, c, d) = (a ^ turned, earlier, b ^ earlier ^ a ^ turned, turned ^ earlier)
  }

  Rng.from_stand_in((a, b, c, d)) else panic("the state isn't all zeros")
}

// No seed is likely to give these. `below` rejects the first, the second only looks as if it might
// be rejected, and the others may be a vote that's nobody's.
test "the rarest random numbers are used as the plain version uses them, wherever they come" {
  bits: u64 = each(0, 1000, 0xffff_ffff_ffff_ffff, 0xffff_0000_0000_0000)
  counted = tally_of("1,Hill,300\n2,Quay,200\n3,Quay,200\n4,Glen,50", "2,99,50,30\n4,9,0,30")
  model = Model(counted)
  var batch = Batch(model), from = Streams(0, 0)
  for first in 0..200 by streams.count {
    for stream in 0..streams.count {
      from.with_one(stream, (edit rng) => { rng = rigged(bits, first + stream) })
    }

    batch.draw(model, edit from)
    for stream, next in from.next() {
      var rng = rigged(bits, first + stream)
      votes = batch.votes.map(row => List.filled_by(lanes, lane => row[slot_of(stream, lane)]))
      expect votes == plain_resample.one_batch(counted, edit rng) and next == rng.next()
    }
  }

  var last = rigged(bits, 5)
  expect List.filled_by(6, _ => last.next())[5] == bits
}
