// Runs the resamplings on every core, and sums up each candidate's votes as they come.
//
// Each job has its own streams of random numbers and its own totals, so neither the number of cores
// nor the order that they finish in changes the result.
import cores
import parallel
import cpu/simd512
import ./percentile { Search, chosen, is_at_rank }
import ./resample { Batch, Model }
import ./streams { Streams, lanes, slot_of, slots }
import ./tally { Tally }
import ./weighted { Row }

// An estimate of a candidate's votes among the unseen ballots.
pub data Further { low: F64, likely: F64, high: F64 }

// A range leaves out 1 in 40 of the resamplings at each end, and so covers 95%.
const tail_one_in = 40

// Each stream serves this many batches.
const batches_per_job = 16

// Less than one search in a million misses with this much caution.
const usual_caution = 6.0

// The likely figure is the mean, so that the candidates' figures add up to the ballots.
pub fn further_votes(
  counted: Tally,
  resamples: Size,
  seed: Int,
  first_caution: F64 = usual_caution,
) -> List<Further> {
  model = Model(counted)
  var caution = first_caution
  loop {  // A search that's cautious enough keeps every number, so this ends.
    if try_with(caution, model, resamples, seed) is some(found) { return found }
    caution = 4.0 * caution + 1.0
  }
}

// `wanted` is how many resamplings it gives. Only the last job has streams and lanes to spare.
type Job { number: Size, from: Streams, wanted: Size, batches_done: Size = 0, totals: List<F64> }

// The jobs take turns, a batch at a time, so that a few of them still keep every core busy.
type Agenda {
  waiting: Deque<Job> = Deque(),
  spare: List<Batch> = [],
  ends: List<Ends>,              // by candidate
  totals: List<List<F64>> = [],  // by job, and then by candidate
}

fn try_with(caution: F64, model: Model, resamples: Size, seed: Int) -> List<Further>? {
  candidates = model.candidates()
  var agenda = Agenda { ends: List.filled(candidates, Ends(resamples, caution)) }
  for first in 0..resamples by batches_per_job * slots {
    number = agenda.waiting.size
    agenda.totals.push([])
    agenda.waiting.push_back(Job {
      number,
      from: Streams(seed, number * streams.count),
      wanted: min(resamples - first, batches_per_job * slots),
      totals: List.filled(candidates, 0.0),
    })
  }

  agenda = parallel.work_through(
    agenda,
    at_once: cores.count(),
    next: (edit plan) => (try plan.waiting.pop_front(), plan.spare.pop()),
    run: (take turn) => {
      var job = take turn.0, batch = take turn.1 else Batch(model)
      batch.draw(model, edit job.from)
      wanted = job.wanted_slots()
      for candidate, row in batch.votes { job.totals[candidate] += sum(row, wanted) }
      (job, batch)
    },
    finish: (edit plan, take turn) => plan.finish(take turn.0, take turn.1),
  )

  var found = List<Further>()
  for candidate, edit ends in agenda.ends {
    (low, high) = try ends.answer()
    likely = agenda.totals.sum(totals => totals[candidate]) / F64(resamples)
    found.push(Further { low, likely, high })
  }

  found
}

fn Agenda.finish(edit self, take job: Job, take batch: Batch) {
  wanted = job.wanted_slots()
  for candidate, row in batch.votes { @ends[candidate].add(row, wanted) }
  @spare.push(batch)
  job.batches_done += 1
  if job.batches_done < min(job.wanted.ceil_div(lanes), batches_per_job) {
    @waiting.push_back(job)
  } else {
    @totals[job.number] = take job.totals
  }
}

// A bit for each slot.
type SlotSet = [u64; 2]

// Resamplings are numbered by stream, then by batch and then by lane.
fn Job.wanted_slots(self) -> SlotSet {
  var wanted = [u64(0); 2]
  for stream in 0..streams.count {
    for lane in 0..min(@wanted - (stream * batches_per_job + @batches_done) * lanes, lanes) {
      slot = slot_of(stream, lane)
      wanted[slot / 64] |= u64(1) << (slot % 64)
    }
  }

  wanted
}

simd fn sum(votes: Row, wanted: SlotSet) -> F64 {
  simd512.enable()
  var sums = [0.0; 16]
  for part in 0..slots / 16 {
    bits = u16.wrap(wanted[part / 4] >> (part % 4 * 16))
    for k in 0..16 {
      sums[k] += if (bits >> k) & 1 != 0 { F64(votes[16 * part + k]) } else { 0.0 }
    }
  }

  sums.sum()
}

// The two ends of a candidate's range. Votes are never negative, so their bits are in the same
// order as they are, and the highest votes have the lowest flipped bits.
type Ends { low: Search, high: Search }
  claim @high.rank == @low.rank and @high.added == flip(@low.added)

spec fn flip(all: [u32]) -> [u32] { all.map(bits => ~bits) }

spec fn bits_of(votes: [F32]) -> [u32] { votes.map(each => each.bits()) }

proof fn flipping_keeps_choice(found: [u32], wanted: u64) {
  claim chosen(flip(found), wanted) == flip(chosen(found, wanted))
}

// Counting up among the flipped numbers is counting down among the real ones.
proof fn flipping_reverses_ranks(all: [u32], rank: Int, flipped: u32) {
  require is_at_rank(flipped, rank, flip(all))
  claim is_at_rank(~flipped, all.size - 1 - rank, all)
}

// `end` is the resampling that's at `rank`, when they're in the order of their bits.
spec fn is_end(end: F64, rank: Int, all: [u32]) -> Bool {
  any bits: u32 {
    is_at_rank(bits, rank, all) and identical(end, F64(F32.from_bits(bits)))
  }
}

fn Ends.new(resamples: Size, caution: F64) -> Ends {
  claim result.low.rank == resamples / 40 and result.low.added.size == 0

  search = Search(resamples / tail_one_in, resamples, caution)
  Ends { low: search, high: search }
}

simd fn Ends.add(edit self, votes: Row, wanted: SlotSet) {
  spec first = chosen(bits_of(votes[..64]), wanted[0])
  spec second = chosen(bits_of(votes[64..]), wanted[1])
  claim @low.added == old @low.added + first + second and @low.rank == old @low.rank

  simd512.enable()
  for half in 0..2 {
    invariant @low.added
      == old @low.added + (if half > 0 { first } else { [] }) + (if half > 1 { second } else { [] })

    var bits = [u32(0); 64], flipped = [u32(0); 64]
    for k in 0..64 { bits[k] = votes[64 * half + k].bits() }
    for k in 0..64 { flipped[k] = ~bits[k] }

    // The high end's search gets the same resamplings as the low end's, flipped.
    prove bits[..] == bits_of(votes[64 * half..64 * half + 64])
    proof flipping_keeps_choice(bits, wanted[half])
    @low.add(bits, wanted[half])
    @high.add(flipped, wanted[half])
  }
}

fn Ends.answer(edit self) -> (F64, F64)? {
  // As many resamplings are left out at the top as at the bottom.
  spec all = old @low.added
  claim if result is some((low, high)) {
    is_end(low, old @low.rank, all) and is_end(high, all.size - 1 - old @low.rank, all)
  }

  (low, high) = (try @low.answer(), try @high.answer())
  proof flipping_reverses_ranks(all, @low.rank, high)
  (F64(F32.from_bits(low)), F64(F32.from_bits(~high)))
}
