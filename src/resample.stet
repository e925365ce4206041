// Shares out the unseen ballots, in thousands of different ways.
//
// In one resampling, each box's unseen ballots vote like some tallied box, which is its donor. That
// gives every tallied box a weight, and a candidate's further votes are then a weighted sum of
// their shares in those boxes. A donor usually comes from the same district. Otherwise, and always
// in an unopened district, it comes from outside, and a local favorite takes some of the votes.
import parallel
import random { Rng }
import ./tally { BoxTally, Tally }
import ./urn { Urn, full_tickets }
import ./weighted { Row, lanes, zeros }

// A sheet of this many ballots says as much about the rest of its box as a neighboring box does.
const telling_ballots = 100

// A thin sheet is a poor donor, so it has to earn its tickets.
const ballots_per_ticket = 10

// The chance that a box is unlike its district's tallied ones, beside their `full_tickets` each.
const outside_tickets = 2

// The most that a local favorite can take of the ballots that get a donor from outside.
const largest_favor = 0.6

type District {
  donors: Urn = Urn(),
  unexplained: List<F32> = [],  // ballots, for each box that has any
}

// The tally, laid out for resampling. Tallied boxes are numbered in the order of the register.
type Model {
  shares: List<List<F32>>,  // by candidate, and then by tallied box
  own_weights: List<F32>,   // by tallied box: its unseen ballots that vote like its seen ones
  districts: List<District>,
  opened: Urn,  // of districts
}

// How far a sheet with this many votes speaks for the rest of its box, from 0 to 1.
pub fn reliability(votes: Int) -> F64 { F64(votes) / F64(votes + telling_ballots) }

// The unseen ballots of a box that are taken to vote like its own sheet.
fn own_weight(box: BoxTally) -> F64 { F64(box.unseen()) * reliability(box.votes()) }

// The rest of its unseen ballots, which need a donor.
pub fn unexplained_ballots(box: BoxTally) -> F64 { F64(box.unseen()) - own_weight(box) }

fn Model.new(counted: Tally) -> Model {
  var shares = List.filled(counted.candidates.size, List<F32>()), own_weights = List<F32>()
  var districts = List.filled(counted.districts.size, District {})
  for box in counted.boxes {
    edit district = districts[box.listed.district]
    if box.unseen() > 0 { district.unexplained.push(F32(unexplained_ballots(box))) }

    if not box.is_tallied() { continue }

    votes = box.votes()
    district.donors.stock(
      u32(own_weights.size),
      min(votes.ceil_div(ballots_per_ticket), full_tickets),
    )
    own_weights.push(F32(own_weight(box)))
    for candidate in 0..shares.size {
      shares[candidate].push(F32(box.votes_for(candidate)) / F32(votes))
    }
  }

  // However many boxes a district has tallied, it's only one example of what a district is like.
  var opened = Urn()
  for at, edit district in districts {
    opened.stock(u32(at), min(district.donors.stocked, full_tickets))
    district.donors.stock(u32(own_weights.size), outside_tickets)
  }

  opened.stock(u32(districts.size), full_tickets)
  Model { shares, own_weights, districts, opened }
}

// The number that stands for no donor in a district's urn. It follows the tallied boxes'.
fn Model.outside(self) -> Size { @own_weights.size }

// The number that stands for a place like none yet opened, in the urn of districts.
fn Model.unknown(self) -> Size { @districts.size }

// Where the unseen ballots have gone, in each resampling of a batch.
type Weights {
  donors: List<Row>,  // by tallied box, with a last row for those that await a donor from outside
  direct: List<Row>,  // by candidate
}

// What one resampling supposes about all of the places that take a donor from outside.
data Mood { strongest_favor: F32, upsets: F64, unknown_ballots: F32 = 0.0 }

// Draws a batch of resamplings.
fn Model.draw(edit self, edit weights: Weights, edit rng: Rng) {
  var moods = List.filled_by(lanes, _ => {
    Mood { strongest_favor: F32(rng.float() * largest_favor), upsets: rng.float() }
  })

  @opened.reset()
  for at in 0..@districts.size {
    @districts[at].draw_donors(edit weights.donors, edit rng)
    outsiders = replace(edit weights.donors[@outside()], zeros)
    for lane, source in @opened.draw(edit rng) {
      ballots = outsiders[lane]
      if ballots == 0.0 { continue }

      edit mood = moods[lane]
      donor = @pick_donor(source, edit rng)
      favor = ballots * mood.strongest_favor * F32(rng.float().sqrt())
      weights.direct[@pick_favorite(donor, mood.upsets, edit rng)][lane] += favor
      if donor is some(box) {
        weights.donors[box][lane] += ballots - favor
      } else {
        mood.unknown_ballots += ballots - favor
      }
    }
  }

  for lane, mood in moods {
    if mood.unknown_ballots > 0.0 {
      scatter(mood.unknown_ballots, edit weights.direct, lane, edit rng)
    }
  }
}

simd fn District.draw_donors(edit self, edit weights: [Row], edit rng: Rng) {
  @donors.reset()
  for ballots in @unexplained {
    donors = @donors.draw(edit rng)
    for lane in 0..lanes { weights[donors[lane]][lane] += ballots }
  }
}

// Picks a tallied box from an opened district, or none for the unknown one.
fn Model.pick_donor(self, district: u32, edit rng: Rng) -> u32? {
  if district == @unknown() { return none }
  loop {  // An opened district has a box, so this ends.
    donor = @districts[district].donors.pick(edit rng)
    if donor != @outside() { return donor }
  }
}

// With the chance `upsets`, the favorite is anyone at all. Otherwise it's whoever got a random one
// of the donor's votes, since favoring everyone alike would drag each leader toward the average.
fn Model.pick_favorite(self, donor: u32?, upsets: F64, edit rng: Rng) -> Int {
  if donor is some(box) and not rng.chance(upsets) {
    var vote = F32(rng.float())
    for candidate, shares in @shares {
      vote -= shares[box]
      if vote < 0.0 { return candidate }
    }
  }

  rng.below(@shares.size)
}

// Splits ballots among the candidates at random, and usually unevenly.
fn scatter(ballots: F32, edit direct: [Row], lane: Size, edit rng: Rng) {
  appeals = List.filled_by(direct.size, _ => (1.0 - rng.float()).powi(4))
  total = appeals.sum()
  for candidate, appeal in appeals { direct[candidate][lane] += ballots * F32(appeal / total) }
}

// Returns each candidate's further votes in a run of batches.
fn run_batches(take model: Model, batches: Size, edit rng: Rng) -> List<List<F32>> {
  var votes = List.filled(model.shares.size, List<F32>())
  var weights = Weights {
    donors: List.filled(model.outside() + 1, zeros),
    direct: List.filled(model.shares.size, zeros),
  }

  for _ in 0..batches {
    for box, own in model.own_weights { weights.donors[box] = [own; lanes] }
    weights.direct.fill(zeros)
    model.draw(edit weights, edit rng)

    for candidate, shares in model.shares {
      var row = weighted.sum(weights.donors[..model.outside()], shares)
      for lane in 0..lanes { row[lane] += weights.direct[candidate][lane] }
      votes[candidate].extend(row)
    }
  }

  votes
}

// Each job has its own stream of random numbers, so the number of cores doesn't change the result.
const batches_per_job = 16

// Returns, for each candidate, how many of the unseen ballots they got in each resampling.
pub fn further_votes(counted: Tally, resamples: Size, seed: Int) -> List<List<F32>> {
  model = Model.new(counted)
  jobs = parallel.filled_by(resamples.ceil_div(batches_per_job * lanes), job => {
    var rng = random.stream(seed, job)
    run_batches(model, batches_per_job, edit rng)
  })

  List.filled_by(counted.candidates.size, candidate => {
    var votes = List<F32>()
    for job in jobs { votes.extend(job[candidate]) }
    votes.truncate(resamples)
    votes
  })
}

// Returns the variance in a candidate's votes that the resamplings leave out, for each unit of
// `share * (1 - share)`. Each unseen ballot adds 1, and each sheet adds its own sampling error over
// the ballots that it speaks for.
pub fn chance_variance(counted: Tally) -> F64 {
  var variance = F64(counted.unseen())
  for box in counted.boxes {
    if box.is_tallied() { variance += own_weight(box).powi(2) / F64(box.votes()) }
  }

  variance
}
