// Shares out the unseen ballots, in thousands of different ways.
//
// In one resampling, each box's unseen ballots vote like some tallied box, which is its donor. That
// gives every tallied box a weight, and a candidate's further votes are then a weighted sum of
// their shares in those boxes. A donor usually comes from the same district. Otherwise, and always
// in an unopened district, it comes from outside, and a local favorite takes some of the votes.
import random { Rng }
import ./donors { Dealer, District }
import ./streams { Streams, lanes, slot_of, slots }
import ./tally { BoxTally, Tally }
import ./urn { Urn, full_tickets }
import ./weighted { Row, Shares, zeros }

// A sheet of this many ballots says as much about the rest of its box as a neighboring box does.
const telling_ballots = 100

// A thin sheet is a poor donor, so it has to earn its tickets.
const ballots_per_ticket = 10

// The chance that a box is unlike its district's tallied ones, beside their `full_tickets` each.
const outside_tickets = 2

// The most that a local favorite can take of the ballots that get a donor from outside.
const largest_favor = 0.6

// The tally, laid out for resampling. A tallied box is known by its row of `shares`.
pub type Model {
  shares: Shares,
  own_weights: List<F32>,  // by row: its unseen ballots that vote like its seen ones
  districts: List<District>,
  district_tickets: List<u32>,
}

// How far a sheet with this many votes speaks for the rest of its box, from 0 to 1.
pub fn reliability(votes: Int) -> F64 { F64(votes) / F64(votes + telling_ballots) }

// The unseen ballots of a box that are taken to vote like its own sheet.
fn own_weight(box: BoxTally) -> F64 { F64(box.unseen()) * reliability(box.votes()) }

// The rest of its unseen ballots, which need a donor.
pub fn unexplained_ballots(box: BoxTally) -> F64 { F64(box.unseen()) - own_weight(box) }

pub fn Model.new(counted: Tally) -> Model {
  var shares = Shares(counted.candidates.size, counted.boxes.count(box => box.is_tallied()))
  var own_weights = List.filled(shares.rows, F32(0)), tallied = 0
  var districts = List.filled(counted.districts.size, District())
  for box in counted.boxes {
    edit district = districts[box.listed.district]
    if box.unseen() > 0 { district.add_unexplained(F32(unexplained_ballots(box))) }

    if not box.is_tallied() { continue }

    (row, votes) = (shares.row_of(tallied), box.votes())
    tallied += 1
    district.add_donor(u32(row), min(votes.ceil_div(ballots_per_ticket), full_tickets))
    own_weights[row] = F32(own_weight(box))
    for candidate in 0..shares.candidates {
      shares.set(candidate, row, F32(box.votes_for(candidate)) / F32(votes))
    }
  }

  // However many boxes a district has tallied, it's only one example of what a district is like.
  var district_tickets = List<u32>()
  for at, edit district in districts {
    district_tickets.grow_by(min(district.tickets.size, full_tickets), u32(at))
    district.add_donor(u32(shares.rows), outside_tickets)
  }

  district_tickets.grow_by(full_tickets, u32(districts.size))
  Model { shares, own_weights, districts, district_tickets }
}

pub fn Model.candidates(self) -> Size { @shares.candidates }

// The number that stands for no donor in a district's urn. It follows the tallied boxes'.
fn Model.outside(self) -> Size { @own_weights.size }

// The number that stands for a place like none yet opened, in the urn of districts.
fn Model.unknown(self) -> Size { @districts.size }

// Where the unseen ballots have gone, in each resampling of a batch.
pub type Batch {
  weights: List<Row>,  // by tallied box, with a last row for those that await a donor from outside
  pub readonly votes: List<Row>,  // by candidate
  dealer: Dealer = Dealer(),
  opened: Urn = Urn(),  // of districts
}

pub fn Batch.new(model: Model) -> Batch {
  Batch {
    weights: List.filled(model.outside() + 1, zeros),
    votes: List.filled(model.shares.candidates, zeros),
  }
}

// What one resampling supposes about all of the places that take a donor from outside.
data Mood { strongest_favor: F32 = 0.0, upsets: F64 = 0.0, unknown_ballots: F32 = 0.0 }

// Leaves each candidate's further votes in `votes`.
pub simd fn Batch.draw(edit self, model: Model, edit from: Streams) {
  for row, own in model.own_weights { @weights[row] = [own; slots] }
  @votes.fill(zeros)
  var moods = [Mood {}; slots]
  for stream in 0..streams.count {
    from.with_one(stream, (edit rng) => {
      for lane in 0..lanes {
        moods[slot_of(stream, lane)] = Mood {
          strongest_favor: F32(rng.float() * largest_favor),
          upsets: rng.float(),
        }
      }
    })
  }

  @opened.stock(model.district_tickets)
  for district in model.districts {
    @dealer.deal(district, edit @weights, edit from)
    outsiders = replace(edit @weights[model.outside()], zeros)
    sources = @opened.draw(edit from)
    for stream in 0..streams.count {
      from.with_one(stream, (edit rng) => {
        for lane in 0..lanes {
          slot = slot_of(stream, lane)
          ballots = outsiders[slot]
          if ballots == 0.0 { continue }

          edit mood = moods[slot]
          donor = model.pick_donor(sources[slot], edit rng)
          favor = ballots * mood.strongest_favor * F32(rng.float().sqrt())
          @votes[model.pick_favorite(donor, mood.upsets, edit rng)][slot] += favor
          if donor is some(row) {
            @weights[row][slot] += ballots - favor
          } else {
            mood.unknown_ballots += ballots - favor
          }
        }
      })
    }
  }

  for stream in 0..streams.count {
    from.with_one(stream, (edit rng) => {
      for lane in 0..lanes {
        slot = slot_of(stream, lane)
        ballots = moods[slot].unknown_ballots
        if ballots > 0.0 { scatter(ballots, edit @votes, slot, edit rng) }
      }
    })
  }

  model.shares.add_sums(@weights[..model.outside()], edit @votes)
}

// Picks a tallied box from an opened district, or none for the unknown one.
fn Model.pick_donor(self, district: u32, edit rng: Rng) -> u32? {
  if district == @unknown() { return none }
  tickets = @districts[district].tickets
  loop {  // An opened district has a box, so this ends.
    donor = tickets[rng.below(tickets.size)]
    if donor != @outside() { return donor }
  }
}

// With the chance `upsets`, the favorite is anyone at all. Otherwise it's whoever got a random one
// of the donor's votes, since favoring everyone alike would drag each leader toward the average.
fn Model.pick_favorite(self, donor: u32?, upsets: F64, edit rng: Rng) -> Int {
  if donor is some(row) and not rng.chance(upsets) {
    var vote = F32(rng.float())
    for candidate in 0..@shares.candidates {
      vote -= @shares.get(candidate, row)
      if vote < 0.0 { return candidate }
    }
  }

  rng.below(@shares.candidates)
}

// Splits ballots among the candidates at random, and usually unevenly.
fn scatter(ballots: F32, edit votes: [Row], slot: Size, edit rng: Rng) {
  appeals = List.filled_by(votes.size, _ => (1.0 - rng.float()).powi(4))
  total = appeals.sum()
  for candidate, appeal in appeals { votes[candidate][slot] += ballots * F32(appeal / total) }
}

// Returns the variance in a candidate's votes that the resamplings leave out, for each unit of
// `share * (1 - share)`. Each unseen ballot adds 1, and each sheet adds its own sampling error over
// the ballots that it speaks for.
pub fn chance_variance(counted: Tally) -> F64 {
  var variance = F64(counted.unseen())
  for box in counted.boxes {
    if box.is_tallied() { variance += own_weight(box).powi(2) / F64(box.votes()) }
  }

  variance
}
