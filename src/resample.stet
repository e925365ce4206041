// Shares out the unseen ballots, in thousands of different ways.
//
// In one resampling, each box's unseen ballots vote like some tallied box, which is its donor. That
// gives every tallied box a weight, and a candidate's further votes are then a weighted sum of
// their shares in those boxes. A donor usually comes from the same district. Otherwise, and always
// in an unopened district, it comes from outside, and a local favorite takes some of the votes.
import cpu/simd512
import ./donors { Dealer, District }
import ./outsiders { Outsiders, Sources, outside_tickets, unknown_row, waiting_row }
import ./streams { Streams, slots }
import ./tally { BoxTally, Tally }
import ./urn { full_tickets }
import ./weighted { Row, Shares, zeros }

// A sheet of this many ballots says as much about the rest of its box as a neighboring box does.
const telling_ballots = 100

// A thin sheet is a poor donor, so it has to earn its tickets.
const ballots_per_ticket = 10

// The tally, laid out for resampling. A tallied box is known by its row of `shares`.
pub type Model {
  shares: Shares,
  own_weights: List<F32>,  // by row: its unseen ballots that vote like its seen ones
  districts: List<District>,
  sources: Sources,
}

// How far a sheet with this many votes speaks for the rest of its box, from 0 to 1.
pub fn reliability(votes: Int) -> F64 { F64(votes) / F64(votes + telling_ballots) }

// The unseen ballots of a box that are taken to vote like its own sheet.
fn own_weight(box: BoxTally) -> F64 { F64(box.unseen()) * reliability(box.valid_votes()) }

// The rest of its unseen ballots, which need a donor.
pub fn unexplained_ballots(box: BoxTally) -> F64 { F64(box.unseen()) - own_weight(box) }

pub fn Model.new(counted: Tally) -> Model {
  var shares = Shares(counted.candidates.size, counted.boxes.count(box => box.is_tallied()))
  var own_weights = List.filled(shares.rows, F32(0)), tallied = 0
  var districts = List.filled(counted.districts.size, District())
  for box in counted.boxes {
    edit district = districts[box.listed.district]
    if box.unseen() > 0 { district.add_unexplained(F32(unexplained_ballots(box))) }

    some(sheet) = box.sheet else continue
    if sheet.valid_votes == 0 { continue }

    (row, votes) = (shares.row_of(tallied), sheet.valid_votes)
    tallied += 1
    district.add_donor(u32(row), min(votes.ceil_div(ballots_per_ticket), full_tickets))
    own_weights[row] = F32(own_weight(box))
    for candidate, own in sheet.votes { shares.set(candidate, row, F32(own) / F32(votes)) }
  }

  for edit district in districts {
    district.add_donor(u32(waiting_row(shares)), outside_tickets)
  }

  sources = Sources(shares, districts)
  Model { shares, own_weights, districts, sources }
}

pub fn Model.candidates(self) -> Size { @shares.candidates }

// Where the unseen ballots have gone, in each resampling of a batch.
pub type Batch {
  weights: List<Row>,             // by tallied box, and then the waiting and the unknown rows
  pub readonly votes: List<Row>,  // by candidate
  dealer: Dealer = Dealer(),
  outsiders: Box<Outsiders> = Box.of(Outsiders()),
}

pub fn Batch.new(model: Model) -> Batch {
  Batch {
    weights: List.filled_by(unknown_row(model.shares) + 1, row => {
      [model.own_weights.get(row) else 0.0; slots]
    }),
    votes: List.filled(model.shares.candidates, zeros),
  }
}

// Leaves each candidate's further votes in `votes`.
pub simd fn Batch.draw(edit self, model: Model, edit from: Streams) {
  simd512.enable()
  @votes.fill(zeros)
  @outsiders.begin(model.sources, edit from)
  for district in model.districts {
    @dealer.deal(district, edit @weights, edit from)
    @outsiders.place(model.sources, model.shares, edit @weights, edit @votes, edit from)
  }

  unknown = replace(edit @weights[unknown_row(model.shares)], zeros)
  outsiders.scatter(unknown, edit @votes, edit from)
  model.shares.add_sums(edit @weights[..model.shares.rows], model.own_weights, edit @votes)
}

// Returns the variance in a candidate's votes that the resamplings leave out, for each unit of
// `share * (1 - share)`. Each unseen ballot adds 1, and each sheet adds its own sampling error over
// the ballots that it speaks for.
pub fn chance_variance(counted: Tally) -> F64 {
  var variance = F64(counted.unseen())
  for box in counted.boxes {
    if box.is_tallied() { variance += own_weight(box).powi(2) / F64(box.valid_votes()) }
  }

  variance
}
