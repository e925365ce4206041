// The resampling as it was before it was tuned: one job after another, with every result kept. It
// shares no code with the fast version, which has to give the same floats, bit for bit.
import random { Rng }
import ./tally { Tally }

const lanes = 16
type Row = [F32; lanes]
const zeros: Row = [F32(0); lanes]

data Urn { stocked: List<Int> = [], drawn: List<[Int; lanes]> = [] }

fn Urn.draw(edit self, edit rng: Rng) -> [Int; lanes] {
  total = u64(@stocked.size + 16 * @drawn.size)
  var choices = [0; lanes], bits = u64(0)
  for lane in 0..lanes {
    bits = if lane % 2 == 0 { rng.next() } else { bits >> 32 }
    ticket = Int(((bits & 0xffff_ffff) * total) >> 32)
    choices[lane] = @stocked.get(ticket) else @drawn[(ticket - @stocked.size) / 16][lane]
  }

  @drawn.push(choices)
  choices
}

data District { tickets: List<Int> = [], unexplained: List<F32> = [] }

data Model {
  shares: List<List<F32>>,  // by candidate, and then by tallied box
  own_weights: List<F32> = [],
  districts: List<District>,
  district_tickets: List<Int> = [],
}

fn model_of(counted: Tally) -> Model {
  var model = Model {
    shares: List.filled(counted.candidates.size, List<F32>()),
    districts: List.filled(counted.districts.size, District {}),
  }

  for box in counted.boxes {
    votes = box.valid_votes()
    own = F64(box.unseen()) * (F64(votes) / F64(votes + 100))
    edit district = model.districts[box.listed.district]
    if box.unseen() > 0 { district.unexplained.push(F32(F64(box.unseen()) - own)) }
    if votes == 0 { continue }

    district.tickets.grow_by(min(votes.ceil_div(10), 16), model.own_weights.size)
    model.own_weights.push(F32(own))
    for candidate, edit shares in model.shares {
      shares.push(F32(box.sheet?.votes.get(candidate) else 0) / F32(votes))
    }
  }

  for at, edit district in model.districts {
    model.district_tickets.grow_by(min(district.tickets.size, 16), at)
    district.tickets.grow_by(2, model.own_weights.size)
  }

  model.district_tickets.grow_by(16, model.districts.size)
  model
}

fn Model.pick_donor(self, district: Int, edit rng: Rng) -> Int? {
  if district == @districts.size { return none }
  tickets = @districts[district].tickets
  loop {
    donor = tickets[rng.below(tickets.size)]
    if donor != @own_weights.size { return donor }
  }
}

fn Model.pick_favorite(self, donor: Int?, upsets: F64, edit rng: Rng) -> Int {
  if donor is some(box) and not rng.chance(upsets) {
    var vote = F32(rng.float())
    for candidate, shares in @shares {
      vote -= shares[box]
      if vote < 0.0 { return candidate }
    }
  }

  rng.below(@shares.size)
}

data Mood { strongest_favor: F32, upsets: F64, unknown_ballots: F32 = 0.0 }

// Returns a batch's weights for the tallied boxes, and the votes that go directly to candidates.
fn Model.draw(self, edit rng: Rng) -> (List<Row>, List<Row>) {
  var weights: List<Row> = @own_weights.map(own => [own; lanes])
  var direct = List.filled(@shares.size, zeros), opened = Urn { stocked: @district_tickets }
  var moods = List.filled_by(lanes, _ => {
    Mood { strongest_favor: F32(rng.float() * 0.6), upsets: rng.float() }
  })

  for district in @districts {
    var donors = Urn { stocked: district.tickets }, outsiders = zeros
    for ballots in district.unexplained {
      for lane, donor in donors.draw(edit rng) {
        edit row = if donor == weights.size { outsiders } else { weights[donor] }
        row[lane] += ballots
      }
    }

    for lane, source in opened.draw(edit rng) {
      ballots = outsiders[lane]
      if ballots == 0.0 { continue }

      edit mood = moods[lane]
      donor = @pick_donor(source, edit rng)
      favor = ballots * mood.strongest_favor * F32(rng.float().sqrt())
      direct[@pick_favorite(donor, mood.upsets, edit rng)][lane] += favor
      if donor is some(box) {
        weights[box][lane] += ballots - favor
      } else {
        mood.unknown_ballots += ballots - favor
      }
    }
  }

  for lane, mood in moods {
    if mood.unknown_ballots == 0.0 { continue }
    appeals = List.filled_by(direct.size, _ => (1.0 - rng.float()).powi(4))
    total = appeals.sum()
    for candidate, appeal in appeals {
      direct[candidate][lane] += mood.unknown_ballots * F32(appeal / total)
    }
  }

  (weights, direct)
}

// Four sums take turns, and the first of them gets the boxes that are left over.
fn weighted_sum(weights: [Row], shares: [F32], lane: Int) -> F32 {
  var sums = [F32(0); 4]
  for box, share in shares {
    sums[if box < shares.size / 4 * 4 { box % 4 } else { 0 }] += weights[box][lane] * share
  }

  (sums[0] + sums[1]) + (sums[2] + sums[3])
}

// Returns, for each candidate, how many of the unseen ballots they got in each resampling.
pub fn further_votes(counted: Tally, resamples: Size, seed: Int) -> List<List<F32>> {
  model = model_of(counted)
  var votes = List.filled(model.shares.size, List<F32>()), rng = random.new(seed)
  for batch in 0..resamples.ceil_div(lanes) {
    if batch % 16 == 0 { rng = random.stream(seed, batch / 16) }
    (weights, direct) = model.draw(edit rng)
    for candidate, shares in model.shares {
      for lane in 0..min(lanes, resamples - batch * lanes) {
        votes[candidate].push(weighted_sum(weights, shares, lane) + direct[candidate][lane])
      }
    }
  }

  votes
}

// The same for one batch of 16 resamplings, which draws from `rng`.
pub fn one_batch(counted: Tally, edit rng: Rng) -> List<List<F32>> {
  model = model_of(counted)
  (weights, direct) = model.draw(edit rng)
  List.filled_by(direct.size, candidate => {
    shares = model.shares[candidate]
    List.filled_by(lanes, lane => weighted_sum(weights, shares, lane) + direct[candidate][lane])
  })
}
