// Places the ballots that take a donor from outside their district.
//
// They vote like a box from an opened district, or like nowhere yet seen, and a local favorite
// takes some of them. A stream goes through the lanes that have such ballots in order, and how many
// numbers it uses for one depends on what they are. So the streams take one lane each at a time.
import masks
import cpu/simd
import cpu/simd512
import ./donors { District }
import ./favorites { Favorites }
import ./streams { Slot, StreamSet, Streams, count, fraction, lanes, slot_of, slots }
import ./urn { Urn }
import ./weighted { Row, Shares, zeros }

// The chance that a box is unlike its district's tallied ones, beside their `full_tickets` each.
pub const outside_tickets = 2

// The most that a local favorite can take of the ballots that get a donor from outside.
const largest_favor = 0.6

// Where donors from outside come from. A source is an opened district, or the unknown place.
pub type Sources {
  source_tickets: List<u32> = [],
  starts: List<u32> = [0],  // of each source's tickets
  sizes: List<u32> = [1],
  tickets: List<u32>,  // Each has a donor's row.
  favorites: Favorites,
}

// Weights have two rows after the tallied boxes', for the ballots that await a donor from outside,
// and for those that went to the unknown place.
pub fn waiting_row(shares: Shares) -> Size { shares.rows }
pub fn unknown_row(shares: Shares) -> Size { shares.rows + 1 }

// The unknown place is source 0, though it's stocked last.
pub fn Sources.new(shares: Shares, districts: [District]) -> Sources {
  var sources = Sources { tickets: [u32(unknown_row(shares))], favorites: Favorites(shares) }
  sources.tickets.reserve(districts.sum(district => district.tickets))
  for district in districts {
    // However many boxes a district has tallied, it's only one example of what a district is like.
    own = min(district.tickets - outside_tickets, urn.full_tickets)
    sources.source_tickets.grow_by(own, u32(sources.starts.size))
    sources.starts.push(u32(sources.tickets.size))
    sources.sizes.push(u32(district.tickets))
    district.list_tickets(edit sources.tickets)
  }

  sources.source_tickets.grow_by(urn.full_tickets, 0)
  sources
}

// What each resampling of a batch supposes about all of the places that take a donor from outside.
pub type Outsiders {
  opened: Urn = Urn(),  // of sources
  strongest_favors: Row = zeros,
  upsets: [F64; slots] = [0.0; slots],
  moves: Moves = Moves {},
}

// One district's moves, by turn and then by stream. A move takes one slot's waiting ballots.
type Moves {
  turns: Turns = 0,
  is_full: Bool = false,     // Every slot has a move, as in an unopened district.
  made: [u64; 2] = [0; 2],   // the set of those that have any ballots
  loyal: [u64; 2] = [0; 2],  // and of those whose favorite is still to be found from `votes`
  places: [u32; slots] = [0; slots],
  upsets: [F64; slots] = [0.0; slots],
  sizes: [u32; slots] = [0; slots],      // of the source's tickets
  tickets: [u32; slots] = [0; slots],    // the source's first, and later the one that's picked
  strengths: [u64; slots] = [0; slots],  // the random bits that size the favor
  votes: [u64; slots] = [0; slots],      // and those that pick one of the donor's votes
  donors: [u32; slots] = [0; slots],
  favorites: [u32; slots] = [0; slots],
  favors: Row = zeros,  // the ballots that go to the favorite
  rests: Row = zeros,   // and those that go to the donor
}

type Turns = Int where 0 <= it <= lanes

pub fn Outsiders.new() -> Outsiders { Outsiders {} }

// Call this at the start of each batch.
pub simd fn Outsiders.begin(edit self, sources: Sources, edit from: Streams) {
  @opened.stock(sources.source_tickets, sources.starts.size - 1)
  for lane in 0..lanes {
    (favors, upsets) = (from.next(), from.next())
    for stream in 0..count {
      @strongest_favors[slot_of(stream, lane)] = F32(fraction(favors[stream]) * largest_favor)
      @upsets[slot_of(stream, lane)] = fraction(upsets[stream])
    }
  }
}

// Empties the waiting row into the other weights, and the favorites' votes. It's done in several
// short passes, so that each one's lookups can overlap.
pub simd fn Outsiders.place(
  edit self,
  sources: Sources,
  shares: Shares,
  edit weights: [Row],
  edit votes: [Row],
  edit from: Streams,
) {
  simd512.enable()
  edit waiting = weights[waiting_row(shares)]
  @opened.draw(edit from)
  @moves.line_up(waiting, @opened.latest(), @upsets, sources)
  @moves.draw(sources, shares, edit from)
  @moves.split(waiting, @strongest_favors, sources)
  for slot in 0..slots { waiting[slot] = 0.0 }
  @moves.make_all(sources.favorites, shares, edit weights, edit votes)
}

// Gives each stream's filled lanes their turns, two turns at a time.
simd fn Moves.line_up(
  edit self,
  waiting: Row,
  drawn: [u32],
  upsets: [F64; slots],
  sources: Sources,
) {
  require drawn.size == slots

  simd512.enable()
  simd.enable_gathers()
  filled = filled_lanes(waiting)
  is_full = streams.set_of(k => filled[k] != 0xffff) == 0
  var left = [u32(0); 16], first: Size = 0, made = [u64(0); 2]
  for k in 0..16 {
    left[k] = if k < 8 { filled[k % 8] } else { without_lowest(filled[k % 8]) }
  }

  while first < slots {
    active = masks.bitmask_x16(k => left[k] != 0)
    if active == 0 { break }

    var at = [u32(0); 16]
    for k in 0..16 {
      lane = u32(left[k].trailing_zeros()) & 15  // A stream that has finished gets lane 0.
      at[k] = lane >> 1 << 4 | u32(2 * (k % 8)) | lane & 1  // `slot_of`, in 32 bits
      left[k] = without_lowest(without_lowest(left[k]))
    }

    source = look_up(drawn, at, first, is_full)
    for k in 0..16 { @places[first + k] = at[k] }
    for k in 0..16 { @sizes[first + k] = sources.sizes[source[k]] }
    for k in 0..16 { @tickets[first + k] = sources.starts[source[k]] }
    chances = look_up(upsets, at, first, is_full)
    for k in 0..16 { @upsets[first + k] = chances[k] }
    made[first / 64] |= u64(active) << (first % 64)
    first += 16
  }

  @made = made
  @is_full = is_full
  @turns = if made[1] != 0 {
    8 + made[1].bit_width().ceil_div(8)
  } else {
    made[0].bit_width().ceil_div(8)
  }
}

// Returns the items at the slots `at`, which are those of the moves from `first` on. If every slot
// has a move they're side by side, and a shuffle is quicker than a gather.
inline fn look_up<T: Plain>(row: [T], at: [u32; 16], first: Size, is_full: Bool) -> [T; 16] {
  require row.size == slots, first + 16 <= slots

  var found = [row[0]; 16], pair = [row[0]; 16]
  if is_full {
    for k in 0..16 { pair[k] = row[first + k] }
    for k in 0..16 { found[k] = pair[2 * (k % 8) + k / 8] }
  } else {
    for k in 0..16 { found[k] = row[at[k]] }
  }

  found
}

inline fn without_lowest(bits: u32) -> u32 { bits & (bits -% 1) }

// Takes each move's random numbers.
simd fn Moves.draw(edit self, sources: Sources, shares: Shares, edit from: Streams) {
  simd512.enable()
  doubtful = sources.favorites.doubtful_from()
  candidates = [u32(shares.candidates); count]
  @loyal = [0; 2]
  for turn in 0..@turns {
    first = turn * count
    active = u16(u8.wrap(@made[turn / 8] >> (first % 64)))
    var sizes = [u32(0); count], picks = [u32(0); count]
    for k in 0..count { sizes[k] = @sizes[first + k] }
    known = active & streams.set_of(k => sizes[k] != 1)

    // A pick of an outside ticket is made again.
    var picking = known
    loop {
      picked = from.below(from.next_in(picking), sizes, picking)
      for k in 0..count {
        picks[k] = if streams.has(picking, k) { picked[k] } else { picks[k] }
      }

      picking &= streams.set_of(k => u64(picked[k]) + outside_tickets >= sizes[k])
      if picking == 0 { break }
    }

    for k in 0..count { @tickets[first + k] = @tickets[first + k] + picks[k] }
    (strength, upset, vote) = (from.next_in(active), from.next_in(known), from.next_in(active))

    // With the chance `upsets`, the favorite is anyone at all. Otherwise it's whoever got a random
    // one of the donor's votes, since favoring everyone alike would drag each leader toward the
    // average.
    var loyal = known & streams.set_of(k => fraction(upset[k]) >= @upsets[first + k])
    anyone = from.below(vote, candidates, active & ~loyal)
    for k in 0..count { @favorites[first + k] = anyone[k] }
    for k in 0..count { @strengths[first + k] = strength[k] }
    for k in 0..count { @votes[first + k] = vote[k] }
    unsure = loyal & streams.set_of(k => vote[k] >= doubtful)
    if unsure != 0 {
      @settle(first, unsure, sources, shares, edit from)
      loyal &= ~unsure
    }

    @loyal[turn / 8] |= u64(loyal) << (first % 64)
  }
}

// Splits each move's ballots between its favorite and its donor.
simd fn Moves.split(edit self, waiting: Row, strongest_favors: Row, sources: Sources) {
  simd512.enable()
  simd.enable_gathers()
  for pair in 0..(@turns + 1) / 2 {
    first = 16 * pair
    var at = [u32(0); 16], tickets = [u32(0); 16]
    var favors = [F32(0); 16], roots = [F32(0); 16]
    for k in 0..16 {
      (at[k], tickets[k]) = (@places[first + k], @tickets[first + k])
    }

    for k in 0..16 { @donors[first + k] = sources.tickets[tickets[k]] }
    for k in 0..16 { roots[k] = F32(fraction(@strengths[first + k]).sqrt()) }
    ballots = look_up(waiting, at, first, @is_full)
    strongest = look_up(strongest_favors, at, first, @is_full)
    for k in 0..16 { favors[k] = ballots[k] * strongest[k] * roots[k] }
    for k in 0..16 { @favors[first + k] = favors[k] }
    for k in 0..16 { @rests[first + k] = ballots[k] - favors[k] }
  }
}

// A district's moves are all in different slots, so they can be made in any order.
simd fn Moves.make_all(
  self,
  among: Favorites,
  shares: Shares,
  edit weights: [Row],
  edit votes: [Row],
) {
  simd512.enable()
  for half in 0..2 {
    for_each_move(half, @loyal[half], move => {
      @make(move, among.find(shares, @donors[move], @votes[move]), edit weights, edit votes)
    })

    for_each_move(half, @made[half] & ~@loyal[half], move => {
      @make(move, @favorites[move], edit weights, edit votes)
    })
  }
}

inline fn Moves.make(self, move: Slot, favorite: u32, edit weights: [Row], edit votes: [Row]) {
  slot = @places[move]
  weights[@donors[move]][slot] += @rests[move]
  votes[favorite][slot] += @favors[move]
}

inline fn for_each_move(half: Int, take set: u64, f: fn(Slot)) {
  while set != 0 {
    f(64 * half + masks.first_set_bit(set))
    set = masks.clear_first_set_bit(set)
  }
}

// Returns a bit for each of a stream's lanes that has any ballots.
inline fn filled_lanes(row: Row) -> [u32; count] {
  var bits = [u32(0); 16], filled = [u32(0); count]
  for pair in 0..8 {
    for k in 0..16 {
      bits[k] |= if row[16 * pair + k] != 0.0 { u32(1) << (2 * pair) } else { 0 }
    }
  }

  for k in 0..count { filled[k] = bits[2 * k] | bits[2 * k + 1] << 1 }
  filled
}

// Picks the favorites for votes that may be nobody's, in which case the stream picks anyone.
fn Moves.settle(
  edit self,
  first: Size,
  unsure: StreamSet,
  sources: Sources,
  shares: Shares,
  edit from: Streams,
) {
  for stream in 0..count {
    if not streams.has(unsure, stream) { continue }
    move = first + stream
    from.with_one(stream, (edit rng) => {
      found = favorites.scan(shares, sources.tickets[@tickets[move]], @votes[move])
      @favorites[move] = u32(found else rng.below(shares.candidates))
    })
  }
}

// Splits each resampling's ballots from the unknown place among the candidates at random, and
// usually unevenly.
pub fn scatter(unknown: Row, edit votes: [Row], edit from: Streams) {
  var appeals = List.filled(votes.size, 0.0)
  for stream in 0..count {
    from.with_one(stream, (edit rng) => {
      for lane in 0..lanes {
        slot = slot_of(stream, lane)
        if unknown[slot] == 0.0 { continue }

        for edit appeal in appeals { appeal = (1.0 - rng.float()).powi(4) }
        total = appeals.sum()
        for candidate, appeal in appeals {
          votes[candidate][slot] += unknown[slot] * F32(appeal / total)
        }
      }
    })
  }
}
