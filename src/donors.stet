// Deals out a district's unexplained ballots, a box at a time, to donors that are drawn from an
// urn.
import cpu/simd512
import ./streams { Streams, slots }
import ./urn { Urn, full_tickets }
import ./weighted { Row }

// A donor with fewer than `full_tickets`, whose tickets stop at `end`.
data Shortfall { end: u32, missing: u16 }

// A tallied box, or the ballots that wait for one from outside.
data Donor { row: u32, tickets: u8 }

pub type District {
  donors: List<Donor> = [],
  shortfalls: List<Shortfall> = [],  // of all but the last donor
  pub readonly tickets: Size = 0,
  unexplained: List<F32> = [],  // ballots, for each box that has any
}

pub fn District.new() -> District { District {} }

pub fn District.add_donor(edit self, row: u32, tickets: Size) {
  require 1 <= tickets <= full_tickets

  if @donors.last() is some(last) and last.tickets < full_tickets {
    @shortfalls.push(Shortfall { end: u32(@tickets), missing: full_tickets - last.tickets })
  }

  @donors.push(Donor { row, tickets: u8(tickets) })
  @tickets += tickets
}

// Adds each ticket's donor to `rows`.
pub fn District.list_tickets(self, edit rows: List<u32>) {
  for donor in @donors { rows.grow_by(donor.tickets, donor.row) }
}

pub fn District.add_unexplained(edit self, ballots: F32) { @unexplained.push(ballots) }

// Up to here it's quicker to compare every draw with every donor and earlier draw, in vectors, than
// to look each one up. It also keeps a ticket's number within 16 bits.
const most_compared = 100

// The memory that dealing works in. For each draw, it has the position of the donor in each slot,
// both packed for later draws to copy and at a float's width.
pub type Dealer {
  urn: Urn = Urn(),
  tickets: List<u32> = [],
  packed: List<[u16; slots]> = [],
  draws: List<[u32; slots]> = [],
}

pub fn Dealer.new() -> Dealer { Dealer {} }

// Adds each box's unexplained ballots to the weight of the donor that it draws, in each slot.
pub simd fn Dealer.deal(edit self, district: District, edit weights: [Row], edit from: Streams) {
  simd512.enable()
  ballots = district.unexplained[..]
  if district.donors is [only] {
    from.skip(ballots.size * slots / 16)
    add_everywhere(ballots, edit weights[only.row])
  } else if 2 * district.donors.size + ballots.size <= most_compared {
    @packed.grow_to(ballots.size, [0; slots])
    @draws.grow_to(ballots.size, [0; slots])
    edit draws = @draws[..ballots.size]
    district.draw(weights, edit @packed[..ballots.size], edit draws, edit from)
    for at, donor in district.donors {
      add_where_drawn(u32(at), draws, ballots, edit weights[donor.row])
    }
  } else {
    @tickets.clear()
    district.list_tickets(edit @tickets)
    @urn.stock(@tickets, ballots.size)
    for each in ballots {
      @urn.draw(edit from)
      for slot, row in @urn.latest() { weights[row][slot] += each }
    }
  }
}

// Makes the draws that an `Urn` would.
//
// Tickets are renumbered as if every donor had `full_tickets`, so that dividing one gives its
// donor's position. Those from `renumbered` on were added by earlier draws.
inline fn District.draw(
  self,
  weights: [Row],
  edit packed: [[u16; slots]],
  edit draws: [[u32; slots]],
  edit from: Streams,
) {
  require packed.size == draws.size

  var totals = [u64(@tickets); 8]
  renumbered = (@donors.size - 1) * full_tickets + @donors[@donors.size - 1].tickets
  for at in 0..draws.size {
    if at < @donors.size {  // Its row is wanted next, and this work leaves the cache idle.
      for part in 0..8 { weights[@donors[at].row].prefetch(16 * part) }
    }

    var drawn = [[u16(0); 32]; 4], donors = [[u16(0); 32]; 4]
    for part in 0..4 { drawn[part] = from.next_short_tickets(totals) }
    for k in 0..8 { totals[k] = totals[k] + full_tickets }
    for shortfall in reverse @shortfalls {
      end = u16(shortfall.end)
      for part in 0..4 {
        for k in 0..32 {
          ticket = drawn[part][k]
          drawn[part][k] = if ticket >= end { ticket + shortfall.missing } else { ticket }
        }
      }
    }

    for part in 0..4 {
      for k in 0..32 { donors[part][k] = drawn[part][k] / full_tickets }
    }

    for before, earlier in packed[..at] {
      start = u16(renumbered + before * full_tickets)
      for part in 0..4 {
        for k in 0..32 {
          is_copy = drawn[part][k] >= start
          donors[part][k] = if is_copy { earlier[32 * part + k] } else { donors[part][k] }
        }
      }
    }

    for part in 0..4 {
      for k in 0..32 { packed[at][32 * part + k] = donors[part][k] }
      for k in 0..16 { draws[at][32 * part + k] = donors[part][2 * k] }
      for k in 0..16 { draws[at][32 * part + 16 + k] = donors[part][2 * k + 1] }
    }
  }
}

inline fn add_where_drawn(donor: u32, draws: [[u32; slots]], ballots: [F32], edit row: Row) {
  require draws.size == ballots.size

  var sums = [[F32(0); 16]; 8]
  for part in 0..8 {
    for k in 0..16 { sums[part][k] = row[16 * part + k] }
  }

  for at, each in ballots {
    for part in 0..8 {
      for k in 0..16 {
        is_drawn = draws[at][16 * part + k] == donor
        sums[part][k] = if is_drawn { sums[part][k] + each } else { sums[part][k] }
      }
    }
  }

  for part in 0..8 {
    for k in 0..16 { row[16 * part + k] = sums[part][k] }
  }
}

inline fn add_everywhere(ballots: [F32], edit row: Row) {
  for each in ballots {
    for slot in 0..slots { row[slot] += each }
  }
}
