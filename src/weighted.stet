// The weighted sums. They work on a batch of resamplings at once, with one in each slot.
//
// A total is made of four sums, which take turns at the boxes. Floats round differently in any
// other order, so the boxes are given rows that put each sum's own side by side.
import cpu/simd512
import ./streams { slots }

// A number for each resampling in a batch.
pub type Row = [F32; slots]

pub const zeros: Row = [F32(0); slots]

// The candidates whose sums are kept in registers together.
const tile = 3

// The rows that every tile goes through before the next are read, so that they stay in the cache.
const block = 48

// Each candidate's share of the votes in each tallied box.
pub type Shares {
  pub readonly candidates: Size,
  pub readonly rows: Size,
  tiles: List<[F32; tile]>,  // by tile, and then by row
}

pub fn Shares.new(candidates: Size, boxes: Size) -> Shares {
  tiles = List.filled(candidates.ceil_div(tile) * boxes, [F32(0); tile])
  Shares { candidates, rows: boxes, tiles }
}

// The first turn also takes the boxes that are left over.
fn Shares.turn_start(self, turn: Size) -> Size {
  if turn == 0 { 0 } else { @rows / 4 * turn + @rows % 4 }
}

pub fn Shares.row_of(self, box: Size) -> Size {
  if box / 4 < @rows / 4 { @turn_start(box % 4) + box / 4 } else { box / 4 + box % 4 }
}

pub fn Shares.get(self, candidate: Size, row: Size) -> F32 {
  @tiles[candidate / tile * @rows + row][candidate % tile]
}

pub fn Shares.set(edit self, candidate: Size, row: Size, share: F32) {
  @tiles[candidate / tile * @rows + row][candidate % tile] = share
}

// Adds each candidate's sum of `weights[row] * share` to their row of `votes`. Each row of weights
// is then filled with its `refills`, since that's cheapest while it's in the cache.
pub simd fn Shares.add_sums(self, edit weights: [Row], refills: [F32], edit votes: [Row]) {
  require weights.size == @rows, refills.size == @rows, votes.size == @candidates

  simd512.enable()
  tiles = @candidates.ceil_div(tile)
  var sums = List.filled(4 * tiles, [zeros; tile])  // by turn, and then by tile
  for turn in 0..4 {
    turn_end = @turn_start(turn + 1)
    for start in @turn_start(turn)..turn_end by block {
      end = min(start + block, turn_end)
      for at in 0..tiles {
        shares = @tiles[at * @rows + start..at * @rows + end]
        add_products(weights[start..end], shares, edit sums[turn * tiles + at])
      }

      for row in start..end {
        for slot in 0..slots { weights[row][slot] = refills[row] }
      }
    }
  }

  for candidate, edit row in votes {
    (at, which) = (candidate / tile, candidate % tile)
    (a, b) = (sums[at][which], sums[tiles + at][which])
    (c, d) = (sums[2 * tiles + at][which], sums[3 * tiles + at][which])
    for slot in 0..slots { row[slot] += (a[slot] + b[slot]) + (c[slot] + d[slot]) }
  }
}

simd fn add_products(weights: [Row], shares: [[F32; tile]], edit sums: [Row; tile]) {
  require weights.size == shares.size

  simd512.enable()
  var kept = [[F32(0); 16]; tile * 8]
  for which in 0..tile {
    for part in 0..8 {
      for k in 0..16 { kept[8 * which + part][k] = sums[which][16 * part + k] }
    }
  }

  for at, row in weights {
    for part in 0..8 {
      for which in 0..tile {
        for k in 0..16 {
          kept[8 * which + part][k] += row[16 * part + k] * shares[at][which]
        }
      }
    }
  }

  for which in 0..tile {
    for part in 0..8 {
      for k in 0..16 { sums[which][16 * part + k] = kept[8 * which + part][k] }
    }
  }
}
