import random

fn plain_sum(weights: [Row], shares: [F32], slot: Int) -> F64 {
  var total = 0.0
  for box, share in shares { total += F64(weights[box][slot]) * F64(share) }
  total
}

fn random_rows(edit rng: random.Rng, count: Size) -> List<Row> {
  var rows = List.filled(count, zeros)
  for edit row in rows {
    for slot in 0..slots { row[slot] = F32(rng.below(1000)) }
  }

  rows
}

// Sums for the last of five candidates, who's in a tile that isn't full.
fn sum(weights: [Row], shares: [F32]) -> Row {
  var table = Shares(5, shares.size), rows = List.filled(shares.size, zeros)
  for box, share in shares {
    table.set(4, table.row_of(box), share)
    rows[table.row_of(box)] = weights[box]
  }

  var votes = List.filled(5, zeros)
  table.add_sums(edit rows, shares, edit votes)
  expect rows == shares.map(share => [share; slots])
  expect votes[..4].all(row => row == zeros)
  votes[4]
}

// Sixteenths of small whole numbers add up exactly, in any order.
test "each slot has the plain sum" (boxes: u8, seed: Int) {
  var rng = random.new(seed)
  weights = random_rows(edit rng, boxes)
  shares = List.filled_by(boxes, _ => F32(rng.below(17)) / 16.0)
  sums = sum(weights, shares)
  for slot in 0..slots { expect F64(sums[slot]) == plain_sum(weights, shares, slot) }
}

test "rounding costs less than a vote in 100,000, over all the boxes in the country" {
  var rng = random.new(1)
  weights = random_rows(edit rng, 7000)
  shares = List.filled_by(7000, _ => F32(rng.float()))
  sums = sum(weights, shares)
  for slot in 0..slots {
    expect (F64(sums[slot]) / plain_sum(weights, shares, slot) - 1.0).abs() < 0.00001
  }
}
