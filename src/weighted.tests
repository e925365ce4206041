import random

fn plain_sum(weights: [Row], shares: [F32], lane: Int) -> F64 {
  var total = 0.0
  for box, share in shares { total += F64(weights[box][lane]) * F64(share) }
  total
}

fn random_rows(edit rng: random.Rng, count: Size) -> List<Row> {
  var rows = List.filled(count, zeros)
  for edit row in rows {
    for lane in 0..lanes { row[lane] = F32(rng.below(1000)) }
  }

  rows
}

// Sixteenths of small whole numbers add up exactly, in any order.
test "each lane has the plain sum" (boxes: u8, seed: Int) {
  var rng = random.new(seed)
  weights = random_rows(edit rng, boxes)
  shares = List.filled_by(boxes, _ => F32(rng.below(17)) / 16.0)
  sums = sum(weights, shares)
  for lane in 0..lanes { expect F64(sums[lane]) == plain_sum(weights, shares, lane) }
}

test "rounding costs less than a vote in 100,000, over all the boxes in the country" {
  var rng = random.new(1)
  weights = random_rows(edit rng, 7000)
  shares = List.filled_by(7000, _ => F32(rng.float()))
  sums = sum(weights, shares)
  for lane in 0..lanes {
    expect (F64(sums[lane]) / plain_sum(weights, shares, lane) - 1.0).abs() < 0.00001
  }
}
