// The vector kernel. It works on a batch of resamplings at once, with one in each lane.

pub const lanes = 16

// A number for each resampling in a batch.
pub type Row = [F32; lanes]

pub const zeros: Row = [F32(0); lanes]

// Adds up `weights[box] * shares[box]` in each lane.
//
// Four sums are kept, and take turns, so that an addition doesn't wait for the one before it.
pub simd fn sum(weights: [Row], shares: [F32]) -> Row {
  require weights.size == shares.size

  var sums = [zeros; 4], box: Size = 0
  while box + 4 <= shares.size {
    for turn in 0..4 {
      for lane in 0..lanes {
        sums[turn][lane] += weights[box + turn][lane] * shares[box + turn]
      }
    }

    box += 4
  }

  for last in box..shares.size {
    for lane in 0..lanes { sums[0][lane] += weights[last][lane] * shares[last] }
  }

  var total = zeros
  for lane in 0..lanes {
    total[lane] = (sums[0][lane] + sums[1][lane]) + (sums[2][lane] + sums[3][lane])
  }

  total
}
