// Takes and returns the low end, the likely total and the high end.
fn rounded(figures: [Int; 3], step: Step, tallied: Int = 0, unseen: Size = 99_999) -> [Int; 3] {
  [low, exact, high] = figures
  votes = round(Projection { tallied, low, likely: exact, high }, step, unseen)
  [votes.low, votes.likely, votes.high]
}

test "a range is rounded outward, and an end that's a multiple stays" {
  expect rounded([5691, 6195, 6710], 100) == [5600, 6200, 6800]
  expect rounded([5600, 6200, 6800], 100) == [5600, 6200, 6800]
  expect rounded([5691, 6195, 6710], 1) == [5691, 6195, 6710]
}

test "the likely total goes to the nearest multiple, and a half goes up" {
  expect rounded([1, 249, 999], 100) == [0, 200, 1000]
  expect rounded([1, 250, 999], 100) == [0, 300, 1000]
  expect rounded([1, 12, 19], 5) == [0, 10, 20]
  expect rounded([1, 13, 19], 5) == [0, 15, 20]
}

test "no figure is rounded below the tallied votes" {
  expect rounded([1225, 1260, 1290], 100, tallied: 1219) == [1219, 1300, 1300]
  expect rounded([1225, 1240, 1290], 100, tallied: 1219) == [1219, 1219, 1300]
}

test "no figure is rounded above the tallied votes plus every unseen ballot" {
  expect rounded([1210, 1240, 1270], 100, tallied: 1190, unseen: 90) == [1200, 1200, 1280]
  expect rounded([1210, 1260, 1270], 100, tallied: 1190, unseen: 90) == [1200, 1280, 1280]
}

test "with nothing unseen, every figure is the tallied total" (step: Step, tallied: u32) {
  votes = Int(tallied)
  expect rounded([votes; 3], step, votes, unseen: 0) == [votes; 3]
}
