import ./fixtures { SmallCount, tally_of }

fn widened(counted: Tally, resamples: Size, seed: Int) -> List<Projection> {
  for_unopened(projection.from_resamplings(counted, resamples, seed), counted)
}

test "totals too large for a float to count are still exact" {
  projected = widened(tally_of("1,Quay,4294967295\n2,Hill,4294967295", "1,4294967293,1,0"), 1000, 1)
  expect projected.map(each => each.tallied) == [4_294_967_293, 1, 0]
}

test "the likely totals add up to the ballots, apart from rounding" (count: SmallCount, seed: Int) {
  counted = count.tally()
  further = widened(counted, 100, seed).sum(each => each.likely - each.tallied)
  expect (further - counted.unseen()).abs() <= 1
}

test "the same unseen ballots leave a wider range if their district is unopened" {
  rows = "1,100,60,40\n2,104,58,38\n3,96,64,40"
  opened = "1,Quay,200\n2,Quay,200\n3,Quay,200"
  near = widened(tally_of("{opened}\n4,Quay,600", rows), 2000, 1)
  far = widened(tally_of("{opened}\n4,Hill,600", rows), 2000, 1)
  for at in 0..3 {
    expect far[at].high - far[at].low > 2 * (near[at].high - near[at].low)
  }
}

test "a share that's the same in 30 districts is well inside its range when 30 more are unopened" {
  boxes = List.filled_by(60, at => "{at},District {at},200").join("\n")
  rows = List.filled_by(30, at => "{at},160,30,10").join("\n")
  leader = widened(tally_of(boxes, rows), 2000, 1)[0]
  expect leader.low < 60 * 160 < leader.high
}

test "the widening is exact for the largest boxes, whose products overflow an Int" {
  boxes = List.filled_by(43, at => "{at},District {min(at, 40)},4294967295")
  rows = List.filled_by(40, at => "{at},3000000000,1000000000,0").join("\n")
  counted = tally_of(boxes.join("\n"), rows)
  leader = widened(counted, 1000, 1)[0]
  in_opened = i128(40 * 294_967_295)
  expect leader.low - leader.tallied
    == Int(i128(leader.likely - leader.tallied) * in_opened / i128(counted.unseen()))
}
