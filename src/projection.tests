import ./fixtures { tally_of }

test "a finished tally is projected exactly" {
  expect from_resamplings(tally_of("1,Quay,90\n2,Hill,10", "1,50,40,0\n2,3,7,0"), 1000, 1)
    == [53, 47, 0].map(votes => Projection {
      tallied: votes,
      low: votes,
      likely: votes,
      high: votes,
    })
}

test "the last ballot could be anyone's" {
  projected = from_resamplings(tally_of("1,Quay,1001", "1,1000,0,0"), 1000, 1)
  expect projected.map(each => (each.low, each.high)) == [(1000, 1001), (0, 1), (0, 1)]
}
