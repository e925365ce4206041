import ./fixtures { SmallCount, tally_of, tally_of_files }

test "the fullest sheet counts, whichever came first" {
  counted = tally_of("1,Quay,100", each("1,50,30,5\n1,52,20,0", "1,52,20,0\n1,50,30,5"))
  expect counted.totals() == [50, 30, 5] and counted.unseen() == 15
}

test "of two equally full sheets, the later counts" {
  expect tally_of("1,Quay,100", "1,50,30,5\n1,30,50,5").totals() == [30, 50, 5]
}

test "a sheet with more ballots than its box still counts in full" {
  counted = tally_of("1,Quay,100\n2,Quay,40", "1,60,40,3")
  expect counted.totals() == [60, 40, 3] and counted.unseen() == 40
}

test "spoiled ballots have been seen, but are nobody's" {
  counted = tally_of_files("box,district,ballots\n1,Quay,100", "box,A,spoiled\n1,90,4")
  expect counted.totals() == [90] and counted.unseen() == 6
}

test "handing in every sheet again changes no total" (count: SmallCount) {
  twice = SmallCount { ..count, sheets: count.sheets + count.sheets }
  expect twice.tally().totals() == count.tally().totals()
}

test "the totals match a plain model" (count: SmallCount) {
  var totals = [0, 0, 0], unseen = 0
  for box in 0..6 {
    by_size = count.sheets.filter(sheet => sheet.box == box).sorted_by(sheet => sheet.votes.sum())
    votes = by_size.last()?.votes else [0, 0, 0]
    for candidate in 0..3 { totals[candidate] += votes[candidate] }
    unseen += max(count.ballots[box] - votes.sum(), 0)
  }

  expect count.tally().totals() == totals and count.tally().unseen() == unseen
}
