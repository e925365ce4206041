import ./fixtures { SmallCount, tally_of, tally_of_files }

test "a district's boxes are added up wherever they're listed" {
  counted = tally_of("1,Quay,100\n2,Hill,300\n3,Quay,50", "1,50,30,5\n1,1,1,1")
  expect coverage(counted) == [
    Coverage { boxes: 2, tallied_boxes: 1, seen: 85, unseen: 65 },
    Coverage { boxes: 1, unseen: 300 },
  ]
}

test "neither an empty sheet nor an empty box hides an unopened district" {
  expect unopened(tally_of("1,Quay,9\n2,Hill,9\n3,Island,0", "1,0,1,0\n2,,,")) == ["Hill", "Island"]
}

test "exactly the districts without a vote are unopened" (count: SmallCount) {
  silent = [0, 1, 2].filter(district => {
    count.sheets.all(sheet => sheet.box / 2 != district or sheet.votes.sum() == 0)
  })

  expect unopened(count.tally()) == silent.map(district => "District {district}")
}

test "only the unseen ballots of districts without a vote are unopened ballots" {
  boxes = "box,district,ballots\n1,Quay,100\n2,Hill,30\n3,Quay,50\n4,Hill,9"
  counted = tally_of_files(boxes, "box,A,spoiled\n1,60,0\n2,0,4")
  expect unopened_ballots(counted) == 26 + 9
}
