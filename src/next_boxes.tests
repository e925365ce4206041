import ./fixtures { Few, SmallCount, made_up_tally, tally_of }

fn names(boxes: Str, rows: Str, wanted: Size) -> List<Text> {
  counted = tally_of(boxes, rows)
  choose(counted, wanted).map(at => counted.boxes[at].listed.name)
}

test "a box in an unopened district beats a larger one in a district that's known" {
  boxes = "q1,Quay,400\nq2,Quay,400\nq3,Quay,500\nh1,Hill,300\nh2,Hill,200"
  expect names(boxes, "q1,200,100,100\nq2,200,100,100", 1) == ["h1"]
}

test "the picks are spread over the unopened districts" {
  boxes = "h1,Hill,410\nh2,Hill,420\nh3,Hill,400\nq1,Quay,300\nq2,Quay,310\nq3,Quay,290"
  expect names(boxes, "", 4) == ["h2", "q2", "h1", "q1"]
}

test "an untouched box comes before a half-tallied one, and a finished one never comes" {
  boxes = "done,Quay,400\nhalf,Quay,400\nshut,Quay,400"
  expect names(boxes, "done,200,100,100\nhalf,100,50,50", 5) == ["shut", "half"]
}

test "the picks are different boxes, each with unseen ballots" (count: SmallCount, wanted: Few) {
  counted = count.tally()
  chosen = choose(counted, wanted)
  expect chosen.size == min(wanted, counted.boxes.count(box => box.unseen() > 0))
  expect Set.of(chosen).size == chosen.size and chosen.all(at => counted.boxes[at].unseen() > 0)
}

test "the picks are those that scoring every box afresh would make" (seed: Int, wanted: Few) {
  counted = made_up_tally(seed, 40, 6, 3)
  var districts = List.filled(counted.districts.size, District {}), picks = List<Size>()
  for box in counted.boxes {
    districts[box.listed.district].unexplained += unexplained_ballots(box)
    districts[box.listed.district].evidence += reliability(box.valid_votes())
  }

  for _ in 0..wanted {
    left = List
      .filled_by(40, at => Size(at))
      .filter(at => counted.boxes[at].unseen() > 0 and not picks.has(at))
    best = left.max_by(at => gain(counted.boxes[at], districts)) else break
    edit district = districts[counted.boxes[best].listed.district]
    district = district.after_tallying(counted.boxes[best])
    picks.push(best)
  }

  expect choose(counted, wanted) == picks
}
