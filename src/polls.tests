import random
import ./fixtures { polls_of }

// Returns all the ballots in the low, middle and high polls.
fn sizes(boxes: Str, rows: Str) -> List<Int> {
  polls = polls_of(boxes, rows, Turnout { low: 55, high: 65 })
  estimate = polls.estimate else return [polls.middle.poll_size()]
  [estimate.low.poll_size(), polls.middle.poll_size(), estimate.high.poll_size()]
}

test "there's one poll if every box's ballots are given" {
  expect sizes("1,Quay,400,900\n2,Hill,50,", "1,5,0,0,0") == [450]
}

test "given ballots stand in all three polls, even above the electorate" {
  expect sizes("1,Quay,400,300\n2,Hill,,101", "1,5,0,0,0") == [455, 461, 466]
}

test "in the low poll, a tallied box holds just what its sheet notes" {
  expect sizes("1,Quay,,100", "1,5,0,0,2") == [7, 60, 65]
}

test "a sheet with no votes doesn't make a box tallied" {
  expect sizes("1,Quay,,100", "1,0,0,0,2") == [55, 60, 65]
}

test "a box never holds fewer than its sheet notes, spoiled ballots included" {
  expect sizes("1,Quay,,100", each("1,0,0,0,62", "1,30,30,0,2")) == [62, 62, 65]
  expect sizes("1,Quay,,100", "1,4294967295,4294967295,0,1") == List.filled(3, 8_589_934_591)
}

test "an estimated box needs a turnout" {
  expect polls_of(
    "1,Quay,,100{each("", "\n2,Quay,50,", "\n2,Quay,50,0")}",
    "",
    none,
  ) fails NoTurnout {}
}

test "unless one is stated, the turnout is that of all the boxes that have both numbers" {
  boxes = "1,Quay,420,600\n2,Hill,185,400\n3,Postal,90,\n4,Quay,,750"
  expect polls_of(boxes, "1,500,0,0,0\n4,9,0,0,0", none).estimate?.turnout.text() == "56-66"
  expect polls_of(boxes, "", Turnout { low: 1, high: 2 }).estimate?.turnout.text() == "1-2"
}

test "a full turnout counts, and so does exactly a tenth of the estimated electors" {
  boxes = "1,Quay,100,100\n2,Postal,901,900\n3,Quay,,"
  expect polls_of("{boxes}1000", "", none).estimate?.turnout.text() == "95-100"
  expect polls_of("{boxes}1001", "", none) fails NoTurnout {}
  expect polls_of("{boxes}1001", "", Turnout { low: 1, high: 2 }).estimate?.turnout.text() == "1-2"
}

// The ordinary boxes all have the same turnout, whether or not their ballots are given. The postal
// ones have ballots from electors who are listed elsewhere.
test "a turnout that's worked out takes in the real one, and rests on enough electors" (seed: Int) {
  var rng = random.new(seed), known = 0, estimated = 0
  real = rng.below(101)
  boxes = List
    .filled_by(Size(2 + rng.below(6)), at => {
      hundreds = rng.below([3, 30][rng.below(2)])
      match if at == 0 { 0 } else { rng.below(4) } {
        0 => {
          estimated += hundreds
          "{at},Quay,,{100 * hundreds}"
        }
        1 => {
          known += hundreds
          "{at},Quay,{real * hundreds},{100 * hundreds}"
        }
        2 => "{at},Postal,{100 * hundreds + 1 + rng.below(500)},{100 * hundreds}"
        else => "{at},Postal,{rng.below(500)},"
      }
    })
    .join("\n")

  if known == 0 or 10 * known < estimated {
    expect polls_of(boxes, "", none) fails NoTurnout {}
  } else {
    expect polls_of(boxes, "", none).estimate?.turnout
      == Turnout { low: max(real - 5, 0), high: min(real + 5, 100) }
  }
}

fn is_too_low(rows: Str, stated: Turnout?) -> Bool {
  boxes = "1,Quay,,100\n2,Quay,,100\n3,Quay,60,100"
  estimate = polls_of(boxes, rows, stated).estimate else panic("two boxes are estimated")
  estimate.is_too_low()
}

test "a turnout is too low if the tallied, estimated boxes together are above it" {
  stated = each<Turnout?>(none, Turnout { low: 55, high: 65 })
  expect not is_too_low(each("", "1,65,0,0,0", "1,90,0,0,0\n2,40,0,0,0"), stated)
  expect is_too_low("1,65,0,0,1", stated) and is_too_low("1,90,0,0,0\n2,41,0,0,0", stated)

  // A sheet that's set aside, a box with no vote and a box with its ballots given are left out.
  expect not is_too_low("1,60,0,0,0\n1,65,0,0,0\n2,0,0,0,99\n3,99,0,0,0", stated)
  expect is_too_low("1,66,0,0,0\n2,0,0,0,1\n3,1,0,0,0", stated)
}
