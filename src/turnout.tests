fn in_each_poll(low: Percent, high: Percent, electorate: u32) -> List<u32> {
  Poll.all.map(poll => Turnout { low, high }.ballots(poll, electorate))
}

test "a turnout is two whole percents in order" {
  expect Turnout.read("55-65") == Turnout { low: 55, high: 65 }
  text = each("0-0", "0-100", "60-60", "100-100")
  expect Turnout.read(text)?.text() == text
}

test "anything else isn't a turnout" {
  expect Turnout.read(each("", "-", "60", "55-", "-65", "65-55", "55-101", "55-60-65")) is none
}

test "nor is one with a sign, a fraction or anything added" {
  odd = each("+5", "-5", "5.0", "5%", " 5", "5 ", "1_0", "five", "18446744073709551621")
  expect Turnout.read("{odd}-65") is none and Turnout.read("0-{odd}") is none
}

test "the polls are rounded down, half up and up" {
  expect in_each_poll(55, 65, 701) == [385, 421, 456]
  expect in_each_poll(55, 60, 500) == [275, 288, 300]
  expect in_each_poll(50, 50, 1) == [0, 1, 1]
  expect in_each_poll(49, 50, 1) == [0, 0, 1]
  expect in_each_poll(0, 100, 4_294_967_295) == [0, 2_147_483_648, 4_294_967_295]
}

test "the known boxes' turnout is rounded half up, and reaches five points either side" {
  expect around(605, 1000)?.text() == "56-66"
  expect around(604, 1000)?.text() == "55-65"
  expect around(2, 3)?.text() == "62-72"
  expect around(5, 0) is none
}

test "each end is kept within 0 to 100" {
  expect [0, 3, 97, 103, 250].map(ballots => around(Size(ballots), 100)?.text() else "")
    == ["0-5", "0-8", "92-100", "98-100", "100-100"]
}
