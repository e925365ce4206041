// How many of its electors are taken to have voted, where a box's ballots aren't known.

pub type Percent = Int where 0 <= it <= 100
pub data Turnout { low: Percent, high: Percent } where low <= high

// The three polls that a turnout allows for.
pub type Poll = low | middle | high

pub Turnout is Shown {
  fn text(self) -> Text { "{@low}-{@high}" }
}

pub Turnout is FromText {
  misfit = "must be LOW-HIGH in whole percents from 0 to 100, such as 55-65"

  fn read(text: Str) -> Turnout? {
    (first, second) = text.cut('-')
    low = try Percent.of(try first.parse_digits(10))
    high = try Percent.of(try (try second).parse_digits(10))
    if low <= high { Turnout { low, high } } else { none }
  }
}

// How far a turnout is taken to reach on either side of the one in the known boxes.
const points_either_side = 5

// `turnout` is five points either side of the rounded percent, with each end kept within 0 to 100.
pub spec fn is_around(turnout: Turnout?, ballots: Int, electorate: Int) -> Bool {
  if electorate <= 0 { return turnout is none }
  percent = (200 * ballots + electorate) / (2 * electorate)
  turnout is some(ends)
    and ends.low == min(max(percent - 5, 0), 100)
    and ends.high == min(percent + 5, 100)
}

// Returns the turnout that's suggested by some boxes' total ballots and total electorate.
pub fn around(ballots: Size, electorate: Size) -> Turnout? {
  claim is_around(result, ballots, electorate)

  if electorate == 0 { return none }
  percent = (100 * ballots + electorate / 2) / electorate
  Turnout {
    low: (percent - points_either_side).clamp(0, 100),
    high: (percent + points_either_side).clamp(0, 100),
  }
}

// The low poll is rounded down, the middle one half up, and the high one up.
pub spec fn Turnout.gives(self, ballots: Int, poll: Poll, electorate: Int) -> Bool {
  match poll {
    :low => 0 <= electorate * @low - 100 * ballots < 100
    :middle => -100 <= electorate * (@low + @high) - 200 * ballots < 100
    :high => -100 < electorate * @high - 100 * ballots <= 0
  }
}

pub fn Turnout.ballots(self, poll: Poll, electorate: u32) -> u32 {
  claim @gives(result, poll, electorate)
  claim result <= electorate

  electors = Int(electorate)
  u32(match poll {
    :low => electors * @low / 100
    :middle => (electors * (@low + @high) + 100) / 200
    :high => (electors * @high).ceil_div(100)
  })
}
