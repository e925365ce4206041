import ./fixtures { polls_of }
import ./turnout { Turnout }

test "a range runs from the low poll, where the sheet is the whole box, up to the high poll" {
  polls = polls_of("1,Quay,,200", "1,99,0,0,0", Turnout { low: 49, high: 51 })
  found = work_out(polls, 1000, 0, 1)
  expect found.votes[0]
    == Rounded { tallied: 99, low: 99, likely: 100, high: 102, exact_likely: 100 }
  expect found.shares[0].high == 1000 and found.shares[1].low == 0
}

test "a range of shares reaches the low poll's, even if that poll is empty" {
  polls = polls_of("1,Quay,,200", "", Turnout { low: 0, high: 100 })
  expect work_out(polls, 1000, 0, 1).shares.all(share => share.low == 0 and share.high > 500)
}

test "each end is the furthest of the three, whichever poll that's in" {
  narrow = Exact {
    votes: [Projection { tallied: 1, low: 4, likely: 5, high: 6 }],
    shares: [Share { low: 100, likely: 500, high: 900 }],
  }

  wide = Exact {
    votes: [Projection { tallied: 1, low: 2, likely: 5, high: 8 }],
    shares: [Share { low: 400, likely: 500, high: 600 }],
  }

  (low, middle, high) = each((wide, narrow, narrow), (narrow, wide, narrow), (narrow, narrow, wide))
  expect span(low, middle, high) == Exact { votes: wide.votes, shares: narrow.shares }
  (first, second, third) = each((narrow, wide, wide), (wide, narrow, wide), (wide, wide, narrow))
  expect span(first, second, third) == Exact { votes: wide.votes, shares: narrow.shares }
}
