import ./fixtures { tally_of_files }

// Returns the low end that a range is left with, for a candidate who has `tallied` votes.
fn lowered(rows: Str, tallied: Int, low: Int) -> Int {
  counted = tally_of_files("box,district,ballots\n1,Quay,500\n2,Quay,500", rows)
  allow_for([Projection { tallied, low, likely: low, high: low }], counted)[0].low
}

test "the rate is that of the counted sheets, even one that has only spoiled ballots" {
  expect lowered("box,A,{each("spoiled", "Spoilt")}\n1,1,50\n1,90,0\n2,,10", 90, 191) == 180
}

test "a column that notes no spoiled ballots, or no ballots at all, lowers nothing" {
  expect lowered("box,A,spoiled\n{each("", "1,0,0", "1,90,", "1,90,0")}", 90, 191) == 191
}

test "if every ballot so far is spoiled, so may the rest be" {
  expect lowered("box,A,spoiled\n1,0,3", 0, 191) == 0
}

test "without a column, the low end is 98% of itself, but not below the tally" {
  expect [90, 91, 93, 100, 191].map(low => lowered("box,A\n1,90", 90, low)) == [90, 90, 91, 98, 187]
}

test "the largest counts don't overflow" {
  most = 4_294_967_295
  expect lowered("box,A,spoiled\n1,{most},{most}", most, 1001 * most) == 501 * most
}
