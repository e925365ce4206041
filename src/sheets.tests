import ./input { Mistake }

fn read(text: Str) -> Sheets {
  parse(text, register.parse("box,district,ballots\n1,Quay,100\n2a,Hill,100"))
}

test "each row is a sheet, and a blank cell is no votes" {
  expect read("Volunteer,Ahern,Box,Ní Bhriain,Spoilt,\nMo,4,2A,,1,\n,0,1,7,,") == Sheets {
    candidates: ["Ahern", "Ní Bhriain"],
    rows: [
      Sheet { line: 2, box: 1, votes: [4, 0], spoiled: 1 },
      Sheet { line: 3, box: 0, votes: [0, 7] },
    ],
  }
}

test "there may be no sheets yet" { expect read("box,Ahern").rows.is_empty() }

test "a total isn't a candidate, and has to add up" {
  expect read("box,A,B,spoiled,total\n1,2,3,1,{each("5", "6", "")}").candidates == ["A", "B"]
  expect read("box,A,B,total\n1,2,30,5") fails Mistake {
    line: 2,
    message: "the total is 5, but the votes add up to 32",
  }
}

test "votes that belong to no known box or candidate are refused, and not dropped" {
  expect read("box,A\n3,1") fails Mistake {
    line: 2,
    message: "box \"3\" isn't in the list of boxes",
  }

  expect read("box,A\n,1") fails Mistake { line: 2, message: "\"box\" is blank" }
  expect read("box,A,\n1,1,1") fails Mistake { line: 2, message: "column 3 has no heading" }
}

test "the headings have to make sense" {
  expect read("box,total") fails Mistake {
    line: 1,
    message: "no column is headed with a candidate",
  }

  expect read("box,A,spoiled,spoilt") fails Mistake {
    line: 1,
    message: "two columns are for spoiled ballots",
  }
}
