import ./input { Mistake }

fn listing(rows: Str) -> Register { parse("box,district,ballots\n{rows}") }

test "boxes are grouped by district, however its name is typed" {
  register = listing("1,Dún Mór,400\n2a,Quay,0\n3, DU\u{301}N MÓR ,250")
  expect register.districts == ["Dún Mór", "Quay"]
  expect register.boxes.map(box => (box.district, box.ballots)) == [(0, 400), (1, 0), (0, 250)]
  expect register.find("2A") == 1 and register.find("4") is none
}

test "columns come in any order, and others are ignored" {
  expect parse("Ballots,station,District,Box\n9,The Hall,Quay,1").boxes
    == [BallotBox { name: "1", district: 0, ballots: 9 }]
}

test "a box can't be listed twice" {
  expect listing("1a,Quay,5\n1A,Hill,5") fails Mistake {
    line: 3,
    message: "box \"1A\" is listed twice",
  }
}

test "an incomplete list is refused" {
  expect parse("box,ballots\n1,5") fails Mistake {
    line: 1,
    message: "there's no \"district\" column",
  }

  expect listing("") fails Mistake { line: 1, message: "no boxes are listed" }
  expect listing("1,,5") fails Mistake { line: 2, message: "\"district\" is blank" }
  expect listing("1,Quay,") fails Mistake { line: 2, message: "\"ballots\" is blank" }
}
