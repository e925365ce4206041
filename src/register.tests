import random
import ./input { Mistake }

fn listing(rows: Str) -> Register { parse("box,district,ballots\n{rows}") }

test "boxes are grouped by district, however its name is typed" {
  register = listing("1,Dún Mór,400\n2a,Quay,0\n3, DU\u{301}N MÓR ,250")
  expect register.districts == ["Dún Mór", "Quay"]
  expect register.boxes.map(box => (box.district, box.size))
    == [(0, :given(400, none)), (1, :given(0, none)), (0, :given(250, none))]
  expect register.find("2A") == 1 and register.find("4") is none
}

test "a district's name needs a letter or a digit, in any alphabet" (seed: Int) {
  var rng = random.new(seed)
  marks = "\"'“”„\u{2033}\u{3003}-–.,?*/ \u{301}\u{200b}".char_list()
  letters = "aZ7úΩж中ب٣७".char_list()
  var name = List.filled_by(Size(1 + rng.below(3)), _ => marks[rng.below(marks.size)])
  name.insert(0, '"')
  has_letter = rng.chance(0.5)
  if has_letter {
    name.insert(rng.below(name.size + 1), letters[rng.below(letters.size)])
  }

  cell = name.map(char => "{char}").join("").replace("\"", "\"\"")
  rows = "1,Quay,5\n2,\"{cell}\",5\n3,\"{cell}\",5"
  if has_letter {
    expect listing(rows).districts.size == 2
  } else {
    expect listing(rows) fails Mistake { line: 3, .. }
    expect listing("1,{marks[1 + rng.below(marks.size - 1)]},5") fails Mistake { line: 2, .. }
  }
}

test "columns come in any order, and others are ignored" {
  expect parse("Ballots,station,District,Box\n9,The Hall,Quay,1").boxes
    == [BallotBox { name: "1", district: 0, size: :given(9, none) }]
}

test "a box can't be listed twice" {
  expect listing("1a,Quay,5\n1A,Hill,5") fails Mistake {
    line: 3,
    message: "box \"1A\" is listed twice",
  }
}

test "an incomplete list is refused" {
  expect parse("box,ballots\n1,5") fails Mistake {
    line: 1,
    message: "there's no \"district\" column",
  }

  expect listing("") fails Mistake { line: 1, message: "no boxes are listed" }
  expect listing("1,,5") fails Mistake { line: 2, message: "\"district\" is blank" }
  expect listing("1,Quay,") fails Mistake { line: 2, message: "\"ballots\" is blank" }
}

fn sizes(rows: Str) -> List<BoxSize> {
  parse("box,district,ballots,electorate\n{rows}").boxes.map(box => box.size)
}

test "a box without ballots is estimated, and given ballots stand even above the electorate" {
  expect sizes("1,Quay,410,400\n2,Quay, ,701\n3,Quay,0,\n4,Quay,,0")
    == [:given(410, 400), :estimated(701), :given(0, none), :estimated(0)]
  expect parse("Electorate,box,district\n500,1,Quay").boxes[0].size == :estimated(500)
}

test "a box needs its ballots or its electorate" {
  message = "box \"2\" has neither ballots nor an electorate"
  expect sizes("1,Quay,5,9\n2,Quay,,") fails Mistake { line: 3, message: said } and said == message
  expect parse("box,district,electorate\n2,Quay,") fails Mistake { line: 2, message: told }
    and told == message
  expect sizes("1,Quay,lots,9") fails Mistake { line: 2, .. }
  expect parse("box,district\n1,Quay") fails Mistake {
    line: 1,
    message: "there's no \"ballots\" column",
  }
}

test "a bad electorate is a mistake only if a box is estimated, whether above it or below" {
  bad = each("unknown", "\"1,204\"", "-1", "4294967296")
  expect sizes("1,Quay,5,{bad}\n2,Quay,6,9") == [:given(5, none), :given(6, 9)]
  expect sizes("1,Quay,5,{bad}\n2,Quay,6,{bad}\n3,Quay,,9") fails Mistake { line: 2, .. }
  expect sizes("1,Quay,,9\n2,Quay,6,9\n3,Quay,5,{bad}") fails Mistake { line: 4, .. }
  expect sizes("1,Quay,,many") fails Mistake {
    line: 2,
    message: "the electorate is \"many\", which isn't a number of electors",
  }
}
