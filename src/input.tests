// Returns each row's line and cells.
fn read_grid(text: Str) -> List<(Int, List<Text>)> {
  read(text, (edit grid) => {
    var rows = List<(Int, List<Text>)>()
    while grid.next() {
      rows.push((grid.line, List.filled_by(grid.cells, at => copy grid.cell(at))))
    }

    rows
  })
}

test "a spreadsheet's export is read" {
  text = "\u{feff}Box, Name\r\n\r\n,\r\n 1 ,\"Ó Sé, Ann\"\r\n"
  expect read_grid(text) == [(4, ["1", "Ó Sé, Ann"])]
  expect read(text, (edit grid) => (grid.column("box"), grid.column("name"))) == (0, 1)
}

test "a file that isn't a table is refused, with the line at fault" {
  expect read_grid("") fails Mistake { line: 1, message: "the heading row is missing" }
  expect read_grid("a,A") fails Mistake { line: 1, message: "two columns are headed \"A\"" }
  expect read_grid("a,b\n1") fails Mistake { line: 2, message: "expected 2 cells, found 1" }
  expect read_grid("a\n1\n\"2") fails Mistake { line: 3, message: "a quote isn't closed" }
}

test "only a cell's opening quote is taken for a ditto mark" {
  (typed, cell) = each(
    (`""`, ""),
    (`" "`, ""),
    (`""""`, "\""),
    (`"Mo,"`, "Mo,"),
    (`""", Mo"`, "\", Mo"),
    (`"Mo,"",Jo"`, "Mo,\",Jo"),
    ("\"Mo\n\"", "Mo"),
  )

  expect read_grid("a,b\n{typed},1\n2,{typed}").map(row => row.1) == [[cell, "1"], ["2", cell]]
  expect read_grid("a,b\n1,\"{each("", " ")}{each(",", "\n", "\r\n")}Mo\"") fails Mistake {
    line: 2,
    ..,
  }

  expect read_grid("\u{feff}\",a\",b\n1,2") fails Mistake { line: 1, .. }
}

test "other stray quotes that join two whole rows are refused" {
  expect read_grid("a,b\n1,\"Mo\n2,Jo\"") fails Mistake {
    line: 2,
    message: "a quote joins this row to a later one. Is it a ditto mark?",
  }
}

test "any short run of quotes, CRs and commas is read or refused" {
  pieces = ["", "\"", "\"\"", "\r", "\n", ",", "\u{feff}"]
  text = "{each("", "a\n")}{pieces[each(0..7)]}{pieces[each(0..7)]}{pieces[each(0..7)]}"
  rows = read_grid(text) catch _ { return }
  expect rows.all(row => row.1.size == 1)
}

test "only a whole number is a number of ballots" {
  cell = each("-1", "1.5", "1O", "\"1,000\"", "4294967296", "99999999999999999999")
  var grid = Grid.at_heading("n\n{cell}\n\n\n")
  expect grid.next()
  expect grid.count(0) fails Mistake { line: 2, .. }
  var counts = [u32(0)]
  expect grid.read_counts(0, edit counts) fails Mistake { line: 2, .. }
}
