test "a spreadsheet's export is read" {
  grid = read_grid("\u{feff}Box, Name\r\n\r\n,\r\n 1 ,\"Ó Sé, Ann\"\r\n")
  expect grid.rows == [Row { line: 4, cells: ["1", "Ó Sé, Ann"] }]
  expect grid.column("box") == 0 and grid.column("name") == 1
}

test "a file that isn't a table is refused, with the line at fault" {
  expect read_grid("") fails Mistake { line: 1, message: "the heading row is missing" }
  expect read_grid("a,A") fails Mistake { line: 1, message: "two columns are headed \"A\"" }
  expect read_grid("a,b\n1") fails Mistake { line: 2, message: "expected 2 cells, found 1" }
  expect read_grid("a\n1\n\"2") fails Mistake { line: 3, message: "a quote isn't closed" }
}

test "only a whole number is a number of ballots" {
  grid =
    read_grid("n\n{each("-1", "1.5", "1O", "\"1,000\"", "4294967296", "99999999999999999999")}")
  expect grid.count(grid.rows[0], 0) fails Mistake { line: 2, .. }
}
