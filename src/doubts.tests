import ./fixtures { read_files }

// Box 1 has 100 ballots. Box 2 is estimated, with an electorate of 100.
fn doubts_about(rows: Str) -> List<Doubt> {
  boxes = "box,district,ballots,electorate\n1,Quay,100,90\n2,Quay,,100"
  (counted, handed_in) = read_files(boxes, "box,A,B\n{rows}")
  find(counted, handed_in)
}

test "a shorter sheet, or one that differs by 2%, raises no doubt" {
  expect doubts_about("1,60,40\n1,{each("60,40", "10,35", "62,30")}").is_empty()
}

test "a sheet that contradicts the one that counts is reported" {
  expect doubts_about("1,60,40\n1,63,30") is [:disputed(kept, other)]
    and kept.line == 2
    and other.line == 3
}

test "an overfull box is reported once" {
  expect doubts_about("1,60,41\n1,60,41") is [:overfull(kept)] and kept.line == 3
}

test "an estimated box is overfull only above its electorate" {
  expect doubts_about("2,60,40").is_empty()
  expect doubts_about("2,60,41") is [:overfull(kept)] and kept.line == 2
}
