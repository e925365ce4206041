// Why reading another row leaves the earlier boxes as they were read.
part of register

// The boxes above are still those of their rows, even if this one brings a new district.
proof fn one_more_box(
  boxes: [BallotBox],
  next: BallotBox,
  known: [Text],
  districts: [Text],
  headings: Row,
  rows: [Row],
) {
  require boxes.size < rows.size, known.size <= districts.size, districts[..known.size] == known
  require every at, box in boxes { is_read_from(box, known, headings, rows[at]) }
  require is_read_from(next, districts, headings, rows[boxes.size])
  claim every at, box in boxes + [next] { is_read_from(box, districts, headings, rows[at]) }
}
