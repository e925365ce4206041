// Lays out what the command prints.
import printf
import unicode
import ./districts
import ./tally { Tally }

pub fn write(counted: Tally) -> Text {
  sections = [summary(counted), candidate_table(counted), district_table(counted)]
  sections.join("\n")
}

// The unopened districts come before any figure, so that nobody reads the figures without them.
fn summary(counted: Tally) -> Text {
  seen = counted.boxes.sum(box => box.seen())
  ballots = seen + counted.unseen()
  var text = "Tallied {counted.boxes.count(box => box.is_tallied()).with_commas()}"
  text += " of {counted.boxes.size.with_noun("box", "boxes")},"
  text += " and {seen.with_commas()} of {ballots.with_noun("ballot")}.\n"

  unopened = districts.unopened(counted)
  if not unopened.is_empty() {
    text += "UNOPENED, with no box tallied: {printf.replace_control_chars(unopened.join(", "))}\n"
  }

  text
}

fn candidate_table(counted: Tally) -> Text {
  var rows: List<List<Text>> = [["Candidate", "Tallied"]]
  for at, name in counted.candidates { rows.push([name, counted.votes_for(at).with_commas()]) }
  unicode.format_table(rows, [:left, :right])
}

fn district_table(counted: Tally) -> Text {
  var rows: List<List<Text>> = [["District", "Boxes", "Seen", "Unseen"]]
  for district, covered in districts.coverage(counted) {
    var row: List<Text> = [
      counted.districts[district],
      "{covered.tallied_boxes} of {covered.boxes}",
      covered.seen.with_commas(),
      covered.unseen.with_commas(),
    ]
    if covered.is_unopened() { row.push("UNOPENED") }
    rows.push(row)
  }

  unicode.format_table(rows, [:left, :right, :right, :right])
}
