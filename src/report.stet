// Lays out what the command prints.
import unicode
import ./tally { Tally }

pub fn write(counted: Tally) -> Text {
  var rows: List<List<Text>> = [["Candidate", "Tallied"]]
  for at, name in counted.candidates { rows.push([name, counted.votes_for(at).with_commas()]) }
  unicode.format_table(rows, [:left, :right])
}
