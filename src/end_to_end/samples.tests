// Files that the tests of several rules start from, and helpers that make others.

pub const boxes_csv = "box,district,ballots\n1,Quay,100\n2,Quay,100\n3,Hill,300\n"
pub const sheets_csv = "box,Ahern,Byrne\n1,60,30\n1,62,33\n2,70,30\n"

pub const one_sheet = "box,Ahern,Byrne,Costello,spoiled\n1,180,90,25,1\n"
pub const three_boxes = "box,district,ballots\n1,A,500\n2,A,500\n3,A,500\n"

// Returns a row for each of the boxes from 1 to `count`.
pub fn numbered(count: Size, cells: fn(Int) -> Text) -> List<Text> {
  List.filled_by(count, at => "{at + 1},{cells(at + 1)}")
}

// Returns the text of a file of boxes that has these rows.
pub fn boxes_file(rows: [Text]) -> Text { "box,district,ballots\n{rows.join("\n")}\n" }

// The same for the sheets, whose last column is for spoiled ballots.
pub fn sheets_file(candidates: Str, rows: [Text]) -> Text {
  "box,{candidates},spoiled\n{rows.join("\n")}\n"
}
