// Builds the tallies that tests start from.
import random
import ./polls { Polls }
import ./register
import ./sheets { Sheet }
import ./tally { Tally }
import ./turnout { Turnout }

// Takes the text of the two files, with their headings. Returns the tally, and all of the sheets.
pub fn read_files(boxes_file: Str, sheets_file: Str) -> (Tally, List<Frozen<Sheet>>) {
  listed = register.parse(boxes_file)
  handed_in = sheets.parse(sheets_file, listed)
  (tally.reconcile(listed, handed_in), handed_in.rows)
}

pub fn tally_of_files(boxes_file: Str, sheets_file: Str) -> Tally {
  (counted, _) = read_files(boxes_file, sheets_file)
  counted
}

// `boxes` has rows of box, district and ballots. `rows` has rows of a box and the votes for the
// candidates A, B and C. The sheets say that no ballot is spoiled.
pub fn tally_of(boxes: Str, rows: Str) -> Tally {
  unspoiled = rows.lines().map(row => "{row},").join("\n")
  tally_of_files("box,district,ballots\n{boxes}", "box,A,B,C,spoiled\n{unspoiled}")
}

// The same, with an electorate at the end of each box's row, and spoiled ballots on each sheet.
pub fn polls_of(boxes: Str, rows: Str, stated: Turnout?) -> Polls {
  counted = tally_of_files("box,district,ballots,electorate\n{boxes}", "box,A,B,C,spoiled\n{rows}")
  Polls(counted, stated)
}

// A generated count is drawn from a few boxes and small numbers, so that duplicates and ties are
// common. Box n is in district n / 2.
pub type BoxNumber = Int where 0 <= it < 6
pub type Few = Int where 0 <= it <= 30
pub data SmallSheet { box: BoxNumber, votes: [Few; 3] }
pub data SmallCount { ballots: [u8; 6], sheets: List<SmallSheet> }

pub fn SmallCount.tally(self) -> Tally {
  boxes = List.filled_by(6, box => "{box},District {box / 2},{@ballots[box]}")
  rows = @sheets.map(sheet => "{sheet.box},{sheet.votes[0]},{sheet.votes[1]},{sheet.votes[2]}")
  tally_of(boxes.join("\n"), rows.join("\n"))
}

// Makes up a count from a seed. Its districts are of any size, its sheets run from empty to
// overfull, and its boxes are listed in no order.
pub fn made_up_tally(seed: Int, boxes: Size, districts: Size, candidates: Size) -> Tally {
  var rng = random.new(seed), listing: Text = "box,district,ballots\n"
  var rows = "box,{List.filled_by(candidates, at => "c{at}").join(",")}\n"
  tallied = rng.float()
  for box in 0..boxes {
    listing += "{box},{min(rng.below(districts), rng.below(districts))},{rng.below(600)}\n"
    if not rng.chance(tallied) { continue }
    most = 2 + rng.below(800) / candidates
    votes = List.filled_by(candidates, _ => "{max(rng.between(-most / 4, most), 0)}")
    rows += "{box},{votes.join(",")}\n"
  }

  tally_of_files(listing, rows)
}
