// Finds the sheets that somebody should look at again. None of this changes a total.
import ./register { BallotBox }
import ./sheets { Sheet }
import ./tally { Tally }

pub type Doubt =
  | overfull(kept: Frozen<Sheet>)  // It has more ballots than its box can hold.
  | disputed(kept: Frozen<Sheet>, other: Frozen<Sheet>)

// Two careful people differ by a few ballots.
const tolerated_percent = 2

// A shorter sheet has only missed some ballots, so it should have no votes that the kept one lacks.
fn disputes(other: Sheet, kept: Sheet) -> Bool {
  var surplus = 0
  for candidate, votes in other.votes { surplus += max(Int(votes) - kept.votes[candidate], 0) }
  surplus * 100 > kept.seen() * tolerated_percent
}

// An estimate is only a guess, so there's nothing odd about a sheet that's above it.
fn most_ballots(box: BallotBox) -> u32 {
  match box.size {
    :given(ballots, _) => ballots
    :estimated(electorate) => electorate
  }
}

// `sheets` is all that were handed in for this tally.
pub fn find(counted: Tally, sheets: [Frozen<Sheet>]) -> List<Doubt> {
  var doubts = List<Doubt>()
  for sheet in sheets {
    box = counted.boxes[sheet.box]
    kept = box.sheet else panic("a box with any sheets keeps one of them")
    if sheet.line == kept.line and kept.seen() > most_ballots(box.listed) {
      doubts.push(:overfull(kept))
    }

    if sheet.line != kept.line and disputes(sheet, kept) { doubts.push(:disputed(kept, sheet)) }
  }

  doubts
}
