// What's known for certain: one sheet for each box, and the sums of those sheets.
import ./register { BallotBox, Register }
import ./sheets { Sheet, Sheets }
import ./turnout { Poll, Turnout }

// What a box is taken to hold.
pub type Contents =
  | ballots(count: u32)  // That many, or as many as its sheet saw if that's more.
  | just_its_sheet       // Its sheet missed nothing.
  | not_yet_estimated    // Its ballots aren't given, and it hasn't been put in a poll.

// A box, with the one sheet that counts for it.
pub data BoxTally { listed: BallotBox, contents: Contents, sheet: Frozen<Sheet>? }

pub type Tally {
  pub readonly candidates: List<Text>,
  pub readonly has_spoiled_column: Bool,
  pub readonly districts: List<Text>,
  pub readonly boxes: List<BoxTally>,
}

// `kept` is one of the sheets, and no later one for its box has as many ballots.
spec fn is_last_of_its_size(kept: Sheet, rows: [Frozen<Sheet>]) -> Bool {
  any at, sheet in rows {
    sheet == kept and every later in at + 1..rows.size {
      rows[later].box != kept.box or rows[later].seen_ballots() < kept.seen_ballots()
    }
  }
}

// Keeps the fullest sheet for each box, and of equals the last, which may be a correction. Taking
// each candidate's best figure instead would count a ballot twice if two people read it
// differently.
pub fn reconcile(register: Register, handed_in: Sheets) -> Tally {
  // Each listed box is there once.
  claim result.boxes.size == register.boxes.size
  claim every at, box in result.boxes { box.listed == register.boxes[at] }
  claim every box in result.boxes {
    if box.listed.size is :given(ballots, _) { box.contents == :ballots(ballots) }
  }

  claim result.candidates == handed_in.candidates and result.districts == register.districts
  claim result.has_spoiled_column == handed_in.has_spoiled_column

  // What counts for a box is one of its own sheets, unaltered.
  claim every at, box in result.boxes {
    if box.sheet is some(kept) { kept.box == at and handed_in.rows.has(kept) }
  }

  // A sheet is only passed over for one that's at least as full.
  claim every sheet in handed_in.rows {
    sheet.box < result.boxes.size
      and result.boxes[sheet.box].sheet is some(kept)
      and kept.seen_ballots() >= sheet.seen_ballots()
  }

  // Of equally full sheets, the last counts: every one that's handed in after it is shorter.
  claim every box in result.boxes {
    if box.sheet is some(kept) { is_last_of_its_size(kept, handed_in.rows) }
  }

  var boxes = register.boxes.map(listed => {
    BoxTally { listed, contents: listed_contents(listed), sheet: none }
  })

  for sheet in handed_in.rows {
    if boxes[sheet.box].sheet is some(kept) and kept.seen() > sheet.seen() { continue }
    boxes[sheet.box].sheet = sheet
  }

  Tally {
    candidates: handed_in.candidates,
    has_spoiled_column: handed_in.has_spoiled_column,
    districts: register.districts,
    boxes,
  }
}

fn listed_contents(listed: BallotBox) -> Contents {
  match listed.size {
    :given(ballots, _) => :ballots(ballots)
    :estimated(_) => :not_yet_estimated
  }
}

// The two tallies differ at most in what their boxes are taken to hold.
pub spec fn Tally.has_sheets_of(self, other: Tally) -> Bool {
  @candidates == other.candidates
    and @has_spoiled_column == other.has_spoiled_column
    and @districts == other.districts
    and @boxes.size == other.boxes.size
    and every at, box in @boxes {
      box.listed == other.boxes[at].listed and box.sheet == other.boxes[at].sheet
    }
}

pub spec fn Tally.is_poll_of(self, counted: Tally, turnout: Turnout, poll: Poll) -> Bool {
  @has_sheets_of(counted) and every box in @boxes { is_in_poll(box, turnout, poll) }
}

// Given ballots always stand. In the low poll, the volunteers have missed nothing that's estimated.
spec fn is_in_poll(box: BoxTally, turnout: Turnout, poll: Poll) -> Bool {
  match box.listed.size {
    :given(ballots, _) => box.contents == :ballots(ballots)
    :estimated(_) if poll is :low and has_a_vote(box) => box.contents is :just_its_sheet
    :estimated(electorate) =>
      box.contents is :ballots(count) and turnout.gives(count, poll, electorate)
  }
}

// Returns the same tally, with each estimated box holding what it would in this poll.
pub fn Tally.in_poll(self, turnout: Turnout, poll: Poll) -> Tally {
  claim result.is_poll_of(self, turnout, poll)

  boxes = @boxes.map(box => BoxTally { ..box, contents: box.contents_in(turnout, poll) })
  Tally {
    candidates: @candidates,
    has_spoiled_column: @has_spoiled_column,
    districts: @districts,
    boxes,
  }
}

fn BoxTally.contents_in(self, turnout: Turnout, poll: Poll) -> Contents {
  match @listed.size {
    :given(ballots, _) => :ballots(ballots)
    :estimated(_) if poll is :low and @is_tallied() => :just_its_sheet
    :estimated(electorate) => :ballots(turnout.ballots(poll, electorate))
  }
}

// A sheet without a single vote says nothing about its box, so it doesn't make the box tallied.
pub spec fn has_a_vote(box: BoxTally) -> Bool {
  box.sheet is some(sheet) and any votes in sheet.votes { votes > 0 }
}

pub fn BoxTally.is_tallied(self) -> Bool {
  claim result == has_a_vote(self)

  @sheet is some(sheet) and sheet.votes.any(votes => votes > 0)
}

// The ballots on its sheet, without the spoiled ones.
pub fn BoxTally.valid_votes(self) -> Int {
  if @sheet is some(sheet) { sheet.valid_votes } else { 0 }
}

pub fn BoxTally.seen(self) -> Int {
  if @sheet is some(sheet) { sheet.seen() } else { 0 }
}

// The ballots that nobody saw. A sheet with more ballots than were listed leaves none.
pub spec fn unseen_in_box(box: BoxTally) -> Int {
  :ballots(count) = box.contents else return 0
  some(sheet) = box.sheet else return count
  if sheet.seen_ballots() > count { 0 } else { count - sheet.seen_ballots() }
}

pub fn BoxTally.unseen(self) -> Size {
  claim result == unseen_in_box(self)

  match @contents {
    :ballots(count) => max(count - @seen(), 0)
    :just_its_sheet => 0
    :not_yet_estimated => panic("an estimated box is put in a poll before it's used")
  }
}

// A candidate's votes on the sheets that count, taking each box once.
pub spec fn sum_of_sheets(counted: Tally, candidate: Int) -> Int {
  counted.boxes.sum(box => box.sheet?.votes.get(candidate) else 0)
}

// Returns each candidate's tallied votes.
pub simd fn Tally.totals(self) -> List<Size> {
  claim result.size == @candidates.size
  claim every candidate, total in result { total == sum_of_sheets(self, candidate) }

  var totals = List<Size>.filled(@candidates.size, 0)
  for box in @boxes {
    some(sheet) = box.sheet else continue
    for candidate, edit total in totals { total += sheet.votes[candidate] }
  }

  totals
}

// One box's extra ballots don't make up for those that were missed in another.
pub spec fn unseen_ballots(counted: Tally) -> Int { counted.boxes.sum(box => unseen_in_box(box)) }

pub fn Tally.unseen(self) -> Size {
  claim result == unseen_ballots(self)

  @boxes.sum(box => box.unseen())
}

// All the ballots, seen or not, with the spoiled ones.
pub fn Tally.poll_size(self) -> Int { @boxes.sum(box => box.seen()) + @unseen() }

// No listed ballot is forgotten, and none is both seen and unseen unless a sheet is overfull.
pub proof fn ballots_are_accounted_for(counted: Tally) {
  spec held = counted.boxes.sum(box => held_in_box(box))
  spec seen = counted.boxes.sum(box => seen_in_box(box))
  claim seen + unseen_ballots(counted) >= held
  claim if every box in counted.boxes { seen_in_box(box) <= held_in_box(box) } {
    seen + unseen_ballots(counted) == held
  }
}

spec fn seen_in_box(box: BoxTally) -> Int { box.sheet?.seen_ballots() else 0 }

spec fn held_in_box(box: BoxTally) -> Int {
  if box.contents is :ballots(count) { count } else { seen_in_box(box) }
}

// An estimate changes no tallied total, and a larger poll has no fewer unseen ballots.
pub proof fn polls_are_in_order(low: Tally, middle: Tally, high: Tally, turnout: Turnout) {
  require low.is_poll_of(middle, turnout, :low), middle.is_poll_of(middle, turnout, :middle)
  require high.is_poll_of(middle, turnout, :high)
  claim unseen_ballots(low) <= unseen_ballots(middle) <= unseen_ballots(high)
  claim every candidate in 0..middle.candidates.size {
    sum_of_sheets(low, candidate) == sum_of_sheets(middle, candidate)
      and sum_of_sheets(high, candidate) == sum_of_sheets(middle, candidate)
  }
}
