// Lays out what the command prints.
import printf
import unicode
import ./districts { Coverage }
import ./doubts { Doubt }
import ./figures { Figures }
import ./next_boxes
import ./placings { Contest, Placing }
import ./polls { Estimate, Polls, has_sheets_above, polls_agree_on_sheets }
import ./rounding { Rounded }
import ./sheets { Sheet }
import ./tally { Tally }

// The sections that come before and after the projection's, and don't depend on it.
pub type Surround { summary: Text, details: List<Text> }

// `sheets` is all that were handed in for this tally, and `next` is how many boxes to suggest.
pub fn surround(polls: Polls, sheets: [Frozen<Sheet>], next: Size) -> Surround {
  claim result.summary == summary(polls, sheets.size)

  counted = polls.middle
  coverage = districts.coverage(counted)
  to_check = doubts.find(counted, sheets).map(doubt => describe(doubt, counted))
  Surround {
    summary: summary(polls, sheets.size),
    details: [
      unicode.format_table(district_rows(counted, coverage), [:left, :right, :right, :right]),
      bullets("Tally next:", next_box_lines(counted, coverage, next)),
      bullets("Check these sheets:", to_check),
    ],
  }
}

pub fn write(polls: Polls, projected: Figures, take around: Surround) -> Text {
  // Whoever made the figures that are printed, they have to keep the rules for this tally.
  proved require projected.keep_rules(polls)
  claim result.starts_with(around.summary)

  // The table is given those figures as they are, and the calls are made from the table's ranges.
  claim before candidate_table(_, printed) { printed == projected }
  claim before placing_lines(_, ranges) {
    any candidate_table(_, printed) returned _ { printed.votes == ranges }
  }

  var sections: List<Text> = [
    around.summary,
    candidate_table(polls.middle, projected),
    bullets("Placings:", placing_lines(polls.middle, projected.votes)),
  ]

  sections.append(around.details)
  sections.retain(section => not section.is_empty())
  sections.join("\n")
}

// Returns nothing at all if there are no items.
fn bullets(title: Str, items: [Text]) -> Text {
  if items.is_empty() { return "" }
  var text = "{title}\n"
  for item in items { text += "- {printf.replace_control_chars(item)}\n" }
  text
}

// The estimate and the unopened districts come before any figure, so that nobody reads the figures
// without them.
fn summary(polls: Polls, sheet_count: Int) -> Text {
  claim if any box in polls.middle.boxes { box.listed.size is :estimated(_) } {
    polls.estimate is some(estimate)
      and result.starts_with(progress_line(polls.middle, "about ") + estimate_line(estimate))
  }

  // A warning follows them exactly if the sheets are above the turnout.
  claim if polls.estimate is some(estimate)
      and has_sheets_above(polls.middle, estimate.turnout.high) {
    result.starts_with(
      progress_line(polls.middle, "about ") + estimate_line(estimate) + warning_line(estimate)
    )
  } else {
    warning_line never called
  }

  claim if any district in 0..polls.middle.districts.size {
    not districts.has_tallied_box(polls.middle, district)
  } {
    result.ends_with(unopened_line(districts.unopened(polls.middle)))
  }

  counted = polls.middle
  var text = match polls.estimate {
    some(estimate) => {
      proof polls_agree_on_sheets(estimate.high, counted, estimate.turnout.high)
      opening = progress_line(counted, "about ") + estimate_line(estimate)
      if estimate.is_too_low() { opening + warning_line(estimate) } else { opening }
    }
    none => progress_line(counted, "")
  }

  duplicates = sheet_count - counted.boxes.count(box => box.sheet is not none)
  if duplicates > 0 {
    text += "Set aside {duplicates.with_noun("duplicate sheet")}.\n"
  }

  unopened = districts.unopened(counted)
  if not unopened.is_empty() { text += unopened_line(unopened) }
  text
}

// `hedge` goes before the number of ballots in the poll.
fn progress_line(counted: Tally, hedge: Str) -> Text {
  seen = counted.boxes.sum(box => box.seen())
  "Tallied {counted.boxes.count(box => box.is_tallied()).with_commas()}"
    + " of {counted.boxes.size.with_noun("box", "boxes")},"
    + " and {seen.with_commas()} of {hedge}{counted.poll_size().with_noun("ballot")}.\n"
}

fn estimate_line(estimate: Estimate) -> Text {
  boxes = estimate.low.boxes.count(box => box.listed.is_estimated())
  "Estimated {boxes.with_noun("box", "boxes")} at {estimate.turnout}% turnout, so the poll is"
    + " {estimate.low.poll_size().with_commas()} to {estimate.high.poll_size().with_commas()}.\n"
}

fn warning_line(estimate: Estimate) -> Text {
  "CHECK THE TURNOUT: the estimated boxes tallied so far are above {estimate.turnout.high}%.\n"
}

fn unopened_line(names: [Text]) -> Text {
  "UNOPENED, with no box tallied: {printf.replace_control_chars(names.join(", "))}\n"
}

fn candidate_table(counted: Tally, projected: Figures) -> Text {
  var rows: List<List<Text>> = [
    ["Candidate", "Tallied", "Likely", "Range", "Share", "Range", "Place"],
  ]
  for candidate in placings.likely_order(projected.votes) {
    votes = projected.votes[candidate]
    share = projected.shares[candidate]
    rows.push([
      counted.candidates[candidate],
      votes.tallied.with_commas(),
      votes.likely.with_commas(),
      "{votes.low.with_commas()}-{votes.high.with_commas()}",
      "{percent(share.likely)}%",
      "{percent(share.low)}-{percent(share.high)}%",
      places(placings.placing(projected.votes, candidate)),
    ])
  }

  unicode.format_table(rows, [:left, :right, :right, :right, :right, :right])
}

fn placing_lines(counted: Tally, projected: [Rounded]) -> List<Text> {
  proved require every each in projected { each.low <= each.exact_likely <= each.high }
  spec found = placings.contests(projected)
  claim result.size == found.size

  // A line says "is called for" exactly if it's about a candidate whose range overlaps no other.
  claim every at, contest in found {
    every candidate in contest.candidates {
      result[at]
        == if placings.stands_clear(projected, candidate) {
          "{ordinal(contest.places.best)} is called for {counted.candidates[candidate]}"
        } else {
          "{places(contest.places)} are uncertain among {names_in(contest, counted)}"
        }
    }
  }

  placings.contests(projected).map(contest => {
    verdict = if contest.places.is_called() { "is called for" } else { "are uncertain among" }
    "{places(contest.places)} {verdict} {names_in(contest, counted)}"
  })
}

fn names_in(contest: Contest, counted: Tally) -> Text {
  contest.candidates.map(candidate => counted.candidates[candidate]).join(", ")
}

fn places(placing: Placing) -> Text {
  if placing.is_called() { return ordinal(placing.best) }
  "{ordinal(placing.best)} to {ordinal(placing.worst)}"
}

fn ordinal(place: Int) -> Text {
  suffix = match (place / 10 % 10, place % 10) {
    (1, _) => "th"
    (_, 1) => "st"
    (_, 2) => "nd"
    (_, 3) => "rd"
    else => "th"
  }

  "{place}{suffix}"
}

fn percent(tenths: Int) -> Text { "{tenths / 10}.{tenths % 10}" }

fn district_rows(counted: Tally, coverage: [Coverage]) -> List<List<Text>> {
  proved require coverage.size == counted.districts.size
  proved require every district, covered in coverage {
    covered.is_unopened() != districts.has_tallied_box(counted, district)
  }

  // After the headings, each district has a row, which is flagged exactly if it has no tallied box.
  claim result.size == 1 + counted.districts.size
  claim every district, name in counted.districts {
    row = result[1 + district]
    row.get(0) == name
      and (row.get(4) == "UNOPENED") != districts.has_tallied_box(counted, district)
  }

  var rows: List<List<Text>> = [["District", "Boxes", "Seen", "Unseen"]]
  for district, covered in coverage {
    var row: List<Text> = [
      counted.districts[district],
      "{covered.tallied_boxes} of {covered.boxes}",
      covered.seen.with_commas(),
      covered.unseen.with_commas(),
    ]
    if covered.is_unopened() { row.push("UNOPENED") }
    rows.push(row)
  }

  rows
}

fn next_box_lines(counted: Tally, coverage: [Coverage], wanted: Size) -> List<Text> {
  next_boxes.choose(counted, wanted).map(at => {
    box = counted.boxes[at]
    district = box.listed.district
    var line = "Box {box.listed.name}, {counted.districts[district]}: "
    if box.listed.is_estimated() { line += "about " }
    line += box.unseen().with_noun("unseen ballot")
    if box.is_tallied() { line += ", missed by its sheet" }
    if coverage[district].is_unopened() { line += ", in an unopened district" }
    line
  })
}

fn describe(doubt: Doubt, counted: Tally) -> Text {
  match doubt {
    :overfull(kept) => {
      box = counted.boxes[kept.box].listed
      limit = match box.size {
        :given(ballots, _) => "is listed with {Int(ballots).with_commas()}"
        :estimated(electorate) => "has an electorate of {Int(electorate).with_commas()}"
      }

      "Box {box.name}: line {kept.line} has {kept.seen().with_noun("ballot")},"
        + " but the box {limit}."
    }
    :disputed(kept, other) => {
      box = counted.boxes[kept.box].listed
      "Box {box.name}: line {other.line} disagrees with line {kept.line}, which was counted."
    }
  }
}
