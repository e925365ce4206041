import ./audit { figures_in }
import ./fixtures { Few, SmallCount, tally_of }

fn report_of(boxes: Str, rows: Str) -> Text {
  counted = tally_of(boxes, rows)
  known = Polls(counted, none)
  around = surround(known, counted.boxes.filter_map(box => box.sheet), 5)
  write(known, figures.work_out(known, 1000, 0, 1), around)
}

test "a finished tally calls every placing but a tie" {
  expect report_of("1,Quay,30", "1,5,20,5").contains("""
    Candidate  Tallied  Likely  Range  Share       Range  Place
    B               20      20  20-20  66.7%  66.6-66.7%  1st
    A                5       5    5-5  16.7%  16.6-16.7%  2nd to 3rd
    C                5       5    5-5  16.7%  16.6-16.7%  2nd to 3rd

    Placings:
    - 1st is called for B
    - 2nd to 3rd are uncertain among A, C
    """)
}

test "a landslide in one home area calls nothing" {
  boxes = List.filled_by(50, at => "{at},District {at / 10},400").join("\n")
  rows = List.filled_by(10, at => "{at},340,40,20").join("\n")
  expect report_of(boxes, rows).contains("- 1st to 3rd are uncertain among A, ")
}

test "nothing is called before any ballot is seen" {
  expect not report_of("1,Quay,{each(0, 1, 500)}", "").contains("is called")
}

expect [1, 2, 3, 4, 11, 12, 13, 21, 112].map(place => ordinal(place)).join(" ")
  == "1st 2nd 3rd 4th 11th 12th 13th 21st 112th"

test "a name can't send escapes to the terminal" {
  report = report_of("\u{1b}[2J,\u{1b}[2J,9", "")
  expect report.contains("UNOPENED") and not report.contains("\u{1b}")
}

test "any count gets a report that flags its unopened districts" (count: SmallCount) {
  counted = count.tally()
  known = Polls(counted, none)
  report = write(known, figures.work_out(known, 100, 0, 1), surround(known, [], 5))
  flagged = report.lines().filter(line => line.ends_with(" UNOPENED"))
  expect flagged.size == districts.unopened(counted).size
  for name in districts.unopened(counted) { expect flagged.any(line => line.starts_with(name)) }
}

// Each district has one box of 100. The opened ones vote alike, which is what narrows the ranges.
test "however many districts are opened, the printed ranges and calls allow for the rest" (
  opened: Few,
  waiting: Few,
  votes: [Few; 3],
) {
  boxes = List.filled_by(opened + waiting + 1, at => "{at},District {at},100").join("\n")
  rows = List.filled_by(opened, at => "{at},{votes[0]},{votes[1]},{votes[2]}").join("\n")
  unseen = 100 * (opened + waiting + 1) - opened * votes.sum()
  unopened = if votes.sum() == 0 { unseen } else { 100 * (waiting + 1) }

  printed = figures_in(report_of(boxes, rows))
  expect printed.size == 3
  for row in printed {
    with_nothing = row.tallied + (row.likely - row.tallied) * (unseen - unopened) / unseen
    expect row.tallied <= row.low <= with_nothing
    expect min(row.likely + unopened / 5, row.tallied + unseen) <= row.high <= row.tallied + unseen

    overlapping = printed.count(other => other.low <= row.high and row.low <= other.high)
    expect row.place.contains(" to ") == (overlapping != 1)
  }
}
