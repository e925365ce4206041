// Checks a printed report against the count that it came from, as an observer would by hand. It
// uses none of the program's code, so it covers what lies between the proved parts.
import random { Rng }

data Box { district: Int, ballots: Int }
data Sheet { box: Int, votes: List<Int>, spoiled: Int }
pub type Count { candidates: Size, has_spoiled_column: Bool, boxes: List<Box>, sheets: List<Sheet> }

// The numbers are small, so that ties, empty sheets and overfull boxes are common. With many
// candidates, a row is longer than the reader takes at once.
pub fn Count.made_up(edit rng: Rng) -> Count {
  candidates = Size([1, 2, 3, 5, 40][rng.below(5)])
  unit = [1, 1, 9, 5000][rng.below(4)]
  boxes = List.filled_by(Size(1 + rng.below(12)), _ => {
    Box { district: rng.below(4), ballots: unit * rng.below(2 * candidates + 3) }
  })

  has_spoiled_column = rng.chance(0.7)
  sheets = List.filled_by(Size(rng.below(3 * boxes.size)), _ => Sheet {
    box: rng.below(boxes.size),
    votes: List.filled_by(candidates, at => unit * rng.below(if at == 0 { 4 } else { 2 })),
    spoiled: if has_spoiled_column { rng.below(2) * [1, unit][rng.below(2)] } else { 0 },
  })

  Count { candidates, has_spoiled_column, boxes, sheets }
}

// Any of these is a fair way to type the cell.
fn typed(cell: Str, edit rng: Rng) -> Text {
  match rng.below(30) {
    0 => " {cell} "
    1 => "\"{cell}\""
    else => cell
  }
}

fn file_of(rows: [List<Text>], edit rng: Rng) -> Text {
  ending = if rng.chance(0.5) { "\n" } else { "\r\n" }
  rows.map(row => row.map(cell => typed(cell, edit rng)).join(",")).join(ending)
}

pub fn Count.boxes_file(self, edit rng: Rng) -> Text {
  var rows: List<List<Text>> = [["ballots", "Box", "district"]]
  for at, box in @boxes { rows.push(["{box.ballots}", "B{at}", "Dún{box.district}"]) }
  file_of(rows, edit rng)
}

// The other columns go anywhere among the candidates'.
pub fn Count.sheets_file(self, edit rng: Rng) -> Text {
  var rows = [List.filled_by(@candidates, at => "C{at}")] + @sheets.map(sheet => {
    sheet.votes.map(votes => if votes == 0 and rng.chance(0.5) { "" } else { "{votes}" })
  })

  for heading in ["box", "spoiled", "total", "volunteer"] {
    if heading == "spoiled" and not @has_spoiled_column { continue }
    column = rng.below(rows[0].size + 1)
    rows[0].insert(column, heading)
    for at, sheet in @sheets {
      rows[1 + at].insert(column, match heading {
        "box" => "{if rng.chance(0.5) { "b" } else { "B" }}{sheet.box}"
        "spoiled" => "{sheet.spoiled}"
        "total" => "{sheet.votes.sum() + sheet.spoiled * rng.below(2)}"
        else => "{rng.below(100)}"
      })
    }
  }

  file_of(rows, edit rng)
}

fn Sheet.ballots(self) -> Int { @votes.sum() + @spoiled }

// The sort is stable, so this is the position of the last of the box's fullest sheets.
fn Count.kept_at(self, box: Int) -> Int? {
  own = List.filled_by(@sheets.size, at => at).filter(at => @sheets[at].box == box)
  own.sorted_by(at => @sheets[at].ballots()).last()
}

// A box with no sheet has an empty one.
fn Count.kept(self, box: Int) -> Sheet {
  at = @kept_at(box) else return Sheet { box, votes: List.filled(@candidates, 0), spoiled: 0 }
  @sheets[at]
}

fn Count.all_kept(self) -> List<Sheet> { List.filled_by(@boxes.size, box => @kept(box)) }

fn Count.unseen_on(self, sheets: [Sheet]) -> Int {
  sheets.sum(sheet => max(@boxes[sheet.box].ballots - sheet.ballots(), 0))
}

fn Count.kept_in(self, district: Int) -> List<Sheet> {
  @all_kept().filter(sheet => @boxes[sheet.box].district == district)
}

fn tallied_boxes(kept: [Sheet]) -> Int { kept.count(sheet => sheet.votes.sum() > 0) }

// In the order that they're first listed.
fn Count.districts(self) -> List<Int> { Set.of(@boxes.map(box => box.district)).keys() }

fn Count.unopened(self) -> List<Int> {
  @districts().filter(district => tallied_boxes(@kept_in(district)) == 0)
}

// The lines after the first of the section that starts with `title`.
fn section(report: Str, title: Str) -> List<Text> {
  found = report.split_text("\n\n").first_where(each => each.starts_with(title)) else return []
  found.lines()[1..].map(line => copy line)
}

// A percentage is read in tenths.
fn number(printed: Str) -> Int {
  printed.replace(",", "").replace(".", "").replace("%", "").to_int() else panic("it's a number")
}

fn ends(printed: Str) -> (Int, Int) {
  (low, some(high)) = printed.cut('-') else panic("it's a range")
  (number(low), number(high))
}

// A candidate's row of the report, read back.
pub data Figures {
  name: Text,
  tallied: Int,
  likely: Int,
  low: Int,
  high: Int,
  share: Int,
  share_ends: (Int, Int),
  place: Text,
}

pub fn figures_in(report: Str) -> List<Figures> {
  section(report, "Candidate").map(line => {
    cells = line.words().list()
    (low, high) = ends(cells[3])
    Figures {
      name: cells[0],
      tallied: number(cells[1]),
      likely: number(cells[2]),
      low,
      high,
      share: number(cells[4]),
      share_ends: ends(cells[5]),
      place: cells[6..].join(" "),
    }
  })
}

// The same votes and unseen ballots, with sheets that say that no ballot is spoiled.
pub fn Count.unspoiled(self) -> Count {
  Count {
    candidates: @candidates,
    has_spoiled_column: true,
    boxes: @all_kept()
      .map(sheet => Box { ..@boxes[sheet.box], ballots: sheet.votes.sum() + @unseen_on([sheet]) }),
    sheets: @all_kept().map(sheet => Sheet { ..sheet, spoiled: 0 }),
  }
}

// `all_valid` is the report on the `unspoiled` count.
pub fn Count.check(self, report: Str, all_valid: Str) {
  @check_figures(figures_in(all_valid))
  @check_spoilage(figures_in(report), figures_in(all_valid))
  check_calls(figures_in(report), section(report, "Placings:"))
  @check_coverage(report)
  @check_suggestions(section(report, "Tally next:"))
  expect section(report, "Check these").map(line => line_in_doubt(line)) == @doubtful_lines()
}

fn Count.check_figures(self, printed: [Figures]) {
  kept = @all_kept()
  unseen = @unseen_on(kept)
  unopened = @unopened().sum(district => @unseen_on(@kept_in(district)))
  poll = max(kept.sum(sheet => sheet.votes.sum()) + unseen, 1)
  expect printed.size == @candidates
  for candidate in 0..@candidates {
    own = printed.first_where(row => row.name == "C{candidate}") else panic("everyone has a row")
    expect own.tallied == kept.sum(sheet => sheet.votes[candidate])
    expect own.tallied <= own.low <= own.likely <= own.high <= own.tallied + unseen
    expect (own.low - own.tallied) * unseen <= (own.likely - own.tallied) * (unseen - unopened)
    expect own.high >= min(own.likely + unopened.ceil_div(5), own.tallied + unseen)
    expect own.share == (2000 * own.likely + poll) / (2 * poll)
    expect own.share_ends == (1000 * own.low / poll, (1000 * own.high).ceil_div(poll))
  }
}

fn Count.check_spoilage(self, printed: [Figures], all_valid: [Figures]) {
  votes = @all_kept().sum(sheet => sheet.votes.sum())
  ballots = @all_kept().sum(sheet => sheet.ballots())
  expect printed.size == all_valid.size
  for at, before in all_valid {
    low = if not @has_spoiled_column {
      max(before.low * 49 / 50, before.tallied)
    } else if ballots > 0 {
      before.tallied + (before.low - before.tallied) * votes / ballots
    } else {
      before.low
    }

    expect printed[at] == Figures { ..before, low, place: printed[at].place }
    expect before.tallied <= printed[at].low <= before.low
  }
}

fn check_calls(printed: [Figures], lines: [Text]) {
  for own in printed {
    best = 1 + printed.count(other => other.low > own.high)
    overlapping = printed.count(other => other.low <= own.high and own.low <= other.high) - 1
    expect own.place.split_text(" to ").map(place => number(place[..place.size - 2]))
      == if overlapping == 0 { [best] } else { [best, best + overlapping] }

    naming = lines.filter(line => line.replace(",", "").words().has(own.name))
    expect naming.size == 1
    if overlapping == 0 {
      expect naming[0] == "- {own.place} is called for {own.name}"
    } else {
      expect naming[0].contains(" are uncertain among ") and not naming[0].contains("called")
    }
  }
}

fn Count.check_coverage(self, report: Str) {
  kept = @all_kept()
  seen = kept.sum(sheet => sheet.ballots())
  expect report.lines()[0].words().filter(word => word[0].is_digit()).map(word => number(word))
    == [tallied_boxes(kept), kept.size, seen, seen + @unseen_on(kept)]

  set_aside = @sheets.size - Set.of(@sheets.map(sheet => sheet.box)).size
  expect section(report, "Tallied").filter(line => line.starts_with("Set aside"))
    == if set_aside == 0 { [] } else { ["Set aside {set_aside.with_noun("duplicate sheet")}."] }

  names = @unopened().map(district => "Dún{district}").join(", ")
  expect section(report, "Tallied").filter(line => line.contains("UNOPENED"))
    == if names.is_empty() { [] } else { ["UNOPENED, with no box tallied: {names}"] }

  expect section(report, "District").map(line => line.replace(",", "").words().list().join(" "))
    == @districts().map(district => {
      own = @kept_in(district)
      flag = if tallied_boxes(own) == 0 { " UNOPENED" } else { "" }
      "Dún{district} {tallied_boxes(own)} of {own.size}"
        + " {own.sum(sheet => sheet.ballots())} {@unseen_on(own)}{flag}"
    })
}

// The order of the suggestions is a matter of judgment, but what they say of each box isn't.
fn Count.check_suggestions(self, lines: [Text]) {
  unfinished = @all_kept().filter(sheet => @unseen_on([sheet]) > 0).map(sheet => {
    district = @boxes[sheet.box].district
    "- Box B{sheet.box}, Dún{district}: {@unseen_on([sheet]).with_noun("unseen ballot")}"
      + (if sheet.votes.sum() > 0 { ", missed by its sheet" } else { "" })
      + (if @unopened().has(district) { ", in an unopened district" } else { "" })
  })

  expect lines.size == min(unfinished.size, 5)
  expect unfinished.count(line => lines.has(line)) == lines.size
}

// Reads "- Box B1: line 3 …".
fn line_in_doubt(printed: Str) -> Int { number(printed.words().list()[4]) }

fn Count.doubtful_lines(self) -> List<Int> {
  var lines = List<Int>()
  for at, sheet in @sheets {
    kept = @kept(sheet.box)
    lacking = List.filled_by(@candidates, each => max(sheet.votes[each] - kept.votes[each], 0))
    is_overfull = @kept_at(sheet.box) == at and sheet.ballots() > @boxes[sheet.box].ballots
    if is_overfull or lacking.sum() * 50 > kept.ballots() { lines.push(at + 2) }
  }

  lines
}

// A count whose boxes are listed with an electorate, their ballots or both.
data Listing { ballots: Int?, electorate: Int? }
pub type Estimated { count: Count, listings: List<Listing>, stated: (Int, Int)? }

// The last box is always estimated. An electorate may be below its box's ballots or its sheet's.
pub fn Estimated.made_up(edit rng: Rng) -> Estimated {
  count = Count.made_up(edit rng)
  listings = List.filled_by(count.boxes.size, at => {
    ballots = count.boxes[at].ballots
    electorate = rng.below(4 * ballots + 3)
    match if at == count.boxes.size - 1 { 0 } else { rng.below(4) } {
      0 | 1 => Listing { ballots: none, electorate }
      2 => Listing { ballots, electorate }
      else => Listing { ballots, electorate: none }
    }
  })

  (one, other) = (rng.below(101), rng.below(101))
  stated: (Int, Int)? = if rng.chance(0.5) { (min(one, other), max(one, other)) } else { none }
  Estimated { count, listings, stated }
}

pub fn Estimated.option(self) -> Text {
  if @stated is some((low, high)) { "--turnout {low}-{high}" } else { "" }
}

pub fn Estimated.boxes_file(self, edit rng: Rng) -> Text {
  var rows: List<List<Text>> = [["ballots", "Box", "Electorate", "district"]]
  for at, listing in @listings {
    cells = [listing.ballots, listing.electorate].map(cell => cell.map(n => "{n}") else "")
    rows.push([cells[0], "B{at}", cells[1], "Dún{@count.boxes[at].district}"])
  }

  file_of(rows, edit rng)
}

pub fn Estimated.sheets_file(self, edit rng: Rng) -> Text { @count.sheets_file(edit rng) }

fn rounded(top: Int, bottom: Int) -> Int { top / bottom + Int(2 * (top % bottom) >= bottom) }

fn Estimated.turnout(self) -> (Int, Int)? {
  if @stated is not none { return @stated }
  both = @listings
    .filter_map(listing => (try listing.ballots, try listing.electorate))
    .filter(numbers => numbers.0 <= numbers.1)
  electorate = both.sum(numbers => numbers.1)
  estimated = @listings.filter(each => each.ballots is none).filter_map(each => each.electorate)
  if electorate == 0 or electorate < estimated.sum().ceil_div(10) { return none }
  percent = rounded(100 * both.sum(numbers => numbers.0), electorate)
  ((percent - 5).clamp(0, 100), (percent + 5).clamp(0, 100))
}

// The same count, with `guess` giving each estimated box's ballots from its electorate and sheet.
fn Estimated.filled_in(self, guess: fn(Int, Sheet) -> Int) -> Count {
  boxes = List.filled_by(@listings.size, at => {
    listing = @listings[at]
    ballots = listing.ballots
      else guess(listing.electorate else panic("a box has one number"), @count.kept(at))
    Box { ..@count.boxes[at], ballots }
  })

  Count { ..@count, boxes }
}

// Returns the low, middle and high polls, as counts in which every box's ballots are given.
pub fn Estimated.polls(self) -> List<Count>? {
  (low, high) = try @turnout()
  [
    @filled_in((electors, sheet) => {
      max(if sheet.votes.sum() > 0 { 0 } else { electors * low / 100 }, sheet.ballots())
    }),
    @filled_in((electors, sheet) => max(rounded(electors * (low + high), 200), sheet.ballots())),
    @filled_in((electors, sheet) => max((electors * high + 99) / 100, sheet.ballots())),
  ]
}

// `plain` has the reports of the three `polls`.
pub fn Estimated.check(self, report: Str, polls: [Count], plain: [Text]) {
  (low, high) = @turnout() else panic("there's no report without a turnout")
  sizes = polls.map(poll => {
    poll.all_kept().sum(sheet => sheet.ballots()) + poll.unseen_on(poll.all_kept())
  })

  (progress, _) = plain[1].cut_text(" of {sizes[1].with_noun("ballot")}.\n")
  expect report.starts_with("{progress} of about {sizes[1].with_noun("ballot")}.\n")
  estimated = @listings.count(listing => listing.ballots is none).with_noun("box", "boxes")
  expect section(report, "Tallied")
    == [
      "Estimated {estimated} at {low}-{high}% turnout,"
        + " so the poll is {sizes[0].with_commas()} to {sizes[2].with_commas()}.",
    ]
      + @warnings(high)
      + section(plain[1], "Tallied")

  check_spans(figures_in(report), plain, polls[2].unseen_on(polls[2].all_kept()))
  check_calls(figures_in(report), section(report, "Placings:"))
  expect section(report, "District") == section(plain[1], "District")
  expect section(report, "Tally next:") == section(plain[1], "Tally next:").map(line => {
    box = number(line.words().list()[2][1..])
    if @listings[box].ballots is none { line.replace(": ", ": about ") } else { line }
  })

  expect section(report, "Check these").map(line => line_in_doubt(line))
    == @filled_in((electors, _) => electors).doubtful_lines()
}

// There's a warning exactly if the sheets of the estimated boxes contradict the turnout.
fn Estimated.warnings(self, high: Int) -> List<Text> {
  kept = @count.all_kept()
    .filter(sheet => @listings[sheet.box].ballots is none and sheet.votes.sum() > 0)
  electors = kept.filter_map(sheet => @listings[sheet.box].electorate).sum()
  if kept.sum(sheet => sheet.ballots()) <= electors * high / 100 { return [] }
  ["CHECK THE TURNOUT: the estimated boxes tallied so far are above {high}%."]
}

fn check_spans(printed: [Figures], plain: [Text], most_unseen: Int) {
  by_poll = plain.map(report => figures_in(report))
  expect printed.size == by_poll[1].size
  for at, own in printed {
    three = by_poll.flat_map(rows => rows.filter(row => row.name == own.name))
    middle = by_poll[1][at]
    expect (own.name, own.likely, own.share) == (middle.name, middle.likely, middle.share)
    expect three.all(row => row.tallied == own.tallied)
    expect own.tallied <= own.low and own.high <= own.tallied + most_unseen
    expect three.map(row => row.low).min() == own.low
    expect three.map(row => row.high).max() == own.high
    expect three.map(row => row.share_ends.0).min() == own.share_ends.0
    expect three.map(row => row.share_ends.1).max() == own.share_ends.1
  }
}

// `plain` is the report of the same run without `--round`. With estimates, self is the high poll.
pub fn Count.check_rounded(self, report: Str, plain: Str, step: Int) {
  unseen = @unseen_on(@all_kept())
  printed = figures_in(report)
  expect printed.size == @candidates
  for at, exact in figures_in(plain) {
    own = printed[at]
    most = exact.tallied + unseen
    expect exact.tallied <= own.low <= exact.low and exact.high <= own.high <= most
    expect own.low <= own.likely <= own.high
    expect own == Figures {
      ..exact,
      likely: (step * rounded(exact.likely, step)).clamp(exact.tallied, most),
      low: max(exact.low - exact.low % step, exact.tallied),
      high: min(exact.high + (step - exact.high % step) % step, most),
      place: own.place,
    }
  }

  check_calls(printed, section(report, "Placings:"))
  expect section(report, "Placings:").flat_map(line => {
    line.replace(",", "").words().filter(word => word.starts_with("C")).map(name => copy name)
  }) == printed.map(row => row.name)

  (sections, plain_sections) = (report.split_text("\n\n").list(), plain.split_text("\n\n").list())
  expect sections[0] == plain_sections[0] and sections[3..] == plain_sections[3..]
}
