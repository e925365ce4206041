// Tries the ranges on made-up elections, whose true results are known. The elections are made in a
// way that has nothing in common with the resampling.
import random { Rng }
import ./figures
import ./fixtures { tally_of_files }
import ./placings
import ./polls { Polls }
import ./tally { Tally }
import ./turnout { Turnout }

// `pull` is the most that a candidate's appeal is multiplied by in their home area. That's their
// home district, and `reach` more on each side of it.
table Constituency | districts: Int | boxes_each: Int | candidates: Int | pull: F64 | reach: Int {
  rural            | 10             | 10              | 10              | 12.0      | 0
  city             | 6              | 16              | 14              | 2.0       | 0
  by_station       | 40             | 2               | 8               | 6.0       | 0
  two_horse        | 5              | 8               | 2               | 4.0       | 0
  wide_homes       | 80             | 1               | 6               | 6.0       | 8
}

type Opening = by_district | shuffled

data Election {
  ballots: List<Int> = [],
  seen: List<Int> = [],
  sheets: List<Text> = [],
  spoiled_seen: List<Int> = [],
  has_spoiled_column: Bool = true,
  totals: List<Int>,
}

// Each sheet misses up to a fifth of its box.
fn hold_election(place: Constituency, edit rng: Rng) -> Election {
  appeals = List.filled_by(place.candidates, _ => (0.9 * rng.normal()).exp())
  homes = List.filled_by(place.candidates, _ => rng.below(place.districts))
  var election = Election { totals: List.filled(place.candidates, 0) }
  for district in 0..place.districts {
    local = List.filled_by(place.candidates, at => {
      is_home = (homes[at] - district).abs() <= place.reach
      pull = if is_home { 1.0 + (place.pull - 1.0) * rng.float() } else { 1.0 }
      appeals[at] * pull * (0.3 * rng.normal()).exp()
    })

    for _ in 0..place.boxes_each {
      in_box = local.map(appeal => appeal * (0.2 * rng.normal()).exp())
      ballots = rng.between(150, 550)
      seen = ballots - rng.below(ballots / 5)
      var noted = List.filled(place.candidates, 0)
      for ballot in 0..ballots {
        choice = rng.weighted(in_box) else panic("every candidate has some appeal")
        election.totals[choice] += 1
        noted[choice] += Int(ballot < seen)
      }

      election.sheets.push("{election.ballots.size},{noted.map(votes => "{votes}").join(",")}")
      election.ballots.push(ballots)
      election.seen.push(seen)
      election.spoiled_seen.push(0)
    }
  }

  election
}

fn Election.tally(self, place: Constituency, opened: [Int]) -> Tally {
  boxes = List.filled_by(@ballots.size, box => "{box},{box / place.boxes_each},{@ballots[box]}")
  @tally_from("box,district,ballots\n{boxes.join("\n")}", place, opened)
}

fn Election.tally_from(self, boxes: Str, place: Constituency, opened: [Int]) -> Tally {
  var names = List.filled_by(place.candidates, at => "c{at}").join(",")
  if @has_spoiled_column { names += ",spoiled" }
  rows = opened
    .map(box => {
      if @has_spoiled_column { "{@sheets[box]},{@spoiled_seen[box]}" } else { @sheets[box] }
    })
    .join("\n")

  tally_of_files(boxes, "box,{names}\n{rows}")
}

// How the projections fared against the true results.
data Score {
  ranges: Int = 0,
  covered: Int = 0,
  width: Int = 0,
  poll: Int = 0,
  calls: Int = 0,
  wrong_calls: Int = 0,
}

fn score(place: Constituency, opening: Opening, percent_opened: Int) -> Score {
  var rng = random.new(percent_opened), score = Score {}
  for seed in 0..40 {
    election = hold_election(place, edit rng)
    var order = List.filled_by(election.ballots.size, box => box)
    if opening is :shuffled { rng.shuffle(edit order) }
    counted = election.tally(place, order[..order.size * percent_opened / 100])
    projected = figures.work_out(Polls(counted, none), 1000, seed, 1).votes
    for candidate, votes in projected {
      score.ranges += 1
      score.covered += Int(votes.low <= election.totals[candidate] <= votes.high)
      score.width += votes.high - votes.low
      score.poll += election.totals.sum()

      placing = placings.placing(projected, candidate)
      if not placing.is_called() { continue }
      true_place = 1 + election.totals.count(total => total > election.totals[candidate])
      score.calls += 1
      score.wrong_calls += Int(placing.best != true_place)
    }
  }

  score
}

test "over a count, at least 93% of the ranges hold the true total, and 99% of calls are right" {
  set_time_limit(120s)
  place = each(Constituency.all)
  opening = each(Opening.all)
  scores = [10, 30, 60, 90, 100].map(percent => score(place, opening, percent))
  expect scores.sum(stage => stage.covered) * 100 >= scores.sum(stage => stage.ranges) * 93

  // One stage has fewer ranges, and so more luck.
  for stage in scores { expect stage.covered * 100 >= stage.ranges * 85 }

  calls = scores.sum(stage => stage.calls)
  expect calls > 100 and scores.sum(stage => stage.wrong_calls) * 100 <= calls
}

test "with a third of the boxes tallied from all over, ranges average under 4 points wide" {
  third = score(:rural, :shuffled, 33)
  expect third.width * 100 < third.poll * 4
}

// The overall turnout is about 56 to 64%, and a box's is up to 8 points from that.
test "with only electorates and 90% of the boxes tallied, at least 93% of the ranges hold" {
  set_time_limit(120s)
  place = each(Constituency.all)
  var rng = random.new(90), ranges = 0, covered = 0
  for seed in 0..20 {
    election = hold_election(place, edit rng)
    overall = 56 + rng.below(9)
    boxes = List.filled_by(election.ballots.size, box => {
      electorate = election.ballots[box] * 100 / (overall - 8 + rng.below(17))
      "{box},{box / place.boxes_each},{electorate}"
    })

    var order = List.filled_by(boxes.size, box => box)
    rng.shuffle(edit order)
    opened = order[..order.size * 9 / 10]
    counted = election.tally_from("box,district,electorate\n{boxes.join("\n")}", place, opened)
    projected = figures.work_out(Polls(counted, Turnout { low: 55, high: 65 }), 1000, seed, 1)
    for candidate, votes in projected.votes {
      ranges += 1
      covered += Int(votes.low <= election.totals[candidate] <= votes.high)
    }
  }

  expect covered * 100 >= ranges * 93
}

// Adds spoiled ballots until they're about `percent` of each box. The volunteers see as many of
// them as of the others, but can only note them if there's a column.
fn Election.spoil(edit self, percent: Int, has_column: Bool, edit rng: Rng) {
  @has_spoiled_column = has_column
  for box, seen in @seen {
    var spoiled = 0
    for ballot in 0..@ballots[box] {
      if rng.below(100 - percent) >= percent { continue }
      spoiled += 1
      @spoiled_seen[box] += Int(ballot < seen)
    }

    @ballots[box] += spoiled
  }
}

test "with spoiled ballots, noted or not, at least 93% of the ranges hold at each stage" {
  set_time_limit(120s)
  (percent, has_column) = each((1, false), (1, true), (13, true))
  var rng = random.new(percent), ranges = 0, covered = [0, 0, 0]
  for seed in 0..40 {
    place = Constituency.all[seed % Constituency.all.size]
    var election = hold_election(place, edit rng)
    election.spoil(percent, has_column, edit rng)
    var order = List.filled_by(election.ballots.size, box => box)
    rng.shuffle(edit order)
    ranges += place.candidates
    for stage, percent_opened in [30, 70, 100] {
      counted = election.tally(place, order[..order.size * percent_opened / 100])
      for candidate, votes in figures.work_out(Polls(counted, none), 1000, seed, 1).votes {
        covered[stage] += Int(votes.low <= election.totals[candidate] <= votes.high)
      }
    }
  }

  for held in covered { expect held * 100 >= ranges * 93 }
}
