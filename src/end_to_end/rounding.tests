// How --round changes the report.
import random { Rng }
import server/scenarios { CommandResult }
import ../audit { Count, Estimated }
import ../main { printed, printed_figures, run_on }
import ./samples { boxes_csv, boxes_file, numbered, sheets_csv, sheets_file }

const eight_boxes = """
  box,district,ballots
  1,Harbour,612
  2,Harbour,701
  3,Harbour,655
  4,Harbour,548
  5,Kilbrack,590
  6,Kilbrack,823
  7,Kilbrack,477
  8,Kilbrack,736
  """

const five_sheets = """
  box,Ahern,Byrne,Costello,spoiled
  1,342,151,108,2
  2,171,70,52,0
  2,371,183,131,1
  5,287,158,139,3
  7,219,121,127,0
  """

// The end of the report on those boxes and sheets, which no rounding changes.
const eight_boxes_details = """
  District   Boxes   Seen  Unseen
  Harbour   2 of 4  1,289   1,227
  Kilbrack  2 of 4  1,054   1,572

  Tally next:
  - Box 6, Kilbrack: 823 unseen ballots
  - Box 3, Harbour: 655 unseen ballots
  - Box 8, Kilbrack: 736 unseen ballots
  - Box 4, Harbour: 548 unseen ballots
  - Box 2, Harbour: 15 unseen ballots, missed by its sheet

  """

// Runs the tool with and without a made-up `--round`. `largest` is the count, or its high poll.
fn audit_rounding(largest: Count, boxes: Str, rows: Str, options: Str, edit rng: Rng) {
  step = 1 + rng.below([3, 30, 10_000][rng.below(3)])
  plain = run_on(boxes, rows, "--resamples 1000 {options}")
  result = run_on(boxes, rows, "--resamples 1000 {options} --round {step}")
  largest.check_rounded(printed(result), printed(plain), step)
}

test "the projected votes are rounded for reading out" with scenarios {
  report = """
    Tallied 4 of 8 boxes, and 2,343 of 5,142 ballots.
    Set aside 1 duplicate sheet.

    Candidate  Tallied  Likely        Range  Share       Range  Place
    Ahern        1,219   2,600  2,300-2,800  51.5%  46.0-54.4%  1st
    Byrne          613   1,400  1,200-1,600  26.3%  23.7-30.1%  2nd to 3rd
    Costello       505   1,100  1,000-1,400  22.2%  19.8-26.4%  2nd to 3rd

    Placings:
    - 1st is called for Ahern
    - 2nd to 3rd are uncertain among Byrne, Costello

    {eight_boxes_details}
    """

  expect run_on(eight_boxes, five_sheets, "--round 100") == CommandResult { stdout: report }
}

test "a likely total that's halfway is rounded up" with scenarios {
  report = """
    Tallied 4 of 8 boxes, and 2,343 of 5,142 ballots.
    Set aside 1 duplicate sheet.

    Candidate  Tallied  Likely        Range  Share       Range  Place
    Ahern        1,219   2,650  2,370-2,790  51.5%  46.3-54.4%  1st
    Byrne          613   1,350  1,220-1,560  26.3%  23.9-30.3%  2nd to 3rd
    Costello       505   1,140  1,000-1,340  22.2%  19.6-26.1%  2nd to 3rd

    Placings:
    - 1st is called for Ahern
    - 2nd to 3rd are uncertain among Byrne, Costello

    {eight_boxes_details}
    """

  expect run_on(eight_boxes, five_sheets, "--seed 16 --round 10")
    == CommandResult { stdout: report }
}

test "candidates who show the same likely total keep their order" with scenarios {
  rows = """
    box,Ahern,Byrne,Costello,spoiled
    1,342,126,133,2
    2,371,155,159,1
    5,287,148,149,3
    7,219,124,124,0
    """

  report = """
    Tallied 4 of 8 boxes, and 2,343 of 5,142 ballots.

    Candidate  Tallied  Likely        Range  Share       Range  Place
    Ahern        1,219   2,750  2,250-3,000  51.5%  46.0-54.4%  1st
    Costello       565   1,250  1,000-1,500  24.5%  22.0-28.4%  2nd to 3rd
    Byrne          553   1,250  1,000-1,500  24.0%  21.6-28.0%  2nd to 3rd

    Placings:
    - 1st is called for Ahern
    - 2nd to 3rd are uncertain among Costello, Byrne

    {eight_boxes_details}
    """

  expect run_on(eight_boxes, rows, "--round 250") == CommandResult { stdout: report }
}

test "rounding to 1 changes nothing" with scenarios {
  report = """
    Tallied 4 of 8 boxes, and 2,343 of 5,142 ballots.
    Set aside 1 duplicate sheet.

    Candidate  Tallied  Likely        Range  Share       Range  Place
    Ahern        1,219   2,644  2,364-2,791  51.5%  46.0-54.4%  1st
    Byrne          613   1,352  1,219-1,541  26.3%  23.7-30.1%  2nd to 3rd
    Costello       505   1,140  1,015-1,351  22.2%  19.8-26.4%  2nd to 3rd

    Placings:
    - 1st is called for Ahern
    - 2nd to 3rd are uncertain among Byrne, Costello

    {eight_boxes_details}
    """

  expect run_on(eight_boxes, five_sheets, "--round 1") == CommandResult { stdout: report }
  expect run_on(eight_boxes, five_sheets) == CommandResult { stdout: report }
}

test "a range that's widened for an unopened district is then rounded" with scenarios {
  report = """
    Tallied 4 of 9 boxes, and 2,343 of 5,475 ballots.
    Set aside 1 duplicate sheet.
    UNOPENED, with no box tallied: The Glens

    Candidate  Tallied  Likely        Range  Share       Range  Place
    Ahern        1,219   2,800  2,400-3,000  51.0%  45.6-54.7%  1st
    Byrne          613   1,400  1,200-1,700  26.5%  23.5-30.9%  2nd to 3rd
    Costello       505   1,200  1,000-1,500  22.5%  19.4-27.3%  2nd to 3rd

    Placings:
    - 1st is called for Ahern
    - 2nd to 3rd are uncertain among Byrne, Costello

    District    Boxes   Seen  Unseen
    Harbour    2 of 4  1,289   1,227
    Kilbrack   2 of 4  1,054   1,572
    The Glens  0 of 1      0     333  UNOPENED

    Tally next:
    - Box 6, Kilbrack: 823 unseen ballots
    - Box 3, Harbour: 655 unseen ballots
    - Box 8, Kilbrack: 736 unseen ballots
    - Box 9, The Glens: 333 unseen ballots, in an unopened district
    - Box 4, Harbour: 548 unseen ballots

    """

  expect run_on("{eight_boxes}\n9,The Glens,333", five_sheets, "--round 100")
    == CommandResult { stdout: report }
}

test "with estimated boxes, the range over all three polls is rounded" with scenarios {
  boxes = """
    box,district,ballots,electorate
    1,Harbour,612,1004
    2,Harbour,,1150
    3,Harbour,,1090
    4,Harbour,,905
    5,Kilbrack,590,990
    6,Kilbrack,,1370
    7,Kilbrack,,800
    8,Kilbrack,,1215
    """

  report = """
    Tallied 4 of 8 boxes, and 2,343 of about 5,120 ballots.
    Estimated 6 boxes at 55-65% turnout, so the poll is 4,872 to 5,449.
    Set aside 1 duplicate sheet.

    Candidate  Tallied  Likely        Range  Share       Range  Place
    Ahern        1,219   2,650  2,200-3,000  51.5%  45.9-54.4%  1st
    Byrne          613   1,350  1,150-1,650  26.3%  23.7-30.1%  2nd to 3rd
    Costello       505   1,150    950-1,450  22.2%  19.7-26.5%  2nd to 3rd

    Placings:
    - 1st is called for Ahern
    - 2nd to 3rd are uncertain among Byrne, Costello

    District   Boxes   Seen  Unseen
    Harbour   2 of 4  1,289   1,210
    Kilbrack  2 of 4  1,054   1,567

    Tally next:
    - Box 6, Kilbrack: about 822 unseen ballots
    - Box 3, Harbour: about 654 unseen ballots
    - Box 8, Kilbrack: about 729 unseen ballots
    - Box 4, Harbour: about 543 unseen ballots
    - Box 7, Kilbrack: about 13 unseen ballots, missed by its sheet

    """

  expect run_on(boxes, five_sheets, "--turnout 55-65 --round 50")
    == CommandResult { stdout: report }
}

test "rounding stops at the tallied votes, and at those plus every unseen ballot" with scenarios {
  expect printed_figures(run_on(boxes_csv, sheets_csv, "--round 500")) == """
    Candidate  Tallied  Likely    Range  Share       Range  Place
    Ahern          132     437  132-437  62.0%  26.8-87.2%  1st to 2nd
    Byrne           63      63   63-368  38.0%  12.8-73.2%  1st to 2nd

    Placings:
    - 1st to 2nd are uncertain among Ahern, Byrne
    """
}

test "a finished count's figures stay exact, and a tie in it isn't called" with scenarios {
  boxes = "box,district,ballots\n1,Harbour,412\n2,Kilbrack,305\n"
  rows = "box,Ahern,Byrne,Costello,spoiled\n1,101,207,102,2\n2,86,133,85,1\n"
  report = """
    Tallied 2 of 2 boxes, and 717 of 717 ballots.

    Candidate  Tallied  Likely    Range  Share       Range  Place
    Byrne          340     340  340-340  47.6%  47.6-47.7%  1st
    Ahern          187     187  187-187  26.2%  26.1-26.2%  2nd to 3rd
    Costello       187     187  187-187  26.2%  26.1-26.2%  2nd to 3rd

    Placings:
    - 1st is called for Byrne
    - 2nd to 3rd are uncertain among Ahern, Costello

    District   Boxes  Seen  Unseen
    Harbour   1 of 1   412       0
    Kilbrack  1 of 1   305       0

    """

  expect run_on(boxes, rows, "--round 100") == CommandResult { stdout: report }
}

test "a likely total that would be rounded below the tallied votes stops at them" with scenarios {
  boxes = "box,district,ballots\n1,Harbour,2760\n"
  rows = "box,Ahern,Byrne,Costello,spoiled\n1,1219,1181,300,0\n"
  report = """
    Tallied 1 of 1 box, and 2,700 of 2,760 ballots.

    Candidate  Tallied  Likely        Range  Share       Range  Place
    Ahern        1,219   1,219  1,219-1,279  45.1%  44.8-45.5%  1st to 2nd
    Byrne        1,181   1,200  1,181-1,241  43.7%  43.4-44.1%  1st to 2nd
    Costello       300     300      300-360  11.1%  10.9-11.4%  3rd

    Placings:
    - 1st to 2nd are uncertain among Ahern, Byrne
    - 3rd is called for Costello

    District   Boxes   Seen  Unseen
    Harbour   1 of 1  2,700      60

    Tally next:
    - Box 1, Harbour: 60 unseen ballots, missed by its sheet

    """

  expect run_on(boxes, rows, "--round 100") == CommandResult { stdout: report }
}

// Without the option, the ranges are 2,540-2,852, 1,281-1,533 and 582-820, and all are called.
test "a placing isn't called if the ranges touch once they're rounded" with scenarios {
  boxes = boxes_file(numbered(12, box => "{["Quay", "Hill", "Glen"][box % 3]},400"))
  rows =
    sheets_file("Ahern,Byrne,Costello", numbered(6, box => "{200 + 5 * box},{120 - 3 * box},50,2"))
  expect not printed(run_on(boxes, rows)).contains("uncertain")
  expect printed_figures(run_on(boxes, rows, "--round 500")) == """
    Candidate  Tallied  Likely        Range  Share       Range  Place
    Ahern        1,305   3,000  2,500-3,000  57.5%  53.1-59.6%  1st
    Byrne          657   1,500  1,000-2,000  29.1%  26.8-32.1%  2nd to 3rd
    Costello       300     500    500-1,000  13.5%  12.1-17.2%  2nd to 3rd

    Placings:
    - 1st is called for Ahern
    - 2nd to 3rd are uncertain among Byrne, Costello
    """
}

test "a rounded report is made from the one without --round" (seed: Int) with scenarios {
  var rng = random.new(seed)
  count = Count.made_up(edit rng)
  audit_rounding(count, count.boxes_file(edit rng), count.sheets_file(edit rng), "", edit rng)
}

test "with estimated boxes, rounding stops at the high poll's ballots" (seed: Int) with scenarios {
  var rng = random.new(seed)
  count = Estimated.made_up(edit rng)
  three = count.polls() else return
  (boxes, rows) = (count.boxes_file(edit rng), count.sheets_file(edit rng))
  audit_rounding(three[2], boxes, rows, count.option(), edit rng)
}

test "--round only takes a whole number from 1 to 10,000" with scenarios {
  expect run_on(eight_boxes, five_sheets, "--round 10000").exit_code == 0
  for wrong in ["0", "10001", "-100", "2.5", "ten", ""] {
    result = run_on(eight_boxes, five_sheets, "--round {wrong}")
    expect result.exit_code == 2 and result.stdout.is_empty()
    expect result.stderr.contains("--round")
  }
}
