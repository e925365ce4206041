// How boxes without ballots are estimated, and where the turnout comes from.
import random
import server/scenarios { CommandResult }
import ../audit { Estimated }
import ../main { printed, run_on }
import ./samples { one_sheet }

const turnout_request = "tally: the turnout is known for too few electors,"
  + " so give --turnout LOW-HIGH, such as 55-65\n"

test "boxes without ballots are estimated at the stated turnout" with scenarios {
  boxes = """
    box,district,ballots,electorate
    1,Harbour,410,680
    2,Harbour,,701
    3,Harbour,,655
    4,Kilbrack,380,
    5,Kilbrack,,590
    6,Kilbrack,,820
    7,The Glens,,333
    """

  rows = """
    box,Ahern,Byrne,Costello,spoiled
    1,250,100,48,2
    2,120,50,30,0
    2,240,105,40,1
    4,190,130,55,3
    5,170,140,60,0
    """

  report = """
    Tallied 4 of 7 boxes, and 1,534 of about 2,666 ballots.
    Estimated 5 boxes at 55-65% turnout, so the poll is 2,540 to 2,806.
    Set aside 1 duplicate sheet.
    UNOPENED, with no box tallied: The Glens

    Candidate  Tallied  Likely        Range  Share       Range  Place
    Ahern          850   1,451  1,257-1,642  54.5%  49.3-58.7%  1st
    Byrne          475     834    713-1,015  31.4%  27.9-36.3%  2nd
    Costello       203     375      302-556  14.1%  11.8-19.9%  3rd

    Placings:
    - 1st is called for Ahern
    - 2nd is called for Byrne
    - 3rd is called for Costello

    District    Boxes  Seen  Unseen
    Harbour    2 of 3   786     438
    Kilbrack   2 of 3   748     494
    The Glens  0 of 1     0     200  UNOPENED

    Tally next:
    - Box 6, Kilbrack: about 492 unseen ballots
    - Box 3, Harbour: about 393 unseen ballots
    - Box 7, The Glens: about 200 unseen ballots, in an unopened district
    - Box 2, Harbour: about 35 unseen ballots, missed by its sheet
    - Box 1, Harbour: 10 unseen ballots, missed by its sheet

    """

  expect run_on(boxes, rows, "--turnout 55-65") == CommandResult { stdout: report }
}

test "with no column of ballots, a sheet is only doubted above its electorate" with scenarios {
  boxes = """
    Electorate,box,district
    500,1,Harbour
    500,2,Harbour
    200,3,Kilbrack
    100,4,Kilbrack
    810,5,Kilbrack
    """

  rows = """
    box,Ahern,Byrne,Costello,spoiled
    1,130,120,20,0
    2,190,185,22,3
    3,90,95,15,0
    4,50,45,5,1
    5,220,205,30,2
    """

  report = """
    Tallied 5 of 5 boxes, and 1,428 of about 1,455 ballots.
    Estimated 5 boxes at 55-60% turnout, so the poll is 1,428 to 1,487.
    CHECK THE TURNOUT: the estimated boxes tallied so far are above 60%.

    Candidate  Tallied  Likely    Range  Share       Range  Place
    Ahern          680     693  680-717  47.8%  47.2-48.5%  1st to 2nd
    Byrne          650     662  650-685  45.7%  45.1-46.3%  1st to 2nd
    Costello        92      94   92-101   6.5%    6.2-6.9%  3rd

    Placings:
    - 1st to 2nd are uncertain among Ahern, Byrne
    - 3rd is called for Costello

    District   Boxes  Seen  Unseen
    Harbour   2 of 2   670      18
    Kilbrack  3 of 3   758       9

    Tally next:
    - Box 1, Harbour: about 18 unseen ballots, missed by its sheet
    - Box 5, Kilbrack: about 9 unseen ballots, missed by its sheet

    Check these sheets:
    - Box 4: line 5 has 101 ballots, but the box has an electorate of 100.

    """

  expect run_on(boxes, rows, "--turnout 55-60 --seed 7 --resamples 2000")
    == CommandResult { stdout: report }
}

test "with every box's ballots given, electorates and the turnout are ignored" with scenarios {
  boxes = """
    box,district,ballots,electorate
    1,Harbour,300,"1,204"
    2,Harbour,250,unknown
    """

  rows = """
    box,Ahern,Byrne,Costello,spoiled
    1,180,90,25,1
    """

  report = """
    Tallied 1 of 2 boxes, and 296 of 550 ballots.

    Candidate  Tallied  Likely    Range  Share       Range  Place
    Ahern          180     331  233-354  60.3%  42.6-64.5%  1st
    Byrne           90     168  130-206  30.6%  23.8-37.6%  2nd
    Costello        25      51   35-123   9.3%   6.5-22.5%  3rd

    Placings:
    - 1st is called for Ahern
    - 2nd is called for Byrne
    - 3rd is called for Costello

    District   Boxes  Seen  Unseen
    Harbour   1 of 2   296     254

    Tally next:
    - Box 2, Harbour: 250 unseen ballots
    - Box 1, Harbour: 4 unseen ballots, missed by its sheet

    """

  expect run_on(boxes, rows, "--turnout 10-20") == CommandResult { stdout: report }
}

test "estimates, a warning, a duplicate sheet and rounding all meet in one report" with scenarios {
  boxes = """
    box,district,ballots,electorate
    1,Harbour,550,1000
    2,Harbour,,900
    3,Harbour,,800
    4,Kilbrack,,700
    5,The Glens,,300

    """

  rows = "box,Ahern,Byrne,Costello\n1,300,170,75\n2,150,90,40\n2,330,190,80\n4,210,160,60\n"
  report = """
    Tallied 3 of 5 boxes, and 1,575 of about 2,185 ballots.
    Estimated 4 boxes at 50-60% turnout, so the poll is 2,130 to 2,240.
    CHECK THE TURNOUT: the estimated boxes tallied so far are above 60%.
    Set aside 1 duplicate sheet.
    UNOPENED, with no box tallied: The Glens

    Candidate  Tallied  Likely        Range  Share       Range  Place
    Ahern          840   1,160  1,020-1,280  52.9%  48.6-56.9%  1st
    Byrne          520     720      620-850  32.8%  29.7-37.6%  2nd
    Costello       215     310      250-450  14.3%  12.2-20.0%  3rd

    Placings:
    - 1st is called for Ahern
    - 2nd is called for Byrne
    - 3rd is called for Costello

    District    Boxes   Seen  Unseen
    Harbour    2 of 3  1,145     445
    Kilbrack   1 of 1    430       0
    The Glens  0 of 1      0     165  UNOPENED

    Tally next:
    - Box 3, Harbour: about 440 unseen ballots
    - Box 5, The Glens: about 165 unseen ballots, in an unopened district

    """

  expect run_on(boxes, rows, "--round 10 --next 2") == CommandResult { stdout: report }
}

test "a report with estimated boxes is made from the reports of its three polls" (seed: Int)
    with scenarios {
  var rng = random.new(seed)
  count = Estimated.made_up(edit rng)
  rows = count.sheets_file(edit rng)
  options = "--resamples 1000 --seed {rng.below(1000)}"
  result = run_on(count.boxes_file(edit rng), rows, "{options} {count.option()}")
  some(three) = count.polls() else {
    expect result.exit_code == 2 and result.stderr.contains("--turnout")
    return
  }

  plain = three.map(poll => printed(run_on(poll.boxes_file(edit rng), rows, options)))
  count.check(printed(result), three, plain)
}

test "a wrong turnout is refused, even if no box is estimated" with scenarios {
  boxes = "box,district,ballots,electorate\n1,Harbour,300,500\n"
  for wrong in ["65-55", "60", "55-101", "55.5-65", "55-65%", "-5-65"] {
    result = run_on(boxes, one_sheet, "--turnout {wrong}")
    expect result.exit_code == 2 and result.stdout.is_empty()
    expect result.stderr.contains("--turnout")
  }
}

test "the turnout comes from the boxes that have both numbers" with scenarios {
  boxes = """
    box,district,ballots,electorate
    1,Harbour,420,600
    2,Kilbrack,185,400
    Postal,Postal,90,
    3,Harbour,,750
    4,Kilbrack,,425
    """

  rows = """
    box,Ahern,Byrne,Costello,spoiled
    1,260,110,45,2
    2,100,60,22,0
    Postal,40,35,15,0
    """

  report = """
    Tallied 3 of 5 boxes, and 689 of about 1,412 ballots.
    Estimated 2 boxes at 56-66% turnout, so the poll is 1,353 to 1,471.

    Candidate  Tallied  Likely    Range  Share       Range  Place
    Ahern          400     822  662-914  58.3%  48.3-62.3%  1st
    Byrne          205     417  343-543  29.6%  25.1-37.0%  2nd
    Costello        82     171  135-316  12.1%   9.9-21.6%  3rd

    Placings:
    - 1st is called for Ahern
    - 2nd is called for Byrne
    - 3rd is called for Costello

    District   Boxes  Seen  Unseen
    Harbour   1 of 2   417     461
    Kilbrack  1 of 2   182     262
    Postal    1 of 1    90       0

    Tally next:
    - Box 3, Harbour: about 458 unseen ballots
    - Box 4, Kilbrack: about 259 unseen ballots
    - Box 2, Kilbrack: 3 unseen ballots, missed by its sheet
    - Box 1, Harbour: 3 unseen ballots, missed by its sheet

    """

  expect run_on(boxes, rows) == CommandResult { stdout: report }
}

test "a turnout stops at 100%, and spoiled ballots don't make a box tallied" with scenarios {
  boxes = """
    box,district,ballots,electorate
    1,Harbour,194,200
    2,Island,,50
    """

  rows = """
    box,Ahern,Byrne,Costello,spoiled
    1,150,40,6,0
    2,0,0,0,2
    """

  report = """
    Tallied 1 of 2 boxes, and 198 of about 244 ballots.
    Estimated 1 box at 92-100% turnout, so the poll is 242 to 246.
    UNOPENED, with no box tallied: Island

    Candidate  Tallied  Likely    Range  Share       Range  Place
    Ahern          150     174  150-195  71.9%  61.4-80.0%  1st
    Byrne           40      53    40-85  21.9%  16.3-34.9%  2nd to 3rd
    Costello         6      15     6-50   6.2%   2.4-20.5%  2nd to 3rd

    Placings:
    - 1st is called for Ahern
    - 2nd to 3rd are uncertain among Byrne, Costello

    District   Boxes  Seen  Unseen
    Harbour   1 of 1   196       0
    Island    0 of 1     2      46  UNOPENED

    Tally next:
    - Box 2, Island: about 46 unseen ballots, in an unopened district

    Check these sheets:
    - Box 1: line 2 has 196 ballots, but the box is listed with 194.

    """

  expect run_on(boxes, rows) == CommandResult { stdout: report }
}

test "with nothing to estimate from, the run asks for a turnout" with scenarios {
  boxes = "box,district,ballots,electorate\n1,Harbour,300,\n2,Harbour,,500\n"
  expect run_on(boxes, one_sheet) == CommandResult { exit_code: 2, stderr: turnout_request }
}

test "a box with more ballots than electors doesn't set the turnout" with scenarios {
  boxes = """
    box,district,ballots,electorate
    1,A,600,1000
    P,Postal,450,0
    2,A,,1000
    3,A,,9000
    """

  report = """
    Tallied 2 of 4 boxes, and 1,245 of about 7,100 ballots.
    Estimated 2 boxes at 55-65% turnout, so the poll is 6,650 to 7,550.
    UNOPENED, with no box tallied: Postal

    Candidate  Tallied  Likely        Range  Share       Range  Place
    Ahern          730   4,131  3,534-4,637  58.2%  54.2-61.8%  1st
    Valida         515   2,969  2,493-3,410  41.8%  38.2-45.7%  2nd

    Placings:
    - 1st is called for Ahern
    - 2nd is called for Valida

    District   Boxes   Seen  Unseen
    A         2 of 3  1,245   5,405
    Postal    0 of 1      0     450  UNOPENED

    Tally next:
    - Box 3, A: about 5,400 unseen ballots
    - Box P, Postal: 450 unseen ballots, in an unopened district
    - Box 1, A: 5 unseen ballots, missed by its sheet

    """

  expect run_on(boxes, "box,Ahern,Valida\n1,350,245\n2,380,270\n")
    == CommandResult { stdout: report }
}

test "nor do boxes with fewer than a tenth of the estimated boxes' electors" with scenarios {
  boxes = "box,district,ballots,electorate\nP,Postal,190,200\n1,A,,1000\n2,A,,1001\n"
  expect run_on(boxes, "box,Ahern,Byrne\n1,350,250\n")
    == CommandResult { exit_code: 2, stderr: turnout_request }
}

test "the report warns if the sheets alone are above the turnout" with scenarios {
  boxes = "box,district,electorate\n1,A,1000\n2,A,1000\n"
  report = """
    Tallied 2 of 2 boxes, and 1,319 of about 1,319 ballots.
    Estimated 2 boxes at 55-65% turnout, so the poll is 1,319 to 1,319.
    CHECK THE TURNOUT: the estimated boxes tallied so far are above 65%.

    Candidate  Tallied  Likely    Range  Share       Range  Place
    Ahern          660     660  660-660  50.0%  50.0-50.1%  1st
    Byrne          659     659  659-659  50.0%  49.9-50.0%  2nd

    Placings:
    - 1st is called for Ahern
    - 2nd is called for Byrne

    District   Boxes   Seen  Unseen
    A         2 of 2  1,319       0

    """

  expect run_on(boxes, "box,Ahern,Byrne\n1,400,260\n2,260,399\n", "--turnout 55-65")
    == CommandResult { stdout: report }
}
