// How the ranges allow for spoiled ballots.
import server/scenarios { CommandResult }
import ../main { printed_figures, run_on }
import ./samples { three_boxes }

test "with a spoiled column, a range allows for unseen ballots being spoiled too" with scenarios {
  rows = "box,Ahern,Byrne,spoiled\n1,300,135,65\n2,300,135,65\n3,300,135,65\n"
  report = """
    Tallied 3 of 4 boxes, and 1,500 of 2,000 ballots.

    Candidate  Tallied  Likely        Range  Share       Range  Place
    Ahern          900   1,243  1,180-1,264  68.9%  67.7-70.1%  1st
    Byrne          405     562      523-583  31.1%  29.9-32.3%  2nd

    Placings:
    - 1st is called for Ahern
    - 2nd is called for Byrne

    District   Boxes   Seen  Unseen
    A         3 of 4  1,500     500

    Tally next:
    - Box 4, A: 500 unseen ballots

    """

  expect run_on("{three_boxes}4,A,500\n", rows) == CommandResult { stdout: report }
}

test "without a spoiled column, a range reaches 2% lower, as far as the tally" with scenarios {
  rows = """
    box,volunteer,Ahern,Byrne
    1,"Walsh, Aoife",300,190
    2,"",200,290
    3,"Cian
    and Niamh",250,240
    """

  report = """
    Tallied 3 of 3 boxes, and 1,470 of 1,500 ballots.

    Candidate  Tallied  Likely    Range  Share       Range  Place
    Ahern          750     765  750-771  51.0%  50.6-51.4%  1st
    Byrne          720     735  720-741  49.0%  48.6-49.4%  2nd

    Placings:
    - 1st is called for Ahern
    - 2nd is called for Byrne

    District   Boxes   Seen  Unseen
    A         3 of 3  1,470      30

    Tally next:
    - Box 1, A: 10 unseen ballots, missed by its sheet
    - Box 2, A: 10 unseen ballots, missed by its sheet
    - Box 3, A: 10 unseen ballots, missed by its sheet

    """

  expect run_on(three_boxes, rows) == CommandResult { stdout: report }
}

// Before spoiled ballots are allowed for, the ranges are 1,011-1,024 and 996-1,009.
test "a placing isn't called if the ranges overlap once spoiled ballots are allowed for"
    with scenarios {
  boxes = "box,district,ballots\n1,A,2020\n"
  expect printed_figures(run_on(boxes, "box,Ahern,Byrne\n1,1000,985\n")) == """
    Candidate  Tallied  Likely        Range  Share       Range  Place
    Ahern        1,000   1,018  1,000-1,024  50.4%  50.0-50.7%  1st to 2nd
    Byrne          985   1,002    985-1,009  49.6%  49.3-50.0%  1st to 2nd

    Placings:
    - 1st to 2nd are uncertain among Ahern, Byrne
    """
}
