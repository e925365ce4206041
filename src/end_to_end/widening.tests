// How the ranges are widened while a district is unopened.
import server/scenarios { CommandResult }
import ../main { printed, printed_figures, run_on }
import ./samples { boxes_file, numbered, sheets_file }

test "a lead in a home area of eight districts calls nothing" with scenarios {
  boxes = boxes_file(numbered(40, box => "D{box},400"))
  rows = sheets_file("Ahern,Byrne,Costello", numbered(8, _ => "240,100,60,0"))
  expect printed_figures(run_on(boxes, rows)) == """
    Candidate  Tallied  Likely         Range  Share       Range  Place
    Ahern        1,920   8,919  1,920-11,479  55.7%  12.0-71.8%  1st to 3rd
    Byrne          800   4,211     800-6,771  26.3%   5.0-42.4%  1st to 3rd
    Costello       480   2,870     480-5,430  17.9%   3.0-34.0%  1st to 3rd

    Placings:
    - 1st to 3rd are uncertain among Ahern, Byrne, Costello
    """
}

test "a range's low end keeps the likely votes that are unseen in opened districts" with scenarios {
  boxes = boxes_file(numbered(48, box => "D{(box + 1) / 2},{300 + 7 * box}"))
  var rows = numbered(23, box => "{150 + box},{90 - box},{30 + box % 4},{box % 3}")
  rows.push("3,100,60,20,0")
  sheets = sheets_file("Ahern,Byrne,Costello", rows)
  expect printed_figures(run_on(boxes, sheets)) == """
    Candidate  Tallied  Likely         Range  Share       Range  Place
    Ahern        3,726  12,948  5,426-15,615  57.3%  24.0-69.1%  1st to 3rd
    Byrne        1,794   6,538   2,668-9,205  28.9%  11.8-40.8%  1st to 3rd
    Costello       726   3,122   1,167-5,789  13.8%   5.1-25.7%  1st to 3rd

    Placings:
    - 1st to 3rd are uncertain among Ahern, Byrne, Costello
    """
}

test "a lead that's clear of the widened ranges is called with districts unopened" with scenarios {
  boxes = boxes_file(numbered(30, box => "D{box},400"))
  rows =
    sheets_file("Ahern,Byrne,Costello", numbered(24, box => "{230 + box % 5},{120 - box % 5},50,0"))
  expect printed_figures(run_on(boxes, rows)) == """
    Candidate  Tallied  Likely        Range  Share       Range  Place
    Ahern        5,570   6,885  5,570-7,365  57.4%  46.4-61.4%  1st
    Byrne        2,830   3,550  2,830-4,030  29.6%  23.5-33.6%  2nd
    Costello     1,200   1,565  1,200-2,045  13.0%  10.0-17.1%  3rd

    Placings:
    - 1st is called for Ahern
    - 2nd is called for Byrne
    - 3rd is called for Costello
    """
}

test "a widened range stops at every unseen ballot" with scenarios {
  boxes = boxes_file(numbered(30, box => "D{box},400"))
  rows = sheets_file("Ahern,Byrne", numbered(15, _ => "392,8,0"))
  expect printed_figures(run_on(boxes, rows)) == """
    Candidate  Tallied  Likely         Range  Share       Range  Place
    Ahern        5,880  11,312  5,880-11,880  94.3%  49.0-99.0%  1st
    Byrne          120     688     120-1,888   5.7%   1.0-15.8%  2nd

    Placings:
    - 1st is called for Ahern
    - 2nd is called for Byrne
    """
}

test "an end that already reaches further stays where it is" with scenarios {
  boxes = boxes_file(numbered(5, box => if box < 5 { "Quay,400" } else { "Hill,101" }))
  rows = sheets_file("Ahern,Byrne,Costello", ["1,240,100,60,0", "2,200,130,50,3"])
  expect printed(run_on(boxes, rows)) == """
    Tallied 2 of 5 boxes, and 783 of 1,701 ballots.
    UNOPENED, with no box tallied: Hill

    Candidate  Tallied  Likely      Range  Share       Range  Place
    Ahern          440     938  795-1,022  55.2%  46.9-60.2%  1st
    Byrne          230     506    428-610  29.8%  25.2-36.0%  2nd
    Costello       110     254    209-339  15.0%  12.3-20.0%  3rd

    Placings:
    - 1st is called for Ahern
    - 2nd is called for Byrne
    - 3rd is called for Costello

    District   Boxes  Seen  Unseen
    Quay      2 of 4   783     817
    Hill      0 of 1     0     101  UNOPENED

    Tally next:
    - Box 3, Quay: 400 unseen ballots
    - Box 4, Quay: 400 unseen ballots
    - Box 5, Hill: 101 unseen ballots, in an unopened district
    - Box 2, Quay: 17 unseen ballots, missed by its sheet

    """
}

test "nothing is widened once every district is opened" with scenarios {
  boxes = boxes_file(numbered(12, box => "{["Quay", "Hill", "Glen"][box % 3]},400"))
  rows =
    sheets_file("Ahern,Byrne,Costello", numbered(6, box => "{200 + 5 * box},{120 - 3 * box},50,2"))
  expect printed(run_on(boxes, rows)) == """
    Tallied 6 of 12 boxes, and 2,274 of 4,800 ballots.

    Candidate  Tallied  Likely        Range  Share       Range  Place
    Ahern        1,305   2,751  2,540-2,852  57.5%  53.1-59.6%  1st
    Byrne          657   1,393  1,281-1,533  29.1%  26.8-32.1%  2nd
    Costello       300     644      582-820  13.5%  12.1-17.2%  3rd

    Placings:
    - 1st is called for Ahern
    - 2nd is called for Byrne
    - 3rd is called for Costello

    District   Boxes  Seen  Unseen
    Hill      2 of 4   754     846
    Glen      2 of 4   758     842
    Quay      2 of 4   762     838

    Tally next:
    - Box 7, Hill: 400 unseen ballots
    - Box 8, Glen: 400 unseen ballots
    - Box 9, Quay: 400 unseen ballots
    - Box 10, Hill: 400 unseen ballots
    - Box 11, Glen: 400 unseen ballots

    """
}

test "before any sheet is in, every range starts at 0 and nothing is called" with scenarios {
  boxes = "box,district,ballots\n1,Harbour,400\n2,Harbour,300\n3,Kilbrack,350\n"
  rows = "box,Ahern,Byrne,Costello,spoiled\n"
  report = """
    Tallied 0 of 3 boxes, and 0 of 1,050 ballots.
    UNOPENED, with no box tallied: Harbour, Kilbrack

    Candidate  Tallied  Likely  Range  Share      Range  Place
    Byrne            0     353  0-992  33.6%  0.0-94.5%  1st to 3rd
    Ahern            0     349  0-984  33.2%  0.0-93.8%  1st to 3rd
    Costello         0     348  0-988  33.1%  0.0-94.1%  1st to 3rd

    Placings:
    - 1st to 3rd are uncertain among Byrne, Ahern, Costello

    District   Boxes  Seen  Unseen
    Harbour   0 of 2     0     700  UNOPENED
    Kilbrack  0 of 1     0     350  UNOPENED

    """

  expect run_on(boxes, rows, "--next 0") == CommandResult { stdout: report }
}
