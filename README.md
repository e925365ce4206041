# Ballot box tally projection

At an Irish count, volunteers watch the ballots being unfolded and note each first preference. The
`tally` command projects each candidate's final total from their sheets, while some boxes are still
unopened. It prints likely totals and shares with their ranges, says which placings can be called,
and suggests the boxes that are most worth tallying next.

## Running it
Build the command, and give it a list of the boxes and a file of the sheets that have come in:

    stet build -o tmp/tally
    tmp/tally example/boxes.csv example/sheets.csv

```text
Tallied 20 of 33 boxes, and 8,505 of 14,678 ballots.
Set aside 3 duplicate sheets.
UNOPENED, with no box tallied: The Glens

Candidate      Tallied  Likely        Range  Share       Range  Place
Ahern            3,908   6,195  5,676-6,710  42.4%  38.9-46.0%  1st
Byrne            1,815   3,387  3,057-3,874  23.2%  20.9-26.6%  2nd to 3rd
Costello         1,492   2,706  2,413-3,213  18.5%  16.5-22.0%  2nd to 3rd
Ní Dhomhnaill      896   1,694  1,494-2,214  11.6%  10.2-15.2%  4th
Egan               326     628    506-1,189   4.3%    3.4-8.2%  5th

Placings:
- 1st is called for Ahern
- 2nd to 3rd are uncertain among Byrne, Costello
- 4th is called for Ní Dhomhnaill
- 5th is called for Egan

District      Boxes   Seen  Unseen
Ballyquin    8 of 8  3,245     248
Harbour      5 of 7  2,312   1,006
Kilbrack     2 of 7    603   2,309
Market Town  5 of 8  2,345   1,363
The Glens    0 of 3      0   1,247  UNOPENED

Tally next:
- Box 32, The Glens: 495 unseen ballots, in an unopened district
- Box 20, Kilbrack: 565 unseen ballots
- Box 22, Kilbrack: 545 unseen ballots
- Box 31, The Glens: 402 unseen ballots, in an unopened district
- Box 19, Kilbrack: 544 unseen ballots
```

The ranges come from resampling the tallied boxes 10,000 times, and aim to hold the true total 95%
of the time. They're widened while a district is unopened, and lowered to allow for spoiled ballots.
A placing is called only if that candidate's range of votes overlaps nobody else's. The same files
and options always give the same report, and a count of 2,500 boxes takes about 20 ms on four cores.

Both files are UTF-8 CSV with a heading row, and their columns can come in any order.

- **The boxes** have the columns `box` and `district`, and `ballots` or `electorate` or both. List
  every box, opened or not. The ballots are taken as exact, so if you don't have a box's ballot
  paper account, leave them blank and give its electorate. The box is then *estimated*.
- **The sheets** have a row for each sheet, with a `box` column and a column for each candidate.
  The columns `volunteer`, `spoiled` and `total` are optional. If a box has several sheets, the
  fullest one counts, so mend a number that's too high in its own row, and not by adding another.

| Option | What it does |
|-|-|
| `--turnout 55-65` | It gives the turnout of the estimated boxes, in whole percents. Without it, the turnout is worked out from the boxes that have both numbers, if there are enough of them. |
| `--round 100` | It rounds the projected votes for reading out, to multiples of 1 to 10,000. Ranges are rounded outward, so a large step can leave fewer calls. |
| `--next 10` | It sets how many boxes are suggested, which is 5 by default. |
| `--resamples 50000` | It sets the number of resamplings, from 1,000 to 1,000,000. |
| `--seed 7` | It picks other resamplings. |

To try a count with estimated boxes, run:

    tmp/tally example/electorates.csv example/sheets.csv --turnout 55-65

The exit code is 1 for a mistake in a file, 2 for a wrong option, a missing turnout or a file that
can't be read, and 3 if the report couldn't be written. NOTES.md has the exact rules.

## Limits
- **A called placing is likely, and not certain.** Nothing has been compared with a real count. The
  poll-topper's range is missed most often, up to about 1 time in 10 where home votes are strong.
- **A single vote opens a district,** however large it is. So the ranges can be too narrow if a home
  area is inside one district, or if most districts have only a few ballots tallied. In one such
  trial, 75% of them held. Listing many tiny districts keeps the ranges wide for longer.
- **The ranges don't allow for a turnout outside the one that's used,** or for one that's high in
  one candidate's area and low in another's. Give `--turnout` yourself if the known boxes may not be
  typical, and leave a postal box's electorate blank. If the report says `CHECK THE TURNOUT`, give a
  higher one. The turnout can also be too low with no warning.
- **Likely totals take every unseen ballot for a vote,** so they run a little high. Without a
  `spoiled` column, the ranges guess that 2% are spoiled, and a finished box can still be suggested.
  So have the column if you can, and fill it in, since a blank one says that nothing is spoiled.
- **Any other heading on the sheets is taken for a candidate.** One such as `Total Votes` is
  refused, but `Totals`, `Sum` and `Rejected` aren't.
- **Write out what a ditto mark stands for.** The marks are refused, but `ditto` or `do.` is taken
  for a name. And if a quote is left open before text, as in `"Mo`, on a row that's short of cells,
  a later quote can close it, and a box or a sheet is lost with no warning.

## What's proved
`stet prove` shows that these hold for every run that gives a report. They're about the figures and
lists that the report is made from. They don't say that a projection is near the true result, or
that a run never crashes or hangs.

- **Reading.** Each row that isn't blank is one box or one sheet, with the names and numbers from
  its own columns. No box is listed twice, no district is split in two by its case or the spaces
  around it, and every district's name has passed the check for a letter or a digit. What a quoted
  row means is left to the csv library, and spaces and case to the unicode library.
- **The tally.** Each box counts once, by the last of its fullest sheets, and the tallied totals are
  exactly the sums of those sheets. A box's unseen ballots are those that it holds, less those on
  its sheet, and an overfull box doesn't reduce another's. A district is flagged exactly if it has
  no tallied box.
- **The ranges.** No likely total or range goes below the tallied votes, or above those plus the
  unseen ballots. The widening for unopened districts, the lowering for spoiled ballots and the
  rounding each follow their rule in NOTES.md, and none of them narrows a range. The search for a
  range's ends gives the same answer as a sort.
- **The estimates.** The turnout, and what each box holds in the low, middle and high polls, follow
  their rules in NOTES.md, and change no tallied total. Each range takes in those of all three
  polls. The report opens by saying that boxes are estimated, and warns exactly if their sheets are
  above the turnout.
- **The calls.** A placing is called exactly if its range of votes, as the table is given it,
  overlaps no other. Each candidate is in one line under "Placings". If everyone finishes inside
  their range, then everyone finishes in the places given for them.
- **The suggestions.** No finished box is suggested, and none twice. There are as many as were asked
  for, if that many are unfinished.

## What's only tested
`stet test --scripts` runs the tests. Those in src/main.tests and src/end_to_end/ run the whole
command, and the rest are beside the code that they test.

- Plain, slow readers check that fair files are accepted, and which mistake is reported in a bad
  one. Refusing ditto marks, stray quotes, wrong totals and headings is only tested, and so are the
  check for a letter or a digit and the quick way of matching short ASCII names.
- Reading the options, passing each step's result to the next, working out the shares and laying out
  the report are only tested. An audit that uses none of the program's code reads back the reports
  of generated counts. It also checks that estimates stretch a range no further than the three polls
  do, and that `--round` leaves the rest of the report alone.
- The resampling, its SIMD sums and the making of ranges from them are compared with plain versions.
  The number of cores makes no difference to the report.
- The width of the ranges is tried on made-up counts in five kinds of constituency, where each sheet
  notes at least four fifths of its box. At least 93% of the ranges hold the true total, and at
  least 99% of calls are right, whether boxes are opened at random or an area at a time. With boxes
  opened at random, as many ranges hold if 1% of the ballots are spoiled, or 13% are and the sheets
  note them. They also do with only electorates, once a random 90% of the boxes are tallied, if the
  turnout that's given is right. Fewer may hold if the boxes with the highest turnout come first.
- Which boxes are best to tally next, and which sheets should be checked, are only tested.

`slow/european.sh tmp/tally` times a large count, and checks that its reports haven't changed.
