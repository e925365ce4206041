# Ballot box tally projection

`tally` projects first-preference totals from volunteers' partial tallies at an Irish count. It
keeps one sheet for each box, resamples the boxes 10,000 times, and prints likely shares, the
placings that are still uncertain and the boxes most worth tallying next.

    stet build -o tmp/tally
    tmp/tally example/boxes.csv example/sheets.csv

```text
Tallied 20 of 33 boxes, and 8,505 of 14,678 ballots.
Set aside 3 duplicate sheets.
UNOPENED, with no box tallied: The Glens

Candidate      Tallied  Likely        Range  Share       Range  Place
Ahern            3,908   6,195  5,676-6,710  42.4%  38.9-46.0%  1st
Byrne            1,815   3,387  3,057-3,874  23.2%  20.9-26.6%  2nd to 3rd
Costello         1,492   2,706  2,413-3,213  18.5%  16.5-22.0%  2nd to 3rd
Ní Dhomhnaill      896   1,694  1,494-2,214  11.6%  10.2-15.2%  4th
Egan               326     628    506-1,189   4.3%    3.4-8.2%  5th

Placings:
- 1st is called for Ahern
- 2nd to 3rd are uncertain among Byrne, Costello
- 4th is called for Ní Dhomhnaill
- 5th is called for Egan

District      Boxes   Seen  Unseen
Ballyquin    8 of 8  3,245     248
Harbour      5 of 7  2,312   1,006
Kilbrack     2 of 7    603   2,309
Market Town  5 of 8  2,345   1,363
The Glens    0 of 3      0   1,247  UNOPENED

Tally next:
- Box 32, The Glens: 495 unseen ballots, in an unopened district
- Box 20, Kilbrack: 565 unseen ballots
- Box 22, Kilbrack: 545 unseen ballots
- Box 31, The Glens: 402 unseen ballots, in an unopened district
- Box 19, Kilbrack: 544 unseen ballots
```

`--next N` sets how many boxes are suggested, `--resamples N` takes 1,000 to 1,000,000, and
`--seed N` picks other resamplings. The same files and options give the same report. The exit code
is 1 for a mistake in a file, 2 for a wrong option or a file that can't be read, and 3 if the report
couldn't be written. A pipe that's closed early, as by `head`, gives 141.

## The two files
Both are UTF-8 CSV with a heading row, and their columns can come in any order.

- **The boxes** have the columns `box` and `district`, and `ballots` or `electorate` or both. List
  every box, opened or not. Take `ballots` from the ballot paper account. It's taken as exact, so if
  you don't know it, don't guess: leave it blank, and give the `electorate`.
- **The sheets** have a row for each sheet, with a `box` column and a column for each candidate.
  `volunteer`, `spoiled` and `total` are optional, and any other heading is taken for a candidate.
  Add a row as each sheet comes in. If a box has several, the fullest one counts, so mend a
  number that's too high in its own row, and not by adding another.

**A candidate's heading can't have the word** total, spoiled, spoilt, valid, invalid or ballots, in
any case. So `Total Votes` is refused, and has to be just `total`. A word is a whole run of letters,
so Valida is a candidate, but so are `Totals`, `Sum` and `Rejected`.

**Write out what a ditto mark stands for.** In either file, a cell's opening quote is refused if
only spaces lie between it and the next comma or the line's end. So a quoted cell can't begin with a
comma or a line break. A spreadsheet saves a ditto mark as `""""`, so a district is refused too if
its name has no letter or digit, in any alphabet. A word such as `ditto` or `do.` is still taken for
a name.

## Working from electorates
List each box's electorate before the count, and fill in its ballots as they become known. A box
without ballots is *estimated*. Here box 8's account has come in, and box 9's hasn't:

```text
box,district,ballots,electorate
8,Ballyquin,417,665
9,Harbour,,861
```

`--turnout LOW-HIGH` gives the overall turnout of the estimated boxes, in whole percents.

    tmp/tally example/electorates.csv example/sheets.csv --turnout 55-65

```text
Tallied 20 of 33 boxes, and 8,505 of about 14,618 ballots.
Estimated 25 boxes at 55-65% turnout, so the poll is 13,820 to 15,552.
Set aside 3 duplicate sheets.
UNOPENED, with no box tallied: The Glens

Candidate      Tallied  Likely        Range  Share       Range  Place
Ahern            3,908   6,167  5,423-7,064  42.4%  38.6-46.1%  1st
Byrne            1,815   3,370  2,882-4,115  23.2%  21.0-26.6%  2nd to 3rd
Costello         1,492   2,701  2,265-3,428  18.6%  16.5-22.2%  2nd to 4th
…
```

Once some boxes have both numbers, you can leave the option out. The turnout is then their total
ballots over their total electorate, rounded half up, with five points either side, and within 0 to
100. Any box with more ballots than electors, such as a postal one, is left out of that. If the rest
have no electors, or fewer than a tenth as many as the estimated boxes, the run exits with 2 and
asks for `--turnout`. A postal box that isn't above its electorate still counts, so leave its
electorate blank.

Given ballots always stand, even above the electorate. When they're all filled in, the electorates
and the turnout are ignored.

There are three possible polls. In each, an estimated box holds this much of its electorate, but
never fewer ballots than its sheet notes, spoiled ones included:

- low: LOW percent, rounded down, or once it's tallied, just what its sheet notes
- middle: the percent midway between LOW and HIGH, rounded half up
- high: HIGH percent, rounded up

The report is the middle poll's, but each range of votes or shares runs from its lowest end in the
three polls to its highest. Places and calls follow those ranges of votes. An estimated box's unseen
ballots have `about` before them, and its sheet is only listed as having too many ballots if it
notes more than the electorate.

**The ranges don't allow for a turnout outside LOW-HIGH.** So if the boxes whose ballots are known
may not be typical, give `--turnout` yourself. Nor is there a poll in which turnout is high in one
candidate's area and low in another's.

Take the estimated boxes that are tallied. If their counted sheets together note more than HIGH
percent of their electorate, spoiled ballots included, this comes straight after the "Estimated"
line, whether the turnout was given or worked out:

```text
CHECK THE TURNOUT: the estimated boxes tallied so far are above 65%.
```

No figure changes, so ranges may be too narrow and calls too early until you give a higher
`--turnout`. The turnout can be too low with no warning, since sheets that miss ballots, or boxes
that are below HIGH, can hide those that are above it.

## Rounding for reading out
`--round N` rounds the projected votes to multiples of N, which is 1 to 10,000, and 1 by default.
The likely total goes to the nearest multiple, with a half going up, and the range is rounded
outward.

    tmp/tally example/boxes.csv example/sheets.csv --round 100

```text
Candidate      Tallied  Likely        Range  Share       Range  Place
Ahern            3,908   6,200  5,600-6,800  42.4%  38.9-46.0%  1st
Byrne            1,815   3,400  3,000-3,900  23.2%  20.9-26.6%  2nd to 3rd
Costello         1,492   2,700  2,400-3,300  18.5%  16.5-22.0%  2nd to 3rd
…
```

- **A figure stops at the tallied votes, or at those plus every unseen ballot,** even if that isn't
  a multiple of N. With 1,219 tallied, a range of 1,225-1,290 becomes 1,219-1,300. So a finished
  count's figures stay exact. If a box is estimated, the unseen ballots are the high poll's.
- **Places and calls follow the rounded ranges.** If two ranges touch or overlap once they're
  rounded, neither placing is called, so a large N can leave fewer calls.

The tallied votes, the shares, the order of the candidates and the rest of the report are as they'd
be without the option. The rounded likely totals needn't add up to the poll.

## How the ranges are made
In each resampling, a box's unseen ballots vote partly like its own sheet, and otherwise like a
tallied box that's drawn from its district. An unopened district borrows a box from another one, or
is unlike anywhere yet seen, which is likelier when few districts are open. It also gets a local
favorite, who may be anyone. The totals are then SIMD weighted sums over the boxes, 128 resamplings
at a time. A range is the middle 95% of them, widened for the luck of single ballots.

Boxes tend to arrive an area at a time, and the files don't say which districts are neighbors, so
the opened ones may all be one candidate's home area. Let T be all the unseen ballots, and U those
in unopened districts. While U is above 0, every candidate's range is widened to reach:

- down at least to tallied + (likely − tallied) × (T − U) / T, rounded down, as if they got nothing
  in the unopened districts
- up at least to likely + U / 5, rounded up, but never above tallied + T

Here likely is the whole number that's printed without `--round`, which doesn't change. An end that
already reaches further stays where it is. Share ranges, places and calls follow the widened ranges.
If a box is estimated, all this is done for each of the three polls. Spoiled ballots are allowed for
next, and `--round` comes last.

Ranges aim at 95% before this widening, and the rule has its limits. A bigger surprise can still
fall outside a range, so a called placing is likely and not certain. And listing many tiny districts
keeps the ranges wide for longer, since each is unopened until one of its own boxes is tallied.
The other way round, a single vote opens a district, however large it is. So the rule doesn't help
with a home area that's inside one district, or once the rest have a few ballots tallied each.

## Spoiled ballots
The resamplings take every unseen ballot for a vote, so the low end of each range of votes is then
lowered:

- With a `spoiled` column, it becomes tallied + (low − tallied) × V / B, rounded down. V is all the
  votes on the counted sheets, and B is all their ballots, spoiled included. If B is 0, it stays.
- Without one, it becomes 98% of low, rounded down, but never below tallied.

Places and calls follow the lowered ranges. High ends, likely totals, shares and their ranges don't
change.

**Likely totals still take every unseen ballot as a vote,** so they run a little high. **The 2% is a
guess,** and if more are spoiled, a range can still be above the truth. So have the column if you
can, and fill it in: one that's left blank says that no ballot is spoiled, and lowers nothing. The
same rate is used for every box. Without the column, spoiled ballots pass for unseen ones, so a box
that's fully tallied can still be suggested.

## Speed
These were measured on four cores with AVX-512. With only AVX2, the larger runs take up to twice as
long. `slow/european.sh tmp/tally` times the European count, and checks its reports.

| Count | Resamples | Time | Memory |
|-|-|-|-|
| The example | 10,000 | 2 ms | 3 MB |
| European: 2,500 boxes, half tallied, and 27 candidates | 10,000 | 19 ms | 7.5 MB |
| The same | 1,000,000 | 1.2 s | 8.3 MB |
| 7,000 boxes and 30 candidates | 10,000 | 52 ms | 15 MB |

A core works through 2,048 resamplings together, so on four cores, asking for fewer than the default
saves little time. Each core needs about half a kilobyte for each tallied box and each district.
With estimated boxes, there are three polls to project, which takes up to three times as long.

## What's proved
These hold for every run that gives a report, with three limits:
- They don't say that a projection is near the true result. That's only tested, on made-up counts.
- They're about the figures and lists that the report is made from. Working out the shares, and
  putting each name and number on the page, are only tested.
- They don't say that a run never crashes or hangs.

**Reading the files.** src/format.stet says what a file's text means. A row with a quote means what
the csv library says, and spaces and case are left to the unicode library.
- Each row of the boxes is one box, with that name, district, ballots and electorate. It's estimated
  exactly if it has no ballots, and if any is, every electorate is blank or a count. No box is
  listed twice, and no district is split in two by its case or the spaces around its name. Every
  district's name has a letter or a digit, though telling those from other marks is only tested.
- Each row of the sheets is one sheet, for the box that it names. Each candidate's votes, and the
  spoiled ballots, are the number in their own column. Only a blank row is skipped.

Quotes can join several lines into one row. If a quote is left open before some text, as in `"Mo`,
and a later line's quote or ditto mark closes it, that's usually refused. But if one of those lines
is short of cells, a box or a sheet can be lost with no warning.

**The tally**
- Each box counts once. What counts for it is one of its own sheets, unaltered. None is fuller, and
  of equally full ones it's the last.
- A candidate's tallied total is exactly the sum of those sheets.
- A box's unseen ballots are those it was listed with, or is estimated to hold in that poll, less
  those on its sheet, spoiled ones included. An overfull box has none, and doesn't reduce another's.
- A district is listed as unopened, and flagged in the districts' table, exactly if it has no
  tallied box.

**The ranges of votes**
- No likely total or range goes below the tallied total, or above that plus the unseen ballots. If a
  box is estimated, those are the high poll's.
- While any district is unopened, every range reaches at least as far as the two formulas in "How
  the ranges are made". That widening moves an end no further than they need.
- Before any widening, a range's ends are found by a search that gives the same answer as sorting
  its numbers and leaving out 1 in 40 at each end. Feeding it the resamplings, and turning its
  answer into the printed range, are only tested.

**Spoiled ballots**
- Each low end is lowered by exactly the rule above, and whether there's a column for them is read
  from the sheets' headings. No other figure changes.
- That never narrows a range, or takes it below the tallied total.

**The estimates**
- The turnout is the one that was given, or else the one from the boxes with both numbers, as above.
  None with more ballots than electors is counted, and there's no report if the rest are too few.
- The three polls have the same sheets, and so the same tallied totals. In each, given ballots
  stand, and an estimated box holds what's said above.
- All three are projected, with the same seed and resamples, and each candidate's ranges of votes
  and of shares take in their ranges from all three. With no estimated box, the figures are just
  those of the one poll, before spoiled ballots are allowed for.
- If any box is estimated, the report opens with the two lines that say so. The warning about the
  turnout comes next, exactly if the sheets are above HIGH. The wording of those lines, and the
  numbers in them, are only tested.

**The rounding**
- Each range of votes takes in the one that's printed without `--round`. Its ends are the next
  multiples outward, but stop at the tallied total, or at that plus the unseen ballots.
- A likely total is the nearest multiple, with a half going up, and stops at the same two limits.
- The tallied totals and the shares aren't changed, nor are the exact likely totals that set the
  order. With N at 1, no figure is.
- The lines under "Placings" are made from the same rounded ranges that the table is given.

**The calls and the suggestions**
- A candidate's placing is called exactly when their range of votes overlaps nobody else's. Ranges
  of shares may overlap beside a call.
- Each candidate is in one line under "Placings". It says "is called for" exactly if their placing
  is called.
- If everyone finishes inside their range, everyone finishes in the places given for them.
- No finished box is suggested, and none twice. There are as many as were asked for, if that many
  are unfinished. An estimated box is judged by the middle poll.

## What's only tested
- That a fair pair of files is accepted, and which mistake is reported in a bad one, with its line.
  That includes a `total` that doesn't add up, and a heading that can't be a candidate. A plain
  reader is the judge on damaged files.
- That ditto marks are refused at the first one's line, and that other stray quotes can't join two
  whole rows below the heading into one.
- That a short ASCII name matches the same names as it would by the unicode library.
- That main passes each step's result to the next, and the rest of the printing: the candidates'
  table, the shares, the counts, and how names, places and sections are laid out. src/audit.tests
  reads back the reports of generated counts, and checks them without any of the program's code.
- How `--turnout` is read. That a report with estimates is otherwise the middle poll's, and that its
  ranges reach no further than the three polls' do. Generated counts are run with each poll's
  ballots typed in, and the four reports are compared.
- How `--round` is read, that the table prints the rounded figures for that N, and that the rest of
  the report stays the same. Generated counts are run with and without it, and the reports compared.
- The resampling and the SIMD sums, which are compared with a plain version, bit for bit.
- That each resampling reaches the search once, that their bits are in the same order as their
  votes, and that a search which misses is run again until it answers. The ends and the mean are
  compared with those of a plain sort. The mean is added up in another order, so its 16th digit or
  so may differ.
- That the number of cores makes no difference.
- That the ranges are about the right width. Over made-up counts in five kinds of constituency, one
  with home areas of many districts, at least 93% of them hold the true total, and at least 99% of
  calls are right. That holds for boxes opened at random or in geographic order. The eventual
  poll-topper's range is missed more often than most, up to about 1 time in 10 where home votes are
  strong. Every sheet in those counts notes at least four fifths of its box. In a trial where most
  districts had only five ballots tallied, and home areas were wide, 75% of the ranges held. Nothing
  has been compared with a real count. With only electorates, a random 90% of the boxes tallied and
  a turnout inside LOW-HIGH, at least 93% of the ranges hold too. Fewer may hold if the boxes with
  the highest turnout are tallied first. Those counts have no spoiled ballots. With 1% spoiled,
  noted or not, or 13% spoiled and noted, at least 93% of the ranges hold with a random 30%, 70% or
  all of the boxes tallied.
- Which of the unfinished boxes are best to tally next, and which sheets to check.
