# Notes

## Rules that must always hold
1. Each box counts once, however many sheets are handed in for it.
2. The tallied totals are exact: they're the sums of the sheets that count, to the vote. Estimates
   never change them.
3. No likely total, and no part of a range, is below the votes already tallied, or above those votes
   plus every ballot that nobody has seen. If a box is estimated, those are the high poll's.
   Allowing for spoiled ballots and rounding both stop at these limits, and neither narrows a range.
4. A district with no tallied boxes is always flagged.
5. No placing is called while that candidate's printed range of votes overlaps another's. Ranges
   that only touch overlap, so a tie is never called.
6. A lead in one candidate's home area isn't passed off as a lead everywhere. However many districts
   have been opened, every range reaches down to the candidate getting nothing in the unopened ones,
   and up to a fifth of those ballots above their exact likely total, as far as rule 3 allows. If a
   box is estimated, this applies to each poll by itself.
7. A guess is never passed off as known. If any box is estimated, the report says so before any
   candidate's figure, and every range takes in that candidate's ranges from all three polls.
8. A ditto mark never loses a box or a sheet, with one limit that the owner has settled. A quote
   that's left open before text, on a row that's short of cells, starts a cell of several lines,
   which a later ditto mark can close. So under `box,volunteer,X,Y,spoiled`, the lines
   `2,"Mo,300,100` and `3,",150,245,5` are one sheet, which gives box 3's votes to box 2.

## Other rules that a user would notice

### The files
- Names of boxes, districts and columns match whatever their case or the spaces around them. Fadas
  count, and so do leading zeros and the spaces inside a name.
- `spoilt` is another heading for `spoiled`. The boxes' file may have other columns, which are
  ignored.
- A candidate's heading can't have the word total, spoiled, spoilt, valid, invalid or ballots, in
  any case. A word is a whole run of letters, so Valida is a candidate.
- A count is a whole number up to 4,294,967,295. A blank cell on a sheet is no votes, and a `total`
  has to match the votes, with or without the spoiled.
- A mistake stops the run, with its line number, and only blank rows are skipped. Mistakes include a
  sheet for an unlisted box, a box that's listed twice or has neither ballots nor an electorate, and
  a cell that isn't a count. A bad electorate is only one if some box is estimated.
- A cell's opening quote is refused as a ditto mark if only spaces, of any kind, lie between it and
  the next comma or the line's end. A spreadsheet saves the mark as `""""`, so a district is refused
  too if its name has no letter or digit, which are Unicode's categories L and Nd.
- A quoted cell may have line breaks. But if two of its row's lines each have the commas of a whole
  row, the run stops, since that's what a pair of stray quotes looks like.
- A mistake in a file's quotes, such as a typed ditto mark, is reported before any other in that
  file. A mistake in either file is reported before the run asks for `--turnout`.

### The tally
- Of a box's sheets that note equally many ballots, the last in the file counts. Sheets are never
  added or averaged, so two volunteers who each took half of a box have to enter one row.
- A box is tallied only if the sheet that counts for it has at least one vote.
- A sheet with more ballots than its box was listed with counts in full, and is listed for checking.
  An estimated box's sheet is only listed if it has more ballots than the electorate.
- A sheet that's set aside is listed for checking if it has votes that the counted one lacks, and
  they come to more than 2% of the counted one's ballots.

### Estimates
- Given ballots always stand, even above the electorate.
- Without `--turnout`, the turnout is the total ballots over the total electorate of the boxes that
  have both, rounded half up, with five points either side, and within 0 to 100. A box with more
  ballots than electors is left out. If the rest have no electors, or fewer than a tenth as many as
  the estimated boxes, the run asks for `--turnout`.
- With a turnout of LOW-HIGH, an estimated box holds LOW percent of its electorate in the low poll,
  rounded down, or just what its sheet notes once it's tallied. It holds the percent midway in the
  middle poll, rounded half up, and HIGH percent in the high poll, rounded up. It never holds fewer
  ballots than its sheet notes.
- The report is the middle poll's, but each range of votes or shares runs from its lowest end in the
  three polls to its highest. An estimated box's unseen ballots have `about` before them.
- `CHECK THE TURNOUT` follows the "Estimated" line if the counted sheets of the estimated, tallied
  boxes together note more than HIGH percent of their electorate, spoiled ballots included. That's
  so whether the turnout was given or worked out, and it changes no figure.

### The figures, in the order that they're made
- In a resampling, a box's unseen ballots vote partly like its own sheet, and otherwise like a
  tallied box from its district. An unopened district borrows a box from another, or is unlike
  anywhere yet seen, and gets a local favorite, who may be anyone. A range is the middle 95% of the
  resamplings, widened for the luck of single ballots, and rounded outward.
- The likely total is the mean of the resamplings, so likely totals add up to the poll, apart from
  rounding. That includes the floats' rounding, which is a few votes in a poll of 5 million, and
  nearly 0.1% in one of 70 million.
- Let T be all the unseen ballots, and U those in unopened districts. For rule 6, a range is widened
  down to tallied + (likely − tallied) × (T − U) / T, rounded down, and up to likely + U / 5,
  rounded up. An end that already reaches further stays, and a placing can still be called.
- Spoiled ballots count as seen, and are left out of the shares. Shares are worked out at this
  point, with their ranges rounded outward, so they needn't match the printed votes. Their ranges
  may overlap beside a call.
- With a `spoiled` column, the low end of the votes then becomes tallied + (low − tallied) × V / B,
  rounded down, where the counted sheets have V votes and B ballots. If B is 0, it stays. Without
  the column, it becomes 98% of low, rounded down.
- `--round N` comes last. A range's ends go outward to multiples of N, and the likely total to the
  nearest, with a half going up. Each stops at rule 3's limits, even if that isn't a multiple of N,
  so a finished count stays exact. The rounded likely totals needn't add up to the poll.
- Candidates are listed by their likely totals before `--round`, under "Placings" too. So where
  rounding stops at a limit, a candidate can show a lower likely total than the one below them.

### The rest of the report
- A partly tallied box can be suggested, and an estimated one is finished once its sheet notes all
  that it holds in the middle poll. Each suggestion supposes that the ones above it get tallied.
  They aim to narrow all the ranges, and not one particular contest.
- A pipe that's closed early, as by `head`, ends the run with 141.
