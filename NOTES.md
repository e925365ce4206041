# Notes

## Rules that must always hold
1. Each box counts once, however many sheets are handed in for it.
2. The tallied totals are exact: they're the sums of the sheets that count, to the vote. Estimates
   never change them.
3. No likely total, and no part of a range, is below the votes already tallied, or above those votes
   plus every ballot that nobody has seen. If a box is estimated, those are the high poll's.
   Allowing for spoiled ballots and rounding both stop at these limits, and neither narrows a range.
4. A district with no tallied boxes is always flagged.
5. No placing is called while that candidate's printed range of votes overlaps another's. Ranges
   that only touch overlap, so a tie is never called.
6. A lead in one candidate's home area isn't passed off as a lead everywhere. However many districts
   have been opened, every range reaches down to the candidate getting nothing in the unopened ones,
   and up to a fifth of those ballots above their exact likely total, as far as rule 3 allows. If a
   box is estimated, this applies to each poll by itself.
7. A guess is never passed off as known. If any box is estimated, the report says so before any
   candidate's figure, and every range takes in that candidate's ranges from all three polls.
8. A ditto mark never loses a box or a sheet, with one limit that the owner has settled. A quote
   that's left open before text, on a row that's short of cells, starts a cell of several lines,
   which a later ditto mark can close. So under `box,volunteer,X,Y,spoiled`, the lines
   `2,"Mo,300,100` and `3,",150,245,5` are one sheet, which gives box 3's votes to box 2.

## Other rules that a user would notice
- Names of boxes, districts and columns match whatever their case or the spaces around them. Fadas
  count, and so do leading zeros and the spaces inside a name.
- `spoilt` is another heading for `spoiled`. The boxes' file may have other columns, which are
  ignored.
- A box with neither ballots nor an electorate stops the run, with its line number. So does an
  electorate that's neither blank nor a count, but only if some box is estimated.
- A mistake in either file is reported before the run asks for `--turnout`.
- A sheet for an unlisted box, a box that's listed twice or a cell that isn't a count stops the run,
  with its line number. Nothing is skipped. A count is a whole number up to 4,294,967,295.
- A quoted cell may have line breaks. But if two of its row's lines each have the commas of a whole
  row, the run stops, since that's what a pair of stray quotes looks like.
- The spaces after a ditto mark may be of any kind, such as tabs. Letters and digits are Unicode's
  categories L and Nd.
- A mistake in a file's quotes is reported before any other in that file, and a ditto mark is one.
  So a typed one is reported before a district of saved ones, even if that's on an earlier line.
- A blank cell on a sheet is no votes. A `total` has to match the votes, with or without the spoiled.
- Of a box's sheets that note equally many ballots, the last in the file counts. Sheets are never
  added or averaged, so two volunteers who each took half of a box have to enter one row.
- A box is tallied only if the sheet that counts for it has at least one vote.
- A sheet with more ballots than its box was listed with counts in full, and is listed for checking.
  An estimated box's sheet is only listed if it has more ballots than the electorate.
- A sheet that's set aside is listed for checking if it has votes that the counted one lacks, and
  they come to more than 2% of the counted one's ballots.
- Spoiled ballots count as seen, and are left out of the shares. A range of shares is worked out
  before the range of votes is lowered for them, so their low ends needn't match.
- Ranges of votes and of shares are rounded outward.
- Ranges of votes decide a call, even if the ranges of shares touch or overlap.
- An unopened district widens the ranges, but doesn't by itself stop a placing being called.
- The likely total is the mean of the resamplings, so likely totals add up to the poll, apart from
  rounding. That includes the floats' rounding, which is a few votes in a poll of 5 million, and
  nearly 0.1% in one of 70 million. With `--round`, they needn't add up.
- Candidates are listed by their likely totals before `--round`, under "Placings" too. So where
  rounding stops at a limit, a candidate can show a lower likely total than the one below them.
- A partly tallied box can be suggested, and a finished one never is. Each suggestion supposes that
  the ones above it get tallied. They aim to narrow all the ranges, and not one particular contest.
  An estimated box is finished once its sheet notes all that it holds in the middle poll.
