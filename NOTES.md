# Notes

## Open questions about the spec
- **Should a few ballots be enough to open a district?** One vote opens it, which ends its flag and
  its part in the widening. List 40 districts with one box of 400 each, and tally 14 at Ahern 240,
  Byrne 100 and Costello 60. Nothing is called. Now add a sheet of 1, 2 and 2 for each of the other
  26. Ahern gets 6,589-8,481 and is called 1st, yet if those boxes go on as they began, is 2nd on
  5,440. The alternative is to count a district's unseen ballots in U until some part of it, say a
  tenth, has been seen. That would change reports with a U of 0, which the owner asked to keep.
- **Should a home area inside one district widen the ranges?** It doesn't. Put those 40 boxes in a
  single district and tally 8, and every placing is called, with Ahern on 9,121-9,730. The
  alternative is to count every untallied box in U, which would widen most reports.
- **Should share ranges that overlap stop a call?** "The printed ranges" is taken to mean the ranges
  of votes. Shares are rounded outward to 0.1%, so two share ranges can touch, or overlap by 0.1%,
  beside a call. A finished tally of 5,004, 5,002 and 4 is called, with 49.9-50.0% for both leaders.
  The alternatives are to print more decimals, or to leave such an exact result uncalled.
- **Should every line break in a cell be refused?** Spreadsheets write them, so they're accepted
  unless they look like ditto marks. Two stray quotes can then still join lines, if the first is in
  the heading row or in a row that's short of cells. Refusing them all would rule that out.

## Rules that must always hold
1. Each box counts once, however many sheets are handed in for it.
2. The tallied totals are exact: they're the sums of the sheets that count, to the vote.
3. No part of a candidate's range is below the votes already tallied, or above those votes plus
   every ballot that nobody has seen.
4. A district with no tallied boxes is always flagged.
5. No placing is called while that candidate's printed range of votes overlaps another's.
6. A lead in one candidate's home area isn't passed off as a lead everywhere. However many districts
   have been opened, every range reaches down to the candidate getting nothing in the unopened ones,
   and up to a fifth of those ballots above their likely total, as far as rule 3 allows. README.md
   has the formulas.

## Other rules that a user would notice
- Names of boxes, districts and columns match whatever their case or the spaces around them. Fadas
  count, and so do leading zeros and the spaces inside a name.
- `spoilt` is another heading for `spoiled`. The boxes' file may have other columns, which are
  ignored.
- A sheet for an unlisted box, a box that's listed twice or a cell that isn't a count stops the run,
  with its line number. Nothing is skipped. A count is a whole number up to 4,294,967,295.
- A quoted cell may have line breaks. But if two of its row's lines each have the commas of a whole
  row, the run stops, since that's what ditto marks (`"`) look like.
- A blank cell on a sheet is no votes. A `total` has to match the votes, with or without the spoiled.
- Of a box's sheets that note equally many ballots, the last in the file counts. Sheets are never
  added or averaged, so two volunteers who each took half of a box have to enter one row.
- A box is tallied only if the sheet that counts for it has at least one vote.
- A sheet with more ballots than its box was listed with counts in full, and is listed for checking.
- A sheet that's set aside is listed for checking if it has votes that the counted one lacks, and
  they come to more than 2% of the counted one's ballots.
- Spoiled ballots count as seen, and are left out of the shares. Every unseen ballot is projected as
  a valid vote.
- Ranges that only touch overlap, so a tie is never called. Ranges are rounded outward.
- An unopened district widens the ranges, but doesn't by itself stop a placing being called.
- The likely total is the mean of the resamplings, so likely totals add up to the poll, apart from
  rounding. That includes the floats' rounding, which is a few votes in a poll of 5 million, and
  nearly 0.1% in one of 70 million.
- A partly tallied box can be suggested, and a finished one never is. Each suggestion supposes that
  the ones above it get tallied. They aim to narrow all the ranges, and not one particular contest.
