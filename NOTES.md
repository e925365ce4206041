# Notes

## Open questions about the spec
- **How big is an unopened box?** The spec doesn't say where that comes from. The user lists every
  box with its number of ballots, and the ranges take those numbers as right.
- **Which duplicate sheet is believed?** The one that notes the most ballots, and of equals the last
  in the file. Sheets are never added or averaged, so two volunteers who each took half of one box
  have to enter one row between them.
- **How sure is a range?** The spec gives no level. Ranges aim at 95%, so a called placing is likely
  and not certain.

## Rules that must always hold
1. Each box counts once, however many sheets are handed in for it.
2. The tallied totals are exact: they're the sums of the sheets that count, to the vote.
3. A candidate is never projected below the votes already tallied, nor above those votes plus every
   ballot that nobody has seen.
4. A district with no tallied boxes is always flagged.
5. No placing is called while that candidate's range overlaps another's.
6. A lead in one candidate's home area isn't passed off as a lead everywhere: the ranges allow for
   the districts that are still unopened.

## Other rules that a user would notice
- Names of boxes, districts and columns match whatever their case or the spaces around them. Fadas
  count, and so do leading zeros.
- A sheet for an unlisted box, a box that's listed twice or a cell that isn't a count stops the run,
  with its line number. Nothing is skipped. A count is a whole number up to 4,294,967,295.
- A blank cell on a sheet is no votes. A `total` has to match the votes, with or without the spoiled.
- A box is tallied only if the sheet that counts for it has at least one vote.
- A sheet with more ballots than its box was listed with counts in full, and is listed for checking.
- A sheet that's set aside is listed for checking if it has votes that the counted one lacks, and
  they come to more than 2% of the counted one's ballots.
- Spoiled ballots count as seen, and are left out of the shares. Every unseen ballot is projected as
  a valid vote.
- Ranges that only touch overlap, so a tie is never called. Ranges are rounded outward, and overlap
  is judged in votes and not in the printed shares.
- An unopened district widens the ranges, but doesn't by itself stop a placing being called.
- The likely total is the mean of the resamplings, so likely totals add up to the poll, apart from
  rounding.
- A partly tallied box can be suggested, and a finished one never is. Each suggestion supposes that
  the ones above it get tallied. They aim to narrow all the ranges, and not one particular contest.
