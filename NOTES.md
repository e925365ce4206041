# Notes

## Open questions about the spec
- **How big is an unopened box?** The spec doesn't say where that comes from. The user lists every
  box with its number of ballots, and the ranges take those numbers as right.
- **Which duplicate sheet is believed?** The one that notes the most ballots, and of equals the last
  in the file. Sheets are never added or averaged, so two volunteers who each took half of one box
  have to enter one row between them.
- **How sure is a range?** The spec gives no level. Ranges aim at 95%, so a called placing is likely
  and not certain.

## Rules that must always hold
1. Each box counts once, however many sheets are handed in for it.
2. The tallied totals are exact: they're the sums of the sheets that count, to the vote.
3. A candidate is never projected below the votes already tallied, nor above those votes plus every
   ballot that nobody has seen.
4. A district with no tallied boxes is always flagged.
5. No placing is called while that candidate's range overlaps another's.
6. A lead in one candidate's home area isn't passed off as a lead everywhere: the ranges allow for
   the districts that are still unopened.
