# Reviews

## 2027-01-07, at 9ec665b: no bug found

**Tried**
- 6,000 generated counts, with up to 400 boxes, 600 candidates and 4,294,967,295 ballots in a box,
  with and without estimates and `--round`. A separate model agreed on the tallied totals, the
  limits, the widening, the flags, the rounding, the places and the calls. Without `--round`, each
  report was the same as that of b0f6aa0, from before the option.
- The edges of each option. No sheets, no ballots, one candidate and a finished count. Quotes, line
  breaks, byte-order marks, fadas typed two ways, control characters and other encodings. Files that
  are swapped, doubled, piped or linked, and a full or closed output.
- Up to 140,000 boxes, or 3,000 candidates. 7,000 boxes take under half a second. Only odd requests
  were slow: 14 s to suggest from 50,000 boxes of one district with `--next 50000`, and 98 s for a
  million resamples of 7,000 estimated districts.

**For the owner to decide,** worst first. Each does what a ticket, README.md or NOTES.md says, but
could mislead a tally room without a warning.

1. **The poll's range can miss the truth though the overall turnout is inside LOW-HIGH.** Take four
   boxes of 1,000 electors, two of them tallied at 750, and `--turnout 55-65`. The report says "at
   55-65% turnout, so the poll is 2,600 to 2,800", which is 65-70%. At 60% overall it's 2,400. In
   150 made-up counts where the tallied half had 68% turnout and the rest 52%, the poll was never in
   its range, and 78% of the candidates' ranges held. Should high sheets lower the other boxes?
2. **A postal box can set everyone's turnout.** If only `P,Postal,190,200` has both numbers, the
   rest are estimated at 90-100%. With `1,A,600,1000`, `P,Postal,450,0` and two more boxes of 1,000
   electors, it's "100-100% turnout, so the poll is 3,050 to 3,050", where 60% would give 2,250.
   Should a box with no electors be left out, and a few known boxes not be enough?
3. **Sheets above HIGH make an estimated count look finished.** Take two boxes of 1,000 electors,
   sheets of 400, 260 and 260, 399, and `--turnout 55-65`. The ranges are 660-660 and 659-659, and
   both places are called, though nobody knows how many ballots were missed. Should the report say
   when the sheets alone are above HIGH?
4. **A mistyped sheet in an estimated box beats its correction, and isn't listed.** In a box of
   1,000 electors, enter `1,280,720` and then `1,280,270`. The 720 counts, and the only sign is "Set
   aside 1 duplicate sheet". With the box's ballots given, it would be listed as overfull. Should a
   sheet far above HIGH be listed?
5. **With `--round`, a likely total can be one that the projection rules out.** In one box of 2,460,
   tally 1,219 and 1,181. The leader is on 1,249, in 1,241-1,258, and is called. `--round 100`
   prints a likely 1,219, which sounds exact, and withdraws the call. See NOTES.md's questions 1 and
   2.

**Already settled by the owner,** and still so:
- Ditto marks can lose a sheet if the first one's row is short of a cell. Under
  `box,volunteer,X,Y,spoiled`, the lines `2,",300,100` and `3,",150,245,5` are read as one sheet,
  which gives box 3's votes to box 2. README.md didn't spell this out, and now does.
- A home area inside one district isn't allowed for: 8 like boxes out of 40 get every place called.
  And five ballots open a district: 14 full boxes and 26 such sheets get 1st called.

## 2027-01-07, at 5db4573: no bug found

This one looked where the review above didn't.

**Tried**
- 40,000 pairs of files with shuffled columns and any `--seed`, most with stray quotes, CRs or odd
  spaces, or cut short. None panicked. On the 20,753 that were accepted, Python's CSV reader agreed
  on the totals, and a build without AVX-512, on one core, printed the same report.
- 4,000 counts with blank rows and cells of several lines. The sheets to check, and every line
  number, were right.
- 7,200 made-up counts, with thin sheets, tiny boxes, one district, 25 candidates and spoiled
  ballots. Apart from gap 1, at least 95% of the ranges held, with two exceptions: 90% with 5 of one
  district's 100 boxes tallied, and 85% to 92% midway where a district's boxes differ widely.
- The suggestions. In 300 counts, tallying the five suggested boxes narrowed the ranges by 68%,
  against 50% for five at random and 51% for the five largest.
- 2 to 65 candidates with equal votes. No column was favored.

**For the owner to decide,** worst first. Each follows README.md or NOTES.md.

1. **Spoiled ballots push the ranges of votes above the truth,** since every unseen ballot is
   projected as valid. Only NOTES.md says so, and README.md's trials have none. Shares and calls
   held up. Should the unseen ballots be spoiled at the sheets' rate, or the report give a warning?
   - With no `spoiled` column, which is optional, they all pass for missed votes. Take three boxes
     of 500, each with 10 spoiled, and full sheets of 300, 190 and 200, 290 and 250, 240. The leader
     ends on 750, but gets 759-771, and volunteers are sent back to all three boxes. With 1% spoiled
     and every box at least 90% tallied, 46% of the ranges held, and 2% of the poll-toppers'.
   - With the column, it takes many. In one district of four boxes of 500, tally three at 300, 135
     and 65 spoiled. A fourth like them gives 1,200, but the range is 1,222-1,264. With 13% spoiled,
     15% to 32% of the ranges held, once 30% of the boxes were tallied.
2. **Ditto marks from a spreadsheet become a district, and can get a placing called.** They're saved
   as `""""`, which is never refused. List six boxes of 500 in districts A, ditto, B, ditto, ditto,
   ditto, and tally the first two at 350, 150. Three of B's boxes are taken to be in an opened
   district named `"`, and both places are called. With the names written out, neither is. Should a
   district with no letter or digit in its name be refused?
3. **Sheets that disagree on the winner can give a call, with nothing to check.** In one box of
   1,000, enter `1,505,490` and then `1,490,505`. The second candidate is called 1st, as the sheets
   are within 2%. And gap 4 above needs no estimate: in a box of 500, `1,230,260` beats its
   correction `1,230,206`, gets the wrong candidate called, and isn't listed. Should a sheet that's
   set aside be listed whenever it would change a call?
4. **A heading that's nearly a known one is a candidate.** `Total Votes` doubles the ballots seen
   and halves the shares. In boxes of 1,000 electors, sheets of `1,300,190,490` and `2,290,200,490`
   under `box,X,Y,Total Votes` give "1st is called for Total Votes", with no sheet to check. That's
   easy to see, but `Spoiled votes` just sits low in the table. Should such headings be refused?
