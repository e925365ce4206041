#!/bin/sh
# Runs the built program on a count the size of a national one: 7,000 boxes in 700 districts, with
# 30 candidates and two sheets for each tallied box. The last 200 districts are unopened.
set -eu

awk 'BEGIN {
  print "box,district,ballots" > "boxes.csv"
  printf "box" > "sheets.csv"
  for (c = 1; c <= 30; c++) printf ",c%d", c > "sheets.csv"
  print "" > "sheets.csv"

  for (box = 0; box < 7000; box++) {
    print box ",d" int(box / 10) ",700" > "boxes.csv"
    if (box >= 5000 || box % 10 > 6) continue
    for (short = 0; short <= 1; short++) {
      printf "%d", box > "sheets.csv"
      for (c = 1; c <= 30; c++) {
        votes = c + (box * c) % 7
        printf ",%d", votes - short > "sheets.csv"
        if (!short) total[c] += votes
      }
      print "" > "sheets.csv"
    }
  }

  for (c = 1; c <= 30; c++) print "c" c, total[c] > "totals"
}'

"$PROGRAM" boxes.csv sheets.csv > report
tr -d , < report | grep '^c[0-9]' > candidates

# The tallied totals are exact, and each range starts above them and holds the likely total.
awk '{ print $1, $2 }' candidates | sort > printed
sort totals | diff - printed
awk '{ split($4, range, "-"); if (!($2 <= range[1] && range[1] <= $3 && $3 <= range[2])) exit 1 }' \
  candidates

test "$(grep -c ' UNOPENED$' report)" = 200
grep -q '^Set aside 3,500 duplicate sheets' report

# The threads may finish in any order, and there may be any number of them.
"$PROGRAM" boxes.csv sheets.csv | cmp - report
STET_CORES=1 "$PROGRAM" boxes.csv sheets.csv | cmp - report

# With only the electorates, a turnout that centers on 70% gives the same middle poll.
sed '1s/ballots/electorate/; s/,700$/,1000/' boxes.csv > electorates.csv
"$PROGRAM" electorates.csv sheets.csv --turnout 65-75 > estimated
sed -n 2p estimated | grep -q '^Estimated 7,000 boxes at 65-75% turnout, .* to 5,250,000\.$'

# So the tallied and likely totals are the same, and each range is wider at both ends.
tr -d , < estimated | grep '^c[0-9]' | paste - candidates | awk -F '\t' '{
  split($1, wide, "[ -]+"); split($2, known, "[ -]+")
  if (wide[1] != known[1] || wide[2] != known[2] || wide[3] != known[3]) exit 1
  if (!(wide[2] <= wide[4] && wide[4] < known[4] && known[5] < wide[5])) exit 1
} END { if (NR != 30) exit 1 }'

# Rounding keeps the order and the tallied totals, and each range takes in the exact one.
"$PROGRAM" electorates.csv sheets.csv --turnout 65-75 --round 1000 > rounded
tr -d , < estimated | grep '^c[0-9]' > exact
tr -d , < rounded | grep '^c[0-9]' | paste - exact | awk -F '\t' '{
  split($1, round, "[ -]+"); split($2, exact, "[ -]+")
  if (round[1] != exact[1] || round[2] != exact[2]) exit 1
  if (round[3] % 1000 || round[4] % 1000 || round[5] % 1000) exit 1
  if (!(round[2] <= round[4] && round[4] <= exact[4] && exact[5] <= round[5])) exit 1
} END { if (NR != 30) exit 1 }'
