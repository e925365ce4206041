#!/bin/sh
# Runs the built program on a count the size of a national one: 7,000 boxes in 700 districts, with
# 30 candidates and two sheets for each tallied box. The last 200 districts are unopened.
set -eu

awk 'BEGIN {
  print "box,district,ballots" > "boxes.csv"
  printf "box" > "sheets.csv"
  for (c = 1; c <= 30; c++) printf ",c%d", c > "sheets.csv"
  print "" > "sheets.csv"

  for (box = 0; box < 7000; box++) {
    print box ",d" int(box / 10) ",700" > "boxes.csv"
    if (box >= 5000 || box % 10 > 6) continue
    for (short = 0; short <= 1; short++) {
      printf "%d", box > "sheets.csv"
      for (c = 1; c <= 30; c++) {
        votes = c + (box * c) % 7
        printf ",%d", votes - short > "sheets.csv"
        if (!short) total[c] += votes
      }
      print "" > "sheets.csv"
    }
  }

  for (c = 1; c <= 30; c++) print "c" c, total[c] > "totals"
}'

"$PROGRAM" boxes.csv sheets.csv > report
tr -d , < report | grep '^c[0-9]' > candidates

# The tallied totals are exact, and each range starts above them and holds the likely total.
awk '{ print $1, $2 }' candidates | sort > printed
sort totals | diff - printed
awk '{ split($4, range, "-"); if (!($2 <= range[1] && range[1] <= $3 && $3 <= range[2])) exit 1 }' \
  candidates

test "$(grep -c ' UNOPENED$' report)" = 200
grep -q '^Set aside 3,500 duplicate sheets' report

# The threads may finish in any order, and there may be any number of them.
"$PROGRAM" boxes.csv sheets.csv | cmp - report
STET_CORES=1 "$PROGRAM" boxes.csv sheets.csv | cmp - report
