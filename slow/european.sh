#!/bin/bash
# Times a built program on a European count, and checks that its reports haven't changed:
#
#     stet build -o tmp/tally && slow/european.sh tmp/tally
set -eu

program=$(realpath "$1")
generator=$(realpath "$(dirname "$0")/european.awk")
folder=$(mktemp -d)
trap 'rm -r "$folder"' EXIT
cd "$folder"
awk -f "$generator"

TIMEFORMAT='100 runs as sheets come in: %R s'
time for run in {1..100}; do "$program" boxes.csv "sheets$run.csv"; done > reports

TIMEFORMAT='1,000,000 resamples: %R s'
time "$program" boxes.csv sheets100.csv --resamples 1000000 >> reports

# This is the sum of what the program printed before it was tuned, with each low end then lowered
# for spoiled ballots.
test "$(cksum < reports)" = '3750362674 1546512' || { echo 'the reports have changed'; exit 1; }
