#!/bin/sh
# Tests the output and exit codes of the built program, $PROGRAM. It runs in an empty folder.
set -eu

# Runs a command, saves what it prints in the files out and err, and checks its exit code.
expect_exit() {
  expected_code=$1
  shift
  code=0
  "$@" > out 2> err || code=$?
  if [ "$code" != "$expected_code" ]; then
    echo "$*: expected exit code $expected_code, but got $code: $(cat err)"
    exit 1
  fi
}

expect_text() {
  grep -qF -- "$2" "$1" || { echo "expected '$2' in $1, but got: $(cat "$1")"; exit 1; }
}

printf 'box,district,ballots\n1,Quay,100\n2,Hill,300\n' > boxes.csv
printf 'box,Ahern,Byrne\n1,60,30\n1,62,33\n' > sheets.csv
expect_exit 0 "$PROGRAM" boxes.csv sheets.csv
expect_text out 'Ahern           62 '
expect_text out 'UNOPENED, with no box tallied: Hill'

expect_exit 2 "$PROGRAM" boxes.csv missing
expect_text err 'no such file or folder'

# A report that couldn't be written mustn't pass for a whole one. Not every system has /dev/full.
if [ -c /dev/full ]; then
  expect_exit 3 sh -c '"$PROGRAM" boxes.csv sheets.csv > /dev/full'
  expect_text err 'the report is incomplete'
fi

expect_exit 0 "$PROGRAM" --help
expect_text out usage
expect_text out '--round N'
