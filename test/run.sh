#!/bin/sh
# Tests the output and exit codes of the built program, $PROGRAM. It runs in an empty folder.
set -eu

example=$(dirname "$0")/../examples/lab.csv

# Runs a command, saves what it prints in the files out and err, and checks its exit code.
expect_exit() {
  expected_code=$1
  shift
  code=0
  "$@" > out 2> err || code=$?
  if [ "$code" != "$expected_code" ]; then
    echo "$*: expected exit code $expected_code, but got $code: $(cat err)"
    exit 1
  fi
}

expect_text() {
  grep -qF -- "$2" "$1" || { echo "expected '$2' in $1, but got: $(cat "$1")"; exit 1; }
}

expect_exit 1 "$PROGRAM" "$example"
diff "${example%.csv}.out" out

# The same rows, last to first.
{ head -n 1 "$example"; sed '1d' "$example" | sed '1!G;h;$!d'; } > reversed.csv
expect_exit 1 "$PROGRAM" reversed.csv
diff "${example%.csv}.out" out

printf 'id,date,kind,instrument,standard,result\nM1,2026-01-01,measurement,\377,,\n' > latin1.csv
expect_exit 2 "$PROGRAM" latin1.csv
expect_text err 'UTF-8'

expect_exit 3 sh -c '"$PROGRAM" reversed.csv > /dev/full'
expect_text err 'the report is incomplete'

expect_exit 0 "$PROGRAM" --help
expect_text out usage
