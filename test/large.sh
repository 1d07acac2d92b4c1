#!/bin/sh
# Runs the built program on records that would expose deep recursion or quadratic time.
set -eu

header=id,date,kind,instrument,standard,result

# Checks the report's first line for the records in a file.
expect_doubt() {
  code=0
  "$PROGRAM" "$1" > out || code=$?
  if [ "$code" != 1 ] || [ "$(head -n 1 out)" != "In doubt: $2" ]; then
    echo "$1: expected '$2', but got exit code $code and '$(head -n 1 out)'"
    exit 1
  fi
}

# One measurement, 100,000 links away from the failure.
awk -v header=$header 'BEGIN {
  print header
  print "K,2026-03-01,check,g0,national,fail"
  for (i = 1; i < 100000; i++) printf "C%d,2026-01-01,calibration,g%d,g%d,pass\n", i, i, i - 1
  print "M,2026-02-01,measurement,g99999,,"
}' > deep.csv
expect_doubt deep.csv '1 of 1 measurement'
[ "$(grep -c '^    2026' out)" = 100000 ]

# A million records, in which 150,000 doubtful periods overlap. K1 clears the first 400 years.
awk -v header=$header 'BEGIN {
  print header
  print "K1,2400-01-01,check,block,national,pass"
  print "K2,9999-01-01,check,block,national,fail"
  for (i = 0; i < 250000; i++) {
    date = sprintf("%d-%02d-%02d", 2000 + int(i / 250), 1 + int(i % 250 / 25), 1 + i % 25)
    printf "C%d,%s,calibration,gauge,block,pass\n", i, date
    for (m = 0; m < 3; m++) printf "M%d-%d,%s,measurement,gauge,,\n", i, m, date
  }
}' > long.csv
expect_doubt long.csv '450,000 of 750,000 measurements'
