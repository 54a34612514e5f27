#!/bin/sh
# Lists 200,000 rows with 1,000 series of five rules each. Listing each rule ten times has to give
# the same list, in about the same time.
set -eu

cp "$(dirname "$0")/june_company.json" company.json

# Prints a schedule with this many rows for each series.
schedule() {
  awk -v rows="$1" 'BEGIN {
    print "series,rule"
    for (i = 0; i < 1000 * rows; i++)
      printf "S%d,close of fiscal quarter after payment plus %d\n", i / rows, 7 + i % 5
  }'
}

schedule 5 > once.csv
schedule 50 > repeated.csv

# The triggers fall on 8,000 days.
awk 'BEGIN {
  print "id,series,trigger"
  for (i = 0; i < 200000; i++) {
    day = int(i / 25)
    printf "R%d,S%d,%d-%02d-%02d\n", i, i % 1000, 2002 + day / 336, 1 + day / 28 % 12, 1 + day % 28
  }
}' > inventory.csv

awk 'BEGIN {
  print "matter,id,series"
  for (i = 0; i < 20000; i++) printf "Suit,R%d,\n", i * 10
}' > holds.csv

start=$(date +%s)
"$PROGRAM" -c company.json disposal inventory.csv \
  --schedule once.csv --on 2027-01-07 --holds holds.csv > first.csv
seconds=$(($(date +%s) - start))
test "$(wc -l < first.csv)" -eq 200001

# Placing every repeat would take ten times as long. The margin is for a busy machine.
timeout $((3 * seconds + 10)) "$PROGRAM" -c company.json disposal inventory.csv \
  --schedule repeated.csv --on 2027-01-07 --holds holds.csv > second.csv
cmp first.csv second.csv
