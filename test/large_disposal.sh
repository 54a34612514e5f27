#!/bin/sh
# Lists 200,000 rows with 1,000 series and 20,000 holds, where thousands of rows share an id.
set -eu

cp "$(dirname "$0")/june_company.json" company.json

# Each series has two rules, and S0 is also permanent.
awk 'BEGIN {
  print "series,rule"
  for (i = 0; i < 1000; i++) printf "S%d,fiscal year end plus %d\n", i, 1 + i % 7
  for (i = 0; i < 1000; i++) printf "s%d,close of the fiscal quarter after payment plus 3\n", i
  print "S0,permanent"
}' > schedule.csv

# The first 100,000 rows are in five boxes. Only the last row of BOX4 is waiting.
awk 'BEGIN {
  print "number,id,series,trigger"
  for (i = 0; i < 200000; i++) {
    trigger = sprintf("%d-%02d-%02d", 2002 + i % 13, 1 + i % 12, 1 + i % 28)
    if (i < 100000) printf "%d,BOX%d,S%d,%s\n", i, i % 5, 2 + i % 998, i == 99999 ? "" : trigger
    else printf "%d,R%d,S%d,%s\n", i, i, i % 1000, trigger
  }
}' > inventory.csv

# Half of the holds repeat two matters on BOX0. The rest are on 9,999 rows and on the series S1.
awk 'BEGIN {
  print "matter,id,series"
  for (i = 0; i < 10000; i++) printf "Audit %d,box0,\n", i % 2
  for (i = 1; i < 10000; i++) printf "Claim %d,r%d,\n", i, 100000 + i
  print "Inquiry,,S1"
}' > holds.csv

# It takes seconds. Comparing each row with the others in its box would take far longer than this.
timeout 120 "$PROGRAM" -c company.json disposal inventory.csv \
  --schedule schedule.csv --on 2027-01-07 --holds holds.csv > list.csv

test "$(wc -l < list.csv)" -eq 200001
awk -F, 'NR > 1 {
  i = NR - 2
  status = "due"
  if (i < 100000) {
    if (i % 5 == 0) status = "held"
    if (i % 5 == 4) status = i == 99999 ? "waiting" : "blocked"
  } else {
    if (i % 1000 == 0) status = "permanent"
    if (i % 1000 == 1 || (100000 < i && i < 110000)) status = "held"
  }
  if ($1 != i || $5 != status) { print; exit 1 }
}' list.csv
test "$(grep -c ',held,"Audit 0; Audit 1",' list.csv)" -eq 20000

# With --only, the rows are those of the whole list, so a row of S201 still blocks S2's in BOX4.
timeout 120 "$PROGRAM" -c company.json disposal inventory.csv \
  --schedule schedule.csv --on 2027-01-07 --holds holds.csv --only series=s2 > part.csv

awk -F, 'NR == 1 || $3 == "S2"' list.csv | cmp - part.csv
grep -q ',BOX4,S2,[^,]*,blocked,' part.csv
