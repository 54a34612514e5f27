#!/bin/sh
# Runs the built program on the longest calendar, with 200,000 records spread over all of it.
set -eu

cat > company.json <<'JSON'
{
  "first_year": 1,
  "year_end": { "method": "nearest", "weekday": "saturday", "month": "january" },
  "transition": {
    "first_day": "2018-02-04",
    "days": 147,
    "new_year_end": { "method": "last", "weekday": "saturday", "month": "june" }
  }
}
JSON

# A record's id ends with its number of years, for the check below.
awk 'BEGIN {
  split("year quarter month", periods)
  for (i = 0; i < 200000; i++)
    printf "R%d:%d,%04d-%02d-%02d,fiscal %s end plus %d\n",
      i, i % 11, 1 + i % 9973, 1 + int(i / 7) % 12, 1 + i % 28, periods[1 + i % 3], i % 11
}' > rows
{ echo id,trigger,rule; cat rows; } > records.csv
"$PROGRAM" -c company.json records records.csv > report.csv

# Every record has a row, whose cutoff is at least its calendar years after the trigger.
test "$(wc -l < report.csv)" -eq 200001
awk -F, 'NR > 1 {
  split($1, id, ":")
  if ($4 < sprintf("%04d%s", substr($2, 1, 4) + id[2], substr($2, 5))) { print; exit 1 }
}' report.csv

# Another run, in another order and time zone, gives the same rows.
{ echo id,trigger,rule; sort -r rows; } > reordered.csv
TZ=Pacific/Kiritimati "$PROGRAM" -c company.json records reordered.csv > again.csv
sort report.csv > first
sort again.csv | cmp - first

# The longest rule that fits.
"$PROGRAM" -c company.json date 'fiscal year end plus 9997' 0001-01-01 > longest
grep -qx 'Cutoff: *9998-06-27' longest
