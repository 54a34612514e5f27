#!/bin/sh
# A report that couldn't be written mustn't pass for a whole one.
set -eu

if [ ! -w /dev/full ]; then
  echo "there's no /dev/full here" > "$SKIP_FILE"
  exit 0
fi

cp "$(dirname "$0")/june_company.json" company.json

# The refused record shows that lost output isn't reported as only a refusal.
printf 'id,trigger\nA,2019-03-15\nB,never\n' > records.csv
status=0
"$PROGRAM" -c company.json records records.csv --rule 'fiscal year end plus 7' \
  > /dev/full 2> errors || status=$?
test "$status" -eq 101
grep -q 'the output is incomplete' errors

status=0
"$PROGRAM" -c company.json date 'fiscal year end plus 7' 2019-03-15 > /dev/full || status=$?
test "$status" -eq 101

printf 'id,series,trigger\nA,AP,2019-03-15\nB,AP,never\n' > inventory.csv
printf 'series,rule\nAP,fiscal year end plus 7\n' > schedule.csv
status=0
"$PROGRAM" -c company.json disposal inventory.csv --schedule schedule.csv --on 2027-01-07 \
  > /dev/full 2> errors || status=$?
test "$status" -eq 101
grep -q 'the output is incomplete' errors
