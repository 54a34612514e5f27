# Reviews
The three bugs below have since been fixed, and the owner has settled the ten questions. README.md and NOTES.md say what holds today.

## 2027-01-07, at 22818be
Two bugs were found. The examples use `-c examples/company.json`, and `--on 2027-01-07` for `disposal`.

### What was tried
- A separate model, written for this review, on 400 random calendars with transitions of 1 to 363 days. It agreed with the program on 200,000 cutoffs, with their periods and notes, and on the statuses, matters, cutoffs and exit codes of 1,200 disposal lists, with and without `--only`.
- Calendars that start in the years 1 and 9998, bad settings, and repeated, empty or mistyped options.
- Files that are cut short, empty or joined to themselves; byte-order marks, CRLF and cells of several lines; look-alike ids, and formulas.
- Piping each report back in, running through a link, a slow reader, and a full or closed output.
- 200,000 rows with 1,000 series and 20,000 holds. With one rule for each series, that takes 3 to 5 s, even with long rules, holds on series, or one id for every row.

### Bug 1: a control character that doesn't show hides a hold or a rule, and the row is `due`
    printf 'id,series,trigger\nB1,AP,2010-01-01\nB1\035,AP,2010-01-01\n' > inventory.csv
    printf 'series,rule\nAP,fiscal year end plus 7\n' > schedule.csv
    printf 'matter,id,series\nSuit,B1,\n' > holds.csv

**Right answer:** both rows are `held`. README.md says that ids, series and column names are compared ignoring invisible characters, and with a zero-width space in that place both are held. This one is U+001D, which a barcode scanner can send. Both ids print as `B1` in a terminal.

**What it did:** the first row is `held` and the second is `due`, with nothing on standard error and exit code 0. The same goes for U+0000, U+0002, U+001A, U+001F, U+007F and U+009D. It shows in three more ways, each with exit code 0:
- With no holds, and `AP\037,permanent` added to that schedule, a row `B1,AP,2010-01-01` is `due`. It should be `permanent`.
- A row whose id is only `\037` is `due`. It should be refused, since NOTES.md calls that id blank.
- `records --rule 'fiscal year end plus 1'`, on a file headed `id,trigger,rule\037` with the row `A,2010-01-01,fiscal year end plus 30`, gives 2011-01-29. It should refuse the file, by rule 8 in NOTES.md.

### Bug 2: a large list takes minutes if its series have many rules
The schedule has 50 rows for each of 1,000 series, as it would with a row for each state. They're only five different rules, `close of fiscal quarter after payment plus N` for N from 7 to 11. The inventory has 200,000 rows, spread evenly over those series and over 8,000 trigger days from 2002-01-01. There are 20,000 holds on ids.

**Right answer:** the list in seconds, which the ticket that added `disposal` (fa51803) asks for with that many rows, series and holds. It sets no limit on a series' rules, and repeating a rule changes no answer.

**What it did:** it took 127 s. With each of the five rules listed once, it takes 14 s, and with one rule 3 s.

### For the owner to decide
Each of these follows README.md or NOTES.md, and exits with 0 and no warning.
1. **A file that's cut short can make a row due.** A schedule cut from `plus 25` to `plus 2` makes a row from 2010 `due`. That limit was accepted for `records`, before there was a disposal list. It isn't only rules: holds headed `matter,series,id` and cut from `B12` to `B1` hold B1 and leave B12 `due`, if both exist. Should `disposal` warn of a file with no last line break?
2. **Names that only look the same are different.** A hold on `Box 12` leaves a second row `due` if its id has a no-break space or two spaces there. A `permanent` rule for `AP-1` that's typed with a no-break hyphen is ignored, if the series has another rule. Should near matches be reported?
3. **A hold on a series that no row has isn't reported.** So a hold that names the wrong series from the schedule may protect nothing, unnoticed.
4. **An inventory's other columns don't count.** A row whose own `status`, `holds` and `Retention Rule` cells say `held`, `Suit` and `permanent` is `due`, and the list has two columns named `status`. In examples/, INV-1042 is `due` while INV-1043, in the same `box`, is held. Likewise `records --rule` overrides a `Retention Rule` column.
5. **With `--only`, a row that isn't shown can block one that is.** If Personnel's row for B1 has a bad trigger, Payables' row for B1 is `blocked`, and nothing says why. That's the safe reading, but the ticket says to make the list "from just those rows".
6. **The transition can make a cutoff sooner than on the old calendar,** though never below the calendar years. `fiscal year end plus 7` from 2018-05-05 gives 2025-06-28, and 2026-01-31 without the transition. README.md warns of that for a trigger inside a short period. It also happens to earlier triggers, by up to 7 days in those tried: `fiscal month end plus 7` from 2017-11-23 gives 2024-11-23, and 2024-11-30 without it.

## 2027-01-07, second review, at 1d1570d
One more bug was found, and it's a narrow one. The code hasn't changed since the review above, so its two bugs are still open. The examples use the same options.

### What was tried
- A new model, on 3,000 lists from files with shuffled columns, blank lines, mixed line endings and cells of several lines. It agreed on the inventory's cells, the statuses, matters, rules shown and reasons, and on each row and hold reported on standard error, with its line. It took its cutoffs from `records`.
- 1.1 million cutoffs around 40 transitions, compared with each other. A later trigger, one more year, or `after` in place of `of` never gave an earlier cutoff.
- Every character of Unicode 14 that has another case or a decomposed form, as an id held under that other form. Only `ı` was missed.
- The C module under the address and undefined-behavior sanitizers, on 34,000 calendars with a transition at either end.
- Killing the C module's process during a run, a 70 s suspension, files emptied during a run, a file size limit, piped inputs, and a slow, full or closed standard error. Every incomplete list had an exit code other than 0 or 1.
- 2,000,000 rows (23 s, 1.7 GB), 200,000 series with 200,000 holds (3 s), 16,384 columns, and cells of up to a megabyte. 200,000 rows take 5 s on one core, and 23 s for eight departments at once.

### Bug 3: capitals aren't ignored for the Turkish letter ı, so a held row is `due`
    printf 'id,series,trigger,owner\nSATIŞ-1,AP,2010-01-01,SATIŞ\nSatış-1,AP,2010-01-01,Satış\n' > inventory.csv
    printf 'series,rule\nAP,fiscal year end plus 7\n' > schedule.csv
    printf 'matter,id,series\nSuit,SATIŞ-1,\n' > holds.csv

**Right answer:** both rows are `held`. README.md says that ids and series are compared ignoring capitals. `SATIŞ` is `Satış` ("Sales") in capitals, both in Turkish and by Unicode's default rules.

**What it did:** the first row is `held` and the second is `due`, with nothing on standard error and exit code 0. It shows in two more ways, each with exit code 0:
- `--only owner=Satış` lists just one of the two rows. It should list both.
- With the schedule rows `Satış,fiscal year end plus 7` and `SATIŞ,permanent`, a row `B1,Satış,2010-01-01` is `due`. It should be `permanent`.

`İdari` and `idari` also count as different, though only Turkish rules pair those two.

### For the owner to decide
These go on from the six above.

7. **Ditto marks can swallow a hold or a rule.** Holds typed as the three rows `Suit,B1,` and `",B2,` and `",B3,` are valid CSV, in which B2's row is part of B3's matter. So B2 is `due`, with exit code 0. Ditto marks in a schedule's first column lose a `permanent` rule in the same way. A file saved by a spreadsheet isn't affected. Should a line break in a schedule or holds file get a warning?
8. **A schedule's other columns don't count either.** One headed `series,rule,rule 2`, with the row `AP,fiscal year end plus 7,permanent`, makes a row from 2010 `due`, with exit code 0.
9. **Ids that look like numbers aren't guarded, though the list is for a spreadsheet.** `007`, `3-4` and `400638133393` are printed bare. `stet doc csv.Writer.for_people` says that Excel changes such cells, and saves the last as 4.00638E+11. No spreadsheet was tried. A held `7` and a due `007` would then look like one id on the list that's signed off. NOTES.md once warned of this, and neither it nor README.md does now.
10. **A file that isn't UTF-8 is refused without a line.** One `é` saved as Windows-1252 gives only "it isn't UTF-8 text", however long the file is. The ticket that added `disposal` asks for "any line at fault".
