# Fiscal Cutoff Calendar

This program tells a records manager which records may be disposed of. It reads an inventory of records, a retention schedule and any legal holds, and prints a **disposal list**, which says whether each record is due on a given day. It can also work out just the cutoffs, for one record or a file of them.

A schedule has rules such as "fiscal year end plus seven". A rule runs from a record's **trigger**, which is the date of an event such as a payment. It gives a **cutoff**, which is the last day on which the record has to be kept. The years are counted on the company's 52-53 week fiscal calendar, with 4-4-5 quarters. Neither a 52-week year, nor the short transition year that came when the company moved its year end, can make a cutoff less than the rule's number of calendar years after the trigger.

## Making a disposal list
First build the program by running `stet build` in this folder, which needs a C compiler. That writes tmp/main, and also tmp/main.foreign, which has to stay beside it.

This example uses four files. The first has [the company's settings](#the-companys-settings). This company ended its years around the end of January until 2018, when it moved to June.

    $ cat examples/company.json
    {
      "first_year": 2001,
      "year_end": { "method": "nearest", "weekday": "saturday", "month": "january" },
      "transition": {
        "first_day": "2018-02-04",
        "days": 147,
        "new_year_end": { "method": "last", "weekday": "saturday", "month": "june" }
      }
    }

The inventory has a row for each record, with its id, its trigger and its **series**, which is the kind of record that it is. Other columns, like `box` and `owner` here, are copied to the list.

    $ cat examples/inventory.csv
    box,id,series,trigger,owner
    B1,INV-1042,AP-100,2019-03-15,Payables
    B2,INV-2210,AP-100,2020-03-15,Payables
    B3,HR-77,HR-200,2017-09-12,Personnel
    B3,HR-78,HR-200,,Personnel
    B4,MIN-1987,GOV-1,1987-05-04,Legal
    B1,INV-1043,AP-100,2019-03-18,Payables

The schedule gives each series its [rules](#rules).

    $ cat examples/schedule.csv
    series,title,rule
    AP-100,Invoices,fiscal year end plus seven years
    HR-200,Personnel files,close of the fiscal quarter after termination plus three
    GOV-1,Board minutes,Permanent

The holds name the records that a legal matter needs, which have to stay whatever their rules say.

    $ cat examples/holds.csv
    matter,id,series
    Tax audit 2026,INV-1043,

This command makes the list for January 7, 2027. The list is CSV, so you can send it to a file and open that in a spreadsheet.

    $ tmp/main -c examples/company.json disposal examples/inventory.csv \
        --schedule examples/schedule.csv --on 2027-01-07 --holds examples/holds.csv
    box,id,series,trigger,owner,status,holds,rule,cutoff,counted_from,counted_to,notes,refused
    B1,INV-1042,AP-100,2019-03-15,Payables,due,,fiscal year end plus seven years,2026-06-27,FY2019 (2018-07-01 to 2019-06-29),FY2026 (2025-06-29 to 2026-06-27),FY2024 has 53 weeks,
    B2,INV-2210,AP-100,2020-03-15,Payables,keep,,fiscal year end plus seven years,2027-06-26,FY2020 (2019-06-30 to 2020-06-27),FY2027 (2026-06-28 to 2027-06-26),FY2024 has 53 weeks,
    B3,HR-77,HR-200,2017-09-12,Personnel,due,,close of the fiscal quarter after termination plus three,2021-03-27,FY2018 Q4 (2017-10-29 to 2018-02-03),FY2021 Q3 (2020-12-27 to 2021-03-27),"FY2018 has 53 weeks; TY2018 is a transition year of 147 days; counted to a later close to make up for the transition",""
    B3,HR-78,HR-200,,Personnel,waiting,,,,,,,
    B4,MIN-1987,GOV-1,1987-05-04,Legal,permanent,,Permanent,,,,,
    B1,INV-1043,AP-100,2019-03-18,Payables,held,Tax audit 2026,fiscal year end plus seven years,2026-06-27,FY2019 (2018-07-01 to 2019-06-29),FY2026 (2025-06-29 to 2026-06-27),FY2024 has 53 weeks,

The `status` column has the answer for each record.
- INV-1042 and HR-77 are `due`, since their cutoffs have passed.
- INV-2210 says `keep`, since its cutoff isn't until 2027-06-26.
- HR-78 is `waiting`, since it has no trigger yet.
- MIN-1987 is `permanent`.
- INV-1043 is `held` for the tax audit, although its cutoff has passed. That doesn't hold INV-1042, which is in the same box, because only rows that share an id are kept together. To keep a box together, give its rows one id.

**Check the [exit code](#exit-codes) before you act on a list.** It's 0 here. Each refused row is reported on standard error, and so is each hold whose id no row has. The program then exits with 1, but the list is still printed, and the row that a mistyped hold was meant for may say `due`.

### The three files
Each is a [CSV file](#csv-files), and their ids and series are compared as [names](#names).
- The **inventory** has `id`, `series` and `trigger`, and mustn't have a `rule` column. Rows may share an id, as when one box holds several series.
- The **schedule** has `series` and `rule`. A rule is one of those below, or `permanent`, which only a schedule accepts. All of a series' rules bind: its cutoff is the latest, from the first listed rule on a tie, and any `permanent` rule makes it permanent. A blank series makes the file unusable.
- The **holds** are optional, and have `matter`, `id` and `series`. A hold has a matter and either an id or a series, and covers every row with it. Any other row, or a series that isn't in the schedule, makes the file unusable.

### The statuses
The list has the inventory's header and rows, followed by the columns `status,holds,rule,cutoff,counted_from,counted_to,notes,refused`. A row's status is the first of these that applies.
1. It's `refused` if its id is blank, its series isn't in the schedule, one of its rules can't be read, its trigger is neither blank nor a date, or one of its cutoffs can't be placed. The list gives the first of those reasons. No cutoff is placed for a permanent series or a blank trigger.
2. It's `held` if a hold covers it.
3. It's `permanent` if its series is.
4. It's `waiting` if its trigger is blank, since the event hasn't happened.
5. It's `keep` if the list's date is on or before its cutoff.
6. It's `blocked` if another row with its id has one of the statuses above.
7. Otherwise it's `due`.

The `holds` column has the matters that cover the row, whatever its status. `rule` has the rule that gave the cutoff, or the first `permanent` one, and is empty for a refused row. `counted_from` and `counted_to` are the fiscal periods that were used, and `notes` says where a 53-week year, the transition or the calendar-year minimum affected the cutoff. Held rows still show their cutoffs.

### One department's list
Add `--only` to list a part of the inventory, such as the records that Legal owns.

    $ tmp/main -c examples/company.json disposal examples/inventory.csv \
        --schedule examples/schedule.csv --on 2027-01-07 --holds examples/holds.csv \
        --only owner=Legal
    box,id,series,trigger,owner,status,holds,rule,cutoff,counted_from,counted_to,notes,refused
    B4,MIN-1987,GOV-1,1987-05-04,Legal,permanent,,Permanent,,,,,

`--only COLUMN=VALUE` lists just the rows that have VALUE in that column, which can be any of the inventory's own. It's split at its first `=`. Both parts are compared as ids are, the whole cell has to match, and a blank VALUE chooses the blank cells.
- The other rows aren't printed, reported or counted. A refused row is reported with its line in the inventory, and a hold only if no row at all has its id.
- **A row has the same status as in the whole list.** So it's `blocked` if another department's row with its id has to stay, even though that row isn't shown. To see why, run it with `--only id=` and that id.
- If no row is chosen, it prints the header, names VALUE on standard error and exits with 1.
- It prints nothing and exits with 2 if the option is repeated, has no `=` or has a blank COLUMN, or if the inventory has no such column or several.

## Working out cutoffs alone
The `date` command prints the cutoff for one rule and trigger.

    $ tmp/main -c examples/company.json date 'fiscal year end plus seven' 2019-03-15
    Cutoff:       2026-06-27
    Counted from: FY2019 (2018-07-01 to 2019-06-29)
    Counted to:   FY2026 (2025-06-29 to 2026-06-27)
    Note:         FY2024 has 53 weeks

The `records` command reads a CSV file with the columns `id`, `trigger` and `rule`, and prints a report with a row for each record. If the file has no rule column, give one rule for all of it with `--rule`. A refused record, like the last one here, gets a reason in place of a cutoff.

    $ cat examples/records.csv
    id,trigger,rule
    INV-1042,2019-03-15,fiscal year end plus seven years
    HR-77,2017-09-12,close of the fiscal quarter after termination plus three
    TAX-9,2020-05-01,fiscal semester end plus two
    $ tmp/main -c examples/company.json records examples/records.csv > tmp/report.csv
    fiscal-cutoff: examples/records.csv: line 4: the rule has "semester" where it needs a period name (fiscal year, fiscal quarter or fiscal month)
    fiscal-cutoff: refused 1 of 3 records
    $ cat tmp/report.csv
    id,trigger,rule,cutoff,counted_from,counted_to,notes,refused
    INV-1042,2019-03-15,fiscal year end plus seven years,2026-06-27,FY2019 (2018-07-01 to 2019-06-29),FY2026 (2025-06-29 to 2026-06-27),FY2024 has 53 weeks,
    HR-77,2017-09-12,close of the fiscal quarter after termination plus three,2021-03-27,FY2018 Q4 (2017-10-29 to 2018-02-03),FY2021 Q3 (2020-12-27 to 2021-03-27),"FY2018 has 53 weeks; TY2018 is a transition year of 147 days; counted to a later close to make up for the transition",""
    TAX-9,2020-05-01,fiscal semester end plus two,,,,,"the rule has ""semester"" where it needs a period name (fiscal year, fiscal quarter or fiscal month)"

## Rules
A rule has one of these two forms, in which the words in brackets are optional.

    fiscal PERIOD end plus COUNT [[fiscal] years]
    close of [the] fiscal PERIOD [of|after [the] EVENT] plus COUNT [[fiscal] years]

- PERIOD is `year`, `quarter` or `month`. COUNT is in digits, or in words up to `ninety-nine`.
- The years are counted from the period that the trigger is in, or with `after`, from the next full-length one. A short period is passed over, and the cutoff gets a note that says so.
- A period is short if it has fewer days than the same period of a 52-week year. So a transition year always is, and its last quarter or last month may be.
- A trigger inside a short period still belongs to it, since the books really closed then. Such a cutoff can be sooner than on the old calendar, though never below the calendar-year minimum.
- EVENT only names the trigger: `trigger`, `termination`, `separation`, `retirement`, `creation`, `completion`, `closure`, `expiration`, `expiry`, `settlement`, `payment`, `filing` or `disposal`.
- Capitals don't matter. `end` and `close` mean the same, as do `plus` and `+`, and `year` and `years` after a count. Any other word is refused. Years are the only unit, so "plus three" means three years, and "plus 18 months" is refused.

The cutoff is the close of the same period COUNT fiscal years later. If a transition year cut that count short, it's the first close that makes up the shortfall, even where that adds a year for the sake of a few days. And if that's less than COUNT calendar years after the trigger, the cutoff is the trigger's anniversary.

## The company's settings
[examples/company.json](examples/company.json) has every field, and is given to the program with `-c`.
- `first_year` is the first fiscal year. A year is named for the calendar year of its year-end month.
- `year_end` is the `last` such weekday of the month, or the one `nearest` the month's last day.
- `transition` is optional. It has to start the day after an old year end, last from 1 to 363 `days`, and finish on a `new_year_end`.

## Names
A name is an id, a series, a column's name or either part of `--only`. Cells are printed as they were written, but wherever names are compared:
- Capitals, surrounding spaces and invisible characters are ignored. Those include the zero-width space, and every control character that isn't a space.
- Inside a name, any run of spaces of any kind, tabs and line breaks included, counts as one space.
- Each of U+2010 to U+2015, and U+2212, counts as `-`.
- `i`, `I`, `ı` and `İ` all count as one letter.

## CSV files
A CSV file has to be in UTF-8, and to start with a header that names its columns. A trigger is written as YYYY-MM-DD.

**Don't use ditto marks (`"`) in any CSV file,** since two of them are read as the quotes around one cell, which swallows the rows between. So a file is unusable if any cell contains both a comma and a line break, and starts with either and ends with either. The message names the line on which that row starts. Other cells of several lines are accepted.

## Exit codes
- The program exits with 0 if it had no problem to report.
- It exits with 1 if it refused a rule, a trigger or a row, or found no row for a hold or for `--only`.
- It exits with 2 if it couldn't use the command line or a whole file.
- It exits with 101 if it couldn't finish its output.

## Limits
- `Box12`, `Box-12` and `Box 12` are different names. So are names that differ in an accent, or in any look-alike that isn't listed under Names, such as a Cyrillic `В` for `B`. A hold or a rule for one doesn't cover the other.
- Ditto marks are only known by the shape of the cell that they make. So a real cell of that shape is refused too, and has to be reworded. And they can still swallow a row unnoticed in two ways:
  - There's a space or other text just after the first mark or just before the second, as in the line `" ,B2,` followed by `",B3,`.
  - One line ends with a mark and the next starts with one, and further marks on those lines happen to give the joined row the right width.
- Only a column named `rule` holds rules, so `--rule` applies whatever the other columns say, even one named "Retention Rule".
- A CSV file needn't end with a line break, so a file that's cut inside its last rule, from "plus 25" to "plus 2", can't be detected. Nor can a holds file that's cut short: one that's cut from `B12` to `B1` holds the wrong id, and any later holds are lost.
- A schedule's or an inventory's other columns, such as `rule 2` or `status`, never affect a status.
- The report and the disposal list are for a spreadsheet and guard against formulas, so another program sees the id `-A1` as `'-A1`.
- A spreadsheet may change an id such as `007` when it opens the list.
- A trigger before the transition can also get a slightly sooner cutoff than on the old calendar, as one inside a short period can. With the example settings, `fiscal month end plus 7` from 2017-11-23 gives 2024-11-23, and 2024-11-30 without the transition. It's never below the calendar-year minimum.

## What's checked
Some of the program is **proved**, which means that a computer has checked its logic for every possible input. The rest is **tested**, which means that it gave the right answers on many examples, and could still be wrong on another.

It's proved that a cutoff is never less than the rule's number of calendar years after the trigger. It's also proved that a row is `due` only if no hold covers it and every rule of its series has run out, and the same goes for every other row with its id.

Those proofs start from your files as the program read them. Reading them correctly is only tested, and that includes the number of years in a rule, and whether two spellings are the same id or series. The fiscal calendar isn't proved either. It's tested, and the program checks its years and periods on every run, and stops if a check fails.

The rest of this section has the details.

### Checked as it runs
Nothing is proved about the C calendar in c/, so its answers are checked as they arrive. If one fails, the program stops with exit code 101, and a report may be cut short.
- At the start, each fiscal year starts the day after the last one ends, and lasts 52 weeks, 53 weeks or the declared transition length. It's proved that there's no way to a cutoff without this check.
- On every call, the period is the one that was asked for, is in one of those years, and has the 4-4-5 dates for its kind and number. C can't say that there's no such period if those years have one.

### Proved
All of this holds for any years and periods that pass those checks, as long as the program doesn't stop.

For a **cutoff** (src/cutoff_rule.stet has the exact rule):
- It's at least the rule's number of calendar years after the trigger.
- It's counted from the year, quarter or month that the trigger is in, as the rule says. With `after`, it's counted from the next full-length one.
- With `after`, it's at least a whole ordinary period, plus 52 weeks for each year, after the trigger. Passing over a short period never makes the count end sooner.
- It's counted to the same period COUNT fiscal years later, unless a transition cuts the count short. The count is owed 52 weeks for each year, and any 53rd weeks up to that period. If it falls short, it goes on to the first close that makes them up, at most one fiscal year further.
- It's the day of that close, or the trigger's anniversary if that's later.
- It has the right years and period for its notes: the 53-week and transition years that end between the trigger and that close, and any short period that was passed over.
- It's always the same for the same rule, trigger and fiscal years. It can't depend on the clock or a file, and it's refused only if no date in the calendar meets these rules.

A **rule** is accepted exactly when its words fit the grammar above, and its period and any `after` are read as written. So an unknown unit or period name is always refused. Which number its COUNT stands for is only tested.

When `date` succeeds, its first line has the cutoff for the rule and trigger.

**The proofs below start from the rows as they were read.** Of reading a file, it's proved that as many rows are taken in as the CSV reader finds after the header. It's only tested that each gets the right id, series, trigger, rule or hold from its cells, and which ids, series and other names count as the same. A slip there could give a wrong cutoff, or make a row `due` despite a hold.

In a **report** from `records`, each record gets one row, in order, unless the output fails. That row has the record's id, trigger and rule, and then its cutoff, or a reason if it has none.

In a **disposal list** (src/disposal_rule.stet and src/schedule_rule.stet have the exact rule):
- Each chosen row of the inventory is listed once, in order, with its own cells and one status, unless the output fails. No other row is listed.
- Without `--only`, every row is chosen. With it, a row is chosen exactly when its cell in COLUMN counts as the same as VALUE.
- A row is `due` exactly when its id isn't blank and every row with that id, chosen or not, may go. A row may go if no hold covers it, its series has rules, and the list's date is after the cutoff of each of them. So either all the rows with an id are due or none is.
- A due row has been kept for the full calendar years of every rule of its series, and none of those is permanent or unreadable.
- Adding holds, or further rules for a series that has some, never makes a row due.
- If a row shows a cutoff, it's the one that the rule beside it gives, and no rule of its series gives a later one.

### Only tested
- Tests check that the settings are read correctly, that each year ends on the day that they say and is named for it, and that C builds the same years on each run, up to 9999. The check of the 4-4-5 dates is itself only tested. A plain model in src/model.tests checks the dates, the periods and the notes.
- For rules, they check the splitting into lowercase words, and the list of events.
- For files, they check the reading of CSV, which files are refused as unusable, as for ditto marks, and that the rows are handed on to the report or the list.
- They check which names count as the same, and that repeating a rule costs next to nothing.
- In a disposal list, they check which status a row gets if it isn't due, and its reason and matters. They also check that a cutoff is shown at all, which rule is shown on a tie or for a permanent series, and which refusals and unmatched holds are reported. A plain model in src/disposal_model.tests checks the whole list, with and without `--only`.
- For the command line, they check how it's read and how `--only` is split, that its rule, trigger, files, date and `--only` are passed on, and that two rules for one record are refused.
- They check the rest of what's printed, which is the periods and notes, the wording of reasons, the CSV itself and the exit codes. A script runs the examples on this page.
