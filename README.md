# Fiscal Cutoff Calendar

Places retention cutoffs, such as "fiscal year end plus seven", on a 52-53 week fiscal calendar with 4-4-5 quarters. The cutoff is the last day on which a record has to be kept. Neither a 52-week year nor a short transition year can make it less than the rule's number of calendar years after the trigger.

## Running it
Build it with `stet build`, which needs a C compiler. Keep tmp/main.foreign beside the program.

    $ tmp/main -c examples/company.json date 'fiscal year end plus seven' 2019-03-15
    Cutoff:       2026-06-27
    Counted from: FY2019 (2018-07-01 to 2019-06-29)
    Counted to:   FY2026 (2025-06-29 to 2026-06-27)
    Note:         FY2024 has 53 weeks

    $ tmp/main -c examples/company.json records examples/records.csv

`records` reads a CSV file in UTF-8 with the columns `id`, `trigger` (YYYY-MM-DD) and `rule`, and prints a CSV row for each record. If the file has no rule column, give one rule for all of it with `--rule`. A refused record, like the last one in that example, gets a reason in place of a cutoff.

**Don't use ditto marks (`"`) in any CSV file,** since two of them are read as the quotes around one cell, which swallows the rows between. So a file is unusable if any cell contains both a comma and a line break, and starts with either and ends with either. The message names the line on which that row starts. Other cells of several lines are accepted.

It exits with 1 if it refused a rule, a trigger or a row, or found no row for a hold or for `--only`, with 2 if it couldn't use the command line or a whole file, and with 101 if it couldn't finish its output.

## The disposal list
    $ tmp/main -c examples/company.json disposal examples/inventory.csv \
        --schedule examples/schedule.csv --on 2027-01-07 --holds examples/holds.csv

`disposal` says which rows of an inventory may be disposed of on a date. Its files are CSV, like `records`'s. Ids and series are compared as [names](#names).
- The **inventory** has `id`, `series` and `trigger`, and mustn't have a `rule` column. Rows may share an id, as when one box holds several series.
- The **schedule** has `series` and `rule`. A rule is one of those below, or `permanent`, which only a schedule accepts. All of a series' rules bind: its cutoff is the latest, from the first listed rule on a tie, and any `permanent` rule makes it permanent. A blank series makes the file unusable.
- The **holds** are optional, and have `matter`, `id` and `series`. A hold has a matter and either an id or a series, and covers every row with it. Any other row, or a series that isn't in the schedule, makes the file unusable.

The list has the inventory's header and rows, followed by `status,holds,rule,cutoff,counted_from,counted_to,notes,refused`. The status is the first of these that applies:
1. `refused`, with the first of these reasons: the id is blank, the series isn't in the schedule, one of its rules can't be read, the trigger is neither blank nor a date, or one of its cutoffs can't be placed. Nothing is placed for a permanent series or a blank trigger.
2. `held`: a hold covers it.
3. `permanent`.
4. `waiting`: the trigger is blank, since the event hasn't happened.
5. `keep`: the date is on or before the cutoff.
6. `blocked`: another row with its id has one of the statuses above.
7. `due`.

`holds` has the matters that cover the row, whatever its status. `rule` has the rule that gave the cutoff, or the first `permanent` one, and is empty for a refused row. Held rows still show their cutoffs.

Each refused row is reported on standard error. So is each hold whose id no row has. **Check the exit code before you act on a list:** it's still printed, and the row that a mistyped hold was meant for may say `due`.

### One department's list
    $ tmp/main -c examples/company.json disposal examples/inventory.csv \
        --schedule examples/schedule.csv --on 2027-01-07 --holds examples/holds.csv \
        --only owner=Payables

`--only COLUMN=VALUE` lists just the rows that have VALUE in that column, which can be any of the inventory's own. It's split at its first `=`. Both parts are compared as ids are, the whole cell has to match, and a blank VALUE chooses the blank cells.
- The other rows aren't printed, reported or counted. A refused row is reported with its line in the inventory, and a hold only if no row at all has its id.
- **A row has the same status as in the whole list.** So it's `blocked` if another department's row with its id has to stay, even though that row isn't shown. To see why, run it with `--only id=` and that id.
- If no row is chosen, it prints the header, names VALUE on standard error and exits with 1.
- It prints nothing and exits with 2 if the option is repeated, has no `=` or has a blank COLUMN, or if the inventory has no such column or several.

## Names
A name is an id, a series, a column's name or either part of `--only`. Cells are printed as they were written, but wherever names are compared:
- Capitals, surrounding spaces and invisible characters are ignored. Those include the zero-width space, and every control character that isn't a space.
- Inside a name, any run of spaces of any kind, tabs and line breaks included, counts as one space.
- Each of U+2010 to U+2015, and U+2212, counts as `-`.
- `i`, `I`, `ı` and `İ` all count as one letter.

## Rules
    fiscal PERIOD end plus COUNT [[fiscal] years]
    close of [the] fiscal PERIOD [of|after [the] EVENT] plus COUNT [[fiscal] years]

- PERIOD is `year`, `quarter` or `month`. COUNT is in digits, or in words up to `ninety-nine`.
- The years are counted from the period that the trigger is in, or with `after`, from the next full-length one. A short period is passed over, and the cutoff gets a note that says so.
- A period is short if it has fewer days than the same period of a 52-week year. So a transition year always is, and its last quarter or last month may be.
- A trigger inside a short period still belongs to it, since the books really closed then. Such a cutoff can be sooner than on the old calendar, though never below the calendar-year minimum.
- EVENT only names the trigger: `trigger`, `termination`, `separation`, `retirement`, `creation`, `completion`, `closure`, `expiration`, `expiry`, `settlement`, `payment`, `filing` or `disposal`.
- Capitals don't matter. `end` and `close` mean the same, as do `plus` and `+`, and `year` and `years` after a count. Any other word is refused.

The cutoff is the close of the same period COUNT fiscal years later. If a transition year cut that count short, it's the first close that makes up the shortfall. And if that's less than COUNT calendar years after the trigger, the cutoff is the trigger's anniversary.

## The company's settings
[examples/company.json](examples/company.json) has every field.
- `first_year` is the first fiscal year. A year is named for the calendar year of its year-end month.
- `year_end` is the `last` such weekday of the month, or the one `nearest` the month's last day.
- `transition` is optional. It has to start the day after an old year end, last from 1 to 363 `days`, and finish on a `new_year_end`.

## Limits
- `Box12`, `Box-12` and `Box 12` are different names. So are names that differ in an accent, or in any look-alike that isn't listed under Names, such as a Cyrillic `В` for `B`. A hold or a rule for one doesn't cover the other.
- Ditto marks are only known by the shape of the cell that they make. So a real cell of that shape is refused too, and has to be reworded. And they can still swallow a row unnoticed in two ways:
  - There's a space or other text just after the first mark or just before the second, as in the line `" ,B2,` followed by `",B3,`.
  - One line ends with a mark and the next starts with one, and further marks on those lines happen to give the joined row the right width.
- Only a column named `rule` holds rules, so `--rule` applies whatever the other columns say, even one named "Retention Rule".
- A CSV file needn't end with a line break, so a file that's cut inside its last rule, from "plus 25" to "plus 2", can't be detected. Nor can a holds file that's cut short: one that's cut from `B12` to `B1` holds the wrong id, and any later holds are lost.
- A schedule's or an inventory's other columns, such as `rule 2` or `status`, never affect a status.
- The report and the disposal list are for a spreadsheet and guard against formulas, so another program sees the id `-A1` as `'-A1`.
- A spreadsheet may change an id such as `007` when it opens the list.
- A trigger before the transition can also get a slightly sooner cutoff than on the old calendar, as one inside a short period can. With the example settings, `fiscal month end plus 7` from 2017-11-23 gives 2024-11-23, and 2024-11-30 without the transition. It's never below the calendar-year minimum.

## What's checked
### Checked as it runs
Nothing is proved about the C calendar in c/, so its answers are checked as they arrive. If one fails, the program stops with exit code 101, and a report may be cut short.
- At the start, each fiscal year starts the day after the last one ends, and lasts 52 weeks, 53 weeks or the declared transition length. It's proved that there's no way to a cutoff without this check.
- On every call, the period is the one that was asked for, is in one of those years, and has the 4-4-5 dates for its kind and number. C can't say that there's no such period if those years have one.

### Proved
All of this holds for any years and periods that pass those checks, as long as the program doesn't stop.

A **cutoff** (src/cutoff_rule.stet has the exact rule):
- is at least the rule's number of calendar years after the trigger.
- is counted from the year, quarter or month that the trigger is in, as the rule says. With `after`, it's counted from the next full-length one.
- with `after`, is at least a whole ordinary period, plus 52 weeks for each year, after the trigger. Passing over a short period never makes the count end sooner.
- is counted to the same period COUNT fiscal years later, unless a transition cuts the count short. The count is owed 52 weeks for each year, and any 53rd weeks up to that period. If it falls short, it goes on to the first close that makes them up, at most one fiscal year further.
- is the day of that close, or the trigger's anniversary if that's later.
- finds the right years and period for its notes: the 53-week and transition years that end between the trigger and that close, and any short period that was passed over.
- is always the same for the same rule, trigger and fiscal years. It can't depend on the clock or a file, and it's refused only if no date in the calendar meets these rules.

A **rule** is accepted exactly when its words fit the grammar above, and its period and any `after` are read as written. So an unknown unit or period name is always refused. Which number its COUNT stands for is only tested.

When `date` succeeds, its first line has the cutoff for the rule and trigger.

**The proofs below start from the rows as they were read.** Of reading a file, it's proved that as many rows are taken in as the CSV reader finds after the header. It's only tested that each gets the right id, series, trigger, rule or hold from its cells, and which ids, series and other names count as the same. A slip there could give a wrong cutoff, or make a row `due` despite a hold.

In a **report** from `records`, each record gets one row, in order, unless the output fails. That row has the record's id, trigger and rule, and then its cutoff, or a reason if it has none.

In a **disposal list** (src/disposal_rule.stet has the exact rule):
- Each chosen row of the inventory is listed once, in order, with its own cells and one status, unless the output fails. No other row is listed.
- Without `--only`, every row is chosen. With it, a row is chosen exactly when its cell in COLUMN counts as the same as VALUE.
- A row is `due` exactly when its id isn't blank and every row with that id, chosen or not, may go. A row may go if no hold covers it, its series has rules, and the list's date is after the cutoff of each of them. So either all the rows with an id are due or none is.
- A due row has been kept for the full calendar years of every rule of its series, and none of those is permanent or unreadable.
- Adding holds, or further rules for a series that has some, never makes a row due.
- If a row shows a cutoff, it's the one that the rule beside it gives, and no rule of its series gives a later one.

### Only tested
- That the settings are read correctly, that each year ends on the day that they say and is named for it, and that C builds the same years on each run, up to 9999. The check of the 4-4-5 dates is itself only tested. A plain model in src/model.tests checks the dates, the periods and the notes.
- Splitting a rule into lowercase words, and the list of events.
- Reading CSV, which files are refused as unusable, as for ditto marks, and handing the rows on to the report or the list.
- Which names count as the same, and that repeating a rule costs next to nothing.
- In a disposal list, which status a row gets if it isn't due, and its reason and matters. Also that a cutoff is shown at all, which rule is shown on a tie or for a permanent series, and which refusals and unmatched holds are reported. A plain model in src/disposal_model.tests checks the whole list, with and without `--only`.
- Reading the command line, splitting `--only`, passing its rule, trigger, files, date and `--only` on, and refusing two rules for one record.
- The rest of what's printed: the periods and notes, the wording of reasons, the CSV itself, and the exit codes.
