# Notes

## Open questions
- Should the test for ditto marks be wider? The ticket says that a pair never silently swallows a row, but also that cells of any other shape stay accepted. Those clash for the line `" ,B2,` followed by `",B3,`, whose cell starts with a space, and for a cell that's only a line break. The program follows the ticket's exact rule, so such a file is accepted and B2's hold is lost. README.md's limits give both cases. Ignoring spaces at a cell's ends would catch the first, but would refuse a few more real cells.

## What must always hold
1. The cutoff that's printed, by any command, is never earlier than the rule's number of ordinary calendar years after that record's trigger.
2. A transition year never shortens the count of years: a cutoff is at least 52 weeks for each year after the close that it's counted from. It's later than the close that it's counted to only as far as rule 1 needs.
3. Each fiscal year starts the day after the previous one ends, and lasts 52 weeks, 53 weeks or the declared transition length.
4. A rule with an unknown unit or period name is refused, not guessed.
5. The same rule and trigger always give the same cutoff, on the same calendar.
6. Every record in a file gets a cutoff or a reason why not. None is dropped. A disposal list has every row of the inventory once, in order, with one status. With `--only`, it has every row that matches in that way, and no other row.
7. With "after", the years are counted from the first full-length period that starts after the trigger's own period closes. Passing over a short period never makes a cutoff earlier.
8. The program never chooses between two rules. A second `--rule`, a second rule column, or `--rule` for a file that has a rule column, is refused. So is an inventory that has a rule column. A series' rules in a schedule all bind, so its cutoff is the latest of theirs.
9. A row is due only if no row with its id is refused, held, permanent or waiting, and the list's date is after the cutoff of every rule of each of them. That includes the rows that `--only` leaves out, so the option never changes a row's status.
10. Adding a hold, or a further rule for a series that already has one, never makes a row due.
11. Names that differ only in the ways that README.md lists under Names are the same name, wherever they're compared.
12. A pair of ditto marks never silently swallows a row, apart from the two cases in the open question.

## Other rules
- "The fiscal quarter after termination" is the next quarter, unless that's short, and never the one that the termination is in. "The fiscal quarter of termination" gives that one.
- A count that a transition cuts short goes on to a later close, even where that adds a year for a few days. It's owed 52 weeks for each year, and only the 53rd weeks up to the same period that many years on.
- A close that's too early gives the trigger's anniversary, and not the next close.
- Years are the only unit, so "plus three" means three years, and "plus 18 months" is refused.
- The 53rd week goes in the year's last month, so that quarter is 4-4-6.
- A transition year is named like TY2018. Its quarters and months run as usual from its first day, and the last is cut short. A company can have only one.
- A trigger on February 29 has its anniversary on March 1 in a year with no February 29.
- A 53-week or transition year gets a note if its last day is between the trigger and the close that's counted to, inclusive. After those comes a note for a short period that was passed over, and then one for each way in which the cutoff was moved later.
- The calendar ends with the last fiscal year that ends by 9999-12-31. A trigger outside it, a count that runs past it, or an anniversary after 9999, is refused.
- Columns that a command doesn't need are ignored. A blank rule is refused.
- An id, a series or a matter is blank if it has only spaces and invisible characters, such as control characters.
- Matters are compared exactly as they're written, so "Tax audit" and "tax audit" are both listed. Each takes its place from the first of its holds that covers the row.
- A rule in a schedule that can't be read, such as a blank one, refuses just the rows of its series, even if that's also permanent. A trigger that isn't a date refuses a permanent row too.
- Repeating a rule for a series, in the same words or others, changes nothing and costs next to no time.
- A hold's id counts as found even if the only row that has it is refused, or is left out by `--only`. A hold on a series that no row has isn't reported.
- `--only` matches a cell as it is in the inventory, without the `'` that the list may add. Its COLUMN, its VALUE and the cell are blank in the same way as an id.
- With `--only`, an inventory that has no rows exits with 1, since no row is chosen.
- An inventory's own columns are printed even if the list adds one of the same name, such as `status`.
- Only a column named `rule` holds rules. `--rule` applies whatever the other columns say, "Retention Rule" included.
- In a rule or around a trigger, only ASCII spaces count as spaces, so a no-break space gets it refused. That goes for `permanent` and for a blank trigger too.
- A blank line in a CSV file isn't a record, but a row of empty cells is, and is refused.
- A CSV file with broken quoting or a row of the wrong width is refused whole, and nothing is printed.
- A file that isn't UTF-8 is refused whole, without naming a line.
- The test for ditto marks covers the header too, and comes before the test of a row's width. Its line breaks are CR and LF.
- A CSV file needn't end with a line break, so one that's cut inside its last rule can't be detected.
- The report and the disposal list are for a spreadsheet, so a cell that could run as a formula starts with `'`. One is also put inside a cell, where a formula could start after a comma, a semicolon, a tab or a line break.
- An unknown field in the settings is refused.
