# Notes

## What must always hold
1. The cutoff that's printed, by any command, is never earlier than the rule's number of ordinary calendar years after that record's trigger.
2. A transition year never shortens the count of years: a cutoff is at least 52 weeks for each year after the close that it's counted from. It's later than the close that it's counted to only as far as rule 1 needs.
3. Each fiscal year starts the day after the previous one ends, and lasts 52 weeks, 53 weeks or the declared transition length.
4. A rule with an unknown unit or period name is refused, not guessed.
5. The same rule and trigger always give the same cutoff, on the same calendar.
6. Every record in a file gets a cutoff or a reason why not. None is dropped. A disposal list has every row of the inventory once, in order, with one status. With `--only`, it has every row that matches in that way, and no other row.
7. With "after", the years are counted from the first full-length period that starts after the trigger's own period closes. Passing over a short period never makes a cutoff earlier.
8. The program never chooses between two rules. A second `--rule`, a second rule column, or `--rule` for a file that has a rule column, is refused. So is an inventory that has a rule column. A series' rules in a schedule all bind, so its cutoff is the latest of theirs.
9. A row is due only if no row with its id is refused, held, permanent or waiting, and the list's date is after the cutoff of every rule of each of them. That includes the rows that `--only` leaves out, so the option never changes a row's status.
10. Adding a hold, or a further rule for a series that already has one, never makes a row due.
11. Names that differ only in the ways that README.md lists under Names are the same name, wherever they're compared.
12. A pair of ditto marks never silently swallows a row, unless there's a space or other text just after the first mark or just before the second, or there's only a line break between the two and further marks give the joined row the right width.

## Other rules
### The calendar and its cutoffs
- The 53rd week goes in the year's last month, so that quarter is 4-4-6.
- A transition year is named like TY2018. Its quarters and months run as usual from its first day, and the last is cut short. A company can have only one.
- The calendar ends with the last fiscal year that ends by 9999-12-31. A trigger outside it, a count that runs past it, or an anniversary after 9999, is refused.
- A trigger on February 29 has its anniversary on March 1 in a year with no February 29.
- A 53-week or transition year gets a note if its last day is between the trigger and the close that's counted to, inclusive. After those comes a note for a short period that was passed over, and then one for each way in which the cutoff was moved later.
- An unknown field in the settings is refused.

### CSV files
- A file is refused whole, and nothing is printed, if it isn't UTF-8, or has broken quoting or a row of the wrong width. For one that isn't UTF-8, no line is named.
- The test for ditto marks covers the header too, and comes before the test of a row's width. Its line breaks are CR and LF.
- A blank line isn't a record, but a row of empty cells is, and is refused.
- Columns that a command doesn't need are ignored. The disposal list still prints an inventory's, even if it adds one of the same name, such as `status`.
- A name or a matter is blank if it has only spaces and invisible characters, such as control characters.
- In a rule or around a trigger, only ASCII spaces count as spaces, so a no-break space gets it refused. That goes for `permanent` and for a blank trigger too.
- A blank rule is one that can't be read, in a schedule as in a file of records.
- The `'` that guards against a formula is also put inside a cell, where one could start after a comma, a semicolon, a tab or a line break. `--only` matches a cell as it is in the inventory, without any such `'`.

### Schedules and holds
- Repeating a rule for a series, in the same words or others, changes nothing and costs next to no time.
- Matters are compared exactly as they're written, so "Tax audit" and "tax audit" are both listed. Each takes its place from the first of its holds that covers the row.
- A hold isn't reported if the only row with its id is refused, or if it's on a series that no row has.
