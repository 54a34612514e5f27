# Notes

## Open questions
- **Which quarter is "the fiscal quarter after termination"?** It could be the one that the termination falls in, whose close comes after it, or the next one. We take the next one, which keeps records longer. "The fiscal quarter of termination" gives the other.
- **Does the transition year count as one of the seven?** If it did, the calendar-year minimum alone would let "quarter close plus three" end about two and a half years after that close. So the two closes also have to be 52 weeks apart for each year, plus any 53rd weeks between them, and we go on to the first later close that's that far on if they aren't. That can keep a record up to a year longer than the owner may have meant.
- **When the fiscal close is too early, is the cutoff the minimum itself, or the next close?** We take the minimum itself. The next close could add a whole year to make up for one day.
- **Are there units other than years?** The spec's examples and its minimum are all in years, so "plus three" means three years, and "plus 18 months" is refused.

## What must always hold
1. A cutoff is never earlier than the same number of ordinary calendar years after the trigger.
2. A transition year never shortens retention: a cutoff is at least 52 weeks for each year after the close that it's counted from. It's later than the close that it's counted to only as far as rule 1 needs.
3. Each fiscal year starts the day after the previous one ends, and lasts 52 weeks, 53 weeks or the declared transition length.
4. A rule with an unknown unit or period name is refused, not guessed.
5. The same rule and trigger always give the same cutoff, on the same calendar.
6. Every record in a file gets a cutoff or a reason why not. None is dropped.

## Other rules
- The 53rd week goes in the year's last month, so that quarter is 4-4-6.
- A transition year is named like TY2018. Its quarters and months run as usual from its first day, and the last is cut short. A company can have only one.
- A trigger on February 29 has its anniversary on March 1 in a year with no February 29.
- A 53-week or transition year gets a note if its last day is between the trigger and the close that's counted to, inclusive. A cutoff that was moved later gets a note too.
- The calendar ends with the last fiscal year that ends by 9999-12-31. A trigger outside it, a count that runs past it, or an anniversary after 9999, is refused.
- Column names ignore capitals, surrounding spaces of any kind and invisible characters, and other columns are ignored. A file with a rule column can't also have `--rule`, and a blank rule is refused.
- In a rule or around a trigger, only ASCII spaces count as spaces, so a no-break space gets it refused.
- A blank line in a CSV file isn't a record, but a row of empty cells is, and is refused.
- A CSV file with broken quoting or a row of the wrong width is refused whole, and nothing is printed.
- In the report, a cell that a spreadsheet could run as a formula starts with `'`.
- An unknown field in the settings is refused.
