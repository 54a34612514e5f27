# Notes

## Open questions
- **Which quarter is "the fiscal quarter after termination"?** It could be the one that the termination falls in, whose close comes after it, or the next one. We take the next one, which keeps records longer. "The fiscal quarter of termination" gives the other.
- **Does the transition year count as one of the seven?** If it did, the calendar-year minimum alone would let "quarter close plus three" end about two and a half years after that close. So the two closes also have to be 52 weeks apart for each year, plus the 53rd weeks up to the same period that many years on, and we go on to the first later close that's that far on if they aren't.
  - That can keep a record a year longer to make up for a few days. Say a 360-day transition from 2017-08-03 moves the year end from the Wednesday nearest July 31 to July's last Saturday. "Fiscal year end plus seven" from 2014-01-15 then ends on 2022-07-30, although the seventh close, 2021-07-31, is already later than the old calendar's. The alternative is to stop at a close that's the full calendar years after the first.
  - A 53rd week that's only passed on the way to the later close isn't owed. For the example company, "fiscal month end plus 7" from 2017-06-26 ends on 2024-07-27, and would end a fiscal month later if it were.
- **When the fiscal close is too early, is the cutoff the minimum itself, or the next close?** We take the minimum itself. The next close could add a whole year to make up for one day.
- **Are there units other than years?** The spec's examples and its minimum are all in years, so "plus three" means three years, and "plus 18 months" is refused.
- **Should `--rule` be refused if a column only resembles a rule column?** A column named "Retention Rule" is ignored like any other, so `--rule` replaces its rules with no warning, even longer ones. The alternative is to refuse when any column's name has "rule" in it, which would also stop one such as "Rule owner".
- **Should a CSV file have to end with a line break?** CSV doesn't require one, so we don't. But then a file that's cut short inside its last rule, from "plus 25" to "plus 2", gets the shorter cutoff with no warning.
- **Is the report for a spreadsheet, or for another program?** We guard against formulas and change nothing else. So a program sees the id -A1 as '-A1, while Excel may show 007 as 7 and garble accents. Either could be put right, at the other's cost.

## What must always hold
1. The cutoff that's printed, by either command, is never earlier than the rule's number of ordinary calendar years after that record's trigger.
2. A transition year never shortens the count of years: a cutoff is at least 52 weeks for each year after the close that it's counted from. It's later than the close that it's counted to only as far as rule 1 needs.
3. Each fiscal year starts the day after the previous one ends, and lasts 52 weeks, 53 weeks or the declared transition length.
4. A rule with an unknown unit or period name is refused, not guessed.
5. The same rule and trigger always give the same cutoff, on the same calendar.
6. Every record in a file gets a cutoff or a reason why not. None is dropped.
7. With "after", the years are counted from the first full-length period that starts after the trigger's own period closes. Passing over a short period never makes a cutoff earlier.
8. The program never chooses between two rules. A second `--rule`, a second rule column, or `--rule` for a file that has a rule column, is refused.

## Other rules
- The 53rd week goes in the year's last month, so that quarter is 4-4-6.
- A transition year is named like TY2018. Its quarters and months run as usual from its first day, and the last is cut short. A company can have only one.
- A trigger on February 29 has its anniversary on March 1 in a year with no February 29.
- A 53-week or transition year gets a note if its last day is between the trigger and the close that's counted to, inclusive. After those comes a note for a short period that was passed over, and then one for each way in which the cutoff was moved later.
- The calendar ends with the last fiscal year that ends by 9999-12-31. A trigger outside it, a count that runs past it, or an anniversary after 9999, is refused.
- Column names ignore capitals, surrounding spaces of any kind and invisible characters, and other columns are ignored. A blank rule is refused.
- In a rule or around a trigger, only ASCII spaces count as spaces, so a no-break space gets it refused.
- A blank line in a CSV file isn't a record, but a row of empty cells is, and is refused.
- A CSV file with broken quoting or a row of the wrong width is refused whole, and nothing is printed.
- In the report, a cell that a spreadsheet could run as a formula starts with `'`. One is also put inside a cell, where a formula could start after a comma, a semicolon, a tab or a line break.
- An unknown field in the settings is refused.
