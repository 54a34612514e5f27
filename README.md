# Fiscal Cutoff Calendar

Places retention cutoffs, such as "fiscal year end plus seven", on a 52-53 week fiscal calendar with 4-4-5 quarters. Neither a 52-week year nor a short transition year shortens retention. The cutoff is the last day on which a record has to be kept.

## Running it
Build it with `stet build`, which needs a C compiler. Keep tmp/main.foreign beside the program.

    $ tmp/main -c examples/company.json date 'fiscal year end plus seven' 2019-03-15
    Cutoff:       2026-06-27
    Counted from: FY2019 (2018-07-01 to 2019-06-29)
    Counted to:   FY2026 (2025-06-29 to 2026-06-27)
    Note:         FY2024 has 53 weeks

    $ tmp/main -c examples/company.json records examples/records.csv

`records` reads a CSV file in UTF-8 with the columns `id`, `trigger` (YYYY-MM-DD) and `rule`, and prints a CSV row for each record. If the file has no rule column, give one rule for all of it with `--rule`. A refused record, like the last one in that example, gets a reason in place of a cutoff.

It exits with 1 if it refused a rule or a trigger, and with 2 if it couldn't use the command line or a whole file.

## Rules
    fiscal PERIOD end plus COUNT [[fiscal] years]
    close of [the] fiscal PERIOD [of|after [the] EVENT] plus COUNT [[fiscal] years]

- PERIOD is `year`, `quarter` or `month`. COUNT is in digits, or in words up to `ninety-nine`.
- The years are counted from the period that the trigger is in, or with `after`, from the next one.
- EVENT only names the trigger: `trigger`, `termination`, `separation`, `retirement`, `creation`, `completion`, `closure`, `expiration`, `expiry`, `settlement`, `payment`, `filing` or `disposal`.
- Capitals don't matter. `end` and `close` mean the same, as do `plus` and `+`, and `year` and `years` after a count. Any other word is refused.

The cutoff is the close of the same period COUNT fiscal years later. If a transition year cut that count short, it's the first close that makes up the shortfall. And if that's less than COUNT calendar years after the trigger, the cutoff is the trigger's anniversary.

## The company's settings
[examples/company.json](examples/company.json) has every field.
- `first_year` is the first fiscal year. A year is named for the calendar year of its year-end month.
- `year_end` is the `last` such weekday of the month, or the one `nearest` the month's last day.
- `transition` is optional. It has to start the day after an old year end, last from 1 to 363 `days`, and finish on a `new_year_end`.

## What's checked
**Proved,** of every cutoff that's placed, whatever the C calendar in c/ answers:
- It's at least the rule's number of calendar years after the trigger.
- It's at least 52 weeks for each year after the close that it's counted from.
- It's never before the close that it's counted to, and is only later as far as the calendar years need.

Placing a cutoff can't read the clock, a file or anything else but the C calendar.

**Checked on every run,** before any cutoff: each fiscal year from C starts the day after the last one ends, and lasts 52 weeks, 53 weeks or the declared transition length. If not, the program stops.

**Only tested:** that the C calendar's dates are right, that the right periods are chosen and the transition's whole shortfall is made up (all against a plain model), that a valid rule gets a cutoff and the same one each time, that rules are read correctly and unknown words refused, the notes, and reading and printing records.
