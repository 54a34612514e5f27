// Companies, dates and helpers that several modules' tests share.

import time { Date }
import ./rules { Rule }
import ./settings { Settings, Transition, YearEnd }

pub fn day(text: Str) -> Date { Date.parse(text) else panic("a test's date is valid") }

pub fn shifted(date: Date, days: Int) -> Date {
  date.plus_days(days) else panic("a test's date is in range")
}

// The usual calendar of American retailers.
pub const retailer = Settings {
  first_year: 2001,
  year_end: YearEnd { method: :nearest, weekday: :saturday, month: :january },
  transition: none,
}

// The same, until it moved its year end to June with a transition of 21 weeks in 2018.
pub const mover = Settings {
  ..retailer,
  transition: Transition {
    first_day: Date { year: 2018, month: 2, day: 4 },
    days: 147,
    new_year_end: YearEnd { method: :last, weekday: :saturday, month: :june },
  },
}

// Finds a year end the slow way, by looking at each day around the end of the month.
pub fn plain_year_end(rule: YearEnd, year: Int) -> Date {
  month = Int(rule.month) + 1
  month_end = Date.of(year, month, time.days_in_month(year, month)) else panic("that's a date")
  latest = if rule.method is :last { month_end } else { shifted(month_end, 7) }
  days = shifted(month_end, -7).through(latest)
  matching = days.filter(date => date.weekday() == Int(rule.weekday) + 1)
  matching.min_by(date => time.days_between(date, month_end).abs())
    else panic("a week has each day")
}

// The years around 2100 include a century that isn't a leap year.
pub type SampleYear = Int where 2085 <= it <= 2105

pub type OldYears = Int where 0 <= it <= 3

// A company whose year end moves from `before` to `after`, a few years into its calendar. It has no
// transition if the two are a whole year apart.
pub data Company { first_year: SampleYear, old_years: OldYears, before: YearEnd, after: YearEnd }

pub fn Company.settings(self) -> Settings {
  year = @first_year + @old_years - 1
  old_end = plain_year_end(@before, year)
  gaps = [-1, 0, 1, 2].map(n => time.days_between(old_end, plain_year_end(@after, year + n)))
  transition = gaps.first_where(days => 1 <= days <= 363).map(days => {
    Transition { first_day: shifted(old_end, 1), days, new_year_end: @after }
  })

  Settings { first_year: @first_year, year_end: @before, transition }
}

pub fn wording(rule: Rule) -> Text {
  link = if rule.start is :next_period { "after" } else { "of" }
  "close of the fiscal {rule.period.name} {link} payment plus {rule.years}"
}

// Whether the cell has both a comma and a line break, and starts with either and ends with either.
pub fn has_ditto_shape(cell: Str) -> Bool {
  (shape, edges) = (cell.replace("\r", "\n"), [",", "\n"])
  edges.all(edge => shape.contains(edge))
    and edges.any(edge => shape.starts_with(edge))
    and edges.any(edge => shape.ends_with(edge))
}
