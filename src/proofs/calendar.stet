// Facts about every checked calendar, for the proofs about cutoffs.
part of calendar

// Dates compare by year, month and day, and that agrees with counting the days between them.
pub proof fn dates_in_order(a: Date, b: Date) {
  claim (a < b) == (time.days_between(a, b) > 0)
  claim (a <= b) == (time.days_between(a, b) >= 0)
  claim (a == b) == (time.days_between(a, b) == 0)
}

// Where each date lies, compared with the one that's this many days after `start`.
pub proof fn counting_days(start: Date, days: Size) {
  claim if start.plus_days(days) is some(end) {
    every date: Date {
      (date < end) == (time.days_between(start, date) < days)
        and (date <= end) == (time.days_between(start, date) <= days)
    }
  } else {
    every date: Date { time.days_between(start, date) < days }
  }
}

pub proof fn years_in_order(fiscal: Calendar, early: Int, late: Int) {
  require 0 <= early < late < fiscal.years.size
  claim time.days_between(fiscal.years[early].last_day, fiscal.years[late].first_day) >= 1
  decreases late

  if early + 1 < late { years_in_order(fiscal, early, late - 1) }
}

pub proof fn is_inside(fiscal: Calendar, period: Period) {
  require fiscal.has(period)
  claim fiscal.first_day() <= period.first_day and period.last_day <= fiscal.last_day()

  at = period.year.index
  if at > 0 { years_in_order(fiscal, 0, at) }
  if at < fiscal.years.size - 1 { years_in_order(fiscal, at, fiscal.years.size - 1) }
  dates_in_order(fiscal.first_day(), period.year.first_day)
  dates_in_order(period.year.last_day, fiscal.last_day())
}

// Two periods of one kind share no day, and come in the order of their years and numbers.
pub proof fn periods_in_order(fiscal: Calendar, a: Period, b: Period) {
  require fiscal.has(a), fiscal.has(b), a.kind == b.kind
  claim if (a.year.index, a.number) == (b.year.index, b.number) { a == b }
  claim if a.year.index < b.year.index or (a.year.index == b.year.index and a.number < b.number) {
    a.last_day < b.first_day
  }

  if a.year.index < b.year.index { years_in_order(fiscal, a.year.index, b.year.index) }
}

pub proof fn periods_apart(fiscal: Calendar, a: Period, b: Period) {
  require fiscal.has(a), fiscal.has(b), a.kind == b.kind
  claim a == b or a.last_day < b.first_day or b.last_day < a.first_day

  periods_in_order(fiscal, a, b)
  periods_in_order(fiscal, b, a)
}

pub proof fn all_inside(fiscal: Calendar) {
  claim every period: Period {
    if fiscal.has(period) { period.last_day <= fiscal.last_day() }
  } by {
    is_inside(fiscal, period)
  }
}

// If `next` starts the day after `period` closes, then it's the first to start after that close.
pub proof fn none_between(fiscal: Calendar, period: Period, next: Period) {
  require fiscal.has(next), time.days_between(period.last_day, next.first_day) == 1
  claim every other: Period {
    if fiscal.has(other) and other.kind == next.kind and period.last_day < other.first_day {
      other == next or next.last_day < other.first_day
    }
  } by {
    periods_apart(fiscal, next, other)
  }
}
