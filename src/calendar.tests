import sim
import tasks
import ./samples { Company, day, mover, plain_year_end, retailer, shifted }
import ./settings { Method, Month, Transition, Weekday, YearEnd }

fn FiscalYear.summary(self) -> Text { "{@name()} {@first_day} {@last_day} {@days()}" }

test "the retail calendar has its published 53-week years" {
  long_years = open(retailer).years[1..=29].filter(year => year.has_53_weeks())
  expect long_years.map(year => "{year.last_day}").join(" ")
    == "2007-02-03 2013-02-02 2018-02-03 2024-02-03 2029-02-03"
}

test "a transition year joins the old year end to the new one" {
  expect open(mover).years[17..=19].map(year => year.summary()) == [
    "FY2018 2017-01-29 2018-02-03 371",
    "TY2018 2018-02-04 2018-06-30 147",
    "FY2019 2018-07-01 2019-06-29 364",
  ]
}

test "a year that ends just after December is named for that December" {
  new_year_end = YearEnd { method: :nearest, weekday: :saturday, month: :december }
  transition = Transition { first_day: day("2020-02-02"), days: 336, new_year_end }
  expect open(Settings { ..retailer, transition }).years[20..=21].map(year => year.summary())
    == ["TY2020 2020-02-02 2021-01-02 336", "FY2021 2021-01-03 2022-01-01 364"]
}

fn mover_with(first_day: Str, days: settings.TransitionDays) -> Settings {
  transition = mover.transition else panic("it has one")
  Settings { ..mover, transition: Transition { ..transition, first_day: day(first_day), days } }
}

test "a transition that would leave a gap or an overlap is refused" {
  start = each("2018-02-03", "2018-02-05", "1990-02-04", "0000-01-01", "9999-12-31")
  expect open(mover_with(start, 147)) fails :transition_start
  expect open(mover_with("2018-02-04", each(1, 140, 146, 148, 363))) fails :transition_end
}

test "a transition can't end after 9999" {
  new_year_end = YearEnd { method: :nearest, weekday: :saturday, month: :december }
  transition = Transition { first_day: day("9999-01-31"), days: 336, new_year_end }
  expect open(Settings { ..retailer, transition }) fails :transition_end
}

test "every year ends where the company's rule says" (company: Company) {
  settings = company.settings()
  var rule = company.before
  for year in open(settings).years[0..=30] {
    if year.is_transition { rule = company.after }
    expect year.is_transition
      == (year.index == company.old_years and settings.transition is not none)
    expect year.last_day == plain_year_end(rule, year.named_for)
  }
}

test "the calendar can run from the year 1 to the last that ends by 9999" {
  year_end = YearEnd { method: each(:last, :nearest), weekday: :saturday, month: :december }
  fiscal = open(Settings { first_year: 1, year_end, transition: none })
  years = fiscal.years

  // 9999 ends on a Friday, so the nearest Saturday is in 10000.
  expect years.size == if year_end.method is :last { 9999 } else { 9998 }
  for year in years[..9998] {
    expect year.last_day == plain_year_end(year_end, year.index + 1)
  }
}

// Dates and weekdays repeat every 400 years, so this tries every case of every rule.
test "every kind of year end is right for 400 years, and none that fits is left out" {
  year_end = YearEnd {
    method: each(Method.all),
    weekday: each(Weekday.all),
    month: each(Month.all),
  }

  fiscal = open(Settings { first_year: 9599, year_end, transition: none })
  expect fiscal.first_day() == shifted(plain_year_end(year_end, 9598), 1)
  for year in fiscal.years {
    expect year.named_for == 9599 + year.index
    expect year.last_day.weekday() == Int(year_end.weekday) + 1

    month = Int(year_end.month) + 1
    month_end = Date { year: year.named_for, month, day: time.days_in_month(year.named_for, month) }
    offset = time.days_between(month_end, year.last_day)
    expect if year_end.method is :last { -6 <= offset <= 0 } else { -3 <= offset <= 3 }
  }

  expect plain_year_end(year_end, 9599 + fiscal.years.size - 400).year > 9999 - 400
}

fn shown(period: Period?) -> Text {
  if period is some(found) { "{found}" } else { "none" }
}

fn weeks_in_months(fiscal: Calendar, year: YearIndex) -> List<Int> {
  List.filled_by(12, at => {
    month = fiscal.period_at(:month, year, at + 1) else panic("the year is in the calendar")
    (time.days_between(month.first_day, month.last_day) + 1) / 7
  })
}

test "quarters are 4-4-5, and the last month takes a 53rd week" {
  fiscal = open(retailer)
  expect weeks_in_months(fiscal, 16) == [4, 4, 5, 4, 4, 5, 4, 4, 5, 4, 4, 5]
  expect weeks_in_months(fiscal, 17) == [4, 4, 5, 4, 4, 5, 4, 4, 5, 4, 4, 6]
  expect shown(fiscal.period_containing(:quarter, day("2018-02-03")))
    == "FY2018 Q4 (2017-10-29 to 2018-02-03)"
}

test "a transition year's last period is cut short, and stands in for those that it lacks" {
  fiscal = open(mover)
  expect shown(fiscal.period_at(:year, 18, 1)) == "TY2018 (2018-02-04 to 2018-06-30)"
  expect shown(fiscal.period_at(:quarter, 18, 1)) == "TY2018 Q1 (2018-02-04 to 2018-05-05)"
  expect shown(fiscal.period_at(:quarter, 18, each(2..=4)))
    == "TY2018 Q2 (2018-05-06 to 2018-06-30)"
  expect shown(fiscal.period_at(:month, 18, each(5..=12))) == "TY2018 M5 (2018-06-03 to 2018-06-30)"
}

test "there are no periods outside the calendar" {
  fiscal = open(retailer)
  expect shown(fiscal.period_containing(:year, day("2000-01-30")))
    == "FY2001 (2000-01-30 to 2001-02-03)"
  expect fiscal.period_containing(:year, day(each("0000-01-01", "2000-01-29", "9999-01-31")))
    is none
  expect fiscal.period_at(:year, fiscal.years.size, 1) is none
}

test "each period starts the day after the last, and they're numbered in order" (
  company: Company,
  kind: PeriodKind,
) {
  fiscal = open(company.settings())
  var period = fiscal.period_at(kind, 0, 1) else panic("there's a first year")
  while period.year.index < 6 {
    expect fiscal.period_containing(kind, period.last_day) == period
    next = fiscal.period_containing(kind, shifted(period.last_day, 1)) else panic("it runs to 9999")
    expect next.first_day == shifted(period.last_day, 1)
    expect next.number == if next.year == period.year { period.number + 1 } else { 1 }
    period = next
  }
}

// Whether `open` makes a calendar when C says that these are its years.
fn accepts_years(settings: Settings, years: [FiscalYear]) -> Bool {
  Fiscal.years.answer_next(copy years)
  sim.allow_panics(1)
  tasks.isolated(() => open(settings).years.size == years.size) catch _ { false }
}

test "an answer with a gap or an overlap between two years is stopped" {
  var years = copy open(retailer).years[0..=1]
  slip = each(-1, 0, 1)

  // The whole year moves, so that its length isn't what stops it.
  years[1].first_day = shifted(years[1].first_day, slip)
  years[1].last_day = shifted(years[1].last_day, slip)
  expect accepts_years(retailer, years) == (slip == 0)
}

test "a year whose length wasn't declared is stopped" {
  last = each(17, 18, 19)  // These have 53 weeks, the transition's length and 52 weeks.
  var years = copy open(mover).years[0..=last]
  slip = each(-14, -1, 0, 1, 14)
  years[last].last_day = shifted(years[last].last_day, slip)
  expect accepts_years(mover, years) == (slip == 0)
}

test "a transition that isn't the declared one is stopped" {
  var years = copy open(mover).years[0..=18]
  slip = each(-7, 0, 1)
  years[18].last_day = shifted(years[18].last_day, slip)
  company = each(mover, retailer)
  expect accepts_years(company, years) == (slip == 0 and company == mover)
}

test "an ordinary year in place of the declared transition is stopped" {
  expect not accepts_years(mover, open(retailer).years[0..=18])
}

test "years that are missing or misnumbered are stopped" {
  expect not accepts_years(retailer, open(retailer).years[1..each(1, 3)])
}

// Whether a calendar passes on this answer from C, when it asks for the quarter that has `date`.
fn accepts_containing(answer: Period?, date: Str) -> Bool {
  fiscal = open(mover)
  Fiscal.period_containing.answer_next(answer)
  sim.allow_panics(1)
  tasks.isolated(() => fiscal.period_containing(:quarter, day(date)) == answer) catch _ { false }
}

// The same, when it asks for a quarter by its number.
fn accepts_at(answer: Period?, year: YearIndex, number: PeriodNumber) -> Bool {
  fiscal = open(mover)
  Fiscal.period_at.answer_next(answer)
  sim.allow_panics(1)
  tasks.isolated(() => fiscal.period_at(:quarter, year, number) == answer) catch _ { false }
}

test "a period of another kind is stopped" {
  kind = each(PeriodKind.all)
  answer = open(mover).period_at(kind, 19, 1)
  is_accepted = if each(true, false) {
    accepts_containing(answer, "2018-07-01")
  } else {
    accepts_at(answer, 19, 1)
  }

  expect is_accepted == (kind is :quarter)
}

test "a period of a year that wasn't checked at the start is stopped" {
  year = each(17, 19)  // The two companies' years are the same until the transition.
  answer = open(retailer).period_at(:quarter, year, 1) else panic("the year is in the calendar")
  is_accepted = if each(true, false) {
    accepts_containing(answer, "{answer.first_day}")
  } else {
    accepts_at(answer, year, 1)
  }

  expect is_accepted == (year == 17)
}

test "a period other than the one that was asked for is stopped" {
  year = each(17, 18)
  number = each(1, 2)
  answer = open(mover).period_at(:quarter, year, number)

  // The transition's Q2 stands in for its Q3, but not for its Q1.
  asked = each(1, 2, 3)
  expect accepts_at(answer, 18, asked) == (year == 18 and number == min(asked, 2))
}

test "a period that doesn't have the date is stopped" {
  date = each("2018-06-30", "2018-07-01", "2018-09-29", "2018-09-30")
  expect accepts_containing(open(mover).period_at(:quarter, 19, 1), date)
    == (date == "2018-07-01" or date == "2018-09-29")
}

test "C can't refuse a date that's in the calendar" {
  date = each("2000-01-29", "2000-01-30", "9999-06-26", "9999-06-27")
  expect accepts_containing(none, date) == (date == "2000-01-29" or date == "9999-06-27")
}

test "C can't refuse the calendar's last year" {
  past = each(0, 1)
  expect accepts_at(none, open(mover).years.size - 1 + past, 1) == (past == 1)
}

// C's answers are tested against their type in the same way.
fn can_relabel(
  period: Period,
  kind: PeriodKind,
  number: PeriodNumber,
  start: Int,
  end: Int,
) -> Bool {
  sim.allow_panics(1)
  (first_day, last_day) = (shifted(period.first_day, start), shifted(period.last_day, end))
  tasks.isolated(
    () => Period { ..period, kind, number, first_day, last_day }.has(first_day)
  ) catch _ {
    false
  }
}

test "a period can't have another kind's dates, another number's or a wrong one" {
  quarter = open(mover).period_at(:quarter, 19, 2) else panic("the year is in the calendar")
  (kind, number, start, end) = (each(PeriodKind.all), each(1, 2, 4), each(0, 1), each(-7, 0))
  expect can_relabel(quarter, kind, number, start, end)
    == (kind is :quarter and number == 2 and start == 0 and end == 0)
}

// The other tests number weekdays and months by their order in settings.stet, as calendar.c does.
fn end_of_2024(weekday: Str, month: Str) -> Date {
  year_end = `{"method": "last", "weekday": "` + weekday + `", "month": "` + month + `"}`
  open(settings.parse(`{"first_year": 2024, "year_end": ` + year_end + `}`)).years[0].last_day
}

test "the settings' names mean the right weekdays and months" {
  expect "monday tuesday wednesday thursday friday saturday sunday".words()
      .map(name => Int(end_of_2024(name, "january").day))
    == [29, 30, 31, 25, 26, 27, 28]
  for at, name in time.month_names {
    expect end_of_2024("monday", name.lower_ascii()).month == at + 1
  }
}
