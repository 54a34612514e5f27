import ./samples { Company, day, mover, plain_year_end, retailer }
import ./settings { Transition, YearEnd }

fn FiscalYear.summary(self) -> Text { "{@name()} {@first_day} {@last_day} {@days()}" }

test "the retail calendar has its published 53-week years" {
  long_years = open(retailer).years(1, 29).filter(year => year.has_53_weeks())
  expect long_years.map(year => "{year.last_day}").join(" ")
    == "2007-02-03 2013-02-02 2018-02-03 2024-02-03 2029-02-03"
}

test "a transition year joins the old year end to the new one" {
  expect open(mover).years(17, 19).map(year => year.summary()) == [
    "FY2018 2017-01-29 2018-02-03 371",
    "TY2018 2018-02-04 2018-06-30 147",
    "FY2019 2018-07-01 2019-06-29 364",
  ]
}

test "a year that ends just after December is named for that December" {
  new_year_end = YearEnd { method: :nearest, weekday: :saturday, month: :december }
  transition = Transition { first_day: day("2020-02-02"), days: 336, new_year_end }
  expect open(Settings { ..retailer, transition }).years(20, 21).map(year => year.summary())
    == ["TY2020 2020-02-02 2021-01-02 336", "FY2021 2021-01-03 2022-01-01 364"]
}

fn mover_with(first_day: Str, days: settings.TransitionDays) -> Settings {
  transition = mover.transition else panic("it has one")
  Settings { ..mover, transition: Transition { ..transition, first_day: day(first_day), days } }
}

test "a transition that would leave a gap or an overlap is refused" {
  start = each("2018-02-03", "2018-02-05", "1990-02-04", "0000-01-01", "9999-12-31")
  expect open(mover_with(start, 147)) fails :transition_start
  expect open(mover_with("2018-02-04", each(1, 140, 146, 148, 363))) fails :transition_end
}

test "a transition can't end after 9999" {
  new_year_end = YearEnd { method: :nearest, weekday: :saturday, month: :december }
  transition = Transition { first_day: day("9999-01-31"), days: 336, new_year_end }
  expect open(Settings { ..retailer, transition }) fails :transition_end
}

test "every year ends where the company's rule says" (company: Company) {
  settings = company.settings()
  var rule = company.before
  for year in open(settings).years(0, 30) {
    if year.is_transition { rule = company.after }
    expect year.is_transition == (year.index == 3 and settings.transition is not none)
    expect year.last_day == plain_year_end(rule, year.named_for)
  }
}

test "the calendar can run from the year 1 to the last that ends by 9999" {
  year_end = YearEnd { method: each(:last, :nearest), weekday: :saturday, month: :december }
  years = open(Settings { first_year: 1, year_end, transition: none }).all_years()

  // 9999 ends on a Friday, so the nearest Saturday is in 10000.
  expect years.size == if year_end.method is :last { 9999 } else { 9998 }
  for year in years[..9998] {
    expect year.last_day == plain_year_end(year_end, year.index + 1)
  }
}
