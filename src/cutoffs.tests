import ./calendar { PeriodKind }
import ./model
import ./samples { Company, day, mover, retailer, shifted }
import ./settings { Settings, Transition, YearEnd }

// The cutoff, the periods' names and the notes, on one line.
fn outcome(company: Settings, rule: Str, trigger: Str) -> Text {
  cutoff = place(calendar.open(company), rules.parse(rule), day(trigger))
  periods =
    [cutoff.counted_from, cutoff.counted_to].map(period => "{period.year.name()}/{period.number}")
  (["{cutoff.date}"] + periods + cutoff.notes()).join("; ")
}

test "fiscal year end plus seven" {
  expect outcome(retailer, "fiscal year end plus seven", "2019-03-15")
    == "2027-01-30; FY2020/1; FY2027/1; FY2024 has 53 weeks"
}

test "the quarter after a trigger is the next one, even in the next year" {
  rule = "close of the fiscal quarter after termination plus three"
  expect outcome(retailer, rule, "2019-03-15") == "2022-07-30; FY2020/2; FY2023/2"
  expect outcome(retailer, rule, "2018-02-03")
    == "2021-05-01; FY2019/1; FY2022/1; FY2018 has 53 weeks"
}

test "a 53-week year gets no note if the close comes before its extra week" {
  expect outcome(retailer, "fiscal quarter end plus 1", "2022-09-01")
    == "2023-10-28; FY2023/3; FY2024/3"
  expect outcome(retailer, "fiscal quarter end plus 1", "2022-12-01")
    == "2024-02-03; FY2023/4; FY2024/4; FY2024 has 53 weeks"
}

const transition_note = "TY2018 is a transition year of 147 days"
const made_up = "{transition_note}; counted to a later close to make up for the transition"

test "a transition year doesn't shorten retention" {
  expect outcome(mover, "fiscal year end plus 2", "2016-12-01")
    == "2019-06-29; FY2017/1; FY2019/1; FY2018 has 53 weeks; {made_up}"
  expect outcome(mover, "close of the fiscal quarter after termination plus three", "2017-09-12")
    == "2021-03-27; FY2018/4; FY2021/3; FY2018 has 53 weeks; {made_up}"
}

test "the 53rd weeks of a long rule don't hide the transition" {
  expect outcome(mover, "fiscal year end plus 200", "2016-02-01")
    .starts_with("2217-06-28; FY2017/1; FY2217/1; ")
}

test "a trigger inside the transition year" {
  expect outcome(mover, "fiscal year end plus 3", "2018-03-01")
    == "2021-06-26; TY2018/1; FY2021/1; {transition_note}"
  expect outcome(mover, "fiscal quarter end plus 3", "2018-03-01")
    == "2021-06-26; TY2018/1; FY2021/4; {made_up}"
}

test "the year after a trigger is never the transition year" {
  rule = "close of the fiscal year after termination plus three"
  expect outcome(retailer, rule, "2018-02-03").starts_with("2022-01-29; FY2019/1; FY2022/1; ")
  expect outcome(mover, rule, "2018-02-03").starts_with("2022-06-25; FY2019/1; FY2022/1; ")
}

test "a month is short by its own usual length" {
  rule = "close of the fiscal month after payment plus 0"
  expect outcome(mover_by(56), rule, "2091-02-10").ends_with("transition year of 56 days")
  expect outcome(mover_by(84), rule, "2091-03-10").ends_with("over TY2091 M3 because it is short")
}

test "a calendar that ends with a short period has no period after it to count from" {
  new_year_end = YearEnd { method: :last, weekday: :saturday, month: :june }
  transition = Transition { first_day: day("9999-01-31"), days: 147, new_year_end }
  company = Settings { ..retailer, transition }
  expect outcome(company, "end of the fiscal year of expiry plus 0", "9999-01-31")
    .starts_with("9999-06-26; TY9999/1; ")
  expect outcome(company, "end of the fiscal year after expiry plus 0", "9999-01-30") fails :cutoff
}

test "a transition that's only a few days short still adds a whole period" {
  year_end = YearEnd { method: :nearest, weekday: :wednesday, month: :july }
  new_year_end = YearEnd { method: :last, weekday: :saturday, month: :july }
  transition = Transition { first_day: day("2017-08-03"), days: 360, new_year_end }
  company = Settings { first_year: 2013, year_end, transition }
  (rule, trigger) = ("fiscal year end plus seven", "2014-01-15")
  expect outcome(company, rule, trigger).starts_with("2022-07-30; FY2014/1; FY2022/1; ")
  expect outcome(Settings { ..company, transition: none }, rule, trigger)
    .starts_with("2021-07-28; FY2014/1; FY2021/1; ")
  expect outcome(company, "fiscal year end plus 0", "2021-01-15").starts_with("2021-07-31; FY2021/")
}

test "a 53rd week that only the extension passes isn't owed" {
  expect outcome(mover, "fiscal month end plus 7", "2017-06-26")
    == "2024-07-27; FY2018/6; FY2025/1; FY2018 has 53 weeks; {transition_note}; FY2024 has 53 weeks; "
      + "counted to a later close to make up for the transition"
}

test "52-week years don't shorten it either" {
  expect outcome(retailer, "fiscal year end plus 1", "2020-02-01")
    == "2021-02-01; FY2020/1; FY2021/1; kept 2 days past the fiscal close to make full calendar years"
}

test "a trigger on February 29 is kept through March 1" {
  expect outcome(retailer, "fiscal month end plus 1", "2020-02-29")
    == "2021-03-01; FY2021/1; FY2022/1; kept 2 days past the fiscal close to make full calendar years"
  expect anniversary(day("2020-02-29"), 4) == day("2024-02-29")
}

test "plus zero is the close itself" {
  expect outcome(retailer, "fiscal year end plus 0", "2020-02-01")
    == "2020-02-01; FY2020/1; FY2020/1"
}

test "dates at the ends of the calendar" {
  expect outcome(
    retailer,
    "fiscal year end plus 7",
    each("2000-01-29", "9999-01-31"),
  ) fails :trigger
  expect outcome(retailer, "fiscal year end plus 0", "9999-01-30")
    == "9999-01-30; FY9999/1; FY9999/1"
  expect outcome(retailer, "fiscal year end plus {each(7980, 9999)}", "2019-03-15") fails :cutoff
  expect outcome(retailer, "end of the fiscal year after expiry plus 0", "9999-01-30") fails :cutoff
}

test "a close in 9999 is refused if the calendar years run past it" {
  year_end = YearEnd { method: :nearest, weekday: :friday, month: :december }
  company = Settings { first_year: 9990, year_end, transition: none }
  expect outcome(company, "fiscal year end plus 2", "9997-12-31")
    == "9999-12-31; FY9997/1; FY9999/1"
  expect outcome(company, "fiscal year end plus 2", "9998-01-01") fails :cutoff
}

// All that a user is told of a cutoff.
fn Cutoff.answer(self) -> model.Answer {
  model.Answer { date: @date, from: "{@counted_from}", to: "{@counted_to}", notes: @notes() }
}

// Tries both sides of each close in the calendar's first years.
fn compare_with_model(company: Settings, rule: Rule, first_years: Int) {
  fiscal = calendar.open(company)
  closes = model.closes(company, rule.period, first_years + rule.years + 4)
  for close in closes.filter(close => close.year <= first_years) {
    for trigger in [close.date, shifted(close.date, 1)] {
      expect place(fiscal, rule, trigger).answer() == model.answer(closes, rule, trigger)
    }
  }
}

type FewYears = Int where 0 <= it <= 5

test "the date, periods and notes match the plain model" (
  company: Company,
  period: PeriodKind,
  start: rules.Start,
  years: FewYears,
) {
  compare_with_model(company.settings(), Rule { period, start, years }, 5)
}

test "long rules match the plain model" {
  rule = Rule {
    period: each(PeriodKind.all),
    start: each(rules.Start.all),
    years: each(7, 30, 200),
  }

  compare_with_model(Settings { ..mover, first_year: 2016 }, rule, 4)
}

// Generated companies seldom have a transition that ends on or beside a close.
test "transitions of awkward lengths match the plain model" {
  company = mover_by(each(1, 27, 28, 29, 84, 90, 91, 92, 273, 363))
  for period in PeriodKind.all {
    for start in rules.Start.all {
      for years in 0..=2 {
        compare_with_model(company, Rule { period, start, years }, 3)
      }
    }
  }
}

// A company with a transition of this length, after its second year.
fn mover_by(days: Int) -> Settings {
  for month in settings.Month.all {
    for weekday in settings.Weekday.all {
      for new_weekday in settings.Weekday.all {
        after = YearEnd { method: :nearest, weekday: new_weekday, month }
        before = YearEnd { ..retailer.year_end, weekday }
        company = Company { first_year: 2090, old_years: 2, before, after }.settings()
        if company.transition?.days == days { return company }
      }
    }
  }

  panic("some company has a transition of {days} days")
}

test "a later trigger never gives an earlier cutoff, and asking again gives the same one" {
  set_time_limit(120s)
  rule = Rule { period: each(PeriodKind.all), start: each(rules.Start.all), years: each(0, 1, 3) }
  fiscal = calendar.open(mover)
  triggers = day("2014-01-01").through(day("2019-12-31"))
  cutoffs = triggers.map(trigger => place(fiscal, rule, trigger))
  expect cutoffs.map(cutoff => cutoff.date).is_sorted()

  other = calendar.open(mover)
  for at, trigger in reverse triggers { expect place(other, rule, trigger) == cutoffs[at] }
}
