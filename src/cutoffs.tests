import ./calendar { PeriodKind }
import ./samples { Company, day, mover, plain_year_end, retailer, shifted }
import ./settings { Settings }

// The cutoff, the periods' names and the notes, on one line.
fn outcome(company: Settings, rule: Str, trigger: Str) -> Text {
  cutoff = place(calendar.open(company), rules.parse(rule), day(trigger))
  periods =
    [cutoff.counted_from, cutoff.counted_to].map(period => "{period.year.name()}/{period.number}")
  (["{cutoff.date}"] + periods + cutoff.notes()).join("; ")
}

test "fiscal year end plus seven" {
  expect outcome(retailer, "fiscal year end plus seven", "2019-03-15")
    == "2027-01-30; FY2020/1; FY2027/1; FY2024 has 53 weeks"
}

test "the quarter after a trigger is the next one, even in the next year" {
  rule = "close of the fiscal quarter after termination plus three"
  expect outcome(retailer, rule, "2019-03-15") == "2022-07-30; FY2020/2; FY2023/2"
  expect outcome(retailer, rule, "2018-02-03")
    == "2021-05-01; FY2019/1; FY2022/1; FY2018 has 53 weeks"
}

test "a 53-week year gets no note if the close comes before its extra week" {
  expect outcome(retailer, "fiscal quarter end plus 1", "2022-09-01")
    == "2023-10-28; FY2023/3; FY2024/3"
  expect outcome(retailer, "fiscal quarter end plus 1", "2022-12-01")
    == "2024-02-03; FY2023/4; FY2024/4; FY2024 has 53 weeks"
}

const transition_note = "TY2018 is a transition year of 147 days"
const made_up = "{transition_note}; counted to a later close to make up for the transition"

test "a transition year doesn't shorten retention" {
  expect outcome(mover, "fiscal year end plus 2", "2016-12-01")
    == "2019-06-29; FY2017/1; FY2019/1; FY2018 has 53 weeks; {made_up}"
  expect outcome(mover, "close of the fiscal quarter after termination plus three", "2017-09-12")
    == "2021-03-27; FY2018/4; FY2021/3; FY2018 has 53 weeks; {made_up}"
}

test "the 53rd weeks of a long rule don't hide the transition" {
  expect outcome(mover, "fiscal year end plus 200", "2016-02-01")
    .starts_with("2217-06-28; FY2017/1; FY2217/1; ")
}

test "a trigger inside the transition year" {
  expect outcome(mover, "fiscal year end plus 3", "2018-03-01")
    == "2021-06-26; TY2018/1; FY2021/1; {transition_note}"
  expect outcome(mover, "fiscal quarter end plus 3", "2018-03-01")
    == "2021-06-26; TY2018/1; FY2021/4; {made_up}"
}

test "52-week years don't shorten it either" {
  expect outcome(retailer, "fiscal year end plus 1", "2020-02-01")
    == "2021-02-01; FY2020/1; FY2021/1; kept 2 days past the fiscal close to make full calendar years"
}

test "a trigger on February 29 is kept through March 1" {
  expect outcome(retailer, "fiscal month end plus 1", "2020-02-29")
    == "2021-03-01; FY2021/1; FY2022/1; kept 2 days past the fiscal close to make full calendar years"
  expect anniversary(day("2020-02-29"), 4) == day("2024-02-29")
}

test "plus zero is the close itself" {
  expect outcome(retailer, "fiscal year end plus 0", "2020-02-01")
    == "2020-02-01; FY2020/1; FY2020/1"
}

test "dates at the ends of the calendar" {
  expect outcome(
    retailer,
    "fiscal year end plus 7",
    each("2000-01-29", "9999-01-31"),
  ) fails :trigger
  expect outcome(retailer, "fiscal year end plus 0", "9999-01-30")
    == "9999-01-30; FY9999/1; FY9999/1"
  expect outcome(retailer, "fiscal year end plus {each(7980, 9999)}", "2019-03-15") fails :cutoff
  expect outcome(retailer, "end of the fiscal year after expiry plus 0", "9999-01-30") fails :cutoff
}

// The plain model lists every close of the first fourteen years, and asks the C calendar nothing.
data Close { year: Int, number: Int, date: Date, ends_week_53: Bool }

table plain_weeks(kind: PeriodKind) -> List<Int> {
  :year    => [52]
  :quarter => [13, 13, 13, 13]
  :month   => [4, 4, 5, 4, 4, 5, 4, 4, 5, 4, 4, 5]
}

// The day before the calendar starts, and then each year's last day.
fn plain_year_ends(company: Settings) -> List<Date> {
  old_ends = List.filled_by(15, n => plain_year_end(company.year_end, company.first_year - 1 + n))
  transition = company.transition else return old_ends
  new_ends =
    List.filled_by(15, n => plain_year_end(transition.new_year_end, company.first_year + n))
  old_ends.filter(end => end < transition.first_day)
    + new_ends.filter(end => end >= transition.first_day)
}

fn plain_closes(year_ends: [Date], kind: PeriodKind) -> List<Close> {
  var closes = List<Close>()
  weeks = plain_weeks(kind)
  for year in 1..year_ends.size {
    for number in 1..=weeks.size {
      date = shifted(year_ends[year - 1], 7 * weeks[..number].sum())
      is_last = number == weeks.size or date >= year_ends[year]
      ends_week_53 = is_last and time.days_between(year_ends[year - 1], year_ends[year]) == 53 * 7
      closes.push(Close {
        year,
        number,
        date: if is_last { year_ends[year] } else { date },
        ends_week_53,
      })

      if is_last { break }
    }
  }

  closes
}

fn plain_cutoff(closes: [Close], rule: Rule, trigger: Date) -> Date {
  ahead = closes.filter(close => close.date >= trigger)
  from = ahead[if rule.start is :next_period { 1 } else { 0 }]
  same = closes.last_where(
    close => close.year == from.year + rule.years and close.number <= from.number
  ) else panic("the model has enough years")
  weeks = 52 * rule.years
    + closes.count(close => close.ends_week_53 and from.date < close.date <= same.date)
  to = closes.first_where(
    close => close.date >= same.date and time.days_between(from.date, close.date) / 7 >= weeks
  ) else panic("the model has enough years")

  var date = to.date
  while (date.year - rule.years, date.month, date.day)
      < (Int(trigger.year), trigger.month, trigger.day) {
    date = shifted(date, 1)
  }

  date
}

type FewYears = Int where 0 <= it <= 5

test "matches the plain model on both sides of each close" (
  company: Company,
  period: PeriodKind,
  start: rules.Start,
  years: FewYears,
) {
  fiscal = calendar.open(company.settings())
  rule = Rule { period, start, years }
  closes = plain_closes(plain_year_ends(company.settings()), period)
  for close in closes.filter(close => close.year <= 5) {
    for trigger in [close.date, shifted(close.date, 1)] {
      expect place(fiscal, rule, trigger).date == plain_cutoff(closes, rule, trigger)
    }
  }
}

test "a later trigger never gives an earlier cutoff, and asking again gives the same one" {
  set_time_limit(120s)
  rule = Rule { period: each(PeriodKind.all), start: each(rules.Start.all), years: each(0, 1, 3) }
  fiscal = calendar.open(mover)
  triggers = day("2014-01-01").through(day("2019-12-31"))
  cutoffs = triggers.map(trigger => place(fiscal, rule, trigger))
  expect cutoffs.map(cutoff => cutoff.date).is_sorted()

  other = calendar.open(mover)
  for at, trigger in reverse triggers { expect place(other, rule, trigger) == cutoffs[at] }
}
