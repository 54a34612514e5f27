// The company's fiscal calendar. It's kept by the C module in c/, which calendar.c connects to this
// port. Nothing is proved about C, so its answers are checked here as they arrive.

part proofs/calendar

import time { Date }
import ./settings { Settings }

pub const days_in_52_weeks = 364
const days_in_53_weeks = 371

// A fiscal year's place in the calendar, where the first year is 0.
pub type YearIndex = Int where 0 <= it <= 9999

pub data FiscalYear {
  index: YearIndex,
  named_for: time.Year,  // The calendar year of its year-end month.
  is_transition: Bool,
  first_day: Date,
  last_day: Date,
}

pub fn FiscalYear.name(self) -> Text {
  prefix = if @is_transition { "TY" } else { "FY" }
  "{prefix}{@named_for}"
}

pub fn FiscalYear.days(self) -> Int { time.days_between(@first_day, @last_day) + 1 }

pub fn FiscalYear.has_53_weeks(self) -> Bool { @days() == days_in_53_weeks }

fn FiscalYear.follows(self, previous: FiscalYear) -> Bool {
  time.days_between(previous.last_day, @first_day) == 1
}

fn FiscalYear.is_as_declared(self, settings: Settings) -> Bool {
  if settings.transition is some(transition) and transition.first_day == @first_day {
    @is_transition and @days() == transition.days
  } else {
    not @is_transition and (@days() == days_in_52_weeks or @has_53_weeks())
  }
}

pub type PeriodKind = year | quarter | month
pub type PeriodNumber = Int where 1 <= it <= 12
type PeriodCount = Int where 0 <= it <= 12

// The days in an ordinary year's first `count` periods, leaving out any 53rd week.
fn PeriodKind.days_in_first(self, count: PeriodCount) -> Int {
  match self {
    :year => count * days_in_52_weeks
    :quarter => count * 13 * 7
    :month => (count / 3 * 13 + count % 3 * 4) * 7
  }
}

// The last period takes in a 53rd week, and a transition year cuts its last one short.
fn FiscalYear.days_in_first(self, kind: PeriodKind, count: PeriodNumber) -> Int {
  usual = kind.days_in_first(count)
  if usual == days_in_52_weeks { @days() } else { min(usual, @days()) }
}

// A period's dates follow from its kind, its year and its number. So C can't pass off a month as a
// quarter, or one quarter as another.
pub data Period {
  kind: PeriodKind,
  year: FiscalYear,
  number: PeriodNumber,  // Its place in its year.
  first_day: Date,
  last_day: Date,
}
  where year.first_day <= first_day <= last_day <= year.last_day
    and kind.days_in_first(number) <= days_in_52_weeks
    and time.days_between(year.first_day, first_day) == kind.days_in_first(number - 1)
    and time.days_between(year.first_day, last_day) + 1 == year.days_in_first(kind, number)

pub fn Period.has(self, date: Date) -> Bool { @first_day <= date <= @last_day }

// Whether this is its year's period with that number, or else the last of a year that ends sooner.
pub fn Period.stands_for(self, number: PeriodNumber) -> Bool {
  @number == number or (@number < number and @year.is_transition and @last_day == @year.last_day)
}

// Whether it has fewer days than the same period of a 52-week year.
pub fn Period.is_short(self) -> Bool {
  time.days_between(@year.first_day, @last_day) + 1 < @kind.days_in_first(@number)
}

pub fn Period.name(self) -> Text {
  match @kind {
    :year => @year.name()
    :quarter => "{@year.name()} Q{@number}"
    :month => "{@year.name()} M{@number}"
  }
}

Period is Shown {
  fn text(self) -> Text { "{@name()} ({@first_day} to {@last_day})" }
}

// The ways in which a declared transition can fail to join the years on either side of it.
pub table Mismatch | message: Str {
  transition_start | "the transition has to start the day after a year end, in or after the first year"
  transition_end   | "the transition's last day has to be a year end under new_year_end"
}

// The calendar as C holds it, unchecked. Other modules get a Calendar in its place.
pub foreign type Engine

pub port Fiscal {
  Engine.build(settings: Settings) -> Engine fails Mismatch

  Engine.years(self) readonly -> List<FiscalYear>
    guarded claim result.size >= 1
    guarded claim every i in 0..result.size { result[i].index == i }
    guarded claim every i in 1..result.size { result[i].follows(result[i - 1]) }

  Engine.period_containing(self, kind: PeriodKind, date: Date) readonly -> Period?
    guarded claim if result is some(period) { period.kind == kind and period.has(date) }

  Engine.period_at(self, kind: PeriodKind, year: YearIndex, number: PeriodNumber) readonly
    -> Period?
    guarded claim if result is some(period) {
      period.kind == kind and period.year.index == year and period.stands_for(number)
    }
}

// A calendar whose years have all been checked. Only `open` makes one.
pub type Calendar {
  engine: Engine,
  pub readonly settings: Settings,
  pub readonly years: List<FiscalYear>,
}
  claim @years.size >= 1
  claim every i in 0..@years.size { @years[i].index == i }
  claim every i in 1..@years.size {
    time.days_between(@years[i - 1].last_day, @years[i].first_day) == 1
  }
  claim every year in @years { has_declared_length(year, @settings) }

// The spec's rule for a year's length, written apart from the code that checks it.
pub spec fn has_declared_length(year: FiscalYear, settings: Settings) -> Bool {
  days = time.days_between(year.first_day, year.last_day) + 1
  if not year.is_transition { return days == 52 * 7 or days == 53 * 7 }
  settings.transition is some(declared)
    and year.first_day == declared.first_day
    and days == declared.days
}

// Builds the calendar, and checks every one of its years before any cutoff is placed.
pub fn open(settings: Settings) -> Calendar {
  claim if succeeds { result.settings == settings }

  engine = Engine.build(settings)
  years = engine.years()
  if not years.all(year => year.is_as_declared(settings)) {
    panic("the C calendar built a year that isn't 52 weeks, 53 weeks or the declared transition")
  }

  Calendar { engine, settings, years }
}

pub fn Calendar.first_day(self) -> Date { @years[0].first_day }

pub fn Calendar.last_day(self) -> Date { @years[@years.size - 1].last_day }

// Whether the period's year is one of those that were checked.
pub fn Calendar.has(self, period: Period) -> Bool {
  period.year.index < @years.size and period.year == @years[period.year.index]
}

// Stops the program unless C's answer agrees with the years that it gave at the start.
fn Calendar.checked(self, answer: Period?, should_exist: Bool) -> Period? {
  agrees = if answer is some(period) { should_exist and @has(period) } else { not should_exist }
  if not agrees {
    panic("the C calendar gave an answer that doesn't agree with its years")
  }

  answer
}

// Returns none if the date is outside the calendar.
pub fn Calendar.period_containing(self, kind: PeriodKind, date: Date) -> Period? {
  claim (result is not none) == (@first_day() <= date <= @last_day())
  claim if result is some(period) { @has(period) and period.kind == kind and period.has(date) }

  @checked(@engine.period_containing(kind, date), @first_day() <= date <= @last_day())
}

// A transition year that's too short to have this period gives its last one. Returns none if the
// year is past the end of the calendar.
pub fn Calendar.period_at(
  self,
  kind: PeriodKind,
  year: YearIndex,
  number: PeriodNumber,
) -> Period? {
  claim (result is not none) == (year < @years.size)
  claim if result is some(period) {
    @has(period) and period.kind == kind and period.year.index == year and period.stands_for(number)
  }

  @checked(@engine.period_at(kind, year, number), year < @years.size)
}

// Returns none if the calendar ends with this period.
pub fn Calendar.period_after(self, period: Period) -> Period? {
  proved require @has(period)
  claim (result is none) == (period.last_day == @last_day())
  claim if result is some(next) {
    @has(next)
      and next.kind == period.kind
      and period.last_day < next.first_day
      and time.days_between(period.last_day, next.first_day) == 1
  }

  proof is_inside(self, period)
  proof counting_days(period.last_day, 1)
  proof dates_in_order(period.last_day, @last_day())
  next = try @period_containing(period.kind, try period.last_day.plus_days(1))
  proof periods_apart(self, period, next)
  next
}
