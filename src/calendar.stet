// The company's fiscal calendar. It's kept by the C module in c/, which calendar.c connects to this
// port. Nothing is proved about C, so its answers are checked here as they arrive.

import time { Date }
import ./settings { Settings }

pub const days_in_52_weeks = 364
const days_in_53_weeks = 371

// A fiscal year's place in the calendar, where the first year is 0.
pub type YearIndex = Int where 0 <= it <= 9999

pub data FiscalYear {
  index: YearIndex,
  named_for: time.Year,  // The calendar year of its year-end month.
  is_transition: Bool,
  first_day: Date,
  last_day: Date,
}

pub fn FiscalYear.name(self) -> Text {
  prefix = if @is_transition { "TY" } else { "FY" }
  "{prefix}{@named_for}"
}

pub fn FiscalYear.days(self) -> Int { time.days_between(@first_day, @last_day) + 1 }

pub fn FiscalYear.has_53_weeks(self) -> Bool { @days() == days_in_53_weeks }

fn FiscalYear.follows(self, previous: FiscalYear) -> Bool {
  time.days_between(previous.last_day, @first_day) == 1
}

fn FiscalYear.is_as_declared(self, settings: Settings) -> Bool {
  if settings.transition is some(transition) and transition.first_day == @first_day {
    @is_transition and @days() == transition.days
  } else {
    not @is_transition and (@days() == days_in_52_weeks or @has_53_weeks())
  }
}

pub type PeriodKind = year | quarter | month
pub type PeriodNumber = Int where 1 <= it <= 12

pub data Period {
  kind: PeriodKind,
  year: FiscalYear,
  number: PeriodNumber,  // Its place in its year.
  first_day: Date,
  last_day: Date,
} where year.first_day <= first_day <= last_day <= year.last_day

Period is Shown {
  fn text(self) -> Text {
    part = match @kind {
      :year => ""
      :quarter => " Q{@number}"
      :month => " M{@number}"
    }

    "{@year.name()}{part} ({@first_day} to {@last_day})"
  }
}

// The ways in which a declared transition can fail to join the years on either side of it.
pub table Mismatch | message: Str {
  transition_start | "the transition has to start the day after a year end, in or after the first year"
  transition_end   | "the transition's last day has to be a year end under new_year_end"
}

// The calendar as C holds it, unchecked. Other modules get a Calendar in its place.
pub foreign type Engine

pub port Fiscal {
  Engine.build(settings: Settings) -> Engine fails Mismatch

  Engine.years(self) readonly -> List<FiscalYear>
    guarded claim result.size >= 1
    guarded claim every i in 0..result.size { result[i].index == i }
    guarded claim every i in 1..result.size { result[i].follows(result[i - 1]) }

  Engine.period_containing(self, kind: PeriodKind, date: Date) readonly -> Period?
    guarded claim if result is some(period) { period.first_day <= date <= period.last_day }

  Engine.period_at(self, kind: PeriodKind, year: YearIndex, number: PeriodNumber) readonly
    -> Period?
    guarded claim if result is some(period) { period.year.index == year }
    guarded claim if result is some(period) {
      period.number == number
        or (period.year.is_transition and period.last_day == period.year.last_day)
    }
}

// A calendar whose years have all been checked. Only `open` makes one.
pub type Calendar {
  engine: Engine,
  pub readonly settings: Settings,
  pub readonly years: List<FiscalYear>,
}
  claim @years.size >= 1
  claim every i in 0..@years.size { @years[i].index == i }
  claim every i in 1..@years.size {
    time.days_between(@years[i - 1].last_day, @years[i].first_day) == 1
  }
  claim every year in @years { has_declared_length(year, @settings) }

// The spec's rule for a year's length, written apart from the code that checks it.
pub spec fn has_declared_length(year: FiscalYear, settings: Settings) -> Bool {
  days = time.days_between(year.first_day, year.last_day) + 1
  if not year.is_transition { return days == 52 * 7 or days == 53 * 7 }
  settings.transition is some(declared)
    and year.first_day == declared.first_day
    and days == declared.days
}

// Builds the calendar, and checks every one of its years before any cutoff is placed.
pub fn open(settings: Settings) -> Calendar {
  claim if succeeds { result.settings == settings }

  engine = Engine.build(settings)
  years = engine.years()
  if not years.all(year => year.is_as_declared(settings)) {
    panic("the C calendar built a year that isn't 52 weeks, 53 weeks or the declared transition")
  }

  Calendar { engine, settings, years }
}

// Returns none if the date is outside the calendar.
pub fn Calendar.period_containing(self, kind: PeriodKind, date: Date) -> Period? {
  @engine.period_containing(kind, date)
}

// A transition year that's too short to have this period gives its last one. Returns none if the
// year is past the end of the calendar.
pub fn Calendar.period_at(
  self,
  kind: PeriodKind,
  year: YearIndex,
  number: PeriodNumber,
) -> Period? {
  @engine.period_at(kind, year, number)
}
