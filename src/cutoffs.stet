// Places a rule's cutoff for a trigger date.

part cutoff_rule, proofs/cutoffs

import time { Date }
import ./calendar { Calendar, Fiscal, FiscalYear, Period, YearIndex, days_in_52_weeks }
import ./rules { Rule, Years }

pub data Cutoff {
  date: Date,            // The last day on which the record has to be kept.
  passed_over: Period?,  // The period after the trigger's, if it was too short to count from.
  counted_from: Period,
  counted_to: Period,
  is_extended: Bool,  // The count went on to a later period, to make up for a transition year.
  // The 53-week and transition years whose ends were passed between the trigger and the close.
  unusual_years: List<FiscalYear>,
}

pub table OutOfRange | message: Str {
  trigger            | "the trigger is outside the fiscal calendar"
  cutoff             | "the cutoff is after the fiscal calendar's last year, in 9999"
}

// February 29 goes forward to March 1 in a year that lacks it, since February 28 would be a day
// short.
fn anniversary(trigger: Date, years: Years) -> Date? {
  claim (result is none) == (trigger.year + years > 9999)
  claim if result is some(day) {
    every date: Date { has_served(trigger, years, date) == (date >= day) }
  }

  year = trigger.year + years
  Date.of(year, trigger.month, trigger.day) else Date.of(year, 3, 1)
}

// Finds the period that the years are counted from, given the one that the trigger is in. It also
// returns the short period that it passed over, if there was one.
fn find_start(fiscal: Calendar, start: rules.Start, own: Period) -> (Period, Period?)? {
  proved require fiscal.has(own)
  claim if result is some((from, passed_over)) {
    counts_from(fiscal, start, own, from)
      and is_passed_over(fiscal, own.last_day, from, passed_over)
  }

  claim if result is none {
    every from: Period { not counts_from(fiscal, start, own, from) }
  }

  if start is :own_period { return (own, none) }

  proof calendar.all_inside(fiscal)
  next = try fiscal.period_after(own)
  proof calendar.none_between(fiscal, own, next)
  if not next.is_short() { return (next, none) }

  // A short period ends the only transition year, so the one after it is full length.
  full = try fiscal.period_after(next)
  proof calendar.none_between(fiscal, next, full)
  proof short_ends_transition(fiscal, next, full)
  (full, next)
}

// Finds the same period this many fiscal years later. If a transition year leaves that less than
// full years, it finds the first period that makes them up, and also returns true.
fn count_years(fiscal: Calendar, from: Period, years: Years) -> (Period, Bool)? {
  proved require fiscal.has(from)
  claim if result is some((to, is_extended)) { is_end(fiscal, from, years, to, is_extended) }
  claim if result is none { not has_end(fiscal, from, years) }

  claim if result is some((to, is_extended)) {
    fiscal.has(to)
      and time.days_between(from.last_day, to.last_day) >= years * 52 * 7
      and 0 <= to.year.index - from.year.index - years <= Int(is_extended)
  }

  claim if result is some((to, true)) { passes_transition(fiscal, from, to) }

  same = try fiscal.period_at(from.kind, try YearIndex.of(from.year.index + years), from.number)

  // The 53rd weeks are owed as well, or enough of them would hide a transition's shortfall.
  long_years = fiscal.years[from.year.index..=same.year.index].count(year => {
    year.has_53_weeks() and from.last_day < year.last_day <= same.last_day
  })

  proof extra_weeks_are_near(fiscal, from, same)
  prove long_years == extra_weeks(fiscal.years, from, same)

  owed = years * days_in_52_weeks + long_years * 7
  proof end_needs_room(fiscal, from, years, same)
  proof calendar.counting_days(from.last_day, owed)
  earliest = try from.last_day.plus_days(owed)
  if same.last_day >= earliest { return (same, false) }

  proof calendar.is_inside(fiscal, same)
  later = try fiscal.period_containing(from.kind, earliest)
  proof extension_is_short(fiscal, from, years, same, later)
  (later, true)
}

// A 53rd week comes at the end of its year, and so does a transition year's shortfall. So a year
// only moves a close that's on or after its last day.
fn moves_close(year: FiscalYear, close: Date) -> Bool {
  (year.is_transition or year.has_53_weeks()) and year.last_day <= close
}

pub fn place(fiscal: Calendar, rule: Rule, trigger: Date) -> Cutoff uses Fiscal {
  // The whole rule, which is in cutoff_rule.stet.
  claim if succeeds { is_cutoff(fiscal, rule, trigger, result) }

  // When it refuses. Nothing is refused if the calendar has a cutoff for it.
  claim if fails {
    every cutoff: Cutoff { not is_cutoff(fiscal, rule, trigger, cutoff) }
  }

  claim (fails OutOfRange.trigger) == (trigger < fiscal.first_day() or trigger > fiscal.last_day())

  // The calendar-year minimum. This repeats a part of the rule, since it's the program's main
  // promise, and has to outlast any change to the rest.
  claim if succeeds { has_served(trigger, rule.years, result.date) }

  // The rest are consequences of the rule, which it doesn't state itself. They would catch a slip
  // in it that kept a record for too short or too long a time.

  // Each year that's counted is at least 52 weeks.
  claim if succeeds {
    time.days_between(result.counted_from.last_day, result.date) >= rule.years * 52 * 7
  }

  // With "after", no day up to the trigger counts toward the years.
  claim if succeeds and rule.start is :next_period { result.counted_from.first_day > trigger }

  // With "after", a record is kept for a whole ordinary period on top of its years.
  claim if succeeds and rule.start is :next_period {
    time.days_between(trigger, result.date)
      >= (usual_weeks(result.counted_from) + rule.years * 52) * 7
  }

  // Only a transition makes the count longer, and never by more than one fiscal year.
  claim if succeeds and result.is_extended {
    passes_transition(fiscal, result.counted_from, result.counted_to)
      and 0 <= result.counted_to.year.index - result.counted_from.year.index - rule.years <= 1
  }

  proof start_needs_trigger(fiscal, rule, trigger)
  own_period = fiscal.period_containing(rule.period, trigger) else fail OutOfRange.trigger
  proof start_is_fixed(fiscal, rule, trigger, own_period)
  (counted_from, passed_over) =
    find_start(fiscal, rule.start, own_period) else fail OutOfRange.cutoff

  proof cutoff_needs_end(fiscal, rule, trigger, counted_from)
  (counted_to, is_extended) =
    count_years(fiscal, counted_from, rule.years) else fail OutOfRange.cutoff
  close = counted_to.last_day
  minimum = anniversary(trigger, rule.years) else fail OutOfRange.cutoff
  proof calendar.dates_in_order(close, minimum)

  proof calendar.periods_in_order(fiscal, counted_from, own_period)
  proof unusual_years_are_near(fiscal, own_period, trigger, counted_to)
  years = fiscal.years[own_period.year.index..=counted_to.year.index]
  Cutoff {
    date: if close < minimum { minimum } else { close },
    passed_over,
    counted_from,
    counted_to,
    is_extended,
    unusual_years: years.filter(year => moves_close(year, close)),
  }
}

// Says what made this cutoff differ from a count of ordinary 52-week years.
pub fn Cutoff.notes(self) -> List<Text> {
  var notes = @unusual_years.map(year => {
    if year.is_transition {
      "{year.name()} is a transition year of {year.days().with_noun("day", "days")}"
    } else {
      "{year.name()} has 53 weeks"
    }
  })

  if @passed_over is some(period) {
    notes.push("passed over {period.name()} because it is short")
  }

  if @is_extended {
    notes.push("counted to a later close to make up for the transition")
  }

  extra_days = time.days_between(@counted_to.last_day, @date)
  if extra_days > 0 {
    extra = extra_days.with_noun("day", "days")
    notes.push("kept {extra} past the fiscal close to make full calendar years")
  }

  notes
}
