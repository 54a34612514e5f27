// Places a rule's cutoff for a trigger date.

part proofs/cutoffs

import time { Date }
import ./calendar { Calendar, Fiscal, FiscalYear, Period, YearIndex, days_in_52_weeks }
import ./rules { Rule, Years }

pub data Cutoff {
  date: Date,  // The last day on which the record has to be kept.
  counted_from: Period,
  counted_to: Period,
  is_extended: Bool,  // The count went on to a later period, to make up for a transition year.
  // The 53-week and transition years whose ends were passed between the trigger and the close.
  unusual_years: List<FiscalYear>,
}

pub table OutOfRange | message: Str {
  trigger            | "the trigger is outside the fiscal calendar"
  cutoff             | "the cutoff is after the fiscal calendar's last year, in 9999"
}

// Whether a record that's kept through `date` has had this many whole calendar years.
spec fn has_served(trigger: Date, years: Int, date: Date) -> Bool {
  if date.year != trigger.year + years { return date.year > trigger.year + years }
  if date.month != trigger.month { return date.month > trigger.month }
  date.day >= trigger.day
}

// February 29 goes forward to March 1 in a year that lacks it, since February 28 would be a day
// short.
fn anniversary(trigger: Date, years: Years) -> Date? {
  claim (result is none) == (trigger.year + years > 9999)
  claim if result is some(day) {
    every date: Date { has_served(trigger, years, date) == (date >= day) }
  }

  year = trigger.year + years
  Date.of(year, trigger.month, trigger.day) else Date.of(year, 3, 1)
}

// Whether `from` is the period that the rule counts from: the one that the trigger is in, or with
// "after", the one that starts on the day after that one closes.
spec fn is_start(fiscal: Calendar, rule: Rule, trigger: Date, from: Period) -> Bool {
  opaque
  fiscal.has(from) and from.kind == rule.period and match rule.start {
    :own_period => from.first_day <= trigger <= from.last_day
    :next_period => any own: Period {
      fiscal.has(own)
        and own.kind == rule.period
        and own.first_day <= trigger <= own.last_day
        and time.days_between(own.last_day, from.first_day) == 1
    }
  }
}

// Whether `same` is the same period as `from`, this many fiscal years later. In a transition year
// that's too short to have that period, it's the last one.
spec fn is_same_period(fiscal: Calendar, from: Period, years: Int, same: Period) -> Bool {
  fiscal.has(same)
    and same.kind == from.kind
    and same.year.index == from.year.index + years
    and (same.number == from.number
      or (same.number < from.number and same.last_day == same.year.last_day))
}

// The 53rd weeks that come after one period's close, up to the other's.
spec fn extra_weeks(years: [FiscalYear], from: Period, to: Period) -> Int {
  years.count(year => {
    time.days_between(year.first_day, year.last_day) + 1 == 53 * 7
      and from.last_day < year.last_day <= to.last_day
  })
}

// A count is owed 52 weeks for each year, and the 53rd weeks up to the same period.
spec fn days_owed(fiscal: Calendar, from: Period, years: Int, same: Period) -> Int {
  (years * 52 + extra_weeks(fiscal.years, from, same)) * 7
}

// A count ends at the same period if that gives what it's owed, or else at the first close that
// does.
spec fn makes_up(
  fiscal: Calendar,
  from: Period,
  years: Int,
  same: Period,
  to: Period,
  is_extended: Bool,
) -> Bool {
  owed = days_owed(fiscal, from, years, same)
  fiscal.has(to)
    and to.kind == from.kind
    and time.days_between(from.last_day, to.last_day) >= owed
    and is_extended == (time.days_between(from.last_day, same.last_day) < owed)
    and if is_extended {
      time.days_between(from.last_day, to.first_day) <= owed
    } else {
      to == same
    }
}

// Whether `to` is where a count of years ends.
spec fn is_end(fiscal: Calendar, from: Period, years: Int, to: Period, is_extended: Bool) -> Bool {
  opaque
  any same: Period {
    is_same_period(fiscal, from, years, same)
      and makes_up(fiscal, from, years, same, to, is_extended)
  }
}

spec fn has_end(fiscal: Calendar, from: Period, years: Int) -> Bool {
  opaque

  claim if result { from.year.index + years < fiscal.years.size }

  any to: Period {
    is_end(fiscal, from, years, to, false) or is_end(fiscal, from, years, to, true)
  }
}

spec fn passes_transition(fiscal: Calendar, from: Period, to: Period) -> Bool {
  any year in fiscal.years {
    year.is_transition and from.last_day <= year.last_day <= to.last_day
  }
}

// Finds the same period this many fiscal years later. If a transition year leaves that short of
// full years, it finds the first period that isn't short, and also returns true.
fn count_years(fiscal: Calendar, from: Period, years: Years) -> (Period, Bool)? {
  proved require fiscal.has(from)
  claim if result is some((to, is_extended)) { is_end(fiscal, from, years, to, is_extended) }
  claim if result is none { not has_end(fiscal, from, years) }

  claim if result is some((to, is_extended)) {
    fiscal.has(to)
      and time.days_between(from.last_day, to.last_day) >= years * 52 * 7
      and 0 <= to.year.index - from.year.index - years <= Int(is_extended)
  }

  claim if result is some((to, true)) { passes_transition(fiscal, from, to) }

  same = try fiscal.period_at(from.kind, try YearIndex.of(from.year.index + years), from.number)

  // The 53rd weeks are owed as well, or enough of them would hide a transition's shortfall.
  long_years = fiscal.years[from.year.index..=same.year.index].count(year => {
    year.has_53_weeks() and from.last_day < year.last_day <= same.last_day
  })

  proof extra_weeks_are_near(fiscal, from, same)
  prove long_years == extra_weeks(fiscal.years, from, same)

  owed = years * days_in_52_weeks + long_years * 7
  proof end_needs_room(fiscal, from, years, same)
  proof calendar.counting_days(from.last_day, owed)
  earliest = try from.last_day.plus_days(owed)
  if same.last_day >= earliest { return (same, false) }

  proof calendar.is_inside(fiscal, same)
  later = try fiscal.period_containing(from.kind, earliest)
  proof extension_is_short(fiscal, from, years, same, later)
  (later, true)
}

// A 53rd week comes at the end of its year, and so does a transition year's shortfall. So a year
// only moves a close that's on or after its last day.
fn moves_close(year: FiscalYear, close: Date) -> Bool {
  (year.is_transition or year.has_53_weeks()) and year.last_day <= close
}

// The years that aren't 52 weeks long, and end on or between these dates.
spec fn unusual_between(years: [FiscalYear], first: Date, last: Date) -> [FiscalYear] {
  years.filter(
    year => time.days_between(year.first_day, year.last_day) + 1 != 52 * 7
      and first <= year.last_day <= last
  )
}

// The whole rule for a cutoff. It depends on nothing but the calendar's years.
spec fn is_cutoff(fiscal: Calendar, rule: Rule, trigger: Date, cutoff: Cutoff) -> Bool {
  close = cutoff.counted_to.last_day
  is_start(fiscal, rule, trigger, cutoff.counted_from)
    and is_end(fiscal, cutoff.counted_from, rule.years, cutoff.counted_to, cutoff.is_extended)
    and cutoff.unusual_years == unusual_between(fiscal.years, trigger, close)
    and cutoff.date >= close
    and has_served(trigger, rule.years, cutoff.date)
    and every date: Date {
      if close <= date < cutoff.date { not has_served(trigger, rule.years, date) }
    }
}

pub fn place(fiscal: Calendar, rule: Rule, trigger: Date) -> Cutoff uses Fiscal {
  claim if succeeds { is_cutoff(fiscal, rule, trigger, result) }

  // Nothing is refused if the calendar has a cutoff for it.
  claim if fails {
    every cutoff: Cutoff { not is_cutoff(fiscal, rule, trigger, cutoff) }
  }

  claim (fails OutOfRange.trigger) == (trigger < fiscal.first_day() or trigger > fiscal.last_day())

  // With "after", no day up to the trigger counts toward the years.
  claim if succeeds and rule.start is :next_period { result.counted_from.first_day > trigger }

  // Whatever the C calendar answers, retention isn't shortened.
  claim if succeeds { has_served(trigger, rule.years, result.date) }
  claim if succeeds { result.date >= result.counted_to.last_day }
  claim if succeeds {
    time.days_between(result.counted_from.last_day, result.date) >= rule.years * 52 * 7
  }

  claim if succeeds and not result.is_extended {
    result.counted_to.year.index == result.counted_from.year.index + rule.years
  }

  // Only a transition makes the count longer, and never by more than one fiscal year.
  claim if succeeds and result.is_extended {
    passes_transition(fiscal, result.counted_from, result.counted_to)
      and 0 <= result.counted_to.year.index - result.counted_from.year.index - rule.years <= 1
  }

  // A record is only kept past the close for as long as the calendar years need.
  claim if succeeds {
    every date: Date {
      if has_served(trigger, rule.years, date) and date >= result.counted_to.last_day {
        result.date <= date
      }
    }
  }

  proof start_needs_trigger(fiscal, rule, trigger)
  own_period = fiscal.period_containing(rule.period, trigger) else fail OutOfRange.trigger
  proof start_needs_room(fiscal, rule, trigger, own_period)
  counted_from = match rule.start {
    :own_period => own_period
    :next_period => fiscal.period_after(own_period) else fail OutOfRange.cutoff
  }

  proof cutoff_needs_end(fiscal, rule, trigger, counted_from)
  (counted_to, is_extended) =
    count_years(fiscal, counted_from, rule.years) else fail OutOfRange.cutoff
  close = counted_to.last_day
  minimum = anniversary(trigger, rule.years) else fail OutOfRange.cutoff
  proof calendar.dates_in_order(close, minimum)

  proof calendar.periods_in_order(fiscal, counted_from, own_period)
  proof unusual_years_are_near(fiscal, own_period, trigger, counted_to)
  years = fiscal.years[own_period.year.index..=counted_to.year.index]
  Cutoff {
    date: if close < minimum { minimum } else { close },
    counted_from,
    counted_to,
    is_extended,
    unusual_years: years.filter(year => moves_close(year, close)),
  }
}

// The rule leaves no choice. So the same rule and trigger always give the same cutoff, whatever C
// answers along the way.
pub proof fn cutoff_is_unique(fiscal: Calendar, rule: Rule, trigger: Date, a: Cutoff, b: Cutoff) {
  require is_cutoff(fiscal, rule, trigger, a), is_cutoff(fiscal, rule, trigger, b)
  claim a == b

  only_start(fiscal, rule, trigger, a.counted_from)
  one_end(
    fiscal, a.counted_from, rule.years, a.counted_to, a.is_extended, b.counted_to, b.is_extended,
  )
}

// Says what made this cutoff differ from a count of ordinary 52-week years.
pub fn Cutoff.notes(self) -> List<Text> {
  var notes = @unusual_years.map(year => {
    if year.is_transition {
      "{year.name()} is a transition year of {year.days().with_noun("day", "days")}"
    } else {
      "{year.name()} has 53 weeks"
    }
  })

  if @is_extended {
    notes.push("counted to a later close to make up for the transition")
  }

  extra_days = time.days_between(@counted_to.last_day, @date)
  if extra_days > 0 {
    extra = extra_days.with_noun("day", "days")
    notes.push("kept {extra} past the fiscal close to make full calendar years")
  }

  notes
}
