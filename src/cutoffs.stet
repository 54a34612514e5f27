// Places a rule's cutoff for a trigger date.

part proofs/cutoffs

import time { Date }
import ./calendar { Calendar, Fiscal, FiscalYear, Period, YearIndex, days_in_52_weeks }
import ./rules { Rule, Years }

pub data Cutoff {
  date: Date,  // The last day on which the record has to be kept.
  counted_from: Period,
  counted_to: Period,
  is_extended: Bool,  // The count went on to a later period, to make up for a transition year.
  // The 53-week and transition years whose ends were passed between the trigger and the close.
  unusual_years: List<FiscalYear>,
}

pub table OutOfRange | message: Str {
  trigger            | "the trigger is outside the fiscal calendar"
  cutoff             | "the cutoff is after the fiscal calendar's last year, in 9999"
}

// Whether a record that's kept through `date` has had this many whole calendar years.
spec fn has_served(trigger: Date, years: Int, date: Date) -> Bool {
  if date.year != trigger.year + years { return date.year > trigger.year + years }
  if date.month != trigger.month { return date.month > trigger.month }
  date.day >= trigger.day
}

// February 29 goes forward to March 1 in a year that lacks it, since February 28 would be a day
// short.
fn anniversary(trigger: Date, years: Years) -> Date? {
  claim (result is none) == (trigger.year + years > 9999)
  claim if result is some(day) {
    every date: Date { has_served(trigger, years, date) == (date >= day) }
  }

  year = trigger.year + years
  Date.of(year, trigger.month, trigger.day) else Date.of(year, 3, 1)
}

// Whether `from` is the period that the rule counts from: the one that the trigger is in, or with
// "after", the one that starts on the day after that one closes.
spec fn is_start(fiscal: Calendar, rule: Rule, trigger: Date, from: Period) -> Bool {
  fiscal.has(from) and from.kind == rule.period and match rule.start {
    :own_period => from.first_day <= trigger <= from.last_day
    :next_period => any own: Period {
      fiscal.has(own)
        and own.kind == rule.period
        and own.first_day <= trigger <= own.last_day
        and time.days_between(own.last_day, from.first_day) == 1
    }
  }
}

// Whether `same` is the same period as `from`, this many fiscal years later. In a transition year
// that's too short to have that period, it's the last one.
spec fn is_same_period(fiscal: Calendar, from: Period, years: Int, same: Period) -> Bool {
  fiscal.has(same)
    and same.kind == from.kind
    and same.year.index == from.year.index + years
    and (same.number == from.number
      or (same.number < from.number and same.last_day == same.year.last_day))
}

// The 53rd weeks that come after one period's close, up to the other's.
spec fn extra_weeks(years: [FiscalYear], from: Period, to: Period) -> Int {
  years.count(year => {
    time.days_between(year.first_day, year.last_day) + 1 == 53 * 7
      and from.last_day < year.last_day <= to.last_day
  })
}

// Whether `to` is where a count of years ends. The count is owed 52 weeks for each year, and the
// 53rd weeks up to the same period. It ends at that period if that's enough, and otherwise at the
// first close that is.
spec fn is_end(fiscal: Calendar, from: Period, years: Int, to: Period, is_extended: Bool) -> Bool {
  any same: Period {
    owed = (years * 52 + extra_weeks(fiscal.years, from, same)) * 7
    is_same_period(fiscal, from, years, same)
      and fiscal.has(to)
      and to.kind == from.kind
      and time.days_between(from.last_day, to.last_day) >= owed
      and is_extended == (time.days_between(from.last_day, same.last_day) < owed)
      and if is_extended {
        time.days_between(from.last_day, to.first_day) <= owed
      } else {
        to == same
      }
  }
}

spec fn passes_transition(fiscal: Calendar, from: Period, to: Period) -> Bool {
  any year in fiscal.years {
    year.is_transition and from.last_day <= year.last_day <= to.last_day
  }
}

// Finds the same period this many fiscal years later. If a transition year leaves that short of
// full years, it finds the first period that isn't short, and also returns true.
fn count_years(fiscal: Calendar, from: Period, years: Years) -> (Period, Bool)? {
  proved require fiscal.has(from)
  claim if result is some((to, is_extended)) { is_end(fiscal, from, years, to, is_extended) }
  claim if result is some((to, _)) { 0 <= to.year.index - from.year.index - years <= 1 }
  claim if result is some((to, true)) { passes_transition(fiscal, from, to) }

  same = try fiscal.period_at(from.kind, try YearIndex.of(from.year.index + years), from.number)

  // The 53rd weeks are owed as well, or enough of them would hide a transition's shortfall.
  long_years = fiscal.years[from.year.index..=same.year.index].count(year => {
    year.has_53_weeks() and from.last_day < year.last_day <= same.last_day
  })

  proof extra_weeks_are_near(fiscal, from, same)
  prove long_years == extra_weeks(fiscal.years, from, same)

  owed = years * days_in_52_weeks + long_years * 7
  earliest = try from.last_day.plus_days(owed)
  proof time.date_round_trip_from_day(from.last_day.day_number() + owed)
  prove time.days_between(from.last_day, earliest) == owed
  proof calendar.dates_in_order(earliest, same.last_day)
  if same.last_day >= earliest { return (same, false) }

  later = try fiscal.period_containing(from.kind, earliest)
  proof calendar.dates_in_order(later.first_day, earliest)
  proof calendar.dates_in_order(earliest, later.last_day)
  proof extension_is_short(fiscal, from, years, same, later)
  (later, true)
}

// A 53rd week comes at the end of its year, and so does a transition year's shortfall. So a year
// only moves a close that's on or after its last day.
fn moves_close(year: FiscalYear, close: Date) -> Bool {
  (year.is_transition or year.has_53_weeks()) and year.last_day <= close
}

// The years that aren't 52 weeks long, and end on or between these dates.
spec fn unusual_between(years: [FiscalYear], first: Date, last: Date) -> [FiscalYear] {
  years.filter(
    year => time.days_between(year.first_day, year.last_day) + 1 != 52 * 7
      and first <= year.last_day <= last
  )
}

pub fn place(fiscal: Calendar, rule: Rule, trigger: Date) -> Cutoff uses Fiscal {
  claim (fails OutOfRange.trigger) == (trigger < fiscal.first_day() or trigger > fiscal.last_day())
  claim if succeeds { is_start(fiscal, rule, trigger, result.counted_from) }
  claim if succeeds {
    is_end(fiscal, result.counted_from, rule.years, result.counted_to, result.is_extended)
  }

  claim if succeeds {
    result.unusual_years == unusual_between(fiscal.years, trigger, result.counted_to.last_day)
  }

  // With "after", no day up to the trigger counts toward the years.
  claim if succeeds and rule.start is :next_period { result.counted_from.first_day > trigger }

  // Whatever the C calendar answers, retention isn't shortened.
  claim if succeeds { has_served(trigger, rule.years, result.date) }
  claim if succeeds { result.date >= result.counted_to.last_day }
  claim if succeeds {
    time.days_between(result.counted_from.last_day, result.date) >= rule.years * 52 * 7
  }

  claim if succeeds and not result.is_extended {
    result.counted_to.year.index == result.counted_from.year.index + rule.years
  }

  // Only a transition makes the count longer, and never by more than one fiscal year.
  claim if succeeds and result.is_extended {
    passes_transition(fiscal, result.counted_from, result.counted_to)
      and 0 <= result.counted_to.year.index - result.counted_from.year.index - rule.years <= 1
  }

  // A record is only kept past the close for as long as the calendar years need.
  claim if succeeds {
    every date: Date {
      if has_served(trigger, rule.years, date) and date >= result.counted_to.last_day {
        result.date <= date
      }
    }
  }

  own_period = fiscal.period_containing(rule.period, trigger) else fail OutOfRange.trigger
  counted_from = match rule.start {
    :own_period => own_period
    :next_period => fiscal.period_after(own_period) else fail OutOfRange.cutoff
  }

  (counted_to, is_extended) =
    count_years(fiscal, counted_from, rule.years) else fail OutOfRange.cutoff
  close = counted_to.last_day
  minimum = anniversary(trigger, rule.years) else fail OutOfRange.cutoff
  proof calendar.dates_in_order(close, minimum)

  proof calendar.periods_in_order(fiscal, counted_from, own_period)
  proof unusual_years_are_near(fiscal, own_period, trigger, counted_to)
  years = fiscal.years[own_period.year.index..=counted_to.year.index]
  Cutoff {
    date: if close < minimum { minimum } else { close },
    counted_from,
    counted_to,
    is_extended,
    unusual_years: years.filter(year => moves_close(year, close)),
  }
}

// Says what made this cutoff differ from a count of ordinary 52-week years.
pub fn Cutoff.notes(self) -> List<Text> {
  var notes = @unusual_years.map(year => {
    if year.is_transition {
      "{year.name()} is a transition year of {year.days().with_noun("day", "days")}"
    } else {
      "{year.name()} has 53 weeks"
    }
  })

  if @is_extended {
    notes.push("counted to a later close to make up for the transition")
  }

  extra_days = time.days_between(@counted_to.last_day, @date)
  if extra_days > 0 {
    extra = extra_days.with_noun("day", "days")
    notes.push("kept {extra} past the fiscal close to make full calendar years")
  }

  notes
}
