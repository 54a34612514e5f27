// What a cutoff has to be, for the claims in cutoffs.stet. None of this runs.
part of cutoffs

// Whether a record that's kept through `date` has had this many whole calendar years.
pub spec fn has_served(trigger: Date, years: Int, date: Date) -> Bool {
  if date.year != trigger.year + years { return date.year > trigger.year + years }
  if date.month != trigger.month { return date.month > trigger.month }
  date.day >= trigger.day
}

// The weeks that this period has in a 52-week year.
spec fn usual_weeks(period: Period) -> Int {
  match period.kind {
    :year => 52
    :quarter => 13
    :month => if period.number % 3 == 0 { 5 } else { 4 }
  }
}

spec fn is_full_length(period: Period) -> Bool {
  time.days_between(period.first_day, period.last_day) + 1 >= usual_weeks(period) * 7
}

// Whether `period` is of the same kind as `from`, and starts after `date` but before `from` does.
spec fn starts_between(fiscal: Calendar, date: Date, from: Period, period: Period) -> Bool {
  fiscal.has(period) and period.kind == from.kind and date < period.first_day < from.first_day
}

// Whether `from` is the first full-length period of its kind that starts after this close.
spec fn is_first_full_after(fiscal: Calendar, close: Date, from: Period) -> Bool {
  close < from.first_day and is_full_length(from) and every other: Period {
    if starts_between(fiscal, close, from, other) { not is_full_length(other) }
  }
}

// Whether the years are counted from `from`, for a trigger in `own`: from that period itself, or
// with "after", from the first full-length one that starts after it closes.
spec fn counts_from(fiscal: Calendar, start: rules.Start, own: Period, from: Period) -> Bool {
  fiscal.has(from) and from.kind == own.kind and match start {
    :own_period => from == own
    :next_period => is_first_full_after(fiscal, own.last_day, from)
  }
}

// Whether `from` is the period that the rule counts from.
spec fn is_start(fiscal: Calendar, rule: Rule, trigger: Date, from: Period) -> Bool {
  opaque
  any own: Period {
    fiscal.has(own)
      and own.kind == rule.period
      and own.first_day <= trigger <= own.last_day
      and counts_from(fiscal, rule.start, own, from)
  }
}

// Whether `passed` is the only period that starts between `date` and `from`, or none if none does.
spec fn is_passed_over(fiscal: Calendar, date: Date, from: Period, passed: Period?) -> Bool {
  (if passed is some(period) { starts_between(fiscal, date, from, period) })
    and every period: Period {
      if starts_between(fiscal, date, from, period) { passed == period }
    }
}

// Whether `same` is the same period as `from`, this many fiscal years later. In a transition year
// that's too short to have that period, it's the last one.
spec fn is_same_period(fiscal: Calendar, from: Period, years: Int, same: Period) -> Bool {
  fiscal.has(same)
    and same.kind == from.kind
    and same.year.index == from.year.index + years
    and (same.number == from.number
      or (same.number < from.number and same.last_day == same.year.last_day))
}

// The 53rd weeks that come after one period's close, up to the other's.
spec fn extra_weeks(years: [FiscalYear], from: Period, to: Period) -> Int {
  years.count(year => {
    time.days_between(year.first_day, year.last_day) + 1 == 53 * 7
      and from.last_day < year.last_day <= to.last_day
  })
}

// A count is owed 52 weeks for each year, and the 53rd weeks up to the same period.
spec fn days_owed(fiscal: Calendar, from: Period, years: Int, same: Period) -> Int {
  (years * 52 + extra_weeks(fiscal.years, from, same)) * 7
}

// A count ends at the same period if that gives what it's owed, or else at the first close that
// does.
spec fn makes_up(
  fiscal: Calendar,
  from: Period,
  years: Int,
  same: Period,
  to: Period,
  is_extended: Bool,
) -> Bool {
  owed = days_owed(fiscal, from, years, same)
  fiscal.has(to)
    and to.kind == from.kind
    and time.days_between(from.last_day, to.last_day) >= owed
    and is_extended == (time.days_between(from.last_day, same.last_day) < owed)
    and if is_extended {
      time.days_between(from.last_day, to.first_day) <= owed
    } else {
      to == same
    }
}

// Whether `to` is where a count of years ends.
spec fn is_end(fiscal: Calendar, from: Period, years: Int, to: Period, is_extended: Bool) -> Bool {
  opaque
  any same: Period {
    is_same_period(fiscal, from, years, same)
      and makes_up(fiscal, from, years, same, to, is_extended)
  }
}

// Whether the calendar is long enough for the count.
spec fn has_end(fiscal: Calendar, from: Period, years: Int) -> Bool {
  opaque

  claim if result { from.year.index + years < fiscal.years.size }

  any to: Period {
    is_end(fiscal, from, years, to, false) or is_end(fiscal, from, years, to, true)
  }
}

spec fn passes_transition(fiscal: Calendar, from: Period, to: Period) -> Bool {
  any year in fiscal.years {
    year.is_transition and from.last_day <= year.last_day <= to.last_day
  }
}

// The years that aren't 52 weeks long, and end on or between these dates.
spec fn unusual_between(years: [FiscalYear], first: Date, last: Date) -> [FiscalYear] {
  years.filter(
    year => time.days_between(year.first_day, year.last_day) + 1 != 52 * 7
      and first <= year.last_day <= last
  )
}

// The whole rule for a cutoff. It depends on nothing but the calendar's years.
pub spec fn is_cutoff(fiscal: Calendar, rule: Rule, trigger: Date, cutoff: Cutoff) -> Bool {
  close = cutoff.counted_to.last_day
  is_start(fiscal, rule, trigger, cutoff.counted_from)
    and is_passed_over(fiscal, trigger, cutoff.counted_from, cutoff.passed_over)
    and is_end(fiscal, cutoff.counted_from, rule.years, cutoff.counted_to, cutoff.is_extended)
    and cutoff.unusual_years == unusual_between(fiscal.years, trigger, close)
    and cutoff.date >= close
    and has_served(trigger, rule.years, cutoff.date)
    and every date: Date {
      if close <= date < cutoff.date { not has_served(trigger, rule.years, date) }
    }
}

// The rule leaves no choice. So the same rule and trigger always give the same cutoff, whatever C
// answers along the way.
pub proof fn cutoff_is_unique(fiscal: Calendar, rule: Rule, trigger: Date, a: Cutoff, b: Cutoff) {
  require is_cutoff(fiscal, rule, trigger, a), is_cutoff(fiscal, rule, trigger, b)
  claim a == b

  only_start(fiscal, rule, trigger, a.counted_from)
  one_end(
    fiscal, a.counted_from, rule.years, a.counted_to, a.is_extended, b.counted_to, b.is_extended,
  )
}

// Passing over a short period never brings a cutoff forward: the same count from that period would
// have ended no later.
pub proof fn passing_over_is_no_sooner(
  fiscal: Calendar,
  rule: Rule,
  trigger: Date,
  cutoff: Cutoff,
  short: Period,
  short_end: Period,
  is_extended: Bool,
) {
  require is_cutoff(fiscal, rule, trigger, cutoff), cutoff.passed_over == short
  require is_end(fiscal, short, rule.years, short_end, is_extended)
  claim short_end.last_day <= cutoff.counted_to.last_day

  (from, to) = (cutoff.counted_from, cutoff.counted_to)
  only_short_is_passed_over(fiscal, rule, trigger, from, short)
  short_ends_transition(fiscal, short, from)
  end_is_far_enough(fiscal, from, rule.years, to, cutoff.is_extended)
  short_count_is_covered(fiscal, short, rule.years, short_end, is_extended, to)
}
