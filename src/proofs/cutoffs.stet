// Lemmas for the claims in cutoffs.stet.
part of cutoffs

// Only the years from one period's to the other's can end between their closes.
proof fn extra_weeks_are_near(fiscal: Calendar, from: Period, same: Period) {
  require fiscal.has(from), fiscal.has(same), from.year.index <= same.year.index
  claim extra_weeks(fiscal.years, from, same)
    == extra_weeks(fiscal.years[from.year.index..=same.year.index], from, same)

  (start, end) = (from.year.index, same.year.index + 1)
  years = fiscal.years
  prove every i in 0..start { years[i].last_day < from.last_day } by {
    calendar.years_in_order(fiscal, i, start)
  }

  prove every i in end..years.size { same.last_day < years[i].last_day } by {
    calendar.years_in_order(fiscal, end - 1, i)
  }

  prove extra_weeks(years[..start], from, same) == 0
  prove extra_weeks(years[end..], from, same) == 0
}

// How many days short of 52 weeks the transition is, if it's one of these years.
spec fn shortfall(years: [FiscalYear]) -> Int {
  years.sum(year => if year.is_transition { 52 * 7 - year.days() } else { 0 })
}

proof fn one_transition(fiscal: Calendar, a: Int, b: Int) {
  require 0 <= a < b < fiscal.years.size
  claim not (fiscal.years[a].is_transition and fiscal.years[b].is_transition)

  calendar.years_in_order(fiscal, a, b)
}

// Adds up the years from `from`'s to the one before `end`.
proof fn years_add_up(fiscal: Calendar, from: Period, same: Period, end: Int) {
  require fiscal.has(from), fiscal.has(same), from.year.index <= end <= same.year.index

  spec passed = fiscal.years[from.year.index..end]
  spec week_before =
    end > from.year.index and from.year.has_53_weeks() and from.last_day == from.year.last_day
  claim time.days_between(from.year.first_day, fiscal.years[end].first_day)
    == (52 * passed.size + extra_weeks(passed, from, same) + Int(week_before)) * 7
      - shortfall(passed)
  claim 0 <= shortfall(passed) < 52 * 7
  claim shortfall(passed) == 0 or any i in from.year.index..end { fiscal.years[i].is_transition }

  decreases end

  if end > from.year.index {
    years_add_up(fiscal, from, same, end - 1)
    last = fiscal.years[end - 1]
    earlier = fiscal.years[from.year.index..end - 1]
    prove passed == earlier + [last]
    prove every i in 0..end - 1 { not (fiscal.years[i].is_transition and last.is_transition) } by {
      one_transition(fiscal, i, end - 1)
    }

    calendar.years_in_order(fiscal, end - 1, same.year.index)
    calendar.dates_in_order(last.last_day, same.year.first_day)
    if end - 1 > from.year.index {
      calendar.years_in_order(fiscal, from.year.index, end - 1)
      calendar.dates_in_order(from.year.last_day, last.last_day)
    }

    prove extra_weeks(passed, from, same)
      == extra_weeks(earlier, from, same) + extra_weeks([last], from, same)
    prove shortfall(passed) == shortfall(earlier) + shortfall([last])
  }
}

// The same period only falls short of what's owed across a transition, and by less than 52 weeks.
proof fn only_a_transition_falls_short(fiscal: Calendar, from: Period, years: Int, same: Period) {
  require fiscal.has(from), years >= 0, is_same_period(fiscal, from, years, same)

  spec short =
    days_owed(fiscal, from, years, same) - time.days_between(from.last_day, same.last_day)
  claim short < 52 * 7
  claim short <= 0 or any i in from.year.index..=same.year.index {
    fiscal.years[i].is_transition and from.last_day <= fiscal.years[i].last_day <= same.last_day
  }

  (start, end) = (from.year.index, same.year.index)
  passed = fiscal.years[start..end]
  extra_weeks_are_near(fiscal, from, same)
  years_add_up(fiscal, from, same, end)
  prove fiscal.years[start..=end] == passed + [same.year]
  prove extra_weeks(fiscal.years, from, same)
    == extra_weeks(passed, from, same) + extra_weeks([same.year], from, same)
  calendar.periods_in_order(fiscal, from, same)
  calendar.dates_in_order(from.last_day, from.year.last_day)
  calendar.dates_in_order(same.last_day, same.year.last_day)
  calendar.dates_in_order(same.first_day, same.last_day)
  calendar.dates_in_order(from.first_day, from.last_day)
  prove every i in start..end {
    from.last_day <= fiscal.years[i].last_day <= same.last_day
      and not (fiscal.years[i].is_transition and same.year.is_transition)
  } by {
    one_transition(fiscal, i, end)
    if start < i { calendar.years_in_order(fiscal, start, i) }
    calendar.years_in_order(fiscal, i, end)
  }
}

// Making up for a transition takes the count into the next fiscal year at most.
proof fn extension_is_short(fiscal: Calendar, from: Period, years: Int, same: Period, to: Period) {
  require fiscal.has(from), years >= 0, is_same_period(fiscal, from, years, same)
  require fiscal.has(to), to.kind == from.kind

  spec owed = days_owed(fiscal, from, years, same)

  require time.days_between(from.last_day, same.last_day) < owed
  require time.days_between(from.last_day, to.first_day)
    <= owed
    <= time.days_between(from.last_day, to.last_day)

  claim same.year.index <= to.year.index <= same.year.index + 1
  claim passes_transition(fiscal, from, to)

  only_a_transition_falls_short(fiscal, from, years, same)
  calendar.periods_in_order(fiscal, to, same)
  next = same.year.index + 1
  if to.year.index > next {
    prove every i in 0..next {
      not (fiscal.years[i].is_transition and fiscal.years[next].is_transition)
    } by {
      one_transition(fiscal, i, next)
    }

    calendar.years_in_order(fiscal, next, to.year.index)
    calendar.dates_in_order(same.last_day, same.year.last_day)
    calendar.dates_in_order(to.year.first_day, to.first_day)
  }
}

// Only the years from the trigger's to the close's can end between the two.
proof fn unusual_years_are_near(fiscal: Calendar, own: Period, trigger: Date, to: Period) {
  require fiscal.has(own), own.has(trigger), fiscal.has(to), own.year.index <= to.year.index
  claim unusual_between(fiscal.years, trigger, to.last_day)
    == fiscal.years[own.year.index..=to.year.index].filter(year => moves_close(year, to.last_day))

  (start, end) = (own.year.index, to.year.index + 1)
  years = fiscal.years
  prove every i in 0..years.size {
    (i >= start) == (trigger <= years[i].last_day) and (i < end or to.last_day < years[i].last_day)
  } by {
    if i < start { calendar.years_in_order(fiscal, i, start) }
    if i > start { calendar.years_in_order(fiscal, start, i) }
    if i >= end { calendar.years_in_order(fiscal, end - 1, i) }
  }

  none_unusual(years[..start], trigger, to.last_day)
  none_unusual(years[end..], trigger, to.last_day)
  prove years == years[..start] + years[start..end] + years[end..]
  prove unusual_between(years, trigger, to.last_day)
    == unusual_between(years[start..end], trigger, to.last_day)
  unusual_years_move_close(years[start..end], trigger, to.last_day)
}

proof fn none_unusual(years: [FiscalYear], first: Date, last: Date) {
  require every year in years { not (first <= year.last_day <= last) }
  claim unusual_between(years, first, last) == []
}

proof fn unusual_years_move_close(years: [FiscalYear], trigger: Date, close: Date) {
  require every year in years {
    trigger <= year.last_day
      and (year.days() != 52 * 7) == (year.is_transition or year.has_53_weeks())
  }

  claim unusual_between(years, trigger, close) == years.filter(year => moves_close(year, close))
}

proof fn start_needs_trigger(fiscal: Calendar, rule: Rule, trigger: Date) {
  claim fiscal.first_day() <= trigger <= fiscal.last_day()
    or every from: Period { not is_start(fiscal, rule, trigger, from) }

  prove every own: Period {
    if fiscal.has(own) and own.has(trigger) { fiscal.first_day() <= trigger <= fiscal.last_day() }
  } by {
    calendar.is_inside(fiscal, own)
  }
}

// Only one period of each kind has the trigger, so every start goes by that one.
proof fn start_is_fixed(fiscal: Calendar, rule: Rule, trigger: Date, own: Period) {
  require fiscal.has(own), own.kind == rule.period, own.has(trigger)
  claim every from: Period {
    is_start(fiscal, rule, trigger, from) == counts_from(fiscal, rule.start, own, from)
  }

  claim every other: Period {
    if fiscal.has(other) and other.kind == own.kind {
      (trigger < other.first_day) == (own.last_day < other.first_day)
    }
  }

  prove every other: Period {
    if fiscal.has(other) and other.kind == own.kind and other.has(trigger) { other == own }
  } by {
    calendar.periods_apart(fiscal, own, other)
  }
}

proof fn only_start(fiscal: Calendar, rule: Rule, trigger: Date, from: Period) {
  require is_start(fiscal, rule, trigger, from)
  claim every other: Period {
    if is_start(fiscal, rule, trigger, other) { other == from }
  } by {
    prove every own: Period {
      if fiscal.has(own) and own.kind == rule.period and own.has(trigger) { other == from }
    } by {
      start_is_fixed(fiscal, rule, trigger, own)
      prove counts_from(fiscal, rule.start, own, from)
        and counts_from(fiscal, rule.start, own, other)
      prove not starts_between(fiscal, own.last_day, from, other)
      prove not starts_between(fiscal, own.last_day, other, from)
      calendar.periods_apart(fiscal, from, other)
    }
  }
}

proof fn only_short_is_passed_over(
  fiscal: Calendar,
  rule: Rule,
  trigger: Date,
  from: Period,
  passed: Period,
) {
  require is_start(fiscal, rule, trigger, from), starts_between(fiscal, trigger, from, passed)
  claim fiscal.has(from) and not is_full_length(passed)

  prove every own: Period {
    if fiscal.has(own) and own.kind == passed.kind and own.has(trigger) {
      own.last_day < passed.first_day
    }
  } by {
    calendar.periods_apart(fiscal, own, passed)
  }
}

// A short period is the last of the transition year, so every later one is full length.
proof fn short_ends_transition(fiscal: Calendar, short: Period, later: Period) {
  require fiscal.has(short), fiscal.has(later), later.kind == short.kind
  require not is_full_length(short), short.first_day < later.first_day
  claim short.year.is_transition and short.last_day == short.year.last_day
  claim short.year.index < later.year.index and is_full_length(later)

  calendar.periods_in_order(fiscal, later, short)
  calendar.dates_in_order(short.last_day, short.year.last_day)
  one_transition(fiscal, short.year.index, later.year.index)
}

proof fn end_is_far_enough(
  fiscal: Calendar,
  from: Period,
  years: Int,
  to: Period,
  is_extended: Bool,
) {
  require fiscal.has(from), is_end(fiscal, from, years, to, is_extended)
  claim fiscal.has(to) and to.kind == from.kind and to.year.index >= from.year.index + years

  prove every same: Period {
    if is_same_period(fiscal, from, years, same)
        and makes_up(fiscal, from, years, same, to, is_extended) {
      to.year.index >= same.year.index
    }
  } by {
    calendar.periods_in_order(fiscal, to, same)
  }
}

// A count from the transition's last day is over by the end of the fiscal year that many years on.
proof fn short_count_is_covered(
  fiscal: Calendar,
  short: Period,
  years: Int,
  to: Period,
  is_extended: Bool,
  later: Period,
) {
  require fiscal.has(short), short.year.is_transition, short.last_day == short.year.last_day
  require years >= 0, is_end(fiscal, short, years, to, is_extended)
  require fiscal.has(later), later.kind == short.kind, later.year.index > short.year.index + years
  claim to.last_day <= later.last_day

  prove every same: Period {
    if is_same_period(fiscal, short, years, same)
        and makes_up(fiscal, short, years, same, to, is_extended) {
      to.last_day <= later.last_day
    }
  } by {
    (start, end) = (short.year.index, same.year.index)
    extra_weeks_are_near(fiscal, short, same)
    years_add_up(fiscal, short, same, end)
    passed = fiscal.years[start..end]
    prove fiscal.years[start..=end] == passed + [same.year]
    if start < end {
      one_transition(fiscal, start, end)
      prove every i in start + 1..end { not fiscal.years[i].is_transition } by {
        one_transition(fiscal, start, i)
      }

      prove shortfall(passed) == 52 * 7 - short.year.days()
    }

    prove days_owed(fiscal, short, years, same)
      <= time.days_between(short.last_day, same.year.last_day)
    calendar.years_in_order(fiscal, end, later.year.index)
    calendar.periods_apart(fiscal, to, later)
  }
}

// Only one period is the same as `from`, so every end of the count goes by that one.
proof fn end_is_fixed(
  fiscal: Calendar,
  from: Period,
  years: Int,
  same: Period,
  to: Period,
  is_extended: Bool,
) {
  require is_same_period(fiscal, from, years, same), is_end(fiscal, from, years, to, is_extended)
  claim makes_up(fiscal, from, years, same, to, is_extended)

  prove every other: Period {
    if is_same_period(fiscal, from, years, other) { other == same }
  } by {
    calendar.periods_in_order(fiscal, same, other)
  }
}

proof fn end_needs_room(fiscal: Calendar, from: Period, years: Int, same: Period) {
  require is_same_period(fiscal, from, years, same)

  spec has_room =
    time.days_between(from.last_day, fiscal.last_day()) >= days_owed(fiscal, from, years, same)
  claim if has_end(fiscal, from, years) { has_room }

  prove every to: Period {
    if is_end(fiscal, from, years, to, false) or is_end(fiscal, from, years, to, true) { has_room }
  } by {
    end_is_fixed(fiscal, from, years, same, to, is_end(fiscal, from, years, to, true))
    calendar.is_inside(fiscal, to)
    calendar.dates_in_order(to.last_day, fiscal.last_day())
  }
}

proof fn one_end(
  fiscal: Calendar,
  from: Period,
  years: Int,
  a: Period,
  a_is_extended: Bool,
  b: Period,
  b_is_extended: Bool,
) {
  require is_end(fiscal, from, years, a, a_is_extended),
    is_end(fiscal, from, years, b, b_is_extended)
  claim a == b and a_is_extended == b_is_extended

  prove every same: Period {
    if is_same_period(fiscal, from, years, same) { a == b and a_is_extended == b_is_extended }
  } by {
    end_is_fixed(fiscal, from, years, same, a, a_is_extended)
    end_is_fixed(fiscal, from, years, same, b, b_is_extended)
    calendar.periods_apart(fiscal, a, b)
  }
}

proof fn cutoff_needs_end(fiscal: Calendar, rule: Rule, trigger: Date, from: Period) {
  require is_start(fiscal, rule, trigger, from)
  claim every cutoff: Cutoff {
    if is_cutoff(fiscal, rule, trigger, cutoff) { has_end(fiscal, from, rule.years) }
  } by {
    only_start(fiscal, rule, trigger, from)
    prove cutoff.counted_from == from
    is_an_end(fiscal, from, rule.years, cutoff.counted_to, cutoff.is_extended)
  }
}

proof fn is_an_end(fiscal: Calendar, from: Period, years: Int, to: Period, is_extended: Bool) {
  require is_end(fiscal, from, years, to, is_extended)
  claim has_end(fiscal, from, years)
}
