// Lemmas for the claims in cutoffs.stet.
part of cutoffs

// Only the years from one period's to the other's can end between their closes.
proof fn extra_weeks_are_near(fiscal: Calendar, from: Period, same: Period) {
  require fiscal.has(from), fiscal.has(same), from.year.index <= same.year.index
  claim extra_weeks(fiscal.years, from, same)
    == extra_weeks(fiscal.years[from.year.index..=same.year.index], from, same)

  (start, end) = (from.year.index, same.year.index + 1)
  years = fiscal.years
  prove every i in 0..start { years[i].last_day < from.last_day } by {
    calendar.years_in_order(fiscal, i, start)
    calendar.dates_in_order(years[i].last_day, from.year.first_day)
  }

  prove every i in end..years.size { same.last_day < years[i].last_day } by {
    calendar.years_in_order(fiscal, end - 1, i)
    calendar.dates_in_order(same.year.last_day, years[i].last_day)
  }

  prove extra_weeks(years[..start], from, same) == 0
  prove extra_weeks(years[end..], from, same) == 0
  prove years == years[..start] + years[start..end] + years[end..]
}

// How many days short of 52 weeks the transition is, if it's one of these years.
spec fn shortfall(years: [FiscalYear]) -> Int {
  years.sum(year => if year.is_transition { 52 * 7 - year.days() } else { 0 })
}

proof fn one_transition(fiscal: Calendar, a: Int, b: Int) {
  require 0 <= a < b < fiscal.years.size
  claim not (fiscal.years[a].is_transition and fiscal.years[b].is_transition)

  calendar.years_in_order(fiscal, a, b)
}

// Adds up the years from `from`'s to the one before `end`.
proof fn years_add_up(fiscal: Calendar, from: Period, same: Period, end: Int) {
  require fiscal.has(from), fiscal.has(same), from.year.index <= end <= same.year.index

  spec passed = fiscal.years[from.year.index..end]
  spec week_before =
    end > from.year.index and from.year.has_53_weeks() and from.last_day == from.year.last_day
  claim time.days_between(from.year.first_day, fiscal.years[end].first_day)
    == (52 * passed.size + extra_weeks(passed, from, same) + Int(week_before)) * 7
      - shortfall(passed)
  claim 0 <= shortfall(passed) < 52 * 7
  claim shortfall(passed) == 0 or any i in from.year.index..end { fiscal.years[i].is_transition }

  decreases end

  if end > from.year.index {
    years_add_up(fiscal, from, same, end - 1)
    last = fiscal.years[end - 1]
    earlier = fiscal.years[from.year.index..end - 1]
    prove passed == earlier + [last]
    prove every i in 0..end - 1 { not (fiscal.years[i].is_transition and last.is_transition) } by {
      one_transition(fiscal, i, end - 1)
    }

    calendar.years_in_order(fiscal, end - 1, same.year.index)
    calendar.dates_in_order(last.last_day, same.year.first_day)
    if end - 1 > from.year.index {
      calendar.years_in_order(fiscal, from.year.index, end - 1)
      calendar.dates_in_order(from.year.last_day, last.last_day)
    }

    prove extra_weeks(passed, from, same)
      == extra_weeks(earlier, from, same) + extra_weeks([last], from, same)
    prove shortfall(passed) == shortfall(earlier) + shortfall([last])
  }
}

// The same period only falls short of what's owed across a transition, and by less than 52 weeks.
proof fn only_a_transition_falls_short(fiscal: Calendar, from: Period, years: Int, same: Period) {
  require fiscal.has(from), years >= 0, is_same_period(fiscal, from, years, same)

  spec short = (years * 52 + extra_weeks(fiscal.years, from, same)) * 7
    - time.days_between(from.last_day, same.last_day)
  claim short < 52 * 7
  claim short <= 0 or any i in from.year.index..=same.year.index {
    fiscal.years[i].is_transition and from.last_day <= fiscal.years[i].last_day <= same.last_day
  }

  (start, end) = (from.year.index, same.year.index)
  passed = fiscal.years[start..end]
  extra_weeks_are_near(fiscal, from, same)
  years_add_up(fiscal, from, same, end)
  prove fiscal.years[start..=end] == passed + [same.year]
  prove extra_weeks(fiscal.years, from, same)
    == extra_weeks(passed, from, same) + extra_weeks([same.year], from, same)
  calendar.periods_in_order(fiscal, from, same)
  calendar.dates_in_order(from.last_day, from.year.last_day)
  calendar.dates_in_order(same.last_day, same.year.last_day)
  calendar.dates_in_order(same.first_day, same.last_day)
  calendar.dates_in_order(from.first_day, from.last_day)
  prove every i in start..end {
    from.last_day <= fiscal.years[i].last_day <= same.last_day
      and not (fiscal.years[i].is_transition and same.year.is_transition)
  } by {
    one_transition(fiscal, i, end)
    if start < i { calendar.years_in_order(fiscal, start, i) }
    calendar.years_in_order(fiscal, i, end)
    calendar.dates_in_order(from.year.last_day, fiscal.years[i].last_day)
    calendar.dates_in_order(fiscal.years[i].last_day, same.year.first_day)
  }
}

// Making up for a transition takes the count into the next fiscal year at most.
proof fn extension_is_short(fiscal: Calendar, from: Period, years: Int, same: Period, to: Period) {
  require fiscal.has(from), years >= 0, is_same_period(fiscal, from, years, same)
  require fiscal.has(to), to.kind == from.kind

  spec owed = (years * 52 + extra_weeks(fiscal.years, from, same)) * 7

  require time.days_between(from.last_day, same.last_day) < owed
  require time.days_between(from.last_day, to.first_day)
    <= owed
    <= time.days_between(from.last_day, to.last_day)

  claim same.year.index <= to.year.index <= same.year.index + 1
  claim passes_transition(fiscal, from, to)

  only_a_transition_falls_short(fiscal, from, years, same)
  calendar.dates_in_order(same.last_day, to.last_day)
  calendar.periods_in_order(fiscal, to, same)
  next = same.year.index + 1
  if to.year.index > next {
    prove every i in 0..next {
      not (fiscal.years[i].is_transition and fiscal.years[next].is_transition)
    } by {
      one_transition(fiscal, i, next)
    }

    calendar.years_in_order(fiscal, next, to.year.index)
    calendar.dates_in_order(same.last_day, same.year.last_day)
    calendar.dates_in_order(to.year.first_day, to.first_day)
  }
}

// Only the years from the trigger's to the close's can end between the two.
proof fn unusual_years_are_near(fiscal: Calendar, own: Period, trigger: Date, to: Period) {
  require fiscal.has(own), own.has(trigger), fiscal.has(to), own.year.index <= to.year.index
  claim unusual_between(fiscal.years, trigger, to.last_day)
    == fiscal.years[own.year.index..=to.year.index].filter(year => moves_close(year, to.last_day))

  (start, end) = (own.year.index, to.year.index + 1)
  years = fiscal.years
  prove every i in 0..years.size {
    (i >= start) == (trigger <= years[i].last_day) and (i < end or to.last_day < years[i].last_day)
  } by {
    if i < start { calendar.years_in_order(fiscal, i, start) }
    if i > start { calendar.years_in_order(fiscal, start, i) }
    if i >= end { calendar.years_in_order(fiscal, end - 1, i) }
    calendar.dates_in_order(years[i].last_day, own.year.first_day)
    calendar.dates_in_order(own.year.last_day, years[i].last_day)
    calendar.dates_in_order(to.year.last_day, years[i].last_day)
  }

  none_unusual(years[..start], trigger, to.last_day)
  none_unusual(years[end..], trigger, to.last_day)
  prove years == years[..start] + years[start..end] + years[end..]
  prove unusual_between(years, trigger, to.last_day)
    == unusual_between(years[start..end], trigger, to.last_day)
  unusual_years_move_close(years[start..end], trigger, to.last_day)
}

proof fn none_unusual(years: [FiscalYear], first: Date, last: Date) {
  require every year in years { not (first <= year.last_day <= last) }
  claim unusual_between(years, first, last) == []
}

proof fn unusual_years_move_close(years: [FiscalYear], trigger: Date, close: Date) {
  require every year in years {
    trigger <= year.last_day
      and (year.days() != 52 * 7) == (year.is_transition or year.has_53_weeks())
  }

  claim unusual_between(years, trigger, close) == years.filter(year => moves_close(year, close))
}
