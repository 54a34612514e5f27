// Lemmas for the claims in cutoffs.stet.
part of cutoffs

// Only the years from one period's to the other's can end between their closes.
proof fn extra_weeks_are_near(fiscal: Calendar, from: Period, same: Period) {
  require fiscal.has(from), fiscal.has(same), from.year.index <= same.year.index
  claim extra_weeks(fiscal.years, from, same)
    == extra_weeks(fiscal.years[from.year.index..=same.year.index], from, same)

  (start, end) = (from.year.index, same.year.index + 1)
  years = fiscal.years
  prove every i in 0..start { years[i].last_day < from.last_day } by {
    calendar.years_in_order(fiscal, i, start)
    calendar.dates_in_order(years[i].last_day, from.year.first_day)
  }

  prove every i in end..years.size { same.last_day < years[i].last_day } by {
    calendar.years_in_order(fiscal, end - 1, i)
    calendar.dates_in_order(same.year.last_day, years[i].last_day)
  }

  prove extra_weeks(years[..start], from, same) == 0
  prove extra_weeks(years[end..], from, same) == 0
  prove years == years[..start] + years[start..end] + years[end..]
}
