// A plain model of what the tool reports, written from README.md and NOTES.md. It lists every
// close, asks the C calendar nothing, and shares no code with the program.

import time { Date }
import ./calendar { PeriodKind }
import ./rules { Rule }
import ./samples { plain_year_end, shifted }
import ./settings { Settings }

pub data Answer { date: Date, from: Text, to: Text, notes: List<Text> }

pub data Close {
  year: Int,  // The calendar's first year is 1.
  number: Int,
  date: Date,
  name: Text,
  shown: Text,
  is_short: Bool,
  ends_week_53: Bool,
  year_note: Text?,  // This is only on the last close of a 53-week or transition year.
}

data YearEnd { name: Text, date: Date }

// The day before the calendar starts, and then at least this many years' last days.
fn year_ends(company: Settings, years: Int) -> List<YearEnd> {
  var ends = List<YearEnd>()
  var rule = company.year_end, prefix = "FY", year = company.first_year - 1
  while ends.size <= years {
    date = plain_year_end(rule, year)
    ends.push(YearEnd { name: "{prefix}{year}", date })
    prefix = "FY"
    if company.transition is some(transition) and transition.first_day == shifted(date, 1) {
      rule = transition.new_year_end
      prefix = "TY"
    }

    // The new year end may come later in the same calendar year.
    if plain_year_end(rule, year) <= date { year += 1 }
  }

  ends
}

table weeks_in(kind: PeriodKind) -> List<Int> {
  :year    => [52]
  :quarter => [13, 13, 13, 13]
  :month   => [4, 4, 5, 4, 4, 5, 4, 4, 5, 4, 4, 5]
}

fn label(kind: PeriodKind, number: Int) -> Text {
  match kind {
    :year => ""
    :quarter => " Q{number}"
    :month => " M{number}"
  }
}

fn counted_days(days: Int) -> Text {
  if days == 1 { "1 day" } else { "{days} days" }
}

fn note_on(name: Str, days: Int) -> Text? {
  if days == 52 * 7 { return none }
  if days == 53 * 7 { return "{name} has 53 weeks" }
  "{name} is a transition year of {counted_days(days)}"
}

// Every close of this kind in the calendar's first years.
pub fn closes(company: Settings, kind: PeriodKind, years: Int) -> List<Close> {
  ends = year_ends(company, years)
  weeks = weeks_in(kind)
  var all = List<Close>(), previous = ends[0].date
  for year in 1..ends.size {
    end = ends[year]
    days = time.days_between(previous, end.date)
    for number in 1..=weeks.size {
      usual = shifted(previous, 7 * weeks[number - 1])
      is_last = number == weeks.size or usual >= end.date
      date = if is_last { end.date } else { usual }
      name = "{end.name}{label(kind, number)}"
      all.push(Close {
        year,
        number,
        date,
        name,
        shown: "{name} ({shifted(previous, 1)} to {date})",
        is_short: date < usual,
        ends_week_53: is_last and days == 53 * 7,
        year_note: if is_last { note_on(end.name, days) } else { none },
      })

      previous = date
      if is_last { break }
    }
  }

  all
}

pub fn answer(all: [Close], rule: Rule, trigger: Date) -> Answer {
  own = all.find_where(close => close.date >= trigger) else panic("the model has enough years")
  from = match rule.start {
    :own_period => all[own]
    :next_period => all[own + 1..].first_where(close => not close.is_short)
      else panic("the model has enough years")
  }

  same = all.last_where(
    close => close.year == from.year + rule.years and close.number <= from.number
  ) else panic("the model has enough years")
  weeks =
    52 * rule.years + all.count(close => close.ends_week_53 and from.date < close.date <= same.date)
  to = all.first_where(
    close => close.date >= same.date and time.days_between(from.date, close.date) / 7 >= weeks
  ) else panic("the model has enough years")

  var date = to.date, extra_days = 0
  while (date.year - rule.years, date.month, date.day)
      < (Int(trigger.year), trigger.month, trigger.day) {
    date = shifted(date, 1)
    extra_days += 1
  }

  var notes = List<Text>()
  for close in all {
    if close.year_note is some(note) and trigger <= close.date <= to.date { notes.push(note) }
  }

  for close in all[own + 1..] {
    if close.date < from.date { notes.push("passed over {close.name} because it is short") }
  }

  if to.date != same.date {
    notes.push("counted to a later close to make up for the transition")
  }

  if extra_days > 0 {
    notes.push("kept {counted_days(extra_days)} past the fiscal close to make full calendar years")
  }

  Answer { date, from: from.shown, to: to.shown, notes }
}
