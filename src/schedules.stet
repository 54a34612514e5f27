// A retention schedule, which gives each series of records its rules.

import time { Date }
import ./calendar { Calendar }
import ./cutoffs { Cutoff }
import ./records { Refusal }
import ./rules { BadRule, Rule }
import ./sheets { Name }

// What a rule in the schedule says. One that can't be read only affects its own series.
pub type Term = permanent | counted(Rule) | unreadable(BadRule)

// One row of the schedule, with its rule as it was written.
pub data Entry { series: Name, text: Text, term: Term }

pub type Schedule {
  pub readonly entries: List<Entry> = [],
  by_series: Map<Name, List<Entry>> = Map(),
}

fn Schedule.add(edit self, take entry: Entry) {
  @by_series.get_or_insert(entry.series, []).push(entry)
  @entries.push(entry)
}

pub fn Schedule.has(self, series: Name) -> Bool { @by_series.has(series) }

fn term_of(text: Str) -> Term {
  if text.trim().lower_ascii() == "permanent" { return :permanent }

  rule = rules.parse(text) catch e { return :unreadable(e) }
  :counted(rule)
}

pub fn parse(text: Str) -> Schedule {
  var sheet = sheets.open(text)
  series_column = sheet.needed_column("series")
  rule_column = sheet.needed_column("rule")

  var schedule = Schedule {}
  while sheet.next_row() {
    series = Name(sheet.row()[series_column])
    if series.is_blank() { fail sheet.bad_row("the series is blank") }

    rule = sheet.row()[rule_column]
    schedule.add(Entry { series, text: rule, term: term_of(rule) })
  }

  schedule
}

// How long a record has to be kept, and the text of the rule that says so.
pub type Retention = refused(Refusal) | permanent(Text) | waiting | through(Text, Cutoff)

fn refused(reason: Str) -> Retention { :refused(Refusal { reason }) }

// Every rule binds, so the latest cutoff stands. On a tie, it's the first rule's.
fn latest_cutoff(fiscal: Calendar, entries: [Entry], trigger: Date) -> Retention {
  var latest: (Str, Cutoff)? = none
  for entry in entries {
    :counted(rule) = entry.term else panic("only rules that count years are placed")
    cutoff = cutoffs.place(fiscal, rule, trigger) catch e { return refused(e.message) }
    if latest is some((_, other)) and other.date >= cutoff.date { continue }
    latest = (entry.text, cutoff)
  }

  (text, cutoff) = take latest else panic("a series has at least one rule")
  :through(text, cutoff)
}

// `trigger` is the cell as it was written, which is blank until the event has happened.
pub fn Schedule.retention(self, fiscal: Calendar, series: Name, trigger: Str) -> Retention {
  entries = @by_series.get(series) else return refused("the series isn't in the schedule")
  for entry in entries {
    if entry.term is :unreadable(problem) { return refused("{problem}") }
  }

  date: Date? = if trigger.trim().is_empty() {
    none
  } else {
    records.parse_trigger(trigger) catch refusal { return :refused(refusal) }
  }

  if entries.first_where(entry => entry.term is :permanent) is some(entry) {
    return :permanent(entry.text)
  }

  latest_cutoff(fiscal, entries, date else return :waiting)
}
