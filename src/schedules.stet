// A retention schedule, which gives each series of records its rules.

part schedule_rule, proofs/schedules

import csv
import time { Date }
import ./calendar { Calendar }
import ./cutoffs { Cutoff }
import ./names { Name }
import ./outcomes { Refusal }
import ./rules { BadRule, Rule }
import ./sheets

// What a rule in the schedule says. One that can't be read only affects its own series.
pub type Term = permanent | counted(Rule) | unreadable(BadRule)

// One row of the schedule, with its rule as it was written.
pub data Entry { series: Name, text: Text, term: Term }

pub type Schedule {
  pub readonly entries: List<Entry> = [],
  by_series: Map<Name, List<Entry>> = Map(),
  // What `by_series` has, so that a repeat is found without searching its series.
  indexed: Set<(Name, Term)> = Set(),
}
  // A series has each term only once, so a repeated rule is no more work for any record.
  claim every _, group in @by_series {
    every at, entry in group {
      every earlier in group[..at] { earlier.term != entry.term }
    }
  }
  // The index has each entry's term under its own series, and nothing else.
  claim every entry in @entries { @indexed.has((entry.series, entry.term)) }
  claim every series: Name, term: Term {
    @indexed.has((series, term))
      == (@by_series.get(series) is some(group) and any entry in group { entry.term == term })
  }
  claim every series, group in @by_series {
    group.size > 0 and every entry in group { entry.series == series and @entries.has(entry) }
  }

fn Schedule.add(edit self, take entry: Entry) {
  claim @entries == old @entries + [entry]

  // The first entry with a term stands for its repeats, since it's the one that's shown on a tie.
  if @indexed.add((entry.series, entry.term)) {
    @by_series.get_or_insert(entry.series, []).push(entry)
  }

  @entries.push(entry)
}

pub fn Schedule.has(self, series: Name) -> Bool { @by_series.has(series) }

fn term_of(text: Str) -> Term {
  if text.trim().lower_ascii() == "permanent" { return :permanent }

  rule = rules.parse(text) catch e { return :unreadable(e) }
  :counted(rule)
}

pub fn parse(text: Str) -> Schedule {
  // It reads to the end, and makes an entry of each row after the header.
  claim if succeeds {
    csv.Reader.next never failed
      and last csv.Reader.next returned false
      and result.entries.size == csv.Reader.next.calls.size - 2
  }

  var sheet = sheets.open(text)
  series_column = sheet.needed_column("series")
  rule_column = sheet.needed_column("rule")

  var schedule = Schedule {}
  while sheet.next_row() {
    invariant schedule.entries.size == csv.Reader.next.calls.size - 1
      and csv.Reader.next never failed

    series = Name(sheet.row()[series_column])
    if series.is_blank() { fail sheet.bad_row("the series is blank") }

    rule = sheet.row()[rule_column]
    schedule.add(Entry { series, text: rule, term: term_of(rule) })
  }

  schedule
}

// How long a record has to be kept, and the text of the rule that says so.
pub type Retention = refused(Refusal) | permanent(Text) | waiting | through(Text, Cutoff)

fn refused(reason: Str) -> Retention { :refused(Refusal { reason }) }

// Every rule binds, so the latest cutoff stands. On a tie, it's the first rule's.
fn latest_cutoff(fiscal: Calendar, entries: [Entry], trigger: Date) -> Retention {
  claim every day: Date {
    ends_before(result, day) == every entry in entries { has_run_out(fiscal, entry, trigger, day) }
  }

  claim if result is :through(text, cutoff) {
    any entry in entries { gives(fiscal, entry, trigger, text, cutoff) }
  }

  var latest: (Str, Cutoff)? = none
  for at, entry in entries {
    invariant (latest is none) == (at == 0)
    invariant if latest is some((text, last)) {
      any done in entries[..at] { gives(fiscal, done, trigger, text, last) }
    }

    invariant if latest is some((_, last)) {
      every day: Date {
        (last.date < day) == every done in entries[..at] { has_run_out(fiscal, done, trigger, day) }
      }
    }

    :counted(rule) = entry.term else panic("only rules that count years are placed")
    cutoff = cutoffs.place(fiscal, rule, trigger) catch e { return refused(e.message) }
    proof runs_out_at(fiscal, entry, rule, trigger, cutoff)
    if latest is some((_, other)) and other.date >= cutoff.date { continue }
    latest = (entry.text, cutoff)
  }

  (text, cutoff) = take latest else panic("a series has at least one rule")
  :through(text, cutoff)
}

// `trigger` is the cell as it was written, which is blank until the event has happened.
pub fn Schedule.retention(self, fiscal: Calendar, series: Name, trigger: Str) -> Retention {
  claim every day: Date {
    ends_before(result, day) == is_expired(fiscal, @entries, series, trigger, day)
  }

  claim if result is :through(text, cutoff) {
    Date.parse(trigger.trim()) is some(start) and any entry in @entries {
      entry.series == series and gives(fiscal, entry, start, text, cutoff)
    }
  }

  entries = @by_series.get(series) else return refused("the series isn't in the schedule")
  for entry in entries {
    if entry.term is :unreadable(problem) { return refused("{problem}") }
  }

  date: Date? = if trigger.trim().is_empty() {
    none
  } else {
    outcomes.parse_trigger(trigger) catch refusal { return :refused(refusal) }
  }

  if entries.first_where(entry => entry.term is :permanent) is some(entry) {
    return :permanent(entry.text)
  }

  start = date else return :waiting
  prove every day: Date {
    is_expired(fiscal, @entries, series, trigger, day)
      == every entry in entries { has_run_out(fiscal, entry, start, day) }
  }

  latest_cutoff(fiscal, entries, start)
}
