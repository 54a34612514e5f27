// A retention schedule, which gives each series of records its rules.

part schedule_rule, proofs/schedules

import csv
import time { Date }
import ./calendar { Calendar }
import ./cutoffs { Cutoff }
import ./names { Name }
import ./outcomes { Refusal }
import ./rules { BadRule, Rule }
import ./sheets

// What a rule in the schedule says. One that can't be read only affects its own series.
pub type Term = permanent | counted(Rule) | unreadable(BadRule)

// One row of the schedule, with its rule as it was written.
pub data Entry { series: Name, text: Text, term: Term }

// One series' entries, grouped by kind and without repeats. The first entry stands for the later
// ones, since it's the one that's shown on a tie.
type Summary {
  unreadable: BadRule? = none,
  permanent: Text? = none,
  counted: Map<Rule, Text> = Map(),  // Each rule's text, in the schedule's order.
}

fn Summary.add(edit self, entry: Entry) {
  match entry.term {
    :unreadable(problem) => if @unreadable is none { @unreadable = problem }
    :permanent => if @permanent is none { @permanent = entry.text }
    :counted(rule) => if not @counted.has(rule) { @counted[rule] = entry.text }
  }
}

pub type Schedule {
  // The schedule itself, with an entry for each row. The claims about what's due are about these.
  pub readonly entries: List<Entry> = [],
  // This only makes it fast: no record has to search the entries, or place a repeated rule again.
  summaries: Map<Name, Summary> = Map(),
}
  // The summaries leave out no entry, and add nothing to them.
  claim every entry in @entries {
    @summaries.get(entry.series) is some(summary) and stands_for(summary, entry.term)
  }
  claim every series, summary in @summaries { is_taken_from(@entries, series, summary) }

fn Schedule.add(edit self, take entry: Entry) {
  claim @entries == old @entries + [entry]

  @summaries.get_or_insert(entry.series, Summary {}).add(entry)
  @entries.push(entry)
}

pub fn Schedule.has(self, series: Name) -> Bool { @summaries.has(series) }

fn term_of(text: Str) -> Term {
  if text.trim().lower_ascii() == "permanent" { return :permanent }

  rule = rules.parse(text) catch e { return :unreadable(e) }
  :counted(rule)
}

pub fn parse(text: Str) -> Schedule {
  // It reads to the end, and makes an entry of each row after the header.
  claim if succeeds {
    csv.Reader.next never failed
      and last csv.Reader.next returned false
      and result.entries.size == csv.Reader.next.calls.size - 2
  }

  var sheet = sheets.open(text)
  series_column = sheet.needed_column("series")
  rule_column = sheet.needed_column("rule")

  var schedule = Schedule {}
  while sheet.next_row() {
    invariant schedule.entries.size == csv.Reader.next.calls.size - 1
      and csv.Reader.next never failed

    series = Name(sheet.row()[series_column])
    if series.is_blank() { fail sheet.bad_row("the series is blank") }

    rule = sheet.row()[rule_column]
    schedule.add(Entry { series, text: rule, term: term_of(rule) })
  }

  schedule
}

// How long a record has to be kept, and the text of the rule that says so.
pub type Retention = refused(Refusal) | permanent(Text) | waiting | through(Text, Cutoff)

fn refused(reason: Str) -> Retention { :refused(Refusal { reason }) }

// Every rule binds, so the latest cutoff stands. On a tie, it's the first rule's.
fn latest_cutoff(fiscal: Calendar, counted: Map<Rule, Text>, trigger: Date) -> Retention {
  proved require not counted.is_empty()
  claim every day: Date {
    ends_before(result, day) == every rule, _ in counted { has_run_out(fiscal, rule, trigger, day) }
  }

  claim if result is :through(text, cutoff) {
    any rule, own in counted {
      own == text and cutoffs.is_cutoff(fiscal, rule, trigger, cutoff)
    }
  }

  var latest: (Str, Cutoff)? = none
  for rule, text in counted {
    invariant if latest is none {
      every other, _ in counted { _rest.has(other) }
    }

    invariant if latest is some((shown, last)) {
      any done, own in counted {
        own == shown and cutoffs.is_cutoff(fiscal, done, trigger, last)
      }
    }

    invariant if latest is some((_, last)) {
      every day: Date {
        (last.date < day)
          == every done, _ in counted { _rest.has(done) or has_run_out(fiscal, done, trigger, day) }
      }
    }

    cutoff = cutoffs.place(fiscal, rule, trigger) catch e { return refused(e.message) }
    proof runs_out_at(fiscal, rule, trigger, cutoff)
    if latest is some((_, other)) and other.date >= cutoff.date { continue }
    latest = (text, cutoff)
  }

  prove latest is not none  // So no schedule can reach the panic below.
  (text, cutoff) = take latest else panic("there's at least one rule")
  :through(text, cutoff)
}

// `trigger` is the cell as it was written, which is blank until the event has happened.
pub fn Schedule.retention(self, fiscal: Calendar, series: Name, trigger: Str) -> Retention {
  claim every day: Date {
    ends_before(result, day) == is_expired(fiscal, @entries, series, trigger, day)
  }

  claim if result is :through(text, cutoff) {
    Date.parse(trigger.trim()) is some(start) and any entry in @entries {
      entry.series == series and gives(fiscal, entry, start, text, cutoff)
    }
  }

  summary = @summaries.get(series) else return refused("the series isn't in the schedule")
  if summary.unreadable is some(problem) { return refused("{problem}") }

  date: Date? = if trigger.trim().is_empty() {
    none
  } else {
    outcomes.parse_trigger(trigger) catch refusal { return :refused(refusal) }
  }

  if summary.permanent is some(text) { return :permanent(text) }

  start = date else return :waiting
  retention = latest_cutoff(fiscal, summary.counted, start)
  proof expires_with_summary(fiscal, @entries, series, summary, trigger, start)
  proof shown_rule_has_entry(fiscal, @entries, series, summary, start, retention)
  retention
}
