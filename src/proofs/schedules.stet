// Lemmas for the claims in schedules.stet.
part of schedules

// A rule has only one cutoff, so that one says when it runs out.
proof fn runs_out_at(fiscal: Calendar, rule: Rule, trigger: Date, cutoff: Cutoff) {
  require cutoffs.is_cutoff(fiscal, rule, trigger, cutoff)
  claim every day: Date {
    has_run_out(fiscal, rule, trigger, day) == (cutoff.date < day)
  }

  prove every other: Cutoff {
    if cutoffs.is_cutoff(fiscal, rule, trigger, other) { other == cutoff }
  } by {
    cutoffs.cutoff_is_unique(fiscal, rule, trigger, other, cutoff)
  }
}

// If a series has only rules that count years, it expires when those in its summary have run out.
proof fn expires_with_summary(
  fiscal: Calendar,
  entries: [Entry],
  series: Name,
  summary: Summary,
  trigger: Str,
  start: Date,
) {
  require is_taken_from(entries, series, summary), Date.parse(trigger.trim()) == start
  require summary.unreadable is none, summary.permanent is none
  require every entry in entries {
    if entry.series == series { stands_for(summary, entry.term) }
  }

  claim every day: Date {
    is_expired(fiscal, entries, series, trigger, day)
      == every rule, _ in summary.counted { has_run_out(fiscal, rule, start, day) }
  }
}

// A cutoff from one of a summary's rules is from one of its series' entries.
proof fn shown_rule_has_entry(
  fiscal: Calendar,
  entries: [Entry],
  series: Name,
  summary: Summary,
  start: Date,
  retention: Retention,
) {
  require is_taken_from(entries, series, summary)
  require if retention is :through(text, cutoff) {
    any rule, own in summary.counted {
      own == text and cutoffs.is_cutoff(fiscal, rule, start, cutoff)
    }
  }

  claim if retention is :through(text, cutoff) {
    any entry in entries {
      entry.series == series and gives(fiscal, entry, start, text, cutoff)
    }
  }
}
