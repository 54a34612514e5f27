// When a series' rules have run out, and what its summary has to hold, for the claims in
// schedules.stet. None of this runs.
part of schedules

// Whether the rule gives this trigger a cutoff, and the day comes after it.
spec fn has_run_out(fiscal: Calendar, rule: Rule, trigger: Date, day: Date) -> Bool {
  opaque
  any cutoff: Cutoff {
    cutoffs.is_cutoff(fiscal, rule, trigger, cutoff) and cutoff.date < day
  }
}

// Whether the series has rules, the trigger is a date, and every one of those rules has run out.
pub spec fn is_expired(
  fiscal: Calendar,
  entries: [Entry],
  series: Name,
  trigger: Str,
  day: Date,
) -> Bool {
  opaque
  (any entry in entries { entry.series == series })
    and Date.parse(trigger.trim()) is some(date)
    and every entry in entries {
      if entry.series == series {
        entry.term is :counted(rule) and has_run_out(fiscal, rule, date, day)
      }
    }
}

pub spec fn ends_before(retention: Retention, day: Date) -> Bool {
  retention is :through(_, cutoff) and cutoff.date < day
}

// Whether the entry has this text, and its rule gives the trigger this cutoff.
pub spec fn gives(
  fiscal: Calendar,
  entry: Entry,
  trigger: Date,
  text: Str,
  cutoff: Cutoff,
) -> Bool {
  opaque
  entry.text == text
    and entry.term is :counted(rule)
    and cutoffs.is_cutoff(fiscal, rule, trigger, cutoff)
}

// Whether the summary has this term, or an earlier one that has the same effect.
spec fn stands_for(summary: Summary, term: Term) -> Bool {
  match term {
    :unreadable(_) => summary.unreadable is not none
    :permanent => summary.permanent is not none
    :counted(rule) => summary.counted.has(rule)
  }
}

// Whether the summary isn't empty, and each thing in it is from an entry of this series.
spec fn is_taken_from(entries: [Entry], series: Name, summary: Summary) -> Bool {
  (summary.unreadable is not none
      or summary.permanent is not none
      or not summary.counted.is_empty())
    and (if summary.unreadable is some(problem) {
      any entry in entries {
        entry.series == series and entry.term == :unreadable(problem)
      }
    })
    and (if summary.permanent is some(text) {
      entries.has(Entry { series, text, term: :permanent })
    })
    and every rule, text in summary.counted {
      entries.has(Entry { series, text, term: :counted(rule) })
    }
}
