// When a series' rules have run out, for the claims in schedules.stet. None of this runs.
part of schedules

// Whether the entry's rule gives this trigger a cutoff, and the day comes after it.
pub spec fn has_run_out(fiscal: Calendar, entry: Entry, trigger: Date, day: Date) -> Bool {
  opaque
  entry.term is :counted(rule) and any cutoff: Cutoff {
    cutoffs.is_cutoff(fiscal, rule, trigger, cutoff) and cutoff.date < day
  }
}

// Whether the series has rules, the trigger is a date, and every one of those rules has run out.
pub spec fn is_expired(
  fiscal: Calendar,
  entries: [Entry],
  series: Name,
  trigger: Str,
  day: Date,
) -> Bool {
  opaque
  (any entry in entries { entry.series == series })
    and Date.parse(trigger.trim()) is some(date)
    and every entry in entries {
      if entry.series == series { has_run_out(fiscal, entry, date, day) }
    }
}

pub spec fn ends_before(retention: Retention, day: Date) -> Bool {
  retention is :through(_, cutoff) and cutoff.date < day
}

// Whether the entry has this text, and its rule gives the trigger this cutoff.
pub spec fn gives(
  fiscal: Calendar,
  entry: Entry,
  trigger: Date,
  text: Str,
  cutoff: Cutoff,
) -> Bool {
  opaque
  entry.text == text
    and entry.term is :counted(rule)
    and cutoffs.is_cutoff(fiscal, rule, trigger, cutoff)
}
