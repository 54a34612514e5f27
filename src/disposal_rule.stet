// When a row is listed and when it's due, for the claims in disposal.stet. None of this runs.
part of disposal

// Whether there's no filter, or the row has the filter's value in a column of that name.
spec fn is_match(only: Filter?, header: [Text], cells: [Text]) -> Bool {
  filter = only else return true
  any at, column in header {
    Name(column) == Name(filter.column)
      and at < cells.size
      and Name(cells[at]) == Name(filter.value)
  }
}

// Whether the row has an id, no hold covers it, and every rule of its series has run out.
spec fn is_free(fiscal: Calendar, policy: Policy, item: Item) -> Bool {
  opaque
  not item.id.is_blank()
    and not holds.is_held(policy.holds.all, item.id, item.series)
    and schedules.is_expired(fiscal, policy.schedule.entries, item.series, item.trigger, policy.on)
}

// Whether every row with this id is free.
spec fn is_due(fiscal: Calendar, policy: Policy, items: [Item], id: Name) -> Bool {
  opaque
  every item in items {
    if item.id == id { is_free(fiscal, policy, item) }
  }
}

// Whether the rule with this text gives the row this cutoff, and no other gives it a later one.
spec fn is_latest(
  fiscal: Calendar,
  entries: [Entry],
  item: Item,
  text: Str,
  cutoff: Cutoff,
) -> Bool {
  opaque
  Date.parse(item.trigger.trim()) is some(trigger)
    and (any entry in entries {
      entry.series == item.series and schedules.gives(fiscal, entry, trigger, text, cutoff)
    })
    and every day: Date {
      (cutoff.date < day) == schedules.is_expired(fiscal, entries, item.series, item.trigger, day)
    }
}

spec fn is_verdict_for(
  fiscal: Calendar,
  policy: Policy,
  items: [Item],
  item: Item,
  verdict: Verdict,
) -> Bool {
  (verdict.status is :due) == is_due(fiscal, policy, items, item.id)
    and if verdict.retention is :through(text, cutoff) {
      is_latest(fiscal, policy.schedule.entries, item, text, cutoff)
    }
}

// Whether a row of the list has the item's own cells and one status, which is "due" exactly if its
// id is. A cutoff that it shows is its series' latest, and is from the rule beside it.
spec fn is_row_for(
  fiscal: Calendar,
  policy: Policy,
  items: [Item],
  item: Item,
  row: [Text],
) -> Bool {
  opaque
  row.starts_with(item.cells)
    and row[item.cells.size..] is [status, _, rule, date, _, _, _, _]
    and status is "refused" | "held" | "permanent" | "waiting" | "keep" | "blocked" | "due"
    and (status == "due") == is_due(fiscal, policy, items, item.id)
    and (date.is_empty() or any cutoff: Cutoff {
      is_latest(fiscal, policy.schedule.entries, item, rule, cutoff) and date == "{cutoff.date}"
    })
}

// Nothing is destroyed too soon. Whatever goes with a due row isn't named by any hold, and has been
// kept for the whole calendar years of each rule of its series, none of which is permanent.
pub proof fn nothing_goes_too_soon(
  fiscal: Calendar,
  policy: Policy,
  items: [Item],
  item: Item,
  entry: Entry,
) {
  require items.has(item), is_due(fiscal, policy, items, item.id)
  require policy.schedule.entries.has(entry), entry.series == item.series

  claim every hold in policy.holds.all {
    hold.target != :id(item.id) and hold.target != :series(item.series)
  }

  claim entry.term is :counted(rule)
    and Date.parse(item.trigger.trim()) is some(trigger)
    and cutoffs.has_served(trigger, rule.years, policy.on)
}

// Adding holds, or further rules for series that have some, never makes a row due. They can be
// added anywhere in their files.
pub proof fn adding_makes_nothing_due(
  fiscal: Calendar,
  fewer: Policy,
  more: Policy,
  items: [Item],
  id: Name,
) {
  require more.on == fewer.on
  require every hold in fewer.holds.all {
    any kept in more.holds.all { kept.target == hold.target }
  }

  require every entry in fewer.schedule.entries { more.schedule.entries.has(entry) }
  require every entry in more.schedule.entries {
    any first in fewer.schedule.entries { first.series == entry.series }
  }

  claim if is_due(fiscal, more, items, id) { is_due(fiscal, fewer, items, id) }
}
