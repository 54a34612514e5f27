// Decides which rows of an inventory may be disposed of.

import time { Date }
import ./calendar { Calendar }
import ./holds { Holds }
import ./records { Refusal }
import ./schedules { Retention, Schedule }
import ./sheets { BadFile, Name }

// One row of an inventory. `cells` is the whole row, as it was written.
pub data Item { line: Size, cells: List<Text>, id: Name, series: Name, trigger: Text }

pub data Inventory { header: List<Text>, items: List<Item> }

pub fn parse(text: Str) -> Inventory {
  var sheet = sheets.open(text)
  id_column = sheet.needed_column("id")
  series_column = sheet.needed_column("series")
  trigger_column = sheet.needed_column("trigger")
  if sheet.find_column("rule") is not none {
    fail BadFile { reason: "it has a rule column, but the rules have to come from the schedule" }
  }

  var items = List<Item>()
  while sheet.next_row() {
    row = sheet.row()
    items.push(Item {
      line: sheet.line(),
      cells: copy row,
      id: Name(row[id_column]),
      series: Name(row[series_column]),
      trigger: row[trigger_column],
    })
  }

  Inventory { header: sheet.header, items }
}

// What the rows are judged by.
pub data Policy { schedule: Schedule, holds: Holds, on: Date }

type Status = refused | held | permanent | waiting | keep | blocked | due

data Verdict { status: Status, retention: Retention }

// A row's status if no other row had its id.
fn own_status(retention: Retention, is_held: Bool, on: Date) -> Status {
  match retention {
    :refused(_) => :refused
    _ if is_held => :held
    :permanent(_) => :permanent
    :waiting => :waiting
    :through(_, cutoff) => if on <= cutoff.date { :keep } else { :due }
  }
}

fn own_verdict(fiscal: Calendar, policy: Policy, item: Item) -> Verdict {
  retention: Retention = if item.id.is_blank() {
    :refused(Refusal { reason: "the id is blank" })
  } else {
    policy.schedule.retention(fiscal, item.series, item.trigger)
  }

  status = own_status(retention, policy.holds.cover(item.id, item.series), policy.on)
  Verdict { status, retention }
}

// Rows that share an id are disposed of together, so one that has to stay blocks the others.
fn decide(fiscal: Calendar, policy: Policy, items: [Item]) -> List<Verdict> {
  var verdicts = List<Verdict>(), staying = Set<Name>()
  for item in items {
    verdict = own_verdict(fiscal, policy, item)
    if verdict.status is not :due { staying.add(item.id) }
    verdicts.push(verdict)
  }

  for at, item in items {
    if verdicts[at].status is :due and staying.has(item.id) { verdicts[at].status = :blocked }
  }

  verdicts
}
