// Decides which rows of an inventory may be disposed of, and writes the disposal list.

import time { Date }
import ./calendar { Calendar }
import ./holds { Holds }
import ./records { Refusal }
import ./schedules { Retention, Schedule }
import ./sheets { BadFile, Name, send_row }

// One row of an inventory. `cells` is the whole row, as it was written.
pub data Item { line: Size, cells: List<Text>, id: Name, series: Name, trigger: Text }

pub data Inventory { header: List<Text>, items: List<Item> }

pub fn parse(text: Str) -> Inventory {
  var sheet = sheets.open(text)
  id_column = sheet.needed_column("id")
  series_column = sheet.needed_column("series")
  trigger_column = sheet.needed_column("trigger")
  if sheet.find_column("rule") is not none {
    fail BadFile { reason: "it has a rule column, but the rules have to come from the schedule" }
  }

  var items = List<Item>()
  while sheet.next_row() {
    row = sheet.row()
    items.push(Item {
      line: sheet.line(),
      cells: copy row,
      id: Name(row[id_column]),
      series: Name(row[series_column]),
      trigger: row[trigger_column],
    })
  }

  Inventory { header: sheet.header, items }
}

pub fn Inventory.ids(self) -> Set<Name> { Set.of(@items.map(item => item.id)) }

// What the rows are judged by.
pub data Policy { schedule: Schedule, holds: Holds, on: Date }

type Status = refused | held | permanent | waiting | keep | blocked | due

data Verdict { status: Status, retention: Retention }

// A row's status if no other row had its id.
fn own_status(retention: Retention, is_held: Bool, on: Date) -> Status {
  match retention {
    :refused(_) => :refused
    _ if is_held => :held
    :permanent(_) => :permanent
    :waiting => :waiting
    :through(_, cutoff) => if on <= cutoff.date { :keep } else { :due }
  }
}

fn own_verdict(fiscal: Calendar, policy: Policy, item: Item) -> Verdict {
  retention: Retention = if item.id.is_blank() {
    :refused(Refusal { reason: "the id is blank" })
  } else {
    policy.schedule.retention(fiscal, item.series, item.trigger)
  }

  status = own_status(retention, policy.holds.cover(item.id, item.series), policy.on)
  Verdict { status, retention }
}

// Rows that share an id are disposed of together, so one that has to stay blocks the others.
fn decide(fiscal: Calendar, policy: Policy, items: [Item]) -> List<Verdict> {
  var verdicts = List<Verdict>(), staying = Set<Name>()
  for item in items {
    verdict = own_verdict(fiscal, policy, item)
    if verdict.status is not :due { staying.add(item.id) }
    verdicts.push(verdict)
  }

  for at, item in items {
    if verdicts[at].status is :due and staying.has(item.id) { verdicts[at].status = :blocked }
  }

  verdicts
}

const added_columns: List<Text> = [
  "status", "holds", "rule", "cutoff", "counted_from", "counted_to", "notes", "refused",
]

// The rule, and then the cells that `records` gives for it.
fn retention_cells(retention: Retention) -> List<Text> {
  match retention {
    :refused(refusal) => [""] + records.refusal_cells(refusal)
    :permanent(rule) => [rule, "", "", "", "", ""]
    :waiting => ["", "", "", "", "", ""]
    :through(rule, cutoff) => [rule] + records.cutoff_cells(cutoff)
  }
}

fn Item.row(self, verdict: Verdict, legal_holds: Holds) -> List<Text> {
  matters = legal_holds.matters(@id, @series).join("; ")
  @cells + [verdict.status.name, matters] + retention_cells(verdict.retention)
}

// Passes the list to `add`, a row at a time. It also tells `on_refusal` of each refused row.
pub fn write_list<E>(
  fiscal: Calendar,
  policy: Policy,
  inventory: Inventory,
  add: fn([u8]) fails E,
  on_refusal: fn(Item, Refusal),
) {
  verdicts = decide(fiscal, policy, inventory.items)
  send_row(inventory.header + added_columns, add)
  for at, item in inventory.items {
    if verdicts[at].retention is :refused(refusal) { on_refusal(item, refusal) }
    send_row(item.row(verdicts[at], policy.holds), add)
  }
}
