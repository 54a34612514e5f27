// Decides which rows of an inventory may be disposed of, and writes the disposal list.

part disposal_rule

import csv
import time { Date }
import ./calendar { Calendar }
import ./cutoffs { Cutoff }
import ./holds { Holds }
import ./names { Name }
import ./outcomes { Outcome, Refusal }
import ./schedules { Entry, Retention, Schedule }
import ./sheets { BadFile, send_row }

// Chooses the rows that have a value in a column. Both are as they were written.
pub data Filter { column: Text, value: Text }

pub Filter is Shown {
  fn text(self) -> Text { "{@column}={@value}" }
}

pub Filter is FromText {
  misfit = "must be COLUMN=VALUE, with a COLUMN that isn't blank"

  fn read(text: Str) -> Filter? {
    (column, value) = text.cut('=')
    if Name(column).is_blank() { return none }
    Filter { column, value: try value }
  }
}

// One row of an inventory. `cells` is the whole row, as it was written.
pub data Item {
  line: Size,
  cells: List<Text>,
  id: Name,
  series: Name,
  trigger: Text,
  is_chosen: Bool,
}

pub data Inventory { header: List<Text>, items: List<Item> }

// With no filter, every row is chosen.
pub fn parse(text: Str, only: Filter? = none) -> Inventory {
  // It reads to the end, and makes an item of each row after the header.
  claim if succeeds {
    csv.Reader.next never failed
      and last csv.Reader.next returned false
      and result.items.size == csv.Reader.next.calls.size - 2
  }

  claim if succeeds {
    every item in result.items { item.is_chosen == is_match(only, result.header, item.cells) }
  }

  var sheet = sheets.open(text)
  id_column = sheet.needed_column("id")
  series_column = sheet.needed_column("series")
  trigger_column = sheet.needed_column("trigger")
  if sheet.find_column("rule") is not none {
    fail BadFile { reason: "it has a rule column, but the rules have to come from the schedule" }
  }

  wanted = only.map(filter => (sheet.needed_column(filter.column), Name(filter.value)))

  var items = List<Item>()
  while sheet.next_row() {
    invariant items.size == csv.Reader.next.calls.size - 1 and csv.Reader.next never failed

    row = sheet.row()
    items.push(Item {
      line: sheet.line(),
      cells: copy row,
      id: Name(row[id_column]),
      series: Name(row[series_column]),
      trigger: row[trigger_column],
      is_chosen: if wanted is some((column, value)) { Name(row[column]) == value } else { true },
    })
  }

  Inventory { header: sheet.header, items }
}

pub fn Inventory.ids(self) -> Set<Name> { Set.of(@items.map(item => item.id)) }

// What the rows are judged by.
pub data Policy { schedule: Schedule, holds: Holds, on: Date }

type Status = refused | held | permanent | waiting | keep | blocked | due

data Verdict { status: Status, retention: Retention }

// A row's status if no other row had its id.
fn own_status(retention: Retention, is_held: Bool, on: Date) -> Status {
  match retention {
    :refused(_) => :refused
    _ if is_held => :held
    :permanent(_) => :permanent
    :waiting => :waiting
    :through(_, cutoff) => if on <= cutoff.date { :keep } else { :due }
  }
}

fn own_verdict(fiscal: Calendar, policy: Policy, item: Item) -> Verdict {
  claim (result.status is :due) == is_free(fiscal, policy, item)
  claim if result.retention is :through(text, cutoff) {
    is_latest(fiscal, policy.schedule.entries, item, text, cutoff)
  }

  retention: Retention = if item.id.is_blank() {
    :refused(Refusal { reason: "the id is blank" })
  } else {
    policy.schedule.retention(fiscal, item.series, item.trigger)
  }

  status = own_status(retention, policy.holds.cover(item.id, item.series), policy.on)
  Verdict { status, retention }
}

// Rows that share an id are disposed of together, so one that has to stay blocks the others.
fn decide(fiscal: Calendar, policy: Policy, items: [Item]) -> List<Verdict> {
  claim result.size == items.size
  claim every at, item in items { is_verdict_for(fiscal, policy, items, item, result[at]) }

  var verdicts = List<Verdict>(), staying = Set<Name>()
  for at, item in items {
    invariant every id: Name { staying.has(id) != is_due(fiscal, policy, items[..at], id) }
    invariant every i in 0..at {
      (verdicts[i].status is :due) == is_free(fiscal, policy, items[i])
        and if verdicts[i].retention is :through(text, cutoff) {
          is_latest(fiscal, policy.schedule.entries, items[i], text, cutoff)
        }
    }

    verdict = own_verdict(fiscal, policy, item)
    if verdict.status is not :due { staying.add(item.id) }
    verdicts.push(verdict)
  }

  for at, item in items {
    if verdicts[at].status is :due and staying.has(item.id) { verdicts[at].status = :blocked }
  }

  verdicts
}

const added_columns: List<Text> = ["status", "holds", "rule"] + outcomes.columns

// The rule that's shown, and the outcome beside it.
fn shown(retention: Retention) -> (Str, Outcome) {
  match retention {
    :refused(refusal) => ("", Outcome { refused: refusal.reason })
    :permanent(rule) => (rule, Outcome {})
    :waiting => ("", Outcome {})
    :through(rule, cutoff) => (rule, Outcome.placed(cutoff))
  }
}

fn Item.row(self, verdict: Verdict, legal_holds: Holds) -> List<Text> {
  matters = legal_holds.matters(@id, @series).join("; ")
  (rule, outcome) = shown(verdict.retention)
  @cells + [verdict.status.name, matters, rule] + outcome.cells()
}

// Passes the list of chosen rows to `add`, a row at a time. It also gives `on_refusal` the line of
// each of them that's refused.
pub fn write_list<E>(
  fiscal: Calendar,
  policy: Policy,
  inventory: Inventory,
  add: fn([u8]) fails E,
  on_refusal: fn(Size, Refusal),
) {
  spec chosen = inventory.items.filter(item => item.is_chosen)

  // After the header, each chosen item gets one row, in order, unless the output fails. Whether
  // it's due depends on all the items, chosen or not.
  claim before send_row(row, _) {
    (items, sent) = (inventory.items, send_row.calls.size)
    if sent == 0 {
      row == inventory.header + added_columns
    } else {
      sent <= chosen.size and is_row_for(fiscal, policy, items, chosen[sent - 1], row)
    }
  }

  claim if succeeds {
    send_row.calls.size == chosen.size + 1 and send_row never failed
  }

  // Every row is judged, since one that's left out still blocks the others with its id.
  verdicts = decide(fiscal, policy, inventory.items)
  send_row(inventory.header + added_columns, add)
  for at, item in inventory.items {
    if not item.is_chosen { continue }
    if verdicts[at].retention is :refused(refusal) { on_refusal(item.line, refusal) }
    send_row(item.row(verdicts[at], policy.holds), add)
  }
}
