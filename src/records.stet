// Reads a CSV file of records, and gives each one a row with its cutoff or the reason it has none.

import csv
import time { Date }
import unicode
import ./calendar { Calendar }
import ./cutoffs { Cutoff }
import ./rules

// The cells are kept as they were written, so that a record with a bad one can still be reported.
pub data Record { line: Size, id: Text, trigger: Text, rule: Text }

// Something that makes the whole file unusable.
pub data BadFile { reason: Text }

// Why one record has no cutoff.
pub data Refusal { reason: Text }

// A column's name as a person reads it. A column that's missed is ignored, so a character that
// doesn't show mustn't hide one.
fn column_name(cell: Str) -> Text {
  visible = unicode.split_where(cell, unicode.is_default_ignorable).join("")
  unicode.name_key(visible)
}

fn find_column(header: [Text], name: Str) -> Int? {
  names = header.map(cell => column_name(cell))
  if names.count(other => other == name) > 1 {
    fail BadFile { reason: "two columns are named {name}" }
  }

  names.find_where(other => other == name)
}

fn needed_column(header: [Text], name: Str) -> Int {
  find_column(header, name) else fail BadFile { reason: "no column is named {name}" }
}

type RuleSource = column(Int) | option(Text)

// Having both is refused, since choosing one could give a record a shorter rule than was meant.
fn rule_source(header: [Text], common_rule: Str?) -> RuleSource {
  match (find_column(header, "rule"), common_rule) {
    (some(column), none) => :column(column)
    (none, some(rule)) => :option(rule)
    (none, none) => fail BadFile { reason: "no column is named rule, and there's no --rule" }
    (some(_), some(_)) => fail BadFile { reason: "it has a rule column, so --rule can't be used" }
  }
}

fn next_row(edit reader: csv.Reader) -> Bool {
  reader.next() catch e { fail BadFile { reason: "{e}" } }
}

// A damaged file is refused whole, because a misplaced quote can hide the records after it.
pub fn parse(text: Str, common_rule: Str?) -> List<Record> {
  // It reads to the end, and makes a record of each row. The two other reads are the header's and
  // the one that finds no more rows.
  claim if succeeds {
    csv.Reader.next never failed
      and last csv.Reader.next returned false
      and result.size == csv.Reader.next.calls.size - 2
  }

  var reader = csv.reader(text, ',')
  if not next_row(edit reader) { fail BadFile { reason: "it has no header row" } }

  header = copy reader.row
  id_column = needed_column(header, "id")
  trigger_column = needed_column(header, "trigger")
  source = rule_source(header, common_rule)

  var records = List<Record>()
  while next_row(edit reader) {
    invariant records.size == csv.Reader.next.calls.size - 1 and csv.Reader.next never failed

    row = reader.row
    if row.size != header.size {
      cells = row.size.with_noun("cell", "cells")
      fail BadFile { reason: "line {reader.line} has {cells}, and the header has {header.size}" }
    }

    rule = match source {
      :column(column) => row[column]
      :option(text_of_rule) => text_of_rule
    }

    records.push(Record {
      line: reader.line,
      id: row[id_column],
      trigger: row[trigger_column],
      rule,
    })
  }

  records
}

// Whether this is the cutoff for the record's own rule and trigger.
spec fn is_cutoff_for(fiscal: Calendar, record: Record, cutoff: Cutoff) -> Bool {
  rules.parse(record.rule) returns rule
    and Date.parse(record.trigger.trim()) is some(trigger)
    and cutoffs.is_cutoff(fiscal, rule, trigger, cutoff)
}

pub fn Record.cutoff(self, fiscal: Calendar) -> Cutoff {
  claim if succeeds { is_cutoff_for(fiscal, self, result) }
  claim if fails {
    every cutoff: Cutoff { not is_cutoff_for(fiscal, self, cutoff) }
  }

  claim if fails Refusal(refusal) { not refusal.reason.is_empty() }

  rule = rules.parse(@rule) catch e { fail Refusal { reason: "{e}" } }
  trigger = Date.parse(@trigger.trim())
    else fail Refusal { reason: "the trigger isn't a date written as YYYY-MM-DD" }
  cutoffs.place(fiscal, rule, trigger) catch e { fail Refusal { reason: e.message } }
}

const report_header: List<Text> = [
  "id", "trigger", "rule", "cutoff", "counted_from", "counted_to", "notes", "refused",
]

fn cutoff_cells(cutoff: Cutoff) -> List<Text> {
  ["{cutoff.date}", "{cutoff.counted_from}", "{cutoff.counted_to}", cutoff.notes().join("; "), ""]
}

fn refusal_cells(refusal: Refusal) -> List<Text> { ["", "", "", "", refusal.reason] }

// Whether a row starts with the record's own cells, and has its cutoff or else a reason.
spec fn is_row_for(fiscal: Calendar, record: Record, row: [Text]) -> Bool {
  row is [id, trigger, rule, date, _, _, _, reason]
    and id == record.id
    and trigger == record.trigger
    and rule == record.rule
    and if reason.is_empty() {
      any cutoff: Cutoff {
        is_cutoff_for(fiscal, record, cutoff) and date == "{cutoff.date}"
      }
    } else {
      date.is_empty() and every cutoff: Cutoff { not is_cutoff_for(fiscal, record, cutoff) }
    }
}

fn Record.row(self, fiscal: Calendar, on_refusal: fn(Record, Refusal)) -> List<Text> {
  claim is_row_for(fiscal, self, result)

  outcome = cutoff_cells(@cutoff(fiscal)) catch refusal {
    on_refusal(self, refusal)
    refusal_cells(refusal)
  }

  [@id, @trigger, @rule] + outcome
}

fn send_row<E>(row: [Text], add: fn([u8]) fails E) {
  var writer = csv.Writer.for_people(',', line_ending: :lf)
  for cell in row { writer.write_cell(cell) }
  add(writer.take_text())
}

// Passes the report to `add`, a row at a time. It also tells `on_refusal` of each refused record.
pub fn write_report<E>(
  fiscal: Calendar,
  records: [Record],
  add: fn([u8]) fails E,
  on_refusal: fn(Record, Refusal),
) {
  // After the header, each record gets one row, in order, unless the output fails.
  claim before send_row(row, _) {
    sent = send_row.calls.size
    if sent == 0 {
      row == report_header
    } else {
      sent <= records.size and is_row_for(fiscal, records[sent - 1], row)
    }
  }

  claim if succeeds {
    send_row.calls.size == records.size + 1 and send_row never failed
  }

  send_row(report_header, add)
  for record in records { send_row(record.row(fiscal, on_refusal), add) }
}
