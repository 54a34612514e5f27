// Reads a CSV file of records, and gives each one a row with its cutoff or the reason it has none.

import csv
import time { Date }
import ./calendar { Calendar }
import ./cutoffs { Cutoff }
import ./outcomes { Outcome, Refusal }
import ./rules
import ./sheets { BadFile, Sheet, send_row }

// The cells are kept as they were written, so that a record with a bad one can still be reported.
pub data Record { line: Size, id: Text, trigger: Text, rule: Text }

type RuleSource = column(Int) | option(Text)

// Having both is refused, since choosing one could give a record a shorter rule than was meant.
fn rule_source(sheet: Sheet, common_rule: Str?) -> RuleSource {
  match (sheet.find_column("rule"), common_rule) {
    (some(column), none) => :column(column)
    (none, some(rule)) => :option(rule)
    (none, none) => fail BadFile { reason: "no column is named rule, and there's no --rule" }
    (some(_), some(_)) => fail BadFile { reason: "it has a rule column, so --rule can't be used" }
  }
}

pub fn parse(text: Str, common_rule: Str?) -> List<Record> {
  // It reads to the end, and makes a record of each row. The two other reads are the header's and
  // the one that finds no more rows.
  claim if succeeds {
    csv.Reader.next never failed
      and last csv.Reader.next returned false
      and result.size == csv.Reader.next.calls.size - 2
  }

  var sheet = sheets.open(text)
  id_column = sheet.needed_column("id")
  trigger_column = sheet.needed_column("trigger")
  source = rule_source(sheet, common_rule)

  var records = List<Record>()
  while sheet.next_row() {
    invariant records.size == csv.Reader.next.calls.size - 1 and csv.Reader.next never failed

    row = sheet.row()
    rule = match source {
      :column(column) => row[column]
      :option(text_of_rule) => text_of_rule
    }

    records.push(Record {
      line: sheet.line(),
      id: row[id_column],
      trigger: row[trigger_column],
      rule,
    })
  }

  records
}

// Whether this is the cutoff for the record's own rule and trigger.
spec fn is_cutoff_for(fiscal: Calendar, record: Record, cutoff: Cutoff) -> Bool {
  rules.parse(record.rule) returns rule
    and Date.parse(record.trigger.trim()) is some(trigger)
    and cutoffs.is_cutoff(fiscal, rule, trigger, cutoff)
}

pub fn Record.cutoff(self, fiscal: Calendar) -> Cutoff {
  claim if succeeds { is_cutoff_for(fiscal, self, result) }
  claim if fails {
    every cutoff: Cutoff { not is_cutoff_for(fiscal, self, cutoff) }
  }

  claim if fails Refusal(refusal) { not refusal.reason.is_empty() }

  rule = rules.parse(@rule) catch e { fail Refusal { reason: "{e}" } }
  trigger = outcomes.parse_trigger(@trigger)
  cutoffs.place(fiscal, rule, trigger) catch e { fail Refusal { reason: e.message } }
}

const report_header: List<Text> = ["id", "trigger", "rule"] + outcomes.columns

// Whether a row starts with the record's own cells, and has its cutoff or else a reason.
spec fn is_row_for(fiscal: Calendar, record: Record, row: [Text]) -> Bool {
  row is [id, trigger, rule, date, _, _, _, reason]
    and id == record.id
    and trigger == record.trigger
    and rule == record.rule
    and if reason.is_empty() {
      any cutoff: Cutoff {
        is_cutoff_for(fiscal, record, cutoff) and date == "{cutoff.date}"
      }
    } else {
      date.is_empty() and every cutoff: Cutoff { not is_cutoff_for(fiscal, record, cutoff) }
    }
}

fn Record.row(self, fiscal: Calendar, on_refusal: fn(Size, Refusal)) -> List<Text> {
  claim is_row_for(fiscal, self, result)

  outcome = Outcome.placed(@cutoff(fiscal)) catch refusal {
    on_refusal(@line, refusal)
    Outcome { refused: refusal.reason }
  }

  [@id, @trigger, @rule] + outcome.cells()
}

// Passes the report to `add`, a row at a time. It also gives `on_refusal` the line of each record
// that's refused.
pub fn write_report<E>(
  fiscal: Calendar,
  records: [Record],
  add: fn([u8]) fails E,
  on_refusal: fn(Size, Refusal),
) {
  // After the header, each record gets one row, in order, unless the output fails.
  claim before send_row(row, _) {
    sent = send_row.calls.size
    if sent == 0 {
      row == report_header
    } else {
      sent <= records.size and is_row_for(fiscal, records[sent - 1], row)
    }
  }

  claim if succeeds {
    send_row.calls.size == records.size + 1 and send_row never failed
  }

  send_row(report_header, add)
  for record in records { send_row(record.row(fiscal, on_refusal), add) }
}
