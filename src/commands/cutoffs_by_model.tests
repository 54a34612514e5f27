// Compares `date` and `records` with the plain model in model.tests, on generated input.

import csv
import time { Date }
import server/scenarios { CommandResult, run_command }
import ../calendar { PeriodKind }
import ../main {
  TriggerOffset, by_column, ditto_failure, quoted_line, report_header, run_records, with_tool,
}
import ../model
import ../rules { Rule, Start }
import ../samples { day, mover, shifted, wording }

type FewYears = Int where 0 <= it <= 5
type Flaw = no_flaw | bad_rule(Text) | bad_trigger(Text) | too_early | too_late

data SampleRecord {
  id: Text,
  offset: TriggerOffset,
  period: PeriodKind,
  start: Start,
  years: FewYears,
  flaw: Flaw,
}

type SampleRecords = List<SampleRecord> where it.size <= 12

fn SampleRecord.date(self) -> Date { shifted(day("2014-01-01"), @offset) }

fn SampleRecord.rule(self) -> Rule { Rule { period: @period, start: @start, years: @years } }

// Its id, trigger and rule.
fn SampleRecord.cells(self) -> List<Text> {
  rule = wording(@rule())
  match @flaw {
    :no_flaw => [@id, "{@date()}", rule]
    :bad_rule(text) => [@id, "{@date()}", "{rule} moons{text}"]
    :bad_trigger(text) => [@id, "{text}?", rule]
    :too_early => [@id, "2000-01-29", rule]
    :too_late => [@id, "9999-01-01", "fiscal {@period.name} end plus {@years + 1}"]
  }
}

// Its cutoff, periods and notes, by the plain model.
fn SampleRecord.modeled(self) -> List<Text> {
  if @flaw is not :no_flaw { return ["", "", "", ""] }

  answer = model.answer(model.closes(mover, @period, 30), @rule(), @date())
  ["{answer.date}", answer.from, answer.to, answer.notes.join("; ")]
}

fn check_report(records: [SampleRecord], line_ending: Str) {
  lines = ["id,trigger,rule"] + records.map(record => quoted_line(record.cells()))
  outcome = run_records(lines.join(line_ending))
  if records.find_where(record => samples.has_ditto_shape(record.id)) is some(at) {
    expect outcome == ditto_failure("in.csv", lines[..=at].sum(line => line.count("\n") + 1) + 1)
    return
  }

  expect outcome.stdout.starts_with(report_header)
  rows = by_column(csv.rows(outcome.stdout, ','))
  expect rows.size == records.size
  for at, record in records {
    row = rows[at]
    expect ["id", "trigger", "rule"].map(name => csv.unescape_formula(row[name])) == record.cells()
    expect [row["cutoff"], row["counted_from"], row["counted_to"], row["notes"]] == record.modeled()
    expect row["refused"].is_empty() == (record.flaw is :no_flaw)
  }

  // Each refusal has one line on standard error, and their total has one more.
  refused = records.count(record => record.flaw is not :no_flaw)
  expect outcome.exit_code == if refused == 0 { 0 } else { 1 }
  expect outcome.stderr.lines().size == if refused == 0 { 0 } else { refused + 1 }
}

// A trigger on a close is the likeliest to be kept past the close that it's counted to.
test "date prints the model's answer, on and off a close" (
  offset: TriggerOffset,
  period: PeriodKind,
  start: Start,
  years: FewYears,
) with scenarios {
  rule = Rule { period, start, years }
  closes = model.closes(mover, period, 30)
  date = shifted(day("2014-01-01"), offset)
  close = closes.first_where(close => close.date >= date) else panic("the model has enough years")
  with_tool(
    () => for trigger in [date, close.date] {
      answer = model.answer(closes, rule, trigger)
      stdout =
        "Cutoff:       {answer.date}\nCounted from: {answer.from}\nCounted to:   {answer.to}\n"
          + answer.notes.map(note => "Note:         {note}\n").join("")
      expect run_command("-c company.json date '{wording(rule)}' {trigger}")
        == CommandResult { stdout }
    }
  )
}

test "each record keeps its own row, with the model's cutoff or a reason" (
  records: SampleRecords,
  is_crlf: Bool,
) with scenarios {
  with_tool(() => check_report(records, if is_crlf { "\r\n" } else { "\n" }))
}

test "records with awkward or repeated ids keep their rows" with scenarios {
  id = each(
    "",
    " ",
    "id",
    "#1",
    "a,b",
    "\"",
    "a\nb",
    "a\r\n\r\nb",
    "\r",
    "\r\n,",
    "=1",
    "'=1",
    "\u{feff}",
    "\u{0}",
  )
  record = SampleRecord {
    id,
    offset: 0,
    period: :year,
    start: :own_period,
    years: 1,
    flaw: :no_flaw,
  }

  with_tool(
    () => check_report(
      [record, record, SampleRecord { ..record, flaw: :bad_rule(id) }, record],
      "\n",
    )
  )
}
