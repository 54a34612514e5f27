// Runs `disposal` on generated files, and compares it with the plain model in disposal_model.tests.

import csv
import time { Date }
import server/scenarios { CommandResult }
import ../disposal_model { Few, Files, Only }
import ../main { TriggerOffset, by_column, list_header, run_disposal, with_tool }
import ../samples { day, shifted }

fn run_files(files: Files, on: Date, only: Str? = none) -> CommandResult {
  run_disposal(files.inventory_text(), files.schedule_text(), files.holds_text(), "{on}", only)
}

// The list by the model, header first.
fn modeled_rows(files: Files, on: Date, only: Only? = none) -> List<List<Text>> {
  csv.rows(list_header(disposal_model.inventory_columns), ',') + files.list(on, only)
}

fn check_list(files: Files, on: Date, only: Only? = none, spelling: Few = 0) {
  option = only.map(wanted => wanted.option(spelling))
  outcome = run_files(files, on, option)
  rows = csv.rows(outcome.stdout, ',').map(row => row.map(cell => csv.unescape_formula(cell)))
  expect rows == modeled_rows(files, on, only)

  // Each problem has one line on standard error, and their total has one more.
  places = files.reported(only)
  messages = outcome.stderr.lines()
  is_none_chosen = only is not none and rows.size == 1
  is_clean = places.is_empty() and not is_none_chosen
  expect outcome.exit_code == if is_clean { 0 } else { 1 }
  expect messages.size == if is_clean { 0 } else { places.size + 1 }
  if option is some(text) {
    escaped = text.replace("\u{1d}", `\x1d`)
    expect outcome.stderr.contains(escaped) == is_none_chosen
  }

  for at, place in places { expect messages[at].starts_with("fiscal-cutoff: {place}: ") }
}

fn due_rows(files: Files, on: Date) -> List<Bool> {
  by_column(csv.rows(run_files(files, on).stdout, ',')).map(row => row["status"] == "due")
}

test "a disposal list is the model's, on the first cutoff in it and on the days after" (
  files: Files,
  offset: TriggerOffset,
) with scenarios {
  set_time_limit(120s)
  late = shifted(day("2019-01-01"), offset)
  rows = by_column(modeled_rows(files, late))
  cutoff = rows.filter_map(row => Date.parse(row["cutoff"])).first() else late
  with_tool(() => for on in [cutoff, shifted(cutoff, 1), late] { check_list(files, on) })
}

test "a list made with --only is the model's" (
  files: Files,
  offset: TriggerOffset,
  only: Only,
  spelling: Few,
) with scenarios {
  set_time_limit(120s)
  with_tool(() => check_list(files, shifted(day("2019-01-01"), offset), only, spelling))
}

test "no hold or further rule makes a row due" (files: Files, offset: TriggerOffset)
    with scenarios {
  set_time_limit(120s)
  on = shifted(day("2019-01-01"), offset)
  with_tool(() => {
    due = due_rows(files, on)
    for fewer in [Files { ..files, holds: [] }, Files { ..files, further: [] }] {
      for at, was_due in due_rows(fewer, on) { expect was_due or not due[at] }
    }
  })
}
