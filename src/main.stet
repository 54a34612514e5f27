import cli
import io
import system
import time { Date }
import ./calendar { Calendar }
import ./cutoffs { Cutoff }
import ./disposal
import ./holds { Holds }
import ./records
import ./rules
import ./schedules
import ./settings
import ./sheets { BadFile }

// Places retention cutoffs on a 52-53 week fiscal calendar.
data Options {
  calendar: cli.File,  // the company's calendar settings, in JSON
  command: Command,
}

type Command =
  | date(rule: Text, trigger: Date)  // print the cutoff for one rule and trigger date (YYYY-MM-DD)
  // print the cutoffs for a CSV file of id, trigger and rule
  | records(file: cli.File, RecordOptions)
  // list what's due for disposal in a CSV file of id, series and trigger
  | disposal(file: cli.File, DisposalOptions)

data RecordOptions {
  rule: Text?,  // the rule for every record, if the file has no rule column
}

data DisposalOptions {
  schedule: cli.File,      // a CSV file of series and rule
  on: Date,                // the day of disposal, as YYYY-MM-DD
  holds: cli.File?,        // a CSV file of matter, id and series
  only: disposal.Filter?,  // list just the rows that have VALUE in COLUMN
}

Options is cli.Cli { calendar as "-c --calendar FILE", command as "COMMAND" }
RecordOptions is cli.Cli { rule as "--rule RULE" }

DisposalOptions is cli.Cli {
  schedule as "--schedule SCHEDULE",
  on as "--on DATE",
  holds as "--holds HOLDS",
  only as "--only COLUMN=VALUE"
}

const exit_refused: u8 = 1        // Something was refused, or a hold or --only matches no row.
const exit_bad_input: u8 = 2      // The command line or a whole file can't be used.
const exit_lost_output: u8 = 101  // As for any lost print.

// Why a run failed.
data Stop { exit_code: u8, message: Text }

fn complain(message: Str) { Log.line("fiscal-cutoff: {system.unquoted_line(message)}") }

fn unusable(file: cli.File, reason: Str) -> Stop {
  Stop { exit_code: exit_bad_input, message: "{file.text()}: {reason}" }
}

fn read_file(file: cli.File) -> Text {
  io.read_text(file.path()) catch e {
    fail Stop { exit_code: exit_bad_input, message: e.unquoted() }
  }
}

fn read_csv<T: Owned>(file: cli.File, parse: fn(Str) -> T fails BadFile) -> T {
  source = read_file(file)
  parse(source) catch e { fail unusable(file, e.reason) }
}

fn lost_output(cause: io.Error) -> Stop {
  Stop { exit_code: exit_lost_output, message: "the output is incomplete: {cause}" }
}

fn open_calendar(file: cli.File) -> Calendar {
  source = read_file(file)
  company = settings.parse(source) catch e { fail unusable(file, "{e}") }
  calendar.open(company) catch mismatch { fail unusable(file, mismatch.message) }
}

fn parse_rule(text: Str) -> rules.Rule {
  rules.parse(text) catch e { fail Stop { exit_code: exit_refused, message: "{e}" } }
}

fn print_date(fiscal: Calendar, rule_text: Str, trigger: Date) {
  // The first line that's printed has the date of this rule's cutoff for this trigger.
  claim if succeeds {
    rules.parse(rule_text) returns rule and io.printed() is some(output) and any cutoff: Cutoff {
      cutoffs.is_cutoff(fiscal, rule, trigger, cutoff)
        and output.starts_with("Cutoff:       {cutoff.date}\n")
    }
  }

  rule = parse_rule(rule_text)
  cutoff = cutoffs.place(fiscal, rule, trigger) catch e {
    fail Stop { exit_code: exit_refused, message: e.message }
  }

  Console.print("Cutoff:       {cutoff.date}")
  Console.print("Counted from: {cutoff.counted_from}")
  Console.print("Counted to:   {cutoff.counted_to}")
  for note in cutoff.notes() { Console.print("Note:         {note}") }
}

fn print_records(fiscal: Calendar, file: cli.File, common_rule: Str?) {
  if common_rule is some(text) { _ = parse_rule(text) }  // This reports a bad --rule just once.

  all = read_csv(file, source => records.parse(source, common_rule))

  var refused = 0
  io.with_stdout(add => records.write_report(fiscal, all, add, (record, refusal) => {
    refused += 1
    complain("{file.text()}: line {record.line}: {refusal.reason}")
  })) catch e {
    fail lost_output(e)
  }

  if refused > 0 {
    fail Stop {
      exit_code: exit_refused,
      message: "refused {refused.with_commas()} of {all.size.with_noun("record", "records")}",
    }
  }
}

// Names each hold whose id no row has, and returns how many there are.
fn report_unmatched(file: cli.File, legal_holds: Holds, inventory: disposal.Inventory) -> Int {
  unmatched = legal_holds.unmatched(inventory.ids())
  for hold in unmatched {
    complain("{file.text()}: line {hold.line}: no row has the id {hold.named}")
  }

  unmatched.size
}

fn print_disposal(fiscal: Calendar, file: cli.File, options: DisposalOptions) {
  inventory = read_csv(file, source => disposal.parse(source, options.only))
  schedule = read_csv(options.schedule, schedules.parse)
  legal_holds = match options.holds {
    some(holds_file) => read_csv(holds_file, source => holds.parse(source, schedule))
    none => Holds()
  }

  policy = disposal.Policy { schedule, holds: legal_holds, on: options.on }
  var refused = 0
  io.with_stdout(add => disposal.write_list(fiscal, policy, inventory, add, (item, refusal) => {
    refused += 1
    complain("{file.text()}: line {item.line}: {refusal.reason}")
  })) catch e {
    fail lost_output(e)
  }

  var problems = List<Text>()
  chosen = inventory.items.count(item => item.is_chosen)
  if chosen == 0 and options.only is some(filter) {
    problems.push("found no row for --only {filter}")
  }

  if refused > 0 {
    problems.push("refused {refused.with_commas()} of {chosen.with_noun("row", "rows")}")
  }

  if options.holds is some(holds_file) {
    unmatched = report_unmatched(holds_file, policy.holds, inventory)
    if unmatched > 0 {
      problems.push("found no row for {unmatched.with_noun("hold", "holds")}")
    }
  }

  if not problems.is_empty() {
    fail Stop { exit_code: exit_refused, message: problems.join(", and ") }
  }
}

fn run(options: Options) {
  fiscal = open_calendar(options.calendar)
  match options.command {
    :date(rule, trigger) => print_date(fiscal, rule, trigger)
    :records(file, more) => print_records(fiscal, file, more.rule)
    :disposal(file, more) => print_disposal(fiscal, file, more)
  }
}

fn main() -> u8 {
  options = cli.read<Options>("fiscal-cutoff", reject_repeats: true) catch e {
    return cli.report(e)
  }

  run(options) catch stop {
    complain(stop.message)
    return stop.exit_code
  }

  0
}
