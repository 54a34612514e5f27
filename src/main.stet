import cli
import io
import system
import time { Date }
import ./calendar { Calendar }
import ./cutoffs { Cutoff }
import ./disposal { Inventory, Policy }
import ./holds { Holds }
import ./outcomes { Refusal }
import ./records
import ./rules
import ./schedules { Schedule }
import ./settings
import ./sheets { BadFile }

// Places retention cutoffs on a 52-53 week fiscal calendar.
data Options {
  calendar: cli.File,  // the company's calendar settings, in JSON
  command: Command,
}

type Command =
  | date(rule: Text, trigger: Date)  // print the cutoff for one rule and trigger date (YYYY-MM-DD)
  // print the cutoffs for a CSV file of id, trigger and rule
  | records(file: cli.File, RecordOptions)
  // list what's due for disposal in a CSV file of id, series and trigger
  | disposal(file: cli.File, DisposalOptions)

data RecordOptions {
  rule: Text?,  // the rule for every record, if the file has no rule column
}

data DisposalOptions {
  schedule: cli.File,      // a CSV file of series and rule
  on: Date,                // the day of disposal, as YYYY-MM-DD
  holds: cli.File?,        // a CSV file of matter, id and series
  only: disposal.Filter?,  // list just the rows that have VALUE in COLUMN
}

Options is cli.Cli { calendar as "-c --calendar FILE", command as "COMMAND" }
RecordOptions is cli.Cli { rule as "--rule RULE" }

DisposalOptions is cli.Cli {
  schedule as "--schedule SCHEDULE",
  on as "--on DATE",
  holds as "--holds HOLDS",
  only as "--only COLUMN=VALUE"
}

const exit_refused: u8 = 1        // Something was refused, or a hold or --only matches no row.
const exit_bad_input: u8 = 2      // The command line or a whole file can't be used.
const exit_lost_output: u8 = 101  // As for any lost print.

// Why a run failed.
data Stop { exit_code: u8, message: Text }

fn complain(message: Str) { Log.line("fiscal-cutoff: {system.unquoted_line(message)}") }

fn unusable(file: cli.File, reason: Str) -> Stop {
  Stop { exit_code: exit_bad_input, message: "{file.text()}: {reason}" }
}

fn at_line(file: cli.File, line: Size, reason: Str) -> Text {
  "{file.text()}: line {line}: {reason}"
}

fn read_file(file: cli.File) -> Text {
  io.read_text(file.path()) catch e {
    fail Stop { exit_code: exit_bad_input, message: e.unquoted() }
  }
}

fn read_csv<T: Owned>(file: cli.File, parse: fn(Str) -> T fails BadFile) -> T {
  source = read_file(file)
  parse(source) catch e { fail unusable(file, e.reason) }
}

fn open_calendar(file: cli.File) -> Calendar {
  source = read_file(file)
  company = settings.parse(source) catch e { fail unusable(file, "{e}") }
  calendar.open(company) catch mismatch { fail unusable(file, mismatch.message) }
}

fn parse_rule(text: Str) -> rules.Rule {
  rules.parse(text) catch e { fail Stop { exit_code: exit_refused, message: "{e}" } }
}

fn print_date(fiscal: Calendar, rule_text: Str, trigger: Date) {
  // The first line that's printed has the date of this rule's cutoff for this trigger.
  claim if succeeds {
    rules.parse(rule_text) returns rule and io.printed() is some(output) and any cutoff: Cutoff {
      cutoffs.is_cutoff(fiscal, rule, trigger, cutoff)
        and output.starts_with("Cutoff:       {cutoff.date}\n")
    }
  }

  rule = parse_rule(rule_text)
  cutoff = cutoffs.place(fiscal, rule, trigger) catch e {
    fail Stop { exit_code: exit_refused, message: e.message }
  }

  Console.print("Cutoff:       {cutoff.date}")
  Console.print("Counted from: {cutoff.counted_from}")
  Console.print("Counted to:   {cutoff.counted_to}")
  for note in cutoff.notes() { Console.print("Note:         {note}") }
}

// Prints what `write` passes to its first function, and reports each line of `file` that it passes
// to its second as refused. Returns how many were.
fn print_rows(
  file: cli.File,
  write: fn(fn([u8]) fails io.Error, fn(Size, Refusal)) fails io.Error,
) -> Int {
  var refused = 0
  io.with_stdout(add => write(add, (line, refusal) => {
    refused += 1
    complain(at_line(file, line, refusal.reason))
  })) catch e {
    fail Stop { exit_code: exit_lost_output, message: "the output is incomplete: {e}" }
  }

  refused
}

// `total` is a count with its noun, such as "5 rows".
fn refused_problem(refused: Int, total: Str) -> Text? {
  if refused == 0 { return none }
  "refused {refused.with_commas()} of {total}"
}

// Ends a run whose output is complete, with one message for all the problems that it had.
fn stop_if_any(problems: [Text?]) {
  found = problems.filter_map(problem => problem)
  if not found.is_empty() {
    fail Stop { exit_code: exit_refused, message: found.join(", and ") }
  }
}

fn print_records(fiscal: Calendar, file: cli.File, common_rule: Str?) {
  if common_rule is some(text) { _ = parse_rule(text) }  // This reports a bad --rule just once.

  all = read_csv(file, source => records.parse(source, common_rule))
  refused =
    print_rows(file, (add, on_refusal) => { records.write_report(fiscal, all, add, on_refusal) })

  stop_if_any([refused_problem(refused, all.size.with_noun("record", "records"))])
}

// What the files of `disposal` say. `unmatched` has a message for each hold whose id no row has.
data DisposalInput { inventory: Inventory, policy: Policy, unmatched: List<Text> }

// Returns the holds, and the messages about those that are unmatched.
fn read_holds(given: cli.File?, schedule: Schedule, inventory: Inventory) -> (Holds, List<Text>) {
  file = given else return (Holds(), [])
  legal_holds = read_csv(file, source => holds.parse(source, schedule))
  unmatched = legal_holds.unmatched(inventory.ids())
    .map(hold => at_line(file, hold.line, "no row has the id {hold.named}"))
  (legal_holds, unmatched)
}

fn read_disposal_input(file: cli.File, options: DisposalOptions) -> DisposalInput {
  inventory = read_csv(file, source => disposal.parse(source, options.only))
  schedule = read_csv(options.schedule, schedules.parse)
  (legal_holds, unmatched) = read_holds(options.holds, schedule, inventory)
  policy = Policy { schedule, holds: legal_holds, on: options.on }
  DisposalInput { inventory, policy, unmatched }
}

fn filter_problem(only: disposal.Filter?, chosen: Int) -> Text? {
  if chosen > 0 { return none }
  "found no row for --only {try only}"
}

fn holds_problem(unmatched: Int) -> Text? {
  if unmatched == 0 { return none }
  "found no row for {unmatched.with_noun("hold", "holds")}"
}

fn print_disposal(fiscal: Calendar, file: cli.File, options: DisposalOptions) {
  input = read_disposal_input(file, options)
  refused = print_rows(file, (add, on_refusal) => {
    disposal.write_list(fiscal, input.policy, input.inventory, add, on_refusal)
  })

  for message in input.unmatched { complain(message) }

  chosen = input.inventory.items.count(item => item.is_chosen)
  stop_if_any([
    filter_problem(options.only, chosen),
    refused_problem(refused, chosen.with_noun("row", "rows")),
    holds_problem(input.unmatched.size),
  ])
}

fn run(options: Options) {
  fiscal = open_calendar(options.calendar)
  match options.command {
    :date(rule, trigger) => print_date(fiscal, rule, trigger)
    :records(file, more) => print_records(fiscal, file, more.rule)
    :disposal(file, more) => print_disposal(fiscal, file, more)
  }
}

fn main() -> u8 {
  options = cli.read<Options>("fiscal-cutoff", reject_repeats: true) catch e {
    return cli.report(e)
  }

  run(options) catch stop {
    complain(stop.message)
    return stop.exit_code
  }

  0
}
