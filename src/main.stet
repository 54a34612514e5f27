import cli
import io
import system
import time { Date }
import ./calendar { Calendar }
import ./cutoffs
import ./rules
import ./settings

// Places retention cutoffs on a 52-53 week fiscal calendar.
data Options {
  calendar: cli.File,  // the company's calendar settings, in JSON
  command: Command,
}

type Command =
  | date(rule: Text, trigger: Date)  // print the cutoff for one rule and trigger date (YYYY-MM-DD)

Options is cli.Cli { calendar as "-c --calendar FILE", command as "COMMAND" }

const exit_refused: u8 = 1    // A rule or a trigger was refused.
const exit_bad_input: u8 = 2  // The command line or a whole file can't be used.

// Why a run ended early.
data Stop { exit_code: u8, message: Text }

fn unusable(file: cli.File, reason: Str) -> Stop {
  Stop { exit_code: exit_bad_input, message: "{file.text()}: {reason}" }
}

fn read_file(file: cli.File) -> Text {
  io.read_text(file.path()) catch e {
    fail Stop { exit_code: exit_bad_input, message: e.unquoted() }
  }
}

fn open_calendar(file: cli.File) -> Calendar {
  source = read_file(file)
  company = settings.parse(source) catch e { fail unusable(file, "{e}") }
  calendar.open(company) catch mismatch { fail unusable(file, mismatch.message) }
}

fn print_date(fiscal: Calendar, rule_text: Str, trigger: Date) {
  rule = rules.parse(rule_text) catch e { fail Stop { exit_code: exit_refused, message: "{e}" } }
  cutoff = cutoffs.place(fiscal, rule, trigger) catch e {
    fail Stop { exit_code: exit_refused, message: e.message }
  }

  Console.print("Cutoff:       {cutoff.date}")
  Console.print("Counted from: {cutoff.counted_from}")
  Console.print("Counted to:   {cutoff.counted_to}")
  for note in cutoff.notes() { Console.print("Note:         {note}") }
}

fn run(options: Options) {
  fiscal = open_calendar(options.calendar)
  match options.command {
    :date(rule, trigger) => print_date(fiscal, rule, trigger)
  }
}

fn main() -> u8 {
  options = cli.read<Options>("fiscal-cutoff", reject_repeats: true) catch e {
    return cli.report(e)
  }

  run(options) catch stop {
    return io.report(stop.exit_code, "fiscal-cutoff: {system.unquoted_line(stop.message)}")
  }

  0
}
