// What the tests in commands/ share. They run the real main, with the real C calendar, on a
// simulated machine.

import server/scenarios { CommandResult, run_command, write_file }

pub const company: Str = embed "../examples/company.json"

const usual_schedule = """
  series,title,rule
  AP-100,Invoices,fiscal year end plus seven years
  HR-200,Personnel files,close of the fiscal quarter after termination plus three
  GOV-1,Board minutes,Permanent
  """

pub const report_header = "id,trigger,rule,cutoff,counted_from,counted_to,notes,refused\n"

// The first line of the disposal list, for an inventory with these columns.
pub fn list_header(own: Str = "id,series,trigger") -> Text {
  "{own},status,holds,rule,cutoff,counted_from,counted_to,notes,refused\n"
}

// A row's cells from `rule` on, for this rule and a trigger of 2010-01-01, bare and in quotes.
pub const seven_years = "fiscal year end plus 7,2017-01-28,FY2010 (2009-02-01 to 2010-01-30),"
  + "FY2017 (2016-01-31 to 2017-01-28),FY2013 has 53 weeks,"

pub const seven_years_quoted = quoted(seven_years)

// A trigger's days after 2014-01-01. These fall before, in and after the example's transition.
pub type TriggerOffset = Int where 0 <= it <= 2200

pub fn with_tool(scene: fn()) {
  scenarios.run(main, autostart: false, files: [("company.json", company)], scene)
}

pub fn run_records(contents: Str, options: Str = "") -> CommandResult {
  write_file("in.csv", contents)
  run_command("-c company.json records in.csv {options}")
}

pub fn run_disposal(
  inventory: Str,
  schedule: Str = usual_schedule,
  hold_list: Str? = none,
  on: Str = "2027-01-07",
  only: Str? = none,
) -> CommandResult {
  write_file("inventory.csv", inventory)
  write_file("schedule.csv", schedule)
  var command = "-c company.json disposal inventory.csv --schedule schedule.csv --on {on}"
  if hold_list is some(contents) {
    write_file("holds.csv", contents)
    command.add(" --holds holds.csv")
  }

  if only is some(filter) { command.add(" --only '{filter}'") }
  run_command(command)
}

pub fn failure(exit_code: u8, message: Str) -> CommandResult {
  CommandResult { exit_code, stderr: "fiscal-cutoff: {message}\n" }
}

pub fn ditto_failure(file: Str, line: Int) -> CommandResult {
  failure(2, "{file}: line {line}: a pair of quotes looks like ditto marks, which would hide a row")
}

// The rows that follow the header, each as a map from a column's name to its cell.
pub fn by_column(rows: [List<Text>]) -> List<Map<Text, Text>> {
  header = rows[0]
  rows[1..].map(row => {
    expect row.size == header.size
    Map.of_pairs(List.filled_by(row.size, at => (copy header[at], copy row[at])))
  })
}

pub fn quoted_line(cells: [Text]) -> Text {
  cells.map(cell => "\"" + cell.replace("\"", "\"\"") + "\"").join(",")
}

// The same line with each cell in quotes, as the program prints a row that has an awkward cell.
pub fn quoted(line: Str) -> Text { quoted_line(line.split(',').map(cell => "{cell}")) }
