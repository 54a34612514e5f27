// What the tests in commands/ share. They run the real main, with the real C calendar, on a
// simulated machine.

import server/scenarios { CommandResult, run_command, write_file }

pub const company: Str = embed "../examples/company.json"

pub const usual_schedule = """
  series,title,rule
  AP-100,Invoices,fiscal year end plus seven years
  HR-200,Personnel files,close of the fiscal quarter after termination plus three
  GOV-1,Board minutes,Permanent
  """

pub const header = "id,trigger,rule,cutoff,counted_from,counted_to,notes,refused\n"

pub const list_header =
  "id,series,trigger,status,holds,rule,cutoff,counted_from,counted_to,notes,refused\n"

pub const department_header =
  "id,series,trigger,owner,status,holds,rule,cutoff,counted_from,counted_to,notes,refused\n"

// A row's cells from `rule` on, for this rule and a trigger of 2010-01-01, bare and in quotes.
pub const seven_years = "fiscal year end plus 7,2017-01-28,FY2010 (2009-02-01 to 2010-01-30),"
  + "FY2017 (2016-01-31 to 2017-01-28),FY2013 has 53 weeks,"

pub const seven_years_quoted = quoted_line(seven_years.split(',').map(cell => "{cell}"))

// A trigger's days after 2014-01-01. These fall before, in and after the example's transition.
pub type TriggerOffset = Int where 0 <= it <= 2200

pub fn with_tool(scene: fn()) {
  scenarios.run(main, autostart: false, files: [("company.json", company)], scene)
}

pub fn run_records(contents: Str, options: Str = "") -> CommandResult {
  write_file("in.csv", contents)
  run_command("-c company.json records in.csv {options}")
}

pub fn run_disposal(
  inventory: Str,
  schedule: Str = usual_schedule,
  hold_list: Str? = none,
  on: Str = "2027-01-07",
  only: Str? = none,
) -> CommandResult {
  write_file("inventory.csv", inventory)
  write_file("schedule.csv", schedule)
  var command = "-c company.json disposal inventory.csv --schedule schedule.csv --on {on}"
  if hold_list is some(contents) {
    write_file("holds.csv", contents)
    command.add(" --holds holds.csv")
  }

  if only is some(filter) { command.add(" --only '{filter}'") }
  run_command(command)
}

pub fn failure(exit_code: u8, message: Str) -> CommandResult {
  CommandResult { exit_code, stderr: "fiscal-cutoff: {message}\n" }
}

pub fn ditto_failure(file: Str, line: Int) -> CommandResult {
  failure(2, "{file}: line {line}: a pair of quotes looks like ditto marks, which would hide a row")
}

pub fn quoted_line(cells: [Text]) -> Text {
  cells.map(cell => "\"" + cell.replace("\"", "\"\"") + "\"").join(",")
}

test "--rule can't override a rule column whose name has a character that doesn't show"
    with scenarios {
  // A no-break space comes from pasted text, a byte-order mark from joining two exports, and a
  // control character from a barcode scanner.
  name = each("rule\u{a0}", "\u{feff}rule", "rule\u{1f}")
  input = "id,trigger,{name}\nA,2019-03-15,fiscal year end plus 30\n"
  with_tool(() => {
    expect run_records(input, "--rule 'fiscal year end plus 1'")
      == failure(2, "in.csv: it has a rule column, so --rule can't be used")
  })
}

test "date and records still refuse a permanent rule" with scenarios {
  reason = `the rule has "permanent" where it needs "fiscal", "close of" or "end of"`
  with_tool(() => {
    expect run_command("-c company.json date permanent 2019-03-15") == failure(1, reason)
    expect run_records("id,trigger\nA,2019-03-15", "--rule permanent") == failure(1, reason)
    expect run_records("id,trigger,rule\nA,2019-03-15,permanent").stderr
      .starts_with("fiscal-cutoff: in.csv: line 2: {reason}\n")
  })
}

test "another kind of space or hyphen hides no hold or rule" with scenarios {
  inventory = """
    id,series,trigger
    Box 12,AP,2010-01-01
    Box  12,AP,2010-01-01
    Box\u{a0}12,AP,2010-01-01
    Box12,AP,2010-01-01
    Box-12,AP,2010-01-01
    B9,AP-1,2010-01-01
    B10,AP\u{2013}1,2010-01-01
    """
  schedule = """
    series,rule
    AP,fiscal year end plus 7
    AP-1,fiscal year end plus 7
    AP\u{2011}1,permanent
    """
  stdout = list_header + """
    Box 12,AP,2010-01-01,held,Suit,{seven_years}
    Box  12,AP,2010-01-01,held,Suit,{seven_years}
    "Box\u{a0}12","AP","2010-01-01","held","Suit",{seven_years_quoted}
    Box12,AP,2010-01-01,due,,{seven_years}
    Box-12,AP,2010-01-01,due,,{seven_years}
    B9,AP-1,2010-01-01,permanent,,permanent,,,,,
    B10,AP\u{2013}1,2010-01-01,permanent,,permanent,,,,,

    """
  with_tool(() => {
    expect run_disposal(inventory, schedule, "matter,id,series\nSuit,Box 12,\n")
      == CommandResult { stdout }
  })
}

test "a control character hides no hold or rule, and doesn't fill an id" with scenarios {
  inventory = """
    id,series,trigger
    B1,AP,2010-01-01
    B1\u{1d},AP,2010-01-01
    B\u{7f}1,AP,2010-01-01
    B2,GOV,2010-01-01
    \u{1f},AP,2010-01-01
    B3,AP,2010-01-01
    """
  schedule = """
    series,rule
    AP,fiscal year end plus 7
    GOV,fiscal year end plus 7
    GOV\u{1f},permanent
    """
  stdout = list_header + """
    B1,AP,2010-01-01,held,Suit,{seven_years}
    "B1\u{1d}","AP","2010-01-01","held","Suit",{seven_years_quoted}
    B\u{7f}1,AP,2010-01-01,held,Suit,{seven_years}
    B2,GOV,2010-01-01,permanent,,permanent,,,,,
    "\u{1f}","AP","2010-01-01","refused","","","","","","","the id is blank"
    B3,AP,2010-01-01,due,,{seven_years}

    """
  stderr = """
    fiscal-cutoff: inventory.csv: line 6: the id is blank
    fiscal-cutoff: refused 1 of 6 rows

    """
  with_tool(() => {
    expect run_disposal(inventory, schedule, "matter,id,series\nSuit,B1,\n")
      == CommandResult { exit_code: 1, stdout, stderr }
  })
}

test "Turkish capitals hide no hold, rule or chosen row" with scenarios {
  inventory = """
    id,series,trigger,owner
    SATIŞ-1,AP,2010-01-01,SATIŞ
    Satış-1,AP,2010-01-01,Satış
    B2,idari,2010-01-01,Satış
    B3,AP,2010-01-01,Satis
    B4,AP,2010-01-01,satış
    """
  schedule = """
    series,rule
    AP,fiscal year end plus 7
    idari,fiscal year end plus 7
    İDARİ,permanent
    """
  stdout = department_header + """
    SATIŞ-1,AP,2010-01-01,SATIŞ,held,Suit,{seven_years}
    Satış-1,AP,2010-01-01,Satış,held,Suit,{seven_years}
    B2,idari,2010-01-01,Satış,permanent,,permanent,,,,,
    B4,AP,2010-01-01,satış,due,,{seven_years}

    """
  hold_list = "matter,id,series\nSuit,SATIŞ-1,\n"
  with_tool(() => {
    expect run_disposal(inventory, schedule, hold_list, only: "owner=Satış")
      == CommandResult { stdout }
  })
}

test "ditto marks make any file unusable" with scenarios {
  inventory = "id,series,trigger\nB1,AP,2010-01-01\nB2,AP,2010-01-01\nB3,AP,2010-01-01\n"
  schedule = "series,rule\nAP,fiscal year end plus 7\n"
  with_tool(() => {
    expect run_disposal(inventory, schedule, "matter,id,series\nSuit,B1,\n\",B2,\n\",B3,\n")
      == ditto_failure("holds.csv", 3)
    expect run_disposal(inventory, schedule + "\",permanent\n\",fiscal year end plus 3\n")
      == ditto_failure("schedule.csv", 3)
    expect run_disposal(inventory + "B4,\",2010-01-01\nB5,\",2010-01-01\n", schedule)
      == ditto_failure("inventory.csv", 5)
    expect run_records(
      "id,trigger,rule\nA,2010-01-01,fiscal year end plus 7\nB,2010-01-01,\"\nC,2010-01-01,\"\n"
    ) == ditto_failure("in.csv", 3)
  })
}

test "other cells of several lines are accepted" with scenarios {
  inventory = "id,series,trigger\nB1,AP,2010-01-01\nB2,HR,2010-01-01\n"
  schedule = """
    series,title,rule
    AP,"Invoices,
    credit notes,
    ",fiscal year end plus 7
    HR,"
    Personnel
    ",fiscal year end plus 7
    AP,"",Fiscal Year End plus 7
    AP,,fiscal year end plus 7
    """
  stdout = list_header + """
    B1,AP,2010-01-01,due,,{seven_years}
    B2,HR,2010-01-01,due,,{seven_years}

    """
  with_tool(() => {
    expect run_disposal(inventory, schedule) == CommandResult { stdout }
  })
}

test "a message writes both of its counts with commas" with scenarios {
  set_time_limit(120s)
  rows = "A,,\n".repeat(1200)
  with_tool(() => {
    expect run_records("id,trigger,rule\n{rows}").stderr
      .ends_with("fiscal-cutoff: refused 1,200 of 1,200 records\n")
    expect run_disposal("id,series,trigger\n{rows}").stderr
      .ends_with("fiscal-cutoff: refused 1,200 of 1,200 rows\n")
    expect run_records("id,trigger,rule{",".repeat(1197)}\n{",".repeat(1200)}")
      == failure(2, "in.csv: line 2 has 1,201 cells, and the header has 1,200")
  })
}
