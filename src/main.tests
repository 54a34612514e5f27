// What the tests in commands/ share. They run the real main, with the real C calendar, on a
// simulated machine.

import csv
import server/scenarios { CommandResult, run_command, write_file }
import ./disposal_model { Few, Files, Only }
import ./samples { day, shifted }

pub const company: Str = embed "../examples/company.json"

pub const usual_schedule = """
  series,title,rule
  AP-100,Invoices,fiscal year end plus seven years
  HR-200,Personnel files,close of the fiscal quarter after termination plus three
  GOV-1,Board minutes,Permanent
  """

pub const header = "id,trigger,rule,cutoff,counted_from,counted_to,notes,refused\n"

pub const list_header =
  "id,series,trigger,status,holds,rule,cutoff,counted_from,counted_to,notes,refused\n"

pub const department_header =
  "id,series,trigger,owner,status,holds,rule,cutoff,counted_from,counted_to,notes,refused\n"

// A row's cells from `rule` on, for this rule and a trigger of 2010-01-01, bare and in quotes.
pub const seven_years = "fiscal year end plus 7,2017-01-28,FY2010 (2009-02-01 to 2010-01-30),"
  + "FY2017 (2016-01-31 to 2017-01-28),FY2013 has 53 weeks,"

pub const seven_years_quoted = quoted_line(seven_years.split(',').map(cell => "{cell}"))

// A trigger's days after 2014-01-01. These fall before, in and after the example's transition.
pub type TriggerOffset = Int where 0 <= it <= 2200

pub fn with_tool(scene: fn()) {
  scenarios.run(main, autostart: false, files: [("company.json", company)], scene)
}

pub fn run_records(contents: Str, options: Str = "") -> CommandResult {
  write_file("in.csv", contents)
  run_command("-c company.json records in.csv {options}")
}

pub fn run_disposal(
  inventory: Str,
  schedule: Str = usual_schedule,
  hold_list: Str? = none,
  on: Str = "2027-01-07",
  only: Str? = none,
) -> CommandResult {
  write_file("inventory.csv", inventory)
  write_file("schedule.csv", schedule)
  var command = "-c company.json disposal inventory.csv --schedule schedule.csv --on {on}"
  if hold_list is some(contents) {
    write_file("holds.csv", contents)
    command.add(" --holds holds.csv")
  }

  if only is some(filter) { command.add(" --only '{filter}'") }
  run_command(command)
}

pub fn failure(exit_code: u8, message: Str) -> CommandResult {
  CommandResult { exit_code, stderr: "fiscal-cutoff: {message}\n" }
}

pub fn ditto_failure(file: Str, line: Int) -> CommandResult {
  failure(2, "{file}: line {line}: a pair of quotes looks like ditto marks, which would hide a row")
}

pub fn quoted_line(cells: [Text]) -> Text {
  cells.map(cell => "\"" + cell.replace("\"", "\"\"") + "\"").join(",")
}

test "--rule can't override a rule column whose name has a character that doesn't show"
    with scenarios {
  // A no-break space comes from pasted text, a byte-order mark from joining two exports, and a
  // control character from a barcode scanner.
  name = each("rule\u{a0}", "\u{feff}rule", "rule\u{1f}")
  input = "id,trigger,{name}\nA,2019-03-15,fiscal year end plus 30\n"
  with_tool(() => {
    expect run_records(input, "--rule 'fiscal year end plus 1'")
      == failure(2, "in.csv: it has a rule column, so --rule can't be used")
  })
}

const one_invoice = "id,series,trigger\nINV-1042,AP-100,2019-03-15\n"

test "a disposal list keeps the inventory's own columns" with scenarios {
  inventory = """
    box,id,series,trigger,owner
    B1,INV-1042,AP-100,2019-03-15,Payables
    B2,INV-2210,AP-100,2020-03-15,Payables
    B3,HR-77,HR-200,2017-09-12,Personnel
    B3,HR-78,HR-200,,Personnel
    B4,MIN-1987,GOV-1,1987-05-04,Legal
    B1,INV-1043,AP-100,2019-03-18,Payables
    """
  hold_list = """
    matter,id,series
    Tax audit 2026,INV-1043,
    """
  stdout = """
    box,id,series,trigger,owner,status,holds,rule,cutoff,counted_from,counted_to,notes,refused
    B1,INV-1042,AP-100,2019-03-15,Payables,due,,fiscal year end plus seven years,2026-06-27,FY2019 (2018-07-01 to 2019-06-29),FY2026 (2025-06-29 to 2026-06-27),FY2024 has 53 weeks,
    B2,INV-2210,AP-100,2020-03-15,Payables,keep,,fiscal year end plus seven years,2027-06-26,FY2020 (2019-06-30 to 2020-06-27),FY2027 (2026-06-28 to 2027-06-26),FY2024 has 53 weeks,
    B3,HR-77,HR-200,2017-09-12,Personnel,due,,close of the fiscal quarter after termination plus three,2021-03-27,FY2018 Q4 (2017-10-29 to 2018-02-03),FY2021 Q3 (2020-12-27 to 2021-03-27),"FY2018 has 53 weeks; TY2018 is a transition year of 147 days; counted to a later close to make up for the transition",""
    B3,HR-78,HR-200,,Personnel,waiting,,,,,,,
    B4,MIN-1987,GOV-1,1987-05-04,Legal,permanent,,Permanent,,,,,
    B1,INV-1043,AP-100,2019-03-18,Payables,held,Tax audit 2026,fiscal year end plus seven years,2026-06-27,FY2019 (2018-07-01 to 2019-06-29),FY2026 (2025-06-29 to 2026-06-27),FY2024 has 53 weeks,

    """
  with_tool(() => {
    expect run_disposal(inventory, hold_list: hold_list) == CommandResult { stdout }
  })
}

test "a row is due only once its cutoff has passed" with scenarios {
  inventory = """
    id,series,trigger
    A,LOG,2020-06-26
    B,LOG,2020-06-27
    C,LOG,2020-06-28
    """
  schedule = """
    series,rule
    LOG,fiscal year end plus 1
    """
  stdout = """
    id,series,trigger,status,holds,rule,cutoff,counted_from,counted_to,notes,refused
    A,LOG,2020-06-26,due,,fiscal year end plus 1,2021-06-26,FY2020 (2019-06-30 to 2020-06-27),FY2021 (2020-06-28 to 2021-06-26),,
    B,LOG,2020-06-27,keep,,fiscal year end plus 1,2021-06-27,FY2020 (2019-06-30 to 2020-06-27),FY2021 (2020-06-28 to 2021-06-26),kept 1 day past the fiscal close to make full calendar years,
    C,LOG,2020-06-28,keep,,fiscal year end plus 1,2022-06-25,FY2021 (2020-06-28 to 2021-06-26),FY2022 (2021-06-27 to 2022-06-25),,

    """
  with_tool(() => {
    expect run_disposal(inventory, schedule, on: "2021-06-27") == CommandResult { stdout }
  })
}

test "all of a series' rules bind" with scenarios {
  inventory = """
    id,series,trigger
    Q1,PAY,2020-08-03
    Q3,PAY,2021-02-01
    Q4,PAY,2021-05-03
    D1,DEED,2005-01-10
    D2,DEED,
    """
  schedule = """
    series,rule
    PAY,fiscal year end plus 3
    DEED,fiscal year end plus 10
    pay,close of the fiscal quarter after payment plus 3
    DEED,permanent
    """
  stdout = """
    id,series,trigger,status,holds,rule,cutoff,counted_from,counted_to,notes,refused
    Q1,PAY,2020-08-03,due,,fiscal year end plus 3,2024-06-29,FY2021 (2020-06-28 to 2021-06-26),FY2024 (2023-06-25 to 2024-06-29),FY2024 has 53 weeks,
    Q3,PAY,2021-02-01,due,,fiscal year end plus 3,2024-06-29,FY2021 (2020-06-28 to 2021-06-26),FY2024 (2023-06-25 to 2024-06-29),FY2024 has 53 weeks,
    Q4,PAY,2021-05-03,keep,,close of the fiscal quarter after payment plus 3,2024-09-28,FY2022 Q1 (2021-06-27 to 2021-09-25),FY2025 Q1 (2024-06-30 to 2024-09-28),FY2024 has 53 weeks,
    D1,DEED,2005-01-10,permanent,,permanent,,,,,
    D2,DEED,,permanent,,permanent,,,,,

    """
  with_tool(() => {
    expect run_disposal(inventory, schedule, on: "2024-07-01") == CommandResult { stdout }
  })
}

test "holds cover ids and series, and block the rows that share an id" with scenarios {
  inventory = """
    id,series,trigger
    BOX-1,AP-100,2019-03-15
    box-1,HR-200,2020-01-15
    BOX-2,AP-100,2019-03-15
    BOX-2,AP-100,2020-03-15
    BOX-3,AP-100,2019-03-15
    BOX-3,AP-100,2019-04-15
    BOX-4,hr-200,
    BOX-5,GOV-1,2001-03-01
    """
  hold_list = """
    matter,id,series
    Wage claim,,HR-200
    Tax audit, box-4 ,
    Wage claim,BOX-4,
    Tax audit,BOX\u{200b}-5,
    """
  stdout = """
    id,series,trigger,status,holds,rule,cutoff,counted_from,counted_to,notes,refused
    BOX-1,AP-100,2019-03-15,blocked,,fiscal year end plus seven years,2026-06-27,FY2019 (2018-07-01 to 2019-06-29),FY2026 (2025-06-29 to 2026-06-27),FY2024 has 53 weeks,
    box-1,HR-200,2020-01-15,held,Wage claim,close of the fiscal quarter after termination plus three,2023-06-24,FY2020 Q4 (2020-03-29 to 2020-06-27),FY2023 Q4 (2023-03-26 to 2023-06-24),,
    BOX-2,AP-100,2019-03-15,blocked,,fiscal year end plus seven years,2026-06-27,FY2019 (2018-07-01 to 2019-06-29),FY2026 (2025-06-29 to 2026-06-27),FY2024 has 53 weeks,
    BOX-2,AP-100,2020-03-15,keep,,fiscal year end plus seven years,2027-06-26,FY2020 (2019-06-30 to 2020-06-27),FY2027 (2026-06-28 to 2027-06-26),FY2024 has 53 weeks,
    BOX-3,AP-100,2019-03-15,due,,fiscal year end plus seven years,2026-06-27,FY2019 (2018-07-01 to 2019-06-29),FY2026 (2025-06-29 to 2026-06-27),FY2024 has 53 weeks,
    BOX-3,AP-100,2019-04-15,due,,fiscal year end plus seven years,2026-06-27,FY2019 (2018-07-01 to 2019-06-29),FY2026 (2025-06-29 to 2026-06-27),FY2024 has 53 weeks,
    BOX-4,hr-200,,held,"Wage claim; Tax audit","","","","","",""
    BOX-5,GOV-1,2001-03-01,held,Tax audit,Permanent,,,,,

    """
  with_tool(() => {
    expect run_disposal(inventory, hold_list: hold_list) == CommandResult { stdout }
  })
}

test "a refused row is listed and reported, and blocks its id" with scenarios {
  inventory = """
    id,series,trigger
    ,AP,2019-03-15
    R2,ZZ,soon
    R3,TAX,2019-03-15
    R4,TAX,
    R5,AP,03/15/2019
    R5,AP,2019-03-15
    R6,AP,1987-05-04
    R7,AP,2019-03-15
    """
  schedule = """
    series,rule
    AP,fiscal year end plus 1
    TAX,fiscal year end plus 1
    TAX,fiscal year end plus 18 months
    """
  hold_list = """
    matter,id,series
    Tax audit,R3,
    """
  stdout = """
    id,series,trigger,status,holds,rule,cutoff,counted_from,counted_to,notes,refused
    ,AP,2019-03-15,refused,,,,,,,the id is blank
    R2,ZZ,soon,refused,,,,,,,the series isn't in the schedule
    R3,TAX,2019-03-15,refused,Tax audit,,,,,,"the rule has ""months"" where it needs a unit (only years are known)"
    R4,TAX,,refused,,,,,,,"the rule has ""months"" where it needs a unit (only years are known)"
    R5,AP,03/15/2019,refused,,,,,,,the trigger isn't a date written as YYYY-MM-DD
    R5,AP,2019-03-15,blocked,,fiscal year end plus 1,2020-06-27,FY2019 (2018-07-01 to 2019-06-29),FY2020 (2019-06-30 to 2020-06-27),,
    R6,AP,1987-05-04,refused,,,,,,,the trigger is outside the fiscal calendar
    R7,AP,2019-03-15,due,,fiscal year end plus 1,2020-06-27,FY2019 (2018-07-01 to 2019-06-29),FY2020 (2019-06-30 to 2020-06-27),,

    """
  stderr = """
    fiscal-cutoff: inventory.csv: line 2: the id is blank
    fiscal-cutoff: inventory.csv: line 3: the series isn't in the schedule
    fiscal-cutoff: inventory.csv: line 4: the rule has "months" where it needs a unit (only years are known)
    fiscal-cutoff: inventory.csv: line 5: the rule has "months" where it needs a unit (only years are known)
    fiscal-cutoff: inventory.csv: line 6: the trigger isn't a date written as YYYY-MM-DD
    fiscal-cutoff: inventory.csv: line 8: the trigger is outside the fiscal calendar
    fiscal-cutoff: refused 6 of 8 rows

    """
  with_tool(() => {
    expect run_disposal(inventory, schedule, hold_list)
      == CommandResult { exit_code: 1, stdout, stderr }
  })
}

test "a hold on an id that no row has is reported" with scenarios {
  hold_list = """
    matter,id,series
    Tax audit,INV-1O42,
    """
  stdout = """
    id,series,trigger,status,holds,rule,cutoff,counted_from,counted_to,notes,refused
    INV-1042,AP-100,2019-03-15,due,,fiscal year end plus seven years,2026-06-27,FY2019 (2018-07-01 to 2019-06-29),FY2026 (2025-06-29 to 2026-06-27),FY2024 has 53 weeks,

    """
  stderr = """
    fiscal-cutoff: holds.csv: line 2: no row has the id INV-1O42
    fiscal-cutoff: found no row for 1 hold

    """
  with_tool(() => {
    expect run_disposal(one_invoice, hold_list: hold_list)
      == CommandResult { exit_code: 1, stdout, stderr }
  })
}

test "any file that can't be used stops the list, and is named" with scenarios {
  with_tool(() => {
    schedule = "series,rule\nAP-100,fiscal year end plus 3\n,fiscal year end plus 10\n"
    expect run_disposal(one_invoice, schedule)
      == failure(2, "schedule.csv: line 3: the series is blank")
    expect run_disposal(one_invoice, hold_list: "matter,id,series\nTax audit,,AP100\n")
      == failure(2, "holds.csv: line 2: the series AP100 isn't in the schedule")
    expect run_disposal(one_invoice, hold_list: "") == failure(2, "holds.csv: it has no header row")
    expect run_disposal(one_invoice, hold_list: "matter,id,series\n\"A,1,\nB,2,\n")
      == failure(2, "holds.csv: a quote isn't closed, on line 2")
    expect run_disposal("id,series,trigger,rule\n") == failure(
      2,
      "inventory.csv: it has a rule column, but the rules have to come from the schedule",
    )
  })
}

test "disposal refuses an option that's missing, repeated or bad" with scenarios {
  (schedule, on, hold_list) = ("--schedule schedule.csv", "--on 2027-01-07", "--holds holds.csv")
  (options, message) = each(
    (on, "--schedule is needed (see --help)"),
    (schedule, "--on is needed (see --help)"),
    ("{schedule} {on} {schedule}", "--schedule was given twice (see --help)"),
    ("{schedule} {on} --on=2030-01-01", "--on was given twice (see --help)"),
    ("{schedule} {on} {hold_list} {hold_list}", "--holds was given twice (see --help)"),
    ("{schedule} --on 2027-02-29", "--on must be a date, such as 2026-01-02 (see --help)"),
    ("{schedule} {on} --holds none.csv", "none.csv: no such file or folder"),
    ("{schedule} {on} --only id=A --only=id=A", "--only was given twice (see --help)"),
  )
  with_tool(() => {
    expect run_disposal(one_invoice, hold_list: "matter,id,series").exit_code == 0
    expect run_command("-c company.json disposal inventory.csv {options}") == failure(2, message)
  })
}

test "no cell of a disposal list can run as a formula" with scenarios {
  inventory = "\u{feff}=a,id,series,trigger\r\n=b,1,HR-200,\r\n"
  stdout = """
    "'=a","id","series","trigger","status","holds","rule","cutoff","counted_from","counted_to","notes","refused"
    "'=b","1","HR-200","","held","'=c","","","","","",""

    """
  with_tool(() => {
    expect run_disposal(inventory, hold_list: "matter,id,series\n=c,1,") == CommandResult { stdout }
  })
}

test "date and records still refuse a permanent rule" with scenarios {
  reason = `the rule has "permanent" where it needs "fiscal", "close of" or "end of"`
  with_tool(() => {
    expect run_command("-c company.json date permanent 2019-03-15") == failure(1, reason)
    expect run_records("id,trigger\nA,2019-03-15", "--rule permanent") == failure(1, reason)
    expect run_records("id,trigger,rule\nA,2019-03-15,permanent").stderr
      .starts_with("fiscal-cutoff: in.csv: line 2: {reason}\n")
  })
}

const departments = """
  id,series,trigger,owner
  INV-1042,AP-100,2019-03-15,Payables
  HR-77,HR-200,2020-01-15,Personnel
  INV-2210,AP-100,2020-03-15, payables
  HR-78,HR-200,soon,Personnel
  INV-1043,AP-100,2019-03-18,PAYABLES
  INV-3001,AP-100,2019-04-01,Payables East
  MIN-1987,GOV-1,1987-05-04,
  """

const department_schedule = """
  series,rule
  AP-100,fiscal year end plus seven years
  HR-200,close of the fiscal quarter after termination plus three
  GOV-1,permanent
  """

const department_holds = "matter,id,series\nTax audit,INV-1043,\nWage claim,HR-77,\n"

const minutes_list = department_header + "MIN-1987,GOV-1,1987-05-04,,permanent,,permanent,,,,,\n"

fn run_only(
  only: Str,
  inventory: Str = departments,
  hold_list: Str? = department_holds,
) -> CommandResult {
  run_disposal(inventory, department_schedule, hold_list, only: only)
}

test "--only leaves out other departments' rows, refusals and holds" with scenarios {
  stdout = """
    id,series,trigger,owner,status,holds,rule,cutoff,counted_from,counted_to,notes,refused
    INV-1042,AP-100,2019-03-15,Payables,due,,fiscal year end plus seven years,2026-06-27,FY2019 (2018-07-01 to 2019-06-29),FY2026 (2025-06-29 to 2026-06-27),FY2024 has 53 weeks,
    INV-2210,AP-100,2020-03-15," payables","keep","","fiscal year end plus seven years","2027-06-26","FY2020 (2019-06-30 to 2020-06-27)","FY2027 (2026-06-28 to 2027-06-26)","FY2024 has 53 weeks",""
    INV-1043,AP-100,2019-03-18,PAYABLES,held,Tax audit,fiscal year end plus seven years,2026-06-27,FY2019 (2018-07-01 to 2019-06-29),FY2026 (2025-06-29 to 2026-06-27),FY2024 has 53 weeks,

    """
  with_tool(() => {
    expect run_only("owner=Payables") == CommandResult { stdout }
  })
}

test "a chosen row that's refused has its line in the inventory" with scenarios {
  stdout = """
    id,series,trigger,owner,status,holds,rule,cutoff,counted_from,counted_to,notes,refused
    HR-77,HR-200,2020-01-15,Personnel,held,Wage claim,close of the fiscal quarter after termination plus three,2023-06-24,FY2020 Q4 (2020-03-29 to 2020-06-27),FY2023 Q4 (2023-03-26 to 2023-06-24),,
    HR-78,HR-200,soon,Personnel,refused,,,,,,,the trigger isn't a date written as YYYY-MM-DD

    """
  stderr = """
    fiscal-cutoff: inventory.csv: line 5: the trigger isn't a date written as YYYY-MM-DD
    fiscal-cutoff: refused 1 of 2 rows

    """
  with_tool(() => {
    expect run_only(" Owner = personnel") == CommandResult { exit_code: 1, stdout, stderr }
  })
}

test "--only with a blank value chooses the blank cells" with scenarios {
  with_tool(() => {
    expect run_only("owner=") == CommandResult { stdout: minutes_list }
  })
}

test "--only still reports a hold on an id that no row has" with scenarios {
  stderr = """
    fiscal-cutoff: holds.csv: line 2: no row has the id INV-1O43
    fiscal-cutoff: found no row for 1 hold

    """
  with_tool(() => {
    expect run_only("series=gov-1", hold_list: "matter,id,series\nTax audit,INV-1O43,\n")
      == CommandResult { exit_code: 1, stdout: minutes_list, stderr }
  })
}

test "--only is split at its first =" with scenarios {
  inventory = """
    id,series,trigger,site
    A,AP-100,2019-03-15,bay=4
    B,AP-100,2019-03-15,bay
    C,HR-200,,bay=4
    """
  stdout = """
    id,series,trigger,site,status,holds,rule,cutoff,counted_from,counted_to,notes,refused
    A,AP-100,2019-03-15,"bay=4","due","","fiscal year end plus seven years","2026-06-27","FY2019 (2018-07-01 to 2019-06-29)","FY2026 (2025-06-29 to 2026-06-27)","FY2024 has 53 weeks",""
    C,HR-200,,"bay=4","waiting","","","","","","",""

    """
  with_tool(() => {
    expect run_only("site=bay=4", inventory, none) == CommandResult { stdout }
  })
}

test "a value that chooses no row is named" with scenarios {
  expected = CommandResult {
    ..failure(1, "found no row for --only owner=Payabels"),
    stdout: department_header,
  }

  with_tool(() => {
    expect run_only("owner=Payabels") == expected
    expect run_only("owner=Payabels", "id,series,trigger,owner", none) == expected
    expect run_disposal("id,series,trigger,owner") == CommandResult { stdout: department_header }
  })
}

test "--only needs an = and a column that isn't blank" with scenarios {
  with_tool(() => {
    expect run_only(each("Payables", "", "=", "=Payables", " \u{200b}=Payables"))
      == failure(2, "--only must be COLUMN=VALUE, with a COLUMN that isn't blank (see --help)")
  })
}

test "--only needs one of the inventory's own columns, in a file that's usable" with scenarios {
  with_tool(() => {
    expect run_only("status=due") == failure(2, "inventory.csv: no column is named status")
    expect run_only("Owner=Legal", "id,series,trigger,owner,OWNER\n")
      == failure(2, "inventory.csv: two columns are named Owner")
    expect run_only("owner=Payables", departments + "\nHR-79,HR-200,,Personnel,\n")
      == failure(2, "inventory.csv: line 9 has 5 cells, and the header has 4")
  })
}

test "another department's row still blocks a chosen row with its id" with scenarios {
  (other, status) = each(
    ("HR-200,soon", "blocked"),        // refused
    ("HR-200,2020-01-15", "blocked"),  // held
    ("GOV-1,", "blocked"),             // permanent
    ("AP-100,", "blocked"),            // waiting
    ("AP-100,2020-03-15", "blocked"),  // keep
    ("AP-100,2019-03-18", "due"),
  )
  rows = ["BOX-1,AP-100,2019-03-15,Payables", "box-1,{other},Personnel"]
  inventory = "id,series,trigger,owner\n" + each(rows.join("\n"), rows.reversed().join("\n"))
  stdout = department_header + """
    BOX-1,AP-100,2019-03-15,Payables,{status},,fiscal year end plus seven years,2026-06-27,FY2019 (2018-07-01 to 2019-06-29),FY2026 (2025-06-29 to 2026-06-27),FY2024 has 53 weeks,

    """
  with_tool(() => {
    expect run_only("owner=Payables", inventory, "matter,id,series\nWage claim,,HR-200\n")
      == CommandResult { stdout }
  })
}

test "another kind of space or hyphen hides no hold or rule" with scenarios {
  inventory = """
    id,series,trigger
    Box 12,AP,2010-01-01
    Box  12,AP,2010-01-01
    Box\u{a0}12,AP,2010-01-01
    Box12,AP,2010-01-01
    Box-12,AP,2010-01-01
    B9,AP-1,2010-01-01
    B10,AP\u{2013}1,2010-01-01
    """
  schedule = """
    series,rule
    AP,fiscal year end plus 7
    AP-1,fiscal year end plus 7
    AP\u{2011}1,permanent
    """
  stdout = list_header + """
    Box 12,AP,2010-01-01,held,Suit,{seven_years}
    Box  12,AP,2010-01-01,held,Suit,{seven_years}
    "Box\u{a0}12","AP","2010-01-01","held","Suit",{seven_years_quoted}
    Box12,AP,2010-01-01,due,,{seven_years}
    Box-12,AP,2010-01-01,due,,{seven_years}
    B9,AP-1,2010-01-01,permanent,,permanent,,,,,
    B10,AP\u{2013}1,2010-01-01,permanent,,permanent,,,,,

    """
  with_tool(() => {
    expect run_disposal(inventory, schedule, "matter,id,series\nSuit,Box 12,\n")
      == CommandResult { stdout }
  })
}

test "a control character hides no hold or rule, and doesn't fill an id" with scenarios {
  inventory = """
    id,series,trigger
    B1,AP,2010-01-01
    B1\u{1d},AP,2010-01-01
    B\u{7f}1,AP,2010-01-01
    B2,GOV,2010-01-01
    \u{1f},AP,2010-01-01
    B3,AP,2010-01-01
    """
  schedule = """
    series,rule
    AP,fiscal year end plus 7
    GOV,fiscal year end plus 7
    GOV\u{1f},permanent
    """
  stdout = list_header + """
    B1,AP,2010-01-01,held,Suit,{seven_years}
    "B1\u{1d}","AP","2010-01-01","held","Suit",{seven_years_quoted}
    B\u{7f}1,AP,2010-01-01,held,Suit,{seven_years}
    B2,GOV,2010-01-01,permanent,,permanent,,,,,
    "\u{1f}","AP","2010-01-01","refused","","","","","","","the id is blank"
    B3,AP,2010-01-01,due,,{seven_years}

    """
  stderr = """
    fiscal-cutoff: inventory.csv: line 6: the id is blank
    fiscal-cutoff: refused 1 of 6 rows

    """
  with_tool(() => {
    expect run_disposal(inventory, schedule, "matter,id,series\nSuit,B1,\n")
      == CommandResult { exit_code: 1, stdout, stderr }
  })
}

test "Turkish capitals hide no hold, rule or chosen row" with scenarios {
  inventory = """
    id,series,trigger,owner
    SATIŞ-1,AP,2010-01-01,SATIŞ
    Satış-1,AP,2010-01-01,Satış
    B2,idari,2010-01-01,Satış
    B3,AP,2010-01-01,Satis
    B4,AP,2010-01-01,satış
    """
  schedule = """
    series,rule
    AP,fiscal year end plus 7
    idari,fiscal year end plus 7
    İDARİ,permanent
    """
  stdout = department_header + """
    SATIŞ-1,AP,2010-01-01,SATIŞ,held,Suit,{seven_years}
    Satış-1,AP,2010-01-01,Satış,held,Suit,{seven_years}
    B2,idari,2010-01-01,Satış,permanent,,permanent,,,,,
    B4,AP,2010-01-01,satış,due,,{seven_years}

    """
  hold_list = "matter,id,series\nSuit,SATIŞ-1,\n"
  with_tool(() => {
    expect run_disposal(inventory, schedule, hold_list, only: "owner=Satış")
      == CommandResult { stdout }
  })
}

test "ditto marks make any file unusable" with scenarios {
  inventory = "id,series,trigger\nB1,AP,2010-01-01\nB2,AP,2010-01-01\nB3,AP,2010-01-01\n"
  schedule = "series,rule\nAP,fiscal year end plus 7\n"
  with_tool(() => {
    expect run_disposal(inventory, schedule, "matter,id,series\nSuit,B1,\n\",B2,\n\",B3,\n")
      == ditto_failure("holds.csv", 3)
    expect run_disposal(inventory, schedule + "\",permanent\n\",fiscal year end plus 3\n")
      == ditto_failure("schedule.csv", 3)
    expect run_disposal(inventory + "B4,\",2010-01-01\nB5,\",2010-01-01\n", schedule)
      == ditto_failure("inventory.csv", 5)
    expect run_records(
      "id,trigger,rule\nA,2010-01-01,fiscal year end plus 7\nB,2010-01-01,\"\nC,2010-01-01,\"\n"
    ) == ditto_failure("in.csv", 3)
  })
}

test "other cells of several lines are accepted" with scenarios {
  inventory = "id,series,trigger\nB1,AP,2010-01-01\nB2,HR,2010-01-01\n"
  schedule = """
    series,title,rule
    AP,"Invoices,
    credit notes,
    ",fiscal year end plus 7
    HR,"
    Personnel
    ",fiscal year end plus 7
    AP,"",Fiscal Year End plus 7
    AP,,fiscal year end plus 7
    """
  stdout = list_header + """
    B1,AP,2010-01-01,due,,{seven_years}
    B2,HR,2010-01-01,due,,{seven_years}

    """
  with_tool(() => {
    expect run_disposal(inventory, schedule) == CommandResult { stdout }
  })
}

test "a message writes both of its counts with commas" with scenarios {
  set_time_limit(120s)
  rows = "A,,\n".repeat(1200)
  with_tool(() => {
    expect run_records("id,trigger,rule\n{rows}").stderr
      .ends_with("fiscal-cutoff: refused 1,200 of 1,200 records\n")
    expect run_disposal("id,series,trigger\n{rows}").stderr
      .ends_with("fiscal-cutoff: refused 1,200 of 1,200 rows\n")
    expect run_records("id,trigger,rule{",".repeat(1197)}\n{",".repeat(1200)}")
      == failure(2, "in.csv: line 2 has 1,201 cells, and the header has 1,200")
  })
}

fn run_files(files: Files, on: Date, only: Str? = none) -> CommandResult {
  run_disposal(files.inventory_text(), files.schedule_text(), files.holds_text(), "{on}", only)
}

fn check_list(files: Files, on: Date, only: Only? = none, spelling: Few = 0) {
  option = only.map(wanted => wanted.option(spelling))
  outcome = run_files(files, on, option)
  rows = csv.rows(outcome.stdout, ',').map(row => row.map(cell => csv.unescape_formula(cell)))
  expect rows[1..] == files.list(on, only)

  // Each problem has one line on standard error, and their total has one more.
  places = files.reported(only)
  messages = outcome.stderr.lines()
  is_none_chosen = only is not none and rows.size == 1
  is_clean = places.is_empty() and not is_none_chosen
  expect outcome.exit_code == if is_clean { 0 } else { 1 }
  expect messages.size == if is_clean { 0 } else { places.size + 1 }
  if option is some(text) {
    escaped = text.replace("\u{1d}", `\x1d`)
    expect outcome.stderr.contains(escaped) == is_none_chosen
  }

  for at, place in places { expect messages[at].starts_with("fiscal-cutoff: {place}: ") }
}

test "a disposal list is the model's, on the first cutoff in it and on the days after" (
  files: Files,
  offset: TriggerOffset,
) with scenarios {
  set_time_limit(120s)
  late = shifted(day("2019-01-01"), offset)
  cutoff = files.list(late).filter_map(row => Date.parse(row[7])).first() else late
  with_tool(() => for on in [cutoff, shifted(cutoff, 1), late] { check_list(files, on) })
}

test "a list made with --only is the model's" (
  files: Files,
  offset: TriggerOffset,
  only: Only,
  spelling: Few,
) with scenarios {
  set_time_limit(120s)
  with_tool(() => check_list(files, shifted(day("2019-01-01"), offset), only, spelling))
}

fn due_rows(files: Files, on: Date) -> List<Bool> {
  csv.rows(run_files(files, on).stdout, ',').map(row => row[4] == "due")
}

test "no hold or further rule makes a row due" (files: Files, offset: TriggerOffset)
    with scenarios {
  set_time_limit(120s)
  on = shifted(day("2019-01-01"), offset)
  with_tool(() => {
    due = due_rows(files, on)
    for fewer in [Files { ..files, holds: [] }, Files { ..files, further: [] }] {
      for at, was_due in due_rows(fewer, on) { expect was_due or not due[at] }
    }
  })
}
