// These tests run the real main, with the real C calendar, on a simulated machine.
import server/scenarios { CommandResult, run_command, write_file }

const company: Str = embed "../examples/company.json"

fn with_tool(scene: fn()) {
  scenarios.run(main, autostart: false, files: [("company.json", company)], scene)
}

fn failure(exit_code: u8, message: Str) -> CommandResult {
  CommandResult { exit_code, stderr: "fiscal-cutoff: {message}\n" }
}

test "one rule and trigger" with scenarios {
  stdout = """
    Cutoff:       2024-06-29
    Counted from: FY2017 (2016-01-31 to 2017-01-28)
    Counted to:   FY2024 (2023-06-25 to 2024-06-29)
    Note:         FY2018 has 53 weeks
    Note:         TY2018 is a transition year of 147 days
    Note:         FY2024 has 53 weeks
    Note:         counted to a later close to make up for the transition

    """
  with_tool(() => {
    expect run_command("-c company.json date 'fiscal year end plus seven' 2016-12-01")
      == CommandResult { stdout }
  })
}

test "a rule or a trigger that's refused" with scenarios {
  with_tool(() => {
    expect run_command("-c company.json date 'fiscal year end plus 7 moons' 2016-12-01")
      == failure(1, `the rule has "moons" where it needs a unit (only years are known)`)
    expect run_command("-c company.json date 'fiscal year end plus 7' 1999-12-01")
      == failure(1, "the trigger is outside the fiscal calendar")
    expect run_command("-c company.json date 'fiscal year end plus 7' 2019-02-29")
      == failure(2, "TRIGGER must be a date, such as 2026-01-02 (see --help)")
  })
}

fn with_settings_changed(from: Str, to: Str) -> CommandResult {
  write_file("changed.json", company.replace(from, to))
  run_command("-c changed.json date 'fiscal year end plus 7' 2016-12-01")
}

test "settings that can't be used" with scenarios {
  with_tool(() => {
    expect run_command("-c none.json date 'fiscal year end plus 7' 2016-12-01")
      == failure(2, "none.json: no such file or folder")
    expect with_settings_changed("147", "140") == failure(
      2,
      "changed.json: the transition's last day has to be a year end under new_year_end",
    )
    expect with_settings_changed("147", "511")
      == failure(2, `changed.json: "transition.days": must be 1 to 363`)
    expect with_settings_changed("transition", "transitoin")
      == failure(2, "changed.json: line 4: transitoin isn't allowed here. Did you mean transition?")
  })
}

const header = "id,trigger,rule,cutoff,counted_from,counted_to,notes,refused\n"

fn run_records(contents: Str, options: Str = "") -> CommandResult {
  write_file("in.csv", contents)
  run_command("-c company.json records in.csv {options}")
}

test "a refused record keeps its row, and the others are still placed" with scenarios {
  input = """
    id,trigger,rule
    A,2020-05-01,fiscal year end plus 2 moons
    B,2019-03-15,fiscal quarter end plus 1
    C,03/15/2019,fiscal year end plus 1
    D,1999-01-01,fiscal year end plus 1
    E,2019-03-15,
    """
  stdout = header + """
    A,2020-05-01,fiscal year end plus 2 moons,,,,,"the rule has ""moons"" where it needs a unit (only years are known)"
    B,2019-03-15,fiscal quarter end plus 1,2020-03-28,FY2019 Q3 (2018-12-30 to 2019-03-30),FY2020 Q3 (2019-12-29 to 2020-03-28),,
    C,03/15/2019,fiscal year end plus 1,,,,,the trigger isn't a date written as YYYY-MM-DD
    D,1999-01-01,fiscal year end plus 1,,,,,the trigger is outside the fiscal calendar
    E,2019-03-15,,,,,,"the rule ends where it needs ""fiscal"", ""close of"" or ""end of"\""

    """
  stderr = """
    fiscal-cutoff: in.csv: line 2: the rule has "moons" where it needs a unit (only years are known)
    fiscal-cutoff: in.csv: line 4: the trigger isn't a date written as YYYY-MM-DD
    fiscal-cutoff: in.csv: line 5: the trigger is outside the fiscal calendar
    fiscal-cutoff: in.csv: line 6: the rule ends where it needs "fiscal", "close of" or "end of"
    fiscal-cutoff: refused 4 of 5 records

    """
  with_tool(() => {
    expect run_records(input) == CommandResult { exit_code: 1, stdout, stderr }
  })
}

test "a spreadsheet's export, with one rule for all of it" with scenarios {
  input = "\u{feff}Owner, Trigger ,ID,,\r\n\"Lee, Ann\", 2018-03-01,X-1,,\r\n\r\n"

  // The CSV writer quotes the rest of a row after a cell that starts with a space.
  stdout = header
    + `X-1," 2018-03-01","fiscal year end plus 0","2018-06-30",`
    + `"TY2018 (2018-02-04 to 2018-06-30)","TY2018 (2018-02-04 to 2018-06-30)",`
    + `"TY2018 is a transition year of 147 days",""`
    + "\n"
  with_tool(() => {
    expect run_records(input, "--rule 'fiscal year end plus 0'") == CommandResult { stdout }
    expect run_records(input, "--rule 'fiscal year end'")
      == failure(1, `the rule ends where it needs "plus" and a number of years`)
    expect run_records("id,trigger,rule\n") == CommandResult { stdout: header }
  })
}

test "a file that can't be used prints no cutoffs" with scenarios {
  good = "id,trigger,rule\nA,2019-03-15,fiscal year end plus 1\n"
  with_tool(() => {
    expect run_records("") == failure(2, "in.csv: it has no header row")
    expect run_records("id,date,rule") == failure(2, "in.csv: no column is named trigger")
    expect run_records("id,trigger,rule,Rule") == failure(2, "in.csv: two columns are named rule")
    expect run_records("id,trigger")
      == failure(2, "in.csv: no column is named rule, and there's no --rule")
    expect run_records(good, "--rule 'fiscal year end plus 7'")
      == failure(2, "in.csv: it has a rule column, so --rule can't be used")
    expect run_records(good + "B,2019-03-15,fiscal year end plus 1,000\n")
      == failure(2, "in.csv: line 3 has 4 cells, and the header has 3")
    expect run_records(good + "\"B,2019-03-15,x\nC,2019-03-15,x\n")
      == failure(2, "in.csv: a quote isn't closed, on line 3")
  })
}

test "a cell can't run as a spreadsheet's formula" with scenarios {
  with_tool(() => {
    report = run_records("id,trigger,rule\n=1+1,2019-03-15,fiscal year end plus 1").stdout
    expect report.starts_with(header + `"'=1+1","2019-03-15",`)
  })
}
