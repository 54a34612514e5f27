// The `records` command: its report, and then the files and options that it refuses.

import csv
import server/scenarios { CommandResult }
import ../main { by_column, failure, report_header, run_records, with_tool }

test "records around the transition pass over only a short period that comes next" with scenarios {
  input = """
    id,trigger,rule
    A,2017-01-28,close of the fiscal year after termination plus three
    B,2017-01-29,close of the fiscal year after termination plus three
    C,2018-02-04,close of the fiscal year after termination plus three
    D,2018-02-03,close of the fiscal quarter after termination plus three
    E,2018-05-06,close of the fiscal quarter after termination plus three
    F,2018-06-02,close of the fiscal month after termination plus three
    G,2018-05-06,close of the fiscal quarter of termination plus three
    """
  stdout = report_header + """
    A,2017-01-28,close of the fiscal year after termination plus three,2021-06-26,FY2018 (2017-01-29 to 2018-02-03),FY2021 (2020-06-28 to 2021-06-26),"FY2018 has 53 weeks; TY2018 is a transition year of 147 days; counted to a later close to make up for the transition",""
    B,2017-01-29,close of the fiscal year after termination plus three,2022-06-25,FY2019 (2018-07-01 to 2019-06-29),FY2022 (2021-06-27 to 2022-06-25),"FY2018 has 53 weeks; TY2018 is a transition year of 147 days; passed over TY2018 because it is short",""
    C,2018-02-04,close of the fiscal year after termination plus three,2022-06-25,FY2019 (2018-07-01 to 2019-06-29),FY2022 (2021-06-27 to 2022-06-25),TY2018 is a transition year of 147 days,
    D,2018-02-03,close of the fiscal quarter after termination plus three,2021-06-26,TY2018 Q1 (2018-02-04 to 2018-05-05),FY2021 Q4 (2021-03-28 to 2021-06-26),"FY2018 has 53 weeks; TY2018 is a transition year of 147 days; counted to a later close to make up for the transition",""
    E,2018-05-06,close of the fiscal quarter after termination plus three,2021-09-25,FY2019 Q1 (2018-07-01 to 2018-09-29),FY2022 Q1 (2021-06-27 to 2021-09-25),TY2018 is a transition year of 147 days,
    F,2018-06-02,close of the fiscal month after termination plus three,2021-06-26,TY2018 M5 (2018-06-03 to 2018-06-30),FY2021 M12 (2021-05-23 to 2021-06-26),"TY2018 is a transition year of 147 days; counted to a later close to make up for the transition",""
    G,2018-05-06,close of the fiscal quarter of termination plus three,2021-06-26,TY2018 Q2 (2018-05-06 to 2018-06-30),FY2021 Q4 (2021-03-28 to 2021-06-26),"TY2018 is a transition year of 147 days; counted to a later close to make up for the transition",""

    """
  with_tool(() => { expect run_records(input) == CommandResult { stdout } })
}

test "a spreadsheet's export, with one rule for all of it" with scenarios {
  input = "\u{feff}Owner, Trigger ,ID,,\r\n\"Lee, Ann\", 2018-03-01,X-1,,\r\n\r\n"

  // The CSV writer quotes the rest of a row after a cell that starts with a space.
  stdout = report_header
    + `X-1," 2018-03-01","fiscal year end plus 0","2018-06-30",`
    + `"TY2018 (2018-02-04 to 2018-06-30)","TY2018 (2018-02-04 to 2018-06-30)",`
    + `"TY2018 is a transition year of 147 days",""`
    + "\n"
  with_tool(() => {
    expect run_records(input, "--rule 'fiscal year end plus 0'") == CommandResult { stdout }
    expect run_records(input, "--rule 'fiscal year end'")
      == failure(1, `the rule ends where it needs "plus" and a number of years`)
    expect run_records("id,trigger,rule\n") == CommandResult { stdout: report_header }
  })
}

test "a record is placed from its trigger, and not from another date beside it" with scenarios {
  input = "id,created,trigger,rule\nHR-1,2009-04-06,2019-03-15,fiscal year end plus seven\n"
  stdout = report_header
    + "HR-1,2019-03-15,fiscal year end plus seven,2026-06-27,FY2019 (2018-07-01 to 2019-06-29),"
    + "FY2026 (2025-06-29 to 2026-06-27),FY2024 has 53 weeks,\n"
  with_tool(() => { expect run_records(input) == CommandResult { stdout } })
}

test "a cell can't run as a spreadsheet's formula" with scenarios {
  with_tool(() => {
    report = run_records("id,trigger,rule\n=1+1,2019-03-15,fiscal year end plus 1").stdout
    expect report.starts_with(report_header + `"'=1+1","2019-03-15",`)
  })
}

test "a refused record keeps its row, and the others are still placed" with scenarios {
  input = """
    id,trigger,rule
    A,2020-05-01,fiscal year end plus 2 moons
    B,2019-03-15,fiscal quarter end plus 1
    C,03/15/2019,fiscal year end plus 1
    D,1999-01-01,fiscal year end plus 1
    E,2019-03-15,
    """
  stdout = report_header + """
    A,2020-05-01,fiscal year end plus 2 moons,,,,,"the rule has ""moons"" where it needs a unit (only years are known)"
    B,2019-03-15,fiscal quarter end plus 1,2020-03-28,FY2019 Q3 (2018-12-30 to 2019-03-30),FY2020 Q3 (2019-12-29 to 2020-03-28),,
    C,03/15/2019,fiscal year end plus 1,,,,,the trigger isn't a date written as YYYY-MM-DD
    D,1999-01-01,fiscal year end plus 1,,,,,the trigger is outside the fiscal calendar
    E,2019-03-15,,,,,,"the rule ends where it needs ""fiscal"", ""close of"" or ""end of"\""

    """
  stderr = """
    fiscal-cutoff: in.csv: line 2: the rule has "moons" where it needs a unit (only years are known)
    fiscal-cutoff: in.csv: line 4: the trigger isn't a date written as YYYY-MM-DD
    fiscal-cutoff: in.csv: line 5: the trigger is outside the fiscal calendar
    fiscal-cutoff: in.csv: line 6: the rule ends where it needs "fiscal", "close of" or "end of"
    fiscal-cutoff: refused 4 of 5 records

    """
  with_tool(() => {
    expect run_records(input) == CommandResult { exit_code: 1, stdout, stderr }
  })
}

test "a record that's refused under --rule shows that rule, and has its own line" with scenarios {
  input = """
    Trigger,Retention Rule,ID
    2019-03-15,fiscal year end plus 1,A

    2019-02-29,,B
    1999-12-31,,C
    """
  stdout = report_header + """
    A,2019-03-15,fiscal quarter end plus twenty-five,2044-03-26,FY2019 Q3 (2018-12-30 to 2019-03-30),FY2044 Q3 (2043-12-27 to 2044-03-26),"FY2024 has 53 weeks; FY2029 has 53 weeks; FY2035 has 53 weeks; FY2040 has 53 weeks",""
    B,2019-02-29,fiscal quarter end plus twenty-five,,,,,the trigger isn't a date written as YYYY-MM-DD
    C,1999-12-31,fiscal quarter end plus twenty-five,,,,,the trigger is outside the fiscal calendar

    """
  stderr = """
    fiscal-cutoff: in.csv: line 4: the trigger isn't a date written as YYYY-MM-DD
    fiscal-cutoff: in.csv: line 5: the trigger is outside the fiscal calendar
    fiscal-cutoff: refused 2 of 3 records

    """
  with_tool(() => {
    expect run_records(input, "--rule 'fiscal quarter end plus twenty-five'")
      == CommandResult { exit_code: 1, stdout, stderr }
  })
}

test "a row of empty cells is a refused record, and a blank line isn't a record" with scenarios {
  with_tool(() => {
    outcome = run_records("id,trigger,rule\n\n,,\n\n")
    expect outcome.exit_code == 1
    rows = by_column(csv.rows(outcome.stdout, ','))
    expect rows.map(row => row["refused"].is_empty()) == [false]
    expect outcome.stderr.starts_with("fiscal-cutoff: in.csv: line 3: ")
    expect outcome.stderr.ends_with("refused 1 of 1 record\n")
  })
}

test "a file that can't be used prints no cutoffs" with scenarios {
  good = "id,trigger,rule\nA,2019-03-15,fiscal year end plus 1\n"
  with_tool(() => {
    expect run_records("") == failure(2, "in.csv: it has no header row")
    expect run_records("id,date,rule") == failure(2, "in.csv: no column is named trigger")
    expect run_records("id,trigger,rule,Rule") == failure(2, "in.csv: two columns are named rule")
    expect run_records("id,trigger")
      == failure(2, "in.csv: no column is named rule, and there's no --rule")
    expect run_records(good, "--rule 'fiscal year end plus 7'")
      == failure(2, "in.csv: it has a rule column, so --rule can't be used")
    expect run_records(good + "B,2019-03-15,fiscal year end plus 1,000\n")
      == failure(2, "in.csv: line 3 has 4 cells, and the header has 3")
    expect run_records(good + "\"B,2019-03-15,x\nC,2019-03-15,x\n")
      == failure(2, "in.csv: a quote isn't closed, on line 3")
  })
}

test "--rule applies whatever a column with another name says" with scenarios {
  input = "id,trigger,Retention Rule\nA,2019-03-15,fiscal year end plus 30\n"
  with_tool(() => {
    outcome = run_records(input, "--rule 'fiscal year end plus 1'")
    expect outcome.exit_code == 0
    expect outcome.stdout.starts_with(
      report_header + "A,2019-03-15,fiscal year end plus 1,2020-06-27,"
    )
  })
}

test "a second --rule is refused, in either order and even if it's the same" with scenarios {
  (first, second) = (each(30, 1), each(1, 30))
  option = each("--rule ", "--rule=")
  options = "--rule 'fiscal year end plus {first}' {option}'fiscal year end plus {second}'"
  with_tool(() => {
    expect run_records("id,trigger\nA,2019-03-15\n", options)
      == failure(2, "--rule was given twice (see --help)")
  })
}
