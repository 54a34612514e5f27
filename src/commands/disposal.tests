// The `disposal` command: its list, then what it reports, and then what stops it.

import server/scenarios { CommandResult, run_command }
import ../main { failure, list_header, quoted, run_disposal, with_tool }

const one_invoice = "id,series,trigger\nINV-1042,AP-100,2019-03-15\n"

test "a disposal list keeps the inventory's own columns" with scenarios {
  inventory = """
    box,id,series,trigger,owner
    B1,INV-1042,AP-100,2019-03-15,Payables
    B2,INV-2210,AP-100,2020-03-15,Payables
    B3,HR-77,HR-200,2017-09-12,Personnel
    B3,HR-78,HR-200,,Personnel
    B4,MIN-1987,GOV-1,1987-05-04,Legal
    B1,INV-1043,AP-100,2019-03-18,Payables
    """
  hold_list = """
    matter,id,series
    Tax audit 2026,INV-1043,
    """
  stdout = list_header("box,id,series,trigger,owner") + """
    B1,INV-1042,AP-100,2019-03-15,Payables,due,,fiscal year end plus seven years,2026-06-27,FY2019 (2018-07-01 to 2019-06-29),FY2026 (2025-06-29 to 2026-06-27),FY2024 has 53 weeks,
    B2,INV-2210,AP-100,2020-03-15,Payables,keep,,fiscal year end plus seven years,2027-06-26,FY2020 (2019-06-30 to 2020-06-27),FY2027 (2026-06-28 to 2027-06-26),FY2024 has 53 weeks,
    B3,HR-77,HR-200,2017-09-12,Personnel,due,,close of the fiscal quarter after termination plus three,2021-03-27,FY2018 Q4 (2017-10-29 to 2018-02-03),FY2021 Q3 (2020-12-27 to 2021-03-27),"FY2018 has 53 weeks; TY2018 is a transition year of 147 days; counted to a later close to make up for the transition",""
    B3,HR-78,HR-200,,Personnel,waiting,,,,,,,
    B4,MIN-1987,GOV-1,1987-05-04,Legal,permanent,,Permanent,,,,,
    B1,INV-1043,AP-100,2019-03-18,Payables,held,Tax audit 2026,fiscal year end plus seven years,2026-06-27,FY2019 (2018-07-01 to 2019-06-29),FY2026 (2025-06-29 to 2026-06-27),FY2024 has 53 weeks,

    """
  with_tool(() => {
    expect run_disposal(inventory, hold_list: hold_list) == CommandResult { stdout }
  })
}

test "a row is due only once its cutoff has passed" with scenarios {
  inventory = """
    id,series,trigger
    A,LOG,2020-06-26
    B,LOG,2020-06-27
    C,LOG,2020-06-28
    """
  schedule = """
    series,rule
    LOG,fiscal year end plus 1
    """
  stdout = list_header() + """
    A,LOG,2020-06-26,due,,fiscal year end plus 1,2021-06-26,FY2020 (2019-06-30 to 2020-06-27),FY2021 (2020-06-28 to 2021-06-26),,
    B,LOG,2020-06-27,keep,,fiscal year end plus 1,2021-06-27,FY2020 (2019-06-30 to 2020-06-27),FY2021 (2020-06-28 to 2021-06-26),kept 1 day past the fiscal close to make full calendar years,
    C,LOG,2020-06-28,keep,,fiscal year end plus 1,2022-06-25,FY2021 (2020-06-28 to 2021-06-26),FY2022 (2021-06-27 to 2022-06-25),,

    """
  with_tool(() => {
    expect run_disposal(inventory, schedule, on: "2021-06-27") == CommandResult { stdout }
  })
}

test "all of a series' rules bind" with scenarios {
  inventory = """
    id,series,trigger
    Q1,PAY,2020-08-03
    Q3,PAY,2021-02-01
    Q4,PAY,2021-05-03
    D1,DEED,2005-01-10
    D2,DEED,
    """
  schedule = """
    series,rule
    PAY,fiscal year end plus 3
    DEED,fiscal year end plus 10
    pay,close of the fiscal quarter after payment plus 3
    DEED,permanent
    """
  stdout = list_header() + """
    Q1,PAY,2020-08-03,due,,fiscal year end plus 3,2024-06-29,FY2021 (2020-06-28 to 2021-06-26),FY2024 (2023-06-25 to 2024-06-29),FY2024 has 53 weeks,
    Q3,PAY,2021-02-01,due,,fiscal year end plus 3,2024-06-29,FY2021 (2020-06-28 to 2021-06-26),FY2024 (2023-06-25 to 2024-06-29),FY2024 has 53 weeks,
    Q4,PAY,2021-05-03,keep,,close of the fiscal quarter after payment plus 3,2024-09-28,FY2022 Q1 (2021-06-27 to 2021-09-25),FY2025 Q1 (2024-06-30 to 2024-09-28),FY2024 has 53 weeks,
    D1,DEED,2005-01-10,permanent,,permanent,,,,,
    D2,DEED,,permanent,,permanent,,,,,

    """
  with_tool(() => {
    expect run_disposal(inventory, schedule, on: "2024-07-01") == CommandResult { stdout }
  })
}

test "holds cover ids and series, and block the rows that share an id" with scenarios {
  inventory = """
    id,series,trigger
    BOX-1,AP-100,2019-03-15
    box-1,HR-200,2020-01-15
    BOX-2,AP-100,2019-03-15
    BOX-2,AP-100,2020-03-15
    BOX-3,AP-100,2019-03-15
    BOX-3,AP-100,2019-04-15
    BOX-4,hr-200,
    BOX-5,GOV-1,2001-03-01
    """
  hold_list = """
    matter,id,series
    Wage claim,,HR-200
    Tax audit, box-4 ,
    Wage claim,BOX-4,
    Tax audit,BOX\u{200b}-5,
    """
  stdout = list_header() + """
    BOX-1,AP-100,2019-03-15,blocked,,fiscal year end plus seven years,2026-06-27,FY2019 (2018-07-01 to 2019-06-29),FY2026 (2025-06-29 to 2026-06-27),FY2024 has 53 weeks,
    box-1,HR-200,2020-01-15,held,Wage claim,close of the fiscal quarter after termination plus three,2023-06-24,FY2020 Q4 (2020-03-29 to 2020-06-27),FY2023 Q4 (2023-03-26 to 2023-06-24),,
    BOX-2,AP-100,2019-03-15,blocked,,fiscal year end plus seven years,2026-06-27,FY2019 (2018-07-01 to 2019-06-29),FY2026 (2025-06-29 to 2026-06-27),FY2024 has 53 weeks,
    BOX-2,AP-100,2020-03-15,keep,,fiscal year end plus seven years,2027-06-26,FY2020 (2019-06-30 to 2020-06-27),FY2027 (2026-06-28 to 2027-06-26),FY2024 has 53 weeks,
    BOX-3,AP-100,2019-03-15,due,,fiscal year end plus seven years,2026-06-27,FY2019 (2018-07-01 to 2019-06-29),FY2026 (2025-06-29 to 2026-06-27),FY2024 has 53 weeks,
    BOX-3,AP-100,2019-04-15,due,,fiscal year end plus seven years,2026-06-27,FY2019 (2018-07-01 to 2019-06-29),FY2026 (2025-06-29 to 2026-06-27),FY2024 has 53 weeks,
    BOX-4,hr-200,,held,"Wage claim; Tax audit","","","","","",""
    BOX-5,GOV-1,2001-03-01,held,Tax audit,Permanent,,,,,

    """
  with_tool(() => {
    expect run_disposal(inventory, hold_list: hold_list) == CommandResult { stdout }
  })
}

test "other columns affect no status, and matters are listed as they're written" with scenarios {
  inventory = """
    id,series,trigger,status
    A,AP,2010-01-01,held
    B,AP,2010-01-01,due
    """
  schedule = """
    series,rule,rule 2
    AP,fiscal year end plus 7,permanent
    HR,fiscal year end plus 7,
    """
  hold_list = """
    matter,id,series
    tax audit,B,
    Wage claim,,HR
    Tax audit,b,
    tax audit,B,
    """
  stdout = list_header("id,series,trigger,status") + """
    A,AP,2010-01-01,held,due,,fiscal year end plus 7,2017-01-28,FY2010 (2009-02-01 to 2010-01-30),FY2017 (2016-01-31 to 2017-01-28),FY2013 has 53 weeks,
    B,AP,2010-01-01,due,held,"tax audit; Tax audit","fiscal year end plus 7","2017-01-28","FY2010 (2009-02-01 to 2010-01-30)","FY2017 (2016-01-31 to 2017-01-28)","FY2013 has 53 weeks",""

    """
  with_tool(() => {
    expect run_disposal(inventory, schedule, hold_list) == CommandResult { stdout }
  })
}

test "no cell of a disposal list can run as a formula" with scenarios {
  inventory = "\u{feff}=a,id,series,trigger\r\n=b,1,HR-200,\r\n"
  header = quoted(list_header("'=a,id,series,trigger").trim())
  stdout = """
    {header}
    "'=b","1","HR-200","","held","'=c","","","","","",""

    """
  with_tool(() => {
    expect run_disposal(inventory, hold_list: "matter,id,series\n=c,1,") == CommandResult { stdout }
  })
}

test "a refused row is listed and reported, and blocks its id" with scenarios {
  inventory = """
    id,series,trigger
    ,AP,2019-03-15
    R2,ZZ,soon
    R3,TAX,2019-03-15
    R4,TAX,
    R5,AP,03/15/2019
    R5,AP,2019-03-15
    R6,AP,1987-05-04
    R7,AP,2019-03-15
    """
  schedule = """
    series,rule
    AP,fiscal year end plus 1
    TAX,fiscal year end plus 1
    TAX,fiscal year end plus 18 months
    """
  hold_list = """
    matter,id,series
    Tax audit,R3,
    """
  stdout = list_header() + """
    ,AP,2019-03-15,refused,,,,,,,the id is blank
    R2,ZZ,soon,refused,,,,,,,the series isn't in the schedule
    R3,TAX,2019-03-15,refused,Tax audit,,,,,,"the rule has ""months"" where it needs a unit (only years are known)"
    R4,TAX,,refused,,,,,,,"the rule has ""months"" where it needs a unit (only years are known)"
    R5,AP,03/15/2019,refused,,,,,,,the trigger isn't a date written as YYYY-MM-DD
    R5,AP,2019-03-15,blocked,,fiscal year end plus 1,2020-06-27,FY2019 (2018-07-01 to 2019-06-29),FY2020 (2019-06-30 to 2020-06-27),,
    R6,AP,1987-05-04,refused,,,,,,,the trigger is outside the fiscal calendar
    R7,AP,2019-03-15,due,,fiscal year end plus 1,2020-06-27,FY2019 (2018-07-01 to 2019-06-29),FY2020 (2019-06-30 to 2020-06-27),,

    """
  stderr = """
    fiscal-cutoff: inventory.csv: line 2: the id is blank
    fiscal-cutoff: inventory.csv: line 3: the series isn't in the schedule
    fiscal-cutoff: inventory.csv: line 4: the rule has "months" where it needs a unit (only years are known)
    fiscal-cutoff: inventory.csv: line 5: the rule has "months" where it needs a unit (only years are known)
    fiscal-cutoff: inventory.csv: line 6: the trigger isn't a date written as YYYY-MM-DD
    fiscal-cutoff: inventory.csv: line 8: the trigger is outside the fiscal calendar
    fiscal-cutoff: refused 6 of 8 rows

    """
  with_tool(() => {
    expect run_disposal(inventory, schedule, hold_list)
      == CommandResult { exit_code: 1, stdout, stderr }
  })
}

test "the first of equal rules is shown, and a permanent series can still be refused"
    with scenarios {
  inventory = """
    id,series,trigger
    A,PAY,2021-02-01
    B,PAY,2021-05-03
    C,GOV,1987-05-04
    D,GOV,soon
    E,TAX,soon
    F,PAY,
    """
  schedule = """
    series,rule
    PAY,Close of the fiscal year of payment plus three years
    PAY,end of fiscal quarter after filing plus 3
    PAY,fiscal year end plus 3
    PAY,close of the fiscal quarter after payment plus 3
    GOV,fiscal year end plus 1
    GOV,PERMANENT
    GOV,permanent
    TAX,permanent
    TAX,fiscal year end plus 18 months
    """
  stdout = list_header() + """
    A,PAY,2021-02-01,due,,Close of the fiscal year of payment plus three years,2024-06-29,FY2021 (2020-06-28 to 2021-06-26),FY2024 (2023-06-25 to 2024-06-29),FY2024 has 53 weeks,
    B,PAY,2021-05-03,due,,end of fiscal quarter after filing plus 3,2024-09-28,FY2022 Q1 (2021-06-27 to 2021-09-25),FY2025 Q1 (2024-06-30 to 2024-09-28),FY2024 has 53 weeks,
    C,GOV,1987-05-04,permanent,,PERMANENT,,,,,
    D,GOV,soon,refused,,,,,,,the trigger isn't a date written as YYYY-MM-DD
    E,TAX,soon,refused,,,,,,,"the rule has ""months"" where it needs a unit (only years are known)"
    F,PAY,,waiting,,,,,,,

    """
  stderr = """
    fiscal-cutoff: inventory.csv: line 5: the trigger isn't a date written as YYYY-MM-DD
    fiscal-cutoff: inventory.csv: line 6: the rule has "months" where it needs a unit (only years are known)
    fiscal-cutoff: refused 2 of 6 rows

    """
  with_tool(() => {
    expect run_disposal(inventory, schedule) == CommandResult { exit_code: 1, stdout, stderr }
  })
}

test "a hold on an id that no row has is reported" with scenarios {
  hold_list = """
    matter,id,series
    Tax audit,INV-1O42,
    """
  stdout = list_header() + """
    INV-1042,AP-100,2019-03-15,due,,fiscal year end plus seven years,2026-06-27,FY2019 (2018-07-01 to 2019-06-29),FY2026 (2025-06-29 to 2026-06-27),FY2024 has 53 weeks,

    """
  stderr = """
    fiscal-cutoff: holds.csv: line 2: no row has the id INV-1O42
    fiscal-cutoff: found no row for 1 hold

    """
  with_tool(() => {
    expect run_disposal(one_invoice, hold_list: hold_list)
      == CommandResult { exit_code: 1, stdout, stderr }
  })
}

test "refused rows are reported before unmatched holds, and one line counts both" with scenarios {
  inventory = """
    id,series,trigger
    A,AP,2010-01-01
    B,ZZ,2010-01-01
    """
  schedule = """
    series,rule
    AP,fiscal year end plus 7
    HR,fiscal year end plus 7
    """
  hold_list = """
    matter,id,series
    Suit,B,
    Suit,X1,
    Audit,X2,
    """
  stdout = list_header() + """
    A,AP,2010-01-01,due,,fiscal year end plus 7,2017-01-28,FY2010 (2009-02-01 to 2010-01-30),FY2017 (2016-01-31 to 2017-01-28),FY2013 has 53 weeks,
    B,ZZ,2010-01-01,refused,Suit,,,,,,the series isn't in the schedule

    """
  stderr = """
    fiscal-cutoff: inventory.csv: line 3: the series isn't in the schedule
    fiscal-cutoff: holds.csv: line 3: no row has the id X1
    fiscal-cutoff: holds.csv: line 4: no row has the id X2
    fiscal-cutoff: refused 1 of 2 rows, and found no row for 2 holds

    """
  with_tool(() => {
    expect run_disposal(inventory, schedule, hold_list)
      == CommandResult { exit_code: 1, stdout, stderr }
  })
}

test "any file that can't be used stops the list, and is named" with scenarios {
  with_tool(() => {
    schedule = "series,rule\nAP-100,fiscal year end plus 3\n,fiscal year end plus 10\n"
    expect run_disposal(one_invoice, schedule)
      == failure(2, "schedule.csv: line 3: the series is blank")
    expect run_disposal(one_invoice, hold_list: "matter,id,series\nTax audit,,AP100\n")
      == failure(2, "holds.csv: line 2: the series AP100 isn't in the schedule")
    expect run_disposal(one_invoice, hold_list: "") == failure(2, "holds.csv: it has no header row")
    expect run_disposal(one_invoice, hold_list: "matter,id,series\n\"A,1,\nB,2,\n")
      == failure(2, "holds.csv: a quote isn't closed, on line 2")
    expect run_disposal("id,series,trigger,rule\n") == failure(
      2,
      "inventory.csv: it has a rule column, but the rules have to come from the schedule",
    )
  })
}

test "disposal refuses an option that's missing, repeated or bad" with scenarios {
  (schedule, on, hold_list) = ("--schedule schedule.csv", "--on 2027-01-07", "--holds holds.csv")
  (options, message) = each(
    (on, "--schedule is needed (see --help)"),
    (schedule, "--on is needed (see --help)"),
    ("{schedule} {on} {schedule}", "--schedule was given twice (see --help)"),
    ("{schedule} {on} --on=2030-01-01", "--on was given twice (see --help)"),
    ("{schedule} {on} {hold_list} {hold_list}", "--holds was given twice (see --help)"),
    ("{schedule} --on 2027-02-29", "--on must be a date, such as 2026-01-02 (see --help)"),
    ("{schedule} {on} --holds none.csv", "none.csv: no such file or folder"),
    ("{schedule} {on} --only id=A --only=id=A", "--only was given twice (see --help)"),
  )
  with_tool(() => {
    expect run_disposal(one_invoice, hold_list: "matter,id,series").exit_code == 0
    expect run_command("-c company.json disposal inventory.csv {options}") == failure(2, message)
  })
}
