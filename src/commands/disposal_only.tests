// `disposal --only`: the rows that it lists, then what it reports, and then what stops it.

import server/scenarios { CommandResult }
import ../main { failure, list_header, run_disposal, with_tool }

const departments = """
  id,series,trigger,owner
  INV-1042,AP-100,2019-03-15,Payables
  HR-77,HR-200,2020-01-15,Personnel
  INV-2210,AP-100,2020-03-15, payables
  HR-78,HR-200,soon,Personnel
  INV-1043,AP-100,2019-03-18,PAYABLES
  INV-3001,AP-100,2019-04-01,Payables East
  MIN-1987,GOV-1,1987-05-04,
  """

const department_holds = "matter,id,series\nTax audit,INV-1043,\nWage claim,HR-77,\n"

const department_header = list_header("id,series,trigger,owner")

const minutes_list = department_header + "MIN-1987,GOV-1,1987-05-04,,permanent,,Permanent,,,,,\n"

fn run_only(
  only: Str,
  inventory: Str = departments,
  hold_list: Str? = department_holds,
) -> CommandResult {
  run_disposal(inventory, hold_list: hold_list, only: only)
}

test "--only leaves out other departments' rows, refusals and holds" with scenarios {
  stdout = department_header + """
    INV-1042,AP-100,2019-03-15,Payables,due,,fiscal year end plus seven years,2026-06-27,FY2019 (2018-07-01 to 2019-06-29),FY2026 (2025-06-29 to 2026-06-27),FY2024 has 53 weeks,
    INV-2210,AP-100,2020-03-15," payables","keep","","fiscal year end plus seven years","2027-06-26","FY2020 (2019-06-30 to 2020-06-27)","FY2027 (2026-06-28 to 2027-06-26)","FY2024 has 53 weeks",""
    INV-1043,AP-100,2019-03-18,PAYABLES,held,Tax audit,fiscal year end plus seven years,2026-06-27,FY2019 (2018-07-01 to 2019-06-29),FY2026 (2025-06-29 to 2026-06-27),FY2024 has 53 weeks,

    """
  with_tool(() => {
    expect run_only("owner=Payables") == CommandResult { stdout }
  })
}

test "--only with a blank value chooses the blank cells" with scenarios {
  with_tool(() => {
    expect run_only("owner=") == CommandResult { stdout: minutes_list }
  })
}

test "--only is split at its first =" with scenarios {
  inventory = """
    id,series,trigger,site
    A,AP-100,2019-03-15,bay=4
    B,AP-100,2019-03-15,bay
    C,HR-200,,bay=4
    """
  stdout = list_header("id,series,trigger,site") + """
    A,AP-100,2019-03-15,"bay=4","due","","fiscal year end plus seven years","2026-06-27","FY2019 (2018-07-01 to 2019-06-29)","FY2026 (2025-06-29 to 2026-06-27)","FY2024 has 53 weeks",""
    C,HR-200,,"bay=4","waiting","","","","","","",""

    """
  with_tool(() => {
    expect run_only("site=bay=4", inventory, none) == CommandResult { stdout }
  })
}

test "another department's row still blocks a chosen row with its id" with scenarios {
  (other, status) = each(
    ("HR-200,soon", "blocked"),        // refused
    ("HR-200,2020-01-15", "blocked"),  // held
    ("GOV-1,", "blocked"),             // permanent
    ("AP-100,", "blocked"),            // waiting
    ("AP-100,2020-03-15", "blocked"),  // keep
    ("AP-100,2019-03-18", "due"),
  )
  rows = ["BOX-1,AP-100,2019-03-15,Payables", "box-1,{other},Personnel"]
  inventory = "id,series,trigger,owner\n" + each(rows.join("\n"), rows.reversed().join("\n"))
  stdout = department_header + """
    BOX-1,AP-100,2019-03-15,Payables,{status},,fiscal year end plus seven years,2026-06-27,FY2019 (2018-07-01 to 2019-06-29),FY2026 (2025-06-29 to 2026-06-27),FY2024 has 53 weeks,

    """
  with_tool(() => {
    expect run_only("owner=Payables", inventory, "matter,id,series\nWage claim,,HR-200\n")
      == CommandResult { stdout }
  })
}

test "a chosen row that's refused has its line in the inventory" with scenarios {
  stdout = department_header + """
    HR-77,HR-200,2020-01-15,Personnel,held,Wage claim,close of the fiscal quarter after termination plus three,2023-06-24,FY2020 Q4 (2020-03-29 to 2020-06-27),FY2023 Q4 (2023-03-26 to 2023-06-24),,
    HR-78,HR-200,soon,Personnel,refused,,,,,,,the trigger isn't a date written as YYYY-MM-DD

    """
  stderr = """
    fiscal-cutoff: inventory.csv: line 5: the trigger isn't a date written as YYYY-MM-DD
    fiscal-cutoff: refused 1 of 2 rows

    """
  with_tool(() => {
    expect run_only(" Owner = personnel") == CommandResult { exit_code: 1, stdout, stderr }
  })
}

test "--only still reports a hold on an id that no row has" with scenarios {
  stderr = """
    fiscal-cutoff: holds.csv: line 2: no row has the id INV-1O43
    fiscal-cutoff: found no row for 1 hold

    """
  with_tool(() => {
    expect run_only("series=gov-1", hold_list: "matter,id,series\nTax audit,INV-1O43,\n")
      == CommandResult { exit_code: 1, stdout: minutes_list, stderr }
  })
}

test "a value that chooses no row is named" with scenarios {
  expected = CommandResult {
    ..failure(1, "found no row for --only owner=Payabels"),
    stdout: department_header,
  }

  with_tool(() => {
    expect run_only("owner=Payabels") == expected
    expect run_only("owner=Payabels", "id,series,trigger,owner", none) == expected
    expect run_disposal("id,series,trigger,owner") == CommandResult { stdout: department_header }
  })
}

test "a value that chooses no row is named before the count of unmatched holds" with scenarios {
  inventory = "id,series,trigger,owner\nA,AP-100,soon,Payables\n"
  stderr = """
    fiscal-cutoff: holds.csv: line 2: no row has the id X1
    fiscal-cutoff: found no row for --only owner=Legal, and found no row for 1 hold

    """
  with_tool(() => {
    expect run_only("owner=Legal", inventory, "matter,id,series\nSuit,X1,\n")
      == CommandResult { exit_code: 1, stdout: department_header, stderr }
  })
}

test "--only needs an = and a column that isn't blank" with scenarios {
  with_tool(() => {
    expect run_only(each("Payables", "", "=", "=Payables", " \u{200b}=Payables"))
      == failure(2, "--only must be COLUMN=VALUE, with a COLUMN that isn't blank (see --help)")
  })
}

test "--only needs one of the inventory's own columns, in a file that's usable" with scenarios {
  with_tool(() => {
    expect run_only("status=due") == failure(2, "inventory.csv: no column is named status")
    expect run_only("Owner=Legal", "id,series,trigger,owner,OWNER\n")
      == failure(2, "inventory.csv: two columns are named Owner")
    expect run_only("owner=Payables", departments + "\nHR-79,HR-200,,Personnel,\n")
      == failure(2, "inventory.csv: line 9 has 5 cells, and the header has 4")
  })
}
