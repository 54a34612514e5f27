// What several commands have in common: ditto marks, counts in messages, and refusing `permanent`.

import server/scenarios { CommandResult, run_command }
import ../main {
  ditto_failure, failure, list_header, run_disposal, run_records, seven_years, with_tool,
}

test "ditto marks make any file unusable" with scenarios {
  inventory = "id,series,trigger\nB1,AP,2010-01-01\nB2,AP,2010-01-01\nB3,AP,2010-01-01\n"
  schedule = "series,rule\nAP,fiscal year end plus 7\n"
  with_tool(() => {
    expect run_disposal(inventory, schedule, "matter,id,series\nSuit,B1,\n\",B2,\n\",B3,\n")
      == ditto_failure("holds.csv", 3)
    expect run_disposal(inventory, schedule + "\",permanent\n\",fiscal year end plus 3\n")
      == ditto_failure("schedule.csv", 3)
    expect run_disposal(inventory + "B4,\",2010-01-01\nB5,\",2010-01-01\n", schedule)
      == ditto_failure("inventory.csv", 5)
    expect run_records(
      "id,trigger,rule\nA,2010-01-01,fiscal year end plus 7\nB,2010-01-01,\"\nC,2010-01-01,\"\n"
    ) == ditto_failure("in.csv", 3)
  })
}

test "other cells of several lines are accepted" with scenarios {
  inventory = "id,series,trigger\nB1,AP,2010-01-01\nB2,HR,2010-01-01\n"
  schedule = """
    series,title,rule
    AP,"Invoices,
    credit notes,
    ",fiscal year end plus 7
    HR,"
    Personnel
    ",fiscal year end plus 7
    AP,"",Fiscal Year End plus 7
    AP,,fiscal year end plus 7
    """
  stdout = list_header() + """
    B1,AP,2010-01-01,due,,{seven_years}
    B2,HR,2010-01-01,due,,{seven_years}

    """
  with_tool(() => {
    expect run_disposal(inventory, schedule) == CommandResult { stdout }
  })
}

test "a message writes both of its counts with commas" with scenarios {
  set_time_limit(120s)
  rows = "A,,\n".repeat(1200)
  with_tool(() => {
    expect run_records("id,trigger,rule\n{rows}").stderr
      .ends_with("fiscal-cutoff: refused 1,200 of 1,200 records\n")
    expect run_disposal("id,series,trigger\n{rows}").stderr
      .ends_with("fiscal-cutoff: refused 1,200 of 1,200 rows\n")
    expect run_records("id,trigger,rule{",".repeat(1197)}\n{",".repeat(1200)}")
      == failure(2, "in.csv: line 2 has 1,201 cells, and the header has 1,200")
  })
}

test "date and records still refuse a permanent rule" with scenarios {
  reason = `the rule has "permanent" where it needs "fiscal", "close of" or "end of"`
  with_tool(() => {
    expect run_command("-c company.json date permanent 2019-03-15") == failure(1, reason)
    expect run_records("id,trigger\nA,2019-03-15", "--rule permanent") == failure(1, reason)
    expect run_records("id,trigger,rule\nA,2019-03-15,permanent").stderr
      .starts_with("fiscal-cutoff: in.csv: line 2: {reason}\n")
  })
}
