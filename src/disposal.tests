import ./samples { day, mover }

const schedule = "series,rule\nAP,fiscal year end plus 1\nGOV,permanent\nBAD,forever"

// With a trigger of 2020-06-26, AP's cutoff is 2021-06-26.
fn statuses(rows: [Str], hold_rows: Str = "", on: Str = "2021-06-27") -> Text {
  series = schedules.parse(schedule)
  policy = Policy {
    schedule: series,
    holds: holds.parse("matter,id,series\n{hold_rows}", series),
    on: day(on),
  }

  inventory = parse("id,series,trigger\n" + rows.join("\n"))
  decide(calendar.open(mover), policy, inventory.items)
    .map(verdict => verdict.status.name)
    .join(" ")
}

test "a row is kept through its cutoff, and is due the day after" {
  expect statuses(["1,AP,2020-06-26"], on: each("0001-01-01", "2021-06-26")) == "keep"
  expect statuses(["1,AP,2020-06-26"], on: each("2021-06-27", "9999-12-31")) == "due"
}

test "a hold outranks every status but refused" {
  rows = ["1,BAD,", "2,GOV,", "3,AP,", "4,AP,2020-06-28", "5,AP,2020-06-26", " ,AP,2020-06-26"]
  expect statuses(rows) == "refused permanent waiting keep due refused"
  expect statuses(rows, "M,,BAD\nM,2,\nM,,AP") == "refused held held held held refused"
}

test "a row that has to stay blocks the rest of its id, before and after it" {
  (other, status) = each(
    ("ZZ,", "refused"),
    ("AP,soon", "refused"),
    ("GOV,", "permanent"),
    ("AP,", "waiting"),
    ("AP,2020-06-28", "keep"),
  )
  staying = "B\u{ad}OX ,{other}"
  expect statuses(["box,AP,2020-06-26", staying, "bin,AP,2020-06-26", "Box,AP,2019-01-01"])
    == "blocked {status} due blocked"
}

test "a hold on one series in a box blocks the others" {
  expect statuses(["1,AP,2020-06-26", "1,GOV,"], "M,,GOV") == "blocked held"
}

test "rows that share an id can all be due" {
  expect statuses(["1,AP,2020-06-26", "1,AP,2019-01-01", "1,AP,2020-06-26"]) == "due due due"
}

fn problem(text: Str) -> Text? {
  _ = parse(text) catch e { return e.reason }
  none
}

test "an inventory that can't be used" {
  expect problem("id,series,trigger,{each("rule", " RULE\u{200b}")}")
    == "it has a rule column, but the rules have to come from the schedule"
  expect problem("series,trigger") == "no column is named id"
  expect problem("id,trigger") == "no column is named series"
  expect problem("id,series") == "no column is named trigger"
  expect problem("id,series,trigger,Series") == "two columns are named series"
  expect problem("id,series,trigger\n1,AP") == "line 2 has 2 cells, and the header has 3"
}
