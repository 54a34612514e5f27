import ./samples { day, mover }

const schedule = "series,rule\nAP,fiscal year end plus 1\nGOV,permanent\nBAD,forever"

// With a trigger of 2020-06-26, AP's cutoff is 2021-06-26.
fn statuses(rows: [Str], hold_rows: Str = "", on: Str = "2021-06-27") -> Text {
  series = schedules.parse(schedule)
  policy = Policy {
    schedule: series,
    holds: holds.parse("matter,id,series\n{hold_rows}", series),
    on: day(on),
  }

  inventory = parse("id,series,trigger\n" + rows.join("\n"))
  decide(calendar.open(mover), policy, inventory.items)
    .map(verdict => verdict.status.name)
    .join(" ")
}

test "a row is kept through its cutoff, and is due the day after" {
  expect statuses(["1,AP,2020-06-26"], on: each("0001-01-01", "2021-06-26")) == "keep"
  expect statuses(["1,AP,2020-06-26"], on: each("2021-06-27", "9999-12-31")) == "due"
}

test "a hold outranks every status but refused" {
  rows = ["1,BAD,", "2,GOV,", "3,AP,", "4,AP,2020-06-28", "5,AP,2020-06-26", " ,AP,2020-06-26"]
  expect statuses(rows) == "refused permanent waiting keep due refused"
  expect statuses(rows, "M,,BAD\nM,2,\nM,,AP") == "refused held held held held refused"
}

test "a row that has to stay blocks the rest of its id, before and after it" {
  (other, status) = each(
    ("ZZ,", "refused"),
    ("AP,soon", "refused"),
    ("GOV,", "permanent"),
    ("AP,", "waiting"),
    ("AP,2020-06-28", "keep"),
  )
  staying = "B\u{ad}OX ,{other}"
  expect statuses(["box,AP,2020-06-26", staying, "bin,AP,2020-06-26", "Box,AP,2019-01-01"])
    == "blocked {status} due blocked"
}

test "a hold on one series in a box blocks the others" {
  expect statuses(["1,AP,2020-06-26", "1,GOV,"], "M,,GOV") == "blocked held"
}

test "rows that share an id can all be due" {
  expect statuses(["1,AP,2020-06-26", "1,AP,2019-01-01", "1,AP,2020-06-26"]) == "due due due"
}

const owned = """
  id,series,trigger, Owner\u{a0},note,note
  1,AP,,Caf\u{e9},,
  2,GOV,,Caf\u{e9} East,,
  3,AP,, CA\u{ad}FE\u{301}\u{a0},,
  4,AP,,,Caf\u{e9},
  5,AP,,Cafe,,
  6,GOV,, \u{200b},,
  """

fn chosen_lines(only: Filter?) -> List<Size> {
  parse(owned, only).items.filter(item => item.is_chosen).map(item => item.line)
}

test "a filter compares its column and the whole cell as ids are compared" {
  column = each("owner", " OWN\u{200b}ER ")
  expect chosen_lines(Filter { column, value: each("caf\u{e9}", " CAF\u{c9}\u{200b}") }) == [2, 4]
  expect chosen_lines(Filter { column, value: "caf" }) == []
}

test "a blank value chooses the blank cells" {
  expect chosen_lines(Filter { column: "owner", value: each("", " ", "\u{ad}") }) == [5, 7]
}

test "a filter can be on the id or the series, and with none every row is chosen" {
  expect chosen_lines(Filter { column: "id", value: "3" }) == [4]
  expect chosen_lines(Filter { column: "series", value: "gov" }) == [3, 7]
  expect chosen_lines(none) == [2, 3, 4, 5, 6, 7]
}

fn problem(text: Str, only: Filter? = none) -> Text? {
  _ = parse(text, only) catch e { return e.reason }
  none
}

test "an inventory that can't be used" {
  expect problem("id,series,trigger,{each("rule", " RULE\u{200b}")}")
    == "it has a rule column, but the rules have to come from the schedule"
  expect problem("series,trigger") == "no column is named id"
  expect problem("id,trigger") == "no column is named series"
  expect problem("id,series") == "no column is named trigger"
  expect problem("id,series,trigger,Series") == "two columns are named series"
  expect problem("id,series,trigger\n1,AP") == "line 2 has 2 cells, and the header has 3"
}

test "a filter needs exactly one column of its name" {
  expect problem(owned, Filter { column: "Dept", value: "" }) == "no column is named Dept"
  expect problem(owned, Filter { column: "NOTE", value: "" }) == "two columns are named NOTE"
}
