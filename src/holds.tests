fn read_holds(text: Str) -> Holds {
  parse(text, schedules.parse("series,rule\nAP,permanent\nHR,no such rule"))
}

fn holds_of(rows: [Str]) -> Holds { read_holds("matter,id,series\n" + rows.join("\n")) }

fn matters_of(rows: [Str], id: Str, series: Str) -> Text {
  holds = holds_of(rows)
  matters = holds.matters(Name(id), Name(series))
  expect holds.cover(Name(id), Name(series)) == not matters.is_empty()
  matters.join("|")
}

test "a hold covers the rows with its id or its series, however they're written" {
  rows = ["Audit, box\u{200b}-1\u{a0}, ", "Claim,\u{feff},hr"]
  expect matters_of(rows, "BOX-1", "AP") == "Audit"
  expect matters_of(rows, "BOX-2", "HR") == "Claim"
  expect matters_of(rows, "", "HR") == "Claim"
  expect matters_of(rows, "BOX-10", "AP") == ""
}

test "an id and a series that read the same aren't confused" {
  expect matters_of(["Audit,AP,", "Claim,,HR"], "HR", "AP") == ""
}

test "matters come once each, as written, in the order of the holds that cover the row" {
  rows = ["C,other,", "B,,AP", "A,1,", "C,,AP", "B,1,", "A,1,", " a,1,"]
  expect matters_of(rows, "1", "AP") == "B|A|C| a"
  expect matters_of(rows, "1", "HR") == "A|B| a"
}

test "each hold on an id that no row has is found" {
  holds = holds_of(["A,box-1,", "A,BOX-l,", "B,,HR", "A,BOX-l,"])
  expect holds.unmatched(Set.of([Name("BOX-1")])).map(hold => "{hold.line} {hold.named}")
    == ["3 BOX-l", "5 BOX-l"]
}

fn problem(text: Str) -> Text? {
  _ = read_holds(text) catch e { return e.reason }
  none
}

test "holds that can't be used" {
  start = "series,note,id,matter\nHR,,,Claim\n"
  blank = each("", " ", "\u{a0}\u{200b}")
  expect problem(start) == none
  expect problem("{start},,1,{blank}") == "line 3: the matter is blank"
  expect problem("{start},,,") == "line 3: the matter is blank"
  expect problem("{start}{blank},x,{blank},Audit")
    == "line 3: the hold has neither an id nor a series"
  expect problem("{start}AP,,1,Audit") == "line 3: the hold has both an id and a series"
  expect problem("{start}A-P,,,Audit") == "line 3: the series A-P isn't in the schedule"
  expect problem("matter,id") == "no column is named series"
  expect problem("matter,series") == "no column is named id"
  expect problem("id,series") == "no column is named matter"
}
