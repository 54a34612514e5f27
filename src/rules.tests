test "the spec's rules" {
  expect parse(each("fiscal year end plus seven", "fiscal year end plus seven years"))
    == Rule { period: :year, start: :own_period, years: 7 }
  expect parse("close of the fiscal quarter after termination plus three")
    == Rule { period: :quarter, start: :next_period, years: 3 }
}

test "other ways to write a rule" {
  text = each(
    "  Fiscal  MONTH close + 1 year ",
    "end of fiscal month plus one fiscal year",
    "close of the fiscal month of the trigger plus 01",
  )

  expect parse(text) == Rule { period: :month, start: :own_period, years: 1 }
}

test "numbers as words" {
  expect "zero twelve nineteen twenty twenty-one forty-five ninety-nine".words()
      .filter_map(number_of)
    == [0, 12, 19, 20, 21, 45, 99]
  expect number_of(each("", "twenty-", "twenty-zero", "twenty-ten", "ten-one", "sevn")) is none
}

test "an unknown unit is refused" {
  unit = each("months", "quarters", "weeks", "decades", "yrs", "calendar", "five", "hundred")
  expect parse("fiscal year end plus twenty {unit}") fails BadRule { part: :unit, .. }
  expect parse("fiscal year end plus twenty fiscal {unit}") fails BadRule { part: :unit, .. }
}

test "an unknown period name is refused" {
  name = each("semester", "week", "period", "half", "years", "qtr")
  expect parse("fiscal {name} end plus 7") fails BadRule { part: :period, .. }
  expect parse("close of the fiscal {name} plus 7") fails BadRule { part: :period, .. }
  expect parse("close of the calendar year plus 7") fails BadRule { part: :period, .. }
  expect parse(each("", "calendar year end plus 7", "year end plus 7")) fails BadRule {
    part: :opening,
    ..,
  }
}

test "a count that's not a whole number of years is refused" {
  count = each("", "-1", "+1", "1.5", "10000", "18446744073709551615", "99999999999999999999", "a")
  expect parse("fiscal year end plus {count}") fails BadRule { part: :count, .. }
}

fn refusal_of(text: Str) -> Text {
  _ = parse(text) catch e { return "{e}" }
  "accepted"
}

test "a refusal names the word, and what was needed" {
  expect refusal_of("fiscal year end")
    == `the rule ends where it needs "plus" and a number of years`
  expect refusal_of("fiscal year end plus 7 years and 6 months")
    == `the rule has "and" where it needs the end of the rule`
  expect refusal_of("close of the fiscal quarter after next plus 3")
    == `the rule has "next" where it needs an event such as "termination", or "the trigger"`
}

test "any rule reads back from its words" (rule: Rule) {
  link = if rule.start is :next_period { "after" } else { "of" }
  expect parse("close of the fiscal {rule.period.name} {link} expiry plus {rule.years}") == rule
}

test "an unknown word is refused wherever it's put" {
  var words =
    "close of the fiscal quarter after the termination plus three fiscal years".words().list()
  at = each(0..=12)
  if each(true, false) and at < words.size { words[at] = "tax" } else { words.insert(at, "tax") }
  expect refusal_of(words.join(" ")).starts_with(`the rule has "tax" `)
}
