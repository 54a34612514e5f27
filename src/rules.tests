test "the spec's rules" {
  expect parse(each("fiscal year end plus seven", "fiscal year end plus seven years"))
    == Rule { period: :year, start: :own_period, years: 7 }
  expect parse("close of the fiscal quarter after termination plus three")
    == Rule { period: :quarter, start: :next_period, years: 3 }
}

test "other ways to write a rule" {
  text = each(
    "  Fiscal  MONTH close + 1 year ",
    "end of fiscal month plus one fiscal year",
    "close of the fiscal month of the trigger plus 01",
  )

  expect parse(text) == Rule { period: :month, start: :own_period, years: 1 }
}

test "numbers as words" {
  expect "zero twelve nineteen twenty twenty-one forty-five ninety-nine".words()
      .filter_map(number_of)
    == [0, 12, 19, 20, 21, 45, 99]
  expect number_of(each("", "twenty-", "twenty-zero", "twenty-ten", "ten-one", "sevn")) is none
}

test "an unknown unit is refused" {
  unit = each("months", "quarters", "weeks", "decades", "yrs", "calendar", "five", "hundred")
  expect parse("fiscal year end plus twenty {unit}") fails BadRule { part: :unit, .. }
  expect parse("fiscal year end plus twenty fiscal {unit}") fails BadRule { part: :unit, .. }
}

test "an unknown period name is refused" {
  name = each("semester", "week", "period", "half", "years", "qtr")
  expect parse("fiscal {name} end plus 7") fails BadRule { part: :period, .. }
  expect parse("close of the fiscal {name} plus 7") fails BadRule { part: :period, .. }
  expect parse("close of the calendar year plus 7") fails BadRule { part: :period, .. }
  expect parse(each("", "calendar year end plus 7", "year end plus 7")) fails BadRule {
    part: :opening,
    ..,
  }
}

test "a count that's not a whole number of years is refused" {
  count = each("", "-1", "+1", "1.5", "10000", "18446744073709551615", "99999999999999999999", "a")
  expect parse("fiscal year end plus {count}") fails BadRule { part: :count, .. }
}

fn refusal_of(text: Str) -> Text {
  _ = parse(text) catch e { return "{e}" }
  "accepted"
}

test "a refusal names the word, and what was needed" {
  expect refusal_of("fiscal year end")
    == `the rule ends where it needs "plus" and a number of years`
  expect refusal_of("fiscal year end plus 7 years and 6 months")
    == `the rule has "and" where it needs the end of the rule`
  expect refusal_of("close of the fiscal quarter after next plus 3")
    == `the rule has "next" where it needs an event such as "termination", or "the trigger"`
}

test "any rule reads back from its words" (rule: Rule) {
  link = if rule.start is :next_period { "after" } else { "of" }
  expect parse("close of the fiscal {rule.period.name} {link} expiry plus {rule.years}") == rule
}

test "an unknown word is refused wherever it's put" {
  var words =
    "close of the fiscal quarter after the termination plus three fiscal years".words().list()
  at = each(0..=12)
  if each(true, false) and at < words.size { words[at] = "tax" } else { words.insert(at, "tax") }
  expect refusal_of(words.join(" ")).starts_with(`the rule has "tax" `)
}

test "a rule that stops early is refused" {
  words = "close of the fiscal quarter after the termination plus three".words().list()
  expect refusal_of(words[..each(0..10)].join(" ")).starts_with("the rule ends where it needs ")
}

// The proof takes the events and the numbers from the code, so they're written out again here.
fn readme_events() -> List<Text> {
  listed = "trigger termination separation retirement creation completion closure expiration expiry"
    + " settlement payment filing disposal"
  listed.words().map(word => "{word}")
}

// Each number's name is at its own index.
fn number_names() -> List<Text> {
  var names = List<Text>()
  for name in "zero one two three four five six seven eight nine ten eleven twelve".words() {
    names.push(name)
  }

  for stem in "thir four fif six seven eigh nine".words() { names.push("{stem}teen") }
  for stem in "twen thir for fif six seven eigh nine".words() {
    names.push("{stem}ty")
    for ones in 1..=9 { names.push("{stem}ty-{names[ones]}") }
  }

  names
}

fn years_read(count: Str) -> Int? {
  rule = parse("fiscal year end plus {count}") catch _ { return none }
  rule.years
}

fn plain_years(count: Str) -> Int? {
  if count.is_empty() or not count.bytes.all(byte => byte is '0'..='9') {
    return number_names().find_where(name => name == count.lower_ascii())
  }

  var years = 0
  for digit in count.bytes {
    years = years * 10 + Int(digit - '0')
    if years > 9999 { return none }
  }

  years
}

test "the events are those in the README" {
  expect events.map(event => "{event}") == readme_events()
}

test "every count in words or digits is read as that number" {
  for years, name in number_names() { expect years_read(name) == years }
  for years in 0..=9999 { expect years_read("{years}") == years }
}

test "two numbers' names only join up as in twenty-five" {
  names = number_names().filter(name => not name.has('-'))
  joint = each("-", "", "--", "_")
  for first in names {
    for second in names {
      count = "{first}{joint}{second}"
      expect years_read(count) == plain_years(count)
    }
  }
}

type NumberInWords = Int where 0 <= it <= 99

test "a count with anything stuck to it is refused, unless that makes another" (
  years: NumberInWords,
  in_words: Bool,
  before: Text,
  after: Text,
) {
  number = if in_words { number_names()[years] } else { "{years}" }
  for text in [before + number, number + after, number + after + number, after] {
    count = text.words().list().join("")
    expect years_read(count) == plain_years(count)
  }
}

test "a word that only looks like a known one is refused" {
  text = each(
    "fi\u{17f}cal year end plus 7",  // This long s has S as its capital.
    "fiscal year end plus \u{667}",  // An Arabic-Indic seven.
    "fiscal year end plus 1\u{a0}000",
    "fiscal year end plus 1_000",
    "fiscal year end plus 0x10",
    "fiscal year end plus 7\u{0}",
    "fiscal year end plus 7 years.",
  )
  expect parse(text) fails BadRule { .. }
}

test "any word that isn't known is refused wherever it's put" (text: Text) {
  word = text.words().first() else return
  keywords = "fiscal year quarter month end close of the after plus + years".words().list()
  is_known = keywords.has(word.lower_ascii())
    or readme_events().has(word.lower_ascii())
    or plain_years(word) is not none
  if is_known { return }

  for rule in [
    "Fiscal month end + 2 year",
    "end of the fiscal year after the filing plus ten fiscal years",
  ] {
    words = rule.words().list()
    for at in 0..=words.size {
      before = words[..at].join(" ")
      expect parse("{before} {word} {words[at..].join(" ")}") fails BadRule { .. }
      expect parse("{before} {word} {words[min(at + 1, words.size)..].join(" ")}") fails BadRule {
        ..,
      }
    }
  }
}
