import ./calendar { Fiscal }
import ./samples { mover }

// How long a record of the series AP is kept under a schedule with these rows.
fn outcome(rows: [Str], trigger: Str) -> Text {
  schedule = parse("series,rule\n" + rows.join("\n"))
  match schedule.retention(calendar.open(mover), Name("AP"), trigger) {
    :refused(refusal) => "refused: {refusal.reason}"
    :permanent(rule) => "forever by {rule}"
    :waiting => "waiting"
    :through(rule, cutoff) => "{cutoff.date} by {rule}"
  }
}

const one_year = "AP,fiscal year end plus 1"
const not_a_date = "refused: the trigger isn't a date written as YYYY-MM-DD"

test "the latest cutoff stands, wherever its rule is listed" {
  var rows: List<Str> = [one_year, "HR,fiscal year end plus 30", "AP,fiscal month end plus 3"]
  rows.insert(each(0..=3), " a\u{200b}p\u{a0},Fiscal year end plus seven")
  expect outcome(rows, " 2019-03-15 ") == "2026-06-27 by Fiscal year end plus seven"
}

test "which rule is the latest depends on the trigger, and a tie goes to the first" {
  (year, quarter) = ("fiscal year end plus 3", "close of the fiscal quarter after payment plus 3")
  (by_year, by_quarter) = ("AP,{year}", "AP,{quarter}")
  expect outcome([by_year, by_quarter], "2021-05-03") == "2024-09-28 by {quarter}"
  expect outcome([by_quarter, by_year], "2020-08-03") == "2024-06-29 by {year}"
  expect outcome([by_year, by_quarter], "2021-02-01") == "2024-06-29 by {year}"
  expect outcome([by_quarter, by_year], "2021-02-01") == "2024-06-29 by {quarter}"
}

test "any permanent rule makes a series permanent, and nothing is placed for it" {
  rows = ["AP,fiscal year end plus 9999", "AP, PERMANENT\t", "AP,permanent"]
  expect outcome(rows, each("2019-03-15", "1987-05-04", "")) == "forever by  PERMANENT\t"
  expect outcome(rows, "soon") == not_a_date
}

test "a blank trigger is waiting, and nothing is placed for it" {
  expect outcome(["AP,fiscal year end plus 9999"], each("", " \t")) == "waiting"
  expect outcome([one_year], each("\u{a0}", "\u{200b}")) == not_a_date
}

test "the first rule that can't be read refuses its series, whatever else is true" {
  rows = ["AP,permanent", one_year, "AP,fiscal year end plus 18 months", "AP,"]
  expect outcome(rows, each("2019-03-15", "", "soon"))
    == `refused: the rule has "months" where it needs a unit (only years are known)`
  expect outcome(["HR,forever", one_year], "2019-03-15") == "2020-06-27 by fiscal year end plus 1"
}

test "a rule that's only like permanent is refused" {
  rule = each("", "permanently", "permanent plus 1", "permanent\u{a0}")
  expect outcome(["AP,{rule}"], "2019-03-15").starts_with("refused: the rule ")
}

test "one cutoff that can't be placed refuses the record" {
  var rows: List<Str> = [one_year]
  rows.insert(each(0, 1), "AP,fiscal year end plus 9999")
  expect outcome(rows, "2019-03-15")
    == "refused: the cutoff is after the fiscal calendar's last year, in 9999"
  expect outcome(rows, "1987-05-04") == "refused: the trigger is outside the fiscal calendar"
}

test "a series that isn't in the schedule is refused" {
  expect outcome([each("", "A P,permanent", "APS,permanent")], "soon")
    == "refused: the series isn't in the schedule"
}

// Ways to write each of a few terms.
const wordings: [[Str; 2]] = [
  ["fiscal year end plus 3", "Close of the fiscal year of payment + three years"],
  ["close of the fiscal quarter after payment plus 3", "end of fiscal quarter after filing + 3"],
  ["fiscal quarter end plus 3", "fiscal quarter close plus 3"],
  ["fiscal year end plus 2", " fiscal  year end plus two"],
]

data Wording { term: u8, is_reworded: Bool }

fn Wording.ways(self) -> [Str; 2] { wordings[Int(@term) % wordings.size] }

// The outcome, and how many periods the calendar was asked for.
fn outcome_and_work(listed: [Wording], trigger: Str) -> (Text, Int) {
  rows = listed.map(wording => "AP,{wording.ways()[Int(wording.is_reworded)]}")
  before = Fiscal.period_at.calls.size
  answer = outcome(rows.map(row => row[..]), trigger)
  (answer, Fiscal.period_at.calls.size - before)
}

test "repeating a rule, in any words, changes neither the outcome nor the work" (
  listed: List<Wording>,
) {
  var once = List<Wording>()
  for wording in listed {
    if once.all(earlier => earlier.ways() != wording.ways()) { once.push(wording) }
  }

  // On these days the year's rule is the latest, then ties with the quarter's, and then isn't.
  for trigger in ["2020-08-03", "2021-02-01", "2021-05-03"] {
    expect outcome_and_work(listed, trigger) == outcome_and_work(once, trigger)
  }
}

fn problem(text: Str) -> Text? {
  _ = parse(text) catch e { return e.reason }
  none
}

test "a schedule that can't be used" {
  blank = each("", " ", "\u{a0}\u{200b}")
  expect problem("rule,series\npermanent,AP\n\npermanent,{blank}") == "line 4: the series is blank"
  expect problem("series,rule\n,") == "line 2: the series is blank"
  expect problem("series,title") == "no column is named rule"
  expect problem("code,rule") == "no column is named series"
  expect problem("series,rule,Rule") == "two columns are named rule"
  expect problem("series,rule\nAP") == "line 2 has 1 cell, and the header has 2"
}
