// A plain model of the disposal list, written from its rules. It knows each id and series by a
// number, so it compares no names, and it takes its cutoffs from the model in model.tests.

import time { Date }
import ./calendar { PeriodKind }
import ./model
import ./rules { Rule, Start }
import ./samples { day, mover, shifted }

// There are few of each, so that rows, rules and holds often meet.
pub type Few = Int where 0 <= it <= 2

// A trigger's days after 2016-01-01. These fall before, in and after the transition.
pub type Offset = Int where 0 <= it <= 1200

// A row or a rule only has its flaw if this is 1, so that many rows can still be due.
pub type Chance = Int where 0 <= it <= 3

// Three ways to write each name.
fn spelled(number: Few, spelling: Few) -> Text {
  match spelling {
    0 => "bin a-{number}"
    1 => " BİN\u{a0}A\u{2011}{number}\u{a0}"
    else => "bın \u{200b} a\u{2212}{number}\u{1d}"
  }
}

pub type RowFlaw = blank_id | unknown_series | blank_trigger | bad_trigger | early_trigger
pub data Row { id: Few, series: Few, spelling: Few, offset: Offset, chance: Chance, flaw: RowFlaw }

fn Row.has(self, flaw: RowFlaw) -> Bool { @chance == 1 and @flaw == flaw }

fn Row.trigger(self) -> Date { shifted(day("2016-01-01"), @offset) }

fn Row.cells(self) -> List<Text> {
  var trigger = "{@trigger()}"
  if @has(:blank_trigger) { trigger = " " }
  if @has(:bad_trigger) { trigger = "soon" }
  if @has(:early_trigger) { trigger = "1987-05-04" }
  [
    trigger,
    "2001-01-01",
    if @has(:unknown_series) { "other" } else { spelled(@series, @spelling) },
    if @has(:blank_id) { "\u{200b}\u{1f}" } else { spelled(@id, @spelling) },
  ]
}

pub type RuleFlaw = permanent | unreadable | too_long

pub data SeriesRule {
  series: Few,
  spelling: Few,
  period: PeriodKind,
  start: Start,
  years: Few,
  chance: Chance,
  flaw: RuleFlaw,
}

fn SeriesRule.has(self, flaw: RuleFlaw) -> Bool { @chance == 1 and @flaw == flaw }

fn SeriesRule.rule(self) -> Rule { Rule { period: @period, start: @start, years: @years } }

fn SeriesRule.wording(self) -> Text {
  if @has(:permanent) { return "Permanent" + " ".repeat(@spelling) }
  if @has(:unreadable) { return "fiscal year end plus 1 moon{@years}" }
  if @has(:too_long) { return "fiscal year end plus 9999" }

  samples.wording(@rule())
}

fn SeriesRule.answer(self, trigger: Date) -> model.Answer {
  model.answer(model.closes(mover, @period, 26), @rule(), trigger)
}

pub data Hold { matter: Few, is_on_id: Bool, number: Few, spelling: Few }

fn Hold.covers(self, row: Row) -> Bool {
  if @is_on_id {
    row.id == @number and not row.has(:blank_id)
  } else {
    row.series == @number and not row.has(:unknown_series)
  }
}

// What `--only` asks for.
pub type Only = id(Few) | blank_id | series(Few)

pub fn Only.option(self, spelling: Few) -> Text {
  match self {
    :id(number) => "ID={spelled(number, spelling)}"
    :blank_id => "id=" + " ".repeat(spelling)
    :series(number) => " series ={spelled(number, spelling)}"
  }
}

fn Row.is_listed(self, only: Only?) -> Bool {
  match only {
    none => true
    some(:id(number)) => @id == number and not @has(:blank_id)
    some(:blank_id) => @has(:blank_id)
    some(:series(number)) => @series == number and not @has(:unknown_series)
  }
}

pub type Rows = List<Row> where it.size <= 8
pub type SeriesRules = List<SeriesRule> where it.size <= 4
pub type HoldList = List<Hold> where it.size <= 4

// Every series has its first rule, and may have further ones.
pub data Files { rows: Rows, first: [SeriesRule; 3], further: SeriesRules, holds: HoldList }

fn Files.schedule(self) -> List<SeriesRule> {
  List.filled_by(3, at => SeriesRule { ..@first[at], series: at }) + @further
}

pub const inventory_columns = "trigger,created,series,id"

pub fn Files.inventory_text(self) -> Text {
  "{inventory_columns}\n" + @rows.map(row => row.cells().join(",")).join("\n")
}

pub fn Files.schedule_text(self) -> Text {
  lines = @schedule().map(rule => "{rule.wording()},{spelled(rule.series, rule.spelling)}")
  "rule,series\n" + lines.join("\n")
}

pub fn Files.holds_text(self) -> Text {
  lines = @holds.map(hold => {
    name = spelled(hold.number, hold.spelling)
    if hold.is_on_id { ",M{hold.matter},{name}" } else { "{name},M{hold.matter}," }
  })

  "series,matter,id\n" + lines.join("\n")
}

fn Files.rules_of(self, row: Row) -> List<SeriesRule> {
  @schedule().filter(rule => rule.series == row.series)
}

fn Files.refusal(self, row: Row) -> Text? {
  own = @rules_of(row)
  if row.has(:blank_id) { return "the id is blank" }
  if row.has(:unknown_series) { return "the series isn't in the schedule" }
  if own.first_where(rule => rule.has(:unreadable)) is some(rule) {
    return "the rule has \"moon{rule.years}\" where it needs a unit (only years are known)"
  }

  if row.has(:bad_trigger) { return "the trigger isn't a date written as YYYY-MM-DD" }
  if row.has(:blank_trigger) or own.any(rule => rule.has(:permanent)) { return none }
  if row.has(:early_trigger) { return "the trigger is outside the fiscal calendar" }
  if own.any(rule => rule.has(:too_long)) {
    return "the cutoff is after the fiscal calendar's last year, in 9999"
  }

  none
}

// The row's cells from `rule` on.
fn Files.outcome(self, row: Row) -> List<Text> {
  if @refusal(row) is some(reason) { return ["", "", "", "", "", reason] }

  own = @rules_of(row)
  if own.first_where(rule => rule.has(:permanent)) is some(rule) {
    return [rule.wording(), "", "", "", "", ""]
  }

  if row.has(:blank_trigger) { return ["", "", "", "", "", ""] }

  answers = own.map(rule => rule.answer(row.trigger()))
  at = answers.find_where(answer => answers.all(other => other.date <= answer.date))
    else panic("some cutoff is the latest")
  answer = answers[at]
  [own[at].wording(), "{answer.date}", answer.from, answer.to, answer.notes.join("; "), ""]
}

// The row's status, if it's one of the first five.
fn Files.reason_to_stay(self, row: Row, on: Date) -> Text? {
  if @refusal(row) is not none { return "refused" }
  if @holds.any(hold => hold.covers(row)) { return "held" }
  if @rules_of(row).any(rule => rule.has(:permanent)) { return "permanent" }
  if row.has(:blank_trigger) { return "waiting" }
  if @rules_of(row).any(rule => on <= rule.answer(row.trigger()).date) { return "keep" }
  none
}

// The list's rows, after its header.
pub fn Files.list(self, on: Date, only: Only? = none) -> List<List<Text>> {
  reasons = @rows.map(row => @reason_to_stay(row, on))
  @rows.filter(row => row.is_listed(only)).map(row => {
    var status: Text = @reason_to_stay(row, on) else "due"
    for other_at, other in @rows {
      shares_id = other.id == row.id and not other.has(:blank_id)
      if status == "due" and shares_id and reasons[other_at] is not none { status = "blocked" }
    }

    var matters = List<Text>()
    for hold in @holds {
      if hold.covers(row) { matters.push_unique("M{hold.matter}") }
    }

    row.cells() + [status, matters.join("; ")] + @outcome(row)
  })
}

// The file and line of each listed row that's refused, and then of each hold whose id no row has.
pub fn Files.reported(self, only: Only?) -> List<Text> {
  var places = List<Text>()
  for at, row in @rows {
    if row.is_listed(only) and @refusal(row) is not none {
      places.push("inventory.csv: line {at + 2}")
    }
  }

  for at, hold in @holds {
    if hold.is_on_id and not @rows.any(row => hold.covers(row)) {
      places.push("holds.csv: line {at + 2}")
    }
  }

  places
}
