// Legal holds, each of which keeps the rows that have one id or one series.

import csv
import ./names { Name }
import ./schedules { Schedule }
import ./sheets

pub type Target = id(Name) | series(Name)

// `named` is its id or its series, as it was written.
pub data Hold { line: Size, matter: Text, target: Target, named: Text }

pub type Holds {
  pub readonly all: List<Hold> = [],
  // Where each matter on a target first comes in `all`, so that a repeated hold slows no row down.
  by_target: Map<Target, Map<Text, Size>> = Map(),
}
  claim every target: Target {
    @by_target.has(target) == any hold in @all { hold.target == target }
  }

pub fn Holds.new() -> Holds { Holds {} }

fn Holds.add(edit self, take hold: Hold) {
  claim @all == old @all + [hold]

  edit matters = @by_target.get_or_insert(hold.target, Map())
  if not matters.has(hold.matter) { matters[hold.matter] = @all.size }
  @all.push(hold)
}

pub fn parse(text: Str, schedule: Schedule) -> Holds {
  // It reads to the end, and makes a hold of each row after the header.
  claim if succeeds {
    csv.Reader.next never failed
      and last csv.Reader.next returned false
      and result.all.size == csv.Reader.next.calls.size - 2
  }

  var sheet = sheets.open(text)
  matter_column = sheet.needed_column("matter")
  id_column = sheet.needed_column("id")
  series_column = sheet.needed_column("series")

  var holds = Holds()
  while sheet.next_row() {
    invariant holds.all.size == csv.Reader.next.calls.size - 1 and csv.Reader.next never failed

    row = sheet.row()
    matter = row[matter_column]
    if Name(matter).is_blank() { fail sheet.bad_row("the matter is blank") }

    (id, series) = (Name(row[id_column]), Name(row[series_column]))
    (target, named) = match (id.is_blank(), series.is_blank()) {
      (false, true) => (Target.id(id), row[id_column])
      (true, false) => (Target.series(series), row[series_column])
      (true, true) => fail sheet.bad_row("the hold has neither an id nor a series")
      (false, false) => fail sheet.bad_row("the hold has both an id and a series")
    }

    if target is :series(name) and not schedule.has(name) {
      fail sheet.bad_row("the series {named} isn't in the schedule")
    }

    holds.add(Hold { line: sheet.line(), matter, target, named })
  }

  holds
}

pub spec fn is_held(all: [Hold], id: Name, series: Name) -> Bool {
  any hold in all {
    match hold.target {
      :id(name) => name == id
      :series(name) => name == series
    }
  }
}

pub fn Holds.cover(self, id: Name, series: Name) -> Bool {
  claim result == is_held(@all, id, series)

  @by_target.has(:id(id)) or @by_target.has(:series(series))
}

// The matters that cover a row, each once, in the order of their first holds on it.
pub fn Holds.matters(self, id: Name, series: Name) -> List<Text> {
  var positions = List<Size>()
  if @by_target.get(:id(id)) is some(matters) { positions.append(matters.values()) }
  if @by_target.get(:series(series)) is some(matters) { positions.append(matters.values()) }
  positions.sort()
  Set.of(positions.map(at => copy @all[at].matter)).into_list()
}

// The holds on an id that isn't one of these, and so may be mistyped.
pub fn Holds.unmatched(self, ids: Set<Name>) -> List<Hold> {
  @all.filter(hold => hold.target is :id(id) and not ids.has(id))
}
