// A column is found by its name as a person sees it. One that was missed would be ignored, and its
// records could get another rule or trigger with no warning.

import ./names { invisibles, spaces }

type Pick = Int where 0 <= it <= 7

// A change to a name that leaves it reading the same.
type Disguise = capital(Pick) | space_before(u8) | space_after(u8) | invisible(u8, Pick)

fn one_of(choices: [Text], which: u8) -> Text { choices[Int(which) % choices.size] }

fn disguised(name: Str, disguises: [Disguise]) -> Text {
  var pieces: List<Text> = name.char_list().map(letter => "{letter}")
  for disguise in disguises {
    match disguise {
      :capital(at) => pieces[at % pieces.size] = pieces[at % pieces.size].upper_ascii()
      :space_before(which) => pieces.insert(0, one_of(spaces(), which))
      :space_after(which) => pieces.push(one_of(spaces(), which))
      :invisible(which, at) => pieces.insert(at % (pieces.size + 1), one_of(invisibles(), which))
    }
  }

  "\"" + pieces.join("") + "\""
}

// The first record's cells, or why the file is refused.
fn reading(header: Str, row: Str, common_rule: Str? = none) -> Text {
  all = parse("{header}\n{row}\n", common_rule) catch e { return e.reason }
  "{all[0].id} {all[0].trigger} {all[0].rule}"
}

test "columns are found however their names are disguised" (disguises: List<Disguise>) {
  header = ["id", "trigger", "rule"].map(name => disguised(name, disguises)).join(",")
  expect reading(header, "A,B,C") == "A B C"
  expect reading(header, "A,B,C", "D") == "it has a rule column, so --rule can't be used"
}

// The lists are long, so a generated disguise may miss some of their characters.
test "no space or invisible character hides a column" {
  for unseen in spaces() + invisibles() {
    expect reading("id,trigger,\"{unseen}rule{unseen}\"", "A,B,C") == "A B C"
  }

  for unseen in invisibles() {
    expect reading("id,trigger,\"ru{unseen}le\"", "A,B,C") == "A B C"
  }
}

test "a second column that reads the same is refused" (disguises: List<Disguise>) {
  name = each("id", "trigger", "rule")
  expect reading("id,trigger,rule,{disguised(name, disguises)}", "A,B,C,D")
    == "two columns are named {name}"
}

test "a column that reads differently is still ignored" (disguises: List<Disguise>) {
  name = each("rules", "rule id", "ru le", "r\u{fc}le", "id#", "trigger event")
  expect reading("id,trigger,rule,{disguised(name, disguises)}", "A,B,C,D") == "A B C"
}

// Each cell names its own column and row, so one that's taken from anywhere else shows.
test "each record gets its own cells, wherever their columns are" (
  other_columns: Pick,
  places: [Pick; 3],
  common_rule: Text?,
) {
  var names = List.filled_by(other_columns, at => "other {at}")
  needed = if common_rule is none { ["id", "trigger", "rule"][..] } else { ["id", "trigger"][..] }
  for at, name in needed { names.insert(places[at] % (names.size + 1), name) }

  lines = [2, 3, 4]
  rows = lines.map(line => names.map(name => "{name} {line}").join(","))
  expect parse(([names.join(",")] + rows).join("\n"), common_rule) == lines.map(line => {
    Record {
      line,
      id: "id {line}",
      trigger: "trigger {line}",
      rule: common_rule else "rule {line}",
    }
  })
}
