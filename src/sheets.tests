// A hold or a rule could be missed, and its row be due, if ditto marks swallowed its line.

import ./samples

// The header and the rows.
fn all_rows(text: Str) -> List<List<Text>> {
  var sheet = open(text)
  var rows: List<List<Text>> = [copy sheet.header]
  while sheet.next_row() { rows.push(copy sheet.row()) }
  rows
}

fn problem(text: Str) -> Text? {
  _ = all_rows(text) catch e { return e.reason }
  none
}

// What a person types in a cell, who doesn't know that CSV gives quotes a meaning.
table Cell | typed: Str {
  word     | "a b"
  empty    | ""
  ditto    | `"`
}

// Every file that's read has at least two columns.
type Width = Int where 2 <= it <= 4

test "a file that's typed by hand gives a row for each line, or is refused" (
  cells: List<[Cell; 4]>,
  width: Width,
  is_crlf: Bool,
  has_last_ending: Bool,
) {
  header = List.filled(width, "name").join(",")
  lines = [header] + cells.map(row => row[..width].map(cell => cell.typed).join(","))

  // README.md gives this limit: a pair with only a line break between them looks like a real cell,
  // and further marks on those lines can make up the row's width.
  if lines.join("\n").contains("\"\n\"") and lines.any(line => line.count(`"`) > 2) { return }

  ending = if is_crlf { "\r\n" } else { "\n" }
  text = lines.join(ending) + if has_last_ending { ending } else { "" }
  rows = all_rows(text) catch _ { return }
  expect rows.size == lines.size
}

test "a pair of ditto marks is named with its row's line, wherever the two are" {
  (width, ending) = (each(2, 3), each("\n", "\r\n", "\n\n"))
  first = each(0..width * 4)
  second = each(0..width * 4)
  if second / width <= first / width { return }

  cells = List.filled_by(width * 4, at => if at == first or at == second { `"` } else { "x" })
  text = cells.chunks(width).map(row => row.join(",")).join(ending)
  reason = problem(text) else panic("the file is refused")

  // At the end of one line and the start of the next, they only make a row that's too wide.
  line = first / width * ending.count("\n") + 1
  if second > first + 1 {
    expect reason.starts_with("line {line}: ") and reason.contains("ditto")
  }
}

test "of all short cells, just those with the shape of a swallowed row are refused" {
  var cells: List<Text> = [""]
  for _ in 0..4 {
    cells = [""] + cells.flat_map(cell => [",", "\n", "\r", " ", "a", `"`].map(c => cell + c))
  }

  for cell in cells {
    text = "a,b\nx,\"" + cell.replace(`"`, `""`) + "\"\n"
    if samples.has_ditto_shape(cell) {
      expect problem(text) is some(reason) and reason.contains("ditto")
    } else {
      expect all_rows(text) == [["a", "b"], ["x", cell]]
    }
  }
}
