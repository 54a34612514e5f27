// Reads and writes the CSV files that people keep in spreadsheets.

import csv
import unicode

// Something that makes the whole file unusable.
pub data BadFile { reason: Text }

// A column's name, an id or a series as a person reads it, without its capitals, surrounding spaces
// or invisible characters, and with one kind of space and of hyphen. The way that a name was typed
// mustn't hide a column, a rule or a hold.
pub type Name { key: Text }

fn is_invisible(c: Char) -> Bool {
  unicode.is_default_ignorable(c) or (unicode.category(c) is :control and not c.is_space())
}

fn is_hyphen(c: Char) -> Bool { c is '\u{2010}'..='\u{2015}' | '\u{2212}' }

const dotless_i = 'ı'
const dot_above = '\u{307}'

// Whether this is a mark that Unicode puts between a letter and its dot, such as an accent below.
fn comes_before_dot(c: Char) -> Bool {
  not unicode.nfd("{dot_above}{c}").starts_with("{dot_above}")
}

// Turkish pairs I with ı, and İ with i, so all four have to be one letter. Once capitals are
// folded, what's left of them is ı, and an i that may be followed by İ's dot.
fn with_plain_i(folded: Str) -> Text {
  var plain = "", is_on_i = false
  for c in unicode.nfd(folded).chars {
    if is_on_i and c == dot_above { continue }
    letter = if c == dotless_i { 'i' } else { c }
    is_on_i = letter == 'i' or (is_on_i and comes_before_dot(letter))
    plain.push_char(letter)
  }

  plain
}

pub fn Name.new(cell: Str) -> Name {
  // Invisible characters go first, so that one can't split a run of spaces.
  visible = unicode.split_where(cell, is_invisible).join("")
  spaced = unicode.words(visible).join(" ")
  plain = unicode.split_where(spaced, is_hyphen).join("-")
  Name { key: with_plain_i(unicode.name_key(plain)) }
}

pub fn Name.is_blank(self) -> Bool { @key.is_empty() }

// A file that's read a row at a time. A damaged one is refused whole, because a misplaced quote can
// hide the rows after it.
pub type Sheet { reader: csv.Reader, pub readonly header: List<Text> }

fn is_line_break(byte: u8) -> Bool { byte is '\r' | '\n' }

fn ends_cell(byte: u8) -> Bool { byte == ',' or is_line_break(byte) }

// CSV reads two ditto marks as the quotes around one cell, which takes in the rows between them.
fn is_between_dittos(cell: [u8]) -> Bool {
  cell.has(',')
    and cell.any(is_line_break)
    and ends_cell(cell[0])
    and ends_cell(cell[cell.size - 1])
}

fn read_row(edit reader: csv.Reader) -> Bool {
  has_row = reader.next() catch e { fail BadFile { reason: "{e}" } }
  if has_row and reader.row.any(cell => is_between_dittos(cell)) {
    fail BadFile {
      reason: "line {reader.line}: a pair of quotes looks like ditto marks, which would hide a row",
    }
  }

  has_row
}

pub fn open(text: Str) -> Sheet {
  var reader = csv.reader(text, ',')
  if not read_row(edit reader) { fail BadFile { reason: "it has no header row" } }

  header = copy reader.row
  Sheet { reader, header }
}

pub fn Sheet.find_column(self, name: Str) -> Int? {
  // It finds the only column with this name, if there is one.
  claim if succeeds {
    every at, cell in @header { (Name(cell) == Name(name)) == (result == at) }
  }

  (columns, wanted) = (@header.map(cell => Name(cell)), Name(name))
  if columns.count(column => column == wanted) > 1 {
    fail BadFile { reason: "two columns are named {name}" }
  }

  columns.find(wanted)
}

pub fn Sheet.needed_column(self, name: Str) -> Int {
  @find_column(name) else fail BadFile { reason: "no column is named {name}" }
}

// Moves to the next row, or returns false if there are no more.
pub fn Sheet.next_row(edit self) -> Bool {
  if not read_row(edit @reader) { return false }
  if @row().size != @header.size {
    cells = @row().size.with_noun("cell", "cells")
    fail BadFile {
      reason: "line {@line()} has {cells}, and the header has {@header.size.with_commas()}",
    }
  }

  true
}

pub fn Sheet.row(self) -> [Text] { @reader.row }

pub fn Sheet.line(self) -> Size { @reader.line }

pub fn Sheet.bad_row(self, reason: Str) -> BadFile {
  BadFile { reason: "line {@line()}: {reason}" }
}

pub fn send_row<E>(row: [Text], add: fn([u8]) fails E) {
  var writer = csv.Writer.for_people(',', line_ending: :lf)
  for cell in row { writer.write_cell(cell) }
  add(writer.take_text())
}
