// Reads and writes the CSV files that people keep in spreadsheets.

import csv
import ./names { Name }

// Something that makes the whole file unusable.
pub data BadFile { reason: Text }

// A file that's read a row at a time. A damaged one is refused whole, because a misplaced quote can
// hide the rows after it.
pub type Sheet { reader: csv.Reader, pub readonly header: List<Text> }

fn is_line_break(byte: u8) -> Bool { byte is '\r' | '\n' }

fn ends_cell(byte: u8) -> Bool { byte == ',' or is_line_break(byte) }

// CSV reads two ditto marks as the quotes around one cell, which takes in the rows between them.
fn is_between_dittos(cell: [u8]) -> Bool {
  cell.has(',')
    and cell.any(is_line_break)
    and ends_cell(cell[0])
    and ends_cell(cell[cell.size - 1])
}

fn read_row(edit reader: csv.Reader) -> Bool {
  has_row = reader.next() catch e { fail BadFile { reason: "{e}" } }
  if has_row and reader.row.any(cell => is_between_dittos(cell)) {
    fail BadFile {
      reason: "line {reader.line}: a pair of quotes looks like ditto marks, which would hide a row",
    }
  }

  has_row
}

pub fn open(text: Str) -> Sheet {
  var reader = csv.reader(text, ',')
  if not read_row(edit reader) { fail BadFile { reason: "it has no header row" } }

  header = copy reader.row
  Sheet { reader, header }
}

pub fn Sheet.find_column(self, name: Str) -> Int? {
  // It finds the only column with this name, if there is one.
  claim if succeeds {
    every at, cell in @header { (Name(cell) == Name(name)) == (result == at) }
  }

  (columns, wanted) = (@header.map(cell => Name(cell)), Name(name))
  if columns.count(column => column == wanted) > 1 {
    fail BadFile { reason: "two columns are named {name}" }
  }

  columns.find(wanted)
}

pub fn Sheet.needed_column(self, name: Str) -> Int {
  @find_column(name) else fail BadFile { reason: "no column is named {name}" }
}

// Moves to the next row, or returns false if there are no more.
pub fn Sheet.next_row(edit self) -> Bool {
  if not read_row(edit @reader) { return false }
  if @row().size != @header.size {
    cells = @row().size.with_noun("cell", "cells")
    fail BadFile {
      reason: "line {@line()} has {cells}, and the header has {@header.size.with_commas()}",
    }
  }

  true
}

pub fn Sheet.row(self) -> [Text] { @reader.row }

pub fn Sheet.line(self) -> Size { @reader.line }

pub fn Sheet.bad_row(self, reason: Str) -> BadFile {
  BadFile { reason: "line {@line()}: {reason}" }
}

pub fn send_row<E>(row: [Text], add: fn([u8]) fails E) {
  var writer = csv.Writer.for_people(',', line_ending: :lf)
  for cell in row { writer.write_cell(cell) }
  add(writer.take_text())
}
