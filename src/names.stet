// Decides which names are the same, and so which rows a hold or a rule covers. The way that a name
// was typed mustn't hide a column, a rule or a hold.

import unicode

// An id, a series, a column's name or a part of `--only`, as a person reads it. It has no capitals,
// surrounding spaces or invisible characters, and just one kind of space and of hyphen. The four
// i's (i, I, ı and İ) are one letter.
pub type Name { key: Text }

fn is_invisible(c: Char) -> Bool {
  unicode.is_default_ignorable(c) or (unicode.category(c) is :control and not c.is_space())
}

fn is_hyphen(c: Char) -> Bool { c is '\u{2010}'..='\u{2015}' | '\u{2212}' }

const dotless_i = 'ı'
const dot_above = '\u{307}'

// Whether this is a mark that Unicode puts between a letter and its dot, such as an accent below.
//
// NFD sorts a letter's marks by their combining class, and never moves one past a letter. So c ends
// up in front of a dot that it followed exactly if it's a mark of a lower class than the dot's. The
// library doesn't give a character's class, so this asks NFD.
fn comes_before_dot(c: Char) -> Bool {
  not unicode.nfd("{dot_above}{c}").starts_with("{dot_above}")
}

// Turkish pairs I with ı, and İ with i, so all four have to be one letter. Once capitals are
// folded, what's left of them is ı, and an i that may be followed by İ's dot.
fn with_plain_i(folded: Str) -> Text {
  var plain = "", is_on_i = false
  for c in unicode.nfd(folded).chars {
    if is_on_i and c == dot_above { continue }
    letter = if c == dotless_i { 'i' } else { c }
    is_on_i = letter == 'i' or (is_on_i and comes_before_dot(letter))
    plain.push_char(letter)
  }

  plain
}

pub fn Name.new(cell: Str) -> Name {
  // Invisible characters go first, so that one can't split a run of spaces.
  visible = unicode.split_where(cell, is_invisible).join("")
  spaced = unicode.words(visible).join(" ")
  plain = unicode.split_where(spaced, is_hyphen).join("-")
  Name { key: with_plain_i(unicode.name_key(plain)) }
}

pub fn Name.is_blank(self) -> Bool { @key.is_empty() }
