// A hold or a rule could be missed, and its row be due, if its name were typed in another way.

// A name as a person reads it is a list of these.
type Symbol = b | e | e_acute | e_dot | i | i_acute | i_dot_below | one | space | hyphen | nothing

// The ways to type each symbol, with the plainest first. They're written out here so as not to
// depend on the library that the code uses.
fn Symbol.ways(self) -> List<Text> {
  match self {
    :b => ["b", "B"]
    :e => ["e", "E"]
    :e_acute => ["\u{e9}", "\u{c9}", "e\u{301}", "E\u{200b}\u{301}"]
    :e_dot => ["\u{117}", "\u{116}", "e\u{307}"]
    :i => ["i", "I", "ı", "İ", "I\u{307}", "i\u{307}", "ı\u{307}", "İ\u{307}", "I\u{1d}\u{307}"]
    :i_acute => ["\u{ed}", "\u{cd}", "i\u{301}", "ı\u{301}", "İ\u{301}"]
    :i_dot_below => ["\u{1ecb}", "\u{1eca}", "ı\u{323}", "İ\u{323}", "\u{1eca}\u{307}"]
    :one => ["1"]
    :space => spaces()
    :hyphen => each_char("-\u{2010}\u{2011}\u{2012}\u{2013}\u{2014}\u{2015}\u{2212}")
    :nothing => [""] + invisibles()
  }
}

pub fn spaces() -> List<Text> {
  each_char(
    " \t\n\u{b}\u{c}\r\u{85}\u{a0}\u{1680}\u{2000}\u{2001}\u{2002}\u{2003}\u{2004}\u{2005}"
      + "\u{2006}\u{2007}\u{2008}\u{2009}\u{200a}\u{2028}\u{2029}\u{202f}\u{205f}\u{3000}"
  ) + ["\r\n"]
}

// The control characters that aren't spaces, and then those that Unicode calls default-ignorable.
const invisible_ranges: [(u32, u32)] = [
  (0x0, 0x8),
  (0xe, 0x1f),
  (0x7f, 0x84),
  (0x86, 0x9f),
  (0xad, 0xad),
  (0x34f, 0x34f),
  (0x61c, 0x61c),
  (0x115f, 0x1160),
  (0x17b4, 0x17b5),
  (0x180b, 0x180f),
  (0x200b, 0x200f),
  (0x202a, 0x202e),
  (0x2060, 0x206f),
  (0x3164, 0x3164),
  (0xfe00, 0xfe0f),
  (0xfeff, 0xfeff),
  (0xffa0, 0xffa0),
  (0xfff0, 0xfff8),
]

pub fn invisibles() -> List<Text> {
  invisible_ranges.flat_map(((first, last)) => chars_in(first, last))
}

fn chars_in(first: u32, last: u32) -> List<Text> {
  var chars = List<Text>()
  for code in first..=last {
    if Char.of(code) is some(c) { chars.push("{c}") }
  }

  chars
}

fn each_char(text: Str) -> List<Text> { text.char_list().map(c => "{c}") }

data Typed { symbol: Symbol, way: u8 }

fn Typed.text(self) -> Text {
  ways = @symbol.ways()
  ways[Int(@way) % ways.size]
}

fn name_of(typed: [Typed]) -> Name { Name(typed.map(piece => piece.text()).join("")) }

// The symbols typed plainly, with one space between words.
fn reading(symbols: [Symbol]) -> Text {
  symbols.map(symbol => copy symbol.ways()[0]).join("").words().list().join(" ")
}

test "a name is the same however it's typed" (typed: List<Typed>) {
  plain = reading(typed.map(piece => piece.symbol))
  expect name_of(typed) == Name(plain)
  expect name_of(typed).is_blank() == plain.is_empty()
}

test "changing one symbol gives another name, unless it reads the same" (
  before: List<Typed>,
  after: List<Typed>,
  way: u8,
) {
  choices = Symbol.all.map(symbol => before + [Typed { symbol, way }] + after)
  names = choices.map(typed => name_of(typed))
  readings = choices.map(typed => reading(typed.map(piece => piece.symbol)))
  for at in 0..choices.size {
    for other in 0..at {
      expect (names[at] == names[other]) == (readings[at] == readings[other])
    }
  }
}

// This tries the Basic Multilingual Plane, which has every space, hyphen and control character.
test "no other look-alike counts as one of these symbols" {
  set_time_limit(120s)
  var chars_by_name = Map<Name, List<Text>>()
  for c in chars_in(0, 0xffff) { chars_by_name.get_or_insert(Name("x{c}y"), []).push(c) }

  for symbol in Symbol.all {
    ways = symbol.ways()
    expect chars_by_name.get(Name("x{ways[0]}y"))
      == ways.filter(way => way.char_count() == 1).sorted()
  }
}

test "every letter is the same as its capital and its lowercase" {
  set_time_limit(120s)
  for c in chars_in(0, 0xffff) {
    for other in [unicode.upper(c), unicode.lower(c), unicode.lower_simple(c)] {
      if other != c { expect Name(other) == Name(c) }
    }
  }
}

test "a dot that isn't an i's own is an accent" {
  expect Name("\u{ed}\u{307}") != Name("\u{ed}")
  expect Name("ib\u{307}") != Name("ib")
  expect Name("i \u{307}") != Name("i")
}
