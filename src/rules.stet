// Reads a retention rule. Every word has to be known in its place, so nothing is skipped.
//
//     fiscal PERIOD end plus COUNT [[fiscal] years]
//     close of [the] fiscal PERIOD [of|after [the] EVENT] plus COUNT [[fiscal] years]
//
// "end" and "close" mean the same.

part rule_grammar

import ./calendar { PeriodKind }

// No date is further than this from another.
pub type Years = Int where 0 <= it <= 9999

// Which period the years are counted from: the one that the trigger is in, or the next full one.
pub type Start = own_period | next_period

pub data Rule { period: PeriodKind, start: Start, years: Years }

// The place in a rule where it stopped making sense.
pub table Part | expected: Str {
  opening      | `"fiscal", "close of" or "end of"`
  period       | "a period name (fiscal year, fiscal quarter or fiscal month)"
  close        | `"end" or "close"`
  event        | `an event such as "termination", or "the trigger"`
  plus         | `"plus" and a number of years`
  count        | "a whole number of years from 0 to 9999"
  unit         | "a unit (only years are known)"
  finish       | "the end of the rule"
}

pub data BadRule { part: Part, found: Text? }

BadRule is Shown {
  fn text(self) -> Text {
    word = @found else return "the rule ends where it needs {@part.expected}"
    "the rule has \"{word}\" where it needs {@part.expected}"
  }
}

// An event only names the trigger date. Free text here could hide a word that changes the rule, as
// "after next" would.
const events: [Str] = [
  "trigger", "termination", "separation", "retirement", "creation", "completion", "closure",
  "expiration", "expiry", "settlement", "payment", "filing", "disposal",
]

const below_twenty: [Str] = [
  "zero", "one", "two", "three", "four", "five", "six", "seven", "eight", "nine", "ten", "eleven",
  "twelve", "thirteen", "fourteen", "fifteen", "sixteen", "seventeen", "eighteen", "nineteen",
]

const tens: [Str] = ["twenty", "thirty", "forty", "fifty", "sixty", "seventy", "eighty", "ninety"]

// Reads "7", "seven" or "twenty-five".
fn number_of(word: Str) -> Int? {
  if word.parse_digits(10) is some(number) { return Int.of(number) }
  if below_twenty.find(word) is some(number) { return number }

  (first, rest) = word.cut('-')
  round = ((try tens.find(first)) + 2) * 10
  second = rest else return round
  round + (try below_twenty[1..10].find(second)) + 1
}

type Words { all: List<Text>, at: Size = 0 }

fn Words.refusal(self, part: Part) -> BadRule { BadRule { part, found: @all.get(@at) } }

fn Words.is_finished(self) -> Bool { @at == @all.size }

// Moves past the next word if it's one of these.
fn Words.accept(edit self, choices: [Str]) -> Bool {
  word = @all.get(@at) else return false
  if not choices.has(word) { return false }
  @at += 1
  true
}

fn Words.insist(edit self, part: Part, choices: [Str]) {
  if not @accept(choices) { fail @refusal(part) }
}

fn Words.period(edit self) -> PeriodKind {
  word = @all.get(@at) else fail @refusal(:period)
  kind = PeriodKind.from_name(word) else fail @refusal(:period)
  @at += 1
  kind
}

fn Words.start(edit self) -> Start {
  is_after = @accept(["after"])
  if is_after or @accept(["of"]) {
    _ = @accept(["the"])
    @insist(:event, events)
  }

  if is_after { :next_period } else { :own_period }
}

// Reads all that comes before "plus".
fn Words.anchor(edit self) -> (PeriodKind, Start) {
  if @accept(["fiscal"]) {
    period = @period()
    @insist(:close, ["end", "close"])
    return (period, :own_period)
  }

  @insist(:opening, ["close", "end"])
  @insist(:opening, ["of"])
  _ = @accept(["the"])
  @insist(:period, ["fiscal"])
  period = @period()
  (period, @start())
}

fn Words.years(edit self) -> Years {
  word = @all.get(@at) else fail @refusal(:count)
  number = number_of(word) else fail @refusal(:count)
  years = Years.of(number) else fail @refusal(:count)
  @at += 1

  if not @is_finished() {
    _ = @accept(["fiscal"])
    @insist(:unit, ["years", "year"])
  }

  years
}

fn lowercase_words(text: Str) -> List<Text> { text.words().map(word => word.lower_ascii()) }

pub fn parse(text: Str) -> Rule {
  // A rule is accepted only if its words, all of them, say just that.
  claim if succeeds { says(lowercase_words(text), result) }
  claim if fails {
    every rule: Rule { not says(lowercase_words(text), rule) }
  }

  var words = Words { all: lowercase_words(text) }
  (period, start) = words.anchor()
  words.insist(:plus, ["plus", "+"])
  years = words.years()
  if not words.is_finished() { fail words.refusal(:finish) }

  Rule { period, start, years }
}
