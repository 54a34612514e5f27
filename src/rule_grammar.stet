// The grammar in README.md, for the claims in rules.stet. None of this runs.
part of rules

// Whether these words are a way to write the rule.
spec fn says(words: [Text], rule: Rule) -> Bool {
  any plus in 0..words.size {
    says_anchor(words[..plus], rule.period, rule.start)
      and words[plus] is "plus" | "+"
      and says_years(words[plus + 1..], rule.years)
  }
}

spec fn says_anchor(words: [Text], period: PeriodKind, start: Start) -> Bool {
  match words {
    ["fiscal", name, "end" | "close"] => names_period(name, period) and start is :own_period
    ["close" | "end", "of", "fiscal", name, ..] =>
      names_period(name, period) and says_start(words[4..], start)
    ["close" | "end", "of", "the", "fiscal", name, ..] =>
      names_period(name, period) and says_start(words[5..], start)
    else => false
  }
}

spec fn names_period(word: Str, period: PeriodKind) -> Bool {
  match period {
    :year => word == "year"
    :quarter => word == "quarter"
    :month => word == "month"
  }
}

spec fn says_start(words: [Text], start: Start) -> Bool {
  match words {
    [] => start is :own_period
    ["of", event] | ["of", "the", event] => events.has(event) and start is :own_period
    ["after", event] | ["after", "the", event] => events.has(event) and start is :next_period
    else => false
  }
}

spec fn says_years(words: [Text], years: Int) -> Bool {
  match words {
    [count] | [count, "years" | "year"] | [count, "fiscal", "years" | "year"] =>
      number_of(count) is some(number) and number == years
    else => false
  }
}
