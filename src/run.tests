import sim

// Each row is one thing that a tag can hold, and the ways to write it. Some rows look alike, but
// those differences count.
table Symbol | spellings: Str {
  s          | "sS"
  a          | "aA"
  accented_a | "äÄ"
  cyrillic_a | "\u{430}\u{410}"
  o          | "oO"
  zero       | "0"
  one        | "1"
  raised_one | "¹"
  wide_one   | "\u{ff11}"
  dot        | "."
  slash      | "/"
  underscore | "_"
  tilde      | "~"
  dash       | dashes
}

const dashes = "-\u{2d7}\u{58a}\u{2010}\u{2011}\u{2012}\u{2013}\u{2014}\u{2015}\u{2043}\u{2052}\u{2053}\u{207b}\u{208b}\u{2212}\u{2796}\u{2e3a}\u{fe58}\u{fe63}\u{ff0d}"
const blanks = " \t\n\u{1}\u{7f}\u{a0}\u{ad}\u{34f}\u{2009}\u{200b}\u{200d}\u{200e}\u{202f}\u{2060}\u{2800}\u{3000}\u{3164}\u{fe0f}\u{feff}\u{fff9}\u{13430}\u{e002d}"

// Writes each symbol in any of its ways, with spaces and invisible characters anywhere.
fn spell(symbols: [Symbol]) -> Text {
  gap() + symbols.map(symbol => "{any_of(symbol.spellings)}{gap()}").join("")
}

fn gap() -> Text {
  List.filled_by(Sim.below(3), _ => "{any_of(blanks)}").join("")
}

fn any_of(choices: Str) -> Char { sim.one_of(choices.chars.list()) }

test "tags are the same just when they have the same symbols, however those are written" (
  start: List<Symbol>,
  end: List<Symbol>,
  one: Symbol,
) {
  key = tag_key(spell(start + [one] + end))
  expect tag_key(spell(start + end)) != key
  for other in Symbol.all {
    expect (tag_key(spell(start + [other] + end)) == key) == (other == one)
  }
}

test "each dash is a hyphen, and each blank is nothing, even between a letter and its accent" {
  for dash in dashes.chars { expect tag_key("SA{dash}01") == tag_key("SA-01") }
  for blank in blanks.chars { expect tag_key("SA{blank}\u{308}-01") == tag_key("SÄ-01") }
}
