test "a pattern is plain text and slots, without the spaces at its ends" {
  expect parse(`  done in {number}s `)?.parts == [:plain("done in "), :slot(:number), :plain("s")]
  expect parse(`{name}{word}`)?.parts == [:slot(:name), :slot(:word)]
  expect parse(` {name}:  é `)?.text() == `{name}:  é`
}

test "a pattern needs a slot, and can have no other brace" {
  expect parse(each("", " ", "ready", `{time}`, `{Name}`, `{ name}`, `{}`)) is none
  expect parse(each(`{name} {`, `{name`, `} {name}`, `{name}}`, `{{name}}`)) is none
}

test "a pattern can't have a character that a wording can't" {
  expect parse(`{name}` + each("\n", "\r", "\u{1b}[0m", "\u{200f}")) is none
  expect parse("\{name}\t\{word}") is not none
}

fn parsed(sources: [Text]) -> List<Pattern> {
  sources.map(source => parse(source) else panic("{source} isn't a pattern"))
}

// Returns the line with each of its slots written as <kind:text>.
fn marked(sources: [Text], script: Str, line: Str) -> Text {
  var text = "", at = 0
  for span in find_slots(parsed(sources), script, line) {
    text += "{line[at..span.from]}<{span.slot.name}:{line[span.from..span.to]}>"
    at = span.to
  }

  text + line[at..]
}

test "a name has no letter or digit beside it" {
  expect marked([`{name}`], "elm", "elm helm elms elm2 éelm Elm db-elm_1 elm")
    == "<name:elm> helm elms elm2 éelm Elm db-<name:elm>_1 <name:elm>"
  expect marked([`{name}`], "-é.com", "a-é.com «-é.com»") == "a-é.com «<name:-é.com>»"
  expect marked([`db{name}`], "elm", "dbelm") == "dbelm"
}

test "a number is a whole run of digits, however long" {
  long = "9".repeat(100)
  expect marked([`{number}`], "a", "v1.{long}s ٣") == "v<number:1>.<number:{long}>s ٣"
  expect marked([each(`1{number}`, `{number}3`)], "a", "123") == "123"
}

test "a word is a whole run of letters and digits" {
  expect marked([`{word}`], "a", "Zürich4_б…") == "<word:Zürich4>_<word:б>…"
  expect marked([each(`a{word}`, `{word}c`)], "a", "abc") == "abc"
}

test "the pattern that covers most is taken, or the first on a tie" {
  expect marked([`{number}`, `{word}`], "a", "17 4f") == "<number:17> <word:4f>"
  expect marked([`{word}`, `{number}`], "a", "17 4f") == "<word:17> <word:4f>"
  expect marked([`{word}`, `{number} MB`], "a", "17 MB") == "<number:17> MB"
}

test "reading goes on after a pattern, even if a longer one begins inside it" {
  expect marked([`{number} of`, `of {number} tables`], "a", "1 of 2 tables")
    == "<number:1> of 2 tables"
}

// These are few, so that drawn patterns often fit.
table Symbol | char: Char | is_digit: Bool | is_letter: Bool {
  a          | 'a'        | false          | true
  accented   | 'é'        | false          | true
  zero       | '0'        | true           | false
  nine       | '9'        | true           | false
  dash       | '-'        | false          | false
  dots       | '…'        | false          | false
}

type Token = symbol(Symbol) | slot(Slot)

fn spelled(symbols: [Symbol]) -> Text { symbols.map(symbol => "{symbol.char}").join("") }

// What README.md's table says that each slot fits.
fn model_fills(slot: Slot, script: [Symbol], line: [Symbol], from: Int, to: Int) -> Bool {
  (inside, beside) = (line[from..to], [from - 1, to].filter_map(at => line.get(at)))
  match slot {
    :name => inside == script and not beside.any(s => s.is_letter or s.is_digit)
    :number => inside.all(s => s.is_digit) and not beside.any(s => s.is_digit)
    :word =>
      inside.all(s => s.is_letter or s.is_digit) and not beside.any(s => s.is_letter or s.is_digit)
  }
}

// Tries every way of making the tokens cover just from..to, and marks the one that works.
fn model_cover(tokens: [Token], script: [Symbol], line: [Symbol], from: Int, to: Int) -> Text? {
  if tokens.is_empty() and from == to { return "" }
  for cut in from + 1..=to {
    head: Text = match try tokens.first() {
      :symbol(symbol) if line[from..cut] == [symbol] => "{symbol.char}"
      :slot(slot) if model_fills(slot, script, line, from, cut) =>
        "<{slot.name}:{spelled(line[from..cut])}>"
      else => continue
    }

    if model_cover(tokens[1..], script, line, cut, to) is some(tail) { return head + tail }
  }

  none
}

fn model_marked(patterns: [List<Token>], script: [Symbol], line: [Symbol], from: Int) -> Text {
  if from == line.size { return "" }
  for to in reverse from + 1..line.size + 1 {
    for tokens in patterns {
      if model_cover(tokens, script, line, from, to) is some(text) {
        return text + model_marked(patterns, script, line, to)
      }
    }
  }

  "{line[from].char}" + model_marked(patterns, script, line, from + 1)
}

test "slots are found as a slow model finds them" (
  drawn: [(Token?, Slot, Token?, Token?); 4],
  name: (Symbol, Symbol?),
  line: [Symbol; 24],
) {
  script = [some(name.0), name.1].filter_map(symbol => symbol)
  patterns = drawn.map(((a, slot, b, c)) => [a, some(Token.slot(slot)), b, c].filter_map(t => t))
  sources = patterns.map(tokens => {
    texts = tokens.map(token => match token {
      :symbol(symbol) => "{symbol.char}"
      :slot(slot) => "\{{slot.name}}"
    })

    texts.join("")
  })

  expect marked(sources, spelled(script), spelled(line)) == model_marked(patterns, script, line, 0)
}
