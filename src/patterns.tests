test "a pattern is plain text and slots, without the spaces at its ends" {
  expect parse(`  done in {number}s `)?.parts == [:plain("done in "), :slot(:number), :plain("s")]
  expect parse(`{name}{word}`)?.parts == [:slot(:name), :slot(:word)]
  expect parse(` {name}:  é `)?.text() == `{name}:  é`
}

test "a pattern needs a slot, and can have no other brace" {
  expect parse(each("", " ", "ready", `{time}`, `{Name}`, `{ name}`, `{}`)) is none
  expect parse(each(`{name} {`, `{name`, `} {name}`, `{name}}`, `{{name}}`)) is none
}

test "a pattern can't have a character that a wording can't" {
  expect parse(`{name}` + each("\n", "\r", "\u{1b}[0m", "\u{200f}")) is none
  expect parse("\{name}\t\{word}") is not none
}
