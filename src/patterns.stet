// The operator's patterns, which say where the lines of grouped questions may differ.
import ./transcript

pub type Slot = name | number | word

type Part = plain(Text) | slot(Slot)

pub type Pattern { source: Text, parts: List<Part> }

pub const requirement = "must have a \{name}, \{number} or \{word}, and no other braces, color codes or control characters"

pub Pattern is Shown {
  fn text(self) -> Text { @source }
}

pub Pattern is FromText {
  misfit = requirement
  fn read(text: Str) -> Pattern? { parse(text) }
}

pub fn parse(typed: Str) -> Pattern? {
  if not typed.char_list().all(char => transcript.is_shown_as_is(char)) { return none }
  source = typed.trim_chars(" ")
  var parts = List<Part>(), rest = source
  loop {
    (plain, braced) = rest.cut('{')
    if plain.has('}') { return none }
    if not plain.is_empty() { parts.push(:plain(plain)) }
    (slot, later) = (braced else break).cut('}')
    parts.push(:slot(try Slot.from_name(slot)))
    rest = try later
  }

  if parts.any(part => part is :slot(_)) { Pattern { source, parts } } else { none }
}
