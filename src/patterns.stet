// The operator's patterns, which say where the lines of grouped questions may differ.
import unicode
import ./rows

pub type Slot = name | number | word

type Part = plain(Text) | slot(Slot)

pub type Pattern { source: Text, parts: List<Part> }

pub const requirement = "must have a \{name}, \{number} or \{word}, and no other braces, color codes or control characters"

pub Pattern is Shown {
  fn text(self) -> Text { @source }
}

pub Pattern is FromText {
  misfit = requirement
  fn read(text: Str) -> Pattern? { parse(text) }
}

pub fn parse(typed: Str) -> Pattern? {
  if not typed.char_list().all(char => rows.is_shown_as_is(char)) { return none }
  source = typed.trim_chars(" ")
  var parts = List<Part>(), rest = source
  loop {
    (plain, braced) = rest.cut('{')
    if plain.has('}') { return none }
    if not plain.is_empty() { parts.push(:plain(plain)) }
    (slot, later) = (braced else break).cut('}')
    parts.push(:slot(try Slot.from_name(slot)))
    rest = try later
  }

  if parts.any(part => part is :slot(_)) { Pattern { source, parts } } else { none }
}

// A slot in a line, and the bytes that fill it.
pub data Span { slot: Slot, from: Size, to: Size }

pub spec fn Pattern.has(self, slot: Slot) -> Bool { @parts.has(:slot(slot)) }

// A name's slot never hides another script's name, nor a number's anything but digits.
pub spec fn Slot.may_hold(self, text: [u8], script: [u8]) -> Bool {
  match self {
    :name => text == script
    :number => every byte in text { byte is '0'..='9' }
    :word => true
  }
}

spec fn is_filled(span: Span, script: [u8], line: [u8]) -> Bool {
  span.from < span.to <= line.size and span.slot.may_hold(line[span.from..span.to], script)
}

spec fn are_in_order(spans: [Span]) -> Bool {
  every at in 1..spans.size { spans[at - 1].to <= spans[at].from }
}

// Returns the slots in a line that the script printed, from left to right.
pub fn find_slots(patterns: [Pattern], script: Str, line: Str) -> List<Span> {
  claim every span in result {
    patterns.any(pattern => pattern.has(span.slot)) and is_filled(span, script, line)
  }

  claim are_in_order(result)

  if patterns.is_empty() { return [] }
  var spans = List<Span>(), at = 0
  while line.bytes.decode_char(at) is some((_, size)) {
    invariant are_in_order(spans) and every span in spans {
      span.to <= at
        and patterns.any(pattern => pattern.has(span.slot))
        and is_filled(span, script, line)
    }

    if best_fit(patterns, script, line, at) is some(fit) {
      spans.extend(fit.spans)
      at = fit.end
    } else {
      at += size
    }
  }

  spans
}

data Fit { spans: List<Span>, end: Size }

spec fn is_fit(
  spans: [Span],
  pattern: Pattern,
  script: [u8],
  line: [u8],
  start: Int,
  end: Int,
) -> Bool {
  start <= end and are_in_order(spans) and every span in spans {
    start <= span.from
      and span.to <= end
      and pattern.has(span.slot)
      and is_filled(span, script, line)
  }
}

// The pattern that covers most wins, or the first of those that cover as much.
fn best_fit(patterns: [Pattern], script: Str, line: Str, start: Size) -> Fit? {
  claim if result is some(fit) {
    any pattern in patterns { is_fit(fit.spans, pattern, script, line, start, fit.end) }
  }

  var best: Fit? = none
  for pattern in patterns {
    fit = pattern.fit(script, line, start) else continue
    if fit.end > (best?.end else start) { best = fit }
  }

  best
}

fn Pattern.fit(self, script: Str, line: Str, start: Size) -> Fit? {
  claim if result is some(fit) { is_fit(fit.spans, self, script, line, start, fit.end) }

  var spans = List<Span>(), at = start
  for part in @parts {
    match part {
      :plain(text) => {
        if not line.bytes[at..].starts_with(text) { return none }
        at += text.size
      }
      :slot(slot) => {
        end = try slot.end(script, line, at)
        spans.push(Span { slot, from: at, to: end })
        at = end
      }
    }
  }

  Fit { spans, end: at }
}

// Returns where the slot ends, if it can begin at `start`.
fn Slot.end(self, script: Str, line: Str, start: Size) -> Size? {
  claim if result is some(to) {
    is_filled(Span { slot: self, from: start, to }, script, line)
  }

  var before = line[..start]
  if before.next_back() is some(char) and @runs_through(char) { return none }

  var end = start
  if self is :name {
    if not line.bytes[start..].starts_with(script) { return none }
    end += script.size
    if line.bytes.decode_char(end) is some((char, _)) and @runs_through(char) { return none }
  } else {
    while line.bytes.decode_char(end) is some((char, size)) and @runs_through(char) { end += size }
  }

  if end > start { end } else { none }
}

// A slot can't have such a character directly beside it.
fn Slot.runs_through(self, char: Char) -> Bool {
  char is '0'..='9' or self is not :number and unicode.is_letter(char)
}
