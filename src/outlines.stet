// Takes a line apart at its slots, and makes one line of several that differ only there.
import ./patterns { Pattern, Slot, find_slots }

// `at` is an offset in the outline's plain text.
data Place { slot: Slot, at: Size }

// What's left of a line when its slots are emptied.
pub type Outline { plain: Text, places: List<Place> }
  claim every place in @places { place.at <= @plain.size }

// `values` has what was printed in each slot.
pub type Reading { pub readonly outline: Outline, values: List<Text> }

// Puts a value in each of the places.
spec fn filled(plain: [u8], places: [Place], values: [Text]) -> [u8] {
  place = places.last() else return plain
  value = values.last() else return plain
  if place.at > plain.size { return plain }
  filled(plain[..place.at], places[..places.size - 1], values[..values.size - 1])
    + value.bytes
    + plain[place.at..]
}

proof fn with_more_text(plain: [u8], more: [u8], places: [Place], values: [Text]) {
  require places.all(place => place.at <= plain.size)
  claim filled(plain + more, places, values) == filled(plain, places, values) + more
}

spec fn is_filled_with(line: [u8], outline: Outline, values: [Text]) -> Bool {
  values.size == outline.places.size and line == filled(outline.plain.bytes, outline.places, values)
}

// Each slot is of a kind that the patterns have, and holds what such a slot may.
spec fn are_allowed(places: [Place], values: [Text], script: [u8], patterns: [Pattern]) -> Bool {
  values.size == places.size and every at, place in places {
    patterns.any(pattern => pattern.has(place.slot))
      and place.slot.may_hold(values[at].bytes, script)
  }
}

pub spec fn Outline.is_of(self, line: Text, script: Text, patterns: [Pattern]) -> Bool {
  any values: List<Text> {
    is_filled_with(line.bytes, self, values)
      and are_allowed(@places, values, script.bytes, patterns)
  }
}

pub fn read(patterns: [Pattern], script: Str, line: Str) -> Reading {
  // Nothing is lost, so lines with the same outline differ only in their slots.
  claim is_filled_with(line, result.outline, result.values)
  claim are_allowed(result.outline.places, result.values, script, patterns)

  var plain = "", places = List<Place>(), values = List<Text>(), done = 0
  for span in find_slots(patterns, script, line) {
    invariant 0 <= done <= line.size and line.bytes[..done] == filled(plain.bytes, places, values)

    proof with_more_text(plain.bytes, line.bytes[done..span.from], places, values)
    plain.add(line[done..span.from])
    places.push(Place { slot: span.slot, at: plain.size })
    values.push(line[span.from..span.to])
    done = span.to
  }

  plain.add(line[done..])
  Reading { outline: Outline { plain, places }, values }
}

spec fn is_mark(text: Text) -> Bool { text.bytes.first() == '{' and text.bytes.last() == '}' }

// The line is the one that was read, but for marks in some of its slots.
spec fn is_marked(line: Text, reading: Reading) -> Bool {
  any shown: List<Text> {
    is_filled_with(line.bytes, reading.outline, shown)
      and every at, text in shown { reading.values.get(at) == text or is_mark(text) }
  }
}

pub spec fn stands_for(shown: Text, printed: Text) -> Bool {
  any reading: Reading {
    is_filled_with(printed.bytes, reading.outline, reading.values) and is_marked(shown, reading)
  }
}

// Returns one line for all of these, with a mark in each slot where they differ.
pub fn merge(readings: [Reading]) -> Text {
  require readings.all(reading => reading.outline == readings[0].outline)
  claim every reading in readings { is_marked(result, reading) }

  outline = readings[0].outline
  var shown = List<Text>()
  for index, place in outline.places {
    invariant shown.size == index and every reading in readings {
      every at, text in shown { reading.values.get(at) == text or is_mark(text) }
    }

    shown.push(summary(place.slot, readings.map(reading => reading.values[index])))
  }

  outline.fill(shown)
}

fn Outline.fill(self, values: [Text]) -> Text {
  require values.size == @places.size
  claim is_filled_with(result, self, values)

  var line = "", done = 0
  for index, place in @places {
    invariant 0 <= done <= @plain.size and @places[..index].all(earlier => earlier.at <= done)
    invariant line.bytes == filled(@plain.bytes[..done], @places[..index], values[..index])

    line.add(@plain[done..place.at])
    line.add(values[index])
    done = place.at
  }

  line.add(@plain[done..])
  line
}

fn summary(slot: Slot, values: [Text]) -> Text {
  claim if values.all(value => value == values[0]) { result == values[0] } else { is_mark(result) }

  if values.all(value => value == values[0]) { return values[0] }
  match slot {
    :name => `{name}`
    :word => `{word}`
    :number => {
      lowest = values.min_by(digits => rank(digits)) else panic("there are two values")
      highest = values.max_by(digits => rank(digits)) else panic("there are two values")
      "\{{lowest}..{highest}}"
    }
  }
}

// Orders numbers by value and then by length. They may be too long for any integer.
fn rank(digits: Str) -> (Int, Str, Int) {
  significant = digits[digits.bytes.skip(0, "0")..]
  (significant.size, significant, digits.size)
}
