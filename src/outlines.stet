// Takes a line apart at its slots, and makes one line of several that differ only there.
import ./patterns { Pattern, Slot, find_slots }

// `at` is an offset in the outline's plain text.
data Place { slot: Slot, at: Size }

// What's left of a line when its slots are emptied.
pub type Outline { plain: Text, places: List<Place> }

// `values` has what was printed in each slot.
pub type Reading { pub readonly outline: Outline, values: List<Text> }

pub fn read(patterns: [Pattern], script: Str, line: Str) -> Reading {
  var plain = "", places = List<Place>(), values = List<Text>(), done = 0
  for span in find_slots(patterns, script, line) {
    plain.add(line[done..span.from])
    places.push(Place { slot: span.slot, at: plain.size })
    values.push(line[span.from..span.to])
    done = span.to
  }

  plain.add(line[done..])
  Reading { outline: Outline { plain, places }, values }
}

// Returns the line that stands for all of these, which have the same outline.
pub fn merge(readings: [Reading]) -> Text {
  outline = readings[0].outline
  var line = "", done = 0
  for index, place in outline.places {
    line.add(outline.plain[done..place.at])
    line.add(summary(place.slot, readings.map(reading => reading.values[index])))
    done = place.at
  }

  line.add(outline.plain[done..])
  line
}

fn summary(slot: Slot, values: [Text]) -> Text {
  if values.all(value => value == values[0]) { return values[0] }
  match slot {
    :name => `{name}`
    :word => `{word}`
    :number => {
      lowest = values.min_by(digits => rank(digits)) else panic("there are two values")
      highest = values.max_by(digits => rank(digits)) else panic("there are two values")
      "\{{lowest}..{highest}}"
    }
  }
}

// Orders numbers by value and then by length. They may be too long for any integer.
fn rank(digits: Str) -> (Int, Str, Int) {
  significant = digits[digits.bytes.skip(0, "0")..]
  (significant.size, significant, digits.size)
}
