import ./patterns

// Each line is printed by a script of its own: s0, s1 and so on.
fn read_all(sources: [Text], lines: [Text]) -> List<Reading> {
  parsed = sources.map(source => patterns.parse(source) else panic("{source} isn't a pattern"))
  List.filled_by(lines.size, at => read(parsed, "s{at}", lines[at]))
}

fn are_alike(sources: [Text], a: Text, b: Text) -> Bool {
  readings = read_all(sources, [a, b])
  readings[0].outline == readings[1].outline
}

test "lines are alike only with the same kinds of slot in the same places" {
  sources: List<Text> = [`{name}`, `{number}`]
  expect are_alike(sources, "s0 took 3s", "s1 took 120s")
  expect not are_alike(sources, "s0 took 3s", each("s1 took 3m", "1 took 3s", "s1 took s3"))
  expect not are_alike(sources, "db-s0", each(`db-{name}`, "db-", "db-s0"))
}

test "what a pattern has as plain text may not differ" {
  expect are_alike([`{word} {word}`, `{word} 7 left`], "a 7 left", "b 7 left")
  expect not are_alike([`{word} {word}`, `{word} 7 left`], "a 7 left", "b 8 left")
}

test "only the slots that differ are marked" {
  readings = read_all([`{name}`, `{number}`, `{word}`], ["s0: é 7 of 9 1.", "s1: ü 12 of 9 1."])
  expect merge(readings) == `{name}: {word} {7..12} of 9 1.`
  expect merge(readings[1..]) == "s1: ü 12 of 9 1."
}

fn range_of(numbers: [Text]) -> Text { merge(read_all([`{number}`], numbers)) }

test "numbers are ordered by value, and then by length" {
  expect range_of(["9", "12", "3"]) == `{3..12}`
  expect range_of(["10", "0009"]) == `{0009..10}`
  expect range_of(["07", "007", "7"]) == `{7..007}`
  expect range_of(["00", "0"]) == `{0..00}`
  long = "9".repeat(50)
  expect range_of(["{long}1", "{long}2", "{long}0"]) == "\{{long}0..{long}2}"
}

type Zeros = Int where 0 <= it <= 2

test "a range runs from the lowest number to the highest" (drawn: [(u16, Zeros); 4]) {
  texts = drawn.map(((value, zeros)) => "{"0".repeat(zeros)}{value}")
  sorted = drawn.sorted().map(((value, zeros)) => "{"0".repeat(zeros)}{value}")
  expect range_of(texts)
    == if sorted[0] == sorted[3] { sorted[0] } else { "\{{sorted[0]}..{sorted[3]}}" }
}
