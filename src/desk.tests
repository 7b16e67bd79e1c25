const restart = Ask { wording: "Restart?", context: ["Installed 2.0"], kind: :ordinary }
const drop = Ask { wording: "Drop tables?", context: [], kind: :destructive }

fn desk_with(asks: [(Str, Ask)]) -> Desk {
  var desk = Desk.new()
  for (script, ask) in asks { _ = desk.add(script, ask) }
  desk
}

fn names(questions: [Question]) -> Text { questions.map(question => question.script).join(" ") }

fn Desk.summary(edit self, scope: Scope) -> List<Text> {
  @list(scope).map(listing => "{listing.number}: {names(listing.questions)}")
}

test "questions are grouped by wording and context, oldest first" {
  var desk = desk_with([
    ("a", restart),
    ("b", Ask { ..restart, context: ["Install failed"] }),
    ("c", restart),
    ("d", Ask { ..restart, wording: "Reboot?" }),
  ])
  expect desk.summary(:all) == ["1: a c", "2: b", "3: d"]
}

test "only ordinary questions are grouped" {
  ask = Ask { ..drop, kind: each(Kind.destructive, Kind.undeclared, Kind.too_long) }
  var desk = desk_with([("a", ask), ("b", ask)])
  expect desk.summary(:all) == ["1: a", "2: b"]
}

test "a group gets a new number only when its members change" {
  var desk = desk_with([("a", restart), ("b", drop)])
  expect desk.has_unlisted()
  expect desk.summary(:changed) == ["1: a", "2: b"]
  expect not desk.has_unlisted()
  expect desk.summary(:changed) == []

  _ = desk.add("c", restart)
  expect desk.summary(:changed) == ["3: a c"]
  expect desk.summary(:all) == ["3: a c", "2: b"]

  desk.withdraw("a")
  expect desk.summary(:all) == ["2: b", "4: c"]
}
