const restart = Ask { wording: "Restart?", context: ["Installed 2.0"], kind: :ordinary }
const drop = Ask { wording: "Drop tables?", context: [], kind: :destructive }

fn desk_with(asks: [(Str, Ask)]) -> Desk {
  var desk = Desk.new()
  for (script, ask) in asks {
    desk.withdraw(script)
    _ = desk.add(script, ask)
  }

  desk
}

fn names(questions: [Question]) -> Text { questions.map(question => question.script).join(" ") }

fn Desk.summary(edit self, scope: Scope) -> List<Text> {
  @list(scope).map(listing => "{listing.number}: {names(listing.questions)}")
}

test "questions are grouped by wording and context, oldest first" {
  var desk = desk_with([
    ("a", restart),
    ("b", Ask { ..restart, context: ["Install failed"] }),
    ("c", restart),
    ("d", Ask { ..restart, wording: "Reboot?" }),
  ])
  expect desk.summary(:all) == ["1: a c", "2: b", "3: d"]
}

test "only ordinary questions are grouped" {
  ask = Ask { ..drop, kind: each(Kind.destructive, Kind.undeclared, Kind.too_long) }
  var desk = desk_with([("a", ask), ("b", ask)])
  expect desk.summary(:all) == ["1: a", "2: b"]
}

test "a group gets a new number only when its members change" {
  var desk = desk_with([("a", restart), ("b", drop)])
  expect not desk.is_listed(desk.open[0])
  expect desk.summary(:changed) == ["1: a", "2: b"]
  expect desk.is_listed(desk.open[0])
  expect desk.summary(:changed) == []

  _ = desk.add("c", restart)
  expect desk.summary(:changed) == ["3: a c"]
  expect desk.summary(:all) == ["3: a c", "2: b"]

  desk.withdraw("a")
  expect desk.summary(:all) == ["2: b", "4: c"]
}

fn listed_desk(asks: [(Str, Ask)]) -> Desk {
  var desk = desk_with(asks)
  _ = desk.list(:all)
  desk
}

test "an answer doesn't reach a script that joined after the listing" {
  var desk = listed_desk([("a", restart), ("b", restart)])
  _ = desk.add("late", restart)
  expect desk.summary(:changed) == ["2: a b late"]
  expect names(desk.answer(1, :everyone).recipients) == "a b"

  reach = desk.answer(2, :everyone)
  expect names(reach.recipients) == "late" and names(reach.gone) == "a b"
}

test "an answer doesn't reach a script that has asked the same thing anew" {
  var desk = listed_desk([("a", restart), ("b", restart)])
  desk.withdraw("a")
  _ = desk.add("a", restart)
  expect names(desk.answer(1, :everyone).recipients) == "b"
}

test "exceptions stay in the queue, under the same number" {
  var desk = listed_desk([("a", restart), ("b", restart), ("c", restart)])
  expect names(desk.answer(1, :except(["a", "b"])).recipients) == "c"
  expect names(desk.answer(1, :only(["b", "b"])).recipients) == "b"
  expect names(desk.answer(1, :everyone).recipients) == "a"
  expect desk.answer(1, :everyone).recipients == []
}

test "a wrong number or name answers nobody" {
  var desk = listed_desk([("acme", restart), ("b", restart)])
  expect desk.answer(each(Int.min_value(), 0, 2), :everyone) fails :no_such_listing
  expect desk.answer(1, :except(["acne"])) fails :not_listed("acne")
  expect names(desk.open) == "acme b"
}
