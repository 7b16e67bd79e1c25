const restart = Ask { wording: "Restart?", context: ["Installed 2.0"], kind: :ordinary }
const drop = Ask { wording: "Drop tables?", context: [], kind: :destructive }

fn desk_with(asks: [(Str, Ask)]) -> Desk {
  var desk = Desk.new()
  for (script, ask) in asks {
    desk.withdraw(script)
    _ = desk.add(script, ask)
  }

  desk
}

fn names(questions: [Question]) -> Text { questions.map(question => question.script).join(" ") }

fn Desk.summary(edit self, scope: Scope) -> List<Text> {
  @list(scope).map(listing => "{listing.number}: {names(listing.questions)}")
}

test "questions are grouped by wording and context, oldest first" {
  var desk = desk_with([
    ("a", restart),
    ("b", Ask { ..restart, context: ["Install failed"] }),
    ("c", restart),
    ("d", Ask { ..restart, wording: "Reboot?" }),
  ])
  expect desk.summary(:all) == ["1: a c", "2: b", "3: d"]
}

test "only ordinary questions are grouped" {
  ask = Ask { ..drop, kind: each(Kind.destructive, Kind.undeclared, Kind.too_long) }
  var desk = desk_with([("a", ask), ("b", ask)])
  expect desk.summary(:all) == ["1: a", "2: b"]
}

test "a group gets a new number only when its members change" {
  var desk = desk_with([("a", restart), ("b", drop)])
  expect not desk.is_listed(desk.open[0])
  expect desk.summary(:changed) == ["1: a", "2: b"]
  expect desk.is_listed(desk.open[0])
  expect desk.summary(:changed) == []

  _ = desk.add("c", restart)
  expect desk.summary(:changed) == ["3: a c"]
  expect desk.summary(:all) == ["3: a c", "2: b"]

  desk.withdraw("a")
  expect desk.summary(:all) == ["2: b", "4: c"]
}

fn listed_desk(asks: [(Str, Ask)]) -> Desk {
  var desk = desk_with(asks)
  _ = desk.list(:all)
  desk
}

test "an answer doesn't reach a script that joined after the listing" {
  var desk = listed_desk([("a", restart), ("b", restart)])
  _ = desk.add("late", restart)
  expect desk.summary(:changed) == ["2: a b late"]
  expect names(desk.answer([1], :everyone).recipients) == "a b"

  reach = desk.answer([2], :everyone)
  expect names(reach.recipients) == "late" and names(reach.gone) == "a b"
}

test "an answer doesn't reach a script that has asked the same thing anew" {
  var desk = listed_desk([("a", restart), ("b", restart)])
  desk.withdraw("a")
  _ = desk.add("a", restart)
  expect names(desk.answer([1], :everyone).recipients) == "b"
}

test "exceptions stay in the queue, under the same number" {
  var desk = listed_desk([("a", restart), ("b", restart), ("c", restart)])
  expect names(desk.answer([1], :except(["a", "b"])).recipients) == "c"
  expect names(desk.answer([1], :only(["b", "b"])).recipients) == "b"
  expect names(desk.answer([1], :everyone).recipients) == "a"
  expect desk.answer([1], :everyone).recipients == []
}

test "a wrong number or name answers nobody" {
  var desk = listed_desk([("acme", restart), ("b", restart)])
  wrong = each(Int.min_value(), 0, 2)
  expect desk.answer([wrong], :everyone) fails :no_such_listing(number) and number == wrong
  expect desk.answer([1, wrong, 7], :everyone) fails :no_such_listing(first) and first == wrong
  expect desk.answer([1], :except(["acne"])) fails :not_listed("acne")
  expect names(desk.open) == "acme b"
}

const reboot = Ask { ..restart, wording: "Reboot?" }

test "several listings are answered in the order in which their scripts asked" {
  var desk = listed_desk([("a", restart), ("b", reboot), ("c", restart), ("d", drop)])
  expect names(desk.answer([2, 1], :everyone).recipients) == "a b c"
  expect names(desk.open) == "d"
  expect names(desk.answer([2, 1], :everyone).gone) == "a b c"
}

test "a name has to be in just one of the listings, and applies to them all" {
  var desk = listed_desk([("a", restart), ("b", reboot), ("c", restart), ("d", drop)])
  expect desk.answer([1, 2], :only(["a", "d"])) fails :not_listed("d")
  expect names(desk.answer([1, 2], :except(["a", "b"])).recipients) == "c"
}

test "a question that's in several of the listings counts once" {
  var desk = listed_desk([("a", restart), ("b", restart)])
  _ = desk.add("c", restart)
  expect desk.summary(:changed) == ["2: a b c"]
  desk.withdraw("a")
  reach = desk.answer([1, 2, 1], :everyone)
  expect names(reach.recipients) == "b c" and names(reach.gone) == "a"
}

test "a destructive question shares its answer with no other" {
  var desk = listed_desk([("a", each(restart, drop)), ("b", reboot), ("c", drop)])
  expect desk.answer([3, 2], :everyone) fails :destructive("c")
  expect desk.answer([1, 2, 3], :except(["b"])) fails :destructive(_)
  expect names(desk.open) == "a b c"
}

test "a destructive question refuses nothing if it's left out, gone or the only one reached" {
  var desk = listed_desk([("a", restart), ("b", reboot), ("c", drop)])
  match each(0..4) {
    0 => expect names(desk.answer([1, 2, 3], :except(["c"])).recipients) == "a b"
    1 => expect names(desk.answer([1, 2, 3], :only(["c"])).recipients) == "c"
    2 => {
      desk.withdraw("c")
      expect names(desk.answer([1, 2, 3], :everyone).recipients) == "a b"
    }
    else => {
      desk.withdraw("a")
      expect names(desk.answer([3, 1, 3], :everyone).recipients) == "c"
    }
  }
}

test "questions that are too long or queued by hand can share an answer" {
  ask = Ask { ..drop, kind: each(Kind.undeclared, Kind.too_long) }
  var desk = listed_desk([("a", ask), ("b", ask), ("c", restart)])
  expect names(desk.answer([1, 2, 3], :everyone).recipients) == "a b c"
}
