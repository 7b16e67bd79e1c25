test "an answer is everything after the colon and one space" {
  expect parse("3: yes") == :answer([3], :everyone, "yes")
  expect parse(" 3 :yes") == :answer([3], :everyone, "yes")
  expect parse("3:  db:5432, only é ") == :answer([3], :everyone, " db:5432, only é ")
  expect parse("3:") == :answer([3], :everyone, "")
}

test "exceptions are separated by spaces or commas" {
  expect parse("3 only a: n") == :answer([3], :only(["a"]), "n")
  expect parse("3 except a, b c: y") == :answer([3], :except(["a", "b", "c"]), "y")
}

test "several numbers are kept in the order typed, and each counts once" {
  expect parse("3 4: y") == :answer([3, 4], :everyone, "y")
  expect parse(each("5 1 2:", "5,1,2:", "5, 1\t2 :", "5 1 5 2 1:"))
    == :answer([5, 1, 2], :everyone, "")
  expect parse("1 2 except a, b: 3") == :answer([1, 2], :except(["a", "b"]), "3")
  expect parse("1 2 only 2 except: y") == :answer([1, 2], :only(["2", "except"]), "y")
}

test "one bad word among the numbers refuses the line" {
  head =
    each("1-3", "1..3", "1 x 2", "1 2x", "1 2 exept a", "1 2 only", "only 1", "except a 1", ",")
  expect parse("{head}: y") fails :unknown
  expect parse("1 99999999999999999999: y") fails :unknown
}

test "a line that's only nearly an answer is refused" {
  line = each("yes", "3", "3 yes", ": y", "x: y", "3 a: y", "3 only: y", "3 except: y")
  expect parse(line) fails :unknown
  expect parse("99999999999999999999: y") fails :unknown
  expect parse(['1', ':', 0xff]) fails :not_utf8
}

test "an answer can't hide a second one, or outgrow one write" {
  expect parse("1: y" + each("\r", "\n", "\u{4}", "\u{1b}[A") + "y") fails :bad_answer
  expect parse("1: " + "y".repeat(4095)) is :answer(_, _, _)
  expect parse("1: " + "y".repeat(4096)) fails :bad_answer
}

test "the other commands" {
  expect parse(each("", " ", "list")) == :list
  expect parse("stop acme") == :stop("acme") and parse("quit") == :quit
  expect parse(each("stop", "stop a b", "quit a")) fails :unknown
  expect parse("tail a") == :tail("a") and parse("queue a") == :queue("a")
  expect parse("show 3") == :show(3)
  expect parse(each("show", "show a", "show 3 4")) fails :unknown
  expect parse("scripts") == :scripts
  expect parse("help") == :help
}

test "a pattern is the rest of the line, with its colons and commas" {
  expect parse(` vary  1: {name},  ok `) is :vary(added) and added.text() == `1: {name},  ok`
  expect parse("unvary\t\{word}:") is :unvary(removed) and removed.text() == `{word}:`
  expect parse(each("vary", " vary  ")) == :patterns
  expect parse(each("vary ready", "vary ,", `unvary {time}`)) fails :bad_pattern
  expect parse(each("unvary", "unvary ", `vary{name}`, `vary: {name}`)) fails :unknown
  expect parse(`1: vary {name}`) == :answer([1], :everyone, `vary {name}`)
}
