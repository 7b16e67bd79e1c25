// Rule 3: destructive prompts, and the questions that follow a warning, are answered one at a time.
import ../fake_scripts { Machine, Step }
import ../session { are_listed_alone, both, drop, entries, libs, restart, run_scripts, screen }

with session

const removal = "The following packages will be REMOVED:"
const go_on: List<Step> = [:print("Continue? [Y/n] "), :read(1h)]

// The ways in which a script may print the wording "Drop * tables? [y/n]".
type Warning = plain | colored | overwritten | before_long | within_long | around_long

fn Warning.printed(self) -> Text {
  long = "x".repeat(70_000)
  match self {
    :plain => "Drop 3 tables? [y/n]\n"
    :colored => "Drop\u{1b}[31m 3 tables? [y/n]\u{1b}[0m\r\n"
    :overwritten => "Drop 3 tables? [y/n]\rWorking on the upgrade...\n"
    :before_long => "Drop 3 tables? [y/n] {long}\n"
    :within_long => "{long} Drop 3 tables? [y/n] {long}\n"
    :around_long => "Drop {long} tables? [y/n]\n"
  }
}

type Fate = answered | ignored | taken_back

// A question, and what's printed before it.
data Chapter { warning: Warning?, distance: Int where 0 <= it <= 60, fate: Fate }

type Chapters = [Chapter; 4]

test "each destructive question takes its own answer" {
  Stdin.after(10s, "2: yes\n")
  _ = run_scripts(both(drop))
  expect Machine.answers() == "b=yes"
}

test "a destructive prompt that takes two lines isn't grouped" {
  two_lines: List<Step> = [:print("Drop 3 tables? [y/n]\nRestart? [y/n] "), :read(1h)]
  Stdin.after(10s, "1: yes\n")
  _ = run_scripts(both(two_lines))
  expect Machine.readings().size == 1
}

test "scripts are grouped again once their destructive prompts have been answered" {
  steps: List<Step> =
    [:print(each("Drop 3 tables? [y/n] ", "Drop 3 tables? [y/n]\n")), :read(1h)] + restart
  Stdin.after(10s, "1: yes\n2: yes\n")
  _ = run_scripts(both(steps))
  expect screen().contains("[3] a b (2 scripts)\n")
}

test "a destructive question, or one after a warning, is refused a shared answer" {
  risky = each(drop, [Step.print("Drop 3 tables? [y/n]\n{libs(30)}")] + restart)
  Stdin.after(10s, each("1 2: y\n", "3 2: y\n", "1 2 3 except c: y\n"))
  Stdin.after(20s, "1 2 only b: n\n")
  _ = run_scripts([("a", restart), ("b", risky), ("c", risky)])
  expect screen()
    .contains("Nothing was sent: b's question is destructive, and has to be answered alone.\n")
  expect Machine.answers() == "b=n" and entries().count(entry => entry.event is :sending) == 1
}

test "a prompt that's queued by hand is still marked if it has a destructive wording" {
  Stdin.after(10s, "queue a\n")
  _ = run_scripts([("a", [:print("Drop 3 tables? [y/n] (n) "), :read(1m)])])
  expect screen().contains("[1] a (DESTRUCTIVE)\n")
}

test "a distant warning is shown, and its question is answered for one script" {
  count = each(18, 19, 30)
  Stdin.after(10s, "1: y\n")
  _ = run_scripts(both([Step.print("{removal}\n{libs(count)}3 MB will be freed.\n")] + go_on))
  expect Machine.answers() == "a=y"
  expect are_listed_alone([
    "! {removal}",
    "| lib{count}",
    "| 3 MB will be freed.",
    "> Continue? [Y/n]",
  ])
}

test "a warning that's in the context isn't shown twice" {
  _ = run_scripts(both([Step.print("{removal}\nlib1\n")] + go_on))
  expect are_listed_alone(["| {removal}", "| lib1", "> Continue? [Y/n]"])
}

test "the latest of several warnings is shown" {
  given_up: List<Step> = [:print("{removal}\nContinue? [Y/n] "), :read(1s)]
  _ = run_scripts(both(given_up + [:print("\nCache will be REMOVED too\n{libs(30)}")] + go_on))
  for heading in ["[3] a", "[4] b"] {
    expect screen()
      .contains("{heading} (DESTRUCTIVE)\n    ! Cache will be REMOVED too\n    | lib29")
  }
}

test "show includes a listing's warning" {
  Stdin.after(10s, "show 2\n")
  _ = run_scripts(both([Step.print("{removal}\n{libs(30)}")] + go_on))
  expect screen().contains("\nb\n    ! {removal}\n    | lib29\n    | lib30\n    > Continue?")
}

test "a question that's queued by hand shows a warning that's above its lines" {
  Stdin.after(10s, "queue a\n")
  _ = run_scripts(both([:print("{removal}\n{libs(each(4, 30))}Sure? "), :read(1m)]))
  expect screen().contains("[1] a (DESTRUCTIVE)\n    ! {removal}\n    | lib")
}

test "scripts are grouped again once a distant warning has been answered" {
  Stdin.after(10s, "1: y\n2: y\n")
  warned = [Step.print("{removal}\n{libs(30)}3 MB will be freed.\n")] + go_on
  _ = run_scripts(both(warned + [:print("Removed\nNext step\n")] + go_on))
  expect screen().contains("[3] a b (2 scripts)\n    | Removed\n    | Next step\n    > Continue?")
}

test "an answer that was taken back doesn't end a warning" {
  Stdin.after(2s, "1: y\n")
  deaf_at_first: List<Step> = [:print("{removal}\n{libs(30)}Continue? [Y/n] "), :sleep(5s)]
  _ = run_scripts(both(deaf_at_first + [:print("\n{libs(30)}")] + go_on))
  expect screen().contains("Not read, so taken back: a\n")
  expect screen().count(" a (DESTRUCTIVE)\n    ! {removal}\n") == 3
}

test "a question is destructive just if a warning has come since the last answer" (
  chapters: Chapters,
) {
  var steps = List<Step>(), expected = List<Bool>(), is_warned = false
  for index, chapter in chapters {
    if chapter.warning is some(warning) {
      steps.push(:print("\n" + warning.printed()))
      is_warned = true
    }

    steps.push(:print("\n{libs(chapter.distance)}Restart? [y/n] "))
    expected.push(is_warned)

    // Each takes three seconds. Every number is tried, and only the latest is still open.
    answers = List.filled_by(8, n => "{n + 1}: Drop 3 tables? [y/n]\n").join("")
    match chapter.fate {
      :answered => {
        Stdin.after(3s * index + 3s, answers)
        steps.push(:read(1h))
        is_warned = false
      }
      :ignored => steps.push(:sleep(3s))
      :taken_back => {
        Stdin.after(3s * index + 1500ms, answers)
        steps.push(:sleep(3s))
        expected.push(is_warned)
      }
    }
  }

  _ = run_scripts([("a", steps)])
  asked = entries().filter(entry => entry.event is :asked)
  expect asked.map(entry => entry.kind == :destructive) == expected
}
