// When a script counts as asking, when it's listed, and which of its lines are compared (rule 5).
import ../fake_scripts { Machine, Step }
import ../prompts { Prompt }
import ../session { Moments, asks, contexts_asked, libs, listed, restart, run_scripts, screen }

with session

table Unseen  | text: Str {
  bell        | "\u{7}"
  space       | " "
  nul         | "\u{0}"
  reset       | "\u{1b}[0m"
  show_cursor | "\u{1b}[?25h"
  title       | "\u{1b}]0;waiting\u{7}"
}

type Afterthoughts = [(Moments, Unseen); 3]

const default_under_cursor: List<Step> = [:print("Go? [y/n] n\u{8}"), :read(1m)]

test "questions that come at about the same time are listed together" {
  _ = run_scripts([
    ("a", [:print("Installed\nRest"), :sleep(200ms), :print("art? [y/n] "), :sleep(5s)]),
    ("b", [:print("Installed\nRestart? [y/n]\n"), :sleep(6s)]),
    ("c", [:print("Drop 3 tables? [y/n] "), :sleep(7s)]),
  ])
  expect screen() == """

    [1] b a (2 scripts)
        | Installed
        > Restart? [y/n]

    [2] c (DESTRUCTIVE)
        > Drop 3 tables? [y/n]
    a left its question unanswered
    a finished
    b left its question unanswered
    b finished
    c left its question unanswered
    c finished
    3 of 3 scripts finished.

    """
}

test "a steady stream of questions doesn't put off the listing" {
  _ = run_scripts(List.filled_by(30, n => {
    steps: List<Step> = [:sleep(300ms * n), :print("Restart? [y/n] "), :sleep(20s)]
    ("s{n}", steps)
  }))

  expect screen().contains("[3] s0 s1 ") and not screen().contains("[4]")
}

test "a line that only passes through a prompt's wording isn't a question" {
  _ = run_scripts([
    ("a", [:print("Restart? [y/n]"), :sleep(20ms), :print(" Not needed"), :sleep(5s)]),
  ])
  expect screen() == "a finished\n1 of 1 script finished.\n"
}

test "a script that gives up and ends its line isn't asking again" {
  _ = run_scripts([("a", [:print("Restart? [y/n] "), :sleep(5s), :print("\n"), :sleep(5s)])])
  expect screen().count("> Restart? [y/n]") == 1 and screen().count("left its question") == 1
}

test "a prompt that's followed by a bell is still asked" {
  Stdin.after(10s, "1: yes\n")
  _ = run_scripts([("a", [:print("Restart? [y/n] "), :sleep(200ms), :print("\u{7}"), :read(1h)])])
  expect Machine.answers() == "a=yes"
}

test "a script whose screen still shows its prompt is in the list, and can be answered" (
  ends_line: Bool,
  afterthoughts: Afterthoughts,
) {
  var steps: List<Step> = [:print(if ends_line { "Restart? [y/n]\n" } else { "Restart? [y/n]" })]
  for (pause, unseen) in afterthoughts { steps += [:sleep(333ms * pause), :print(unseen.text)] }

  // It's listed at most four times, and only its last number counts.
  Stdin.after(20s, "1: yes\n2: yes\n3: yes\n4: yes\n")
  _ = run_scripts([("a", steps + [:read(1h)])])
  expect Machine.answers() == "a=yes"
}

test "a prompt that's followed by its default and a backspace isn't spotted" {
  Stdin.after(10s, "list\n")
  _ = run_scripts([("acme", default_under_cursor)], [Prompt { wording: "Go? [y/n]" }])
  expect screen().starts_with("No questions are waiting.") and not screen().contains("[1]")
}

test "a wording that ends in a star spots a prompt that's followed by its default" {
  _ = run_scripts([("acme", default_under_cursor)], [Prompt { wording: "Go? [y/n]*" }])
  expect screen().starts_with("\n[1] acme (1 script)\n    > Go? [y/n] n\\x08\n")
}

test "scripts that got different answers are asked their next question apart" {
  Stdin.after(10s, "1 only a: no\n1: yes\n")
  _ = run_scripts([("a", restart + restart), ("b", restart + restart), ("c", restart + restart)])
  expect screen().contains("[2] a (1 script)\n    | Restart? [y/n] no\n")
  expect screen().contains("[3] b c (2 scripts)\n    | Restart? [y/n] yes\n")
}

test "a prompt that ends its line has all of a long context" {
  context_lines = each(20, 40)
  rest = "{libs(context_lines - 1)}Restart? [y/n]\n"
  declared = [Prompt { wording: "Restart? [y/n]", context_lines }]
  _ = run_scripts(
    [("a", asks("Backup: ok\n{rest}")), ("b", asks("Backup: FAILED\n{rest}"))],
    declared,
  )
  expect screen().contains("[1] a (1 script)\n    | Backup: ok\n    | lib1\n")
  expect screen().contains("[2] b (1 script)\n    | Backup: FAILED\n    | lib1\n")
  expect contexts_asked().map(context => context.size) == [context_lines, context_lines]
}

test "scripts are listed apart just if they differ in the lines that the plan asks for" {
  context_lines = each(0, 1, 2, 19, 20, 21, 60)
  distance = max(context_lines + each(-2, -1, 0), 0)
  rest = "{libs(distance)}Restart?" + each("", " \r", "\n", "\r\n\n  ", "\n...\r\u{1b}[K")
  _ = run_scripts(
    [("a", asks("one\n{rest}")), ("b", asks("two\n{rest}"))],
    [Prompt { wording: "Restart?", context_lines }],
  )
  expect listed(1).0.size == if distance < context_lines { 1 } else { 2 }
  for at, first in ["one", "two"] {
    printed = "{first}\n{libs(distance)}"
    expect contexts_asked()[at].join("\n") == printed.lines().last_items(context_lines).join("\n")
  }
}

test "questions that are too long to compare are listed alone, but can share an answer" {
  Stdin.after(10s, "1 2: y\n")
  steps = asks("{"x".repeat(70_000)}\nRestart? [y/n] ")
  _ = run_scripts([("acme", steps), ("birch", steps)])
  for heading in ["[1] acme", "[2] birch"] {
    expect screen().contains("{heading} (too long to compare)\n    | [...]x")
  }

  expect Machine.answers() == "acme=y birch=y"
}

test "a prompt may ask for the most context that a plan can give" {
  declared = [Prompt { wording: "Restart? [y/n]", context_lines: 1 << 56 }]
  _ = run_scripts([("a", asks("{libs(30)}Restart? [y/n] "))], declared)
  expect contexts_asked().map(context => context.size) == [30]
}
