// Rules 5 and 6: grouping by patterns, and changing the patterns while questions wait.
import ../fake_scripts { Machine, Step }
import ../prompts { Prompt }
import ../session { Program, asks, entries, history, listed, run_scripts, screen, usual_prompts }

with session

fn run_backups() {
  customers: List<(Text, Int, Int)> = [
    ("acme", 9, 0),
    ("birch", 12, 0),
    ("cobalt", 3, 0),
    ("dune", 5, 2),
  ]
  programs = customers.map(((name, seconds, warnings)) => {
    report = "{name}: backup done in {seconds}s\nHealth check: {warnings} warnings\n"
    (name, asks("{report}Restart? [y/n] "))
  })

  _ = run_scripts(programs, vary: [`{name}`, `done in {number}s`])
}

fn run_builds(sources: [Text]) {
  _ = run_scripts(
    [
      ("a", asks("build 17\nRestart? [y/n] ")),
      ("b", asks("build 4f\nRestart? [y/n] ")),
      ("c", asks("build 17\nReboot? [y/n] ")),
    ],
    vary: sources,
  )
}

table Sample | printed: Str {
  name_a     | "a"
  name_b     | "b"
  seven      | "7"
  twelve     | "12"
}

table Change | typed: Str {
  name       | `vary {name}`
  number     | `vary {number}`
  word       | `vary {word}`
  no_number  | `unvary {number}`
  no_word    | `unvary {word}`
}

test "questions that differ only in their slots are listed and answered together" {
  Stdin.after(10s, "1 except birch: y\n")
  run_backups()
  expect screen().starts_with("""

    [1] acme birch cobalt (3 scripts)
        | \{name}: backup done in \{3..12}s
        | Health check: 0 warnings
        > Restart? [y/n]

    [2] dune (1 script)
        | dune: backup done in 5s
        | Health check: 2 warnings
        > Restart? [y/n]

    """)

  expect Machine.answers() == "acme=y cobalt=y"
  asked = entries().first_where(entry => entry.event is :asked and entry.script == "acme")
  expect asked?.context == ["acme: backup done in 9s", "Health check: 0 warnings"]
}

test "show prints each script's own lines, even if it has moved on" {
  Stdin.after(10s, each("list\n", "1 except birch: y\n"))
  Stdin.after(20s, "show 0\nshow 9\nshow 1\n")
  run_backups()
  expect screen().contains("""
    There is no [0].
    There is no [9].
    acme
        | acme: backup done in 9s
        | Health check: 0 warnings
        > Restart? [y/n]
    birch
        | birch: backup done in 12s
        | Health check: 0 warnings
        > Restart? [y/n]
    cobalt
        | cobalt: backup done in 3s
        | Health check: 0 warnings
        > Restart? [y/n]

    """)
}

test "a name's slot holds only the script's own name, and the record has each one's wording" {
  Stdin.after(10s, "2: y\n")
  _ = run_scripts(
    [
      ("acme", asks("Enable cache on acme? [y/n] ")),
      ("birch", asks("Enable cache on db-birch? [y/n] ")),
      ("cobalt", asks("Enable cache on db-cobalt? [y/n] ")),
      ("dune", asks("Enable cache on db-birch? [y/n] ")),
      ("elm", asks(`Enable cache on db-{name}? [y/n] `)),
    ],
    vary: [`{name}`],
  )
  expect screen()
    .contains("[2] birch cobalt (2 scripts)\n    > Enable cache on db-\{name}? [y/n]\n")
  expect [1, 3, 4].map(number => listed(number).0) == [["acme"], ["dune"], ["elm"]]
  sent = entries().filter(entry => entry.event is :sending | :answered)
  expect sent.size == 4
  expect sent.all(entry => entry.wording == "Enable cache on db-{entry.script}? [y/n]")
}

test "destructive questions are listed alone despite a pattern, but can be shared context" {
  Stdin.after(10s, "1: y\n2: y\n")
  _ = run_scripts(
    [
      ("a", asks("Drop 3 tables? [y/n] ") + asks("Restart? [y/n] ")),
      ("b", asks("Drop 4 tables? [y/n] ") + asks("Restart? [y/n] ")),
    ],
    vary: [`{number}`],
  )
  expect screen().contains("[1] a (DESTRUCTIVE)\n    > Drop 3 tables? [y/n]\n")
  expect screen().contains("[2] b (DESTRUCTIVE)\n    > Drop 4 tables? [y/n]\n")
  expect screen()
    .contains("[3] a b (2 scripts)\n    | Drop \{3..4} tables? [y/n] y\n    > Restart?")
}

test "questions that are too long or queued by hand are listed alone despite a pattern" {
  Stdin.after(10s, "queue a\nqueue b\n")
  ending: Text = each("Sure?", "{"x".repeat(70_000)}\nRestart?")
  _ = run_scripts(
    [("a", asks("step 1\n{ending} [y/n] ")), ("b", asks("step 2\n{ending} [y/n] "))],
    vary: [`{number}`],
  )
  expect listed(1).0 == ["a"] and listed(2).0 == ["b"]
  expect screen().contains("| step 1\n") and screen().contains("| step 2\n")
}

test "a number isn't grouped with a word" {
  run_builds([`{number}`, `{word}`])
  expect [1, 2, 3].map(number => listed(number).0) == [["a"], ["b"], ["c"]]
}

test "words are grouped, but not different prompts" {
  run_builds([`{word}`, `{number}`])
  expect screen().contains("[1] a b (2 scripts)\n    | build \{word}\n    > Restart? [y/n]\n")
  expect screen().contains("[2] c (1 script)\n    | build 17\n    > Reboot? [y/n]\n")
}

test "a broad prompt that matches both doesn't group two different ones" {
  declared = usual_prompts + [Prompt { wording: "[y/n]" }]
  programs: List<Program> = [("a", asks("Restart? [y/n] ")), ("b", asks("Wipe? [y/n] "))]
  _ = run_scripts(programs, declared, vary: [`{word}`])
  expect listed(1).0 == ["a"] and listed(2).0 == ["b"]
}

test "what's waiting is regrouped, and earlier numbers can still be answered" {
  time = `[{number}:{number}:{number}]`
  for at, line in ["vary", "vary {time}", "1: y", "unvary {time}", "4: n"] {
    Stdin.after(5s * (at + 1), "{line}\n")
  }

  _ = run_scripts([
    ("a", asks("[03:00:58] ready\nRestart? [y/n] ")),
    ("b", asks("[03:00:59] ready\nRestart? [y/n] ")),
    ("c", asks("[03:01:02] ready\nRestart? [y/n] ")),
  ])
  expect screen().contains("""
    No patterns.

    [4] a b c (3 scripts)
        | [03:\{00..01}:\{02..59}] ready
        > Restart? [y/n]
    Answered "y": a
    a finished

    [2] b (1 script)
        | [03:00:59] ready
        > Restart? [y/n]

    [3] c (1 script)
        | [03:01:02] ready
        > Restart? [y/n]
    Answered "n": b c
    Not sent, no longer on that question: a

    """)

  expect Machine.answers().words().list().sorted() == ["a=y", "b=n", "c=n"]
  for (name, text) in [("a", "y"), ("b", "n"), ("c", "n")] {
    expect history(name) == "started, asked Restart? [y/n], sending {text}, answered {text}, ended"
  }
}

test "the same scripts get a new number only if they're shown with other lines" {
  Stdin.after(5s, "vary \{word}\n")
  Stdin.after(10s, "unvary \{number}\n")
  programs: List<Program> = [("a", asks("3\nRestart? [y/n] ")), ("b", asks("4\nRestart? [y/n] "))]
  _ = run_scripts(programs, vary: [`{number}`])
  expect screen().count("[1] a b (2 scripts)\n    | \{3..4}\n") == 2
  expect screen().count("[1]") == 2 and screen().contains("[2] a b (2 scripts)\n    | \{word}\n")
}

test "a pattern holds for later questions" {
  Stdin.after(5s, "vary \{name}\n")
  wait = [Step.sleep(10s)]
  _ = run_scripts([
    ("a", wait + asks("a: Restart? [y/n] ")),
    ("b", wait + asks("b: Restart? [y/n] ")),
  ])
  expect screen().starts_with("No questions are waiting.")
  expect listed(1) == (["a", "b"], `{name}: Restart? [y/n]`)
}

test "an answer that's typed ahead of a regrouping isn't sent" {
  Stdin.after(5s, "vary \{name}\n3: y\n")
  _ = run_scripts([("a", asks("a: Restart? [y/n] ")), ("b", asks("b: Restart? [y/n] "))])
  expect Machine.answers() == "" and listed(3).0 == ["a", "b"]
}

test "a bad or unknown pattern is refused, and changes nothing" {
  line = each("vary ready", `vary {time}`, `vary {name} {`, `unvary {word}`)
  Stdin.after(5s, "vary\n{line}\nvary\n")
  _ = run_scripts([("a", [:sleep(10s)])], vary: [`{name}`, `{number}s`])
  expect screen().lines()
      is [`{name}`, `{number}s`, refusal, `{name}`, `{number}s`, "a finished", _]
    and refusal.starts_with(if line.starts_with("vary") { "A pattern must" } else { "There is no" })
}

test "a pattern is added at the end, and only once" {
  Stdin.after(5s, "vary \{word}\nvary  \{name} \nvary\nunvary \{name}\nvary\n")
  _ = run_scripts([("a", [:sleep(10s)])], vary: [`{name}`, `{number}`, ` {name}`])
  expect screen().lines()[..5] == [`{name}`, `{number}`, `{word}`, `{number}`, `{word}`]
}

test "however the patterns change, a number keeps its lines, and those mark just what differs" (
  samples: [[Sample; 2]; 4],
  changes: [Change; 5],
) {
  names: List<Text> = ["a", "b", "c", "d"]
  words = Map.of_pairs(List.filled_by(4, at => (names[at], samples[at].map(s => Text(s.printed)))))
  for at, change in changes { Stdin.after(1s * (at + 1), "{change.typed}\n") }
  Stdin.after(7s, "quit\n")
  _ = run_scripts(names.map(name => (name, asks("{words[name].join(" ")}\nRestart? [y/n] "))))

  output = screen()
  lines = output.lines()
  var first_shown = Map<Text, Text>()
  for at, heading in lines {
    if not heading.starts_with("[") { continue }
    parts = heading.cut('(').0.words().list()
    whole = heading + lines[at + 1]
    expect first_shown.get_or_insert(parts[0], whole) == whole
    for index, shown in lines[at + 1].trim_prefix("    | ").words().list() {
      printed = Set.of(parts[1..].map(name => words[name][index])).keys()
      expect if printed.size == 1 {
        shown == printed[0]
      } else {
        shown is `{name}` | `{word}` | `{7..12}`
      }
    }
  }
}
