// Whole sessions, with fake scripts and simulated time. The scripts in test/ use real ones.
import sim
import ./fake_scripts { Machine, Step }
import ./prompts { Prompt }

with session

test "a script that's being answered can't be queued, and is stopped only afterward" {
  Stdin.after(10s, "1: yes\nqueue a\n" + each("quit\n", "stop a\nstop b\n"))
  _ = run_scripts([("a", restart + [:sleep(1m)]), ("b", [:print("Restart? [y/n] "), :sleep(1m)])])
  expect screen().contains("a is being answered\n") and not screen().contains("[2]")
  expect history("a") == "started, asked Restart? [y/n], sending yes, answered yes, ended"
  expect screen().ends_with("These didn't: a b\n")
}

test "the record shows who was asked what, and what they got" {
  Stdin.after(2s, "1: yes\n")
  _ = run_scripts([("a", restart), ("b", [:print("Restart? [y/n] "), :sleep(1m)])])
  expect history("a") == "started, asked Restart? [y/n], sending yes, answered yes, ended"
  expect history("b")
    == "started, asked Restart? [y/n], sending yes, taken_back Restart? [y/n], "
      + "asked Restart? [y/n], withdrawn Restart? [y/n], ended"
}

// Runs the scripts while the record can't be written for a time.
fn run_with_locked_record(
  from: Duration,
  length: Duration,
  programs: [Program] = [("a", restart)],
) -> Outcome {
  tasks.cancel_when(
    () => run_scripts(programs),
    () => {
      _ = tasks.sleep(from)
      lock = io.lock("record") catch e { panic("{e}") }
      _ = tasks.sleep(length)
      _ = take lock
      _ = tasks.sleep(forever)
    },
  )
}

test "an answer that's typed while a slow record holds up its listing isn't sent" {
  Stdin.after(3s, "1: unseen\n")
  programs: List<Program> = [("a", drop), ("b", [:sleep(1s)])]
  (_, seen) =
    tasks.all(() => run_with_locked_record(80ms, 3500ms, programs), () => screen_after(3s))
  expect seen.contains("[1]") or Machine.answers() == ""
}

// A length of time, in steps of about a second.
type Delay = Int where 1 <= it <= 6

test "however slow the record is, only a number that's on the screen can be answered" (
  locked_for: Delay,
  asks_at: Moments,
  ends_at: Moments,
  typed_at: Delay,
) {
  Stdin.after(900ms * typed_at, "1: yes\n")
  asker: List<Step> = [:sleep(333ms * asks_at), :print("Drop 3 tables? [y/n] "), :read(10s)]
  programs: List<Program> = [("a", asker), ("b", [:sleep(333ms * ends_at)])]
  (_, seen) = tasks.all(
    () => run_with_locked_record(80ms, 1s * locked_for, programs),
    // The simulation may hand over the typing a little late.
    () => screen_after(900ms * typed_at + 50ms),
  )

  expect seen.contains("[1]") or not history("a").contains("sending")
}

fn screen_after(time: Duration) -> Text {
  _ = tasks.sleep(time)
  Stdout.out.utf8_lossy()
}

test "an answer that can't be recorded isn't sent, and can be given again later" {
  Stdin.after(10s, "1: lost\n")
  Stdin.after(1m, "2: kept\n")
  expect run_with_locked_record(5s, 30s) == :all_finished
  expect Machine.answers() == "a=kept"
  expect history("a")
    == "started, asked Restart? [y/n], sending lost, not_sent Restart? [y/n], "
      + "asked Restart? [y/n], sending kept, answered kept, ended"
}

test "a record that's still unsaved at the end is reported" {
  expect run_with_locked_record(5s, 2h) == :record_incomplete
  expect screen().contains("The record can't be saved")
}

test "a script that's stopped leaves its group" {
  Stdin.after(10s, "stop b\nstop nobody\n1: yes\n")
  expect run_scripts(both(restart)) == :some_failed
  expect Machine.answers() == "a=yes" and screen().contains("There is no script named nobody.")
  expect screen().ends_with("1 of 2 scripts finished. These didn't: b\n")
}

test "quit, SIGTERM or two Ctrl-Cs stop every script" {
  match each(0..3) {
    0 => Stdin.after(10s, "quit\n")
    1 => Signals.after(10s, :term)
    else => for time in [10s, 11s] { Signals.after(time, :int) }
  }

  _ = run_scripts([("asking", restart), ("busy", [:sleep(1m)]), ("done", [])])
  expect screen().ends_with("These didn't: asking busy\n")
}

test "one Ctrl-C only drops what was being typed" {
  Stdin.after(5s, "1: ye")
  for time in [10s, 20s] { Signals.after(time, :int) }
  Stdin.after(30s, "1: no\n")
  expect run_scripts([("a", restart)]) == :all_finished and Machine.answers() == "a=no"
}

test "without an operator, each script runs on until it asks something" {
  if each(true, false) { Signals.after(10s, :hup) } else { Stdin.stays_open = false }
  _ = run_scripts([("now", restart), ("later", [:sleep(1m)] + drop), ("never", [:sleep(2m)])])
  expect Machine.answers() == "" and screen().ends_with("These didn't: now later\n")
  expect history("later")
    == "started, asked Drop 3 tables? [y/n], withdrawn Drop 3 tables? [y/n], ended"
}

test "the operator can see what each script is doing" {
  Stdin.after(10500ms, "scripts\ntail busy\n")
  _ = run_scripts([("a", restart), ("busy", [:print("one\ntwo"), :sleep(1m)]), ("bad", [:exit(3)])])
  expect screen().contains("""
    a is asking: Restart? [y/n]
    busy is running, quiet for 10s: two
    bad failed with exit code 3
        | one
        | two
    """)
}

test "an undeclared prompt can be queued by hand, once, and is answered alone" {
  unforeseen: List<Step> = [:print("Disk is low\nGo on? "), :read(1h)]
  Stdin.after(10s, "queue a\nqueue a\nqueue b\nqueue done\n")
  Stdin.after(20s, "1: yes\n")
  _ = run_scripts([("a", unforeseen), ("b", unforeseen), ("done", [])])
  expect screen().contains("[1] a (not a declared prompt)\n    | Disk is low\n    > Go on?\n")
  expect screen().contains("[2] b ") and not screen().contains("[3]")
  expect Machine.answers() == "a=yes"
}

type Patience = waits | times_out | gives_up_silently

data Stage { is_destructive: Bool, patience: Patience, pause: Moments }

type Pick = everyone | only_a | except_a

data Typing { pause: Moments, number: ListingNumber, other_number: ListingNumber?, pick: Pick }

fn Typing.numbers(self) -> List<Int> {
  if @other_number is some(other) { [@number, other] } else { [@number] }
}

type Stages = [Stage; 3]
type Typings = [Typing; 12]

// No script asks the same thing twice, so a wording tells which of its questions is meant.
fn steps_for(stages: [Stage]) -> List<Step> {
  var steps = List<Step>()
  for index, stage in stages {
    subject: Text = if stage.is_destructive { "Drop {index} tables?" } else { "{index} Restart?" }
    steps.push(:print("\n{subject} [y/n]"))
    steps.push(match stage.patience {
      :waits => :read(15s)
      :times_out => :read(1s)
      :gives_up_silently => :sleep(1500ms)
    })

    steps.push(:sleep(333ms * stage.pause))
  }

  steps
}

test "whatever the timing, a script reads only what was meant for that question" (
  a: Stages,
  b: Stages,
  c: Stages,
  typings: Typings,
) {
  // Each answer is its own index, which tells which command a script got it from.
  var time = 500ms
  for index, typing in typings {
    time += 333ms * typing.pause
    pick = match typing.pick {
      :everyone => ""
      :only_a => " only a"
      :except_a => " except a"
    }

    numbers = typing.numbers().map(number => "{number}").join(" ")
    Stdin.after(time, "{numbers}{pick}: {index}\n")
  }

  _ = run_scripts([("a", steps_for(a)), ("b", steps_for(b)), ("c", steps_for(c))])

  // This allows for all twelve answers to be written to the fake disk in one round.
  expect Machine.longest_hold_up() <= 100ms

  readings = Machine.readings()
  for reading in readings {
    typing = typings[reading.line.to_int() else panic("nobody typed {reading.line}")]
    shown = typing.numbers().map(number => listed(number))
    expect shown.any(
      ((names, wording)) => names.has(reading.script) and wording == reading.prompt.trim()
    )
    expect typing.pick != (if reading.script == "a" { Pick.except_a } else { Pick.only_a })
    if reading.prompt.contains("Drop") {
      expect readings.count(other => other.line == reading.line) == 1
    }
  }

  recorded = entries().filter(entry => entry.event is :answered)
  expect recorded
      .map(entry => "{entry.script} {entry.wording else ""} {entry.answer else ""}")
      .sorted()
    == readings.map(reading => "{reading.script} {reading.prompt.trim()} {reading.line}").sorted()
}

type ListingNumber = Int where 1 <= it <= 6
type Order = answer(ListingNumber) | queue | stop | list

data TimedOrder { pause: Int where 0 <= it <= 3, order: Order }

type Orders = [TimedOrder; 16]

test "whatever is typed while answers wait, each question is closed once" (
  a: Stages,
  b: Stages,
  orders: Orders,
) {
  var time = 500ms
  for timed in orders {
    time += 333ms * timed.pause
    Stdin.after(time, match timed.order {
      :answer(number) => "{number}: yes\n"
      :queue => "queue a\n"
      :stop => "stop a\n"
      :list => "list\n"
    })
  }

  _ = run_scripts([("a", steps_for(a)), ("b", steps_for(b))])

  // One script's questions never overlap, so each one's events come together.
  for name in ["a", "b"] {
    own = entries().filter(entry => entry.script == name and entry.question is not none)
    for question in own.chunks_by(entry => entry.question) {
      events = question.map(entry => entry.event)
      expect events is [:asked, :withdrawn]
        | [:asked, :sending, :answered | :taken_back | :not_sent]
    }

    expect own.count(entry => entry.event is :answered)
      == Machine.readings().count(reading => reading.script == name)
  }
}

fn run_backups() {
  customers: List<(Text, Int, Int)> = [
    ("acme", 9, 0),
    ("birch", 12, 0),
    ("cobalt", 3, 0),
    ("dune", 5, 2),
  ]
  programs = customers.map(((name, seconds, warnings)) => {
    report = "{name}: backup done in {seconds}s\nHealth check: {warnings} warnings\n"
    (name, asks("{report}Restart? [y/n] "))
  })

  _ = run_scripts(programs, vary: [`{name}`, `done in {number}s`])
}

test "questions that differ only in their slots are listed and answered together" {
  Stdin.after(10s, "1 except birch: y\n")
  run_backups()
  expect screen().starts_with("""

    [1] acme birch cobalt (3 scripts)
        | \{name}: backup done in \{3..12}s
        | Health check: 0 warnings
        > Restart? [y/n]

    [2] dune (1 script)
        | dune: backup done in 5s
        | Health check: 2 warnings
        > Restart? [y/n]

    """)

  expect Machine.answers() == "acme=y cobalt=y"
  asked = entries().first_where(entry => entry.event is :asked and entry.script == "acme")
  expect asked?.context == ["acme: backup done in 9s", "Health check: 0 warnings"]
}

test "show prints each script's own lines, even if it has moved on" {
  Stdin.after(10s, each("list\n", "1 except birch: y\n"))
  Stdin.after(20s, "show 0\nshow 9\nshow 1\n")
  run_backups()
  expect screen().contains("""
    There is no [0].
    There is no [9].
    acme
        | acme: backup done in 9s
        | Health check: 0 warnings
        > Restart? [y/n]
    birch
        | birch: backup done in 12s
        | Health check: 0 warnings
        > Restart? [y/n]
    cobalt
        | cobalt: backup done in 3s
        | Health check: 0 warnings
        > Restart? [y/n]

    """)
}

test "a name's slot holds only the script's own name, and the record has each one's wording" {
  Stdin.after(10s, "2: y\n")
  _ = run_scripts(
    [
      ("acme", asks("Enable cache on acme? [y/n] ")),
      ("birch", asks("Enable cache on db-birch? [y/n] ")),
      ("cobalt", asks("Enable cache on db-cobalt? [y/n] ")),
      ("dune", asks("Enable cache on db-birch? [y/n] ")),
      ("elm", asks(`Enable cache on db-{name}? [y/n] `)),
    ],
    vary: [`{name}`],
  )
  expect screen()
    .contains("[2] birch cobalt (2 scripts)\n    > Enable cache on db-\{name}? [y/n]\n")
  expect [1, 3, 4].map(number => listed(number).0) == [["acme"], ["dune"], ["elm"]]
  sent = entries().filter(entry => entry.event is :sending | :answered)
  expect sent.size == 4
  expect sent.all(entry => entry.wording == "Enable cache on db-{entry.script}? [y/n]")
}

test "destructive questions are listed alone despite a pattern, but can be shared context" {
  Stdin.after(10s, "1: y\n2: y\n")
  _ = run_scripts(
    [
      ("a", asks("Drop 3 tables? [y/n] ") + asks("Restart? [y/n] ")),
      ("b", asks("Drop 4 tables? [y/n] ") + asks("Restart? [y/n] ")),
    ],
    vary: [`{number}`],
  )
  expect screen().contains("[1] a (DESTRUCTIVE)\n    > Drop 3 tables? [y/n]\n")
  expect screen().contains("[2] b (DESTRUCTIVE)\n    > Drop 4 tables? [y/n]\n")
  expect screen()
    .contains("[3] a b (2 scripts)\n    | Drop \{3..4} tables? [y/n] y\n    > Restart?")
}

test "questions that are too long or queued by hand are listed alone despite a pattern" {
  Stdin.after(10s, "queue a\nqueue b\n")
  ending: Text = each("Sure?", "{"x".repeat(70_000)}\nRestart?")
  _ = run_scripts(
    [("a", asks("step 1\n{ending} [y/n] ")), ("b", asks("step 2\n{ending} [y/n] "))],
    vary: [`{number}`],
  )
  expect listed(1).0 == ["a"] and listed(2).0 == ["b"]
  expect screen().contains("| step 1\n") and screen().contains("| step 2\n")
}

fn run_builds(sources: [Text]) {
  _ = run_scripts(
    [
      ("a", asks("build 17\nRestart? [y/n] ")),
      ("b", asks("build 4f\nRestart? [y/n] ")),
      ("c", asks("build 17\nReboot? [y/n] ")),
    ],
    vary: sources,
  )
}

test "a number isn't grouped with a word" {
  run_builds([`{number}`, `{word}`])
  expect [1, 2, 3].map(number => listed(number).0) == [["a"], ["b"], ["c"]]
}

test "words are grouped, but not different prompts" {
  run_builds([`{word}`, `{number}`])
  expect screen().contains("[1] a b (2 scripts)\n    | build \{word}\n    > Restart? [y/n]\n")
  expect screen().contains("[2] c (1 script)\n    | build 17\n    > Reboot? [y/n]\n")
}

test "a broad prompt that matches both doesn't group two different ones" {
  declared = usual_prompts + [Prompt { wording: "[y/n]" }]
  programs: List<Program> = [("a", asks("Restart? [y/n] ")), ("b", asks("Wipe? [y/n] "))]
  _ = run_scripts(programs, declared, vary: [`{word}`])
  expect listed(1).0 == ["a"] and listed(2).0 == ["b"]
}

test "what's waiting is regrouped, and earlier numbers can still be answered" {
  time = `[{number}:{number}:{number}]`
  for at, line in ["vary", "vary {time}", "1: y", "unvary {time}", "4: n"] {
    Stdin.after(5s * (at + 1), "{line}\n")
  }

  _ = run_scripts([
    ("a", asks("[03:00:58] ready\nRestart? [y/n] ")),
    ("b", asks("[03:00:59] ready\nRestart? [y/n] ")),
    ("c", asks("[03:01:02] ready\nRestart? [y/n] ")),
  ])
  expect screen().contains("""
    No patterns.

    [4] a b c (3 scripts)
        | [03:\{00..01}:\{02..59}] ready
        > Restart? [y/n]
    Answered "y": a
    a finished

    [2] b (1 script)
        | [03:00:59] ready
        > Restart? [y/n]

    [3] c (1 script)
        | [03:01:02] ready
        > Restart? [y/n]
    Answered "n": b c
    Not sent, no longer on that question: a

    """)

  expect Machine.answers().words().list().sorted() == ["a=y", "b=n", "c=n"]
  for (name, text) in [("a", "y"), ("b", "n"), ("c", "n")] {
    expect history(name) == "started, asked Restart? [y/n], sending {text}, answered {text}, ended"
  }
}

test "the same scripts get a new number only if they're shown with other lines" {
  Stdin.after(5s, "vary \{word}\n")
  Stdin.after(10s, "unvary \{number}\n")
  programs: List<Program> = [("a", asks("3\nRestart? [y/n] ")), ("b", asks("4\nRestart? [y/n] "))]
  _ = run_scripts(programs, vary: [`{number}`])
  expect screen().count("[1] a b (2 scripts)\n    | \{3..4}\n") == 2
  expect screen().count("[1]") == 2 and screen().contains("[2] a b (2 scripts)\n    | \{word}\n")
}

test "a pattern holds for later questions" {
  Stdin.after(5s, "vary \{name}\n")
  wait = [Step.sleep(10s)]
  _ = run_scripts([
    ("a", wait + asks("a: Restart? [y/n] ")),
    ("b", wait + asks("b: Restart? [y/n] ")),
  ])
  expect screen().starts_with("No questions are waiting.")
  expect listed(1) == (["a", "b"], `{name}: Restart? [y/n]`)
}

test "an answer that's typed ahead of a regrouping isn't sent" {
  Stdin.after(5s, "vary \{name}\n3: y\n")
  _ = run_scripts([("a", asks("a: Restart? [y/n] ")), ("b", asks("b: Restart? [y/n] "))])
  expect Machine.answers() == "" and listed(3).0 == ["a", "b"]
}

test "a bad or unknown pattern is refused, and changes nothing" {
  line = each("vary ready", `vary {time}`, `vary {name} {`, `unvary {word}`)
  Stdin.after(5s, "vary\n{line}\nvary\n")
  _ = run_scripts([("a", [:sleep(10s)])], vary: [`{name}`, `{number}s`])
  expect screen().lines()
      is [`{name}`, `{number}s`, refusal, `{name}`, `{number}s`, "a finished", _]
    and refusal.starts_with(if line.starts_with("vary") { "A pattern must" } else { "There is no" })
}

test "a pattern is added at the end, and only once" {
  Stdin.after(5s, "vary \{word}\nvary  \{name} \nvary\nunvary \{name}\nvary\n")
  _ = run_scripts([("a", [:sleep(10s)])], vary: [`{name}`, `{number}`, ` {name}`])
  expect screen().lines()[..5] == [`{name}`, `{number}`, `{word}`, `{number}`, `{word}`]
}

table Sample | printed: Str {
  name_a     | "a"
  name_b     | "b"
  seven      | "7"
  twelve     | "12"
}

table Change | typed: Str {
  name       | `vary {name}`
  number     | `vary {number}`
  word       | `vary {word}`
  no_number  | `unvary {number}`
  no_word    | `unvary {word}`
}

test "however the patterns change, a number keeps its lines, and those mark just what differs" (
  samples: [[Sample; 2]; 4],
  changes: [Change; 5],
) {
  names: List<Text> = ["a", "b", "c", "d"]
  words = Map.of_pairs(List.filled_by(4, at => (names[at], samples[at].map(s => Text(s.printed)))))
  for at, change in changes { Stdin.after(1s * (at + 1), "{change.typed}\n") }
  Stdin.after(7s, "quit\n")
  _ = run_scripts(names.map(name => (name, asks("{words[name].join(" ")}\nRestart? [y/n] "))))

  output = screen()
  lines = output.lines()
  var first_shown = Map<Text, Text>()
  for at, heading in lines {
    if not heading.starts_with("[") { continue }
    parts = heading.cut('(').0.words().list()
    whole = heading + lines[at + 1]
    expect first_shown.get_or_insert(parts[0], whole) == whole
    for index, shown in lines[at + 1].trim_prefix("    | ").words().list() {
      printed = Set.of(parts[1..].map(name => words[name][index])).keys()
      expect if printed.size == 1 {
        shown == printed[0]
      } else {
        shown is `{name}` | `{word}` | `{7..12}`
      }
    }
  }
}
