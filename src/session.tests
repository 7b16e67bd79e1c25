// Whole sessions, with fake scripts and simulated time. The scripts in test/ use real ones.
import system { FakeStdout }
import ./fake_scripts { FakeMachine, FakeScripts, Machine, Step }
import ./prompts { Prompt }

with Machine = FakeMachine.new(), Scripts = FakeScripts {}, Stdout, Console = FakeStdout.new()

fn run_scripts(programs: [(Text, List<Step>)]) -> Outcome {
  for (name, steps) in programs { Machine.define(name, steps) }
  run(Plan {
    scripts: Map.of(programs, ((name, _)) => (name, Text())),
    prompts: [Prompt { wording: "Restart?" }, Prompt { wording: "Drop *?", destructive: true }],
  })
}

// Everything after the greeting.
fn screen() -> Text {
  Stdout.out.utf8_lossy().cut('\n').1 else panic("there's a greeting")
}

test "questions that come at about the same time are listed together" {
  _ = run_scripts([
    ("a", [:print("Installed\nRest"), :sleep(200ms), :print("art? "), :sleep(5s)]),
    ("b", [:print("Installed\nRestart?\n"), :sleep(6s)]),
    ("c", [:print("Drop logs? "), :sleep(7s)]),
  ])
  expect screen() == """

    [1] b a (2 scripts)
        | Installed
        > Restart?

    [2] c (DESTRUCTIVE)
        > Drop logs?
    a left its question unanswered
    a finished
    b left its question unanswered
    b finished
    c left its question unanswered
    c finished
    3 of 3 scripts finished.

    """
}

test "a line that only passes through a prompt's wording isn't a question" {
  _ = run_scripts([("a", [:print("Restart?"), :sleep(20ms), :print(" Not needed"), :sleep(5s)])])
  expect screen() == "a finished\n1 of 1 script finished.\n"
}

test "a script that gives up and ends its line isn't asking again" {
  _ = run_scripts([("a", [:print("Restart? "), :sleep(5s), :print("\n"), :sleep(5s)])])
  expect screen().count("> Restart?") == 1 and screen().count("left its question") == 1
}

test "a steady stream of questions doesn't put off the listing" {
  _ = run_scripts(List.filled_by(30, n => {
    steps: List<Step> = [:sleep(300ms * n), :print("Restart? "), :sleep(20s)]
    ("s{n}", steps)
  }))

  expect screen().contains("[3] s0 s1 ") and not screen().contains("[4]")
}
