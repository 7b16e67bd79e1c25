// Rule 1: one answer for several listings. warnings.tests has the destructive cases.
import ../commands
import ../fake_scripts { Machine, Step }
import ../record
import ../session { asks, entries, restart, run_scripts, screen }

with session

// Each line is typed five seconds after the last. Returns what they print, whose end is marked by
// the reply to a final `vary`.
fn run_health_checks(lines: [Text], second_name: Text = "birch") -> Text {
  for at, line in lines + ["vary"] { Stdin.after(5s * (at + 1), "{line}\n") }
  customers: List<(Text, Text)> = [
    ("acme", "ok\nRestart?"),
    (second_name, "ok\nRestart?"),
    ("cobalt", "ok, 1 note\nRestart?"),
    ("dune", "ok\nReboot?"),
  ]
  _ = run_scripts(customers.map(((name, text)) => {
    (name, asks("Health check: {text} [y/n] ") + [Step.sleep(1m)])
  }))

  output = screen()
  rest = output.strip_prefix("""

    [1] acme {second_name} (2 scripts)
        | Health check: ok
        > Restart? [y/n]

    [2] cobalt (1 script)
        | Health check: ok, 1 note
        > Restart? [y/n]

    [3] dune (1 script)
        | Health check: ok
        > Reboot? [y/n]

    """)
    else panic("the listings are {output}")
  rest.cut_text("No patterns.\n").0
}

test "two listings get one answer, and a third is left alone" {
  expect run_health_checks(["1 2: y", "list"]) == """
    Answered "y": acme birch cobalt

    [3] dune (1 script)
        | Health check: ok
        > Reboot? [y/n]

    """

  expect Machine.answers() == "acme=y birch=y cobalt=y"
}

test "listings with different wordings get one answer, and the record has each one's own" {
  expect run_health_checks(["3, 1: not now"]) == "Answered \"not now\": acme birch dune\n"
  for event in [record.Event.sending, record.Event.answered] {
    own = entries().filter(entry => entry.event == event)
    expect own.all(entry => entry.answer == "not now")
    expect own.map(entry => "{entry.script} {entry.wording else ""}")
      == ["acme Restart? [y/n]", "birch Restart? [y/n]", "dune Reboot? [y/n]"]
  }
}

test "an exception applies to all of the numbers" {
  expect run_health_checks(["1 2 except birch: y"])
    == "Answered \"y\": acme cobalt\nStill waiting: birch\n"
  expect Machine.answers() == "acme=y cobalt=y"
}

test "scripts are reported in the order in which they asked, however they were typed" {
  expect run_health_checks(["3 2 1 only dune birch:"])
    == "Answered \"\": birch dune\nStill waiting: acme cobalt\n"
  expect Machine.answers() == "birch= dune="
}

test "one wrong number or name among several answers nobody" {
  mistyped: List<Text> = ["1 9 8: y", "2 1 except dune: y", "1-3: y", "1 x 2: y", "show 1 2"]
  unknown = commands.Mistake.unknown.message
  expect run_health_checks(mistyped + ["scripts"]) == """
    Nothing was sent: there is no [9].
    Nothing was sent: dune isn't in [2] or [1].
    {unknown}
    {unknown}
    {unknown}
    acme is asking: Restart? [y/n]
    birch is asking: Restart? [y/n]
    cobalt is asking: Restart? [y/n]
    dune is asking: Reboot? [y/n]

    """

  expect Machine.answers() == "" and not entries().any(entry => entry.event is :sending)
}

test "a listing whose script was stopped doesn't hold back the others" {
  expect run_health_checks(["stop cobalt", "1 2: y"])
    .ends_with("\nAnswered \"y\": acme birch\nNot sent, no longer on that question: cobalt\n")
  expect Machine.answers() == "acme=y birch=y"
}

test "a number that follows only or except is a script's name" {
  expect run_health_checks(["1 except 2: y", "1 2 only 2: n"], "2")
    == "Answered \"y\": acme\nStill waiting: 2\nAnswered \"n\": 2\nStill waiting: cobalt\n"
  expect Machine.answers() == "acme=y 2=n"
}

test "a script is named once in a line, however many of its questions are under the numbers" {
  Stdin.after(2s, "1: one\n")
  Stdin.after(4s, "2: two\n")
  Stdin.after(6s, "1 2 3: three\n")
  _ = run_scripts([("a", restart + restart + restart)])
  expect Machine.answers() == "a=one a=two a=three"
  expect screen().contains("Answered \"three\": a\nNot sent, no longer on that question: a\n")
}
