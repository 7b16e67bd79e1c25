// Rules 1, 2 and 7: who gets the answer to one listing, and what becomes of one that isn't read.
import sim
import ../fake_scripts { Machine, Step }
import ../session { asks, entries, restart, run_scripts, screen }

with session

const deaf: List<Step> = [:print("Drop 3 tables? [y/n] "), :sleep(1m)]

test "the operator picks out an exception, while another script carries on" {
  Stdin.after(10s, "1 except b: yes\n")
  Stdin.after(20s, "1: no\n")
  outcome = run_scripts([("a", restart), ("b", restart), ("c", restart), ("busy", [:sleep(5s)])])
  expect outcome == :all_finished and Machine.answers() == "a=yes c=yes b=no"
  expect screen().contains("busy finished\nAnswered \"yes\": a c\nStill waiting: b\n")
}

test "an exception after the colon is a part of the answer" {
  Stdin.after(10s, "1: y except birch\n")
  _ = run_scripts([("acme", asks("Restart? [y/n] ")), ("birch", asks("Restart? [y/n] "))])
  expect screen().contains("\nAnswered \"y except birch\": acme birch\n")
  expect Machine.answers() == "acme=y except birch birch=y except birch"
}

test "an answer that leaves out every script sends nothing" {
  for at, line in ["1 except acme birch: y", "1: y", "1 except acme birch: y"] {
    Stdin.after(5s * (at + 1), "{line}\n")
  }

  steps = asks("Restart? [y/n] ") + [Step.sleep(1m)]
  _ = run_scripts([("acme", steps), ("birch", steps)])
  expect screen().contains("""
        > Restart? [y/n]
    Still waiting: acme birch
    Answered "y": acme birch
    Nothing was sent: that leaves out every script.

    """)

  expect Machine.answers() == "acme=y birch=y"
}

test "an answer goes to those that were shown and are still asking" {
  Stdin.after(10s, "1: yes\n1: again\n")
  _ = run_scripts([
    ("stays", restart + restart),
    ("leaves", [:print("Restart? [y/n] "), :read(3s), :print("\n")] + restart),
    ("late", [:sleep(5s)] + restart),
  ])
  expect Machine.answers() == "stays=yes"
  expect screen().contains("Not sent, no longer on that question: leaves\n")
}

test "an answer that's typed before its listing is shown, or never ended, isn't sent" {
  Stdin.after(200ms, "list\n1: early\n")
  Stdin.after(10s, "1: ye")
  _ = run_scripts([("a", restart)])
  expect Machine.answers() == "" and screen().contains("there is no [1]")
}

test "a script that isn't reading yet is listed again" {
  Stdin.after(2s, "1: early\n")
  Stdin.after(10s, "2: yes\n")
  _ = run_scripts([("a", [:print("Restart? [y/n] "), :sleep(5s), :read(1h)])])
  expect Machine.answers() == "a=yes" and screen().contains("Not read, so taken back: a\n")
}

test "answers that nobody reads hold up neither the output nor a later answer" {
  sim.set_max_delay(0ms)  // Writing the record then takes no time.
  began = Clock.monotonic()
  Stdin.after(10s, List.filled_by(11, n => "{n + 1}: yes\n").join(""))
  _ = run_scripts(List.filled_by(11, n => ("s{n}", if n < 10 { deaf } else { restart })))
  [reading] = Machine.readings() else panic("one script reads")
  expect reading.script == "s10" and reading.time - began <= 10s + 20ms
  expect Machine.longest_hold_up() <= 20ms

  // The ten are taken back together, and every answer is reported in its turn.
  taken_back = entries().filter(entry => entry.event is :taken_back)
  expect taken_back.size == 10 and taken_back[9].time == taken_back[0].time
  expect screen().contains("taken back: s8\nNot read, so taken back: s9\nAnswered \"yes\": s10\n")
}

test "a script that has read its answer doesn't wait for the rest of its group" {
  Stdin.after(10s, "1: yes\n")
  _ = run_scripts([("deaf", [:print("Restart? [y/n] "), :sleep(1m)]), ("a", restart)])
  expect screen().contains("a finished\nNot read, so taken back: deaf\nAnswered \"yes\": a\n")
}
