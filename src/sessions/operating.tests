// Looking at scripts, queuing them by hand and stopping them, and losing the operator.
import ../fake_scripts { Machine, Step }
import ../session { both, drop, history, restart, run_scripts, screen }

with session

test "the operator can see what each script is doing" {
  Stdin.after(10500ms, "scripts\ntail busy\n")
  _ = run_scripts([("a", restart), ("busy", [:print("one\ntwo"), :sleep(1m)]), ("bad", [:exit(3)])])
  expect screen().contains("""
    a is asking: Restart? [y/n]
    busy is running, quiet for 10s: two
    bad failed with exit code 3
        | one
        | two
    """)
}

test "an undeclared prompt can be queued by hand, once, and is answered alone" {
  unforeseen: List<Step> = [:print("Disk is low\nGo on? "), :read(1h)]
  Stdin.after(10s, "queue a\nqueue a\nqueue b\nqueue done\n")
  Stdin.after(20s, "1: yes\n")
  _ = run_scripts([("a", unforeseen), ("b", unforeseen), ("done", [])])
  expect screen().contains("[1] a (not a declared prompt)\n    | Disk is low\n    > Go on?\n")
  expect screen().contains("[2] b ") and not screen().contains("[3]")
  expect Machine.answers() == "a=yes"
}

test "a script that's being answered can't be queued, and is stopped only afterward" {
  Stdin.after(10s, "1: yes\nqueue a\n" + each("quit\n", "stop a\nstop b\n"))
  _ = run_scripts([("a", restart + [:sleep(1m)]), ("b", [:print("Restart? [y/n] "), :sleep(1m)])])
  expect screen().contains("a is being answered\n") and not screen().contains("[2]")
  expect history("a") == "started, asked Restart? [y/n], sending yes, answered yes, ended"
  expect screen().ends_with("These didn't: a b\n")
}

test "a script that's stopped leaves its group" {
  Stdin.after(10s, "stop b\nstop nobody\n1: yes\n")
  expect run_scripts(both(restart)) == :some_failed
  expect Machine.answers() == "a=yes" and screen().contains("There is no script named nobody.")
  expect screen().ends_with("1 of 2 scripts finished. These didn't: b\n")
}

test "quit, SIGTERM or two Ctrl-Cs stop every script" {
  match each(0..3) {
    0 => Stdin.after(10s, "quit\n")
    1 => Signals.after(10s, :term)
    else => for time in [10s, 11s] { Signals.after(time, :int) }
  }

  _ = run_scripts([("asking", restart), ("busy", [:sleep(1m)]), ("done", [])])
  expect screen().ends_with("These didn't: asking busy\n")
}

test "one Ctrl-C only drops what was being typed" {
  Stdin.after(5s, "1: ye")
  for time in [10s, 20s] { Signals.after(time, :int) }
  Stdin.after(30s, "1: no\n")
  expect run_scripts([("a", restart)]) == :all_finished and Machine.answers() == "a=no"
}

test "without an operator, each script runs on until it asks something" {
  if each(true, false) { Signals.after(10s, :hup) } else { Stdin.stays_open = false }
  _ = run_scripts([("now", restart), ("later", [:sleep(1m)] + drop), ("never", [:sleep(2m)])])
  expect Machine.answers() == "" and screen().ends_with("These didn't: now later\n")
  expect history("later")
    == "started, asked Drop 3 tables? [y/n], withdrawn Drop 3 tables? [y/n], ended"
}
