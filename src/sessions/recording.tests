// Rule 6: what's in the record, and what happens while it can't be written.
import io
import tasks
import ../fake_scripts { Machine, Step }
import ../session { Moments, Outcome, Program, drop, history, restart, run_scripts, screen }

with session

// Runs the scripts while the record can't be written for a time.
fn run_with_locked_record(
  from: Duration,
  length: Duration,
  programs: [Program] = [("a", restart)],
) -> Outcome {
  tasks.cancel_when(
    () => run_scripts(programs),
    () => {
      _ = tasks.sleep(from)
      lock = io.lock("record") catch e { panic("{e}") }
      _ = tasks.sleep(length)
      _ = take lock
      _ = tasks.sleep(forever)
    },
  )
}

fn screen_after(time: Duration) -> Text {
  _ = tasks.sleep(time)
  Stdout.out.utf8_lossy()
}

// A length of time, in steps of about a second.
type Delay = Int where 1 <= it <= 6

test "the record shows who was asked what, and what they got" {
  Stdin.after(2s, "1: yes\n")
  _ = run_scripts([("a", restart), ("b", [:print("Restart? [y/n] "), :sleep(1m)])])
  expect history("a") == "started, asked Restart? [y/n], sending yes, answered yes, ended"
  expect history("b")
    == "started, asked Restart? [y/n], sending yes, taken_back Restart? [y/n], "
      + "asked Restart? [y/n], withdrawn Restart? [y/n], ended"
}

test "an answer that can't be recorded isn't sent, and can be given again later" {
  Stdin.after(10s, "1: lost\n")
  Stdin.after(1m, "2: kept\n")
  expect run_with_locked_record(5s, 30s) == :all_finished
  expect Machine.answers() == "a=kept"
  expect history("a")
    == "started, asked Restart? [y/n], sending lost, not_sent Restart? [y/n], "
      + "asked Restart? [y/n], sending kept, answered kept, ended"
}

test "a record that's still unsaved at the end is reported" {
  expect run_with_locked_record(5s, 2h) == :record_incomplete
  expect screen().contains("The record can't be saved")
}

test "an answer that's typed while a slow record holds up its listing isn't sent" {
  Stdin.after(3s, "1: unseen\n")
  programs: List<Program> = [("a", drop), ("b", [:sleep(1s)])]
  (_, seen) =
    tasks.all(() => run_with_locked_record(80ms, 3500ms, programs), () => screen_after(3s))
  expect seen.contains("[1]") or Machine.answers() == ""
}

test "however slow the record is, only a number that's on the screen can be answered" (
  locked_for: Delay,
  asks_at: Moments,
  ends_at: Moments,
  typed_at: Delay,
) {
  Stdin.after(900ms * typed_at, "1: yes\n")
  asker: List<Step> = [:sleep(333ms * asks_at), :print("Drop 3 tables? [y/n] "), :read(10s)]
  programs: List<Program> = [("a", asker), ("b", [:sleep(333ms * ends_at)])]
  (_, seen) = tasks.all(
    () => run_with_locked_record(80ms, 1s * locked_for, programs),
    // The simulation may hand over the typing a little late.
    () => screen_after(900ms * typed_at + 50ms),
  )

  expect seen.contains("[1]") or not history("a").contains("sending")
}
