// One answer's time in one script's input, from when it's offered until it's read or taken back.
//
// The answer goes in as two parts at most. Its start is the first key if the script may want just
// one, and otherwise the whole line. The rest is whatever the script's first read didn't take.
import tasks
import ./commands { Answer }
import ./pipes { Pipes }
import ./processes { Family }
import ./readiness
import ./scripts { Scripts }

// How many times a script is looked at straight after it's given something, which takes about a
// millisecond. Its next turn comes only after every other script's, and after the record is saved.
const quick_looks = 4

// On a busy machine, a script can't read its first key until this program gives up the processor.
const time_for_key = 50us

// An offer goes through these in order, and can skip to `over` from any of them. `given` is how the
// script stood when it was last given something.
type Stage =
  // The script has yet to be seen ready.
  | not_given
  // With `must_wake`, the start is taken back as soon as the script isn't awake to read it.
  | start_given(given: Family, must_wake: Bool)
  // The rest stays out until the script is seen to want more.
  | start_read(given: Family, Allowance)
  | rest_given(given: Family, Allowance)
  // Nothing is left in the script's input, and it can print.
  | over

// How long a script that has read the start of its answer has for the rest. delivery.stet keeps the
// time.
type Allowance =
  // It has a second, as it had for the start.
  | brief
  // It has ten seconds, but only for as long as it's awake to read.
  | while_awake

// What came of one step. `finished` means that the script has read it all, or isn't going to.
type Outcome = gave_more | waiting | finished

pub type Offer {
  stage: Stage = :not_given,
  // What has been neither read nor left in the script's input.
  unsent: List<u8>,
  // How the script stood at its question, and when it was last judged.
  asked: Family,
  last_judged: Family,
}

// Returns none if the script has moved on. `look` says how its processes stand now.
pub fn make(answer: Answer, asked: Family, edit pipes: Pipes, look: fn() -> Family) -> Offer? {
  var offer = Offer { unsent: concat([answer, "\n"]), asked, last_judged: asked }
  match offer.give_start(edit pipes, look()) {
    :gave_more => offer.take_quick_steps(edit pipes, look)
    :waiting => {}
    :finished => return none
  }

  offer
}

// Takes the offer as far as it can go for now.
pub fn Offer.tend(edit self, edit pipes: Pipes, look: fn() -> Family) -> Scripts.tend_offer {
  outcome = @take_step(edit pipes, look)
  if outcome is :gave_more { @take_quick_steps(edit pipes, look) }
  match @stage {
    :over => :over
    _ if outcome is :gave_more => :given
    :start_read(_, :while_awake) | :rest_given(_, :while_awake) => :begun
    :not_given | :start_given(_, _) | :start_read(_, :brief) | :rest_given(_, :brief) => :open
  }
}

// Ends the offer at any stage, and returns how many bytes the script didn't read.
pub fn Offer.end(edit self, edit pipes: Pipes) -> Size {
  @take_back(edit pipes)
  @stage = :over
  @unsent.size
}

// The order matters: the answer has to be gone before the script can print its next prompt.
fn Offer.take_back(edit self, edit pipes: Pipes) {
  @unsent = pipes.take_unread_input() + @unsent
  pipes.release()
}

// Stays for a moment with a script that has just been given something.
fn Offer.take_quick_steps(edit self, edit pipes: Pipes, look: fn() -> Family) {
  for _ in 0..quick_looks {
    if not @unsent.is_empty() and pipes.has_unread_input() { _ = tasks.sleep(time_for_key) }

    if @take_step(edit pipes, look) is :finished { return }
  }
}

// Does what the stage calls for, and lets the script go as soon as the offer is finished.
fn Offer.take_step(edit self, edit pipes: Pipes, look: fn() -> Family) -> Outcome {
  outcome: Outcome = match @stage {
    :not_given => @give_start(edit pipes, look())
    :start_given(given, must_wake) => @check_start(given, must_wake, edit pipes, look)
    // Before the rest has gone in, there's unread input only if the script wrote it there itself.
    :start_read(given, allowance) | :rest_given(given, allowance) if pipes.has_unread_input() =>
      check_unread_rest(given, allowance, pipes, look())
    :start_read(given, _) => @give_rest_if_wanted(given, edit pipes, look())
    :rest_given(_, _) => :finished
    :over => return :finished
  }

  if outcome is :finished { _ = @end(edit pipes) }
  outcome
}

fn Offer.give_start(edit self, edit pipes: Pipes, now: Family) -> Outcome {
  // If it wants just one key, its next step could read the rest at a prompt that's behind a filter.
  size = if readiness.has_key_reader(now) {
    (@unsent.decode_char(0) else panic("an answer is a line of text")).1
  } else {
    @unsent.size
  }

  outcome = @give_if_ready(size, edit pipes, now)
  if outcome is :gave_more { @stage = :start_given(now, readiness.must_wake(@asked, now)) }
  outcome
}

// Sees whether the script has read the start, and goes on to the rest if it has.
fn Offer.check_start(
  edit self,
  given: Family,
  must_wake: Bool,
  edit pipes: Pipes,
  look: fn() -> Family,
) -> Outcome {
  was_given_whole = @unsent.is_empty()
  if pipes.has_unread_input() {
    if must_wake { return check_awake(given, pipes, look()) }
    if readiness.readers(given).is_empty() or not readiness.has_begun(given, look()) {
      return :waiting
    }

    // A poll doesn't show how much will be read, so what's left after a first read comes out again.
    @take_back(edit pipes)
  }

  if @unsent.is_empty() { return :finished }
  @stage = :start_read(given, if must_wake { :while_awake } else { :brief })
  outcome = @give_rest_if_wanted(given, edit pipes, look())

  // What has come out and gone straight back in is no more than the script already had.
  if outcome is :gave_more and was_given_whole { :waiting } else { outcome }
}

fn Offer.give_rest_if_wanted(edit self, given: Family, edit pipes: Pipes, now: Family) -> Outcome {
  match readiness.judge_rest(given, now) {
    :ready => {
      outcome = @give_if_ready(@unsent.size, edit pipes, now)
      if outcome is :gave_more {
        allowance: Allowance = if readiness.can_bypass_hold(now) { :while_awake } else { :brief }
        @stage = :rest_given(now, allowance)
      }

      outcome
    }
    :not_yet => {
      // Its input is empty, so it may print, and that will show that it wanted no more.
      pipes.release()
      if not readiness.has_woken(given, now) { @stage = :start_read(given, :brief) }
      wait_if_quiet(pipes)
    }
    :moved_on => :finished
  }
}

// Puts the next `size` bytes in the script's input, with its output held if it can be. Nothing else
// writes to either pipe.
fn Offer.give_if_ready(edit self, size: Size, edit pipes: Pipes, now: Family) -> Outcome {
  claim before Net.write_some(_, _) { readiness.judge(_, _, now) returned :ready }
  claim before Pipes.fill(_) {
    now.members.all(process => not process.has_non_blocking_output)
  }

  match readiness.judge(@asked, replace(edit @last_judged, now), now) {
    :moved_on => return :finished
    :not_yet => return wait_if_quiet(pipes)
    :ready => {}
  }

  needs_hold = readiness.may_hold(now) and not pipes.is_held()
  is_quiet = if needs_hold { pipes.hold_if_quiet() } else { not pipes.has_output() }
  if not is_quiet { return :finished }
  if not pipes.write_input(@unsent[..size]) {
    if needs_hold { pipes.release() }
    return :finished
  }

  @unsent.remove_range(0, size)
  :gave_more
}

// A script that prints has left its question.
fn wait_if_quiet(pipes: Pipes) -> Outcome {
  if pipes.has_output() { :finished } else { :waiting }
}

// This and `check_awake` test the input again, since the script may have read it during the look.
fn check_unread_rest(given: Family, allowance: Allowance, pipes: Pipes, now: Family) -> Outcome {
  if allowance is :while_awake { return check_awake(given, pipes, now) }

  // One that still seems to wait for the rest, though it's there, is polling something else.
  seems_to_wait = readiness.judge_rest(given, now) is :ready
  if seems_to_wait and pipes.has_unread_input() { :finished } else { :waiting }
}

fn check_awake(given: Family, pipes: Pipes, now: Family) -> Outcome {
  if readiness.has_woken(given, now) or not pipes.has_unread_input() { :waiting } else { :finished }
}
