// Decides from a script's processes whether an answer may be put in its input now.
//
// Holding a script's output pipe doesn't stop it from printing into a filter, such as `| tee log`,
// and makes it fail if its output is non-blocking. So such a script has to be seen waiting for
// input, with nothing printed since its question. Any script's next step may be such a one, so this
// also decides how long an answer may stay.
import ./processes { Family, Process, Route }

pub type Verdict = ready | not_yet | moved_on

// Returns the processes that seem to wait for the script's input. A wrapper that polls is often
// among them.
pub fn readers(family: Family) -> List<Process> {
  family.members.filter(process => process.is_waiting_for_input())
}

// Returns whether a process that was waiting at the look `given` has left that wait, and is
// running.
pub fn has_woken(given: Family, now: Family) -> Bool {
  readers(given).any(was => now.members.any(process => {
    process.pid == was.pid
      and process.is_running
      and process.input_calls.size < was.input_calls.size
  }))
}

// Returns whether an answer that goes in now has to be taken back unless it wakes the script. One
// that's in another wait than at its question may have given up, and be polling the network.
pub fn must_wake(asked: Family, now: Family) -> Bool {
  if readers(now).is_empty() { return false }
  if can_bypass_hold(now) { return true }
  is_in_same_wait = calls_of_readers(now) == calls_of_readers(asked)
  if is_in_same_wait { return false }

  // The wait may be a job's, beside a script that only checks its input between sleeps.
  may_have_unseen_reader = readers(asked).is_empty() and has_other_work(now)
  not may_have_unseen_reader
}

// Returns whether there's more to the script than its readers and the idle shells above them.
fn has_other_work(family: Family) -> Bool {
  accounted_for = readers(family).flat_map(reader => [reader.pid] + reader.ancestors)
  family.has_hidden or family.members.any(process => {
    not accounted_for.has(process.pid) or process.is_running and not process.is_waiting_for_input()
  })
}

fn calls_of_readers(family: Family) -> List<(Int, List<Text>)> {
  readers(family).map(reader => (reader.pid, reader.input_calls))
}

// Returns whether the script's output pipe can be filled without making its writes fail.
pub fn may_hold(family: Family) -> Bool {
  not family.members.any(process => process.has_non_blocking_output)
}

// Returns whether the script could print a prompt while an answer is in its input.
pub fn can_bypass_hold(family: Family) -> Bool {
  not may_hold(family) or family.members.any(process => {
    not process.side_outputs.is_empty()
      or process.outputs.any(
        route => route is :pipe(_) or route is :elsewhere and process.input == :ours
      )
  })
}

// These spec functions, and the claims below, share no helper with the code that they check.
spec fn is_waiting(family: Family) -> Bool {
  any process in family.members { process.asleep_on.has(:ours) }
}

spec fn has_no_filter(process: Process) -> Bool {
  process.side_outputs.is_empty() and process.outputs.all(route => route is not :pipe(_))
}

// Its counts are what they were at the earlier look. One that has started since began at zero.
spec fn has_same_writes(earlier: Family, process: Process) -> Bool {
  process.bytes_written == 0 or any was in earlier.members {
    was.pid == process.pid and was.bytes_written == process.bytes_written
  }
}

spec fn has_same_reads(earlier: Family, process: Process) -> Bool {
  process.bytes_read == 0 or any was in earlier.members {
    was.pid == process.pid and was.bytes_read == process.bytes_read
  }
}

// `asked` is from when the question was spotted, and `previous` is the last look before `now`.
pub fn judge(asked: Family, previous: Family, now: Family) -> Verdict {
  // An answer is left for a script that isn't waiting only if it never was seen to, and its
  // output can be held or its processes can't be seen.
  claim if result is :ready and not is_waiting(now) {
    not is_waiting(asked)
      and (now.has_hidden or every process in now.members {
        not process.has_non_blocking_output and has_no_filter(process)
      })
  }

  // No process that could read the answer has fed its filter since the question.
  claim if result is :ready {
    every process in now.members {
      every filter in now.members {
        if process.asleep_on.has(:ours)
            and filter.input is some(route)
            and route is :pipe(_)
            and (process.outputs.has(route) or process.side_outputs.has(route)) {
          has_same_writes(asked, process) or has_same_reads(asked, filter)
        }
      }
    }
  }

  // A script that waits and has no filter is never refused.
  claim if is_waiting(now) and now.members.all(process => has_no_filter(process)) {
    result is :ready
  }

  claim if now == asked { result is not :moved_on }

  waiting = readers(now)
  if waiting.is_empty() {
    // A script that only checks its input now and then is never seen waiting, nor is a hidden one.
    is_hidden = asked.has_hidden and now.has_hidden
    is_unseen_reader = readers(asked).is_empty() and (is_hidden or not can_bypass_hold(now))
    return if is_unseen_reader { :ready } else { :not_yet }
  }

  // The prompt may come from a shell above the process that reads its answer.
  speakers = now.members.filter(process => {
    process.is_waiting_for_input() or waiting.any(reader => reader.ancestors.has(process.pid))
  })

  if speakers.any(speaker => has_fed_filter(asked, now, speaker)) { return :moved_on }
  if speakers.all(speaker => is_drained(asked, previous, now, speaker)) { :ready } else { :not_yet }
}

// Returns whether a process that's waiting may want just one key.
pub fn has_key_reader(family: Family) -> Bool {
  family.members.any(process => process.is_waiting_for_input() and process.may_want_one_key)
}

// Returns whether a process that was waiting at the look `given` has since read something or ended.
pub fn has_begun(given: Family, now: Family) -> Bool {
  readers(given).any(was => {
    not now.members.any(process => process.pid == was.pid and not has_read(given, process))
  })
}

// Decides whether a script wants more of the answer whose start it got at the look `given`. It has
// to pass `judge` as well.
pub fn judge_rest(given: Family, now: Family) -> Verdict {
  // The rest never goes in just because another process has printed something and is waiting.
  claim if result is :ready {
    any reader in now.members {
      reader.asleep_on.has(:ours)
        and (reader.bytes_written == 0 or any was in given.members {
          was.pid == reader.pid and was.asleep_on.has(:ours) and was.outputs == reader.outputs
        })
    }
  }

  // Those that read keys can be told from a wrapper that only polls.
  takers = readers(given).filter(was => was.may_want_one_key or not has_key_reader(given))

  // One that's exiting has no input.
  have_takers_ended = not now.members.any(process => {
    takers.any(was => was.pid == process.pid and was.input == process.input)
  })

  if have_takers_ended {
    // A loop may run `dd` for each key, and be between two of them.
    has_next_taker =
      readers(now).any(reader => reader.may_want_one_key and reader.bytes_written == 0)
    return if has_next_taker { :ready } else { :not_yet }
  }

  if readers(now).any(reader => takers.any(was => is_waiting_again(was, reader))) { return :ready }

  // It may still be dealing with the start.
  if has_woken(given, now) { return :not_yet }

  // It has gone to sleep on something else. That's safe to wait out only if its next prompt would
  // be seen at once.
  if can_bypass_hold(given) { :moved_on } else { :not_yet }
}

fn is_waiting_again(was: Process, reader: Process) -> Bool {
  reader.pid == was.pid
    and (reader.may_want_one_key or not was.may_want_one_key)
    and reader.outputs == was.outputs
    and reader.has_non_blocking_output == was.has_non_blocking_output
}

// Writes alone may be to a log or a socket, and reads alone may be a filter starting up.
fn has_fed_filter(asked: Family, now: Family, speaker: Process) -> Bool {
  has_written(asked, speaker) and (speaker.outputs + speaker.side_outputs).any(route => {
    route is :pipe(_)
      and now.members.any(process => is_filter(process, route) and has_read(asked, process))
  })
}

// Returns whether nothing that the speaker has written can still be in a pipe to a filter.
fn is_drained(asked: Family, previous: Family, now: Family, speaker: Process) -> Bool {
  // A helper on another descriptor may never read, which matters only if it's given something.
  has_written_since_asking = has_written(asked, speaker)
  routes = if has_written_since_asking {
    speaker.outputs + speaker.side_outputs
  } else {
    speaker.outputs
  }

  routes.all(route => {
    if route is not :pipe(_) { return true }

    // A filter that's seen asleep may not have read what was written since the previous look.
    if has_written(previous, speaker) { return false }
    has_idle_filter = now.members.any(process => process.asleep_on.has(route))
    may_have_hidden_filter = now.has_hidden

    // A pipe that has no filter may be about to get one, which would show what has been written.
    is_unused =
      not has_written_since_asking and not now.members.any(process => is_filter(process, route))
    has_idle_filter or may_have_hidden_filter or is_unused
  })
}

fn is_filter(process: Process, pipe: Route) -> Bool {
  process.input == pipe or process.asleep_on.has(pipe)
}

fn has_written(since: Family, process: Process) -> Bool {
  process.bytes_written != 0 and not since.members.any(was => {
    was.pid == process.pid and was.bytes_written == process.bytes_written
  })
}

fn has_read(since: Family, process: Process) -> Bool {
  process.bytes_read != 0
    and not since.members.any(
      was => was.pid == process.pid and was.bytes_read == process.bytes_read
    )
}
