// `script | tee`, while the script is at its prompt.
const script = Process {
  pid: 1,
  input: :ours,
  outputs: [:pipe(7), :ours],
  asleep_on: [:ours],
  bytes_written: 9,
}

const tee = Process {
  pid: 2,
  input: :pipe(7),
  outputs: [:ours, :ours],
  asleep_on: [:pipe(7)],
  bytes_read: 9,
}

fn family(members: [Process]) -> Family { Family { members } }

const asking = family([script, tee])

test "a script that's still waiting behind an idle filter is ready" {
  expect judge(asking, asking, asking) == :ready
}

test "a script behind a filter has to be seen waiting" {
  asleep = family([Process { ..script, asleep_on: [] }, tee])
  expect judge(each(asking, asleep), asleep, asleep) == :not_yet
}

test "a script whose filter has kept its next prompt has moved on" {
  child = Process { pid: 3, ancestors: [1], input: :ours, asleep_on: [:ours] }
  printed = Process { ..script, bytes_written: 15 }
  readers = each(family([printed]), family([Process { ..printed, asleep_on: [] }, child]))
  now = family(readers.members + [Process { ..tee, bytes_read: 15 }])
  expect judge(asking, each(asking, now), now) == :moved_on
}

test "a wrapper that polls doesn't stand in for the script below it" {
  wrapper = Process { pid: 9, input: :ours, outputs: [:ours, :ours], asleep_on: [:ours] }
  child = Process { ..script, ancestors: [9] }
  asked = family([wrapper, child, tee])
  printed =
    family([wrapper, Process { ..child, bytes_written: 15 }, Process { ..tee, bytes_read: 15 }])
  expect judge(asked, printed, printed) == :moved_on

  // Nor are its own writes taken for the script's, even if it's the unseen reader of the output.
  logged = family([Process { ..wrapper, bytes_written: 5 }, child])
  expect judge(asked, asked, logged) == :ready
}

test "what's written may be a prompt, until the filter is seen idle after it" {
  wrote = Process { ..script, bytes_written: 15 }
  idle = family([wrote, tee])
  busy = family([wrote, Process { ..tee, asleep_on: [] }])
  expect judge(asking, asking, idle) == :not_yet
  expect judge(asking, idle, busy) == :not_yet
  expect judge(asking, idle, idle) == :ready
}

test "a helper on another descriptor counts as a filter, though it needn't be reading" {
  owner = Process { ..script, outputs: [:ours, :ours], side_outputs: [:pipe(7)] }
  deaf = Process { ..tee, asleep_on: [] }
  asked = family([owner, deaf])
  expect can_bypass_hold(asked) and judge(asked, asked, asked) == :ready

  wrote = family([Process { ..owner, bytes_written: 15 }, deaf])
  expect judge(asked, wrote, wrote) == :not_yet
}

test "a pipeline beside the script isn't its filter" {
  direct = Process { ..script, outputs: [:ours, :ours] }
  dump = Process { pid: 3, input: :elsewhere, outputs: [:pipe(7)], bytes_written: 500 }
  asked = family([direct, dump, tee])
  now = family([direct, dump, Process { ..tee, asleep_on: [], bytes_read: 500 }])
  expect judge(asked, asked, now) == :ready
}

test "without a filter, only a script that was seen waiting has to be seen so again" {
  waiting = family([Process { ..script, outputs: [:ours, :ours] }])
  asleep = family([Process { ..script, outputs: [:ours, :ours], asleep_on: [] }])
  expect judge(waiting, waiting, asleep) == :not_yet
  expect judge(asleep, asleep, asleep) == :ready
}

test "a hidden script can be answered, but a hidden step doesn't excuse one that was seen" {
  hidden = Family { members: [Process { ..script, asleep_on: [] }, tee], has_hidden: true }
  expect judge(hidden, hidden, hidden) == :ready
  expect judge(each(asking, family(hidden.members)), hidden, hidden) == :not_yet
}

test "a script whose output is non-blocking isn't held, and has to be seen waiting" {
  waiting = Process { ..script, outputs: [:ours, :ours], has_non_blocking_output: true }
  asleep = family([Process { ..waiting, asleep_on: [] }])
  expect may_hold(asking) and not may_hold(family([waiting]))
  expect judge(asleep, asleep, asleep) == :not_yet
  expect judge(asleep, asleep, family([waiting])) == :ready
}

test "a script that's waiting behind a hidden filter can be answered" {
  shell = Process { ..tee, asleep_on: [], bytes_read: 0 }
  hidden = Family {
    members: each(family([script]), family([script, shell])).members,
    has_hidden: true,
  }

  expect judge(hidden, hidden, hidden) == :ready
}

test "a script that prints into a file has to be seen waiting, since that may be followed" {
  asleep = family([Process { ..script, outputs: [:elsewhere, :ours], asleep_on: [] }])
  expect judge(asleep, asleep, asleep) == :not_yet
}

test "a prompt that's printed before its filter has started isn't given the answer" {
  shell = Process { ..script, outputs: [:ours, :ours] }
  next_step = Process { ..script, pid: 3, ancestors: [1] }
  now = family([Process { ..shell, asleep_on: [] }, next_step])
  expect judge(family([shell]), now, now) == :not_yet

  // One that has written nothing is answered, even if its filter is never seen.
  expect judge(now, now, now) == :ready
}

const polling = Process { ..script, outputs: [:ours, :ours], input_calls: ["7 0x10 0x1 0x3e8"] }

test "an answer has to wake a script that isn't in the waits that it was in at its question" {
  asked = family([polling])
  expect not must_wake(asked, asked) and must_wake(asking, asking)

  other =
    each(Process { ..polling, pid: 3 }, Process { ..polling, input_calls: ["7 0x10 0x1 0x7d0"] })
  expect must_wake(each(asked, family([]), family([polling, other])), family([other]))
}

test "a job that polls doesn't keep the answer from a script that's never seen waiting" {
  checker = Process { ..polling, pid: 3, asleep_on: [], input_calls: [] }
  expect not must_wake(family([checker]), family([checker, polling]))
  expect must_wake(family([Process { ..polling, pid: 3 }]), family([checker, polling]))
}

test "a process hasn't been woken just because another of its threads is busy" {
  busy = Process { ..polling, is_running: true }
  expect not has_woken(family([polling]), family([each(polling, busy)]))
  expect has_woken(family([busy]), family([Process { ..busy, asleep_on: [], input_calls: [] }]))
}

const key_reader = Process { ..polling, may_want_one_key: true }

test "the rest of an answer is for the process that read its first key" {
  wrapper = Process { ..polling, pid: 9 }
  given = family([wrapper, key_reader])
  expect judge_rest(given, given) == :ready

  next_step = Process { ..key_reader, pid: 3, ancestors: [1] }
  now = each(
    family([wrapper, Process { ..key_reader, asleep_on: [], input_calls: [] }, next_step]),
    family([wrapper, Process { ..key_reader, outputs: [:pipe(7), :ours] }]),
    family([wrapper, Process { ..key_reader, has_non_blocking_output: true }]),
    family([wrapper, next_step]),
  )
  expect judge_rest(given, now) == :not_yet
}

test "a loop may start a process for each key" {
  next_key = Process { ..key_reader, pid: 3, bytes_written: 0 }
  expect judge_rest(family([key_reader]), family([next_key])) == :ready
}

test "behind a filter, a script that stops reading after one key has moved on" {
  asleep = family([Process { ..script, asleep_on: [] }, tee])
  expect judge_rest(asking, asleep) == :moved_on
}
