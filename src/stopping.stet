// Stops a script one process at a time, so that a `tee` can be left to carry its cleanup's output.
//
// They're all frozen first. Otherwise a step could see its input end, or a shell go on to its next
// command, before its own signal came, and a process that was just starting could be missed.
import tasks
import unix { ProcessControl, SignalKind }
import ./processes { Observer, Status }

// How long to wait for a script's processes to freeze. On an idle machine they do at once.
const freeze_time = 2s

pub type Stopping {
  // The runtime's process, which is the parent of the outer keeper and of the script's orphans.
  tracker: Int,
  keeper: Int,
  shell: Int?,
}

// Sends the script SIGTERM, and leaves its keepers frozen until they're killed. Does nothing, and
// returns none, if its processes can't be seen.
pub fn begin(observer: Observer, keeper: Int) -> Stopping? {
  tracker = (try processes.status(keeper)).parent
  if not processes.children(tracker).has(keeper) { return none }

  frozen = freeze_below(observer, tracker)
  inner = frozen.first_where(process => process.parent == keeper)?.pid

  // Until it has become the script's shell, the inner keeper's child would ignore SIGTERM.
  own = frozen.filter(process => {
    process.pid != keeper
      and process.pid != inner
      and not (process.parent == inner and process.is_fork)
  })

  terminate(own)
  Stopping { tracker, keeper, shell: own.first_where(process => process.parent == inner)?.pid }
}

// Returns whether only the keepers are left. The shell comes first, since its children pass to the
// tracker as it ends.
pub fn Stopping.is_over(self) -> Bool {
  if @shell is some(pid) and processes.status(pid)?.state != :ended { return false }
  processes.children(@tracker) == [@keeper]
}

// Returns the tracker's descendants, each after its parent. A parent is frozen before its children
// are, since a shell or `su` would act on seeing one stop.
fn freeze_below(observer: Observer, tracker: Int) -> List<Status> {
  deadline = Clock.monotonic() + freeze_time
  var found = Map<Int, Status>(), parents = List<Int>()
  loop {
    // A process that ends meanwhile leaves its children to the tracker.
    if found.is_empty() or Clock.monotonic() < deadline { parents.push(tracker) }
    var level = List<Status>()
    for parent in parents {
      unseen = processes.children(parent).filter(pid => not found.has(pid))

      // A pid that has been reused since it was listed has another parent.
      level += unseen
        .filter_map(pid => processes.status(pid))
        .filter(process => process.parent == parent or process.parent == tracker)
    }

    if level.is_empty() { return found.values() }
    for process in level { found[process.pid] = process }
    for process in level.filter(process => send(process, :stop)) {
      found[process.pid] = once_frozen(observer, process, deadline)
    }

    parents = level.map(process => process.pid)
  }
}

// Waits until the process can start no other, and returns it with the name that it then has. One
// that's stuck on a disk isn't waited for, since it will freeze before it does anything more.
fn once_frozen(observer: Observer, process: Status, deadline: MonotonicTime) -> Status {
  while processes.status(process.pid) is some(now) and now.start_time == process.start_time {
    is_busy = now.state is :running or now.state is :asleep and observer.may_be_forking(now.pid)
    if not is_busy or deadline <= Clock.monotonic() { return now }
    _ = tasks.sleep(50us)
  }

  process
}

fn terminate(frozen: [Status]) {
  claim every process in frozen {
    process.name == "tee"
      or any send(target, signal) returned _ { target == process and signal is :term }
  }

  // None is left frozen, and none runs on until all have been told.
  claim every process in frozen {
    any send(target, signal) returned _ { target == process and signal is :cont }
  }

  claim before send(_, signal) {
    if signal is :term { send(signal: :cont) never called }
  }

  for process in frozen {
    if process.name != "tee" { _ = send(process, :term) }
  }

  for process in reverse frozen { _ = send(process, :cont) }
}

// Returns false if the process has ended, or belongs to another user.
fn send(process: Status, signal: SignalKind) -> Bool {
  proved require signal is not :term or process.name != "tee"
  claim ProcessControl.signal_exact.calls.size == 1
  claim before ProcessControl.signal_exact(pid, start_time, what) {
    pid == process.pid and start_time == process.start_time and what == signal
  }

  ProcessControl.signal_exact(process.pid, process.start_time, signal) is :done
}
