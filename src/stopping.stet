// Stops a script one process at a time, so that a `tee` can be left to carry its cleanup's output.
//
// They're all frozen first. Otherwise a step could see its input end, or a shell go on to its next
// command, before its own signal came, and a process that was just starting could be missed.
import children { Children }
import tasks
import unix { ProcessControl, SignalKind }
import ./processes { Observer, Status }

// How long to wait for a script's processes to freeze. On an idle machine they do at once.
const freeze_time = 2s

// How long to spend on stopping at a time, before the other scripts are read and answered again.
pub const turn_time = 10ms

// How often to look at whether a script has frozen or cleaned up.
const check_interval = 20ms

// How far the stopping of a script has got. `due_at` is when there's next something to do.
pub type Stop =
  | not_asked
  | asked(due_at: MonotonicTime)
  | freezing(Freezing, due_at: MonotonicTime)
  | cleaning_up(Cleanup, grace_ends_at: MonotonicTime, due_at: MonotonicTime)
  | over
  // It was asked to stop, but had ended by then, or its processes couldn't be seen.
  | left_to_runtime

pub fn Stop.due_at(self) -> MonotonicTime? {
  match self {
    :asked(time) | :freezing(_, time) | :cleaning_up(_, _, time) => time
    :not_asked | :over | :left_to_runtime => none
  }
}

pub fn Stop.is_awaiting_sigterm(self) -> Bool { self is :asked(_) | :freezing(_, _) }

// Once it has, the script counts as stopped, whatever its exit status.
pub fn Stop.has_begun(self) -> Bool { self is :freezing(_, _) | :cleaning_up(_, _, _) | :over }

// Does what's due toward stopping the script of that name. One turn may pass several stages.
pub fn Stop.take_turn(
  edit self,
  name: Str,
  edit keepers: Children<Text>,
  observer: Observer,
  grace: Duration,
) {
  if self is :asked(_) { self = begin(name, edit keepers) }
  if edit self is :freezing(freezing, due_at) {
    match freezing.take_turn(observer) {
      :unfinished => due_at = Clock.monotonic()
      :stuck => due_at = Clock.monotonic() + check_interval
      :frozen => self = :cleaning_up(freezing.finish(), Clock.monotonic() + grace, due_at)
    }
  }

  if edit self is :cleaning_up(cleanup, grace_ends_at, due_at) {
    if keepers.child(name) is some(keeper) {
      if Clock.monotonic() < grace_ends_at and not cleanup.is_over() {
        due_at = Clock.monotonic() + check_interval
        return
      }

      _ = Exec.signal(keeper, :kill, true)  // The runtime then kills all that's left.
    }

    self = :over
  }
}

fn begin(name: Str, edit keepers: Children<Text>) -> Stop {
  keeper = keepers.child(name) else return :left_to_runtime
  if Exec.has_ended(keeper) { return :left_to_runtime }
  freezing = Freezing.begin(Exec.pid(keeper)) else {
    keepers.stop(name)  // The runtime can stop what we can't see, though it spares no `tee`.
    return :left_to_runtime
  }

  :freezing(freezing, Clock.monotonic())
}

// A parent is frozen before its children are looked for, since a shell or `su` would act on seeing
// one stop.
type Step = find_children(Status) | freeze(pid: Int, parent: Status) | wait_for(Status)

// A script that's being frozen. That's done in turns, so that other scripts are served in between.
pub type Freezing {
  // The runtime's process, which is the parent of the outer keeper and of the script's orphans.
  tracker: Status,
  keeper: Int,
  // The tracker's descendants, each after its parent.
  found: Map<Int, Status> = Map(),
  steps: Deque<Step> = Deque(),
  // A process that ends before it's frozen leaves its children to the tracker.
  may_have_orphans: Bool = true,
  deadline: MonotonicTime,
  last_turn_ended_at: MonotonicTime,
}

// Returns none if the script's processes can't be seen.
fn Freezing.begin(keeper: Int) -> Freezing? {
  tracker = try processes.status((try processes.status(keeper)).parent)
  if not processes.children(tracker.pid).has(keeper) { return none }
  now = Clock.monotonic()
  Freezing { tracker, keeper, deadline: now + freeze_time, last_turn_ended_at: now }
}

// `stuck` means that it's still waiting for the same process as at the end of its last turn.
type Progress = frozen | unfinished | stuck

fn Freezing.take_turn(edit self, observer: Observer) -> Progress {
  began_at = Clock.monotonic()
  absence = began_at - replace(edit @last_turn_ended_at, began_at)
  if not @try_step(observer) { return :stuck }

  // It was ready and we were busy, so that time doesn't count against it.
  @deadline += absence
  loop {
    if @steps.is_empty() {
      if not replace(edit @may_have_orphans, false) { return :frozen }
      @steps.push_back(:find_children(@tracker))
    }

    @last_turn_ended_at = Clock.monotonic()
    if began_at + turn_time <= @last_turn_ended_at { return :unfinished }
    if not @try_step(observer) { _ = tasks.sleep(50us) }
  }
}

// Takes the next step, if there is one. Returns false if it has to be tried again.
fn Freezing.try_step(edit self, observer: Observer) -> Bool {
  match @steps.pop_front() else return true {
    :find_children(parent) => for pid in processes.children(parent.pid) {
      @steps.push_back(:freeze(pid, parent))
    }
    :freeze(pid, parent) => if not @found.has(pid) and child_status(pid, parent) is some(process) {
      @found[pid] = process
      if Clock.monotonic() < @deadline { @may_have_orphans = true }
      @steps.push_back(
        if send(process, :stop) { :wait_for(process) } else { :find_children(process) }
      )
    }
    :wait_for(process) => if current_status(process) is some(now) {
      if may_start_another(observer, now) and Clock.monotonic() < @deadline {
        @steps.push_front(:wait_for(process))
        return false
      }

      @found[now.pid] = now  // Its name may have changed.
      @steps.push_back(:find_children(now))
    }
  }

  true
}

// A turn may come long after the last, so either pid may have been reused since it was listed.
fn child_status(pid: Int, parent: Status) -> Status? {
  child = try processes.status(pid)
  if child.parent == parent.pid and current_status(parent) is not none { child } else { none }
}

// Returns none if the process is gone, even if another has its pid.
fn current_status(process: Status) -> Status? {
  now = try processes.status(process.pid)
  if now.start_time == process.start_time { now } else { none }
}

// One that's stuck on a disk isn't waited for, since it will freeze before it does anything more.
fn may_start_another(observer: Observer, process: Status) -> Bool {
  match process.state {
    :running => true
    :asleep | :in_kernel => observer.may_be_forking(process.pid)
    :frozen | :ended => false
  }
}

// Sends the script SIGTERM, and leaves its keepers frozen until they're killed.
fn Freezing.finish(self) -> Cleanup {
  frozen = @found.values()
  inner = frozen.first_where(process => process.parent == @keeper)?.pid

  // Until it has become the script's shell, the inner keeper's child would ignore SIGTERM.
  own = frozen.filter(process => {
    process.pid != @keeper
      and process.pid != inner
      and not (process.parent == inner and process.is_fork)
  })

  terminate(own)
  shell = own.first_where(process => process.parent == inner)?.pid
  Cleanup { tracker: @tracker.pid, keeper: @keeper, shell }
}

// A script that has been sent SIGTERM.
pub type Cleanup { tracker: Int, keeper: Int, shell: Int? }

// Returns whether only the keepers are left. The shell comes first, since its children pass to the
// tracker as it ends.
fn Cleanup.is_over(self) -> Bool {
  if @shell is some(pid) and processes.status(pid)?.state != :ended { return false }
  processes.children(@tracker) == [@keeper]
}

fn terminate(frozen: [Status]) {
  claim every process in frozen {
    process.name == "tee"
      or any send(target, signal) returned _ { target == process and signal is :term }
  }

  // None is left frozen, and none runs on until all have been told.
  claim every process in frozen {
    any send(target, signal) returned _ { target == process and signal is :cont }
  }

  claim before send(_, signal) {
    if signal is :term { send(signal: :cont) never called }
  }

  for process in frozen {
    if process.name != "tee" { _ = send(process, :term) }
  }

  for process in reverse frozen { _ = send(process, :cont) }
}

// Returns false if the process has ended, or belongs to another user.
fn send(process: Status, signal: SignalKind) -> Bool {
  proved require signal is not :term or process.name != "tee"
  claim ProcessControl.signal_exact.calls.size == 1
  claim before ProcessControl.signal_exact(pid, start_time, what) {
    pid == process.pid and start_time == process.start_time and what == signal
  }

  ProcessControl.signal_exact(process.pid, process.start_time, signal) is :done
}
