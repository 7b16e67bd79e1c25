// Provides the `Scripts` port, by running each script as a child process on pipes. It keeps them
// all, waits on them and reports their output and their ends. The work of starting, answering and
// stopping one is in starting.stet, offers.stet and stopping.stet.
import children { Children }
import exec
import tasks
import ./commands { Answer }
import ./offers { Offer }
import ./pipes { Pipes }
import ./processes { Family, Observer }
import ./scripts { Ending, Event, Scripts }
import ./starting { Reserve }
import ./stopping { Stop }

// How long a script's output stays open after it exits, if something else still holds it. A filter
// needs that to finish, and a service would hold it for good.
const linger_time = 3s

type Exit { ending: Ending, closes_at: MonotonicTime }

// All that's kept about one script.
type Link {
  // The pid of the script's outer keeper, or 0 if that didn't start.
  pid: Int,
  pipes: Pipes,
  // How its processes stood when it last asked something.
  asked: Family = Family { members: [] },
  offer: Offer? = none,
  stop: Stop = :not_asked,
  // How the script ended, if `poll` has yet to say so.
  exit: Exit? = none,
}

fn Link.has_news(self) -> Bool { @offer is none and @pipes.has_unreported() }

fn Link.note_exit(edit self, ending: Ending) {
  @exit = Exit { ending, closes_at: Clock.monotonic() + linger_time }
  @pipes.let_output_end()
}

pub type Runner {
  // Each script's outer keeper, by the script's name.
  keepers: Children<Text>,
  // How long a script has to clean up, between SIGTERM and SIGKILL.
  grace: Duration,
  observer: Observer,
  links: Map<Text, Link> = Map(),
  failed_starts: List<Event> = [],
  reserve: Reserve = Reserve.new(),
}

pub fn Runner.new(grace: Duration) -> Runner {
  Runner { keepers: Children<Text>.new(max_queued_bytes: 0), grace, observer: Observer.new() }
}

pub Runner is Scripts {
  fn start(edit self, name: Str, shell_line: Str) -> Scripts.start {
    own_pipes = @reserve.make_pipes(@links.size) catch e {
      @failed_starts.push(:ended(name, :not_started(e.reason)))
      return :tried
    }

    started = starting.start(shell_line, own_pipes)
    is_new = @keepers.add(name, started, stop: exec.StopOptions { grace: @grace })
    if not is_new { panic("a plan's names are all different") }
    pid = if @keepers.child(name) is some(child) { Exec.pid(child) } else { 0 }
    @links[name] = Link { pid, pipes: own_pipes }
    :tried
  }

  fn wait(edit self) -> Scripts.wait {
    // The first wait comes once every script has started.
    if not @reserve.is_empty() {
      @reserve.clear()
      @observer.find_pipes()
    }

    if not @failed_starts.is_empty() { return :ready }
    outputs = @links.filter_map((_, link) => {
      if link.offer is none { some(link.pipes.output.reader.id()) } else { none }
    })

    var due = @links.filter_map((_, link) => link.exit?.closes_at)
    due += @links.filter_map((_, link) => link.stop.due_at())

    // News doesn't skip the wait, since that's how the other scripts' exits are noticed.
    if @links.any((_, link) => link.has_news()) { due.push(Clock.monotonic()) }
    patience = if due.min() is some(time) { max(time - Clock.monotonic(), 0s) } else { forever }
    _ = tasks.race(
      () => @keepers.wait(),
      () => Net.wait_for_any(outputs, []),
      () => tasks.sleep(patience),
    )
    :ready
  }

  fn poll(edit self) -> List<Event> {
    var events = replace(edit @failed_starts, [])
    while @keepers.next() is some(event) {
      :exited(name, result) = event else panic("the children's streams are all handled here")
      edit link = @links[name]
      link.note_exit(if link.stop.has_begun() { :stopped } else { ending_of(result.status) })
    }

    var closed = Set<Text>()
    for name, edit link in @links {
      if link.offer is not none { continue }
      output = link.pipes.take_output(match link.exit {
        none => pipes.turn_bytes
        // What the script left running could otherwise keep it from ever ending.
        some(exit) if exit.closes_at <= Clock.monotonic() and link.has_news() => 0
        some(_) => pipes.max_pipe_bytes
      })

      if not output.is_empty() { events.push(:output(name, output)) }
      exit = link.exit else continue
      if link.has_news() { continue }
      if link.stop is :freezing(_, _) { continue }  // What has been frozen has yet to be let go.
      if exit.closes_at <= Clock.monotonic() or link.pipes.is_at_end_of_output() {
        events.push(:ended(name, exit.ending))
        closed.add(name)
      }
    }

    @links.retain((name, _) => not closed.has(name))
    events
  }

  fn note_question(edit self, name: Str) -> Scripts.note_question {
    edit link = @links[name]
    link.asked = @observer.look(link.pid)
    :noted
  }

  fn offer(edit self, name: Str, answer: Answer) -> Scripts.offer {
    keeper = @keepers.child(name) else return :moved_on
    edit link = @links[name]
    if link.offer is not none {
      panic("a script that's being answered has no question in the queue")
    }

    // An answer that was put in just ahead of SIGTERM could be read by the script's cleanup.
    if Exec.has_ended(keeper) or link.stop.is_awaiting_sigterm() { return :moved_on }

    link.offer = offers.make(answer, link.asked, edit link.pipes, () => @observer.look(link.pid))
    if link.offer is none { :moved_on } else { :offered }
  }

  fn tend_offer(edit self, name: Str) -> Scripts.tend_offer {
    edit link = @links[name]
    edit offer = link.offer else panic("{name} has no offer")
    if link.exit is not none { return :over }
    offer.tend(edit link.pipes, () => @observer.look(link.pid))
  }

  fn end_offer(edit self, name: Str) -> Size {
    edit link = @links[name]
    var offer = link.offer.take() else panic("{name} has no offer")
    offer.end(edit link.pipes)
  }

  fn stop(edit self, name: Str) -> Scripts.stop {
    if @keepers.child(name) is not none and @links[name].stop is :not_asked {
      @links[name].stop = :asked(Clock.monotonic())
    }

    :asked
  }

  fn tend_stops(edit self) -> Scripts.tend_stops {
    now = Clock.monotonic()
    due = @links.filter_map((name, link) => {
      if link.stop.due_at() is some(time) and time <= now { some((time, name)) } else { none }
    })

    // After `quit` there's no other script to serve, and a slow record or terminal shouldn't leave
    // some of them running.
    has_others = @links.any((_, link) => link.stop.due_at() is none and link.exit is none)
    for (_, name) in due.sorted() {
      @links[name].stop.take_turn(name, edit @keepers, @observer, @grace)
      if has_others and now + stopping.turn_time <= Clock.monotonic() { break }
    }

    :tended
  }
}

fn ending_of(status: exec.ExitStatus) -> Ending {
  match status {
    :exited(code) => :exited(code)
    :killed(signal) => :killed(signal)
    :canceled => :stopped
    :not_runnable => :not_started("its command can't be run")
    :failed(reason) => :not_started("{reason}")
    :timed_out | :too_large | :needs_terminal => panic("a script has no limits and no terminal")
  }
}
