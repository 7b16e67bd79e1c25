// Scripts that follow a list of steps, in simulated time.
import tasks
import ./commands { Answer }
import ./scripts { Event, Scripts }

// `read` waits that long for a line.
pub type Step = print(Text) | sleep(Duration) | read(Duration) | exit(Int)

type FakeScript {
  steps: List<Step>,
  step_began: MonotonicTime,
  input: Text? = none,
  is_held: Bool = false,
  last_printed: Text = "",
}

// A line that a script read, and what it had last printed.
pub data Reading { script: Text, prompt: Text, line: Text, time: MonotonicTime }

pub type FakeMachine {
  programs: Map<Text, List<Step>> = Map(),
  running: Map<Text, FakeScript> = Map(),
  events: List<Event> = [],
  received: List<Reading> = [],
  polled_at: MonotonicTime? = none,
  longest_pause: Duration = 0s,
}

pub shared port Machine = FakeMachine {
  define,
  start,
  has_events,
  take_events,
  note_attention,
  offer,
  has_read_offer,
  end_offer,
  stop,
  readings,
  answers,
  longest_hold_up,
}

pub fn FakeMachine.new() -> FakeMachine { FakeMachine {} }

fn FakeMachine.define(edit self, name: Str, steps: [Step]) { @programs[name] = steps }

fn FakeMachine.start(edit self, name: Str) {
  @running[name] = FakeScript { steps: @programs[name], step_began: Clock.monotonic() }
}

fn FakeMachine.take_events(edit self) -> List<Event> {
  @note_attention()
  replace(edit @events, [])
}

fn FakeMachine.note_attention(edit self) {
  now = Clock.monotonic()
  @longest_pause = max(@longest_pause, now - (@polled_at else now))
  @polled_at = now
}

// The longest time for which the session neither read the scripts' output nor waited for it.
fn FakeMachine.longest_hold_up(self) -> Duration { @longest_pause }

fn FakeMachine.readings(self) -> List<Reading> { @received }

fn FakeMachine.answers(self) -> Text {
  @received.map(reading => "{reading.script}={reading.line}").join(" ")
}

fn FakeMachine.offer(edit self, name: Str, answer: Text) -> Bool {
  if @events.any(event => event is :output(from, _) and from == name) { return false }
  edit script = @running.get(name) else return false
  if script.is_held { panic("{name} already has an offer") }
  (script.input, script.is_held) = (answer, true)
  true
}

fn FakeMachine.has_read_offer(edit self, name: Str) -> Bool {
  _ = @has_events()
  @running[name].input is none
}

fn FakeMachine.end_offer(edit self, name: Str) -> Size {
  @running[name].is_held = false
  if @running[name].input.take() is some(unread) { unread.size + 1 } else { 0 }
}

fn FakeMachine.stop(edit self, name: Str) {
  script = @running.swap_remove(name) else return
  if script.is_held { panic("{name} was stopped with an answer in its pipe") }
  @events.push(:ended(name, :stopped))
}

// Takes every step that's due.
fn FakeMachine.has_events(edit self) -> Bool {
  now = Clock.monotonic()
  for name in @running.keys() {
    while @running.has(name) and @try_step(name, now) {}
  }

  not @events.is_empty()
}

fn FakeMachine.try_step(edit self, name: Text, now: MonotonicTime) -> Bool {
  edit script = @running[name]
  match copy script.steps.first() else Step.exit(0) {
    :print(_) | :exit(_) if script.is_held => return false
    :print(text) => {
      @events.push(:output(name, text.bytes))
      script.last_printed = text
    }
    :sleep(time) => if now < script.step_began + time { return false }
    :read(patience) => if script.input.take() is some(line) {
      @received.push(Reading { script: name, prompt: script.last_printed, line, time: now })
    } else if now < script.step_began + patience {
      return false
    }
    :exit(code) => {
      _ = @running.swap_remove(name)
      @events.push(:ended(name, :exited(code)))
      return false
    }
  }

  _ = script.steps.remove(0)
  script.step_began = now
  true
}

pub data FakeScripts {}

pub FakeScripts is Scripts {
  fn start(self, name: Str, _shell_line: Str) -> Scripts.start {
    Machine.start(name)
    :tried
  }

  fn wait(self) -> Scripts.wait {
    while not Machine.has_events() and tasks.sleep(10ms) is :woke { Machine.note_attention() }
    :ready
  }

  fn poll(self) -> List<Event> { Machine.take_events() }

  fn note_question(self, _name: Str) -> Scripts.note_question { :noted }

  fn offer(self, name: Str, answer: Answer) -> Scripts.offer {
    if Machine.offer(name, answer) { :offered } else { :moved_on }
  }

  fn tend_offer(self, name: Str) -> Scripts.tend_offer {
    if Machine.has_read_offer(name) { :over } else { :open }
  }

  fn end_offer(self, name: Str) -> Size { Machine.end_offer(name) }

  fn stop(self, name: Str) -> Scripts.stop {
    Machine.stop(name)
    :asked
  }

  fn tend_stops(self) -> Scripts.tend_stops { :tended }
}
