// Scripts that follow a list of steps, in simulated time.
import tasks
import ./scripts { Event, Scripts }

pub type Step = print(Text) | sleep(Duration) | exit(Int)

type FakeScript { steps: List<Step>, step_began: MonotonicTime }

pub type FakeMachine {
  programs: Map<Text, List<Step>> = Map(),
  running: Map<Text, FakeScript> = Map(),
  events: List<Event> = [],
}

pub shared port Machine = FakeMachine { define, start, has_events, take_events }

pub fn FakeMachine.new() -> FakeMachine { FakeMachine {} }

fn FakeMachine.define(edit self, name: Str, steps: [Step]) { @programs[name] = steps }

fn FakeMachine.start(edit self, name: Str) {
  @running[name] = FakeScript { steps: @programs[name], step_began: Clock.monotonic() }
}

fn FakeMachine.take_events(edit self) -> List<Event> { replace(edit @events, []) }

// Takes every step that's due.
fn FakeMachine.has_events(edit self) -> Bool {
  now = Clock.monotonic()
  for name in @running.keys() {
    while @running.has(name) and @try_step(name, now) {}
  }

  not @events.is_empty()
}

fn FakeMachine.try_step(edit self, name: Text, now: MonotonicTime) -> Bool {
  edit script = @running[name]
  match copy script.steps.first() else Step.exit(0) {
    :print(text) => @events.push(:output(name, text.bytes))
    :sleep(time) => if now < script.step_began + time { return false }
    :exit(code) => {
      _ = @running.swap_remove(name)
      @events.push(:ended(name, :exited(code)))
      return false
    }
  }

  _ = script.steps.remove(0)
  script.step_began = now
  true
}

pub data FakeScripts {}

pub FakeScripts is Scripts {
  fn start(self, name: Str, _shell_line: Str) -> Scripts.start {
    Machine.start(name)
    :tried
  }

  fn wait(self) -> Scripts.wait {
    while not Machine.has_events() and tasks.sleep(10ms) is :woke {}
    :ready
  }

  fn poll(self) -> List<Event> { Machine.take_events() }
}
