// The event loop. It owns all the state, and runs until every script has ended.
import io
import ./display
import ./plan { Plan }
import ./scripts { Ending, Event, Scripts }
import ./transcript { Transcript }

// How many of its last lines are shown when a script fails.
const failure_lines = 5

type State = running | ended(Ending)

type Script { transcript: Transcript, state: State = :running }

type Session {
  scripts: Map<Text, Script> = Map(),
  // What's to be printed at the end of this round.
  unprinted: Text = "",
}

pub type Outcome = all_finished | some_failed

pub fn run(plan: Plan) -> Outcome {
  var session = Session {}
  session.start(plan)
  while session.scripts.any((_, script) => script.state is not :ended(_)) {
    session.print()
    _ = Scripts.wait()
    for event in Scripts.poll() { session.handle_event(event) }
  }

  session.finish()
}

fn Session.start(edit self, plan: Plan) {
  for name, shell_line in plan.scripts {
    @scripts[name] = Script { transcript: Transcript.new(failure_lines) }
    _ = Scripts.start(name, shell_line)
  }

  @say("Running {@scripts.size.with_noun("script", "scripts")}.")
}

fn Session.finish(edit self) -> Outcome {
  failed = @scripts.keys().filter(name => @scripts[name].state is not :ended(:exited(0)))
  @unprinted += display.summary(@scripts.size, failed)
  @print()
  if failed.is_empty() { :all_finished } else { :some_failed }
}

fn Session.say(edit self, line: Str) { @unprinted += "{line}\n" }

fn Session.print(edit self) {
  if not @unprinted.is_empty() { io.write_stdout(replace(edit @unprinted, "")) }
}

fn Session.handle_event(edit self, event: Event) {
  match event {
    :output(name, bytes) => @scripts[name].transcript.add(bytes)
    :ended(name, ending) => {
      @scripts[name].state = :ended(ending)
      @say("{name} {display.ending(ending)}")
      if ending is not :exited(0) { @show_tail(name, failure_lines) }
    }
  }
}

fn Session.show_tail(edit self, name: Str, count: Size) {
  lines = @scripts[name].transcript.lines()
  @unprinted += display.quoted(lines.last_items(count).map(line => line.text()))
}
