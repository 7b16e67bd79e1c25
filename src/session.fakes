// Runs whole sessions, with fake scripts and simulated time, for the tests in sessions/. Those have
// a file for each subject. The scripts in test/ use real processes.
import clock { FakeRandom }
import json
import sockets { FakeSignals }
import system { FakeDisk, FakeStdin, FakeStdout }
import unix { FakeTerminal }
import ./fake_scripts { FakeMachine, FakeScripts, Machine, Step }
import ./prompts { Prompt }
import ./record { Entry }

with Machine = FakeMachine.new(),
  Scripts = FakeScripts {},
  Fs, Disk, FileInfo, FileControl = FakeDisk.new(),
  Signals = FakeSignals.new(),
  Terminal = FakeTerminal { attached: false },
  Random = FakeRandom.new(),
  Stdout, Console = FakeStdout.new(),
  Stdin = FakeStdin { input: [], stays_open: true }

pub const usual_prompts: List<Prompt> = [
  Prompt { wording: "Restart? [y/n]" },
  Prompt { wording: "Reboot? [y/n]" },
  Prompt { wording: "Continue? [Y/n]" },
  Prompt { wording: "Enable cache on *? [y/n]" },
  Prompt { wording: "Drop * tables? [y/n]", destructive: true },
  Prompt { wording: "will be REMOVED", destructive: true },
]

// A script's name, and what it does.
pub type Program = (Text, List<Step>)

// Pauses are in thirds of a second, so that scripts and commands often cross.
pub type Moments = Int where 0 <= it <= 6

// These wait for an hour, and `asks` for a minute.
pub const restart: List<Step> = [:print("Restart? [y/n] "), :read(1h)]
pub const drop: List<Step> = [:print("Drop 3 tables? [y/n] "), :read(1h)]

pub fn asks(output: Text) -> List<Step> { [:print(output), :read(1m)] }

// The scripts a and b, which both take these steps.
pub fn both(steps: List<Step>) -> List<Program> { [("a", steps), ("b", steps)] }

// Runs a session to its end. What the operator types has to be set up first, by `Stdin.after`.
pub fn run_scripts(
  programs: [Program],
  declared: [Prompt] = usual_prompts,
  vary: [Text] = [],
) -> Outcome {
  for (name, steps) in programs { Machine.define(name, steps) }
  parsed = vary.map(source => patterns.parse(source) else panic("{source} isn't a pattern"))
  plan = Plan {
    scripts: Map.of(programs, ((name, _)) => (name, Text())),
    prompts: declared,
    vary: parsed,
  }

  sockets.receive_signals([:int, :term, :hup], signals => run(plan, Record.open("record"), signals))
}

// Returns that many lines, which are lib1, lib2 and so on.
pub fn libs(count: Size) -> Text { List.filled_by(count, n => "lib{n + 1}\n").join("") }

// Everything after the greeting.
pub fn screen() -> Text {
  Stdout.out.utf8_lossy().cut('\n').1 else panic("there's a greeting")
}

// Reads a listing's scripts and wording back from the screen.
pub fn listed(number: Int) -> (List<Text>, Text) {
  text = screen()
  (_, some(rest)) = text.cut_text("\n[{number}] ") else panic("[{number}] was never shown")
  wording = rest.lines().first_where(line => line.starts_with("    > ")) else panic("no wording")
  (rest.cut('(').0.words().map(name => Text(name)), Text(wording.trim_prefix("    > ")))
}

// Whether a and b are each listed alone as destructive, with just these lines.
pub fn are_listed_alone(lines: [Text]) -> Bool {
  body = lines.map(line => "    {line}\n").join("")
  screen().contains("[1] a (DESTRUCTIVE)\n{body}\n[2] b (DESTRUCTIVE)\n{body}")
}

// Reads the record.
pub fn entries() -> List<Entry> {
  io.read_text("record").lines().map(line => json.decode<Entry>(line))
}

// Sums up the script's entries in the record.
pub fn history(script: Str) -> Text {
  own = entries().filter(entry => entry.script == script)
  steps = own.map(entry => {
    subject = entry.answer else entry.wording
    if subject is some(text) { "{entry.event.name} {text}" } else { Text(entry.event.name) }
  })

  steps.join(", ")
}

pub fn contexts_asked() -> List<List<Text>> { entries().filter_map(entry => entry.context) }
