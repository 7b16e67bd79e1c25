// Rules 1 to 4, 6 and 7 together, with scripts and commands that cross at random moments.
import ../fake_scripts { Machine, Step }
import ../session { Moments, entries, listed, run_scripts }

with session

type Pick = everyone | only_a | except_a

type Patience = waits | times_out | gives_up_silently

data Stage { is_destructive: Bool, patience: Patience, pause: Moments }

type ListingNumber = Int where 1 <= it <= 6
type Order = answer(ListingNumber) | queue | stop | list

data Typing { pause: Moments, number: ListingNumber, other_number: ListingNumber?, pick: Pick }

fn Typing.numbers(self) -> List<Int> {
  if @other_number is some(other) { [@number, other] } else { [@number] }
}

type Stages = [Stage; 3]
type Typings = [Typing; 12]

// No script asks the same thing twice, so a wording tells which of its questions is meant.
fn steps_for(stages: [Stage]) -> List<Step> {
  var steps = List<Step>()
  for index, stage in stages {
    subject: Text = if stage.is_destructive { "Drop {index} tables?" } else { "{index} Restart?" }
    steps.push(:print("\n{subject} [y/n]"))
    steps.push(match stage.patience {
      :waits => :read(15s)
      :times_out => :read(1s)
      :gives_up_silently => :sleep(1500ms)
    })

    steps.push(:sleep(333ms * stage.pause))
  }

  steps
}

data TimedOrder { pause: Int where 0 <= it <= 3, order: Order }

type Orders = [TimedOrder; 16]

test "whatever the timing, a script reads only what was meant for that question" (
  a: Stages,
  b: Stages,
  c: Stages,
  typings: Typings,
) {
  // Each answer is its own index, which tells which command a script got it from.
  var time = 500ms
  for index, typing in typings {
    time += 333ms * typing.pause
    pick = match typing.pick {
      :everyone => ""
      :only_a => " only a"
      :except_a => " except a"
    }

    numbers = typing.numbers().map(number => "{number}").join(" ")
    Stdin.after(time, "{numbers}{pick}: {index}\n")
  }

  _ = run_scripts([("a", steps_for(a)), ("b", steps_for(b)), ("c", steps_for(c))])

  // This allows for all twelve answers to be written to the fake disk in one round.
  expect Machine.longest_hold_up() <= 100ms

  readings = Machine.readings()
  for reading in readings {
    typing = typings[reading.line.to_int() else panic("nobody typed {reading.line}")]
    shown = typing.numbers().map(number => listed(number))
    expect shown.any(
      ((names, wording)) => names.has(reading.script) and wording == reading.prompt.trim()
    )
    expect typing.pick != (if reading.script == "a" { Pick.except_a } else { Pick.only_a })
    if reading.prompt.contains("Drop") {
      expect readings.count(other => other.line == reading.line) == 1
    }
  }

  recorded = entries().filter(entry => entry.event is :answered)
  expect recorded
      .map(entry => "{entry.script} {entry.wording else ""} {entry.answer else ""}")
      .sorted()
    == readings.map(reading => "{reading.script} {reading.prompt.trim()} {reading.line}").sorted()
}

test "whatever is typed while answers wait, each question is closed once" (
  a: Stages,
  b: Stages,
  orders: Orders,
) {
  var time = 500ms
  for timed in orders {
    time += 333ms * timed.pause
    Stdin.after(time, match timed.order {
      :answer(number) => "{number}: yes\n"
      :queue => "queue a\n"
      :stop => "stop a\n"
      :list => "list\n"
    })
  }

  _ = run_scripts([("a", steps_for(a)), ("b", steps_for(b))])

  // One script's questions never overlap, so each one's events come together.
  for name in ["a", "b"] {
    own = entries().filter(entry => entry.script == name and entry.question is not none)
    for question in own.chunks_by(entry => entry.question) {
      events = question.map(entry => entry.event)
      expect events is [:asked, :withdrawn]
        | [:asked, :sending, :answered | :taken_back | :not_sent]
    }

    expect own.count(entry => entry.event is :answered)
      == Machine.readings().count(reading => reading.script == name)
  }
}
