// The event loop. It owns all the state, and runs until every script has ended.
import io
import printf
import sockets { SignalQueue }
import streams { LineReader }
import system
import tasks
import unix
import ./commands { Answer, Command }
import ./delivery { Delivery, Receipt }
import ./desk { Ask, Choice, Desk, Question, Reach }
import ./display
import ./patterns { Pattern }
import ./plan { Plan }
import ./prompts { Prompt }
import ./record { Record }
import ./scripts { Ending, Event, Scripts }
import ./transcript { Transcript }

// A script has to be quiet for this long before its last line counts as a question.
const settle_time = 100ms

// New questions are listed once no more have come for a moment, so that a group is shown once and
// not forty times.
const gather_time = 500ms
const max_gather_time = 3s

// People press Ctrl-C to drop a half-typed line, so it takes two within this time to quit.
const confirm_time = 3s

// How many of a script's last lines are shown by `tail`, and when it fails or is queued by hand.
const tail_lines = 20
const excerpt_lines = 5

type State = running | stopping | ended(Ending)

type Script {
  transcript: Transcript,
  state: State = :running,
  quiet_since: MonotonicTime,
  // When to look for a prompt, if there's no more output by then.
  settles_at: MonotonicTime? = none,
  stops_after_offer: Bool = false,
}

// The questions that are yet to be listed.
type Gathering { first_asked: MonotonicTime, last_asked: MonotonicTime }

fn Gathering.ends_at(self) -> MonotonicTime {
  min(@last_asked + gather_time, @first_asked + max_gather_time)
}

// An answer whose outcome the operator has yet to be told.
type Answering { numbers: List<Int>, reach: Reach, delivery: Delivery }

type Session {
  prompts: List<Prompt>,
  patterns: List<Pattern>,
  scripts: Map<Text, Script> = Map(),
  desk: Desk,
  record: Record,
  answering: List<Answering> = [],
  gathering: Gathering? = none,
  wants_whole_queue: Bool = false,
  typed: LineReader,
  has_operator: Bool = true,
  interrupted_at: MonotonicTime? = none,
  // What's to be printed before the next wait.
  unprinted: Text = "",
}

pub type Outcome = all_finished | some_failed | record_incomplete

// Fails only before any script has started.
pub fn run(plan: Plan, take record: Record, signals: SignalQueue) -> Outcome {
  var session = Session {
    prompts: plan.prompts,
    patterns: Set.of(plan.vary).keys(),
    desk: Desk.new(),
    record,
    typed: LineReader.new(system.no_limit),
  }

  session.start(plan)
  while session.scripts.any((_, script) => script.state is not :ended(_)) {
    session.print()
    session.run_round(signals)
    if session.record.has_new_entries { _ = session.save_record() }
  }

  session.finish()
}

fn Session.start(edit self, plan: Plan) {
  for name, shell_line in plan.scripts { @record.note_script(:started, name, shell_line) }
  @record.save()

  kept_lines = max(@prompts.map(prompt => prompt.context_lines).max() else 0, tail_lines)
  destructive = prompts.destructive_wordings(@prompts)
  for name, shell_line in plan.scripts {
    @scripts[name] = Script {
      transcript: Transcript.new(kept_lines, destructive),
      quiet_since: Clock.monotonic(),
    }

    _ = Scripts.start(name, shell_line)
  }

  @say("Running {@scripts.size.with_noun("script", "scripts")}. Type \"help\" for the commands.")
}

fn Session.run_round(edit self, signals: SignalQueue) {
  (patience, has_operator) = (@time_until_due(), @has_operator)
  (_, input, signal) = tasks.race(
    () => Scripts.wait(),
    () => read_input(has_operator),
    () => signals.next(wait: patience),
  )

  // A listing is only made when no input is waiting, and is printed before anything slow is done,
  // so that nothing typed ahead can answer it unseen.
  if input is :timed_out | :canceled {
    @show_queue_if_due(Clock.monotonic())
    @print()
  }

  @collect_receipts()

  // The time is taken first, so that a script only counts as quiet if it was polled after that.
  now = Clock.monotonic()
  for event in Scripts.poll() { @handle_event(event) }
  @spot_questions(now)
  if signal is some(kind) { @handle_signal(kind, now) }
  match take input {
    :ok(bytes) => @handle_input(bytes)
    :closed if Terminal.is_terminal(:input) => @drop_typing("To stop every script, type \"quit\".")
    :closed | :failed(_) | :malformed => @lose_operator()
    :timed_out | :canceled => {}
  }

  if not @has_operator {
    for question in copy @desk.open { @stop(question.script) }
  }

  _ = Scripts.tend_stops()
}

fn read_input(has_operator: Bool) -> Stdin.read {
  if has_operator { return Stdin.read(65_536) }
  _ = tasks.sleep(forever)
  :canceled
}

fn Session.time_until_due(self) -> Duration {
  has_unanswerable = not @has_operator and not @desk.open.is_empty()
  if @wants_whole_queue or has_unanswerable { return 0s }
  var due = @scripts.filter_map((_, script) => script.settles_at)
  if @gathering is some(gathering) { due.push(gathering.ends_at()) }
  if not @answering.is_empty() { due.push(Clock.monotonic() + delivery.poll_interval) }
  if due.min() is some(first) { max(first - Clock.monotonic(), 0s) } else { forever }
}

fn Session.finish(edit self) -> Outcome {
  is_saved = @save_record()
  failed = @scripts.keys().filter(name => @scripts[name].state is not :ended(:exited(0)))
  @unprinted += display.summary(@scripts.size, failed)
  @print()
  if not is_saved {
    :record_incomplete
  } else if failed.is_empty() {
    :all_finished
  } else {
    :some_failed
  }
}

fn Session.save_record(edit self) -> Bool {
  @record.save() catch e {
    @say("The record can't be saved: {e}")
    return false
  }

  true
}

fn Session.say(edit self, line: Str) { @unprinted += "{line}\n" }

fn Session.print(edit self) {
  if @unprinted.is_empty() { return }

  // Nobody may answer a listing that couldn't be shown.
  io.write_stdout(replace(edit @unprinted, "")) catch _ { @lose_operator() }
}

fn Session.handle_event(edit self, event: Event) {
  // A script that prints or ends has left its question, and no other script has.
  claim match event {
    :output(name, _) | :ended(name, _) =>
      @desk.open == (old @desk.open).filter(question => question.script != name)
  }

  match event {
    :output(name, bytes) => {
      @withdraw(name)
      edit script = @scripts[name]
      script.transcript.add(bytes)
      script.quiet_since = Clock.monotonic()
      script.settles_at = script.quiet_since + settle_time
    }
    :ended(name, ending) => {
      @withdraw(name)
      @scripts[name].state = :ended(ending)
      @record.note_script(:ended, name, display.ending(ending))
      @say("{name} {display.ending(ending)}")
      if ending is not :exited(0) { @show_tail(name, excerpt_lines) }
    }
  }
}

fn Session.spot_questions(edit self, now: MonotonicTime) {
  settled = @scripts.filter_map((name, script) => {
    if script.settles_at is some(time) and time <= now { some(name) } else { none }
  })

  for name in settled {
    edit script = @scripts[name]
    script.settles_at = none

    // Output that shows nothing, such as a bell, withdraws a question but leaves its prompt.
    has_news = script.transcript.has_news()
    is_asking_again = script.transcript.is_at_question and script.state is :running
    if not has_news and not is_asking_again { continue }
    if prompts.spot(@prompts, script.transcript.lines(), script.transcript.warning()) is some(ask) {
      // An old prompt keeps its old note, or a newer one that's still in a filter would be missed.
      if has_news { _ = Scripts.note_question(name) }
      @enqueue(name, ask)
    }
  }
}

fn Session.enqueue(edit self, name: Str, ask: Ask) {
  @withdraw(name)  // A new question replaces any that the script had.
  @record.note_question(:asked, @desk.add(name, ask))
  @scripts[name].transcript.mark_asked()
  now = Clock.monotonic()
  @gathering = Gathering { first_asked: @gathering?.first_asked else now, last_asked: now }
}

// Closes whatever the script was asking, or was about to be found asking.
fn Session.withdraw(edit self, name: Str) {
  claim @desk.open == (old @desk.open).filter(question => question.script != name)

  @scripts[name].settles_at = none
  question = @desk.question_of(name) else return
  if @desk.is_listed(question) { @say("{name} left its question unanswered") }
  @record.note_question(:withdrawn, question)
  @desk.withdraw(name)
}

fn Session.show_queue_if_due(edit self, now: MonotonicTime) {
  is_gathered = @gathering is some(gathering) and gathering.ends_at() <= now
  if not is_gathered and not @wants_whole_queue { return }

  listings = @desk.list(if @wants_whole_queue { :all } else { :changed }, @patterns)
  for listing in listings { @unprinted += display.listing(listing) }
  if @wants_whole_queue and listings.is_empty() {
    @say("No questions are waiting. Type \"scripts\" to see what each one is doing.")
  }

  (@gathering, @wants_whole_queue) = (none, false)
}

fn Session.show_listing(edit self, number: Int) {
  if not @desk.has_listing(number) { return @say("There is no [{number}].") }
  @unprinted += display.own_lines(@desk.listings[number - 1])
}

fn Session.show_tail(edit self, name: Str, count: Size) {
  lines = @scripts[name].transcript.lines()
  @unprinted += display.quoted(lines.last_items(count).map(line => line.text()))
}

// A line counts only once it has ended, since half of an answer may be another answer.
fn Session.handle_input(edit self, take bytes: List<u8>) {
  while (@typed.next_from_buffer(edit bytes, false) catch _ { panic("lines have no limit") }) {
    command = commands.parse(@typed.line(), Terminal.is_terminal(:input)) catch mistake {
      @say(mistake.message)
      continue
    }

    @obey(command)
  }
}

fn Session.obey(edit self, command: Command) {
  match command {
    :answer(numbers, choice, text) => @answer(numbers, choice, text)
    :list => @wants_whole_queue = true
    :show(number) => @show_listing(number)
    :vary(pattern) => @vary(pattern)
    :unvary(pattern) => @unvary(pattern)
    :patterns => @show_patterns()
    :scripts => for name in @scripts.keys() { @say("{name} {@status(name)}") }
    :tail(name) => if @is_script(name) { @show_tail(name, tail_lines) }
    :queue(name) => if @is_script(name) { @queue_by_hand(name) }
    :stop(name) => if @is_script(name) { @stop(name) }
    :quit => @stop_all()
    :help => @say(commands.help)
  }
}

fn Session.vary(edit self, pattern: Pattern) {
  @patterns.push_unique(pattern)
  @wants_whole_queue = true
}

fn Session.unvary(edit self, pattern: Pattern) {
  at = @patterns.find(pattern) else return @say("There is no such pattern. \"vary\" shows them.")
  _ = @patterns.remove(at)
  @wants_whole_queue = true
}

fn Session.show_patterns(edit self) {
  sources = @patterns.map(pattern => pattern.text())
  @say(if sources.is_empty() { "No patterns." } else { sources.join("\n") })
}

fn Session.answer(edit self, numbers: [Int], choice: Choice, text: Answer) {
  // The answer goes once, to just those that the desk chose, and only after it has been recorded.
  claim delivery.send.calls.size <= 1
  claim before delivery.send(questions, sent) {
    sent == text
      and last Desk.answer(_, numbers, choice) returned chosen
      and chosen.recipients == questions
  }

  claim before delivery.send(questions, sent) { Record.save_sending(_, questions, sent) returned _ }

  reach = @desk.answer(numbers, choice) catch refusal {
    return @say(display.refusal(numbers, refusal))
  }

  @record.save_sending(reach.recipients, text) catch e {
    for question in reach.recipients {
      @record.note_question(:not_sent, question)
      @enqueue(question.script, question.ask)
    }

    return @say("Nothing was sent, since it couldn't be recorded: {e}")
  }

  sent = delivery.send(reach.recipients, text)
  for question in reach.recipients {
    if not sent.is_offered_to(question.script) { @settle(question, :moved_on) }
  }

  @answering.push(Answering { numbers, reach, delivery: sent })
  @report_answers()
}

fn Session.is_answering(self, name: Str) -> Bool {
  @answering.any(answering => answering.delivery.is_offered_to(name))
}

fn Session.collect_receipts(edit self) {
  var ended = List<(Question, Receipt)>()
  for edit answering in @answering { ended += answering.delivery.collect() }
  for (question, receipt) in ended {
    @settle(question, receipt)
    if replace(edit @scripts[question.script].stops_after_offer, false) { @stop(question.script) }
  }

  @report_answers()
}

// Answers are reported in the order in which they were typed.
fn Session.report_answers(edit self) {
  while @answering.first() is some(first) and first.delivery.is_done() {
    done = @answering.remove(0)
    listed = @desk.questions_under(done.numbers)
    waiting = @desk.open.filter(question => listed.has(question))
    @unprinted += display.answer_report(done.reach, done.delivery.receipts, waiting)
  }
}

fn Session.settle(edit self, question: Question, receipt: Receipt) {
  // Only an answer that the script has read ends a warning.
  claim if receipt is not :read(_) { Transcript.echo never called }

  match receipt {
    :read(received) => {
      @record.note_question(:answered, question, received)
      @scripts[question.script].transcript.echo(received)
    }
    :unread => {
      @record.note_question(:taken_back, question)

      // It may just be slow. If it has moved on, its next output withdraws this.
      @enqueue(question.script, question.ask)
    }
    :moved_on => @record.note_question(:not_sent, question)
  }
}

fn Session.status(self, name: Str) -> Text {
  if @desk.question_of(name) is some(question) { return "is asking: {question.ask.wording}" }
  if @is_answering(name) { return "is being answered" }
  script = @scripts[name]
  match script.state {
    :running => display.running(Clock.monotonic() - script.quiet_since, script.transcript.lines())
    :stopping => "is stopping"
    :ended(ending) => display.ending(ending)
  }
}

// Without this, a script that's stuck at a prompt which nobody foresaw could only be stopped.
fn Session.queue_by_hand(edit self, name: Str) {
  if @scripts[name].state is :ended(_)
      or @desk.question_of(name) is not none
      or @is_answering(name) {
    return @say("{name} {@status(name)}")
  }

  (lines, warning) = (@scripts[name].transcript.lines(), @scripts[name].transcript.warning())
  _ = Scripts.note_question(name)
  @enqueue(name, prompts.assume(@prompts, lines.last_items(excerpt_lines), warning))
}

// Says so if it isn't.
fn Session.is_script(edit self, name: Str) -> Bool {
  if not @scripts.has(name) {
    @say("There is no script named {printf.replace_control_chars(name)}.")
  }

  @scripts.has(name)
}

fn Session.handle_signal(edit self, kind: unix.SignalKind, now: MonotonicTime) {
  is_confirmed = @interrupted_at is some(earlier) and now - earlier <= confirm_time
  if kind is :hup {
    @lose_operator()
  } else if kind is :int and not is_confirmed {
    @interrupted_at = now
    @drop_typing("\nTo stop every script, press Ctrl-C again.")
  } else {
    @stop_all()
  }
}

fn Session.drop_typing(edit self, hint: Str) {
  @typed = LineReader.new(system.no_limit)
  @say(hint)
}

// The scripts run on, since a prompt is a safer place to stop than the middle of a step.
fn Session.lose_operator(edit self) {
  if replace(edit @has_operator, false) {
    @say("No more answers can be given, so each script will be stopped at its next question.")
  }
}

fn Session.stop_all(edit self) {
  for name in @scripts.keys() {
    if @scripts[name].state is not :ended(_) { @stop(name) }
  }
}

fn Session.stop(edit self, name: Str) {
  claim (old self).is_answering(name) or @desk.question_of(name) is none

  // The answer was given first, and the script's cleanup mustn't find it still in the pipe.
  if @is_answering(name) {
    @scripts[name].stops_after_offer = true
    return
  }

  @withdraw(name)
  match @scripts[name].state {
    :running => {
      @scripts[name].state = :stopping
      _ = Scripts.stop(name)
      @say("Stopping {name}")
    }
    :stopping | :ended(_) => @say("{name} {@status(name)}")
  }
}
