// The words that the operator reads.
import printf
import ./delivery { Receipt }
import ./desk { Ask, Kind, Listing, Question, Reach, Refusal }
import ./scripts { Ending }
import ./transcript { Line }

pub fn quoted(lines: [Text]) -> Text { lines.map(line => "    | {line}\n").join("") }

pub fn running(quiet_for: Duration, lines: [Line]) -> Text {
  status = "is running, quiet for {quiet_for.seconds()}s"
  if lines.last() is some(line) { "{status}: {line.text()}" } else { status }
}

pub fn ending(how: Ending) -> Text {
  match how {
    :exited(0) => "finished"
    :exited(code) => "failed with exit code {code}"
    :killed(signal) => "was killed by signal {signal}"
    :stopped => "was stopped"
    :not_started(reason) => "didn't start: {reason}"
  }
}

pub fn summary(total: Int, failed: [Text]) -> Text {
  count =
    "{(total - failed.size).with_commas()} of {total.with_noun("script", "scripts")} finished."
  if failed.is_empty() { "{count}\n" } else { "{count} These didn't: {failed.join(" ")}\n" }
}

// A script is named once, even if several of the questions are its own.
pub fn names(questions: [Question]) -> Text {
  Set.of(questions.map(question => question.script)).keys().join(" ")
}

table label(kind: Kind) -> Str? {
  :ordinary    => none
  :destructive => "DESTRUCTIVE"
  :undeclared  => "not a declared prompt"
  :too_long    => "too long to compare"
}

// Every script is named, however many there are, since an answer goes only to those shown.
pub fn listing(shown: Listing) -> Text {
  note: Text = label(shown.ask.kind) else shown.questions.size.with_noun("script", "scripts")
  heading = "[{shown.number}] {names(shown.questions)} ({note})"
  "\n{heading}\n{body(shown.ask)}"
}

pub fn own_lines(shown: Listing) -> Text {
  shown.questions.map(question => "{question.script}\n{body(question.ask)}").join("")
}

fn body(ask: Ask) -> Text {
  warning: Text = if ask.warning is some(line) { "    ! {line}\n" } else { "" }
  "{warning}{quoted(ask.context)}    > {ask.wording}\n"
}

pub fn refusal(numbers: [Int], reason: Refusal) -> Text {
  match reason {
    :no_such_listing(number) => "Nothing was sent: there is no [{number}]."
    :not_listed(name) => {
      listings = numbers.map(number => "[{number}]").join(" or ")
      "Nothing was sent: {printf.replace_control_chars(name)} isn't in {listings}."
    }
    :destructive(script) =>
      "Nothing was sent: {script}'s question is destructive, and has to be answered alone."
  }
}

// Says what became of each of the listed scripts, with a line for each outcome.
pub fn answer_report(reach: Reach, receipts: [Receipt], waiting: [Question]) -> Text {
  var outcomes = Map<Text, List<Question>>()
  for at, question in reach.recipients {
    outcomes.get_or_insert(describe(receipts[at]), []).push(question)
  }

  for question in reach.gone {
    outcomes.get_or_insert(describe(:moved_on), []).push(question)
  }

  if not waiting.is_empty() { outcomes["Still waiting"] = waiting }
  if outcomes.is_empty() { return "Nothing was sent: that leaves out every script.\n" }
  outcomes.map((outcome, questions) => "{outcome}: {names(questions)}\n").join("")
}

fn describe(receipt: Receipt) -> Text {
  match receipt {
    :read(text) => "Answered \"{printf.replace_control_chars(text)}\""
    :unread => "Not read, so taken back"
    :moved_on => "Not sent, no longer on that question"
  }
}
