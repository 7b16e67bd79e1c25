// The words that the operator reads.
import ./desk { Kind, Listing, Question }
import ./scripts { Ending }

pub fn quoted(lines: [Text]) -> Text { lines.map(line => "    | {line}\n").join("") }

pub fn ending(how: Ending) -> Text {
  match how {
    :exited(0) => "finished"
    :exited(code) => "failed with exit code {code}"
    :killed(signal) => "was killed by signal {signal}"
    :stopped => "was stopped"
    :not_started(reason) => "didn't start: {reason}"
  }
}

pub fn summary(total: Int, failed: [Text]) -> Text {
  count = "{total - failed.size} of {total.with_noun("script", "scripts")} finished."
  if failed.is_empty() { "{count}\n" } else { "{count} These didn't: {failed.join(" ")}\n" }
}

pub fn names(questions: [Question]) -> Text { questions.map(question => question.script).join(" ") }

table warning(kind: Kind) -> Str? {
  :ordinary    => none
  :destructive => "DESTRUCTIVE"
  :undeclared  => "not a declared prompt"
  :too_long    => "too long to compare"
}

// Every script is named, however many there are, since an answer goes only to those shown.
pub fn listing(shown: Listing) -> Text {
  ask = (shown.questions.first() else panic("a listing isn't empty")).ask
  note: Text = warning(ask.kind) else shown.questions.size.with_noun("script", "scripts")
  heading = "[{shown.number}] {names(shown.questions)} ({note})"
  "\n{heading}\n{quoted(ask.context)}    > {ask.wording}\n"
}
