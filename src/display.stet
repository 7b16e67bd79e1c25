// The words that the operator reads.
import ./scripts { Ending }

pub fn quoted(lines: [Text]) -> Text { lines.map(line => "    | {line}\n").join("") }

pub fn ending(how: Ending) -> Text {
  match how {
    :exited(0) => "finished"
    :exited(code) => "failed with exit code {code}"
    :killed(signal) => "was killed by signal {signal}"
    :stopped => "was stopped"
    :not_started(reason) => "didn't start: {reason}"
  }
}

pub fn summary(total: Int, failed: [Text]) -> Text {
  count = "{total - failed.size} of {total.with_noun("script", "scripts")} finished."
  if failed.is_empty() { "{count}\n" } else { "{count} These didn't: {failed.join(" ")}\n" }
}
