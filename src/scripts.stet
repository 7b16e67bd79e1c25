// What a session needs from the operating system. runner.stet provides it.
import ./commands { Answer }

pub type Ending = exited(Int) | killed(Int) | stopped | not_started(Text)

// `ended` is a script's last event, even if it never started.
pub type Event = output(Text, List<u8>) | ended(Text, Ending)

pub port Scripts {
  // If the script can't be started, `poll` says so.
  start(name: Str, shell_line: Str) within forever -> tried

  // Waits until `poll` may find something. Canceling it loses nothing.
  wait() within forever -> ready

  // Returns what has happened since the last call, without waiting. What happens to a script
  // during an offer is kept until `end_offer`.
  poll() -> List<Event>

  // Notes how a script stands as it asks a question, for `offer` to compare with.
  note_question(name: Str) within forever -> noted

  // Puts the answer and a line ending in the script's input, and keeps the script from printing
  // while any of it is there. So it can't show another prompt that would read the answer.
  // Does neither if the script has printed or ended since the last `poll`, or
  // has printed into a filter since its question. If it isn't ready to read, the answer is left
  // for `tend_offer` to put in. Output that's non-blocking is watched, since it can't be held.
  offer(name: Str, answer: Answer) within forever -> offered | moved_on

  // `given` means that this call put in the answer or a part of it, which happens at most twice.
  // `begun` means that the script has read the first key, and that the offer will be over as soon
  // as it stops reading. An offer is `over` once the script has read it all, or isn't going to.
  tend_offer(name: Str) within forever -> open | given | begun | over

  // Takes back the bytes that the script hasn't read, and returns how many they were.
  end_offer(name: Str) -> Size

  // Asks the script and all that it started to stop, apart from any `tee`. Its offer has to have
  // ended, or its cleanup could read the answer. It takes no other until `tend_stops` has told it.
  stop(name: Str) within forever -> asked

  // Tells the scripts that were asked to stop, and ends them once they have cleaned up or their
  // grace is over. It does only a little at a time, and `wait` returns when more is due.
  tend_stops() within forever -> tended
}
