// What a session needs from the operating system. pipes.stet provides it.

pub type Ending = exited(Int) | killed(Int) | stopped | not_started(Text)

// `ended` is a script's last event, even if it never started.
pub type Event = output(Text, List<u8>) | ended(Text, Ending)

pub port Scripts {
  // If the script can't be started, `poll` says so.
  start(name: Str, shell_line: Str) within forever -> tried

  // Waits until `poll` may find something. Canceling it loses nothing.
  wait() within forever -> ready

  // Returns what has happened since the last call, without waiting.
  poll() -> List<Event>
}
