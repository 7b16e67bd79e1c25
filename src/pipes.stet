// Runs each script as a child process, with one pipe for its input and one for all of its output.
import children { Children }
import exec
import net { Conn }
import tasks
import ./commands { Answer }
import ./scripts { Ending, Event, Scripts }

// How much is read from one script in one turn, so that a chatty one can't starve the others.
const turn_bytes = 65_536

// The most that a script can enlarge its pipe to, unless root has raised the system's limit.
const max_pipe_bytes = 1 << 20

// The number under which a script holds its own input open. It's above those that scripts use.
const spare_descriptor = 63

// How many pipes' worth of descriptors are left over for the rest of the program.
const spare_pipes = 4

// One page, which a pipe takes whole or not at all. A terminal shows nothing for these bytes.
const filler: [u8; 4096] = [0; 4096]

type Pipe { reader: Conn, writer: Conn }

type NoPipe { reason: Text }

fn Pipe.new() -> Pipe {
  match Exec.pipe() {
    :ok(reader, writer) => Pipe { reader, writer }
    :failed(reason) => fail NoPipe { reason: "{reason}" }
  }
}

// Returns what's in the pipe now, up to `max_bytes`.
fn Pipe.drain(self, max_bytes: Size) -> List<u8> {
  var bytes = List<u8>()
  while Net.read_some(@reader, edit bytes, max_bytes - bytes.size) is :ok(count) and count > 0 {}
  bytes
}

// This program keeps both ends of both pipes. That lets it read back an answer, and hold up the
// script's output by leaving no room for it.
type Link {
  input: Pipe,
  output: Pipe,
  // How much of what's in the output pipe is filler.
  filler_bytes: Size = 0,
  // The script's output that came out with the filler, and that `poll` has yet to return.
  unreported: List<u8> = [],
  has_offer: Bool = false,
  // How the script ended, if `poll` has yet to say so.
  ending: Ending? = none,
}

fn Link.has_news(self) -> Bool {
  not @has_offer and (not @unreported.is_empty() or @ending is not none)
}

// Fills the output pipe, and returns how much that took.
fn Link.fill(edit self) -> Size {
  while Net.write_some(@output.writer, filler) is :sent(count) and count > 0 {
    @filler_bytes += count
  }

  @filler_bytes
}

fn Link.remove_filler(edit self) {
  while @filler_bytes > 0 {
    bytes = @output.drain(@filler_bytes)
    if bytes.is_empty() { panic("only this program reads a script's output") }
    for byte in bytes {
      if byte == 0 { @filler_bytes -= 1 } else { @unreported.push(byte) }
    }
  }
}

// Blocks the script's output, but only if there's none that hasn't been reported. The first fill
// flushes out any that there is, and measures the pipe. The second takes as much only if the script
// still hasn't written a byte, and from then on it can't.
fn Link.hold_if_quiet(edit self) -> Bool {
  capacity = @fill()
  @remove_filler()
  if capacity > 0 and @unreported.is_empty() and @fill() == capacity { return true }
  @remove_filler()
  false
}

fn Link.take_output(edit self, max_bytes: Size) -> List<u8> {
  replace(edit @unreported, []) + @output.drain(max_bytes)
}

pub type Pipes {
  processes: Children<Text>,
  // How long a script has to clean up, between SIGTERM and SIGKILL.
  grace: Duration,
  links: Map<Text, Link> = Map(),
  failed_starts: List<Event> = [],
  // These only hold descriptors while the scripts start. Otherwise too large a plan would leave
  // none for waiting on its scripts or for saving the record, and so nobody could be answered.
  reserve: List<Pipe> = [],
}

pub fn Pipes.new(grace: Duration) -> Pipes {
  Pipes { processes: Children<Text>.new(max_queued_bytes: 0), grace }
}

fn Pipes.new_link(edit self) -> Link {
  // Waiting on a script takes as many descriptors as a pipe does.
  while @reserve.size <= @links.size + spare_pipes { @reserve.push(Pipe.new()) }
  Link { input: Pipe.new(), output: Pipe.new() }
}

pub Pipes is Scripts {
  fn start(edit self, name: Str, shell_line: Str) -> Scripts.start {
    link = @new_link() catch e {
      @failed_starts.push(:ended(name, :not_started(e.reason)))
      return :tried
    }

    options = exec.Start {
      input: :conn(link.input.reader.id()),
      output: :conn(link.output.writer.id()),
      error: :same_as_output,
      // Many scripts take the end of their input for the default answer. With a writer of its own,
      // a script never sees that end, even if this program is killed.
      extra_fds: [link.input.writer.id()],
      first_extra_fd: spare_descriptor,
      // A script can't reach the operator's terminal, and a service that it restarts outlives it.
      group: :tree_until_exit,
      input_permit: exec.any_input(),
    }

    started = exec.start(exec.any_shell("/bin/sh", shell_line), options)
    is_new = @processes.add(name, started, stop: exec.StopOptions { grace: @grace })
    if not is_new { panic("a plan's names are all different") }
    @links[name] = link
    :tried
  }

  fn wait(edit self) -> Scripts.wait {
    @reserve.clear()
    if @links.any((_, link) => link.has_news()) or not @failed_starts.is_empty() { return :ready }
    outputs = @links.filter_map((_, link) => {
      if link.has_offer { none } else { some(link.output.reader.id()) }
    })

    _ = tasks.race(() => @processes.wait(), () => Net.wait_for_any(outputs, []))
    :ready
  }

  fn poll(edit self) -> List<Event> {
    var events = replace(edit @failed_starts, [])
    while @processes.next() is some(event) {
      :exited(name, result) = event else panic("the children's streams are all handled here")
      @links[name].ending = ending_of(result.status)
    }

    for name, edit link in @links {
      if link.has_offer { continue }
      output = link.take_output(if link.ending is none { turn_bytes } else { max_pipe_bytes })
      if not output.is_empty() { events.push(:output(name, output)) }
      if link.ending is some(ending) { events.push(:ended(name, ending)) }
    }

    @links.retain((_, link) => link.has_offer or link.ending is none)
    events
  }

  fn offer(edit self, name: Str, answer: Answer) -> Bool {
    process = @processes.child(name) else return false
    edit link = @links[name]
    if link.has_offer {
      panic("a script that's being answered has no question in the queue")
    }

    if Exec.has_ended(process) or not link.hold_if_quiet() { return false }

    line = "{answer}\n"
    if Net.write_some(link.input.writer, line) != :sent(line.size) {
      panic("an empty pipe that has a reader takes a short line whole")
    }

    link.has_offer = true
    true
  }

  fn is_offer_over(self, name: Str) -> Bool {
    link = @links[name]
    link.ending is not none or Net.peek(link.input.reader) is :quiet
  }

  // The order matters: the answer has to be gone before the script can print its next prompt.
  fn end_offer(edit self, name: Str) -> Size {
    edit link = @links[name]
    unread = link.input.drain(max_pipe_bytes)
    link.remove_filler()
    link.has_offer = false
    unread.size
  }

  fn stop(edit self, name: Str) { @processes.stop(name) }
}

fn ending_of(status: exec.ExitStatus) -> Ending {
  match status {
    :exited(code) => :exited(code)
    :killed(signal) => :killed(signal)
    :canceled => :stopped
    :not_runnable => :not_started("its command can't be run")
    :failed(reason) => :not_started("{reason}")
    :timed_out | :too_large | :needs_terminal => panic("a script has no limits and no terminal")
  }
}
