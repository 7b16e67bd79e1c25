// Makes a script's pipes, and starts it on them.
import exec
import ./keeper
import ./pipes { Pipe, Pipes }

// The number under which a script holds its own input open. It's above those that scripts use.
const spare_descriptor = 63

// How many pipes' worth of descriptors are left over for the rest of the program.
const spare_pipes = 4

pub data NoPipe { reason: Text }

fn new_pipe() -> Pipe {
  match Exec.pipe() {
    :ok(reader, writer) => Pipe { reader, writer }
    :failed(reason) => fail NoPipe { reason: "{reason}" }
  }
}

// Pipes that only hold descriptors while the scripts start. Otherwise too large a plan would leave
// none for waiting on its scripts or for saving the record, and so nobody could be answered.
pub type Reserve { held: List<Pipe> = [] }

pub fn Reserve.new() -> Reserve { Reserve {} }

pub fn Reserve.is_empty(self) -> Bool { @held.is_empty() }

pub fn Reserve.clear(edit self) { @held.clear() }

// Fails unless there are descriptors for one more script, beside those that have been started.
pub fn Reserve.make_pipes(edit self, started_scripts: Size) -> Pipes {
  // Waiting on a script takes as many descriptors as a pipe does.
  while @held.size <= started_scripts + spare_pipes { @held.push(new_pipe()) }
  Pipes.new(new_pipe(), new_pipe())
}

// The child that this starts is the script's outer keeper.
pub fn start(shell_line: Str, pipes: Pipes) -> exec.StartResult {
  options = exec.Start {
    input: :conn(pipes.input.reader.id()),
    output: :conn(pipes.output.writer.id()),
    error: :same_as_output,
    // Many scripts take the end of their input for the default answer. With a writer of its own,
    // a script never sees that end, even if this program is killed.
    extra_fds: [pipes.input.writer.id()],
    first_extra_fd: spare_descriptor,
    // A script can't reach the operator's terminal, and a service that it restarts outlives it.
    group: :tree_until_exit,
    input_permit: exec.any_input(),
    settings: [exec.any_env(keeper.line_variable, shell_line)],
  }

  exec.start(exec.any_shell("/bin/sh", keeper.outer_code), options)
}
