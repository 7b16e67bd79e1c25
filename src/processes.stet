// Reads from /proc what a script's processes are waiting for, and where their output goes.
import io
import unix

// What a descriptor leads to. `ours` is one of a script's two pipes, and `pipe` is any other.
pub type Route = ours | pipe(inode: Int) | elsewhere

pub data Process {
  pid: Int,
  // The pids of its parent, that one's parent and so on, as far as the script's shell.
  ancestors: List<Int> = [],
  input: Route? = none,
  // Its standard output and standard error, if they're open.
  outputs: List<Route> = [],
  // The pipes that it can write to by other descriptors, and that are a relative's input.
  side_outputs: List<Route> = [],
  // A write to our pipe would fail if that were full, in place of waiting.
  has_non_blocking_output: Bool = false,
  // What its threads are asleep on. For a poll, which can't be seen into, that's its input.
  asleep_on: List<Route> = [],
  // Those threads' system calls, with their arguments, which tell one wait for input from another.
  input_calls: List<Text> = [],
  is_running: Bool = false,
  // It reads a byte at a time, as a shell does, and so may stop after one key.
  may_want_one_key: Bool = false,
  // These count every file, and the children that it has waited for.
  bytes_read: Int = 0,
  bytes_written: Int = 0,
}

// Returns whether it may be asleep on the script's input. One that polls other files can't be told
// from one that is.
pub fn Process.is_waiting_for_input(self) -> Bool { @asleep_on.has(:ours) }

// A script's shell and its descendants. One that belongs to another user, as under sudo, is hidden.
pub data Family { members: List<Process>, has_hidden: Bool = false }

type CallKind = read | bulk_read | select | poll | other

// The system calls that wait for input.
table x86_call(number: Int) -> CallKind {
  0                             => :read
  19 or 275                     => :bulk_read
  23 or 270                     => :select
  7 or 232 or 271 or 281 or 441 => :poll
  else                          => :other
}

table arm_call(number: Int) -> CallKind {
  63              => :read
  65 or 76        => :bulk_read
  72              => :select
  22 or 73 or 441 => :poll
  else            => :other
}

type Machine = x86_64 | aarch64

// The descriptors that a thread's call waits on, if any. `max_bytes` is none if the thread isn't in
// a plain read.
data SystemCall { descriptors: List<Int>, max_bytes: Int? = none }

// Returns what a thread is asleep on, given its line from /proc, or none if it's running. A line
// that begins with -1 is for a pause outside any call, such as a page fault.
fn parse_system_call(machine: Machine, line: Str) -> SystemCall? {
  words = line.words().list()
  number = try words.first()?.parse_digits(10)
  arguments = words[1..].map(word => word.trim_prefix("0x").parse_digits(16) else -1)
  [first, _, third, ..] = arguments else return SystemCall { descriptors: [] }
  kind = if machine is :x86_64 { x86_call(number) } else { arm_call(number) }
  match kind {
    :read => SystemCall { descriptors: [first], max_bytes: third }
    :bulk_read => SystemCall { descriptors: [first] }
    // Its argument is one more than the highest descriptor, and with none it's just a sleep.
    :select if first > 0 => SystemCall { descriptors: [0, first - 1] }
    :poll => SystemCall { descriptors: [0] }
    :select | :other => SystemCall { descriptors: [] }
  }
}

table is_fork_call(machine: Machine, number: Int) -> Bool {
  :x86_64  | 56..=58 or 435 => true
  :aarch64 | 220 or 435     => true
  _        | _              => false
}

// A shell's timed read polls first, which doesn't show how much it will then read.
fn is_shell(pid: Int) -> Bool {
  command = read_entry("/proc/{pid}/cmdline") else return false
  command.cut(0).0.split('/').last() is some("sh" | "ash" | "bash" | "ksh" | "mksh" | "zsh")
}

// Returns what follows "NAME:" on one of the lines.
fn field(text: Str, name: Str) -> Str? {
  text.lines().first_where(line => line.cut(':').0 == name)?.cut(':').1?.trim()
}

data File { mount: Int, inode: Int }
data Descriptor { file: File, flags: Int }

const access_flags = 0o3
const write_only = 0o1
const non_blocking = 0o4000

// Returns none if the descriptor is closed, or can't be seen.
fn descriptor(pid: Int, number: Int) -> Descriptor? {
  info = try read_entry("/proc/{pid}/fdinfo/{number}")
  Descriptor {
    file: File {
      mount: try field(info, "mnt_id")?.to_int(),
      inode: try field(info, "ino")?.to_int(),
    },
    flags: try field(info, "flags")?.parse_digits(8),
  }
}

// A process may end at any moment, so a failure is only something that can't be seen.
fn read_entry(path: Path) -> Text? {
  bytes = io.read(path) catch _ { return none }
  bytes.utf8_lossy()
}

fn numbers_in(folder: Path) -> List<Int> {
  names = io.list_names(folder) catch _ { return [] }
  names.filter_map(name => name.to_int())
}

fn children_of(pid: Int, threads: [Int]) -> List<Int> {
  threads.flat_map(thread => {
    pids = read_entry("/proc/{pid}/task/{thread}/children") else ""
    pids.words().filter_map(word => word.to_int())
  })
}

pub fn children(pid: Int) -> List<Int> { children_of(pid, numbers_in("/proc/{pid}/task")) }

// Returns the script's shell, if it's there, given its outer keeper. A keeper has one thread.
fn shell_below(keeper: Int) -> Int? {
  inner = try children_of(keeper, [keeper]).first()
  children_of(inner, [inner]).first()
}

// `in_kernel` is a sleep that no signal interrupts, as on a disk. `ended` means that it has exited,
// and its parent has yet to wait for it.
pub type State = running | in_kernel | asleep | frozen | ended

pub data Status {
  pid: Int,
  // As `ps` shows it. For a program with a #! line, that's its own name and not its interpreter's.
  name: Text,
  parent: Int,
  start_time: Int,
  state: State,
  // It's still running its parent's program.
  is_fork: Bool,
}

const fork_flag = 0x40

pub fn status(pid: Int) -> Status? { parse_status(try read_entry("/proc/{pid}/stat")) }

// A name may have spaces and brackets in it.
fn parse_status(line: Str) -> Status? {
  (start, rest) = line.cut_last(')')
  (pid, name) = start.cut('(')
  fields = (try rest).words().list()
  state: State = match try fields.first() {
    "R" => :running
    "D" => :in_kernel
    "T" | "t" => :frozen
    "Z" if fields.get(17) == "1" => :ended  // Other threads can outlive the first.
    else => :asleep
  }

  Status {
    pid: try pid.trim().to_int(),
    name: try name,
    parent: try fields.get(1)?.to_int(),
    start_time: try fields.get(19)?.to_int(),
    state,
    is_fork: ((try fields.get(6)?.to_int()) & fork_flag) != 0,
  }
}

// A thread that has just been woken still shows the call that it slept in.
fn is_asleep(pid: Int, thread: Int) -> Bool {
  line = read_entry("/proc/{pid}/task/{thread}/stat") else return false
  parse_status(line)?.state is some(:asleep | :frozen | :ended)
}

fn descriptors(pid: Int) -> List<Descriptor> {
  numbers_in("/proc/{pid}/fdinfo").filter_map(number => descriptor(pid, number))
}

fn files_open_for_writing(pid: Int) -> List<File> {
  descriptors(pid).filter(open => (open.flags & access_flags) == write_only).map(open => open.file)
}

pub type Observer {
  machine: Machine?,
  // In any mode, since the runtime later opens the terminal again just for writing.
  inherited: List<File>,
  our_pipes: Set<File> = Set(),
  // Every pipe has the same mount.
  pipe_mount: Int? = none,
}

// Call this before any script's pipes are made, and `find_pipes` once they all have been.
pub fn Observer.new() -> Observer {
  machine = if unix.Process.uname(:machine) is :ok(name) { Machine.from_name(name) } else { none }
  Observer { machine, inherited: descriptors(unix.Process.pid()).map(open => open.file) }
}

pub fn Observer.find_pipes(edit self) {
  pipes = files_open_for_writing(unix.Process.pid()).filter(file => not @inherited.has(file))
  @our_pipes = Set.of(pipes)
  @pipe_mount = pipes.first()?.mount
}

// Returns false if the process is asleep on something other than a fork, or can't be seen.
pub fn Observer.may_be_forking(self, pid: Int) -> Bool {
  machine = @machine else return false
  line = read_entry("/proc/{pid}/syscall") else return false
  number = line.words().first()?.to_int() else return true  // It's running.
  is_fork_call(machine, number)
}

fn Observer.route(self, file: File) -> Route {
  if @our_pipes.has(file) {
    :ours
  } else if file.mount == @pipe_mount {
    :pipe(file.inode)
  } else {
    :elsewhere
  }
}

// On a system that shows too little, the whole family is hidden.
pub fn Observer.look(self, keeper: Int) -> Family {
  shell = shell_below(keeper) else return Family { members: [], has_hidden: true }
  var members = List<Process>()
  var has_hidden = false
  var unvisited: List<Process> = [Process { pid: shell }]
  while unvisited.pop() is some(found) {
    pid = found.pid
    threads = numbers_in("/proc/{pid}/task")
    for child in children_of(pid, threads) {
      unvisited.push(Process { pid: child, ancestors: [pid] + found.ancestors })
    }

    if @examine(found, threads) is some(process) {
      members.push(process)
    } else if read_entry("/proc/{pid}/cmdline") is some(command) and command != "" {
      has_hidden = true  // One that has ended has no command.
    }
  }

  @find_side_outputs(edit members)
  Family { members, has_hidden: has_hidden or members.is_empty() }
}

// A script may send its output to a log, and keep another descriptor for its prompts.
fn Observer.find_side_outputs(self, edit members: List<Process>) {
  inputs = members.filter_map(process => process.input).filter(route => route is :pipe(_))
  if inputs.is_empty() { return }
  for edit process in members {
    written = files_open_for_writing(process.pid).map(file => @route(file))
    process.side_outputs =
      written.filter(route => inputs.has(route) and not process.outputs.has(route))
  }
}

fn Observer.examine(self, found: Process, threads: [Int]) -> Process? {
  if @our_pipes.is_empty() { return none }
  pid = found.pid
  var numbers = List<Int>()
  var input_calls = List<Text>()
  var is_running = false
  var may_want_one_key = false
  for thread in threads {
    line = read_entry("/proc/{pid}/task/{thread}/syscall") else {
      if thread == pid { return none }
      continue
    }

    match parse_system_call(try @machine, line) {
      some(call) if call.descriptors.is_empty() => {}
      some(call) if is_asleep(pid, thread) => {
        for number in call.descriptors { numbers.push_unique(number) }
        input_calls.push(line)
        may_want_one_key = if call.max_bytes is some(count) { count == 1 } else { is_shell(pid) }
      }
      else => is_running = true
    }
  }

  // These are read last, so they include all that it did before it was seen asleep.
  counts = try read_entry("/proc/{pid}/io")
  outputs = [1, 2].filter_map(number => descriptor(pid, number))
  Process {
    ..found,
    input: @routes(pid, [0]).first(),
    outputs: outputs.map(open => @route(open.file)),
    has_non_blocking_output: outputs.any(open => {
      @our_pipes.has(open.file) and (open.flags & non_blocking) != 0
    }),
    asleep_on: @routes(pid, numbers),
    input_calls,
    is_running,
    may_want_one_key,
    bytes_read: try field(counts, "rchar")?.to_int(),
    bytes_written: try field(counts, "wchar")?.to_int(),
  }
}

fn Observer.routes(self, pid: Int, numbers: [Int]) -> List<Route> {
  numbers.filter_map(number => descriptor(pid, number)).map(open => @route(open.file))
}
