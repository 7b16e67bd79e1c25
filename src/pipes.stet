// A script's two pipes: one for its input, and one for all of its output.
//
// This program keeps both ends of both. That lets it read back an answer, and hold up the script's
// output by leaving no room for it.
import net { Conn }

// How much is read from one script in one turn, so that a chatty one can't starve the others.
pub const turn_bytes = 65_536

// Each carriage return or escape code may redraw a 64 KB line, so a turn has at most this many.
const turn_redraws = 256
const redraw_starts = ascii_set("\r\u{1b}")

// The most that a script can enlarge its pipe to, unless root has raised the system's limit.
pub const max_pipe_bytes = 1 << 20

// One page, which a pipe takes whole or not at all. A terminal shows nothing for these bytes.
const filler: [u8; 4096] = [0; 4096]

pub data Pipe { reader: Conn, writer: Conn }

// Returns what's in the pipe now, up to `max_bytes`.
fn Pipe.drain(self, max_bytes: Size) -> List<u8> {
  var bytes = List<u8>()
  while Net.read_some(@reader, edit bytes, max_bytes - bytes.size) is :ok(count) and count > 0 {}
  bytes
}

pub type Pipes {
  pub readonly input: Pipe,
  pub readonly output: Pipe,
  // How much of what's in the output pipe is filler.
  filler_bytes: Size = 0,
  // The script's output that came out with the filler or didn't fit in its turn, and that
  // `take_output` has yet to return.
  unreported: List<u8> = [],
}

pub fn Pipes.new(take input: Pipe, take output: Pipe) -> Pipes { Pipes { input, output } }

// Returns whether the bytes went in. A pipe takes a short line whole, unless the script has filled
// its own input.
pub fn Pipes.write_input(self, bytes: [u8]) -> Bool {
  Net.write_some(@input.writer, bytes) == :sent(bytes.size)
}

pub fn Pipes.has_unread_input(self) -> Bool { Net.peek(@input.reader) is not :quiet }

pub fn Pipes.take_unread_input(self) -> List<u8> { @input.drain(max_pipe_bytes) }

pub fn Pipes.is_held(self) -> Bool { @filler_bytes > 0 }

// Blocks the script's output, but only if there's none that hasn't been reported. The first fill
// flushes out any that there is, and measures the pipe. The second takes as much only if the script
// still hasn't written a byte, and from then on it can't.
pub fn Pipes.hold_if_quiet(edit self) -> Bool {
  capacity = @fill()
  @release()
  if 0 < capacity <= max_pipe_bytes and @unreported.is_empty() and @fill() == capacity {
    return true
  }

  @release()
  false
}

// Fills the output pipe, and returns how much that took. A script can open its own output for
// reading, so the pipe may never fill, and the filler may not all come back.
fn Pipes.fill(edit self) -> Size {
  while @filler_bytes <= max_pipe_bytes
      and Net.write_some(@output.writer, filler) is :sent(count)
      and count > 0 {
    @filler_bytes += count
  }

  @filler_bytes
}

// Takes out any filler, so that the script can print again.
pub fn Pipes.release(edit self) {
  var unread_filler = replace(edit @filler_bytes, 0), drained_bytes = 0
  while unread_filler > 0 and drained_bytes < max_pipe_bytes {
    bytes = @output.drain(unread_filler)
    if bytes.is_empty() { return }
    drained_bytes += bytes.size
    for byte in bytes {
      if byte == 0 { unread_filler -= 1 } else { @unreported.push(byte) }
    }
  }
}

// Returns whether there's output that has left the pipe, so that no wait on the pipe would find it.
pub fn Pipes.has_unreported(self) -> Bool { not @unreported.is_empty() }

pub fn Pipes.has_output(self) -> Bool {
  not @is_held() and (@has_unreported() or Net.peek(@output.reader) is not :quiet)
}

// Reads until `max_bytes` are unreported, and returns a turn's worth of those.
pub fn Pipes.take_output(edit self, max_bytes: Size) -> List<u8> {
  @unreported += @output.drain(max(max_bytes - @unreported.size, 0))
  later = @unreported.split_off(turn_size(@unreported))
  replace(edit @unreported, later)
}

fn turn_size(output: [u8]) -> Size {
  var size = 0
  for _ in 0..turn_redraws {
    at = output[size..].find_in(redraw_starts) else return output.size
    size += at + 1
  }

  size
}

expect turn_size("a\r".repeat(300)) == 512 and turn_size("a\n".repeat(300)) == 600

// The output can't end while this program could still write to it.
pub fn Pipes.let_output_end(self) { Net.close(@output.writer) }

// Only a read finds the end of a pipe, so this keeps whatever it finds instead.
pub fn Pipes.is_at_end_of_output(edit self) -> Bool {
  Net.read_some(@output.reader, edit @unreported, turn_bytes) is not :ok(_)
}
