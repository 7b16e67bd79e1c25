// Keeps the last few lines of a script's output, much as a terminal would show them. Blank lines,
// colors and other escape sequences are left out. It also keeps the latest warning, which is a line
// with a destructive wording, until the script gets an answer.
import ./wordings

// A line this long loses its first half, so that a script can't use up the memory.
const max_line_bytes = 65_536

const escape_byte = 0x1b
const bell_byte = 0x07

// These switch between character sets, and are a part of the color codes under tmux and screen.
const shift_out_byte = 0x0e
const shift_in_byte = 0x0f

fn is_left_out(byte: u8) -> Bool {
  byte == 0 or byte == bell_byte or byte == shift_out_byte or byte == shift_in_byte
}

pub type Line {
  bytes: List<u8> = [],
  pub readonly is_cut: Bool = false,
  // Something visible has been added to it since the last `mark_seen`.
  is_new: Bool = false,
  // The script has been given an answer since it printed this.
  pub readonly is_answered: Bool = false,
  // What's left to find of the destructive wordings that begin in the part that was cut.
  begun: List<Text> = [],
}

pub fn is_shown_as_is(char: Char) -> Bool { char == '\t' or not char.is_unsafe_to_print() }

// Returns text that's safe to print. Other bytes are spelled out, and not replaced by one mark, so
// that lines which differ only in those bytes still differ.
pub fn Line.text(self) -> Text {
  bytes = @bytes.trim()
  var text = if @is_cut { "[...]" } else { "" }, at = 0
  while at < bytes.size {
    if bytes.decode_char(at) is some((char, size)) and is_shown_as_is(char) {
      text.push_char(char)
      at += size
    } else {
      text.add("\\x{Int(bytes[at]).hex(2)}")
      at += 1
    }
  }

  text
}

fn Line.is_blank(self) -> Bool { @bytes.trim().is_empty() }

fn Line.is_warning(self, destructive: [Text]) -> Bool {
  bytes = @bytes.trim()
  if destructive.is_empty() or bytes.is_empty() { return false }

  // Every line of a flood comes here, and most are their own text.
  if not @is_cut and bytes.all(byte => byte is ' '..='~') {
    return destructive.any(wording => wordings.is_in(wording, bytes))
  }

  text = @text()
  destructive.any(wording => wordings.is_in(wording, text))
    or @begun.any(rest => wordings.is_in(rest, text))
}

// The second half is searched again later, which can only err toward finding a wording.
fn Line.drop_first_half(edit self, destructive: [Text]) {
  text = @text()
  for wording in replace(edit @begun, []) + destructive {
    if wordings.unmatched(wording, text) is some(rest) { @begun.push_unique(rest) }
  }

  @bytes.remove_range(0, @bytes.size / 2)
  @is_cut = true
}

type Mode = text | escape | control_sequence | control_string

pub type Transcript {
  kept_lines: Size,
  destructive: List<Text>,
  // The latest warning since the last answer, other than what's still in the current line.
  past_warning: Line? = none,
  finished: Deque<Line> = Deque(),
  current: Line = Line {},
  mode: Mode = :text,
  // A carriage return has come, so more text would replace the current line.
  is_at_margin: Bool = false,
  // Nothing since `mark_asked` has added text, left the line or erased anything.
  pub readonly is_at_question: Bool = false,
}

pub fn Transcript.new(kept_lines: Size, destructive: [Text] = []) -> Transcript {
  Transcript { kept_lines, destructive }
}

// The output may be split anywhere, even inside a character or an escape sequence.
pub fn Transcript.add(edit self, output: [u8]) {
  // No amount of output ends a warning.
  claim if old @past_warning is not none { @past_warning is not none }

  for byte in output {
    if byte == '\n' {
      @end_line()
    } else if @mode is :text {
      @add_text(byte)
    } else {
      if @mode is :control_sequence and byte is 'J' | 'K' { @is_at_question = false }
      @mode = @mode.after(byte)
    }
  }
}

fn Mode.after(self, byte: u8) -> Mode {
  if byte == escape_byte { return :escape }
  match self {
    :text => :text
    :escape => match byte {
      '[' => :control_sequence
      ']' => :control_string
      ' '..='/' => :escape
      else => :text
    }
    :control_sequence => if byte is '@'..='~' { :text } else { :control_sequence }
    :control_string => if byte == bell_byte { :text } else { :control_string }
  }
}

fn Transcript.add_text(edit self, byte: u8) {
  // A warning is kept before it's overwritten or cut.
  claim if (old @current).is_warning(@destructive) {
    @past_warning == old @current or @current.bytes.starts_with(old @current.bytes)
  }

  if byte == escape_byte {
    @mode = :escape
  } else if byte == '\r' {
    (@is_at_margin, @is_at_question) = (true, false)
  } else if not is_left_out(byte) {
    if replace(edit @is_at_margin, false) {
      @note_warning()
      @current = Line {}
    }

    if @current.bytes.size == max_line_bytes {
      @note_warning()
      @current.drop_first_half(@destructive)
    }

    @current.bytes.push(byte)
    if not byte.is_space() { (@current.is_new, @is_at_question) = (true, false) }
  }
}

// This ends an escape sequence too, so that a broken one can't hide all the later prompts.
fn Transcript.end_line(edit self) {
  claim @past_warning
    == if (old @current).is_warning(@destructive) { some(old @current) } else { old @past_warning }

  (@mode, @is_at_margin, @is_at_question) = (:text, false, false)
  @note_warning()
  line = replace(edit @current, Line {})
  if not line.is_blank() { @finished.push_back(line) }
  if @finished.size > @kept_lines { _ = @finished.pop_front() }
}

// This has to come before any text leaves the current line.
fn Transcript.note_warning(edit self) {
  if @current.is_warning(@destructive) { @past_warning = @current }
}

// Returns the latest warning that the script has printed since it last got an answer.
pub fn Transcript.warning(self) -> Text? {
  claim (result is not none) == (@past_warning is not none or @current.is_warning(@destructive))

  if @current.is_warning(@destructive) { @current.text() } else { @past_warning?.text() }
}

// Returns whether the last line is one that hasn't been dealt with.
pub fn Transcript.has_news(self) -> Bool {
  if @current.is_blank() { @finished.last()?.is_new else false } else { @current.is_new }
}

pub fn Transcript.mark_asked(edit self) {
  @mark_seen()
  @is_at_question = true
}

fn Transcript.mark_seen(edit self) {
  @current.is_new = false
  if not @finished.is_empty() { @finished[@finished.size - 1].is_new = false }
}

// Adds an answer as a terminal would echo it, which makes it context for the next question.
pub fn Transcript.echo(edit self, answer: Str) {
  if @is_at_margin { @end_line() }
  @mode = :text
  @add("{answer}\n")
  for at in 0..@finished.size { @finished[at].is_answered = true }
  @past_warning = none
  @mark_seen()
}

// Returns the lines that are kept, oldest first. The last one may be unfinished.
pub fn Transcript.lines(self) -> List<Line> {
  var lines = @finished.map(line => line)
  if not @current.is_blank() { lines.push(@current) }
  lines
}
