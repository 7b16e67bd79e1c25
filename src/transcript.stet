// Keeps the last few lines of a script's output, much as a terminal would show them. Blank lines,
// colors and other escape sequences are left out. It also keeps the latest warning, which is a line
// with a destructive wording, until the script gets an answer.
import ./columns
import ./escapes { Action, Erasure, Parser }
import ./wordings

// A line this long loses its first half, so that a script can't use up the memory.
const max_line_bytes = 65_536

pub type Line {
  bytes: List<u8> = [],
  // Where the text that was printed last ends. What's beyond it is left over from earlier text.
  cursor: Size = 0,
  // The line had already been dealt with when it was printed over.
  has_stale_end: Bool = false,
  pub readonly is_cut: Bool = false,
  // Something visible has been added to it since the last `mark_seen`.
  is_new: Bool = false,
  // The script has been given an answer since it printed this.
  pub readonly is_answered: Bool = false,
  // What's left to find of the destructive wordings that begin in the part that was cut.
  begun: List<Text> = [],
}

pub fn is_shown_as_is(char: Char) -> Bool { char == '\t' or not char.is_unsafe_to_print() }

pub fn Line.text(self) -> Text { @text_before(@bytes.size) }

// Returns the line up to each place where a prompt could end, since one may be printed over a
// longer line. What's left of an earlier question isn't a new one.
pub fn Line.prompt_candidates(self) -> List<Text> {
  if @cursor == @bytes.size { return [@text()] }
  if @has_stale_end { [@text_before(@cursor)] } else { [@text_before(@cursor), @text()] }
}

// Returns text that's safe to print. Other bytes are spelled out, and not replaced by one mark, so
// that lines which differ only in those bytes still differ.
fn Line.text_before(self, end: Size) -> Text {
  bytes = @bytes[..end].trim()
  var text = if @is_cut { "[...]" } else { "" }, at = 0
  while at < bytes.size {
    if bytes.decode_char(at) is some((char, size)) and is_shown_as_is(char) {
      text.push_char(char)
      at += size
    } else {
      text.add("\\x{Int(bytes[at]).hex(2)}")
      at += 1
    }
  }

  text
}

fn Line.is_blank(self) -> Bool { @bytes.trim().is_empty() }

fn Line.is_warning(self, destructive: [Text]) -> Bool {
  bytes = @bytes.trim()
  if destructive.is_empty() or bytes.is_empty() { return false }

  // Every line of a flood comes here, and most are their own text.
  if not @is_cut and bytes.all(byte => byte is ' '..='~') {
    return destructive.any(wording => wordings.is_in(wording, bytes))
  }

  text = @text()
  destructive.any(wording => wordings.is_in(wording, text))
    or @begun.any(rest => wordings.is_in(rest, text))
}

// The second half is searched again later, which can only err toward finding a wording.
fn Line.drop_first_half(edit self, destructive: [Text]) {
  text = @text()
  for wording in replace(edit @begun, []) + destructive {
    if wordings.unmatched(wording, text) is some(rest) { @begun.push_unique(rest) }
  }

  lost_bytes = @cursor / 2
  @bytes.remove_range(0, lost_bytes)
  @cursor -= lost_bytes
  @is_cut = true
}

// Gets ready to print at that column.
fn Line.seek(edit self, column: Size) {
  if column == 0 { @begun.clear() }
  if not @is_new and not @is_blank() { @has_stale_end = true }
  @cursor = columns.position(@bytes, column)
  @bytes.grow_to(@cursor, ' ')
}

// A character's first byte takes the place of the whole character that's at the cursor.
fn Line.put(edit self, byte: u8) {
  // Only what's left over beyond the cursor is ever lost.
  claim @bytes.starts_with(old @bytes.first_items(@cursor))
  claim @bytes.size - @cursor <= old (@bytes.size - @cursor)

  if @cursor == @bytes.size { @bytes.push(byte) } else { @bytes.insert(@cursor, byte) }
  @cursor += 1
  if @cursor < @bytes.size and not columns.is_inside_char(@bytes, @cursor - 1) {
    @bytes.remove_range(@cursor, @cursor + columns.position(@bytes[@cursor..], 1))
  }
}

// Blanks the columns from `first` up to `end`, or to the end of the line.
fn Line.erase(edit self, first: Size, end: Size?) {
  if first == 0 and end is none {
    self = Line {}
    return
  }

  cursor_column = columns.width(@bytes[..@cursor])
  start = min(columns.position(@bytes, first), @bytes.size)
  if end is some(column) and columns.position(@bytes, column) < @bytes.size {
    @bytes.replace_range(
      start,
      columns.position(@bytes, column),
      List.filled(column - first, u8(' ')),
    )
  } else {
    @bytes.truncate(start)
  }

  @cursor = min(columns.position(@bytes, cursor_column), @bytes.size)
}

pub type Transcript {
  // How many lines are kept before the last one, whether or not that has ended.
  kept_lines: Size,
  destructive: List<Text>,
  // The latest warning since the last answer, other than what's still in the current line.
  past_warning: Line? = none,
  finished: Deque<Line> = Deque(),
  current: Line = Line {},
  parser: Parser = Parser.new(),
  // The column where more text would go, unless that just follows the last.
  moved_to: Size? = none,
  // Nothing since `mark_asked` has added text, left the line or erased anything.
  pub readonly is_at_question: Bool = false,
}

pub fn Transcript.new(kept_lines: Size, destructive: [Text] = []) -> Transcript {
  Transcript { kept_lines, destructive }
}

// The output may be split anywhere, even inside a character or an escape sequence.
pub fn Transcript.add(edit self, output: [u8]) {
  // No amount of output ends a warning.
  claim if old @past_warning is not none { @past_warning is not none }

  for byte in output { @obey(@parser.read(byte)) }
}

fn Transcript.obey(edit self, action: Action) {
  // A warning is kept before its line is cut, or printing goes back to overwrite it.
  claim if (old @current).is_warning(@destructive) {
    @past_warning == old @current
      or @current.bytes.starts_with(old @current.bytes.first_items(@current.cursor))
        and @current.bytes.size - @current.cursor <= old (@current.bytes.size - @current.cursor)
  }

  match action {
    :print(byte) => @print(byte)
    :end_line => @end_line()
    :carriage_return => (@moved_to, @is_at_question) = (0, false)
    :move_to(column) => @moved_to = column
    :erase(erasure) => {
      @is_at_question = false
      if @columns_to_erase(erasure) is some((first, end)) { @erase(first, end) }
    }
    :nothing => {}
  }
}

// Returns the first column, and the one after the last unless that's the end of the line.
fn Transcript.columns_to_erase(self, erasure: Erasure) -> (Size, Size?)? {
  match erasure {
    // This follows each of `grep`'s colors, and has nothing to erase there.
    :to_end if @moved_to is none and @current.cursor == @current.bytes.size => none
    :to_end => (@column(), none)
    :from_start => (0, @column() + 1)
    :whole_row => (0, none)
    :chars(count) => (@column(), @column() + count)
    :unknown => none
  }
}

fn Transcript.column(self) -> Size {
  @moved_to else columns.width(@current.bytes[..@current.cursor])
}

fn Transcript.erase(edit self, first: Size, end: Size?) {
  // A warning is kept before it's erased.
  claim if (old @current).is_warning(@destructive) { @past_warning == old @current }

  @note_warning()
  @moved_to = @column()
  @current.erase(first, end)
}

fn Transcript.print(edit self, byte: u8) {
  if @moved_to is not none or @current.cursor >= max_line_bytes { @note_warning() }
  if @moved_to.take() is some(column) {
    @current.seek(column)
    @is_at_question = false
  }

  if @current.cursor >= max_line_bytes { @current.drop_first_half(@destructive) }
  @current.put(byte)
  if not byte.is_space() { (@current.is_new, @is_at_question) = (true, false) }
}

fn Transcript.end_line(edit self) {
  claim @past_warning
    == if (old @current).is_warning(@destructive) { some(old @current) } else { old @past_warning }

  (@moved_to, @is_at_question) = (none, false)
  @note_warning()
  line = replace(edit @current, Line {})
  if not line.is_blank() { @finished.push_back(line) }
  if @finished.size > @kept_lines + 1 { _ = @finished.pop_front() }
}

// This has to come before any text leaves the current line.
fn Transcript.note_warning(edit self) {
  if @current.is_warning(@destructive) { @past_warning = @current }
}

// Returns the latest warning that the script has printed since it last got an answer.
pub fn Transcript.warning(self) -> Text? {
  claim (result is not none) == (@past_warning is not none or @current.is_warning(@destructive))

  if @current.is_warning(@destructive) { @current.text() } else { @past_warning?.text() }
}

// Returns whether the last line is one that hasn't been dealt with.
pub fn Transcript.has_news(self) -> Bool {
  if @current.is_blank() { @finished.last()?.is_new else false } else { @current.is_new }
}

pub fn Transcript.mark_asked(edit self) {
  @mark_seen()
  @is_at_question = true
}

fn Transcript.mark_seen(edit self) {
  @current.is_new = false
  if not @finished.is_empty() { @finished[@finished.size - 1].is_new = false }
}

// Adds an answer as a terminal would echo it, which makes it context for the next question.
pub fn Transcript.echo(edit self, answer: Str) {
  // It takes a line of its own if it would overwrite anything that the script printed.
  if @column() < columns.width(@current.bytes.trim_end()) { @end_line() }
  @parser = Parser.new()
  @add("{answer}\n")
  for at in 0..@finished.size { @finished[at].is_answered = true }
  @past_warning = none
  @mark_seen()
}

// Returns the lines that are kept, oldest first. The last one may be unfinished.
pub fn Transcript.lines(self) -> List<Line> {
  var lines = @finished.map(line => line)
  if not @current.is_blank() { lines.push(@current) }
  if lines.size > @kept_lines + 1 { lines.remove(0) }
  lines
}
