// Keeps the last few lines of a script's output, and which of them have been dealt with. It also
// keeps the latest warning, which is a line with a destructive wording, until the script gets an
// answer. escapes.stet and rows.stet work out what each line says.
import ./escapes { Action, Parser }
import ./rows { Row, Stretch }
import ./wordings

pub type Line {
  row: Row = Row.new(),
  // The line had already been dealt with when it was printed over.
  has_stale_end: Bool = false,
  // Something visible has been added to it since the last `mark_seen`.
  is_new: Bool = false,
  // The script has been given an answer since it printed this.
  pub readonly is_answered: Bool = false,
  // What's left to find of the destructive wordings that begin in the part that was cut.
  begun: List<Text> = [],
}

pub fn Line.text(self) -> Text { @row.text() }

pub fn Line.is_cut(self) -> Bool { @row.is_cut }

// Returns the line up to each place where a prompt could end, since one may be printed over a
// longer line. What's left of an earlier question isn't a new one.
pub fn Line.prompt_candidates(self) -> List<Text> {
  if not @row.has_leftovers() { return [@text()] }
  last_printed = @row.text_without_leftovers()
  if @has_stale_end { [last_printed] } else { [last_printed, @text()] }
}

fn Line.is_warning(self, destructive: [Text]) -> Bool {
  bytes = @row.bytes.trim()
  if destructive.is_empty() or bytes.is_empty() { return false }

  // Every line of a flood comes here, and most are their own text.
  if not @row.is_cut and bytes.all(byte => byte is ' '..='~') {
    return destructive.any(wording => wordings.is_in(wording, bytes))
  }

  text = @text()
  destructive.any(wording => wordings.is_in(wording, text))
    or @begun.any(rest => wordings.is_in(rest, text))
}

// The second half is searched again later, which can only err toward finding a wording.
fn Line.drop_first_half(edit self, destructive: [Text]) {
  text = @text()
  for wording in replace(edit @begun, []) + destructive {
    if wordings.unmatched(wording, text) is some(rest) { @begun.push_unique(rest) }
  }

  @row.drop_first_half()
}

fn Line.begin_text_at(edit self, column: Size) {
  if column == 0 { @begun.clear() }
  if not @is_new and not @row.is_blank() { @has_stale_end = true }
  @row.begin_text_at(column)
}

// A line that's all erased is as good as a new one.
fn Line.erase(edit self, stretch: Stretch) {
  @row.erase(stretch)
  if stretch.is_whole_row() { self = Line { row: @row } }
}

pub type Transcript {
  // The most that `lines` returns.
  max_lines: Int,
  destructive: List<Text>,
  // The latest warning since the last answer, other than what's still in the current line.
  past_warning: Line? = none,
  // Blank lines are left out.
  finished: Deque<Line> = Deque(),
  current: Line = Line {},
  parser: Parser = Parser.new(),
  // Nothing since `mark_asked` has added text, left the line or erased anything.
  pub readonly is_at_question: Bool = false,
}

// It keeps that many lines before the last one, whether or not that has ended.
pub fn Transcript.new(earlier_lines: Size, destructive: [Text] = []) -> Transcript {
  Transcript { max_lines: earlier_lines + 1, destructive }
}

// The output may be split anywhere, even inside a character or an escape sequence.
pub fn Transcript.add(edit self, output: [u8]) {
  // No amount of output ends a warning.
  claim if old @past_warning is not none { @past_warning is not none }

  for byte in output { @obey(@parser.read(byte)) }
}

fn Transcript.obey(edit self, action: Action) {
  // A line with a warning is kept, unless all that happens is that printing goes on in it.
  claim if (old @current).is_warning(@destructive) {
    @past_warning == old @current or @current.row.has_only_printed_on((old @current).row)
  }

  match action {
    :print(byte) => @print(byte)
    :end_line => @end_line()
    :carriage_return => {
      @current.row.move_to(0)
      @is_at_question = false
    }
    :move_to(column) => @current.row.move_to(column)
    :erase(erasure) => {
      if @current.row.stretch_to_erase(erasure) is some(stretch) { @erase(stretch) }
      @is_at_question = false
    }
    :nothing => {}
  }
}

fn Transcript.print(edit self, byte: u8) {
  // A warning is kept before printing moves elsewhere in its line, or the line is cut.
  spec is_moving = (old @current).row.cursor is :at_column(_)
  spec is_cutting = (old @current).row.is_full()
  claim if (old @current).is_warning(@destructive) and (is_moving or is_cutting) {
    @past_warning == old @current
  }

  if @current.row.cursor is :at_column(_) or @current.row.is_full() {
    @note_warning()
    @make_ready_to_print()
  }

  @current.row.put(byte)
  if not byte.is_space() { (@current.is_new, @is_at_question) = (true, false) }
}

// Brings the printing to the cursor, and makes room if the line is full.
fn Transcript.make_ready_to_print(edit self) {
  if @current.row.cursor is :at_column(column) {
    @current.begin_text_at(column)
    @is_at_question = false
  }

  if @current.row.is_full() { @current.drop_first_half(@destructive) }
}

fn Transcript.erase(edit self, stretch: Stretch) {
  // A warning is kept before it's erased.
  claim if (old @current).is_warning(@destructive) { @past_warning == old @current }

  @note_warning()
  @current.erase(stretch)
}

fn Transcript.end_line(edit self) {
  claim @past_warning
    == if (old @current).is_warning(@destructive) { some(old @current) } else { old @past_warning }

  @is_at_question = false
  @note_warning()
  line = replace(edit @current, Line {})
  if not line.row.is_blank() { @finished.push_back(line) }

  // This bounds the memory. While the current line is blank, all of the lines come from here.
  if @finished.size > @max_lines { _ = @finished.pop_front() }
}

// This has to come before any text leaves the current line.
fn Transcript.note_warning(edit self) {
  if @current.is_warning(@destructive) { @past_warning = @current }
}

// Returns the latest warning that the script has printed since it last got an answer.
pub fn Transcript.warning(self) -> Text? {
  claim (result is not none) == (@past_warning is not none or @current.is_warning(@destructive))

  if @current.is_warning(@destructive) { @current.text() } else { @past_warning?.text() }
}

// Returns whether the last line is one that hasn't been dealt with.
pub fn Transcript.has_news(self) -> Bool {
  if @current.row.is_blank() { @finished.last()?.is_new else false } else { @current.is_new }
}

pub fn Transcript.mark_asked(edit self) {
  @mark_seen()
  @is_at_question = true
}

fn Transcript.mark_seen(edit self) {
  @current.is_new = false
  if not @finished.is_empty() { @finished[@finished.size - 1].is_new = false }
}

// Adds an answer as a terminal would echo it, which makes it context for the next question.
pub fn Transcript.echo(edit self, answer: Str) {
  // It takes a line of its own if it would overwrite anything that the script printed.
  if @current.row.has_text_from_cursor() { @end_line() }
  @parser = Parser.new()
  @add("{answer}\n")
  for at in 0..@finished.size { @finished[at].is_answered = true }
  @past_warning = none
  @mark_seen()
}

// Returns the lines that are kept, oldest first. The last one may be unfinished.
pub fn Transcript.lines(self) -> List<Line> {
  var lines = @finished.map(line => line)
  if not @current.row.is_blank() { lines.push(@current) }

  // The current line may make one too many. The oldest is still kept in `finished`, since it's
  // needed again if the current one is erased.
  if lines.size > @max_lines { lines.remove(0) }
  lines
}
