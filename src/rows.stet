// One row of a terminal, as printing, moving the cursor and erasing leave it. It never wraps.
import ./columns
import ./escapes { Erasure }

// A row this long loses its first half, so that a script can't use up the memory.
const max_row_bytes = 65_536

// Where the next character goes. It's nearly always just after the last, and so needs no column.
pub type Cursor = after_text | at_column(Size)

pub type Row {
  pub readonly bytes: List<u8> = [],
  // The end of the text that was printed last. What's beyond it is left over from earlier text.
  pub readonly text_end: Size = 0,
  pub readonly cursor: Cursor = :after_text,
  // It has lost its start.
  pub readonly is_cut: Bool = false,
}

pub fn Row.new() -> Row { Row {} }

pub fn is_shown_as_is(char: Char) -> Bool { char == '\t' or not char.is_unsafe_to_print() }

pub fn Row.text(self) -> Text { @text_before(@bytes.size) }

pub fn Row.text_without_leftovers(self) -> Text { @text_before(@text_end) }

// Returns text that's safe to print. Other bytes are spelled out, and not replaced by one mark, so
// that rows which differ only in those bytes still differ.
fn Row.text_before(self, end: Size) -> Text {
  bytes = @bytes[..end].trim()
  var text = if @is_cut { "[...]" } else { "" }, at = 0
  while at < bytes.size {
    if bytes.decode_char(at) is some((char, size)) and is_shown_as_is(char) {
      text.push_char(char)
      at += size
    } else {
      text.add("\\x{Int(bytes[at]).hex(2)}")
      at += 1
    }
  }

  text
}

pub fn Row.is_blank(self) -> Bool { @bytes.trim().is_empty() }

pub fn Row.has_leftovers(self) -> Bool { @text_end != @bytes.size }

// It has to be cut before it takes more.
pub fn Row.is_full(self) -> Bool { @text_end >= max_row_bytes }

pub fn Row.has_text_from_cursor(self) -> Bool { @column() < columns.width(@bytes.trim_end()) }

fn Row.column(self) -> Size {
  match @cursor {
    :after_text => columns.width(@bytes[..@text_end])
    :at_column(column) => column
  }
}

pub fn Row.move_to(edit self, column: Size) { @cursor = :at_column(column) }

// Gets ready to print at that column, with spaces for any gap.
pub fn Row.begin_text_at(edit self, column: Size) {
  @text_end = columns.position(@bytes, column)
  @bytes.grow_to(@text_end, ' ')
  @cursor = :after_text
}

// The row differs from `before` at most by having printed on from where its text ended.
pub spec fn Row.has_only_printed_on(self, before: Row) -> Bool {
  is_text_kept = @bytes.starts_with(before.bytes.first_items(before.text_end))
  has_gone_back = @bytes.size - @text_end > before.bytes.size - before.text_end
  is_text_kept and not has_gone_back
}

// A character's first byte takes the place of the whole character that's at the cursor.
pub fn Row.put(edit self, byte: u8) {
  proved require @cursor is :after_text
  claim @has_only_printed_on(old self)

  if @text_end == @bytes.size { @bytes.push(byte) } else { @bytes.insert(@text_end, byte) }
  @text_end += 1
  if @text_end < @bytes.size and not columns.is_inside_char(@bytes, @text_end - 1) {
    @bytes.remove_range(@text_end, @text_end + columns.position(@bytes[@text_end..], 1))
  }
}

pub fn Row.drop_first_half(edit self) {
  lost_bytes = @text_end / 2
  @bytes.remove_range(0, lost_bytes)
  @text_end -= lost_bytes
  @is_cut = true
}

// The columns from `first` up to `end`, or to the end of the row.
pub data Stretch { first: Size, end: Size? = none }

pub fn Stretch.is_whole_row(self) -> Bool { @first == 0 and @end is none }

// Returns none if there's nothing to do.
pub fn Row.stretch_to_erase(self, erasure: Erasure) -> Stretch? {
  match erasure {
    // This follows each of `grep`'s colors, and has nothing to erase there.
    :to_end if @cursor is :after_text and not @has_leftovers() => none
    :to_end => Stretch { first: @column() }
    :from_start => Stretch { first: 0, end: @column() + 1 }
    :whole_row => Stretch { first: 0 }
    :chars(count) => Stretch { first: @column(), end: @column() + count }
    :unknown => none
  }
}

// Blanks those columns, and leaves the cursor in the one that it was in.
pub fn Row.erase(edit self, stretch: Stretch) {
  @move_to(@column())
  if stretch.is_whole_row() {
    self = Row { cursor: @cursor }
    return
  }

  text_end_column = columns.width(@bytes[..@text_end])
  start = min(columns.position(@bytes, stretch.first), @bytes.size)
  if stretch.end is some(column) and columns.position(@bytes, column) < @bytes.size {
    @bytes.replace_range(
      start,
      columns.position(@bytes, column),
      List.filled(column - stretch.first, u8(' ')),
    )
  } else {
    @bytes.truncate(start)
  }

  @text_end = min(columns.position(@bytes, text_end_column), @bytes.size)
}
