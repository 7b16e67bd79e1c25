// Reads a script's output a byte at a time, and says what each asks of a terminal. Of the escape
// codes, only those that move to a column or erase do anything.

const escape_byte = 0x1b
const bell_byte = 0x07

// These switch between character sets, and are a part of the color codes under tmux and screen.
const shift_out_byte = 0x0e
const shift_in_byte = 0x0f

// A code's number stops here, as it would at a terminal's last column. It counts from 1.
const last_column = 65_536

// What to blank in the cursor's row. `unknown` is a code for erasing that isn't acted on.
pub type Erasure = to_end | from_start | whole_row | chars(count: Size) | unknown

// Columns count from 0.
pub type Action =
  | print(u8)
  | end_line
  | carriage_return
  | move_to(column: Size)
  | erase(Erasure)
  | nothing

// A control sequence has its number so far, or none if it has anything but digits.
type Mode = text | escape | control_sequence(Size?) | control_string

pub type Parser { mode: Mode = :text }

pub fn Parser.new() -> Parser { Parser {} }

pub fn Parser.read(edit self, byte: u8) -> Action {
  // Nearly every byte is plain text, so that's tested first.
  if @mode is :text and byte >= ' ' { return :print(byte) }

  // This ends an escape code too, so that a broken one can't hide all the later prompts.
  if byte == '\n' {
    @mode = :text
    return :end_line
  }

  if byte == escape_byte {
    @mode = :escape
    return :nothing
  }

  if @mode is :text { return control_char_action(byte) }
  action: Action = if @mode is :control_sequence(number) {
    coded_action(byte, number)
  } else {
    :nothing
  }

  @mode = @mode.after(byte)
  action
}

fn control_char_action(byte: u8) -> Action {
  if byte == '\r' { :carriage_return } else if is_left_out(byte) { :nothing } else { :print(byte) }
}

fn is_left_out(byte: u8) -> Bool {
  byte == 0 or byte == bell_byte or byte == shift_out_byte or byte == shift_in_byte
}

// Returns what a control sequence does, if this byte is its last.
fn coded_action(byte: u8, number: Size?) -> Action {
  match (byte, number) {
    ('G', some(column)) => :move_to(max(column, 1) - 1)
    ('J' | 'K', some(0)) => :erase(:to_end)
    ('J' | 'K', some(1)) => :erase(:from_start)
    ('J' | 'K', some(2)) => :erase(:whole_row)
    ('X', some(count)) => :erase(:chars(max(count, 1)))
    ('J' | 'K' | 'X', _) => :erase(:unknown)
    else => :nothing
  }
}

fn Mode.after(self, byte: u8) -> Mode {
  match self {
    :text => :text
    :escape => match byte {
      '[' => :control_sequence(0)
      ']' => :control_string
      ' '..='/' => :escape
      else => :text
    }
    :control_sequence(some(number)) if byte.is_digit() =>
      :control_sequence(min(number * 10 + Int(byte - '0'), last_column))
    :control_sequence(_) => if byte is '@'..='~' { :text } else { :control_sequence(none) }
    :control_string => if byte == bell_byte { :text } else { :control_string }
  }
}
