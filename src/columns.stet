// Counts the columns in a line of output. Every character takes one, and so does a stray byte.

// Returns whether the byte at `at` is a later part of a character, which may be unfinished.
pub fn is_inside_char(line: [u8], at: Size) -> Bool {
  line.get(at) is some(0x80..=0xbf) and line[..at].trim_partial_char().size < at
}

pub fn width(line: [u8]) -> Size {
  var count = 0
  for at in 0..line.size {
    if not is_inside_char(line, at) { count += 1 }
  }

  count
}

// Returns the position of a column's first byte, as if the line went on with spaces.
pub fn position(line: [u8], column: Size) -> Size {
  var at = 0, passed = 0
  while passed < column and at < line.size {
    at += 1
    if not is_inside_char(line, at) { passed += 1 }
  }

  at + column - passed
}

expect width("été\t日") == 5 and width([0xa9, 0xa9, 0xe9, 'a']) == 4
expect [0, 1, 3, 5].map(column => position("été", column)) == [0, 2, 5, 7]
