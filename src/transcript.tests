fn Transcript.texts(self) -> List<Text> { @lines().map(line => line.text()) }

fn shown(output: [u8]) -> List<Text> {
  var transcript = Transcript.new(3)
  transcript.add(output)
  transcript.texts()
}

test "the last line needs no line ending" {
  expect shown("one\n\n  \ntwo\r\nReady? ") == ["one", "two", "Ready?"]
  expect shown("1\n2\n3\n4\n5" + each("", "\n")) == ["2", "3", "4", "5"]
}

test "colors, titles and bells are left out" {
  expect shown("\u{1b}[1;31mReady?\u{1b}(B\u{1b}[m\u{7} ") == ["Ready?"]
  expect shown("\u{1b}]0;title\u{7}a\u{1b}]0;title\u{1b}\\b") == ["ab"]
  expect shown("\u{1b}]never closed\nReady?") == ["Ready?"]
}

test "a progress bar leaves only its last state" {
  expect shown("10%\r55%\r100%\r\nReady?") == ["100%", "Ready?"]
}

test "text is overwritten a column at a time" {
  expect shown("Backing up\r\u{1b}[13G[fail]\n") == ["Backing up  [fail]"]
  expect shown("été: 12\rETE\n") == ["ETE: 12"]
  expect shown("10%\r100%\r\n") == ["100%"]
}

test "other codes move and erase nothing, and no code makes a huge line" {
  expect shown("abc\r\u{1b}[" + each("3K", "3J", "?2K", "2C", "A") + "X") == ["Xbc"]
  expect shown("a\u{1b}[{"9".repeat(40)}Gb") == ["a{" ".repeat(65_534)}b"]
}

test "an answer's echo overwrites nothing that the script printed" {
  var transcript = Transcript.new(3)
  transcript.add("Waiting for db1\rGo? ")
  transcript.echo("not now")
  transcript.add("wait\r        \rGo? ")
  transcript.echo("y")
  expect transcript.texts() == ["Go? ing for db1", "not now", "Go? y"]
}

test "bytes that aren't safe to print are spelled out" {
  expect shown([0xe9, 'a', 0x08]) == [`\xe9a\x08`]
  expect shown([0x01, 0x10]) == [`\x01\x10`]
  expect shown("é\t\u{202e}") == ["é\t" + `\xe2\x80\xae`]
}

test "a very long line keeps its end, and is marked" {
  var transcript = Transcript.new(3)
  transcript.add("x".repeat(200_000) + "Ready?")
  [line] = transcript.lines() else panic("there is one line")
  expect line.is_cut() and line.text().ends_with("xReady?") and line.row.bytes.size <= 65_536
}

test "a warning is found on either side of each cut in a long line, and across it" {
  var transcript = Transcript.new(3, ["be REMOVED"])
  start = each(32_768, 65_536, 98_304) - each(0..=10)
  transcript.add("x".repeat(start) + "be REMOVED" + "x".repeat(100_000) + each("", "\n1\n2\n3\n4"))
  expect transcript.warning() is some(line) and line.contains("be REMOVED")
}

test "the parts of a wording may be any distance apart, but have to be in one line" {
  var transcript = Transcript.new(3, ["Drop * of * tables"])
  (long, between) = ("x".repeat(200_000), each("", "\n", "\r"))
  transcript.add("Drop {long} of {long}{between} tables {long}\n")
  expect (transcript.warning() is not none) == (between == "")
}

test "an answer is echoed, and neither it nor blank output is news" {
  var transcript = Transcript.new(3)
  transcript.add("Which? ")
  expect transcript.has_news()
  transcript.echo("blue")
  transcript.add(" \n")
  expect transcript.texts() == ["Which? blue"] and not transcript.has_news()
}

test "a script is at its question until it prints text, leaves the line or erases it" {
  var transcript = Transcript.new(3)
  transcript.add("Restart?")
  transcript.mark_asked()
  transcript.add(" \u{7}\u{1b}[0m")
  expect transcript.is_at_question and not transcript.has_news()
  transcript.add(each(".", "\n", "\r", "\u{1b}[2K", "\u{1b}[2J"))
  expect not transcript.is_at_question
}

test "a spinner that erases itself doesn't make news of the line above" {
  var transcript = Transcript.new(3)
  transcript.add("Restart? ")
  transcript.echo("")
  transcript.add("wait\r    \r")
  expect transcript.texts() == ["Restart?"] and not transcript.has_news()
}

test "any output is safe to print, and reads the same however it's split" (pieces: List<List<u8>>) {
  var transcript = Transcript.new(3)
  for piece in pieces { transcript.add(piece) }
  expect transcript.texts() == shown(pieces.flat_map(piece => piece))
  for text in transcript.texts() {
    for char in text.chars { expect char == '\t' or not char.is_unsafe_to_print() }
  }
}

table Word | text: Str {
  letter   | "a"
  accented | "été"
  wide     | "日本𝄞"
  spaces   | "  "
  tab      | "\t"
  warning  | "DROP"
  its_half | "OP"
}

type Column = Int where 0 <= it <= 12

type Stroke =
  | print(Word)
  | carriage_return
  | move(Column)
  | erase_right
  | erase_left
  | erase_line
  | erase_chars(Column)
  | color

fn Stroke.code(self) -> Text {
  match self {
    :print(word) => word.text
    :carriage_return => "\r"
    :move(column) => "\u{1b}[{column}G"
    :erase_right => "\u{1b}[K"
    :erase_left => "\u{1b}[1K"
    :erase_line => "\u{1b}[2K"
    :erase_chars(count) => "\u{1b}[{count}X"
    :color => "\u{1b}[1;2m\u{f}"
  }
}

// One row of a terminal, with a cell for each column.
type ModelRow { cells: List<Char> = List.filled(200, ' '), cursor: Int = 0 }

fn ModelRow.apply(edit self, stroke: Stroke) {
  match stroke {
    :print(word) => for char in word.text.chars {
      @cells[@cursor] = char
      @cursor += 1
    }
    :carriage_return => @cursor = 0
    :move(column) => @cursor = max(column, 1) - 1
    :erase_right => for at in @cursor..@cells.size { @cells[at] = ' ' }
    :erase_left => for at in 0..=@cursor { @cells[at] = ' ' }
    :erase_line => for edit cell in @cells { cell = ' ' }
    :erase_chars(count) => for at in 0..max(count, 1) { @cells[@cursor + at] = ' ' }
    :color => {}
  }
}

fn text_of(cells: [Char]) -> Text { cells.map(char => "{char}").join("").trim() }

// Each step has a word to print, since most strokes don't.
test "a line reads as it would on a terminal, and any warning that it ever showed counts" (
  steps: [(Stroke, Word?); 16],
) {
  var transcript = Transcript.new(3, ["DROP"]), row = ModelRow {}, warnings = List<Text>()
  for (first, word) in steps {
    for stroke in [first, if word is some(printed) { Stroke.print(printed) } else { :color }] {
      for byte in stroke.code().bytes { transcript.add([byte]) }
      row.apply(stroke)
      line = text_of(row.cells)
      if line.contains("DROP") { warnings.push(line) }
      expect transcript.texts().join("\n") == line
      expect if transcript.warning() is some(kept) {
        warnings.has(kept)
      } else {
        warnings.is_empty()
      }
    }
  }
}
