import ./transcript { Transcript }

const usual_prompts: List<Prompt> = [
  Prompt { wording: "Restart?" },
  Prompt { wording: "Drop *?", destructive: true },
]

fn spot_in(output: Str, declared: [Prompt] = usual_prompts) -> Ask? {
  var printed = Transcript.new(9, destructive_wordings(declared))
  printed.add(output)
  spot(declared, printed.lines(), printed.warning())
}

fn matches(wording: Wording, line: Str) -> Bool { Prompt { wording }.matches(line) }

test "a prompt has to end the line" {
  expect matches("Restart? [y/n] ", "Restart? [y/n]")
  expect matches("Restart? [y/n]", "03:00:01 Checking... Restart? [y/n]")
  expect not matches("Restart? [y/n]", "Restart? [y/n] skipped")
  expect not matches("Restart? [y/n]", "restart? [y/n]")
}

test "only a star is special" {
  expect matches("Drop * tables?", "Drop 12 old tables?")
  expect not matches("Continue?", "Continue.")
  expect not matches("[yn]", "y")
  expect matches(`Use C:\*?`, `Use C:\data?`)
}

test "a line that matches nothing isn't a prompt" {
  expect spot_in("Copying files", [Prompt { wording: "Continue?" }]) is none
  expect spot_in("Continue?", []) is none
}

test "a broad declaration doesn't hide a destructive one, in either order" {
  broad = Prompt { wording: "?", context_lines: 3 }
  drop = Prompt { wording: "Drop *?", destructive: true, context_lines: 0 }
  declared = each([broad, drop], [drop, broad])
  (line, kind) = each(("Drop users?", Kind.destructive), ("Continue?", Kind.ordinary))
  expect spot_in("a\nb\nc\nd\n{line}", declared) is some(ask)
    and ask.kind == kind
    and ask.context == ["b", "c", "d"]
}

test "a prompt is spotted with or without a line ending, with the lines before it" {
  expect spot_in("a\nb\nc\nRestart?" + each("", " ", "\n", "\r\n\n"))
    == Ask { wording: "Restart?", context: ["b", "c"], kind: :ordinary, prompts: ["Restart?"] }
  expect spot_in("Drop users? ")
    == Ask { wording: "Drop users?", context: [], kind: :destructive, prompts: ["Drop *?"] }
}

test "only the last line can be a prompt" { expect spot_in(each("", "Restart?\nNo need")) is none }

test "a question with a line that was cut isn't grouped" {
  long = "x".repeat(70_000)
  expect spot_in(each("Keep {long} Restart?", "{long}\nRestart?"))?.kind == :too_long
  expect spot_in("Drop {long} Restart?")?.kind == :destructive
  expect spot_in("{long}\na\nb\nRestart?")?.kind == :ordinary
}

test "a destructive wording counts even if it doesn't end the line" {
  expect spot_in("Drop users? Restart? ")?.kind == :destructive
  expect spot_in("Drop users? [y/n] ") is none
}

test "a destructive wording counts even if it's above the context" {
  expect spot_in("Drop users?\na\nb\nc\nRestart? ")?.kind == :destructive
}

test "a warning is shown unless one of the question's own lines has one" {
  expect spot_in("Drop a?\nDrop b?\n1\n2\nRestart?")?.warning == "Drop b?"
  expect spot_in("Drop a?\nDrop b?\n1\nRestart?")?.warning is none
  expect spot_in("Drop a?\n1\n2\nDrop b?")?.warning is none
}

test "a warning in the context that was answered doesn't explain a later one" {
  var printed = Transcript.new(9, destructive_wordings(usual_prompts))
  printed.add("Drop a? ")
  printed.echo("y")
  printed.add("Drop b?\rRestart?")
  expect spot(usual_prompts, printed.lines(), printed.warning()) == Ask {
    wording: "Restart?",
    context: ["Drop a? y"],
    kind: :destructive,
    warning: "Drop b?",
    prompts: ["Restart?"],
  }
}

test "a prompt is spotted over any line, and under a status that's put before it" {
  under: Text = each("", "é".repeat(40), "x".repeat(65_536), "x".repeat(70_000))
  back = each("\r", "\r\u{1b}[K", "\u{1b}[2K\r", "\u{1b}[1G\u{1b}[0J", "\u{1b}[5G")
  expect spot_in(under + back + "Restart? ")?.prompts == ["Restart?"]
  expect spot_in(under + back + "Drop it? ")?.kind == :destructive
  expect spot_in("[    ] Restart? \r[wait]")?.wording == "[wait] Restart?"
}

test "a line that was cut is too long to compare until it's erased" {
  long = "x".repeat(70_000)
  expect spot_in("{long}\rdone\nRestart?")?.kind == :too_long
  expect spot_in("{long}\r\u{1b}[Kdone\nRestart?")?.kind == :ordinary
}

test "what's left of a question that was printed over isn't a new one" {
  var printed = Transcript.new(9)
  printed.add("Step 1 of 2: Restart? ")
  printed.mark_asked()
  printed.add("\rSkipping\rSkipped.")
  expect spot([Prompt { wording: "Restart?" }], printed.lines(), none) is none
  printed.add("\rRestart? ")
  expect spot([Prompt { wording: "Restart?" }], printed.lines(), none) is not none
}

// What terminals' descriptions and `grep` use to begin and end a color.
table Color      | code: Str {
  red            | "\u{1b}[31m"
  indexed        | "\u{1b}[38;5;196m"
  direct         | "\u{1b}[38:2::255:0:0m"
  grep           | "\u{1b}[01;31m\u{1b}[K"
  xterm_reset    | "\u{1b}(B\u{1b}[m"
  tmux_reset     | "\u{1b}[m\u{f}"
  tmux_alternate | "\u{1b}[0;1m\u{e}"
  padded_reset   | "\u{1b}[m\u{f}\u{0}\u{0}"
}

table Output | text: Str {
  ordinary   | "été: ok\nRestart? "
  ended      | "Restart?\r\n"
  risky      | "Drop users? "
  warned     | "Drop a?\n1\n2\nRestart?"
  redrawn    | "Drop a?\rRestart?"
  no_prompt  | "Restart? No"
}

test "colors anywhere in the output change nothing about what's asked" (
  output: Output,
  colors: [Color?; 24],
) {
  var colored = ""
  for at, char in output.text.char_list() {
    colored.push_char(char)

    // `grep` adds the code that erases to the right, which at the margin erases the whole line.
    if char != '\r' or colors[at] != :grep { colored.add(colors[at]?.code else "") }
  }

  expect spot_in(colored) == spot_in(output.text)
}

const awkward_pieces: List<Text> = [
  "a",
  "é",
  " ",
  "\t",
  "\r",
  "\n",
  "*",
  "\\",
  "\u{0}",
  "\u{7}",
  "\u{8}",
  "\u{b}",
  "\u{c}",
  "\u{1b}[1m",
  "\u{7f}",
  "\u{85}",
  "\u{a0}",
  "\u{200c}",
  "\u{200f}",
  "\u{2028}",
]

test "any wording that's accepted is spotted when a script prints it" {
  for first in awkward_pieces {
    for second in awkward_pieces {
      for third in awkward_pieces {
        wording = Wording.of(first + second + third) else continue
        declared = [Prompt { wording, destructive: true }]
        var printed = Transcript.new(9, destructive_wordings(declared))
        printed.add(wording)
        expect spot(declared, printed.lines(), none)?.kind == :destructive
        expect printed.warning() is not none
      }
    }
  }

  expect Wording.of(each("é\ta", "a\u{a0}?", "a\u{200c}b", " a ")) is not none
}

// The claims take `matches` and `marks_destructive` on trust, so this checks them against the
// README.
fn fits(wording: [u8], line: [u8]) -> Bool {
  first = wording.first() else return line.is_empty()
  if first == '*' {
    return fits(wording[1..], line) or not line.is_empty() and fits(wording, line[1..])
  }

  line.first() == first and fits(wording[1..], line[1..])
}

// Returns every text of one to `size` characters, from those that a pattern might treat specially.
fn all_texts(size: Size) -> List<Text> {
  letters: List<Text> = ["a", "*", "?", "\\", "[", "]"]
  if size <= 1 { return letters }
  letters + all_texts(size - 1).flat_map(start => letters.map(letter => start + letter))
}

test "every short wording matches just the lines that it should" {
  lines = all_texts(3)
  for wording in all_texts(3) {
    prompt = Prompt { wording, destructive: true }
    for line in lines {
      expect prompt.matches(line) == fits("*{wording}", line)
      expect prompt.marks_destructive(line) == fits("*{wording}*", line)
    }
  }
}
