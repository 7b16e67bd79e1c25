// Reads a line that the operator has typed.
import ./desk { Choice }
import ./patterns { Pattern }

// With its line ending, an answer has to fit in one atomic write to a pipe.
const max_answer_bytes = 4095

// A terminal drops whatever is typed beyond this, so a line of this size may have been longer.
const terminal_line_bytes = 4095

// An answer is one line. A script could take a control character for the start of a second one.
pub type Answer = Text
  where it.size <= max_answer_bytes and it.bytes.all(b => b >= ' ' and b != 127)

pub type Command =
  | answer(numbers: List<Int>, choice: Choice, text: Answer)
  | list
  | show(number: Int)
  | vary(Pattern)
  | unvary(Pattern)
  | patterns
  | scripts
  | tail(Text)
  | queue(Text)
  | stop(Text)
  | quit
  | help

const pattern_rule: Text = "A pattern {patterns.requirement}."

pub table Mistake | message: Str {
  unknown         | "That isn't a command. An answer looks like \"1: yes\", and \"help\" has the rest."
  not_utf8        | "That line isn't UTF-8."
  cut_short       | "That line is too long for the terminal, which may have cut it."
  bad_answer      | "An answer can have no control characters, and at most 4,095 bytes."
  bad_pattern     | pattern_rule
}

pub const help = """
  3: TEXT                  answer the scripts that were listed under [3]
  3 only NAME...: TEXT     answer just these, of those
  3 except NAME...: TEXT   answer all but these, which keep waiting
  3:                       answer with an empty line
  1 2 5: TEXT              answer several listings at once, but a destructive question alone.
                           "only" or "except" can follow the numbers
  list, or just Enter      show every question that's waiting
  show 3                   show the lines of each script in [3], as it printed them
  vary PATTERN             let grouped lines differ in its slots: \{name}, \{number} or \{word},
                           as in "vary done in \{number}s"
  unvary PATTERN           remove a pattern
  vary                     show the patterns
  scripts                  show what each script is doing
  tail NAME                show the last lines that a script printed
  queue NAME               make a question of a prompt that wasn't declared
  stop NAME                stop a script
  quit                     stop them all
  """

const blanks = ascii_set(" \t")
const separators = ascii_set(" \t,")

pub fn parse(bytes: [u8], is_from_terminal: Bool = false) -> Command {
  if is_from_terminal and bytes.size >= terminal_line_bytes { fail Mistake.cut_short }
  line = bytes.utf8() else fail Mistake.not_utf8

  // A pattern may have colons and commas, so it's taken before the line is split at those.
  (verb, rest) = line.trim_start_chars(blanks).cut_in(blanks)
  if verb is "vary" | "unvary" and rest is some(source) and not source.is_blank() {
    pattern = patterns.parse(source) else fail Mistake.bad_pattern
    return if verb == "vary" { :vary(pattern) } else { :unvary(pattern) }
  }

  (head, tail) = line.cut(':')
  words: List<Text> = head.split_in(separators).filter(word => word != "").map(word => Text(word))
  if tail is some(text) { return parse_answer(words, text) }

  match words {
    [] | ["list"] => :list
    ["show", number] => :show(number.to_int() else fail Mistake.unknown)
    ["vary"] => :patterns
    ["scripts"] => :scripts
    ["tail", name] => :tail(name)
    ["queue", name] => :queue(name)
    ["stop", name] => :stop(name)
    ["quit"] => :quit
    ["help"] => :help
    else => fail Mistake.unknown
  }
}

fn parse_answer(words: [Text], typed: Str) -> Command {
  // After "only" or "except", even a number is a script's name.
  end = words.find_where(word => word is "only" | "except") else words.size
  numbers = words[..end].map(word => word.to_int() else fail Mistake.unknown)
  if numbers.is_empty() { fail Mistake.unknown }
  choice: Choice = match words[end..] {
    [] => :everyone
    ["only", _, ..] => :only(words[end + 1..])
    ["except", _, ..] => :except(words[end + 1..])
    else => fail Mistake.unknown
  }

  text = Answer.of(typed.trim_prefix(" ")) else fail Mistake.bad_answer
  :answer(Set.of(numbers).keys(), choice, text)
}
