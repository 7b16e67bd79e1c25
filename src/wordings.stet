// Finds a wording in a line, even one that's too long to look at all at once. A * stands for any
// text, and nothing else is special, since so many prompts have a question mark.

// Returns what's left of the wording after the parts between its stars that the line has in order,
// or none if it has them all.
pub fn unmatched(wording: Str, line: [u8]) -> Str? {
  var rest = wording, from = 0
  loop {
    (part, later) = rest.cut('*')
    at = line[from..].find_bytes(part) else return rest
    from += at + part.size
    rest = try later
  }
}

pub fn is_in(wording: Str, line: [u8]) -> Bool { unmatched(wording, line) is none }

pub fn is_at_end(wording: Str, line: [u8]) -> Bool {
  (earlier_parts, some(last_part)) = wording.cut_last('*') else return line.ends_with(wording)
  line.strip_suffix(last_part) is some(start) and is_in(earlier_parts, start)
}

expect unmatched("Drop * of * tables?", "Drop 3 of 4 tables? [y/n]") is none
expect unmatched("Drop * of * tables?", "1 of 2: Drop 3") == " of * tables?"
