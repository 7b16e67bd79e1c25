// Finds a wording anywhere in a line, even one that's too long to look at all at once.

// Returns what's left of the wording after the parts between its stars that the line has in order,
// or none if it has them all.
pub fn unmatched(wording: Str, line: [u8]) -> Str? {
  var rest = wording, from = 0
  loop {
    (part, later) = rest.cut('*')
    at = line[from..].find_bytes(part) else return rest
    from += at + part.size
    rest = try later
  }
}

pub fn is_in(wording: Str, line: [u8]) -> Bool { unmatched(wording, line) is none }

expect unmatched("Drop * of * tables?", "Drop 3 of 4 tables? [y/n]") is none
expect unmatched("Drop * of * tables?", "1 of 2: Drop 3") == " of * tables?"
