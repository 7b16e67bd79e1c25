// Decides whether a script's output ends in one of the declared prompts.
import json { Json }
import ./desk { Ask, Kind }
import ./rows
import ./transcript { Line }
import ./wordings

// A prompt that the operator has declared. In its wording, * stands for any text.
pub data Prompt is Json { wording: Wording, destructive: Bool = false, context_lines: Size = 2 }

type Wording = Text
  where is_wording(it),
    "must be one line that isn't blank, with no color codes or control characters"

// A script's lines never have such characters, so a destructive wording with one would mark
// nothing.
fn is_wording(text: Str) -> Bool {
  not text.is_blank() and text.char_list().all(char => rows.is_shown_as_is(char))
}

// The wording has to end the line, but may follow a timestamp or an unfinished "Checking...".
pub fn Prompt.matches(self, line: Str) -> Bool { wordings.is_at_end(@wording.trim(), line) }

fn Prompt.matches_any(self, candidates: [Text]) -> Bool { candidates.any(text => @matches(text)) }

// A destructive wording counts anywhere in a line, so "Drop *?" covers "Drop logs? [y/n]" even if
// it's a broad "[y/n]" that spots that line.
pub fn Prompt.marks_destructive(self, line: Str) -> Bool {
  @destructive and wordings.is_in(@wording.trim(), line)
}

pub fn destructive_wordings(declared: [Prompt]) -> List<Text> {
  declared.filter(prompt => prompt.destructive).map(prompt => Text(prompt.wording.trim()))
}

// The claims on `spot` and `assume` spell this rule out for themselves, so that they check it.
fn is_destructive(declared: [Prompt], line: Str, warning: Text?) -> Bool {
  warning is not none or declared.any(prompt => prompt.marks_destructive(line))
}

// Returns the warning, unless the lines that are shown already say why their question is
// destructive.
fn warning_above(declared: [Prompt], shown: [Line], warning: Text?) -> Text? {
  is_explained = shown.any(line => {
    not line.is_answered and declared.any(prompt => prompt.marks_destructive(line.text()))
  })

  if is_explained { none } else { warning }
}

// Returns what a script is asking, if the last of its lines is a declared prompt. `warning` is its
// latest one that no answer has followed.
pub fn spot(declared: [Prompt], lines: [Line], warning: Text?) -> Ask? {
  claim if result is some(ask) and ask.kind is :ordinary {
    every prompt in declared { not prompt.marks_destructive(ask.wording) }
  }

  // The answer could be to any prompt that the script has printed since its last one.
  claim if result is some(ask) and warning is not none { ask.kind is :destructive }

  claim (result is not none)
    == (lines.last() is some(line)
      and declared.any(prompt => prompt.matches_any(line.prompt_candidates())))

  // The question is the script's last lines, in order.
  claim if result is some(ask) {
    ask.context.size < lines.size
      and ask.wording == lines[lines.size - 1].text()
      and every at, text in ask.context {
        text == lines[lines.size - 1 - ask.context.size + at].text()
      }
  }

  // It names just the prompts that match it.
  claim if result is some(ask) {
    every prompt in declared {
      ask.prompts.has(prompt.wording)
        == prompt.matches_any(lines[lines.size - 1].prompt_candidates())
    }
  }

  // It has as much context as the most careful matching prompt asks for, if there is that much.
  claim if result is some(ask) {
    (every prompt in declared {
      if prompt.matches_any(lines[lines.size - 1].prompt_candidates()) {
        ask.context.size >= min(prompt.context_lines, lines.size - 1)
      }
    })
      and declared.any(
        prompt => prompt.matches_any(lines[lines.size - 1].prompt_candidates())
          and ask.context.size <= prompt.context_lines
      )
  }

  // It may be grouped unless it's destructive, or a part of what would be compared is missing.
  claim if result is some(ask) {
    is_marked_or_warned =
      declared.any(prompt => prompt.marks_destructive(ask.wording)) or warning is not none
    is_cut = any at in lines.size - 1 - ask.context.size..lines.size { lines[at].is_cut() }
    ask.kind
      == if is_marked_or_warned {
        Kind.destructive
      } else if is_cut {
        Kind.too_long
      } else {
        Kind.ordinary
      }
  }

  last_line = try lines.last()
  (wording, candidates) = (last_line.text(), last_line.prompt_candidates())
  matching = declared.filter(prompt => prompt.matches_any(candidates))

  // If several prompts match, the most careful reading wins, whatever their order.
  widest = try matching.max_by(prompt => prompt.context_lines)
  context = lines[..lines.size - 1].last_items(widest.context_lines)
  shown = lines.last_items(context.size + 1)
  kind: Kind = if is_destructive(declared, wording, warning) {
    :destructive
  } else if shown.any(line => line.is_cut()) {
    :too_long
  } else {
    :ordinary
  }

  Ask {
    wording,
    context: context.map(line => line.text()),
    kind,
    warning: warning_above(declared, shown, warning),
    prompts: matching.map(prompt => Text(prompt.wording)),
  }
}

// Takes a script's last line for a question, because the operator says that it's one.
pub fn assume(declared: [Prompt], lines: [Line], warning: Text?) -> Ask {
  claim result.kind is not :ordinary
  claim (result.kind is :destructive)
    == (warning is not none or declared.any(prompt => prompt.marks_destructive(result.wording)))

  var context = lines.map(line => line.text())
  wording = context.pop() else "(it has printed nothing)"
  kind: Kind = if is_destructive(declared, wording, warning) { :destructive } else { :undeclared }
  Ask { wording, context, kind, warning: warning_above(declared, lines, warning) }
}
