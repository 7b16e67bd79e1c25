// The record of who was asked what and which answer they got: a file with a line of JSON for each
// event.
import file_details
import io
import json { Json }
import ./desk { Kind, Question }

// How long to wait for another run that's adding to the same file.
const lock_patience = 2s

// If a sync fails and the file can't be cut back, a power cut can lose the rest of that block, even
// what's synced into it later. So the next write begins with this many spaces, which JSON ignores.
// They lead up to an entry from the failed write, so no newer one is on the line that's at risk.
const block_bytes = 4096

// `sending` is saved before an answer leaves. One of the next three then says what became of it.
pub type Event = started | asked | withdrawn | sending | answered | taken_back | not_sent | ended

pub data Entry is Json {
  time: Moment,
  event: Event,
  script: Text,
  question: Int? = none,
  wording: Text? = none,
  context: List<Text>? = none,
  kind: Kind? = none,
  answer: Text? = none,
  detail: Text? = none,
}

// Entries that can't be saved are kept, and saved with the next ones.
pub type Record {
  path: Path,
  unsaved: List<Entry> = [],
  needs_padding: Bool = false,
  pub readonly has_new_entries: Bool = false,
}

pub fn Record.open(path: Path) -> Record {
  create_if_missing(path)
  Record { path }
}

fn create_if_missing(path: Path) { file_details.append(path, [], 0o600) }

pub fn Record.note_script(edit self, event: Event, script: Str, detail: Str) {
  @add(Entry { time: Clock.now(), event, script, detail })
}

pub fn Record.note_question(edit self, event: Event, question: Question, answer: Text? = none) {
  // An entry has the script's own lines, whatever a listing showed.
  claim @unsaved.starts_with(old @unsaved) and @unsaved.size == old @unsaved.size + 1
  claim @unsaved.last() is some(entry)
    and entry.script == question.script
    and entry.wording == question.ask.wording
    and if event is :asked { entry.context == question.ask.context }

  is_first_mention = event is :asked
  @add(Entry {
    time: Clock.now(),
    event,
    script: question.script,
    question: question.id,
    wording: question.ask.wording,
    context: if is_first_mention { question.ask.context } else { none },
    kind: if is_first_mention { question.ask.kind } else { none },
    answer,
  })
}

fn Record.add(edit self, take entry: Entry) {
  @unsaved.push(entry)
  @has_new_entries = true
}

spec fn is_sending(entry: Entry, question: Question, answer: Text) -> Bool {
  entry.event is :sending
    and entry.script == question.script
    and entry.question == question.id
    and entry.wording == question.ask.wording
    and entry.answer == answer
}

// Once this returns, the record shows the answer even after a power cut.
pub fn Record.save_sending(edit self, questions: [Question], answer: Text) {
  claim if succeeds and not questions.is_empty() { io.append_lines returned _ }
  claim if succeeds and not questions.is_empty() {
    any append(path, _, entries) returned _ {
      identical(path, old @path) and every question in questions {
        entries.any(entry => is_sending(entry, question, answer))
      }
    }
  }

  for question in questions { @note_question(:sending, question, answer) }
  @save()
}

pub fn Record.save(edit self) {
  // No entry is dropped until it has been written.
  claim if fails { @unsaved == old @unsaved }
  claim if succeeds and not (old @unsaved).is_empty() {
    any append(_, _, entries) returned _ { entries == old @unsaved }
  }

  @has_new_entries = false
  if @unsaved.is_empty() { return }
  append(@path, if @needs_padding { block_bytes } else { 0 }, @unsaved) catch e {
    if e.reason is not :busy { @needs_padding = true }
    fail e
  }

  @needs_padding = false
  @unsaved.clear()
}

fn append(path: Path, spaces: Size, entries: [Entry]) {
  // Answers may be secrets, so a file that's missing is first made for its owner alone.
  claim before io.append_lines(file, _, _, _) {
    any file_details.append(made, _, mode) returned _ { identical(made, file) and mode == 0o600 }
  }

  claim if succeeds {
    any io.append_lines(file, lines, _, _) returned _ {
      identical(file, path)
        and lines
          == (" ".repeat(spaces) + entries.map(entry => json.encode(entry) + "\n").join("")).bytes
    }
  }

  lines = " ".repeat(spaces) + entries.map(entry => json.encode(entry) + "\n").join("")
  create_if_missing(path)
  io.append_lines(path, lines, wait: lock_patience)
}
