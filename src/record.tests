import clock { FakeRandom }
import sim
import system { FakeDisk }
import ./desk { Ask }

with Fs, Disk, FileInfo, FileControl = FakeDisk.new(), Random = FakeRandom.new()

fn question(id: Int, script: Str) -> Question {
  Question { id, script, ask: Ask { wording: "Which \"one\"?", context: [], kind: :ordinary } }
}

const questions: List<Question> = [question(1, "a"), question(2, "é")]

// Returns the answers whose saves succeeded.
fn save_answers(edit record: Record) -> List<Text> {
  var saved = List<Text>()
  for answer in ["", `"}\n\`, "ü\u{2028}"] {
    record.save_sending(questions, answer) catch _ { continue }
    saved.push(answer)
  }

  saved
}

fn expect_after_power_cut(saved: [Text], seed: Int) {
  Disk.restart(seed)

  // A write that failed may have left part of a line, and if they all did there may be no file.
  lines = io.read("record").utf8_lossy() catch io.Error { reason: :missing, .. } { Text() }
  entries = lines.lines().filter_map(line => json.try_decode<Entry>(line))
  for answer in saved {
    for asked in questions {
      expect entries.any(entry => {
        (entry.event, entry.script, entry.question) == (:sending, asked.script, some(asked.id))
          and entry.answer == answer
      })
    }
  }
}

test "an answer that was saved can be read back for each script, after failures and a power cut" {
  var record = Record.open("record"), saved = List<Text>()
  simulate(() => { saved = save_answers(edit record) })
  expect_after_power_cut(saved, Sim.below(9))
}

test "a failed sync that can't be undone doesn't take later answers with it" {
  var record = Record.open("record"), saved = List<Text>()
  faults = "error(Disk.sync_yielding, 1, failed(other)), error(Disk.size, 1, failed(other))"
  simulate(replay: faults, () => { saved = save_answers(edit record) })
  expect saved.size == 2
  expect_after_power_cut(saved, each(0..9))
}
