import clock { FakeRandom }
import sim
import system { FakeDisk }
import ./desk { Ask }

with Fs, Disk, FileInfo, FileControl = FakeDisk.new(), Random = FakeRandom.new()

fn question(id: Int, script: Str) -> Question {
  Question { id, script, ask: Ask { wording: "Which \"one\"?", context: [], kind: :ordinary } }
}

test "an answer that was saved can be read back for each script, after failures and a power cut" {
  var record = Record.open("record"), saved = List<Text>()
  questions = [question(1, "a"), question(2, "é")]
  simulate(() => {
    for answer in ["", `"}\n\`, "ü\u{2028}"] {
      record.save_sending(questions, answer) catch _ { continue }
      saved.push(answer)
    }
  })

  Disk.restart(Sim.below(9))

  // A write that failed may have left part of a line, and if they all did there may be no file.
  lines = io.read("record").utf8_lossy() catch io.Error { reason: :missing, .. } { Text() }
  entries = lines.lines().filter_map(line => json.try_decode<Entry>(line))
  for answer in saved {
    for asked in questions {
      expect entries.any(entry => {
        (entry.event, entry.script, entry.question) == (:sending, asked.script, some(asked.id))
          and entry.answer == answer
      })
    }
  }
}
