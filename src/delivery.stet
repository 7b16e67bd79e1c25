// Hands an answer to scripts, and takes back whatever they don't read.
//
// A script may have given up on its prompt without a word. An answer that was left in its pipe
// would then be read by its next prompt, which might be a destructive one.
import ./commands { Answer }
import ./desk { Question }
import ./scripts { Scripts }

// A script that's waiting at its prompt reads at once. This allows for a very busy machine.
const time_to_read = 1s

// How often to call `collect`.
pub const poll_interval = 1ms

// `read` holds what the script got. That's only the start of the answer if it reads single keys.
pub type Receipt = read(Text) | unread | moved_on

// One answer on its way to its recipients. Nothing here waits for a script, so one that doesn't
// read holds up no other.
pub type Delivery {
  questions: List<Question>,
  answer: Answer,
  // One for each question, and final once that question's offer has ended.
  pub readonly receipts: List<Receipt>,
  // The positions of the questions whose offer hasn't ended.
  offered: List<Size>,
  deadline: MonotonicTime,
}
  claim @receipts.size == @questions.size

pub fn send(questions: [Question], answer: Answer) -> Delivery {
  claim result.receipts.size == questions.size
  claim before Scripts.offer(name, text) {
    text == answer and questions.any(question => question.script == name)
  }

  claim Scripts.offer.calls.size == questions.size
  claim every at, call in Scripts.offer.calls { call.args.name == questions[at].script }

  var receipts = List<Receipt>(), offered = List<Size>()
  for at, question in questions {
    receipts.push(:moved_on)
    match Scripts.offer(question.script, answer) {
      :offered => offered.push(at)
      :moved_on => {}
      :timed_out | :canceled | :malformed => panic("nothing interrupts a session")
    }
  }

  Delivery { questions, answer, receipts, offered, deadline: Clock.monotonic() + time_to_read }
}

pub fn Delivery.is_done(self) -> Bool { @offered.is_empty() }

pub fn Delivery.is_offered_to(self, script: Str) -> Bool {
  @offered.any(at => @questions[at].script == script)
}

// Ends the offers that are over or late, and returns what became of each.
pub fn Delivery.collect(edit self) -> List<(Question, Receipt)> {
  is_late = Clock.monotonic() >= @deadline
  var ended = List<(Question, Receipt)>()
  for at in replace(edit @offered, []) {
    name = @questions[at].script
    if is_late or Scripts.tend_offer(name) is not :open {
      @receipts[at] = receipt_for(@answer, Scripts.end_offer(name))
      ended.push((@questions[at], @receipts[at]))
    } else {
      @offered.push(at)
    }
  }

  ended
}

fn receipt_for(answer: Str, unread_bytes: Size) -> Receipt {
  read_bytes = answer.size + 1 - unread_bytes
  if read_bytes <= 0 { :unread } else { :read(answer.bytes.first_items(read_bytes).utf8_lossy()) }
}

expect receipt_for("yes", each(0, 1)) == :read("yes")
expect receipt_for("yes", 3) == :read("y")
expect receipt_for("yes", 4) == :unread
expect receipt_for("", 0) == :read("")
expect receipt_for("", 1) == :unread
