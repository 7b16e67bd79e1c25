// Hands an answer to scripts, and takes back whatever they don't read.
//
// A script may have given up on its prompt without a word. An answer that was left in its pipe
// would then be read by its next prompt, which might be a destructive one.
import ./commands { Answer }
import ./desk { Question }
import ./scripts { Scripts }

// A script that's waiting at its prompt reads at once. This allows for a very busy machine.
const time_to_read = 1s

// One that has begun to read gets longer, since it would be left with half of an answer.
const time_to_finish = 10s

// How often to call `collect`.
pub const poll_interval = 1ms

// `read` holds what the script got. That's only the start of the answer if it reads single keys.
pub type Receipt = read(Text) | unread | moved_on

// `at` is its question's position, and `since` is when it was made or the script last got a part.
data Offer { at: Size, since: MonotonicTime }

// One answer on its way to its recipients. Nothing here waits for a script, so one that doesn't
// read holds up no other.
pub type Delivery {
  questions: List<Question>,
  answer: Answer,
  // One for each question, and final once that question's offer has ended.
  pub readonly receipts: List<Receipt>,
  open: List<Offer>,
}
  claim @receipts.size == @questions.size
  claim every offer in @open { offer.at < @questions.size }

pub fn send(questions: [Question], answer: Answer) -> Delivery {
  claim result.receipts.size == questions.size
  claim before Scripts.offer(name, text) {
    text == answer and questions.any(question => question.script == name)
  }

  // Every offer that's made is kept for `collect` to end.
  claim every at, call in Scripts.offer.calls {
    (call.result is :offered) == result.open.any(offer => offer.at == at)
  }

  claim Scripts.offer.calls.size == questions.size
  claim every at, call in Scripts.offer.calls { call.args.name == questions[at].script }

  var receipts = List<Receipt>(), open = List<Offer>()
  for at, question in questions {
    invariant Scripts.offer.calls.size == at and open.all(offer => offer.at < at)

    receipts.push(:moved_on)
    match Scripts.offer(question.script, answer) {
      :offered => open.push(Offer { at, since: Clock.monotonic() })
      :moved_on => {}
      :timed_out | :canceled | :malformed => panic("nothing interrupts a session")
    }
  }

  Delivery { questions, answer, receipts, open }
}

pub fn Delivery.is_done(self) -> Bool { @open.is_empty() }

pub fn Delivery.is_offered_to(self, script: Str) -> Bool {
  @open.any(offer => @questions[offer.at].script == script)
}

// Ends the offers that are over or late, and returns what became of each.
pub fn Delivery.collect(edit self) -> List<(Question, Receipt)> {
  // No offer is forgotten with its answer still in the pipe.
  claim every offer in old @open {
    @open.any(kept => kept.at == offer.at)
      or any Scripts.end_offer(name) returned _ { name == @questions[offer.at].script }
  }

  claim result.size + @open.size == old @open.size

  // Every offer is looked at, and one that's over is ended.
  claim Scripts.tend_offer.calls.size == old @open.size
  claim every at, call in Scripts.tend_offer.calls {
    call.args.name == @questions[(old @open)[at].at].script
  }

  claim @open.size <= Scripts.tend_offer.calls.count(call => call.result is :given | :open | :begun)

  var ended = List<(Question, Receipt)>()
  for offer in replace(edit @open, []) {
    (question, now) = (@questions[offer.at], Clock.monotonic())
    match Scripts.tend_offer(question.script) {
      :given => @open.push(Offer { ..offer, since: now })
      :open if now < offer.since + time_to_read => @open.push(offer)
      :begun if now < offer.since + time_to_finish => @open.push(offer)
      :open | :begun | :over | :timed_out | :canceled | :malformed => {
        @receipts[offer.at] = receipt_for(@answer, Scripts.end_offer(question.script))
        ended.push((question, @receipts[offer.at]))
      }
    }
  }

  ended
}

fn receipt_for(answer: Str, unread_bytes: Size) -> Receipt {
  read_bytes = answer.size + 1 - unread_bytes
  if read_bytes <= 0 { :unread } else { :read(answer.bytes.first_items(read_bytes).utf8_lossy()) }
}

expect receipt_for("yes", each(0, 1)) == :read("yes")
expect receipt_for("yes", 3) == :read("y")
expect receipt_for("yes", 4) == :unread
expect receipt_for("", 0) == :read("")
expect receipt_for("", 1) == :unread
