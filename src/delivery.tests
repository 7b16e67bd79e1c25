import tasks
import ./desk { Ask }

test "a script has a second to begin reading, and ten to finish" {
  (progress, limit) = each((Scripts.tend_offer.open, 1s), (Scripts.tend_offer.begun, 10s))
  question = Question {
    id: 1,
    script: "a",
    ask: Ask { wording: "Go?", context: [], kind: :ordinary },
  }

  Scripts.offer.answer_next(:offered)
  var sent = send([question], "yes")

  // The time counts from when the script was last given something, however late that is.
  if each(false, true) {
    _ = tasks.sleep(1m)
    Scripts.tend_offer.answer_next(:given)
    expect sent.collect() == []
  }

  _ = tasks.sleep(limit - 100ms)
  Scripts.tend_offer.answer_next(progress)
  expect sent.collect() == [] and sent.is_offered_to("a")

  _ = tasks.sleep(100ms)
  Scripts.tend_offer.answer_next(progress)
  Scripts.end_offer.answer_next(3)
  expect sent.collect() == [(question, :read("y"))] and sent.is_done()
}
