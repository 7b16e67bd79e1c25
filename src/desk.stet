// The queue of questions, and the numbered listings of it that the operator has been shown.
//
// An answer names listings, and a listing never changes. If a script joins a group later, the
// group is listed again under a new number, so nothing that happens while the operator is typing
// can widen an answer.
import ./outlines { Outline }
import ./patterns { Pattern }

// Only ordinary questions are ever grouped. The wording or context of one that's too long has been
// cut, so it can't be compared or classified in full.
pub type Kind = ordinary | destructive | undeclared | too_long

// `warning` is the line that made it destructive, if that isn't plain from the others.
// `prompts` has the wordings of the declared prompts that match it.
pub data Ask {
  wording: Text,
  context: List<Text>,
  kind: Kind,
  warning: Text? = none,
  prompts: List<Text> = [],
}

// One script's one stop at a prompt. If it asks the same thing again, that's a new question.
pub data Question { id: Int, script: Text, ask: Ask }

// All that has to be the same for questions to be grouped.
data Form { prompts: List<Text>, wording: Outline, context: List<Outline> }

fn Question.form(self, patterns: [Pattern]) -> Form {
  claim result.prompts == @ask.prompts and result.context.size == @ask.context.size
  claim result.wording.is_of(@ask.wording, @script, patterns)
  claim every at, line in @ask.context { result.context[at].is_of(line, @script, patterns) }

  Form {
    prompts: @ask.prompts,
    wording: outlines.read(patterns, @script, @ask.wording).outline,
    context: @ask.context.map(line => outlines.read(patterns, @script, line).outline),
  }
}

pub spec fn may_share(a: Question, b: Question, patterns: [Pattern]) -> Bool {
  a.ask.kind is :ordinary and b.ask.kind is :ordinary and a.form(patterns) == b.form(patterns)
}

// The lines are each question's own, but for marks. A question that's alone is shown as printed.
pub spec fn stands_for(shown: Ask, questions: [Question]) -> Bool {
  every question in questions {
    if questions.size == 1 {
      shown == question.ask
    } else {
      outlines.stands_for(shown.wording, question.ask.wording)
        and shown.context.size == question.ask.context.size
        and every at, line in question.ask.context { outlines.stands_for(shown.context[at], line) }
    }
  }
}

pub spec fn is_group(questions: [Question], patterns: [Pattern]) -> Bool {
  every a in questions {
    every b in questions { a == b or may_share(a, b, patterns) }
  }
}

// One of the listings has this question, along with every waiting one that matches it.
pub spec fn is_shown(
  question: Question,
  open: [Question],
  listings: [Listing],
  patterns: [Pattern],
) -> Bool {
  any listing in listings {
    listing.questions.has(question) and every other in open {
      if may_share(question, other, patterns) { listing.questions.has(other) }
    }
  }
}

pub type Listing {
  pub readonly number: Int,
  pub readonly questions: List<Question>,
  // What they all ask, with a mark in each slot where they differ.
  pub readonly ask: Ask,
}
  claim every a in @questions {
    every b in @questions { a == b or a.ask.kind is :ordinary }
  }

pub type Desk {
  // The questions that are waiting for an answer, oldest first.
  pub readonly open: List<Question> = [],
  pub readonly listings: List<Listing> = [],
  next_id: Int = 1,
  first_unlisted_id: Int = 1,
  // The id of every question that `answer` has ever returned.
  answered: ProofOnly<List<Int>> = proof_only([]),
}
  // No question is answered twice.
  claim @answered.all_distinct(id => id)
  claim every id in @answered { id < @next_id and @open.all(question => question.id != id) }
  claim @open.all_distinct(question => question.id)
  claim every question in @open { question.id < @next_id }
  // A script has at most one open question.
  claim @open.all_distinct(question => question.script)
  claim every at, listing in @listings { listing.number == at + 1 }
  // A question that's asked later is in none of the listings so far.
  claim every listing in @listings {
    every question in listing.questions { question.id < @next_id }
  }
  // A waiting question has been listed if, and only if, it came before the last call of `list`.
  claim @first_unlisted_id <= @next_id
  claim every question in @open {
    (question.id < @first_unlisted_id) == @listings.any(listing => listing.questions.has(question))
  }
  // A number means the same scripts for as long as the program runs.
  claim every method { @listings.starts_with(old @listings) }

pub fn Desk.new() -> Desk { Desk {} }

pub fn Desk.add(edit self, script: Str, ask: Ask) -> Question {
  proved require @open.all(question => question.script != script)
  claim @open == old @open + [result] and result.script == script and result.ask == ask
  claim every listing in @listings { not listing.questions.has(result) }

  question = Question { id: @next_id, script, ask }
  @next_id += 1
  @open.push(question)
  question
}

pub fn Desk.question_of(self, script: Str) -> Question? {
  claim every question in @open { (question.script == script) == (result == question) }
  claim if result is some(question) { @open.has(question) }

  @open.first_where(question => question.script == script)
}

// Closes the question of a script that has moved on.
pub fn Desk.withdraw(edit self, script: Str) {
  claim @open == (old @open).filter(question => question.script != script)

  @open.retain(question => question.script != script)
}

pub fn Desk.is_listed(self, question: Question) -> Bool { question.id < @first_unlisted_id }

pub type Scope = all | changed

// Returns a listing for each group, or just for those that have a new member. The group that has
// waited longest comes first. The caller has to show them all.
pub fn Desk.list(edit self, scope: Scope, patterns: [Pattern] = []) -> List<Listing> {
  claim every listing in result { @listings.has(listing) }
  claim every listing in result { is_group(listing.questions, patterns) }
  claim every listing in result { stands_for(listing.ask, listing.questions) }
  claim @open == old @open

  // No waiting question is left out, and no group is split.
  claim every question in @open {
    @is_listed(question)
      and if scope is :all or not (old self).is_listed(question) {
        is_shown(question, @open, result, patterns)
      }
  }

  // No number is given out without being shown, and nobody is shown who isn't waiting.
  claim every at, listing in @listings { at < old @listings.size or result.has(listing) }
  claim every listing in result {
    not listing.questions.is_empty() and listing.questions.all(question => @open.has(question))
  }

  var shown = List<Listing>()
  groups = groups_of(@open, patterns)
  for index, group in groups {
    invariant every listing in shown { @listings.has(listing) and groups.has(listing.questions) }
    invariant every done in groups[..index] {
      if scope is :all or done.any(member => member.id >= @first_unlisted_id) {
        shown.any(listing => listing.questions == done)
      }
    }

    if scope is :all or group.any(member => member.id >= @first_unlisted_id) {
      shown.push(listing_for(edit @listings, group, patterns))
    }
  }

  @first_unlisted_id = @next_id
  shown
}

fn groups_of(questions: [Question], patterns: [Pattern]) -> List<List<Question>> {
  proved require questions.all_distinct(question => question.id)
  claim every group in result {
    not group.is_empty()
      and is_group(group, patterns)
      and group.all(member => questions.has(member))
  }

  claim every question in questions {
    any group in result {
      group.has(question) and every other in questions {
        if may_share(question, other, patterns) { group.has(other) }
      }
    }
  }

  var groups = Map<GroupKey, List<Question>>()
  for at, question in questions {
    invariant every key, group in groups {
      not group.is_empty()
        and every member in group { questions.has(member) and has_key(member, key, patterns) }
    }

    invariant every done in questions[..at] {
      any key, group in groups { has_key(done, key, patterns) and group.has(done) }
    }

    key: GroupKey = if question.ask.kind is :ordinary {
      :alike(question.form(patterns))
    } else {
      :alone(question.id)
    }

    groups.get_or_insert(key, []).push(question)
  }

  groups.values()
}

type GroupKey = alone(id: Int) | alike(Form)

spec fn has_key(question: Question, key: GroupKey, patterns: [Pattern]) -> Bool {
  match key {
    :alone(id) => question.ask.kind is not :ordinary and question.id == id
    :alike(form) => question.ask.kind is :ordinary and question.form(patterns) == form
  }
}

// A group whose members and lines haven't changed keeps its number.
fn listing_for(edit listings: List<Listing>, group: [Question], patterns: [Pattern]) -> Listing {
  proved require is_group(group, patterns)
  claim result.questions == group and listings.has(result)
  claim stands_for(result.ask, group)
  claim listings == old listings
    or listings == old listings + [result] and result.number == listings.size

  ask = shared_ask(group, patterns)
  if listings.last_where(made => made.questions == group and made.ask == ask) is some(same) {
    return same
  }

  listing = Listing { number: listings.size + 1, questions: group, ask }
  listings.push(listing)
  listing
}

fn shared_ask(group: [Question], patterns: [Pattern]) -> Ask {
  require group.all(question => question.ask.context.size == group[0].ask.context.size)
  claim stands_for(result, group)

  first = group[0].ask
  if group.size == 1 { return first }
  Ask {
    ..first,
    wording: outlines.merge(group.map(q => outlines.read(patterns, q.script, q.ask.wording))),
    context: List.filled_by(first.context.size, at => {
      outlines.merge(group.map(q => outlines.read(patterns, q.script, q.ask.context[at])))
    }),
  }
}

// Which of the listed scripts an answer is for.
pub type Choice = everyone | only(List<Text>) | except(List<Text>)

fn Choice.includes(self, script: Text) -> Bool {
  match self {
    :everyone => true
    :only(names) => names.has(script)
    :except(names) => not names.has(script)
  }
}

fn Choice.names(self) -> List<Text> {
  match self {
    :everyone => []
    :only(names) | :except(names) => names
  }
}

pub type Refusal = no_such_listing(Int) | not_listed(Text) | destructive(script: Text)

// `gone` has the chosen questions that were already answered or withdrawn. Both are oldest first.
pub data Reach { recipients: List<Question>, gone: List<Question> }

pub fn Desk.has_listing(self, number: Int) -> Bool { 1 <= number <= @listings.size }

// Whether the operator was shown this question under one of the numbers.
spec fn is_under(question: Question, numbers: [Int], listings: [Listing]) -> Bool {
  any listing in listings {
    numbers.has(listing.number) and listing.questions.has(question)
  }
}

// Listings can overlap, since a group that changes is listed again.
pub fn Desk.questions_under(self, numbers: [Int]) -> Set<Question> {
  claim every question: Question {
    result.has(question) == is_under(question, numbers, @listings)
  }

  var questions = Set<Question>()
  for number in numbers { questions.extend(@listings[number - 1].questions) }
  questions
}

// Closes the chosen questions that are still open, and returns them to be sent the answer.
pub fn Desk.answer(edit self, numbers: [Int], choice: Choice) -> Reach {
  // A misspelled exception would get the very answer that it was meant to be spared.
  spec is_well_typed = numbers.all(number => 1 <= number <= old @listings.size)
    and every name in choice.names() {
      any listing in old @listings {
        numbers.has(listing.number) and listing.questions.any(question => question.script == name)
      }
    }

  spec meant = (old @open).filter(question => {
    is_under(question, numbers, old @listings) and choice.includes(question.script)
  })

  claim succeeds
    == (is_well_typed and (meant.size <= 1 or meant.all(q => q.ask.kind is not :destructive)))
  claim if fails { identical(self, old self) }
  claim if succeeds { result.recipients == meant }
  claim if succeeds {
    every question in old @open { @open.has(question) != result.recipients.has(question) }
  }

  claim if succeeds {
    @answered == old @answered + result.recipients.map(question => question.id)
  }

  // These are the harms that it must never do.
  claim if succeeds {
    every question in result.recipients {
      (if question.ask.kind is :destructive { result.recipients.size == 1 })
        and (if choice is :except(spared) { not spared.has(question.script) })
        and (if choice is :only(picked) { picked.has(question.script) })
    }
  }

  claim if succeeds and choice is :only(names) | :except(names) {
    every name in names {
      any number in numbers { @listings[number - 1].questions.any(q => q.script == name) }
    }
  }

  for number in numbers {
    if not @has_listing(number) { fail Refusal.no_such_listing(number) }
  }

  listed = @questions_under(numbers).keys()
  for name in choice.names() {
    if not listed.any(question => question.script == name) { fail Refusal.not_listed(name) }
  }

  chosen = listed.filter(question => choice.includes(question.script))
  prove every question: Question {
    chosen.has(question)
      == (is_under(question, numbers, @listings) and choice.includes(question.script))
  }

  recipients = @open.filter(question => chosen.has(question))
  prove recipients == meant
  if recipients.size > 1
      and recipients.first_where(q => q.ask.kind is :destructive) is some(risky) {
    fail Refusal.destructive(risky.script)
  }

  prove recipients.all_distinct(question => question.id)
  gone = chosen.filter(question => not recipients.has(question)).sorted_by(question => question.id)
  @open.retain(question => not chosen.has(question))
  @answered = proof_only(@answered + recipients.map(question => question.id))
  Reach { recipients, gone }
}
