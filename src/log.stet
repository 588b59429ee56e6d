// What the log hands out: histories, and the checkpoints that label them.
//
// A checkpoint stands in for a signed hash. It holds a description of its whole history, so that
// two are equal exactly when their histories are, but only this module can look inside or make
// one. To learn a shorter prefix of a checkpoint, you have to ask someone who has the history.

// From `first_entry` on, a history has entries that only `name` and its descendants have.
data Branch { first_entry: Size, name: Text }

// Messages and proofs copy checkpoints all the time, so the copies share their branches.
pub type Checkpoint { pub readonly length: Size, branches: Frozen<List<Branch>> }
  claim every branch in @branches.value { 1 <= branch.first_entry <= @length }

// The label is the length, and the name of the history that the last entry was written for.
Checkpoint is Shown {
  fn text(self) -> Text {
    if @branches.value.last() is some(branch) { "{branch.name}@{@length}" } else { "nothing" }
  }
}

fn Checkpoint.cut(self, length: Size) -> Checkpoint {
  require length <= @length
  claim result.length == length
  claim result.branches.value == branches_within(@branches.value, length)

  if @branches.value.all(branch => branch.first_entry <= length) {
    return Checkpoint { length, branches: @branches }
  }

  Checkpoint {
    length,
    branches: Frozen.of(@branches.value.filter(branch => branch.first_entry <= length)),
  }
}

// The checkpoint of the first `length` entries, or of them all if there are fewer, so that it never
// speaks of an entry that wasn't shown. Claims may use this, but a witness can't.
pub spec fn Checkpoint.prefix(self, length: Size) -> Checkpoint {
  opaque

  claim result.length == min(length, @length)

  @cut(min(length, @length))
}

pub spec fn Checkpoint.is_prefix_of(self, whole: Checkpoint) -> Bool {
  @length <= whole.length and self == whole.prefix(@length)
}

pub proof fn prefix_of_prefix(whole: Checkpoint, longer: Size, shorter: Size) {
  require shorter <= longer

  about whole.prefix(longer), whole.prefix(shorter)
  claim whole.prefix(longer).prefix(shorter) == whole.prefix(shorter)

  cut_twice(whole.branches.value, min(longer, whole.length), min(shorter, whole.length))
}

proof fn cut_twice(branches: [Branch], longer: Size, shorter: Size) {
  require shorter <= longer
  claim branches_within(branches_within(branches, longer), shorter)
    == branches_within(branches, shorter)

  if branches.size > 0 { cut_twice(branches[..branches.size - 1], longer, shorter) }
}

spec fn branches_within(branches: [Branch], length: Size) -> [Branch] {
  branches.filter(branch => branch.first_entry <= length)
}

pub proof fn whole_prefix(whole: Checkpoint) { claim whole.prefix(whole.length) == whole }

pub proof fn empty_prefix(a: Checkpoint, b: Checkpoint) { claim a.prefix(0) == b.prefix(0) }

// All the entries up to `head`, as the log shows them to a witness.
pub type History { pub readonly head: Checkpoint }

pub fn History.empty() -> History {
  History { head: Checkpoint { length: 0, branches: Frozen.of([]) } }
}

// Returns a history of `length` entries, which are this one's until just before `first_entry`, and
// new from there on. No two histories may have the same name, or their labels would look alike.
pub fn History.branch(self, name: Str, first_entry: Size, length: Size) -> History {
  require 1 <= first_entry <= length, first_entry - 1 <= @head.length

  branches = @head.cut(first_entry - 1).branches.value + [Branch { first_entry, name }]
  History { head: Checkpoint { length, branches: Frozen.of(branches) } }
}

pub fn History.checkpoint(self, length: Size) -> Checkpoint {
  require length <= @head.length
  claim result == @head.prefix(length) and result.length == length

  @head.cut(length)
}

pub fn History.shortened(self, length: Size) -> History { History { head: @checkpoint(length) } }

pub fn History.has(self, checkpoint: Checkpoint) -> Bool {
  claim result == checkpoint.is_prefix_of(@head)

  checkpoint.length <= @head.length and @checkpoint(checkpoint.length) == checkpoint
}

// "What is the checkpoint for the first `length` entries of `whole`?"
pub data Question { whole: Checkpoint, length: Size }

// Only a history can make an answer, so it's true whoever passes it on.
pub type Answer { pub readonly question: Question, pub readonly prefix: Checkpoint }
  claim @prefix == @question.whole.prefix(@question.length)

pub fn History.answer(self, question: Question) -> Answer? {
  claim (result is not none)
    == (question.length <= question.whole.length and question.whole.is_prefix_of(@head))
  claim if result is some(answer) { answer.question == question }

  if question.length > question.whole.length or not @has(question.whole) { return none }
  Answer { question, prefix: @checkpoint(question.length) }
}

// Answers about a history that's known to begin with this one, as far as this one goes.
pub fn History.answer_as_start(self, question: Question) -> Answer? {
  proved require @head.is_prefix_of(question.whole)

  claim (result is not none) == (question.length <= @head.length)
  claim if result is some(answer) { answer.question == question }

  if question.length > @head.length { return none }
  Answer { question, prefix: @checkpoint(question.length) }
}
