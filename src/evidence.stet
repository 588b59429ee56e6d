// The proofs that one witness holds, and what it asks in order to narrow them. answers.stet stores
// what it has been told, and pacer.stet says when a bisection that's stuck is asked about.
import ./answers { Answers }
import ./fork { ForkProof }
import ./log { Answer, History, Question }
import ./pacer { Pacer, Turn }
import ./witness_id { WitnessId }

// `source` brought the disagreement to light, so it's the likeliest to have the answers.
// `moved_at` is when the witness got this proof, or last narrowed it.
pub data Held { fork: ForkProof, source: WitnessId, moved_at: Turn }

// Until one of these changes, the witness can answer nothing new.
data Knowledge { own_length: Size, revision: Int }

// One proof isn't always enough to keep. While a proof is still wide, its fork may be earlier than
// that of a shorter one.
pub type Evidence {
  pub readonly held: List<Held> = [],
  answers: Answers = Answers.new(),
  reviewed_with: Knowledge? = none,  // what the witness knew at the last review
  pacer: Pacer = Pacer.new(),
}

pub fn Evidence.new() -> Evidence {
  claim result.held.is_empty()

  Evidence {}
}

// Whether a prefix of this length reaches the fork of any proof that's held.
pub spec fn Evidence.forks_within(self, length: Size) -> Bool {
  any each in @held { each.fork.forks_within(length) }
}

// Whether bisection has shown that a prefix of this length comes before every fork.
pub spec fn Evidence.clears(self, length: Size) -> Bool {
  every each in @held { length <= each.fork.agreed }
}

// Returns how many of the first `length` entries are known to come before every fork.
pub fn Evidence.safe_length(self, length: Size) -> Size {
  claim result <= length and not @forks_within(result)
  claim @clears(result)
  claim result == length or any each in @held { result == each.fork.agreed }

  var safe = length
  for each in @held { safe = min(safe, each.fork.agreed) }
  safe
}

pub spec fn Evidence.holds(self, found: ForkProof) -> Bool {
  any each in @held { each.fork == found }
}

pub spec fn Evidence.has_none_better_than(self, found: ForkProof) -> Bool {
  every each in @held { found.is_as_good_as(each.fork) }
}

pub spec fn Evidence.has_one_as_good_as(self, found: ForkProof) -> Bool {
  any each in @held { each.fork.is_as_good_as(found) }
}

// The proof that's worth passing on: the shortest, and of those the narrowest.
pub fn Evidence.best(self) -> ForkProof? {
  claim (result is none) == @held.is_empty()
  claim if result is some(best) { @holds(best) and @has_none_better_than(best) }

  @held.min_by(each => each.fork.rank())?.fork
}

// The proof that holds an endorsement back furthest, if the best one doesn't hold it back as far.
// It's still wide, and its fork may be earlier than the best one's.
pub fn Evidence.stricter_than_best(self) -> ForkProof? {
  claim match result {
    some(found) => @holds(found) and @clears(found.agreed)
    none => @best() is not some(best) or @clears(best.agreed)
  }

  strictest = try @held.min_by(each => (each.fork.agreed, each.fork.length()))?.fork
  if @best()?.agreed == strictest.agreed { none } else { strictest }
}

pub fn Evidence.answer(self, question: Question, own: History) -> Answer? {
  claim if result is some(found) { found.question == question }
  claim if own.answer(question) is not none { result is not none }

  own.answer(question) else @answers.look_up(question)
}

pub fn Evidence.keep_rival(edit self, history: History) {
  claim @held == old @held

  @answers.add(:rival(history))
}

pub fn Evidence.learn(edit self, answer: Answer) {
  claim @held == old @held

  @answers.add(:answer(answer))
}

// Narrows a proof as far as can be done without asking, and keeps it unless it adds nothing.
pub fn Evidence.hold(edit self, found: ForkProof, source: WitnessId, own: History) {
  claim every length: Size {
    @forks_within(length) == ((old self).forks_within(length) or found.forks_within(length))
  }

  // It holds the witness back no further than this proof calls for.
  claim every length: Size {
    if (old self).clears(length) and length <= found.agreed { @clears(length) }
  }

  // No progress is thrown away, whether it's this proof's or an earlier one's.
  claim @has_one_as_good_as(found)
  claim every other: ForkProof {
    if (old self).has_one_as_good_as(other) { @has_one_as_good_as(other) }
  }

  // Once a fork is known, nearly every message repeats its exact proof, so that isn't even copied.
  if found.is_exact() and @held.any(each => each.fork.supersedes(found)) { return }
  narrowed = found.narrowed(question => @answer(question, own))
  @keep(Held { fork: narrowed, source, moved_at: @pacer.now }, own)
}

// Keeps a proof unless one that's held supersedes it, and drops those that it supersedes.
fn Evidence.keep(edit self, take new: Held, own: History) {
  // These are `hold`'s claims. `review` needs them for each proof that it puts back.
  claim every length: Size {
    @forks_within(length) == ((old self).forks_within(length) or new.fork.forks_within(length))
  }

  claim every length: Size {
    if (old self).clears(length) and length <= new.fork.agreed { @clears(length) }
  }

  claim @has_one_as_good_as(new.fork)
  claim every other: ForkProof {
    if (old self).has_one_as_good_as(other) { @has_one_as_good_as(other) }
  }

  if @held.any(each => each.fork.supersedes(new.fork)) { return }
  @held.retain(each => not new.fork.supersedes(each.fork))
  if new.fork.far_side(own) is some((whole, start)) { @answers.add(:start(whole, start)) }
  @held.push(new)
}

// Narrows every proof by what has been learned since it was taken.
pub fn Evidence.review(edit self, own: History) {
  claim every length: Size { @forks_within(length) == (old self).forks_within(length) }
  claim every length: Size {
    if (old self).clears(length) { @clears(length) }
  }

  claim every other: ForkProof {
    if (old self).has_one_as_good_as(other) { @has_one_as_good_as(other) }
  }

  // A review compares every proof with every other, which is too slow to do for nothing each turn.
  knowledge = Knowledge { own_length: own.head.length, revision: @answers.revision }
  if @reviewed_with == knowledge { return }
  @reviewed_with = knowledge
  before = replace(edit @held, [])
  for each in before {
    narrowed = each.fork.narrowed(question => @answer(question, own))
    has_moved = narrowed.rank() != each.fork.rank()
    if has_moved { @pacer.note_progress(each.moved_at) }
    moved_at = if has_moved { @pacer.now } else { each.moved_at }
    @keep(Held { fork: narrowed, source: each.source, moved_at }, own)
  }
}

fn Evidence.is_stuck(self, each: Held) -> Bool {
  not each.fork.is_exact() and @pacer.is_stuck(each.moved_at)
}

// Returns the questions to ask in this turn, each with its proof's source.
pub fn Evidence.open_questions(self, own: History) -> List<(Question, WitnessId)> {
  due_place = @pacer.due_place(@held.count(each => @is_stuck(each)))
  var open = List<(Question, WitnessId)>(), place = 0
  for each in @held {
    if each.fork.is_exact() { continue }
    if due_place is not none and @is_stuck(each) {
      is_due = place == due_place
      place += 1
      if not is_due { continue }
    }

    (about_left, about_right) = each.fork.questions()
    for question in [about_left, about_right] {
      if @answer(question, own) is none { open.push((question, each.source)) }
    }
  }

  open
}

pub fn Evidence.end_turn(edit self) {
  claim @held == old @held

  @pacer.end_turn()
}
