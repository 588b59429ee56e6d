// The proofs that one witness holds, and the answers that it has collected to narrow them.
import ./answers { Answers }
import ./fork { ForkProof }
import ./log { Answer, History, Question }
import ./witness_id { WitnessId }

// `source` brought the disagreement to light, so it's the likeliest to have the answers.
// `since` is how many turns the witness had taken when it got this proof, or last narrowed it.
pub data Held { fork: ForkProof, source: WitnessId, since: Int }

// A bisection is stuck once it has been asked about in this many turns, and has got no further.
const patience = 100

// A witness with more stuck bisections than this takes them in rotation, one a turn.
const max_stuck = 2

// Until one of these changes, the witness can answer nothing new.
data Knowledge { own_length: Size, revision: Int }

// One proof isn't always enough to keep. While a proof is still wide, its fork may be earlier than
// that of a shorter one.
pub type Evidence {
  pub readonly held: List<Held> = [],
  answers: Answers = Answers.new(),
  reviewed_with: Knowledge? = none,  // what the witness knew at the last review
  turns: Int = 0,                    // how many the witness has taken
  // What `turns` was when a stuck bisection last moved again. Whoever was missing may be back, so
  // the others get another chance too.
  revived: Int = 0,
}

pub fn Evidence.new() -> Evidence {
  claim result.held.is_empty()

  Evidence {}
}

// Whether a prefix of this length reaches the fork of any proof that's held.
pub spec fn Evidence.forks_within(self, length: Size) -> Bool {
  any each in @held { each.fork.forks_within(length) }
}

// Whether bisection has shown that a prefix of this length comes before every fork.
pub spec fn Evidence.clears(self, length: Size) -> Bool {
  every each in @held { length <= each.fork.agreed }
}

// Returns how many of the first `length` entries are known to come before every fork.
pub fn Evidence.safe_length(self, length: Size) -> Size {
  claim result <= length and not @forks_within(result)
  claim @clears(result)
  claim result == length or any each in @held { result == each.fork.agreed }

  var safe = length
  for each in @held { safe = min(safe, each.fork.agreed) }
  safe
}

pub spec fn Evidence.holds(self, found: ForkProof) -> Bool {
  any each in @held { each.fork == found }
}

pub spec fn Evidence.has_none_better_than(self, found: ForkProof) -> Bool {
  every each in @held { found.is_as_good_as(each.fork) }
}

pub spec fn Evidence.has_one_as_good_as(self, found: ForkProof) -> Bool {
  any each in @held { each.fork.is_as_good_as(found) }
}

// The proof that's worth passing on: the shortest, and of those the narrowest.
pub fn Evidence.best(self) -> ForkProof? {
  claim (result is none) == @held.is_empty()
  claim if result is some(best) { @holds(best) and @has_none_better_than(best) }

  @held.min_by(each => each.fork.rank())?.fork
}

// The proof that holds an endorsement back furthest, if the best one doesn't hold it back as far.
// It's still wide, and its fork may be earlier than the best one's.
pub fn Evidence.stricter_than_best(self) -> ForkProof? {
  claim match result {
    some(found) => @holds(found) and @clears(found.agreed)
    none => @best() is not some(best) or @clears(best.agreed)
  }

  strictest = try @held.min_by(each => (each.fork.agreed, each.fork.length()))?.fork
  if @best()?.agreed == strictest.agreed { none } else { strictest }
}

pub fn Evidence.answer(self, question: Question, own: History) -> Answer? {
  claim if result is some(found) { found.question == question }
  claim if own.answer(question) is not none { result is not none }

  own.answer(question) else @answers.look_up(question)
}

pub fn Evidence.keep_rival(edit self, history: History) {
  claim @held == old @held

  @answers.add(:rival(history))
}

pub fn Evidence.learn(edit self, answer: Answer) {
  claim @held == old @held

  @answers.add(:answer(answer))
}

// Narrows a proof as far as can be done without asking, and keeps it unless it adds nothing.
// `held_since` is for one that was held already.
pub fn Evidence.hold(
  edit self,
  found: ForkProof,
  source: WitnessId,
  own: History,
  held_since: Int? = none,
) {
  claim every length: Size {
    @forks_within(length) == ((old self).forks_within(length) or found.forks_within(length))
  }

  // It holds the witness back no further than this proof calls for.
  claim every length: Size {
    if (old self).clears(length) and length <= found.agreed { @clears(length) }
  }

  // No progress is thrown away, whether it's this proof's or an earlier one's.
  claim @has_one_as_good_as(found)
  claim every other: ForkProof {
    if (old self).has_one_as_good_as(other) { @has_one_as_good_as(other) }
  }

  narrowed = found.narrowed(question => @answer(question, own))
  var since = held_since else @turns
  if narrowed.rank() != found.rank() {
    if @is_stuck(Held { fork: found, source, since }) { @revived = @turns }
    since = @turns
  }

  if @held.any(each => each.fork.supersedes(narrowed)) { return }
  @held.retain(each => not narrowed.supersedes(each.fork))
  @held.push(Held { fork: narrowed, source, since })
  if narrowed.far_side(own) is some((whole, start)) { @answers.add(:start(whole, start)) }
}

// Narrows every proof by what has been learned since it was taken.
pub fn Evidence.review(edit self, own: History) {
  claim every length: Size { @forks_within(length) == (old self).forks_within(length) }
  claim every length: Size {
    if (old self).clears(length) { @clears(length) }
  }

  claim every other: ForkProof {
    if (old self).has_one_as_good_as(other) { @has_one_as_good_as(other) }
  }

  // A review compares every proof with every other, which is too slow to do for nothing each turn.
  knowledge = Knowledge { own_length: own.head.length, revision: @answers.revision }
  if @reviewed_with == knowledge { return }
  @reviewed_with = knowledge
  before = replace(edit @held, [])
  for each in before { @hold(each.fork, each.source, own, each.since) }
}

fn Evidence.is_stuck(self, each: Held) -> Bool {
  not each.fork.is_exact() and @turns - max(each.since, @revived) >= patience
}

// Returns the questions to ask in this turn, each with its proof's source.
pub fn Evidence.open_questions(self, own: History) -> List<(Question, WitnessId)> {
  stuck_count = @held.count(each => @is_stuck(each))
  var open = List<(Question, WitnessId)>(), place = 0
  for each in @held {
    if each.fork.is_exact() { continue }
    if stuck_count > max_stuck and @is_stuck(each) {
      is_due = place == @turns % stuck_count
      place += 1
      if not is_due { continue }
    }

    (about_left, about_right) = each.fork.questions()
    for question in [about_left, about_right] {
      if @answer(question, own) is none { open.push((question, each.source)) }
    }
  }

  open
}

pub fn Evidence.end_turn(edit self) {
  claim @held == old @held

  @turns += 1
}
