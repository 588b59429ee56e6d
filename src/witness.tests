import ./samples { exact_proof, forked_at, honest }

fn witnesses_shown(histories: [History]) -> List<Witness> {
  List.filled_by(histories.size, id => {
    var witness = Witness.new(id)
    witness.see(histories[id])
    witness
  })
}

// `id` takes its turn, and every message and response arrives.
fn take_turn(edit witnesses: List<Witness>, id: WitnessId, partner: WitnessId) {
  var waiting = witnesses[id].tick(partner)
  while waiting.pop() is some(envelope) {
    response = witnesses[envelope.to].receive(envelope.from, envelope.message)
    if response is some(next) { waiting.push(next) }
  }
}

// Long enough to bisect 100 entries.
fn talk(edit witnesses: List<Witness>, a: WitnessId, b: WitnessId) {
  for _ in 0..10 {
    take_turn(edit witnesses, a, b)
    take_turn(edit witnesses, b, a)
  }
}

test "a witness that is behind is no evidence of a fork" {
  behind = honest().shortened(each(0, 1, 99))
  var witnesses = witnesses_shown([honest(), behind])
  talk(edit witnesses, 0, 1)
  expect witnesses.all(witness => witness.evidence.best() is none)
  expect witnesses.map(witness => witness.endorsed()) == [honest().head, behind.head]
}

test "two witnesses narrow their disagreement, even if one is behind" {
  entry = each(1, 37, 60)
  var witnesses = witnesses_shown([honest(), forked_at(entry).shortened(each(60, 100))])
  talk(edit witnesses, 0, 1)
  for witness in witnesses {
    expect witness.evidence.best()?.length() == entry
    expect witness.endorsed() == honest().checkpoint(entry - 1)
  }
}

test "a proof reaches a witness who never met the other history" {
  var witnesses = witnesses_shown([honest(), forked_at(37), honest()])
  talk(edit witnesses, 0, 1)
  take_turn(edit witnesses, 2, 0)
  expect witnesses[2].evidence.best() == witnesses[0].evidence.best()
  expect witnesses[2].endorsed() == honest().checkpoint(36)
}

test "a known fork doesn't hide an earlier one" {
  var witnesses = witnesses_shown([honest(), forked_at(70), forked_at(20)])
  talk(edit witnesses, 0, 1)
  talk(edit witnesses, 2, 0)
  expect witnesses[2].evidence.best()?.length() == 20
  expect witnesses[0].endorsed() == honest().checkpoint(19)
}

test "a witness passes on a second proof only if it's the stricter" {
  var witnesses = witnesses_shown([honest(), forked_at(20), honest()])
  for envelope in witnesses[1].tick(0) { _ = witnesses[0].receive(1, envelope.message) }
  expect not witnesses[0].tick(2).any(envelope => envelope.message is :warn(_))

  witnesses[0].see(forked_at(70))
  take_turn(edit witnesses, 0, 2)
  expect witnesses[2].evidence.best() == exact_proof(70)
  expect witnesses[2].endorsed().length == 0
}

test "a log that grows past a known fork doesn't start another bisection" {
  var witnesses = witnesses_shown([honest().shortened(50), forked_at(37).shortened(50)])
  talk(edit witnesses, 0, 1)
  witnesses[0].see(honest())
  witnesses[1].see(forked_at(37))
  take_turn(edit witnesses, 0, 1)
  expect witnesses.all(witness => witness.endorsed().length == 36)
}

// A third face, which leaves the honest history at the same entry as `forked_at(37)`.
fn third_face() -> History { honest().branch("third", 37, 100) }

test "gossip stops short of an exact proof, so a third face needs no bisection of its own" {
  var witnesses = witnesses_shown([honest(), third_face()])
  witnesses[0].see(forked_at(37))
  for envelope in witnesses[0].tick(1) { _ = witnesses[1].receive(0, envelope.message) }
  expect witnesses[1].evidence.held.map(held => held.fork) == [exact_proof(37)]
}

test "a reply doesn't start a second bisection of a disagreement that's in hand" {
  var witnesses = witnesses_shown([honest(), forked_at(37).shortened(80), third_face()])
  for envelope in witnesses[1].tick(0) { _ = witnesses[0].receive(1, envelope.message) }
  take_turn(edit witnesses, 2, 0)
  expect witnesses[2].evidence.held.map(held => held.fork.right) == [forked_at(37).checkpoint(80)]
}

test "a witness catches a log that rewrites what it showed, but not one that shows less" {
  var witness = Witness.new(0)
  witness.see(honest())
  witness.see(forked_at(37).shortened(36))
  expect witness.endorsed() == honest().head

  witness.see(forked_at(37))
  expect witness.evidence.best() == exact_proof(37)
  expect witness.endorsed() == honest().checkpoint(36)
}

test "a witness answers about every history that it was shown, in whatever order" {
  shown: List<History> = [
    honest(),
    forked_at(37).shortened(50),
    forked_at(37),
    forked_at(20),
    forked_at(70),
  ]
  var witness = Witness.new(0)
  for history in each(shown, shown.reversed()) { witness.see(history) }
  for history in shown {
    question = Question { whole: history.head, length: 40 }
    expect witness.receive(1, :ask(question))?.message is some(:answer(answer))
      and answer.prefix == history.checkpoint(40)
  }
}

test "a prefix is corroborated as far as a quorum endorses it" {
  var witnesses = witnesses_shown([honest(), honest().shortened(80), honest().shortened(30)])
  expect witnesses[0].corroborated(2).length == 0
  talk(edit witnesses, 0, 1)
  talk(edit witnesses, 0, 2)
  expect [1, 2, 3, 4].map(quorum => witnesses[0].corroborated(quorum).length) == [100, 80, 30, 0]

  // The one that's furthest behind has its own prefix confirmed by a longer history.
  expect witnesses[2].corroborated(2) == honest().checkpoint(30)
}

test "a witness doesn't count its own gossip as a second endorsement" {
  var witnesses = witnesses_shown([honest()])
  talk(edit witnesses, 0, 0)
  expect witnesses[0].corroborated(2).length == 0
}

test "an endorsement of another history doesn't count" {
  var witnesses = witnesses_shown([honest().shortened(50), forked_at(37)])
  for envelope in witnesses[1].tick(0) { _ = witnesses[0].receive(1, envelope.message) }
  expect witnesses[0].corroborated(2).length == 0
}

test "an endorsement that's too long to check doesn't back what the witness is shown next" {
  var witnesses = witnesses_shown([honest().shortened(30), honest()])
  for envelope in witnesses[1].tick(0) { _ = witnesses[0].receive(1, envelope.message) }
  witnesses[0].see(forked_at(37))
  expect witnesses[0].endorsed() == forked_at(37).head
  expect witnesses[0].corroborated(2).length == 0
}

test "an endorsement that was overtaken doesn't take back a longer one" {
  var witnesses = witnesses_shown([honest(), honest().shortened(30)])
  earlier = witnesses[1].tick(0)
  witnesses[1].see(honest())
  later = witnesses[1].tick(0)
  for envelope in later + earlier { _ = witnesses[0].receive(1, envelope.message) }
  expect witnesses[0].corroborated(2) == honest().head
}

test "a proof takes back what was corroborated beyond its fork" {
  var witnesses = witnesses_shown([honest(), honest(), forked_at(37)])
  talk(edit witnesses, 0, 1)
  expect witnesses[0].corroborated(2).length == 100
  talk(edit witnesses, 0, 2)
  expect witnesses[0].corroborated(2).length == 36
}

test "one disagreement is bisected once, and what's been narrowed stays endorsed" {
  entry = each(1, 37, 70, 100)
  var stages: List<(Int, Int)> = []
  for width in [128, 64, 32, 16, 8, 4, 2, 1] {
    low = (entry - 1) / width * width
    stages.push((low, min(low + width, 100)))
  }

  var witnesses = witnesses_shown([honest(), forked_at(entry)]), endorsed = 0
  for _ in 0..10 {
    take_turn(edit witnesses, 0, 1)
    take_turn(edit witnesses, 1, 0)
    for witness in witnesses {
      expect witness.evidence.held.all(held => stages.has((held.fork.agreed, held.fork.length())))
    }

    expect witnesses[0].endorsed().length >= endorsed
    endorsed = witnesses[0].endorsed().length
  }
}

test "answers are passed on, so a bisection can finish after its source has left" {
  var witnesses = witnesses_shown([honest(), forked_at(37), honest()])
  for envelope in witnesses[1].tick(2) { _ = witnesses[2].receive(1, envelope.message) }
  talk(edit witnesses, 0, 1)
  expect witnesses[2].endorsed().length == 0

  talk(edit witnesses, 0, 2)
  expect witnesses[2].endorsed() == honest().checkpoint(36)
}

test "a question goes to the proof's source as well as to the partner, and once to each" {
  var witnesses = witnesses_shown([honest(), forked_at(37), honest()])
  for envelope in witnesses[1].tick(0) { _ = witnesses[0].receive(1, envelope.message) }
  partner = each(1, 2)
  questions = witnesses[0].tick(partner).filter(envelope => envelope.message is :ask(_))
  expect questions.map(envelope => envelope.to).sorted() == if partner == 1 { [1] } else { [1, 2] }
}

test "if nobody can answer, a witness endorses only what it had narrowed" {
  var witnesses = witnesses_shown([honest(), forked_at(70), honest()])
  for _ in 0..2 { take_turn(edit witnesses, 0, 1) }

  witnesses[1] = Witness.new(1)
  talk(edit witnesses, 0, 2)
  for id in [0, 2] { expect witnesses[id].endorsed() == honest().checkpoint(64) }
}

test "one message places a fork after what was agreed, for its recipient and those that it tells" {
  agreed = honest().shortened(60)
  var witnesses = witnesses_shown([agreed, agreed, each(honest(), forked_at(70).shortened(90))])
  talk(edit witnesses, 0, 1)
  witnesses[0].see(honest())
  witnesses[1].see(forked_at(70))
  for envelope in witnesses[1].tick(0) { _ = witnesses[0].receive(1, envelope.message) }
  expect witnesses[0].evidence.held.map(held => (held.fork.agreed, held.fork.length()))
    == [(60, 100)]

  // The sender is gone. The third has never heard from the others, and may be on either side.
  witnesses[1] = Witness.new(1)
  take_turn(edit witnesses, 0, 2)
  expect witnesses[2].evidence.best() == witnesses[0].evidence.best()
  take_turn(edit witnesses, 2, 0)
  for id in [0, 2] { expect witnesses[id].endorsed() == agreed.head }
}

test "gossip that was overtaken doesn't cost what was agreed while it was on its way" {
  var witnesses = witnesses_shown([honest().shortened(60), forked_at(70)])
  slow = witnesses[1].tick(0)
  take_turn(edit witnesses, 0, 1)
  witnesses[0].see(honest())
  for envelope in slow { _ = witnesses[0].receive(1, envelope.message) }
  expect witnesses[0].endorsed() == honest().checkpoint(60)
}

test "what was agreed with one witness says nothing about a fork with another" {
  var witnesses = witnesses_shown([honest(), honest().shortened(60), forked_at(20)])
  talk(edit witnesses, 0, 1)
  for envelope in witnesses[2].tick(0) { _ = witnesses[0].receive(2, envelope.message) }
  expect witnesses[0].endorsed().length == 0
}

test "a bisection that skipped agreed entries can finish a wider one after its source has left" {
  agreed = honest().shortened(each(1, 64, 70, 83, 89))
  var witnesses = witnesses_shown([agreed, agreed, honest()])
  talk(edit witnesses, 0, 1)
  witnesses[0].see(honest())
  witnesses[1].see(forked_at(90))
  for envelope in witnesses[1].tick(2) { _ = witnesses[2].receive(1, envelope.message) }
  talk(edit witnesses, 0, 1)
  expect witnesses[2].endorsed().length == 0

  witnesses[1] = Witness.new(1)
  talk(edit witnesses, 0, 2)
  for id in [0, 2] { expect witnesses[id].endorsed() == honest().checkpoint(89) }
}

type Entry = Int where 1 <= it <= 100
type Turns = Int where 0 <= it <= 8

fn expect_no_progress_lost(fork: Entry, agreed: [Entry; 2], turns: [Turns; 2]) {
  var witnesses = witnesses_shown([History.empty(), History.empty(), forked_at(fork)])
  for id in 0..2 {
    witnesses[id].see(honest().shortened(agreed[id] % fork))
    take_turn(edit witnesses, id, 2)
    witnesses[id].see(honest())
  }

  // Each hears of the fork, and then bisects for a while on its own.
  gossip = witnesses[2].tick(0)[0].message
  for id in 0..2 {
    _ = witnesses[id].receive(2, gossip)
    for _ in 0..turns[id] {
      for envelope in witnesses[id].tick(2) {
        if envelope.message is :ask(_)
            and witnesses[2].receive(id, envelope.message) is some(reply) {
          _ = witnesses[id].receive(2, reply.message)
        }
      }
    }
  }

  witnesses[2] = Witness.new(2)
  furthest = max(witnesses[0].endorsed().length, witnesses[1].endorsed().length)
  talk(edit witnesses, 0, 1)
  for id in 0..2 { expect furthest <= witnesses[id].endorsed().length < fork }
}

test "whatever each had agreed with a witness who has left, two get as far as either did" (
  fork: Entry,
  agreed: [Entry; 2],
  turns: [Turns; 2],
) {
  expect_no_progress_lost(fork, agreed, turns)
}

test "no progress is lost when the fork comes straight after what one of them had agreed" {
  expect_no_progress_lost(10, [1, 9], [6, 0])
  expect_no_progress_lost(2, [6, 1], [0, 6])
}

test "a restarted witness counts only the endorsements that reach it afterwards" {
  var witnesses = witnesses_shown([honest(), honest().shortened(30), honest()])
  slow = witnesses[1].tick(0)
  witnesses[1].see(honest())
  talk(edit witnesses, 0, 1)
  talk(edit witnesses, 0, 2)
  witnesses[0].restart()
  expect [1, 2, 3].map(quorum => witnesses[0].corroborated(quorum).length) == [100, 0, 0]

  // A short endorsement doesn't bring back the longer one that was heard before.
  for envelope in slow { _ = witnesses[0].receive(1, envelope.message) }
  expect [1, 2, 3].map(quorum => witnesses[0].corroborated(quorum).length) == [100, 30, 0]

  take_turn(edit witnesses, 0, 2)
  expect [1, 2, 3].map(quorum => witnesses[0].corroborated(quorum).length) == [100, 100, 30]
}

test "a restarted witness keeps its proof, however far it had been narrowed" {
  var witnesses = witnesses_shown([honest(), forked_at(70)])
  for _ in 0..each(2, 4, 10) { take_turn(edit witnesses, 0, 1) }
  before = witnesses[0].evidence.best()
  witnesses[0].restart()
  expect witnesses[0].evidence.best() == before and 64 <= witnesses[0].endorsed().length < 70

  talk(edit witnesses, 0, 1)
  expect witnesses[0].corroborated(2) == honest().checkpoint(69)
}

test "restarts don't let a disagreement cost what two witnesses had agreed" {
  agreed = honest().shortened(60)
  var witnesses = witnesses_shown([agreed, agreed])
  talk(edit witnesses, 0, 1)
  for _ in 0..each(1, 2) { witnesses[0].restart() }
  witnesses[0].see(honest())
  witnesses[1].see(forked_at(70))
  for envelope in witnesses[1].tick(0) { _ = witnesses[0].receive(1, envelope.message) }
  expect witnesses[0].endorsed() == agreed.head
  expect witnesses[0].corroborated(2).length == 0
}

test "a restarted witness answers about what the log showed it, and what it was told" {
  agreed = honest().shortened(60)
  var witnesses = witnesses_shown([agreed, agreed])
  talk(edit witnesses, 0, 1)
  witnesses[0].see(honest())
  witnesses[1].see(forked_at(70))
  talk(edit witnesses, 0, 1)
  witnesses[0].see(forked_at(90))

  // Its own history, a rival, an answer that it collected, and entries that its bisection skipped.
  questions = [(honest(), 64), (forked_at(90), 64), (forked_at(70), 64), (forked_at(70), 32)].map(
    ((history, length)) => Question { whole: history.head, length }
  )
  expect questions.all(question => witnesses[0].receive(1, :ask(question)) is not none)

  witnesses[0].restart()
  expect questions.all(question => witnesses[0].receive(1, :ask(question)) is not none)
}

test "a restarted witness narrows a stale copy of its proof, though its source has left" {
  var witnesses = witnesses_shown([honest(), forked_at(70), honest()])
  for envelope in witnesses[1].tick(2) { _ = witnesses[2].receive(1, envelope.message) }
  talk(edit witnesses, 0, 1)
  witnesses[0].restart()
  witnesses[1] = Witness.new(1)
  talk(edit witnesses, 0, 2)
  for id in [0, 2] {
    expect witnesses[id].evidence.best()?.length() == 70
    expect witnesses[id].endorsed() == honest().checkpoint(69)
  }
}

// A witness that has heard once from each of these others, whose faces fork at the given entries.
fn witness_disputing(forks: [Entry]) -> List<Witness> {
  faces = List.filled_by(forks.size, at => honest().branch("face{at}", forks[at], 100))
  var witnesses = witnesses_shown([honest()] + faces)
  for id in 1..witnesses.size {
    for envelope in witnesses[id].tick(0) { _ = witnesses[0].receive(id, envelope.message) }
  }

  witnesses
}

// Takes a turn in which every message is lost, and returns the sources that were asked.
fn Witness.ask_in_vain(edit self) -> List<WitnessId> {
  partner = 99
  @tick(partner).map(envelope => envelope.to).filter(to => to != partner)
}

type Forks = List<Entry> where it.size <= 12

test "however many bisections are stuck, a turn asks about two at most, and none is given up on" (
  forks: Forks,
) {
  var witnesses = witness_disputing(forks)
  sources = List.filled_by(forks.size, at => WitnessId(at + 1))
  for _ in 0..100 { expect witnesses[0].ask_in_vain() == sources }
  for _ in 0..3 {
    var asked = List<WitnessId>()
    for _ in sources {
      now = witnesses[0].ask_in_vain()
      expect now.size <= 2 and (sources.size > 2 or now == sources)
      asked.extend(now)
    }

    expect sources.all(source => asked.has(source))
  }
}

test "a new bisection is asked about in every turn, though the older ones are stuck" {
  var witnesses = witness_disputing([20, 30, 40]) + [Witness.new(4)]
  for _ in 0..100 { _ = witnesses[0].ask_in_vain() }
  witnesses[4].see(forked_at(50))
  for envelope in witnesses[4].tick(0) { _ = witnesses[0].receive(4, envelope.message) }
  for _ in 0..100 { expect witnesses[0].ask_in_vain() is [_, 4] }
  expect witnesses[0].ask_in_vain().size == 1
}

test "when a stuck bisection moves again, all are asked about for another 100 turns" {
  var witnesses = witness_disputing([70, 80, 90])
  for _ in 0..100 { _ = witnesses[0].ask_in_vain() }
  question = Question { whole: witnesses[2].shown.head, length: 64 }
  reply = witnesses[2].receive(0, :ask(question)) else panic("it has that history")
  _ = witnesses[0].receive(2, reply.message)
  for _ in 0..100 { expect witnesses[0].ask_in_vain() == [1, 2, 3] }
  expect witnesses[0].ask_in_vain().size == 1
}
