import ./samples { exact_proof, forked_at, honest }

fn witnesses_shown(histories: [History]) -> List<Witness> {
  List.filled_by(histories.size, id => {
    var witness = Witness.new(id)
    witness.see(histories[id])
    witness
  })
}

// `id` takes its turn, and every message and response arrives.
fn take_turn(edit witnesses: List<Witness>, id: WitnessId, partner: WitnessId) {
  var waiting = witnesses[id].tick(partner)
  while waiting.pop() is some(envelope) {
    response = witnesses[envelope.to].receive(envelope.from, envelope.message)
    if response is some(next) { waiting.push(next) }
  }
}

// Long enough to bisect 100 entries.
fn talk(edit witnesses: List<Witness>, a: WitnessId, b: WitnessId) {
  for _ in 0..10 {
    take_turn(edit witnesses, a, b)
    take_turn(edit witnesses, b, a)
  }
}

test "a witness that is behind is no evidence of a fork" {
  behind = honest().shortened(each(0, 1, 99))
  var witnesses = witnesses_shown([honest(), behind])
  talk(edit witnesses, 0, 1)
  expect witnesses.all(witness => witness.evidence.best() is none)
  expect witnesses.map(witness => witness.endorsed()) == [honest().head, behind.head]
}

test "two witnesses narrow their disagreement, even if one is behind" {
  entry = each(1, 37, 60)
  var witnesses = witnesses_shown([honest(), forked_at(entry).shortened(each(60, 100))])
  talk(edit witnesses, 0, 1)
  for witness in witnesses {
    expect witness.evidence.best()?.length() == entry
    expect witness.endorsed() == honest().checkpoint(entry - 1)
  }
}

test "a proof reaches a witness who never met the other history" {
  var witnesses = witnesses_shown([honest(), forked_at(37), honest()])
  talk(edit witnesses, 0, 1)
  take_turn(edit witnesses, 2, 0)
  expect witnesses[2].evidence.best() == witnesses[0].evidence.best()
  expect witnesses[2].endorsed() == honest().checkpoint(36)
}

test "a known fork doesn't hide an earlier one" {
  var witnesses = witnesses_shown([honest(), forked_at(70), forked_at(20)])
  talk(edit witnesses, 0, 1)
  talk(edit witnesses, 2, 0)
  expect witnesses[2].evidence.best()?.length() == 20
  expect witnesses[0].endorsed() == honest().checkpoint(19)
}

test "a log that grows past a known fork doesn't start another bisection" {
  var witnesses = witnesses_shown([honest().shortened(50), forked_at(37).shortened(50)])
  talk(edit witnesses, 0, 1)
  witnesses[0].see(honest())
  witnesses[1].see(forked_at(37))
  take_turn(edit witnesses, 0, 1)
  expect witnesses.all(witness => witness.endorsed().length == 36)
}

test "a witness catches a log that rewrites what it showed, but not one that shows less" {
  var witness = Witness.new(0)
  witness.see(honest())
  witness.see(forked_at(37).shortened(36))
  expect witness.endorsed() == honest().head

  witness.see(forked_at(37))
  expect witness.evidence.best() == exact_proof(37)
  expect witness.endorsed() == honest().checkpoint(36)
}
