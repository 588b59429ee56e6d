// A network that loses, delays and reorders messages, the same way each time for a given seed.
// It carries nothing from one group of witnesses to another.
import random
import ./log { Checkpoint }
import ./witness { Envelope }
import ./witness_id { WitnessId }

pub type Round = Int where it >= 1
pub type Percent = Int where 0 <= it <= 100

// Witnesses who are cut off together. The main group has no number.
pub type Group = Size

pub data Conditions { loss: Percent, max_delay: Round }

pub type Network {
  conditions: Conditions,
  rng: random.Rng,
  due: Map<i128, List<Envelope>> = Map(),  // by the round in which they arrive
  groups: Map<WitnessId, Group> = Map(),   // of those who are outside the main group
  pub readonly sent: Int = 0,
  pub readonly lost: Int = 0,
  pub readonly blocked: Int = 0,
  pub readonly posted: ProofOnly<List<Envelope>> = proof_only([]),  // all that was ever sent
}
  claim every _, waiting in @due {
    every envelope in waiting { @posted.has(envelope) }
  }

pub fn Network.new(conditions: Conditions, take rng: random.Rng) -> Network {
  claim result.posted.size == 0

  Network { conditions, rng }
}

pub spec fn Network.has_endorsement(self, from: WitnessId, checkpoint: Checkpoint) -> Bool {
  any envelope in @posted { envelope.from == from and envelope.endorses(checkpoint) }
}

spec fn Network.is_carrying(self, envelope: Envelope, arrival: i128) -> Bool {
  @due.get(arrival) is some(waiting) and waiting.has(envelope)
}

// Returns none for the main group.
pub fn Network.group_of(self, witness: WitnessId) -> Group? { @groups.get(witness) }

pub fn Network.move_to(edit self, witness: WitnessId, group: Group?) {
  claim every id: WitnessId {
    @group_of(id) == if id == witness { group } else { (old self).group_of(id) }
  }

  claim identical(self, Network { ..old self, groups: @groups })

  if group is some(number) { @groups[witness] = number } else { _ = @groups.swap_remove(witness) }
}

fn Network.blocks(self, envelope: Envelope) -> Bool {
  not @groups.is_empty() and @group_of(envelope.from) != @group_of(envelope.to)
}

pub fn Network.send(edit self, now: Round, take envelope: Envelope) {
  claim @posted == old @posted + [envelope]
  claim identical(@groups, old @groups)
  claim every round, waiting in @due {
    every each in waiting { each == envelope or (old self).is_carrying(each, round) }
  }

  // A message to another group never sets out, so no later move can let it through.
  claim if @group_of(envelope.from) != @group_of(envelope.to) {
    identical(@due, old @due) and @lost + @blocked == old @lost + old @blocked + 1
  } else {
    @blocked == old @blocked
  }

  @posted = proof_only(@posted + [envelope])
  @sent += 1
  if @rng.below(100) < @conditions.loss {
    @lost += 1
    return
  }

  if @blocks(envelope) {
    @blocked += 1
    return
  }

  arrival = i128(now) + @rng.between(1, @conditions.max_delay)
  @due.get_or_insert(arrival, []).push(envelope)
}

// Removes and returns the messages that arrive in this round, in no particular order.
pub fn Network.arrivals(edit self, now: Round) -> List<Envelope> {
  // The network neither makes a message up nor alters one.
  claim every envelope in result { @posted.has(envelope) }
  claim @posted == old @posted
  claim identical(@groups, old @groups)
  claim every round, waiting in @due {
    round != now and every each in waiting { (old self).is_carrying(each, round) }
  }

  // Of the messages that are due, just those within a group arrive, and the rest count as blocked.
  spec waiting = (old @due).get(now) else []
  claim every envelope: Envelope {
    result.has(envelope)
      == (waiting.has(envelope) and @group_of(envelope.from) == @group_of(envelope.to))
  }

  claim result.size + @blocked == waiting.size + old @blocked

  var arriving = @due.swap_remove(now) else return []
  @rng.shuffle(edit arriving)
  if @groups.is_empty() { return arriving }
  due_count = arriving.size
  arriving.retain(envelope => not @blocks(envelope))
  @blocked += due_count - arriving.size
  arriving
}
