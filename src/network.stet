// A network that loses, delays and reorders messages, the same way each time for a given seed.
import random
import ./evidence { WitnessId }
import ./log { Checkpoint }
import ./witness { Envelope }

pub type Round = Int where it >= 1
pub type Percent = Int where 0 <= it <= 100

pub data Conditions { loss: Percent, max_delay: Round }

pub type Network {
  conditions: Conditions,
  rng: random.Rng,
  due: Map<i128, List<Envelope>> = Map(),  // by the round in which they arrive
  pub readonly sent: Int = 0,
  pub readonly lost: Int = 0,
  pub readonly posted: ProofOnly<List<Envelope>> = proof_only([]),  // all that was ever sent
}
  claim every _, waiting in @due {
    every envelope in waiting { @posted.has(envelope) }
  }

pub fn Network.new(conditions: Conditions, take rng: random.Rng) -> Network {
  claim result.posted.size == 0

  Network { conditions, rng }
}

pub spec fn Network.has_endorsement(self, from: WitnessId, checkpoint: Checkpoint) -> Bool {
  any envelope in @posted { envelope.from == from and envelope.endorses(checkpoint) }
}

pub fn Network.send(edit self, now: Round, take envelope: Envelope) {
  claim @posted == old @posted + [envelope]

  @posted = proof_only(@posted + [envelope])
  @sent += 1
  if @rng.below(100) < @conditions.loss {
    @lost += 1
    return
  }

  arrival = i128(now) + @rng.between(1, @conditions.max_delay)
  @due.get_or_insert(arrival, []).push(envelope)
}

// Removes and returns the messages that arrive in this round, in no particular order.
pub fn Network.arrivals(edit self, now: Round) -> List<Envelope> {
  // The network neither makes a message up nor alters one.
  claim every envelope in result { @posted.has(envelope) }
  claim @posted == old @posted

  var arriving = @due.swap_remove(now) else return []
  @rng.shuffle(edit arriving)
  arriving
}
