// Plays a scenario, a round at a time. This is the only code that sees all the witnesses at once
// while they run, and it tells them nothing but what the log and the network deliver.
import random
import ./log { Checkpoint, empty_prefix }
import ./network { Conditions, Network, Round }
import ./scenario { Event, Scenario, shows_only }
import ./tally { Quorum }
import ./witness { Envelope, Witness, quorum_is_among }
import ./witness_id { WitnessId }

pub type Simulation {
  pub readonly round: Size = 0,  // the last one that was played
  pub readonly witnesses: List<Witness>,
  pub readonly is_present: List<Bool>,
  pub readonly network: Network,
  pub readonly missed: Int = 0,  // messages that arrived while their recipient was absent
  upcoming: List<Event>,         // the next one is last
  partners: random.Rng,
}
  claim @is_present.size == @witnesses.size
  claim every id, witness in @witnesses { witness.id == id }
  claim every envelope in @network.posted { fits_its_sender(envelope, @witnesses) }
  claim every witness in @witnesses { has_heard_only_what_was_sent(witness, @network) }

  // An honest log is never accused.
  claim every method {
    every whole: Checkpoint {
      if (old self).is_calm(whole) { @is_calm(whole) }
    }
  }

  // Entries that all have heard each other endorse are never lost, unless the log rewrites them.
  claim every method {
    every agreed: Checkpoint {
      if (old self).has_settled(agreed) { @has_settled(agreed) }
    }
  }

// A message speaks only of the history that its sender was shown.
spec fn fits_its_sender(envelope: Envelope, witnesses: [Witness]) -> Bool {
  sender = witnesses.get(envelope.from) else return false
  digest = envelope.message.digest() else return true
  digest.endorsed.is_prefix_of(digest.seen) and digest.seen.is_prefix_of(sender.shown.head)
}

spec fn has_heard_only_what_was_sent(witness: Witness, network: Network) -> Bool {
  every other: WitnessId {
    heard = witness.heard_from(other)
    heard == 0 or network.has_endorsement(other, witness.shown.head.prefix(heard))
  }
}

// Whether the log shows only parts of `whole`, and no witness or message says otherwise.
pub spec fn Simulation.is_calm(self, whole: Checkpoint) -> Bool {
  shows_only(@upcoming, whole)
    and every witness in @witnesses {
      witness.shown.head.is_prefix_of(whole) and witness.evidence.held.is_empty()
    }
    and every envelope in @network.posted {
      envelope.message.fork() is none
        and (envelope.message.digest() is not some(digest) or digest.seen.is_prefix_of(whole))
    }
}

// Whether every witness endorses `agreed` and has heard every other do so, no proof that was sent
// has put it in doubt, and the log won't show anyone a history that contradicts it.
spec fn Simulation.has_settled(self, agreed: Checkpoint) -> Bool {
  every witness in @witnesses {
    witness.endorses(agreed) and every other in 0..@witnesses.size {
      other == witness.id or witness.heard_from(other) >= agreed.length
    }
  }
    and every envelope in @network.posted {
      envelope.message.fork() is not some(found) or agreed.length <= found.agreed
    }
    and every event in @upcoming {
      event.action is not :show(history)
        or history.head.is_prefix_of(agreed)
        or agreed.is_prefix_of(history.head)
    }
}

// `cached_quorum` changes only the speed. It's for asking every round what that quorum has
// corroborated.
pub fn Simulation.new(
  scenario: Scenario,
  conditions: Conditions,
  seed: Int,
  cached_quorum: Quorum? = none,
) -> Simulation {
  claim result.witnesses.size == scenario.witnesses.size
  claim every whole: Checkpoint {
    if shows_only(scenario.events, whole) { result.is_calm(whole) }
  }

  Simulation {
    witnesses: List.filled_by(scenario.witnesses.size, id => Witness.new(id, cached_quorum)),
    is_present: List.filled(scenario.witnesses.size, true),
    network: Network.new(conditions, random.stream(seed, 0)),
    upcoming: scenario.events.reversed(),
    partners: random.stream(seed, 1),
  }
}

pub fn Simulation.play_round(edit self) {
  claim @witnesses.size == old @witnesses.size

  @round += 1
  @apply_events()
  @deliver(@round)
  @take_turns(@round)
}

fn Simulation.apply_events(edit self) {
  while @upcoming.last()?.round == @round { @apply_next_event() }
}

fn Simulation.apply_next_event(edit self) {
  proved require not @upcoming.is_empty()

  // A witness that restarts counts nobody, present or not. Everyone else counts all that they did.
  spec next = (old @upcoming)[old @upcoming.size - 1]
  claim every id, witness in @witnesses {
    every other: WitnessId {
      before = (old @witnesses)[id].counted_from(other)
      witness.counted_from(other)
        == if next.action is :restart and id == next.witness { 0 } else { before }
    }
  }

  // A restart moves nobody, and leaves the messages that are on their way alone.
  claim if next.action is :restart {
    identical(@network, old @network) and @is_present == old @is_present
  }

  event = @upcoming.pop() else panic("an event is due")
  match event.action {
    :show(history) => if @is_present[event.witness] { @witnesses[event.witness].see(history) }
    :leave => @is_present[event.witness] = false
    :come_back => @is_present[event.witness] = true
    :isolate(group) => @network.move_to(event.witness, group)
    :rejoin => @network.move_to(event.witness, none)
    :restart => @witnesses[event.witness].restart()
  }
}

fn Simulation.deliver(edit self, now: Round) {
  // Nobody hears from a witness who is in another group.
  claim before Witness.receive(recipient, sender, _) {
    (old @network).group_of(recipient.id) == (old @network).group_of(sender)
  }

  for envelope in @network.arrivals(now) {
    proof senders_never_change_sides(self, envelope)
    if not @is_present[envelope.to] {
      @missed += 1
    } else if @witnesses[envelope.to].receive(envelope.from, envelope.message) is some(response) {
      @network.send(now, response)
    }
  }
}

fn Simulation.take_turns(edit self, now: Round) {
  for id in 0..@witnesses.size {
    if not @is_present[id] { continue }
    partner = @pick_partner(id) else continue
    for envelope in take @witnesses[id].tick(partner) { @network.send(now, envelope) }
  }
}

// Any other witness may be picked, since nobody is told who is absent.
fn Simulation.pick_partner(edit self, id: WitnessId) -> WitnessId? {
  count = @witnesses.size
  if count == 1 { return none }
  (id + @partners.between(1, count - 1)) % count
}

// Whether any witness who is present could corroborate more, by hearing what those who are present
// in its group now endorse.
pub fn Simulation.could_corroborate_more(self, quorum: Quorum) -> Bool {
  endorsed = @witnesses.map(witness => witness.endorsed())
  @witnesses.any(witness => {
    own = endorsed[witness.id]
    corroborated = witness.corroborated_length(quorum)
    if not @is_present[witness.id] or corroborated == own.length { return false }

    // This counts the witness itself too. An endorsement that contradicts its own backs nothing.
    backers = @witnesses.count(other => {
      witness.counted_from(other.id) > corroborated
        or (@is_present[other.id]
          and @network.group_of(other.id) == @network.group_of(witness.id)
          and endorsed[other.id].length > corroborated
          and (other.shown.has(own) or witness.shown.has(endorsed[other.id])))
    })

    backers >= quorum
  })
}

// Whether the witness endorses the checkpoint now, or has done so in a message.
spec fn Simulation.has_endorsed(self, witness: Witness, checkpoint: Checkpoint) -> Bool {
  witness.endorses(checkpoint) or @network.has_endorsement(witness.id, checkpoint)
}

// How many different witnesses have endorsed the checkpoint by now, whoever has heard of it.
pub spec fn Simulation.endorsers(self, checkpoint: Checkpoint) -> Int {
  @witnesses.count(witness => @has_endorsed(witness, checkpoint))
}

// However late a message arrives, it fits all that any witness has heard its sender endorse.
proof fn senders_never_change_sides(simulation: Simulation, envelope: Envelope) {
  require simulation.network.posted.has(envelope)
  claim every witness in simulation.witnesses {
    envelope.message.digest() is not some(digest) or witness.could_hear(envelope.from, digest)
  }

  prove every witness in simulation.witnesses {
    witness.shown.head.prefix(witness.heard_from(envelope.from))
      .is_prefix_of(simulation.witnesses[envelope.from].shown.head)
  } by {
    empty_prefix(witness.shown.head, simulation.witnesses[envelope.from].shown.head)
  }
}

// A quorum in a witness's tally is a real one.
pub proof fn corroborated_has_a_quorum(
  simulation: Simulation,
  witness: Witness,
  quorum: Quorum,
  checkpoint: Checkpoint,
) {
  require simulation.witnesses.has(witness)
  require checkpoint.length > 0, witness.has_quorum_for(checkpoint, quorum)
  claim simulation.endorsers(checkpoint) >= quorum

  endorsers = simulation.witnesses.filter(each => simulation.has_endorsed(each, checkpoint))
  ids = endorsers.map(each => each.id)
  prove every other: WitnessId {
    if witness.heard_from(other) >= checkpoint.length { ids.has(other) }
  } by {
    prove simulation.network.has_endorsement(other, checkpoint)
    prove endorsers.has(simulation.witnesses[other])
  }

  // The witness counts itself too.
  prove endorsers.has(witness)
  quorum_is_among(witness, checkpoint, quorum, ids)
}

// The harm that a quorum is there to prevent.
pub proof fn majorities_never_back_both_sides(
  simulation: Simulation,
  a: Checkpoint,
  b: Checkpoint,
) {
  require 2 * simulation.endorsers(a) > simulation.witnesses.size
  require 2 * simulation.endorsers(b) > simulation.witnesses.size
  claim a.is_prefix_of(b) or b.is_prefix_of(a)

  counts_overlap(
    simulation.witnesses,
    witness => simulation.has_endorsed(witness, a),
    witness => simulation.has_endorsed(witness, b),
  )
}
