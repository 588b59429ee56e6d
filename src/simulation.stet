// Plays a scenario, a round at a time. This is the only code that sees all the witnesses at once
// while they run, and it tells them nothing but what the log and the network deliver.
import random
import ./evidence { WitnessId }
import ./network { Conditions, Network, Round }
import ./scenario { Event, Scenario }
import ./witness { Witness }

pub type Simulation {
  pub readonly round: Size = 0,  // the last one that was played
  pub readonly witnesses: List<Witness>,
  pub readonly is_present: List<Bool>,
  pub readonly network: Network,
  pub readonly missed: Int = 0,  // messages that arrived while their recipient was absent
  upcoming: List<Event>,         // the next one is last
  partners: random.Rng,
}

pub fn Simulation.new(scenario: Scenario, conditions: Conditions, seed: Int) -> Simulation {
  claim result.witnesses.size == scenario.witnesses.size

  Simulation {
    witnesses: List.filled_by(scenario.witnesses.size, id => Witness.new(id)),
    is_present: List.filled(scenario.witnesses.size, true),
    network: Network.new(conditions, random.stream(seed, 0)),
    upcoming: scenario.events.reversed(),
    partners: random.stream(seed, 1),
  }
}

pub fn Simulation.play_round(edit self) {
  claim @witnesses.size == old @witnesses.size

  @round += 1
  @apply_events()
  @deliver(@round)
  @take_turns(@round)
}

fn Simulation.apply_events(edit self) {
  while @upcoming.last()?.round == @round and @upcoming.pop() is some(event) {
    match event.action {
      :show(history) => if @is_present[event.witness] { @witnesses[event.witness].see(history) }
      :leave => @is_present[event.witness] = false
      :come_back => @is_present[event.witness] = true
    }
  }
}

fn Simulation.deliver(edit self, now: Round) {
  for envelope in @network.arrivals(now) {
    if not @is_present[envelope.to] {
      @missed += 1
    } else if @witnesses[envelope.to].receive(envelope.from, envelope.message) is some(response) {
      @network.send(now, response)
    }
  }
}

fn Simulation.take_turns(edit self, now: Round) {
  for id in 0..@witnesses.size {
    if not @is_present[id] { continue }
    partner = @pick_partner(id) else continue
    for envelope in take @witnesses[id].tick(partner) { @network.send(now, envelope) }
  }
}

// Any other witness may be picked, since nobody is told who is absent.
fn Simulation.pick_partner(edit self, id: WitnessId) -> WitnessId? {
  count = @witnesses.size
  if count == 1 { return none }
  (id + @partners.between(1, count - 1)) % count
}
