// When a run stops.
import ./network { Round }
import ./scenario { Scenario }
import ./simulation { Simulation }
import ./tally { Quorum }

// A quorum may need every witness who is present, and meeting all n at random takes n log n rounds.
fn rounds_to_meet(count: Size) -> Int { count * max(2, count.bit_width() - 1) }

// With the default loss and delay, 1,000 rounds are ample for bisecting the longest history.
fn default_rounds(story: Scenario) -> Int {
  (story.events.last()?.round else 0) + 1000 + rounds_to_meet(story.witnesses.size)
}

// A witness that's behind can count only the replies to its own gossip, so it may need longer. This
// is how many more times a default run gives everyone the rounds to meet.
const max_extensions = 3

pub type Deadline { pub readonly last_round: Int, extensions_left: Int }

// `chosen` is the user's --rounds, which is never extended.
pub fn Deadline.new(story: Scenario, chosen: Round?) -> Deadline {
  // A run is only ever extended after its last event.
  claim result.extensions_left == 0 or result.last_round > (story.events.last()?.round else 0)

  match chosen {
    some(rounds) => Deadline { last_round: rounds, extensions_left: 0 }
    none => Deadline { last_round: default_rounds(story), extensions_left: max_extensions }
  }
}

// Whether the run is to play another round. At the last one, this extends the deadline if it may,
// and if someone could corroborate more.
pub fn Deadline.allows_another_round(edit self, world: Simulation, quorum: Quorum) -> Bool {
  if world.round < @last_round { return true }
  if @extensions_left == 0 or not world.could_corroborate_more(quorum) { return false }
  @extensions_left -= 1
  @last_round += rounds_to_meet(world.witnesses.size)
  true
}
