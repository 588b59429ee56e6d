// What a fork cost: who counted its entry as corroborated, how far, and for how long. This only
// watches a run, so it can't change one.
import ./contradiction { Contradiction }
import ./network { Round }
import ./scenario { Scenario }
import ./simulation { Simulation }
import ./tally { Quorum }

// The rounds in which a witness was exposed. There may be gaps between the first and the last.
pub data Exposed { trusted: Size, first: Round, last: Round, rounds: Int }

// How a witness stood at the end of a round.
data Standing { round: Round, has_proof: Bool, corroborated: Size }

// One witness's row.
pub type Record {
  entry: Size,
  pub readonly warned: Round? = none,
  pub readonly exposed: Exposed? = none,
  standings: ProofOnly<List<Standing>> = proof_only([]),
}
  claim @warned == @standings.filter(each => each.has_proof).first()?.round
  claim sums_up(@exposed, @standings.filter(each => each.corroborated >= @entry))

spec fn sums_up(exposed: Exposed?, standings: [Standing]) -> Bool {
  summary = exposed else return standings.size == 0
  summary.rounds == standings.size
    and summary.first == standings.first()?.round
    and summary.last == standings.last()?.round
    and standings.all(each => each.corroborated <= summary.trusted)
    and standings.any(each => each.corroborated == summary.trusted)
}

fn Record.note(edit self, now: Standing) {
  claim @standings == old @standings + [now] and @entry == old @entry

  @standings = proof_only(@standings + [now])
  if now.has_proof and @warned is none { @warned = now.round }
  if now.corroborated < @entry { return }
  @exposed = Exposed {
    trusted: max(now.corroborated, @exposed?.trusted else 0),
    first: @exposed?.first else now.round,
    last: now.round,
    rounds: (@exposed?.rounds else 0) + 1,
  }
}

pub type Exposure {
  pub readonly contradiction: Contradiction,
  quorum: Quorum,
  pub readonly records: List<Record>,  // by witness
}
  claim every record in @records { record.entry == @contradiction.entry }

fn Exposure.new(contradiction: Contradiction, witness_count: Size, quorum: Quorum) -> Exposure {
  records = List.filled(witness_count, Record { entry: contradiction.entry })
  Exposure { contradiction, quorum, records }
}

// Judges every witness, present or not, at the end of the round that was just played.
fn Exposure.observe(edit self, simulation: Simulation) {
  require simulation.round >= 1, simulation.witnesses.size == @records.size

  // Each record gains what a report would say of its witness now.
  claim @records.size == old @records.size
  claim every id, witness in simulation.witnesses {
    @records[id].standings
      == (old @records)[id].standings + [
        Standing {
          round: simulation.round,
          has_proof: witness.evidence.best() is not none,
          corroborated: witness.corroborated(@quorum).length,
        },
      ]
  }

  for id, witness in simulation.witnesses {
    @records[id].note(Standing {
      round: simulation.round,
      has_proof: not witness.evidence.held.is_empty(),
      corroborated: witness.corroborated_length(@quorum),
    })
  }
}

// What a run does about --exposure.
pub type Watch = not_asked | no_contradiction | watching(Exposure)

// Watches for the earliest contradiction among all that the log shows in this many rounds.
pub fn Watch.start(scenario: Scenario, rounds: Int, quorum: Quorum) -> Watch {
  shown = contradiction.showings(scenario, rounds)
  found = contradiction.earliest(shown) else return :no_contradiction
  :watching(Exposure.new(found, scenario.witnesses.size, quorum))
}

// The quorum that `observe` asks every witness about, if it asks at all.
pub fn Watch.quorum(self) -> Quorum? {
  if self is :watching(exposure) { exposure.quorum } else { none }
}

pub fn Watch.observe(edit self, simulation: Simulation) {
  if edit self is :watching(exposure) { exposure.observe(simulation) }
}
