// The lines that --trace prints as a run goes on.
import ./report { describe_proofs }
import ./scenario { Scenario }
import ./simulation { Simulation }
import ./witness { Witness }

// Follows a run, and says whose position changes.
pub type Tracer { names: List<Text>, positions: List<Text> }

pub fn Tracer.new(scenario: Scenario, simulation: Simulation) -> Tracer {
  positions = simulation.witnesses.map(witness => position(simulation, witness))
  Tracer { names: scenario.witnesses, positions }
}

// Returns a line for each witness whose position has changed since the last call.
pub fn Tracer.changes(edit self, simulation: Simulation) -> List<Text> {
  var lines = List<Text>()
  for id, witness in simulation.witnesses {
    now = position(simulation, witness)
    if now == @positions[id] { continue }
    lines.push("round {simulation.round}: {@names[id]} {now}")
    @positions[id] = now
  }

  lines
}

fn position(simulation: Simulation, witness: Witness) -> Text {
  if not simulation.is_present[witness.id] { return "is absent" }
  endorsement = "endorses {witness.endorsed()}"
  proofs = describe_proofs(witness) else return endorsement
  "{endorsement}, and places a fork in {proofs}"
}
