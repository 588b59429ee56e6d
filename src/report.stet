// Lays out the report. findings.stet and exposure.stet decide what it says.
import unicode
import ./exposure { Exposure, Watch }
import ./findings { Findings }
import ./fork { ForkProof }
import ./scenario { Scenario }
import ./simulation { Simulation }
import ./tally { Quorum }
import ./witness { Witness }
import ./witness_id { WitnessId }

pub fn render(
  scenario: Scenario,
  simulation: Simulation,
  quorum: Quorum,
  watch: Watch = :not_asked,
) -> Text {
  found = Findings(scenario, simulation, quorum)
  var sections: List<Text> = [
    verdict(found.best, found.warning),
    history_table(found),
    witness_table(scenario, simulation, found),
  ]

  match watch {
    :not_asked => {}
    :no_contradiction => sections.push("The log never contradicted itself.\n")
    :watching(exposure) => sections.push(exposure_section(scenario, simulation, exposure))
  }

  sections.push(statistics(scenario, simulation, quorum))
  sections.join("\n")
}

fn verdict(best: ForkProof?, doubt: Size?) -> Text {
  found = best else return "No witness found a fork.\n"
  labels = ["{found.left}", "{found.right}"].sorted()
  conflict = "The log showed both {labels[0]} and {labels[1]}"
  finding = if found.is_exact() {
    "FORK at {location(found)}.\n{conflict}, which differ only in that entry.\n"
  } else {
    "FORK somewhere in {location(found)}.\n{conflict}, and their bisection is unfinished.\n"
  }

  entry = doubt else return finding
  "{finding}Another bisection is unfinished, so there may be a fork as early as entry {entry}.\n"
}

fn history_table(found: Findings) -> Text {
  var rows: List<List<Text>> = [["history", "entries", "corroborated"]]
  for row in found.histories { rows.push([row.name, "{row.entries}", "{row.corroborated}"]) }

  unicode.format_table(rows, [:left, :right, :right])
}

fn witness_table(scenario: Scenario, simulation: Simulation, found: Findings) -> Text {
  var rows: List<List<Text>> = [["witness", "shown", "endorses", "corroborated", "proof"]]
  for id, witness in simulation.witnesses {
    rows.push([
      scenario.witnesses[id] + whereabouts(simulation, id),
      "{witness.shown.head}",
      "{witness.endorsed()}",
      "{found.corroborated[id]}",
      describe_proofs(witness) else "none",
    ])
  }

  unicode.format_table(rows, [])
}

fn whereabouts(simulation: Simulation, id: WitnessId) -> Str {
  if not simulation.is_present[id] { return " (absent)" }
  if simulation.network.group_of(id) is none { "" } else { " (isolated)" }
}

fn location(found: ForkProof) -> Text {
  if found.is_exact() { return "entry {found.length()}" }
  "entries {found.agreed + 1} to {found.length()}"
}

// Any proofs besides the best are unfinished, and they explain an endorsement that stops short.
pub fn describe_proofs(witness: Witness) -> Text? {
  best = location(try witness.evidence.best())
  others = witness.evidence.held.size - 1
  if others == 0 { best } else { "{best}, and {others} more unfinished" }
}

fn exposure_section(scenario: Scenario, simulation: Simulation, exposure: Exposure) -> Text {
  var rows: List<List<Text>> = [["witness", "warned", "trusted", "first", "last", "rounds"]]
  for id, record in exposure.records {
    cells: List<Text> = match record.exposed {
      some(exposed) => {
        // A witness never changes sides, so its history still has all that it once trusted.
        trusted = simulation.witnesses[id].shown.checkpoint(exposed.trusted)
        ["{trusted}", "{exposed.first}", "{exposed.last}", "{exposed.rounds}"]
      }
      none => ["-", "-", "-", "0"]
    }

    rows.push([scenario.witnesses[id], record.warned.map(round => "{round}") else "never"] + cells)
  }

  warnings = exposure.records.filter_map(record => record.warned)
  span: Text = if warnings.min() is some(first) and warnings.max() is some(last) {
    ", first in round {first}, last in round {last}"
  } else {
    ""
  }

  (entry, round) = (exposure.contradiction.entry, exposure.contradiction.round)
  "The log had shown both sides of entry {entry} by round {round}.\n"
    + "Witnesses warned: {warnings.size} of {exposure.records.size}{span}.\n\n"
    + unicode.format_table(rows, [])
}

fn statistics(scenario: Scenario, simulation: Simulation, quorum: Quorum) -> Text {
  network = simulation.network
  has_groups = scenario.events.any(event => event.action is :isolate(_))
  blocked: Text = if has_groups { ", {network.blocked.with_commas()} blocked" } else { "" }
  "{simulation.round.with_noun("round")}, with a quorum of {quorum}. "
    + "{network.sent.with_noun("message")} sent, {network.lost.with_commas()} lost, "
    + "{simulation.missed.with_commas()} missed by absent witnesses{blocked}.\n"
}
