// What the command prints. Proofs and endorsements are taken only from the witnesses. The scenario
// gives the names, how much of each history a witness's finding covers, and the exposure's entry.
import unicode
import ./exposure { Exposure }
import ./fork { ForkProof }
import ./log { Answer, Checkpoint, History, Question, empty_prefix }
import ./scenario { Scenario }
import ./simulation { Simulation, corroborated_has_a_quorum, majorities_never_back_both_sides }
import ./tally { Quorum }
import ./witness { Witness }
import ./witness_id { WitnessId }

// The best proof that any of the witnesses holds, whether present or not.
pub fn best_proof(witnesses: [Witness]) -> ForkProof? {
  claim (result is none) == witnesses.all(witness => witness.evidence.held.is_empty())
  claim if result is some(best) {
    any witness in witnesses { witness.evidence.holds(best) }
  }

  claim if result is some(best) {
    every witness in witnesses { witness.evidence.has_none_better_than(best) }
  }

  witnesses.filter_map(witness => witness.evidence.best()).min_by(found => found.rank())
}

// Whether this many entries are known to come before the fork of the best proof, and of every proof
// that a present witness holds. Absent ones may be partway through bisections that have since
// ended.
spec fn is_undisputed(simulation: Simulation, length: Size) -> Bool {
  (best_proof(simulation.witnesses) is not some(best) or length <= best.agreed)
    and every id, witness in simulation.witnesses {
      if simulation.is_present[id] { witness.evidence.clears(length) }
    }
}

// Returns the most entries that are undisputed, or none if nobody holds a proof.
fn undisputed_length(simulation: Simulation) -> Size? {
  claim every length: Size {
    is_undisputed(simulation, length) == (result is not some(most) or length <= most)
  }

  var most = try best_proof(simulation.witnesses)?.agreed
  for id, witness in simulation.witnesses {
    if simulation.is_present[id] { most = witness.evidence.safe_length(most) }
  }

  most
}

// The entry that the verdict warns of: the first that may be a fork, if it's before the best
// proof's range.
fn earlier_doubt(simulation: Simulation) -> Size? {
  // No fork that anyone can prove, present or not, comes before all that the verdict mentions.
  claim if best_proof(simulation.witnesses) is some(best) {
    every witness in simulation.witnesses {
      every length: Size {
        if length <= best.agreed and witness.evidence.forks_within(length) {
          result is some(entry) and entry <= length
        }
      }
    }
  }

  // It warns only of an entry that's before that range, and that someone has yet to clear.
  claim if result is some(entry) {
    best_proof(simulation.witnesses) is some(best)
      and entry <= best.agreed
      and any witness in simulation.witnesses { not witness.evidence.clears(entry) }
  }

  best = try best_proof(simulation.witnesses)
  var safe = try undisputed_length(simulation)
  for id, witness in simulation.witnesses {
    invariant is_undisputed(simulation, safe)
    invariant every earlier in simulation.witnesses[..id] {
      not earlier.evidence.forks_within(safe)
    }

    if not simulation.is_present[id] { safe = safe_despite_absent(simulation, witness, safe) }
  }

  if safe < best.agreed { safe + 1 } else { none }
}

// Returns how many of the first `length` entries are known to come before every fork that an absent
// witness has a proof of. Its proofs may be old copies of bisections that went on without it.
fn safe_despite_absent(simulation: Simulation, absent: Witness, length: Size) -> Size {
  proved require is_undisputed(simulation, length)

  claim result <= length and not absent.evidence.forks_within(result)
  claim result == length or not absent.evidence.clears(result + 1)

  var safe = length
  for at, each in absent.evidence.held {
    invariant safe <= length
    invariant every earlier in absent.evidence.held[..at] { not earlier.fork.forks_within(safe) }

    if each.fork.agreed >= safe { continue }
    narrowed = each.fork.narrowed(question => ask_those_present(simulation, question))
    if not is_finished_by_those_present(simulation, narrowed) { safe = min(safe, narrowed.agreed) }
  }

  safe
}

fn ask_those_present(simulation: Simulation, question: Question) -> Answer? {
  for id, witness in simulation.witnesses {
    if simulation.is_present[id]
        and witness.evidence.answer(question, witness.shown) is some(answer) {
      return answer
    }
  }

  none
}

// A bisection that began after agreed entries can finish without the answers that a wider copy
// needs.
fn is_finished_by_those_present(simulation: Simulation, found: ForkProof) -> Bool {
  simulation.witnesses.any(witness => {
    simulation.is_present[witness.id]
      and witness.evidence.held.any(each => each.fork.is_exact() and each.fork.supersedes(found))
  })
}

// The `extra` section goes before the last line.
pub fn render(
  scenario: Scenario,
  simulation: Simulation,
  quorum: Quorum,
  extra: Text? = none,
) -> Text {
  witnesses = simulation.witnesses
  undisputed = undisputed_length(simulation)
  corroborated = witnesses.map(witness => witness.corroborated(quorum))

  var history_rows: List<List<Text>> = [["history", "entries", "corroborated"]]
  for name, history in scenario.histories {
    length = corroborated_length(history, simulation, quorum, corroborated, undisputed)
    history_rows.push([name, "{history.head.length}", "{length}"])
  }

  var witness_rows: List<List<Text>> = [["witness", "shown", "endorses", "corroborated", "proof"]]
  for id, witness in witnesses {
    witness_rows.push([
      scenario.witnesses[id] + whereabouts(simulation, id),
      "{witness.shown.head}",
      "{witness.endorsed()}",
      "{corroborated[id]}",
      describe_proofs(witness) else "none",
    ])
  }

  var sections: List<Text> = [
    verdict(best_proof(witnesses), earlier_doubt(simulation)),
    unicode.format_table(history_rows, [:left, :right, :right]),
    unicode.format_table(witness_rows, []),
  ]

  if extra is some(section) { sections.push(section) }
  sections.push(statistics(scenario, simulation, quorum))
  sections.join("\n")
}

fn whereabouts(simulation: Simulation, id: WitnessId) -> Str {
  if not simulation.is_present[id] { return " (absent)" }
  if simulation.network.group_of(id) is none { "" } else { " (isolated)" }
}

// Returns the most of `history` that any witness has found a quorum for. `corroborated` has each
// witness's own finding. One who missed the proof may have a quorum beyond the fork, but a report
// that shows the proof doesn't repeat that.
fn corroborated_length(
  history: History,
  simulation: Simulation,
  quorum: Quorum,
  corroborated: [Checkpoint],
  undisputed: Size?,
) -> Size {
  proved require corroborated == simulation.witnesses.map(witness => witness.corroborated(quorum))
  proved require undisputed == undisputed_length(simulation)

  claim result <= history.head.length
  claim result == 0 or simulation.endorsers(history.head.prefix(result)) >= quorum
  claim if best_proof(simulation.witnesses) is some(best) { not best.forks_within(result) }

  // It vouches for nothing that a proof keeps a witness who is present from endorsing.
  claim every id, witness in simulation.witnesses {
    if simulation.is_present[id] { witness.evidence.clears(result) }
  }

  // Nothing that a witness has corroborated is left out, unless it may reach a fork.
  claim every length: Size {
    if result < length <= history.head.length and is_undisputed(simulation, length) {
      every finding in corroborated { not history.head.prefix(length).is_prefix_of(finding) }
    }
  }

  var longest: Size = 0
  for id, witness in simulation.witnesses {
    invariant longest <= history.head.length
    invariant longest == 0
      or any finding in corroborated[..id] { history.head.prefix(longest).is_prefix_of(finding) }
    invariant every length: Size {
      if longest < length <= history.head.length {
        every finding in corroborated[..id] {
          not history.head.prefix(length).is_prefix_of(finding)
        }
      }
    }

    in_common = ForkProof.between(history, witness.shown)?.agreed else history.head.length
    longest = max(longest, min(in_common, corroborated[id].length))
  }

  length = min(longest, undisputed else longest)
  prove every witness in simulation.witnesses {
    if length > 0 and history.head.prefix(length).is_prefix_of(witness.corroborated(quorum)) {
      simulation.endorsers(history.head.prefix(length)) >= quorum
    }
  } by {
    corroborated_has_a_quorum(simulation, witness, quorum, history.head.prefix(length))
  }

  length
}

// What would mislead a reader most: rows that vouch for both sides of a fork, found or not.
pub proof fn majority_rows_never_conflict(
  simulation: Simulation,
  quorum: Quorum,
  a: History,
  b: History,
) {
  require 2 * quorum > simulation.witnesses.size

  spec corroborated = simulation.witnesses.map(witness => witness.corroborated(quorum))
  spec undisputed = undisputed_length(simulation)
  spec shared = min(
    corroborated_length(a, simulation, quorum, corroborated, undisputed),
    corroborated_length(b, simulation, quorum, corroborated, undisputed),
  )

  claim a.head.prefix(shared) == b.head.prefix(shared)

  if shared > 0 {
    majorities_never_back_both_sides(
      simulation,
      a.head.prefix(corroborated_length(a, simulation, quorum, corroborated, undisputed)),
      b.head.prefix(corroborated_length(b, simulation, quorum, corroborated, undisputed)),
    )
  } else {
    empty_prefix(a.head, b.head)
  }
}

// `watched` is none if the log never contradicted itself.
pub fn exposure_section(scenario: Scenario, simulation: Simulation, watched: Exposure?) -> Text {
  found = watched else return "The log never contradicted itself.\n"
  var rows: List<List<Text>> = [["witness", "warned", "trusted", "first", "last", "rounds"]]
  for id, record in found.records {
    cells: List<Text> = match record.exposed {
      some(exposed) => {
        // A witness never changes sides, so its history still has all that it once trusted.
        trusted = simulation.witnesses[id].shown.checkpoint(exposed.trusted)
        ["{trusted}", "{exposed.first}", "{exposed.last}", "{exposed.rounds}"]
      }
      none => ["-", "-", "-", "0"]
    }

    rows.push([scenario.witnesses[id], record.warned.map(round => "{round}") else "never"] + cells)
  }

  warnings = found.records.filter_map(record => record.warned)
  span: Text = if warnings.min() is some(first) and warnings.max() is some(last) {
    ", first in round {first}, last in round {last}"
  } else {
    ""
  }

  (entry, round) = (found.contradiction.entry, found.contradiction.round)
  "The log had shown both sides of entry {entry} by round {round}.\n"
    + "Witnesses warned: {warnings.size} of {found.records.size}{span}.\n\n"
    + unicode.format_table(rows, [])
}

// Follows a run, and says whose position changes.
pub type Tracer { names: List<Text>, positions: List<Text> }

pub fn Tracer.new(scenario: Scenario, simulation: Simulation) -> Tracer {
  positions = simulation.witnesses.map(witness => position(simulation, witness))
  Tracer { names: scenario.witnesses, positions }
}

// Returns a line for each witness whose position has changed since the last call.
pub fn Tracer.changes(edit self, simulation: Simulation) -> List<Text> {
  var lines = List<Text>()
  for id, witness in simulation.witnesses {
    now = position(simulation, witness)
    if now == @positions[id] { continue }
    lines.push("round {simulation.round}: {@names[id]} {now}")
    @positions[id] = now
  }

  lines
}

fn position(simulation: Simulation, witness: Witness) -> Text {
  if not simulation.is_present[witness.id] { return "is absent" }
  endorsement = "endorses {witness.endorsed()}"
  proofs = describe_proofs(witness) else return endorsement
  "{endorsement}, and places a fork in {proofs}"
}

fn verdict(best: ForkProof?, doubt: Size?) -> Text {
  found = best else return "No witness found a fork.\n"
  labels = ["{found.left}", "{found.right}"].sorted()
  conflict = "The log showed both {labels[0]} and {labels[1]}"
  finding = if found.is_exact() {
    "FORK at {location(found)}.\n{conflict}, which differ only in that entry.\n"
  } else {
    "FORK somewhere in {location(found)}.\n{conflict}, and their bisection is unfinished.\n"
  }

  entry = doubt else return finding
  "{finding}Another bisection is unfinished, so there may be a fork as early as entry {entry}.\n"
}

fn location(found: ForkProof) -> Text {
  if found.is_exact() { return "entry {found.length()}" }
  "entries {found.agreed + 1} to {found.length()}"
}

// Any proofs besides the best are unfinished, and they explain an endorsement that stops short.
fn describe_proofs(witness: Witness) -> Text? {
  best = location(try witness.evidence.best())
  others = witness.evidence.held.size - 1
  if others == 0 { best } else { "{best}, and {others} more unfinished" }
}

fn statistics(scenario: Scenario, simulation: Simulation, quorum: Quorum) -> Text {
  network = simulation.network
  has_groups = scenario.events.any(event => event.action is :isolate(_))
  blocked: Text = if has_groups { ", {network.blocked.with_commas()} blocked" } else { "" }
  "{simulation.round.with_noun("round")}, with a quorum of {quorum}. "
    + "{network.sent.with_noun("message")} sent, {network.lost.with_commas()} lost, "
    + "{simulation.missed.with_commas()} missed by absent witnesses{blocked}.\n"
}
