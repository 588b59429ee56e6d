// What a run found. Proofs and endorsements are taken only from the witnesses, and report.stet lays
// them out.
//
// The history rows and the warning have different limits on purpose, since an absent witness may
// hold an old copy of a bisection that has since ended.
// - The rows stop at `limit_for_rows`, which leaves out absent witnesses' proofs unless one is the
//   best. Otherwise one old copy would take away all that the others have corroborated.
// - The warning begins after `limit_for_warning`, which counts those proofs too, as far as those
//   who are present can't settle them. Otherwise the verdict could hide an earlier fork.
// So a row can pass the entry that the verdict warns of.
import ./fork { ForkProof }
import ./log { Answer, Checkpoint, History, Question, empty_prefix }
import ./scenario { Scenario }
import ./simulation { Simulation, corroborated_has_a_quorum, majorities_never_back_both_sides }
import ./tally { Quorum }
import ./witness { Witness }

pub data HistoryRow { name: Text, entries: Size, corroborated: Size }

pub data Findings {
  best: ForkProof?,
  warning: Size?,  // the first entry before the best proof's range that may be a fork
  corroborated: List<Checkpoint>,  // by witness
  histories: List<HistoryRow>,
}

pub fn Findings.new(scenario: Scenario, simulation: Simulation, quorum: Quorum) -> Findings {
  corroborated = simulation.witnesses.map(witness => witness.corroborated(quorum))
  limit = limit_for_rows(simulation)
  histories = scenario.histories.map((name, history) => {
    length = row_length(history, simulation, quorum, corroborated, limit)
    HistoryRow { name, entries: history.head.length, corroborated: length }
  })

  best = best_proof(simulation.witnesses)
  Findings { best, warning: earlier_doubt(simulation), corroborated, histories }
}

// The best proof that any of the witnesses holds, whether present or not.
pub fn best_proof(witnesses: [Witness]) -> ForkProof? {
  claim (result is none) == witnesses.all(witness => witness.evidence.held.is_empty())
  claim if result is some(best) {
    any witness in witnesses { witness.evidence.holds(best) }
  }

  claim if result is some(best) {
    every witness in witnesses { witness.evidence.has_none_better_than(best) }
  }

  witnesses.filter_map(witness => witness.evidence.best()).min_by(found => found.rank())
}

// Whether this many entries are known to come before the fork of the best proof, and of every proof
// that a present witness holds.
spec fn is_undisputed(simulation: Simulation, length: Size) -> Bool {
  (best_proof(simulation.witnesses) is not some(best) or length <= best.agreed)
    and every id, witness in simulation.witnesses {
      if simulation.is_present[id] { witness.evidence.clears(length) }
    }
}

// Returns the most entries that are undisputed, or none if nobody holds a proof.
fn limit_for_rows(simulation: Simulation) -> Size? {
  claim every length: Size {
    is_undisputed(simulation, length) == (result is not some(most) or length <= most)
  }

  var most = try best_proof(simulation.witnesses)?.agreed
  for id, witness in simulation.witnesses {
    if simulation.is_present[id] { most = witness.evidence.safe_length(most) }
  }

  most
}

// Returns the most of `history` that any witness has found a quorum for. `corroborated` has each
// witness's own finding. One who missed the proof may have a quorum beyond the fork, but a report
// that shows the proof doesn't repeat that.
fn row_length(
  history: History,
  simulation: Simulation,
  quorum: Quorum,
  corroborated: [Checkpoint],
  limit: Size?,
) -> Size {
  proved require corroborated == simulation.witnesses.map(witness => witness.corroborated(quorum))
  proved require limit == limit_for_rows(simulation)

  claim result <= history.head.length
  claim result == 0 or simulation.endorsers(history.head.prefix(result)) >= quorum
  claim if best_proof(simulation.witnesses) is some(best) { not best.forks_within(result) }

  // It vouches for nothing that a proof keeps a witness who is present from endorsing.
  claim every id, witness in simulation.witnesses {
    if simulation.is_present[id] { witness.evidence.clears(result) }
  }

  // Nothing that a witness has corroborated is left out, unless it may reach a fork.
  claim every length: Size {
    if result < length <= history.head.length and is_undisputed(simulation, length) {
      every finding in corroborated { not history.head.prefix(length).is_prefix_of(finding) }
    }
  }

  var longest: Size = 0
  for id, witness in simulation.witnesses {
    invariant longest <= history.head.length
    invariant longest == 0
      or any finding in corroborated[..id] { history.head.prefix(longest).is_prefix_of(finding) }
    invariant every length: Size {
      if longest < length <= history.head.length {
        every finding in corroborated[..id] {
          not history.head.prefix(length).is_prefix_of(finding)
        }
      }
    }

    in_common = ForkProof.between(history, witness.shown)?.agreed else history.head.length
    longest = max(longest, min(in_common, corroborated[id].length))
  }

  length = min(longest, limit else longest)
  prove every witness in simulation.witnesses {
    if length > 0 and history.head.prefix(length).is_prefix_of(witness.corroborated(quorum)) {
      simulation.endorsers(history.head.prefix(length)) >= quorum
    }
  } by {
    corroborated_has_a_quorum(simulation, witness, quorum, history.head.prefix(length))
  }

  length
}

// What would mislead a reader most: rows that vouch for both sides of a fork, found or not.
pub proof fn majority_rows_never_conflict(
  simulation: Simulation,
  quorum: Quorum,
  a: History,
  b: History,
) {
  require 2 * quorum > simulation.witnesses.size

  spec corroborated = simulation.witnesses.map(witness => witness.corroborated(quorum))
  spec limit = limit_for_rows(simulation)
  spec shared = min(
    row_length(a, simulation, quorum, corroborated, limit),
    row_length(b, simulation, quorum, corroborated, limit),
  )

  claim a.head.prefix(shared) == b.head.prefix(shared)

  if shared > 0 {
    majorities_never_back_both_sides(
      simulation,
      a.head.prefix(row_length(a, simulation, quorum, corroborated, limit)),
      b.head.prefix(row_length(b, simulation, quorum, corroborated, limit)),
    )
  } else {
    empty_prefix(a.head, b.head)
  }
}

// The entry that the verdict warns of: the first that may be a fork, if it's before the best
// proof's range.
fn earlier_doubt(simulation: Simulation) -> Size? {
  // No fork that anyone can prove, present or not, comes before all that the verdict mentions.
  claim if best_proof(simulation.witnesses) is some(best) {
    every witness in simulation.witnesses {
      every length: Size {
        if length <= best.agreed and witness.evidence.forks_within(length) {
          result is some(entry) and entry <= length
        }
      }
    }
  }

  // It warns only of an entry that's before that range, and that someone has yet to clear.
  claim if result is some(entry) {
    best_proof(simulation.witnesses) is some(best)
      and entry <= best.agreed
      and any witness in simulation.witnesses { not witness.evidence.clears(entry) }
  }

  best = try best_proof(simulation.witnesses)
  limit = try limit_for_warning(simulation)
  if limit < best.agreed { limit + 1 } else { none }
}

// Lowers the rows' limit to before every fork that an absent witness has a proof of. Returns none
// if nobody holds a proof.
fn limit_for_warning(simulation: Simulation) -> Size? {
  var safe = try limit_for_rows(simulation)
  for id, witness in simulation.witnesses {
    invariant is_undisputed(simulation, safe)
    invariant every earlier in simulation.witnesses[..id] {
      not earlier.evidence.forks_within(safe)
    }

    if not simulation.is_present[id] { safe = safe_despite_absent(simulation, witness, safe) }
  }

  safe
}

// Returns how many of the first `length` entries are known to come before every fork that an absent
// witness has a proof of. Its proofs may be old copies of bisections that went on without it.
fn safe_despite_absent(simulation: Simulation, absent: Witness, length: Size) -> Size {
  proved require is_undisputed(simulation, length)

  claim result <= length and not absent.evidence.forks_within(result)
  claim result == length or not absent.evidence.clears(result + 1)

  var safe = length
  for at, each in absent.evidence.held {
    invariant safe <= length
    invariant every earlier in absent.evidence.held[..at] { not earlier.fork.forks_within(safe) }

    if each.fork.agreed >= safe { continue }
    narrowed = each.fork.narrowed(question => ask_those_present(simulation, question))
    if not is_superseded_among_those_present(simulation, narrowed) {
      safe = min(safe, narrowed.agreed)
    }
  }

  safe
}

fn ask_those_present(simulation: Simulation, question: Question) -> Answer? {
  for id, witness in simulation.witnesses {
    if simulation.is_present[id]
        and witness.evidence.answer(question, witness.shown) is some(answer) {
      return answer
    }
  }

  none
}

// Whether a witness who is present holds an exact proof of a fork that's no later than this one's.
// Asking them isn't enough to find that out, since a bisection that began after agreed entries can
// finish without the answers that a wider copy needs.
fn is_superseded_among_those_present(simulation: Simulation, found: ForkProof) -> Bool {
  // Then this proof's fork is beyond the rows' limit already.
  claim every length: Size {
    if result and is_undisputed(simulation, length) { not found.forks_within(length) }
  }

  simulation.witnesses.any(witness => {
    simulation.is_present[witness.id]
      and witness.evidence.held.any(each => each.fork.is_exact() and each.fork.supersedes(found))
  })
}
