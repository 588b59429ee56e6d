// Where and when the log contradicted itself, whether or not any witness found that out.
import ./fork { ForkProof }
import ./log { History }
import ./network { Round }
import ./scenario { Scenario }

pub data Showing { round: Round, history: History }

// By `round`, the log had shown two histories that differ at `entry`.
pub data Contradiction { entry: Size, round: Round }

// All that the log shows in a run of this many rounds, in order. It's known before the run, since
// nothing but the scenario decides who is absent.
pub fn showings(scenario: Scenario, rounds: Int) -> List<Showing> {
  var is_present = List.filled(scenario.witnesses.size, true), shown = List<Showing>()
  for event in scenario.events {
    if event.round > rounds { break }
    match event.action {
      :show(history) => if is_present[event.witness] {
        shown.push(Showing { round: event.round, history })
      }
      :leave => is_present[event.witness] = false
      :come_back => is_present[event.witness] = true
      :isolate(_) | :rejoin | :restart => {}
    }
  }

  shown
}

spec fn differ_by(a: Showing, b: Showing, entry: Size) -> Bool {
  entry <= min(a.history.head.length, b.history.head.length)
    and a.history.head.prefix(entry) != b.history.head.prefix(entry)
}

// Whether the showing at this position is the first to differ at the entry from an earlier one.
spec fn completes(shown: [Showing], at: Int, found: Contradiction) -> Bool {
  0 <= at < shown.size
    and shown[at].round == found.round
    and any a in shown[..at] { differ_by(a, shown[at], found.entry) }
    and every a in shown[..at] {
      every b in shown[..at] { not differ_by(a, b, found.entry) }
    }
}

// The earliest entry at which two of the showings differ, and the round of the first that completes
// such a pair.
pub fn earliest(shown: [Showing]) -> Contradiction? {
  // No two differ any earlier, or at all if there's no result.
  claim every a in shown {
    every b in shown {
      every entry: Size {
        if differ_by(a, b, entry) { result is some(found) and found.entry <= entry }
      }
    }
  }

  claim if result is some(found) {
    any at in 0..shown.size { completes(shown, at, found) }
  }

  // `common` has every entry that has been shown, up to the earliest contradiction so far.
  var common = History.empty(), found: Contradiction? = none
  spec var last = 0
  for at, showing in shown {
    // It contains each showing so far, or all of it that comes before the contradiction.
    invariant every each in shown[..at] {
      head = each.history.head
      head.prefix(common.head.length).is_prefix_of(common.head)
        and (found is not none or head.length <= common.head.length)
    }

    invariant common.head.length == 0
      or any each in shown[..at] { common.head.is_prefix_of(each.history.head) }
    invariant if found is some(known) {
      known.entry == common.head.length + 1 and 0 <= last < at and completes(shown, last, known)
    }

    if ForkProof.between(common, showing.history) is some(fork) {
      found = Contradiction { entry: fork.length(), round: showing.round }
      common = common.shortened(fork.agreed)
      spec last = at
    } else if found is none and showing.history.head.length > common.head.length {
      common = showing.history
    }
  }

  found
}
