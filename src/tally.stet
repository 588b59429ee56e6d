// Counts endorsements of one history.
import ./evidence { WitnessId }

pub type Quorum = Int where it >= 1

// The smallest quorum that two separate groups of these witnesses can't both reach.
pub fn majority_of(witness_count: Size) -> Quorum {
  claim 2 * result > witness_count and 2 * (result - 1) <= witness_count

  witness_count / 2 + 1
}

// An endorsement is like a signature: once it's given, a later and shorter one doesn't take it
// back. So the order in which they arrive doesn't matter.
pub type Tally { longest: Map<WitnessId, Size> }

pub fn Tally.new() -> Tally { Tally { longest: Map() } }

pub fn Tally.length_of(self, witness: WitnessId) -> Size { @longest.get(witness) else 0 }

// How many different witnesses have endorsed at least this many entries.
pub spec fn Tally.backers(self, length: Size) -> Int {
  @longest.values().count(endorsed => endorsed >= length)
}

pub fn Tally.record(edit self, witness: WitnessId, length: Size) {
  claim @length_of(witness) == max((old self).length_of(witness), length)
  claim every other: WitnessId {
    other == witness or @length_of(other) == (old self).length_of(other)
  }

  edit longest = @longest.get_or_insert(witness, 0)
  longest = max(longest, length)
}

// Returns the greatest length that at least `quorum` witnesses have endorsed.
pub fn Tally.length_backed_by(self, quorum: Quorum) -> Size {
  claim result == 0 or @backers(result) >= quorum
  claim every length: Size {
    if length > result { @backers(length) < quorum }
  }

  lengths = @longest.values().sorted()
  if lengths.size < quorum { return 0 }
  at = lengths.size - quorum
  proof counts_around(lengths, at, lengths[at])
  prove every length: Size {
    if length > lengths[at] { @backers(length) < quorum }
  } by {
    counts_around(lengths, at, length)
  }

  lengths[at]
}

pub proof fn backers_are_among(tally: Tally, length: Size, ids: [WitnessId]) {
  require length > 0
  require every witness: WitnessId {
    if tally.length_of(witness) >= length { ids.has(witness) }
  }

  claim tally.backers(length) <= ids.size

  backing = tally.longest.entry_list().filter(entry => entry.value >= length)
  pigeonhole(backing, entry => entry.key, ids)
}

proof fn counts_around(sorted: [Size], at: Int, bar: Size) {
  require 0 <= at < sorted.size, sorted.is_sorted()
  claim (sorted.count(length => length >= bar) >= sorted.size - at) == (sorted[at] >= bar)
}

test "a witness counts once, for the most that it has endorsed" {
  var tally = Tally.new()
  for (witness, length) in [(1, 90), (1, 100), (1, 0), (2, 60), (3, 60)] {
    tally.record(witness, length)
  }

  expect [1, 2, 3, 4].map(quorum => tally.length_backed_by(quorum)) == [100, 60, 60, 0]
}
