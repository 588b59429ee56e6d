// Counts endorsements of one history. All that has ever arrived is *heard*. What has arrived since
// the last restart is also *counted*, and only that goes toward a quorum.
import sorted { SortedMap }
import ./witness_id { WitnessId }

pub type Quorum = Int where it >= 1

// How many other witnesses have to back a length. A witness counts itself toward its quorum, so it
// needs one backer fewer than that.
pub type BackerCount = Int where it >= 1

// The smallest quorum that two separate groups of these witnesses can't both reach.
pub fn majority_of(witness_count: Size) -> Quorum {
  claim 2 * result > witness_count and 2 * (result - 1) <= witness_count

  witness_count / 2 + 1
}

// An endorsement is like a signature: once it's given, a later and shorter one doesn't take it
// back. So the order in which they arrive doesn't matter.
pub type Tally {
  counted: Map<WitnessId, Size>,
  heard_earlier: Map<WitnessId, Size> = Map(),  // before the last restart, so these back nothing
  cutoff: Cutoff?,
}
  claim if @cutoff is some(kept) { kept.describes(@counted.values()) }

// `length_backed_by(cached_backers)` is kept up to date, for a caller who asks too often to sort
// each time.
pub fn Tally.new(cached_backers: BackerCount? = none) -> Tally {
  Tally { counted: Map(), cutoff: cached_backers.map(needed => Cutoff { needed }) }
}

// The greatest length that `needed` witnesses have endorsed. It never falls between restarts, so
// only the endorsements beyond it can matter again.
data Cutoff {
  needed: BackerCount,
  length: Size = 0,
  beyond: Int = 0,                                    // how many witnesses have endorsed more
  by_length: SortedMap<Size, Int> = SortedMap.new(),  // how many of those stop at each length
}

spec fn Cutoff.describes(self, lengths: [Size]) -> Bool { @counts(lengths) and @beyond < @needed }

// Whether the numbers are right, though the cutoff may be due to advance.
spec fn Cutoff.counts(self, lengths: [Size]) -> Bool {
  (@length == 0 or lengths.count(each => each >= @length) >= @needed)
    and @beyond == lengths.count(each => each > @length)
    and @by_length.is_valid()
    and every length: Size {
      stopping = lengths.count(each => each == length)
      if length > @length and stopping > 0 {
        @by_length.value_of(length) is some(count) and count == stopping
      } else {
        @by_length.value_of(length) is none
      }
    }
}

// One witness's endorsement grows from `before` entries to `after`.
fn Cutoff.raise(edit self, before: Size, after: Size) {
  proved require @by_length.is_valid()
  claim @needed == old @needed
  claim every lengths: List<Size> {
    every at in 0..lengths.size {
      if (old self).describes(lengths) and lengths[at] == before {
        @describes(lengths.with_item_at(at, max(before, after)))
      }
    }
  }

  if after <= max(before, @length) { return }
  if before <= @length { @beyond += 1 } else { @uncount(before) }
  @count(after)
  if @beyond >= @needed { @advance() }
}

fn Cutoff.count(edit self, length: Size) {
  proved require @by_length.is_valid()
  claim identical(self, Cutoff { ..old self, by_length: @by_length }) and @by_length.is_valid()
  claim every other: Size {
    before = (old @by_length).value_of(other)
    if other == length {
      @by_length.value_of(other) is some(count) and count == (before else 0) + 1
    } else {
      @by_length.value_of(other) == before
    }
  }

  @by_length.get_or_insert(length, 0) += 1
}

fn Cutoff.uncount(edit self, length: Size) {
  proved require @by_length.is_valid()
  claim identical(self, Cutoff { ..old self, by_length: @by_length }) and @by_length.is_valid()
  claim every other: Size {
    before = (old @by_length).value_of(other)
    if other != length {
      @by_length.value_of(other) == before
    } else if before == 1 {
      @by_length.value_of(other) is none
    } else {
      @by_length.value_of(other) is some(count) and count == (before else 0) - 1
    }
  }

  edit count = @by_length.get(length) else panic("every length beyond the cutoff is counted")
  count -= 1
  if count == 0 { _ = @by_length.remove(length) }
}

// Moves the cutoff up to the shortest endorsement beyond it.
fn Cutoff.advance(edit self) {
  claim @needed == old @needed
  claim every lengths: List<Size> {
    if (old self).counts(lengths) and old @beyond == @needed { @describes(lengths) }
  }

  shortest = @by_length.pop_first() else panic("enough backers are beyond the cutoff")
  prove every lengths: List<Size> {
    if (old self).counts(lengths) {
      lengths.count(each => each >= shortest.key) == @beyond
        and lengths.count(each => each > shortest.key) == @beyond - shortest.value
    }
  } by {
    prove every each in lengths {
      each <= @length or (old @by_length).value_of(each) is not none
    }
  }

  @length = shortest.key
  @beyond -= shortest.value
}

// The most that the witness has endorsed since the last restart.
pub fn Tally.counted_from(self, witness: WitnessId) -> Size { @counted.get(witness) else 0 }

// The most that the witness has endorsed, whether or not that still counts.
pub fn Tally.heard_from(self, witness: WitnessId) -> Size {
  max(@counted_from(witness), @heard_earlier.get(witness) else 0)
}

// How many different witnesses have endorsed at least this many entries.
pub spec fn Tally.backers(self, length: Size) -> Int {
  @counted.values().count(endorsed => endorsed >= length)
}

pub fn Tally.record(edit self, witness: WitnessId, length: Size) {
  claim @counted_from(witness) == max((old self).counted_from(witness), length)
  claim every other: WitnessId {
    other == witness or @counted_from(other) == (old self).counted_from(other)
  }

  claim identical(@heard_earlier, old @heard_earlier)

  edit counted = @counted.get_or_insert(witness, 0)
  if edit @cutoff is some(kept) { kept.raise(counted, length) }
  counted = max(counted, length)
}

// Starts the count again from nothing.
pub fn Tally.restart(edit self) {
  claim every length: Size { @backers(length) == 0 }
  claim every witness: WitnessId {
    @counted_from(witness) == 0 and @heard_from(witness) == (old self).heard_from(witness)
  }

  for witness, length in @counted {
    invariant every other: WitnessId {
      (@heard_earlier.get(other) else 0)
        == if _rest.has(other) {
          (old @heard_earlier).get(other) else 0
        } else {
          (old self).heard_from(other)
        }
    }

    @heard_earlier[witness] = max(length, @heard_earlier.get(witness) else 0)
  }

  @counted = Map()
  @cutoff = @cutoff.map(kept => Cutoff { needed: kept.needed })
}

// Returns the greatest length that at least `needed` witnesses have endorsed.
pub fn Tally.length_backed_by(self, needed: BackerCount) -> Size {
  claim result == 0 or @backers(result) >= needed
  claim every length: Size {
    if length > result { @backers(length) < needed }
  }

  if @cutoff is some(kept) and kept.needed == needed { return kept.length }
  lengths = @counted.values().sorted()
  if lengths.size < needed { return 0 }
  at = lengths.size - needed
  proof counts_around(lengths, at, lengths[at])
  prove every length: Size {
    if length > lengths[at] { @backers(length) < needed }
  } by {
    counts_around(lengths, at, length)
  }

  lengths[at]
}

pub proof fn backers_are_among(tally: Tally, length: Size, ids: [WitnessId]) {
  require length > 0
  require every witness: WitnessId {
    if tally.counted_from(witness) >= length { ids.has(witness) }
  }

  claim tally.backers(length) <= ids.size

  backing = tally.counted.entry_list().filter(entry => entry.value >= length)
  pigeonhole(backing, entry => entry.key, ids)
}

proof fn counts_around(sorted: [Size], at: Int, bar: Size) {
  require 0 <= at < sorted.size, sorted.is_sorted()
  claim (sorted.count(length => length >= bar) >= sorted.size - at) == (sorted[at] >= bar)
}

test "a witness counts once, for the most that it has endorsed" {
  var tally = Tally.new(cached_backers: each(none, some(1), some(2), some(4)))
  for (witness, length) in [(1, 90), (1, 100), (1, 0), (2, 60), (3, 60)] {
    tally.record(witness, length)
  }

  expect [1, 2, 3, 4].map(needed => tally.length_backed_by(needed)) == [100, 60, 60, 0]
}

test "after a restart only new endorsements count, though the earlier ones have still been heard" {
  var tally = Tally.new(cached_backers: each(none, some(1), some(2)))
  tally.record(1, 100)
  tally.record(2, 60)
  tally.restart()
  tally.record(1, 30)
  expect [1, 2].map(needed => tally.length_backed_by(needed)) == [30, 0]

  tally.restart()
  tally.record(2, 80)
  expect [1, 2].map(needed => tally.length_backed_by(needed)) == [80, 0]
  expect [1, 2, 3].map(witness => tally.heard_from(witness)) == [100, 80, 0]
}

test "caching changes no answer" (endorsements: List<(u8, u8)>, restart_at: u8) {
  needed = each(1..=7)
  var plain = Tally.new(), caching = Tally.new(cached_backers: needed)
  for at, (who, length) in endorsements {
    if at == restart_at {
      plain.restart()
      caching.restart()
    }

    plain.record(who % 6, length % 10)
    caching.record(who % 6, length % 10)
    expect caching.length_backed_by(needed) == plain.length_backed_by(needed)
  }
}
