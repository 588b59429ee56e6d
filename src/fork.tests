import ./samples { forked_at, honest }

test "checkpoints of different lengths prove nothing, even on different histories" {
  expect ForkProof.of(honest().checkpoint(60), honest().checkpoint(100)) is none
  expect ForkProof.of(honest().checkpoint(60), forked_at(40).checkpoint(100)) is none
}

test "bisection finds the first entry that differs, wherever it is" {
  for entry in 1..=100 {
    for length in 0..=100 {
      found = ForkProof.between(honest(), forked_at(entry).shortened(length))
      if length < entry {
        expect found is none
      } else {
        expect found?.left == honest().checkpoint(entry)
        expect found?.right == forked_at(entry).checkpoint(entry)
        expect found?.agreed == entry - 1
      }
    }
  }
}

test "a trillion entries take 40 questions about each side" {
  trillion = 1_000_000_000_000
  long = History.empty().branch("long", 1, trillion)
  other = long.branch("other", 123_456_789, trillion)
  wide = ForkProof.of(long.head, other.head) else panic("they differ")
  var asked = 0
  exact = wide.narrowed(question => {
    asked += 1
    long.answer(question) else other.answer(question)
  })

  expect exact.is_exact() and exact.length() == 123_456_789
  expect asked <= 2 * 40
}

test "without answers about the other side, a proof stays as it was" {
  wide = ForkProof.of(honest().head, forked_at(40).head) else panic("they differ")
  expect wide.narrowed(question => honest().answer(question)) == wide
}
