import ./samples { exact_proof, forked_at, honest, wide_proof }

// Answers every question that `other` can, until the bisection goes no further.
fn Evidence.interview(edit self, own: History, other: History) {
  while @open_questions(own).filter_map(((question, _)) => other.answer(question)) is [answer, ..] {
    @learn(answer)
    @review(own)
  }
}

test "nothing is safe until bisection shows that it is" {
  var evidence = Evidence.new()
  expect evidence.safe_length(100) == 100
  evidence.hold(wide_proof(honest(), forked_at(70)), 1, honest())
  expect evidence.safe_length(100) == 0
  expect evidence.open_questions(honest())
    == [(Question { whole: forked_at(70).head, length: 64 }, 1)]

  evidence.interview(honest(), forked_at(70))
  expect evidence.safe_length(100) == 69
  expect evidence.best() == exact_proof(70)
}

test "of exact proofs, only the earliest is kept" {
  var evidence = Evidence.new()
  for entry in [70, 20, 21, 20] { evidence.hold(exact_proof(entry), 1, honest()) }
  expect evidence.held.map(each => each.fork) == [exact_proof(20)]
}

test "a shorter proof doesn't displace a wide one whose fork may be earlier" {
  var evidence = Evidence.new()
  evidence.hold(wide_proof(honest(), forked_at(20)), 1, honest())
  evidence.hold(exact_proof(70), 2, honest())
  expect evidence.best() == exact_proof(70)
  expect evidence.safe_length(100) == 0

  evidence.interview(honest(), forked_at(20))
  expect evidence.held.map(each => each.fork) == [exact_proof(20)]
}

test "of two proofs of one length, the narrower is the best, whichever came first" {
  wide = wide_proof(honest(), forked_at(20))
  narrow = wide_proof(honest(), forked_at(70)).narrowed(question => {
    if question.length == 64 {
      honest().answer(question) else forked_at(70).answer(question)
    } else {
      none
    }
  })

  var evidence = Evidence.new()
  for found in each([wide, narrow], [narrow, wide]) { evidence.hold(found, 1, honest()) }
  expect evidence.held.size == 2 and evidence.best() == narrow
}

test "a wide proof doesn't displace an exact one of its own length, whichever came first" {
  wide = wide_proof(honest(), forked_at(20))
  var evidence = Evidence.new()
  for found in each([wide, exact_proof(100)], [exact_proof(100), wide]) {
    evidence.hold(found, 1, honest())
  }

  expect evidence.best() == exact_proof(100)
  expect evidence.safe_length(100) == 0
}

test "a wide proof doesn't displace one that begins at its last entry, and can finish it" {
  var evidence = Evidence.new()
  after_agreed = ForkProof.of(honest().head, forked_at(64).head, 63) else panic("they differ")
  evidence.hold(after_agreed, 1, honest())
  evidence.hold(wide_proof(honest().shortened(64), forked_at(64).shortened(64)), 2, honest())
  expect evidence.held.size == 2

  question = Question { whole: forked_at(64).head, length: 64 }
  evidence.learn(forked_at(64).answer(question) else panic("it has that history"))
  evidence.review(honest())
  expect evidence.held.size == 1 and evidence.safe_length(100) == 63
}

test "a proof is held once, whichever way round it comes" {
  var evidence = Evidence.new()
  evidence.hold(wide_proof(honest(), forked_at(70)), 1, honest())
  evidence.hold(wide_proof(forked_at(70), honest()), 2, honest())
  expect evidence.held.size == 1
}

test "a stale copy of a proof doesn't undo the bisection" {
  var evidence = Evidence.new()
  evidence.hold(wide_proof(honest(), forked_at(70)), 1, honest())
  evidence.interview(honest(), forked_at(70))
  evidence.hold(wide_proof(forked_at(70), honest()), 2, honest())
  expect evidence.safe_length(100) == 69
}

test "someone who has neither history can narrow a proof by asking about both" {
  var evidence = Evidence.new()
  evidence.hold(wide_proof(honest(), forked_at(70)), 1, History.empty())
  for _ in 0..7 {
    evidence.interview(History.empty(), honest())
    evidence.interview(History.empty(), forked_at(70))
  }

  expect evidence.best() == exact_proof(70)
}

test "bisections of one fork merge, though they began at different lengths" {
  var evidence = Evidence.new()
  for length in [100, 90] {
    wide = wide_proof(honest().shortened(length), forked_at(20).shortened(length))
    evidence.hold(wide, 1, honest())
  }

  for (question, _) in copy evidence.open_questions(honest()) {
    evidence.learn(forked_at(20).answer(question) else panic("it has that history"))
  }

  evidence.review(honest())
  expect evidence.held.map(each => each.fork.length()) == [64]
}

// What a witness may come by. The numbers pick a history from `faces`, a length or a question.
type Find = disagreement(u8, Length, Length) | answer(u8) | rival(u8) | growth(Length) | review
type Length = Int where 0 <= it <= 100

fn Evidence.come_by(edit self, find: Find, faces: [History], own: History) {
  match find {
    :disagreement(pick, length, agreed) => {
      face = faces[pick % faces.size]
      common = ForkProof.between(honest(), face)?.agreed else 0
      found =
        ForkProof.of(honest().checkpoint(length), face.checkpoint(length), min(agreed, common))
      if found is some(wide) { @hold(wide, 1, own) }
    }
    :answer(pick) => {
      open = @open_questions(own)
      if open.is_empty() { return }
      question = open[pick % open.size].0
      for face in faces + [honest()] {
        if face.answer(question) is some(answer) { @learn(answer) }
      }
    }
    :rival(pick) => @keep_rival(faces[pick % faces.size])
    :growth(_) => {}
    :review => @review(own)
  }
}

test "a review is skipped only if it would change nothing" (finds: List<Find>) {
  faces = [20, 37, 70].map(entry => forked_at(entry))
  var evidence = Evidence.new(), own = honest().shortened(each(0, 100))
  for find in finds {
    if find is :growth(length) and length > own.head.length { own = honest().shortened(length) }
    evidence.come_by(find, faces, own)

    var quick = copy evidence, full = Evidence { ..evidence, reviewed_with: none }
    quick.review(own)
    full.review(own)
    expect quick.held == full.held and quick.answers == full.answers
  }
}

test "the entries that a new proof skips narrow an older one at the next review" {
  var evidence = Evidence.new()
  evidence.keep_rival(forked_at(90))
  evidence.hold(wide_proof(forked_at(90), forked_at(70)), 1, honest())
  evidence.review(honest())
  after_agreed = ForkProof.of(honest().head, forked_at(70).head, 69) else panic("they differ")
  evidence.hold(after_agreed, 2, honest())
  expect evidence.safe_length(100) == 0

  evidence.review(honest())
  expect evidence.safe_length(100) == 64
}
