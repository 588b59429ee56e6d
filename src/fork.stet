// The proof of a fork, and the bisection that narrows it.
import ./log { Answer, Checkpoint, History, Question }

// Two checkpoints that one honest log can't both have signed. The entry where their histories fork
// is after the first `agreed`, and no later than their length.
pub type ForkProof {
  pub readonly left: Checkpoint,
  pub readonly right: Checkpoint,
  pub readonly agreed: Size,
  skipped: Size,  // what `agreed` was when the bisection began, so nobody asked about these entries
}
  claim @skipped <= @agreed
  claim @left.length == @right.length and @left != @right
  claim @agreed < @left.length and @left.prefix(@agreed) == @right.prefix(@agreed)

// Whether a prefix of this length reaches the fork. It's about the two histories themselves, and
// not about what bisection has found so far.
pub spec fn ForkProof.forks_within(self, length: Size) -> Bool {
  length >= @left.length or @left.prefix(length) != @right.prefix(length)
}

// `agreed` is how many entries the two histories are already known to share.
pub fn ForkProof.of(left: Checkpoint, right: Checkpoint, agreed: Size = 0) -> ForkProof? {
  proved require agreed == 0 or left.prefix(agreed) == right.prefix(agreed)

  claim (result is not none) == (left.length == right.length and left != right)
  claim if result is some(found) {
    found.left == left and found.right == right and found.agreed == agreed
  }

  if left.length != right.length or left == right { return none }
  proof log.whole_prefix(right)
  ForkProof { left, right, agreed, skipped: agreed }
}

pub fn ForkProof.length(self) -> Size { @left.length }

// Whether the fork has been narrowed to one entry, which is the checkpoints' last.
pub fn ForkProof.is_exact(self) -> Bool { @agreed + 1 == @length() }

// Orders proofs from the best to the worst: shorter ones first, and then narrower ones.
pub fn ForkProof.rank(self) -> (Int, Int) { (@length(), -@agreed) }

// Whether this proof is shorter than `other`, or as short and at least as narrow.
pub spec fn ForkProof.is_as_good_as(self, other: ForkProof) -> Bool {
  @left.length < other.left.length
    or (@left.length == other.left.length and @agreed >= other.agreed)
}

// Whether someone who holds this proof loses nothing by dropping `other`.
pub fn ForkProof.supersedes(self, other: ForkProof) -> Bool {
  claim if result {
    every length: Size {
      if other.forks_within(length) { @forks_within(length) }
    }
  }

  claim if result { @is_as_good_as(other) }

  is_same_pair = (@left == other.left and @right == other.right)
    or (@left == other.right and @right == other.left)

  // A wide proof that ends where the other's range begins may be of the same fork, and then the
  // other can finish it.
  is_no_later = is_same_pair or @length() <= other.agreed + Int(@is_exact())
  is_no_later and @rank() <= other.rank()
}

// If `own` has one side of a bisection that's under way and skipped some entries, returns the other
// side and those entries.
pub fn ForkProof.far_side(self, own: History) -> (Checkpoint, History)? {
  claim if result is some((side, start)) { start.head.is_prefix_of(side) }

  if @skipped == 0 or @is_exact() { return none }
  if own.has(@left) { return (@right, own.shortened(@skipped)) }
  if own.has(@right) { (@left, own.shortened(@skipped)) } else { none }
}

// What the next step of bisection needs to know about the left side, and about the right.
pub fn ForkProof.questions(self) -> (Question, Question) {
  require not @is_exact()

  middle = roundest_between(@agreed, @length())
  (Question { whole: @left, length: middle }, Question { whole: @right, length: middle })
}

// Returns the number with the most trailing zeros in binary. It's as quick as the midpoint, and
// bisections of one fork that began at different lengths soon reach the same proof, and merge.
fn roundest_between(low: Size, high: Size) -> Size {
  require low + 1 < high
  claim low < result < high

  var roundest: Size = high - 1
  while (roundest & (roundest - 1)) > low { roundest &= roundest - 1 }
  roundest
}

fn ForkProof.halve(edit self, left: Answer, right: Answer) {
  require not @is_exact(), (left.question, right.question) == @questions()
  claim every length: Size { @forks_within(length) == (old self).forks_within(length) }
  claim @length() - @agreed < old @left.length - old @agreed

  if left.prefix == right.prefix {
    @agreed = left.prefix.length
  } else {
    @left = left.prefix
    @right = right.prefix
  }
}

// Bisects until the proof is exact, or it needs an answer that `look_up` doesn't have.
pub fn ForkProof.narrowed(self, look_up: fn(Question) -> Answer?) -> ForkProof {
  claim every length: Size { result.forks_within(length) == @forks_within(length) }
  claim result.left.is_prefix_of(@left) and result.right.is_prefix_of(@right)
  claim result.agreed >= @agreed
  claim result.is_exact()
    or look_up(result.questions().0) is none
    or look_up(result.questions().1) is none

  var current = self
  while not current.is_exact() {
    (about_left, about_right) = current.questions()
    left = look_up(about_left) else break
    right = look_up(about_right) else break

    // allow(slow-guard): this is what checks that `look_up` answered the questions that were put.
    current.halve(left, right)
  }

  current
}

// Whoever has both histories can find their fork without asking anyone.
pub fn ForkProof.between(a: History, b: History) -> ForkProof? {
  claim (result is none) == (a.head.is_prefix_of(b.head) or b.head.is_prefix_of(a.head))
  claim if result is some(found) {
    found.is_exact() and found.left.is_prefix_of(a.head) and found.right.is_prefix_of(b.head)
  }

  length = min(a.head.length, b.head.length)
  wide = try ForkProof.of(a.checkpoint(length), b.checkpoint(length))
  wide.narrowed(question => a.answer(question) else b.answer(question))
}

pub proof fn agreed_is_before_the_fork(found: ForkProof, length: Size) {
  require length <= found.agreed
  claim not found.forks_within(length)
}

pub proof fn exact_proof_names_the_first_difference(found: ForkProof, length: Size) {
  require found.is_exact()
  claim found.forks_within(length) == (length >= found.length())
}

pub proof fn one_history_gives_no_proof(found: ForkProof, only: Checkpoint) {
  claim not (found.left.is_prefix_of(only) and found.right.is_prefix_of(only))
}
