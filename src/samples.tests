// Histories that several modules' tests share.
import ./fork { ForkProof }
import ./log { History }

pub fn honest() -> History { History.empty().branch("main", 1, 100) }

// Differs from the honest history from `first_entry` on.
pub fn forked_at(first_entry: Size) -> History {
  honest().branch("fork{first_entry}", first_entry, 100)
}

// The proof that the two heads give, before any bisection.
pub fn wide_proof(a: History, b: History) -> ForkProof {
  ForkProof.of(a.head, b.head) else panic("the heads differ, and have one length")
}

pub fn exact_proof(entry: Size) -> ForkProof {
  ForkProof.between(honest(), forked_at(entry)) else panic("the histories fork")
}
