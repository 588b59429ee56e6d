// Histories that several modules' tests share.
import ./log { History }

pub fn honest() -> History { History.empty().branch("main", 1, 100) }

// Differs from the honest history from `first_entry` on.
pub fn forked_at(first_entry: Size) -> History {
  honest().branch("fork{first_entry}", first_entry, 100)
}
