// Keeps a witness from asking about every bisection in every turn, when many of them can't finish.

// A moment in a witness's life, given as how many turns it had taken by then.
pub type Turn = Int

// A bisection is stuck once it has been asked about in this many turns, and has got no further.
const patience = 100

// A witness with more stuck bisections than this takes them in rotation, one a turn.
const max_stuck = 2

pub type Pacer {
  pub readonly now: Turn = 0,
  // When a stuck bisection last moved again. Whoever was missing may be back, so the others get
  // another chance too.
  revived_at: Turn = 0,
}

pub fn Pacer.new() -> Pacer { Pacer {} }

// Whether an unfinished bisection that last moved at that turn is stuck.
pub fn Pacer.is_stuck(self, moved_at: Turn) -> Bool {
  @now - max(moved_at, @revived_at) >= patience
}

// A bisection that last moved at that turn has just moved again.
pub fn Pacer.note_progress(edit self, moved_at: Turn) {
  if @is_stuck(moved_at) { @revived_at = @now }
}

// Returns the place, among the stuck bisections, of the one to ask about in this turn. Returns none
// if they're few enough to ask about them all.
pub fn Pacer.due_place(self, stuck_count: Int) -> Int? {
  if stuck_count > max_stuck { @now % stuck_count } else { none }
}

pub fn Pacer.end_turn(edit self) { @now += 1 }
