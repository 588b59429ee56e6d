// What generated scenarios are made of: a log of four short histories, with a model that spells out
// every entry of each, and the things that can happen to a witness.
import ./log { Checkpoint }
import ./printed { length_in }

// Two histories leave main, and a fourth leaves one of those. Forks often tie or are adjacent.
pub type Entry = Int where 1 <= it <= 12
pub type Length = Int where 0 <= it <= 12
pub data Forks { second: Entry, third: Entry, fourth: Entry }
pub type Name = main | second | third | fourth

// The lines of a scenario that declare these histories.
pub fn Forks.declarations(self) -> Text {
  """
    history main 12
    history second 12 forks main at {@second}
    history third 12 forks main at {@third}
    history fourth 12 forks second at {@fourth}
    """
}

// Each entry is written as the name of the history that it was made for.
pub fn Forks.entries(self, name: Name, length: Int) -> List<Name> {
  List.filled_by(length, index => @author(name, index + 1))
}

fn Forks.author(self, name: Name, entry: Int) -> Name {
  match name {
    :main => :main
    :second => if entry >= @second { :second } else { :main }
    :third => if entry >= @third { :third } else { :main }
    :fourth => if entry >= @fourth { :fourth } else { @author(:second, entry) }
  }
}

// The entries that a label such as "third@7" stands for.
pub fn Forks.entries_labeled(self, label: Str) -> List<Name> {
  if label == "nothing" { return [] }
  @entries(Name.from_name(label.cut('@').0) else panic("unknown label"), length_in(label))
}

pub fn Forks.entries_of(self, checkpoint: Checkpoint) -> List<Name> {
  @entries_labeled("{checkpoint}")
}

pub fn first_difference(a: [Name], b: [Name]) -> Int? {
  for index in 0..min(a.size, b.size) {
    if a[index] != b[index] { return index + 1 }
  }

  none
}

pub type Deed = show(Name, Length) | show_all(Name) | leave | come_back | isolate | rejoin | restart

pub fn Deed.shown(self) -> (Name, Int)? {
  match self {
    :show(name, length) => (name, length)
    :show_all(name) => (name, 12)
    :leave | :come_back | :isolate | :rejoin | :restart => none
  }
}

// The line of a scenario in which this happens to the witness named w0, w1 or so on.
pub fn Deed.line(self, round: Int, who: Int) -> Text {
  words: Text = if @shown() is some((name, length)) {
    "show {name.name}@{length} to"
  } else if self is :come_back {
    "return"
  } else {
    "{self}".trim_prefix(":")
  }

  "at {round} {words} w{who}"
}

// The rest is a small story for the whole command. It has three witnesses, and its lines all happen
// in the first `run_length` rounds.
pub const run_length = 16
pub const small_log = Forks { second: 9, third: 4, fourth: 11 }
type When = Int where 1 <= it <= run_length
type Who = Int where 0 <= it <= 2
pub data Line { round: When, who: Who, deed: Deed }
pub type Lines = List<Line> where it.size <= 10
pub type Needed = Int where 1 <= it <= 3

// w0 starts on main, and w1 on a late fork.
pub fn story_of(lines: [Line]) -> Text {
  "witnesses w0 w1 w2\n{small_log.declarations()}\nshow main@11 to w0\nshow second to w1\n"
    + lines.map(line => "{line.deed.line(line.round, line.who)}\n").join("")
}
