// Reads the story of a run: who the witnesses are, what the log shows them, and who is away,
// cut off or restarted when. README.md describes the format.
import ./log { Checkpoint, History }
import ./network { Group, Round }
import ./witness_id { WitnessId }

pub type Action = show(History) | leave | come_back | isolate(Group) | rejoin | restart
pub data Event { round: Round, witness: WitnessId, action: Action }

// The events are in order of round, and then in the order in which they were written.
pub data Scenario { witnesses: List<Text>, histories: Map<Text, History>, events: List<Event> }

// Whether all that the log shows in these events is part of one history.
pub spec fn shows_only(events: [Event], whole: Checkpoint) -> Bool {
  every event in events {
    event.action is not :show(history) or history.head.is_prefix_of(whole)
  }
}

pub type Problem = bad_line(line: Int, reason: Text) | no_witnesses

Problem is Shown {
  fn text(self) -> Text {
    match self {
      :bad_line(line, reason) => "line {line}: {reason}"
      :no_witnesses => "the scenario has no witnesses"
    }
  }
}

type Mistake { reason: Text }

type Parser {
  witnesses: Map<Text, WitnessId> = Map(),
  histories: Map<Text, History> = Map(),
  events: List<Event> = [],
  group_count: Size = 0,
}

pub fn parse(text: Str) -> Scenario {
  claim if succeeds { result.witnesses.size > 0 }

  var parser = Parser {}
  for index, line in text.lines() {
    (statement, _) = line.cut('#')
    parser.read(statement.words().list()) catch mistake {
      fail Problem.bad_line(index + 1, mistake.reason)
    }
  }

  if parser.witnesses.is_empty() { fail Problem.no_witnesses }
  Scenario {
    witnesses: parser.witnesses.keys(),
    histories: parser.histories,
    events: parser.events.sorted_by(event => event.round),
  }
}

fn Parser.read(edit self, words: [Str]) {
  match words {
    [] => {}
    ["witnesses", _, ..] => for name in words[1..] { @add_witness(name) }
    ["history", name, length] => @add_history(name, History.empty(), 1, number(length, 1))
    ["history", name, length, "forks", parent, "at", entry] => {
      base = @history(parent)
      (first_entry, total) = (number(entry, 1), number(length, 1))
      if first_entry > base.head.length { fail no_such_entry(parent, first_entry) }
      if first_entry > total { fail no_such_entry(name, first_entry) }
      @add_history(name, base, first_entry, total)
    }
    ["at", round, _, ..] => @add_events(number(round, 1), words[2..])
    else => @add_events(1, words)
  }
}

fn Parser.add_witness(edit self, name: Str) {
  check_name(name)
  if @witnesses.has(name) {
    fail Mistake { reason: "there's already a witness named {name}" }
  }

  id = @witnesses.size
  @witnesses[name] = id
}

fn Parser.add_history(edit self, name: Str, base: History, first_entry: Size, length: Size) {
  check_name(name)
  if @histories.has(name) {
    fail Mistake { reason: "there's already a history named {name}" }
  }

  @histories[name] = base.branch(name, first_entry, length)
}

fn Parser.add_events(edit self, round: Round, words: [Str]) {
  (action, names) = match words {
    ["show", label, "to", _, ..] => (Action.show(@labeled_history(label)), words[3..])
    ["leave", _, ..] => (Action.leave, words[1..])
    ["return", _, ..] => (Action.come_back, words[1..])
    ["isolate", _, ..] => (Action.isolate(@new_group()), words[1..])
    ["rejoin", _, ..] => (Action.rejoin, words[1..])
    ["restart", _, ..] => (Action.restart, words[1..])
    else => fail Mistake { reason: "expected {expected_form(words[0])}" }
  }

  for name in names {
    witness = @witnesses.get(name) else fail Mistake { reason: "no witness is named {name}" }
    @events.push(Event { round, witness, action })
  }
}

fn Parser.new_group(edit self) -> Group {
  @group_count += 1
  @group_count
}

table expected_form(first_word: Str) -> Str {
  "witnesses" => "`witnesses NAME...` on a line of its own"
  "history"   => "`history NAME LENGTH [forks NAME at ENTRY]` on a line of its own"
  "show"      => "`show HISTORY[@LENGTH] to WITNESS...`"
  "leave"     => "`leave WITNESS...`"
  "return"    => "`return WITNESS...`"
  "isolate"   => "`isolate WITNESS...`"
  "rejoin"    => "`rejoin WITNESS...`"
  "restart"   => "`restart WITNESS...`"
  "at"        => "`at ROUND` and then show, leave, return, isolate, rejoin or restart"
  else        => "witnesses, history, show, leave, return, isolate, rejoin, restart or at"
}

fn Parser.history(self, name: Str) -> History {
  @histories.get(name) else fail Mistake { reason: "no history is named {name}" }
}

// Reads "main" as all of that history, and "main@40" as its first 40 entries.
fn Parser.labeled_history(self, label: Str) -> History {
  (name, digits) = label.cut('@')
  whole = @history(name)
  length = number(digits else return whole, 0)
  if length > whole.head.length { fail no_such_entry(name, length) }
  whole.shortened(length)
}

fn no_such_entry(name: Str, entry: Size) -> Mistake {
  Mistake { reason: "{name} has no entry {entry}" }
}

fn number(word: Str, least: Size) -> Size {
  claim if succeeds { result >= least }

  if word.to_u64() is some(value) and Size.of(value) is some(size) and size >= least { return size }
  fail Mistake { reason: "expected a number from {least} to 2^56, but got \"{word}\"" }
}

// Names are printed in the report, where `@` separates a label's name from its length.
fn check_name(name: Str) {
  if name.chars.any(char => char == '@' or char.is_unsafe_to_print()) {
    fail Mistake { reason: "a name can't have @ or a control character in it" }
  }
}
