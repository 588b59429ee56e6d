// Runs generated scenarios, and judges them by a model that spells out every entry of each history.
import ./contradiction
import ./fork { ForkProof }
import ./log { Answer, Question }
import ./printed { HistoryRow, Report, WitnessRow }
import ./report
import ./stories { Deed, Forks, Length, Name, first_difference }

const witness_count = 5

type Who = Int where 0 <= it < witness_count
data Step { wait: Wait, who: Who, deed: StepDeed }

// A Move changes groups instead, since it can put several witnesses in one.
type StepDeed = Deed where it is not :isolate | :rejoin
type Wait = Int where 0 <= it <= 4
type Steps = List<Step> where it.size <= 16
type Restarts = List<(Wait, Who)> where it.size <= 16
type Loss = Int where 0 <= it <= 70
type Delay = Int where 1 <= it <= 4

data Story { forks: Forks, first_shown: [Name; witness_count], steps: Steps }

// One `isolate` or `rejoin` line, which names `who` and perhaps some others.
data Move { round: MoveRound, is_rejoining: Bool, who: Who, companions: Companions }
type MoveRound = Int where 1 <= it <= 30
type Companions = List<Who> where it.size <= 3
type Moves = List<Move> where it.size <= 6

data Weather { loss: Loss, max_delay: Delay, seed: u16 }

fn earliest_fork(histories: [List<Name>]) -> Int? {
  histories.flat_map(a => histories.filter_map(b => first_difference(a, b))).min()
}

// A simulation, beside what the model expects of it as of the last round that was played.
type Trial {
  forks: Forks,
  weather: Weather,
  timeline: List<(Int, Step)>,  // each step, with its round
  moves: List<Move>,
  script: Scenario,
  simulation: Simulation,
  last_round: Int,
  is_present: List<Bool> = List.filled(witness_count, true),
  // The position in `moves` of the line that isolated each witness, or none in the main group.
  groups: List<Int?> = List.filled(witness_count, none),
  groups_by_round: List<List<Int?>> = [],
  // Every history that the log has shown each witness.
  shown_to: List<List<List<Name>>> = List.filled(witness_count, []),
  // The history that each witness sides with.
  kept: List<List<Name>> = List.filled(witness_count, []),
  // The earliest fork that each witness has ever held a proof of.
  fork_held: List<Int?> = List.filled(witness_count, none),
  // For each round, the most that each witness was free to endorse, or none if it was absent.
  endorsable: List<List<Int?>> = [],
  // For each witness, the most of its own history that it has heard each other endorse.
  heard: List<List<Int>> = List.filled(witness_count, List.filled(witness_count, 0)),
  // For each witness, the most that it has heard each other endorse since its last restart.
  counted: List<List<Int>> = List.filled(witness_count, List.filled(witness_count, 0)),
  has_restarted: List<Bool> = List.filled(witness_count, false),
  // For each witness, how many entries nothing that it has been shown or sent may cost it.
  spared: List<Int> = List.filled(witness_count, 12),
}

// The `prelude` is played before the story.
fn Trial.new(
  story: Story,
  weather: Weather,
  everyone_returns: Bool,
  prelude: [Step] = [],
  moves: [Move] = [],
) -> Trial {
  forks = story.forks
  var text = "witnesses w0 w1 w2 w3 w4\n{forks.declarations()}"

  // Each witness begins a different way behind.
  opening = List.filled_by(witness_count, who => {
    Step { wait: 0, who, deed: :show(story.first_shown[who], 12 - 3 * who) }
  })

  closing = List.filled_by(witness_count, who => Step { wait: 1, who, deed: :come_back })
  var round = 1, timeline = List<(Int, Step)>()
  for step in prelude + opening + story.steps + if everyone_returns { closing } else { [] } {
    round += step.wait
    text.add("\n{step.deed.line(round, step.who)}")
    timeline.push((round, step))
  }

  for move in moves {
    names = ([move.who] + move.companions).map(who => "w{who}").join(" ")
    text.add("\nat {move.round} {if move.is_rejoining { "rejoin" } else { "isolate" }} {names}")
    round = max(round, move.round)
  }

  conditions = Conditions { loss: weather.loss, max_delay: weather.max_delay }
  script = scenario.parse(text)

  // The cache mustn't change any answer.
  cached_quorum = Quorum.of(Int(weather.seed) % (witness_count + 1))
  simulation = Simulation.new(script, conditions, weather.seed, cached_quorum)
  Trial { forks, weather, timeline, moves, script, simulation, last_round: round }
}

fn Trial.spare_only(edit self, id: WitnessId, length: Int) {
  @spared[id] = min(@spared[id], length)
}

fn Trial.take_step(edit self, step: Step) {
  if step.deed is :leave | :come_back { @is_present[step.who] = step.deed is :come_back }
  if step.deed is :restart {
    @counted[step.who] = List.filled(witness_count, 0)
    @has_restarted[step.who] = true
  }

  if step.deed.shown() is some((name, length)) and @is_present[step.who] {
    entries = @forks.entries(name, length)
    if first_difference(entries, @kept[step.who]) is some(fork) {
      @spare_only(step.who, fork - 1)
    } else if entries.size > @kept[step.who].size {
      @kept[step.who] = entries
    }

    @shown_to[step.who].push(entries)
  }
}

fn Trial.regroup(edit self, round: Int) {
  for line, move in copy @moves {
    if move.round != round { continue }
    for who in [move.who] + move.companions {
      @groups[who] = if move.is_rejoining { none } else { line }
    }
  }
}

fn Trial.ever_shown(self) -> List<List<Name>> { @shown_to.flat_map(histories => histories) }

fn Trial.present(self) -> List<WitnessId> {
  @simulation.witnesses.map(witness => witness.id).filter(id => @is_present[id])
}

// Checks that a message's sender could have written it, and notes what its recipient hears.
fn Trial.overhear(edit self, envelope: Envelope) {
  (from, to) = (envelope.from, envelope.to)
  endorsed = match envelope.message {
    :gossip(digest) | :reply(digest) => @forks.entries_of(digest.endorsed)
    :warn(_) | :ask(_) | :answer(_) => []
  }

  expect @kept[from].first_items(endorsed.size) == endorsed
  expect @endorsable.last_items(@weather.max_delay)
    .any(limits => { limits[from] is some(limit) and endorsed.size <= limit })

  if @is_present[to] and @kept[to].first_items(endorsed.size) == endorsed {
    @heard[to][from] = max(@heard[to][from], endorsed.size)
    @counted[to][from] = max(@counted[to][from], endorsed.size)
  }
}

// Notes the most that a message may cost its recipient: the range of a proof that it passes on, and
// if it shows that the two disagree, whatever they hadn't each heard the other endorse.
fn Trial.weigh(edit self, envelope: Envelope) {
  (from, to) = (envelope.from, envelope.to)
  if not @is_present[to] { return }
  match envelope.message {
    :gossip(digest) | :reply(digest) => {
      if digest.fork is some(given) { @spare_only(to, given.agreed) }
      if first_difference(@forks.entries_of(digest.seen), @kept[to]) is not none {
        @spare_only(to, min(@heard[to][from], @heard[from][to]))
      }
    }
    :warn(given) => @spare_only(to, given.agreed)
    :ask(_) | :answer(_) => {}
  }
}

fn Trial.endorsed(self, id: WitnessId) -> List<Name> {
  agreed = @simulation.witnesses[id].evidence.held.map(held => held.fork.agreed).min()
  @kept[id].first_items(agreed else 12)
}

fn Trial.corroborated(self, id: WitnessId, quorum: Int) -> List<Name> {
  var entries = @endorsed(id)
  while not entries.is_empty() {
    others =
      @counted[id].count(length => length >= entries.size) - Int(@counted[id][id] >= entries.size)
    if 1 + others >= quorum { break }
    _ = entries.pop()
  }

  entries
}

// Plays a round, and checks the rules that hold at every moment.
fn Trial.play_round(edit self) {
  round = @simulation.round + 1
  for (at, step) in copy @timeline {
    if at == round { @take_step(step) }
  }

  @regroup(round)

  // The wiretap has no groups, so it gives all that's due, and the model decides what's blocked.
  var wiretap = copy @simulation.network, missed = @simulation.missed
  for id in 0..witness_count { wiretap.move_to(id, none) }
  for envelope in wiretap.arrivals(round) {
    (from, to) = (envelope.from, envelope.to)
    expect @groups_by_round.last_items(@weather.max_delay).any(then => then[from] == then[to])
    if @groups[from] != @groups[to] { continue }
    missed += Int(not @is_present[to])
    @weigh(envelope)
    @overhear(envelope)
  }

  @groups_by_round.push(@groups)

  @endorsable.push(List.filled_by(witness_count, id => {
    if @is_present[id] { min(@kept[id].size, (@fork_held[id] else 13) - 1) } else { none }
  }))

  best_before = @simulation.witnesses.map(witness => witness.evidence.best())
  @simulation.play_round()
  expect @simulation.missed == missed
  is_honest = earliest_fork(@ever_shown()) is none
  for id, witness in @simulation.witnesses {
    if is_honest { expect witness.evidence.held.is_empty() }
    if best_before[id] is some(best) {
      expect witness.evidence.best() is some(now) and now.rank() <= best.rank()
    }

    for held in witness.evidence.held {
      fork = @fork_of(held.fork)
      expect held.fork.left.length == held.fork.right.length and held.fork.agreed < fork
      expect held.fork.agreed >= @spared[id]
      @fork_held[id] = min(fork, @fork_held[id] else fork)
    }

    if @fork_held[id] is some(fork) { expect witness.endorsed().length < fork }
    expect @forks.entries_of(witness.endorsed()) == @endorsed(id)
    for quorum in 1..=witness_count {
      corroborated = @forks.entries_of(witness.corroborated(quorum))
      expect @kept.count(kept => kept.first_items(corroborated.size) == corroborated) >= quorum
      expect corroborated == @corroborated(id, quorum)
    }
  }
}

fn Trial.play_events(edit self) {
  while @simulation.round < @last_round { @play_round() }
}

// Plays until `is_done` has held for ten rounds running, which is longer than any message takes.
fn Trial.settle(edit self, is_done: fn(Trial) -> Bool) {
  @play_events()
  var streak = 0
  while streak < 10 {
    expect @simulation.round < 5000
    @play_round()
    streak = if is_done(self) { streak + 1 } else { 0 }
  }
}

// Whether each witness has found the log's earliest fork, and been corroborated up to it.
fn Trial.is_resolved(self) -> Bool {
  fork = earliest_fork(@ever_shown())
  endorsed = @kept.map(kept => min(kept.size, (fork else 13) - 1))
  ranked = endorsed.sorted().reversed()
  @simulation.witnesses.all(witness => {
    own = endorsed[witness.id]
    witness.evidence.held.map(held => (held.fork.agreed + 1, Int(held.fork.length())))
        == (fork.map(entry => List.filled(1, (entry, entry))) else [])
      and @forks.entries_of(witness.endorsed()) == @kept[witness.id][..own]
      and [1, 2, 3, 4, 5].all(quorum => {
        witness.corroborated(quorum).length == min(own, ranked[quorum - 1])
      })
  })
}

test "once all are back, each holds the earliest fork's exact proof, or none if there's no fork" (
  story: Story,
  weather: Weather,
) {
  var trial = Trial(story, weather, everyone_returns: true)
  trial.settle(now => now.is_resolved())
}

test "a fork among those who stay is proved to all of them, whoever has left" (
  story: Story,
  weather: Weather,
) {
  var trial = Trial(story, weather, everyone_returns: false)
  trial.play_events()
  staying = trial.present()
  fork = earliest_fork(staying.map(id => trial.kept[id]))
  trial.settle(now => staying.all(id => {
    fork is not some(entry)
      or (now.simulation.witnesses[id].evidence.best() is some(best) and best.length() <= entry)
  }))
}

// Whether the log has shown this checkpoint's entries to a witness who is present.
fn Trial.is_at_hand(self, checkpoint: Checkpoint) -> Bool {
  entries = @forks.entries_of(checkpoint)
  @present().any(id => @shown_to[id].any(history => history.first_items(entries.size) == entries))
}

// One witness leaves within the first few rounds, while its first bisections are under way.
data Departure { wait: Wait, who: Who }

fn Story.with_departure(self, departure: Departure) -> Story {
  leaving = Step { wait: departure.wait, who: departure.who, deed: :leave }
  Story { ..self, steps: [leaving] + @steps.first_items(15) }
}

fn Trial.after(departure: Departure, story: Story, weather: Weather) -> Trial {
  Trial(story.with_departure(departure), weather, everyone_returns: false)
}

test "a bisection stays unfinished only if nobody who stays was shown one of its sides" (
  departure: Departure,
  story: Story,
  weather: Weather,
) {
  var trial = Trial.after(departure, story, weather)
  trial.settle(now => now.present().flat_map(id => now.proofs(id)).all(found => {
    found.agreed + 1 == found.left.length
      or not (now.is_at_hand(found.left) and now.is_at_hand(found.right))
  }))
}

fn Trial.fork_of(self, found: ForkProof) -> Int {
  first_difference(@forks.entries_of(found.left), @forks.entries_of(found.right))
    else panic("a proof's two sides are one history")
}

test "nobody who stays goes on endorsing a fork that another who stays can prove" (
  departure: Departure,
  story: Story,
  weather: Weather,
) {
  var trial = Trial.after(departure, story, weather)
  trial.settle(now => now.present().flat_map(id => now.proofs(id)).all(found => {
    now.present().all(id => now.endorsed(id).size < now.fork_of(found))
  }))
}

test "however they were split, once all have rejoined each holds the earliest fork's exact proof" (
  moves: Moves,
  story: Story,
  weather: Weather,
) {
  reunion = List.filled_by(witness_count, who => {
    Move { round: 30, is_rejoining: true, who, companions: [] }
  })

  var trial = Trial(story, weather, everyone_returns: true, moves: moves + reunion)
  trial.settle(now => now.is_resolved())
}

test "a fork among those who stay in one group is proved to all of them" (
  moves: Moves,
  story: Story,
  weather: Weather,
) {
  var trial = Trial(story, weather, everyone_returns: false, moves: moves)
  trial.play_events()
  trial.settle(now => now.present().all(id => {
    group = now.present().filter(other => now.groups[other] == now.groups[id])
    provable = group.flat_map(other => now.proofs(other)).map(found => now.fork_of(found))
    fork = earliest_fork(group.map(other => now.kept[other]))
    provable.all(entry => now.endorsed(id).size < entry)
      and (fork is not some(entry) or now.proofs(id).any(found => found.length() <= entry))
  }))
}

// For 20 rounds before the story, the log shows everyone entries that come before all its forks.
// The `interlude` comes between the two.
fn Trial.after_agreeing(
  departure: Departure,
  story: Story,
  weather: Weather,
  interlude: [Step] = [],
) -> Trial {
  forks = story.forks
  common = min(forks.second, min(forks.third, forks.fourth)) - 1
  showing = List.filled_by(witness_count, who => Step { wait: 0, who, deed: :show(:main, common) })
  pause = List.filled_by(witness_count, who => Step { wait: 4, who, deed: :come_back })
  prelude = showing + pause + interlude
  Trial(story.with_departure(departure), weather, everyone_returns: false, prelude: prelude)
}

fn expect_agreed_entries_kept(take trial: Trial) {
  for _ in 0..20 { trial.play_round() }
  everyone = trial.present()
  agreed = everyone
      .flat_map(id => everyone.filter(other => other != id).map(other => trial.heard[id][other]))
      .min()
    else 0

  while trial.simulation.round < trial.last_round + 20 {
    trial.play_round()
    for witness in trial.simulation.witnesses {
      expect witness.endorsed().length >= agreed
      if not trial.has_restarted[witness.id] {
        expect witness.corroborated(witness_count).length >= agreed
      }
    }
  }
}

test "nobody ever stops endorsing entries that all had heard each other endorse" (
  departure: Departure,
  story: Story,
  weather: Weather,
) {
  expect_agreed_entries_kept(Trial.after_agreeing(departure, story, weather))
}

test "nobody stops endorsing what all had agreed, even if all restart before the log forks" (
  departure: Departure,
  story: Story,
  weather: Weather,
) {
  restarts = List.filled_by(witness_count, who => Step { wait: 0, who, deed: :restart })
  expect_agreed_entries_kept(Trial.after_agreeing(departure, story, weather, restarts))
}

test "however often they restart as they bisect, each ends up with the exact proof and its quorum" (
  restarts: Restarts,
  story: Story,
  weather: Weather,
) {
  steps = restarts.map(((wait, who)) => Step { wait, who, deed: :restart })
  var trial = Trial(Story { ..story, steps }, weather, everyone_returns: true)
  trial.settle(now => now.is_resolved())
}

test "restarts never change what anyone endorses or can prove" (
  restarts: Restarts,
  departure: Departure,
  story: Story,
  weather: Weather,
  moves: Moves,
) {
  trial = Trial(story.with_departure(departure), weather, everyone_returns: false, moves: moves)
  var events = trial.script.events.filter(event => event.action is not :restart), round = 1
  conditions = Conditions { loss: weather.loss, max_delay: weather.max_delay }
  var steady = Simulation.new(Scenario { ..trial.script, events }, conditions, weather.seed)
  for (wait, witness) in restarts {
    round += wait
    events.push(Event { round, witness, action: :restart })
  }

  script = Scenario { ..trial.script, events: events.sorted_by(event => event.round) }
  var restarting = Simulation.new(script, conditions, weather.seed)
  for _ in 0..max(round, trial.last_round) + 20 {
    steady.play_round()
    restarting.play_round()
    expect restarting.network.sent == steady.network.sent
    for id, witness in restarting.witnesses {
      expect witness.endorsed() == steady.witnesses[id].endorsed()
      expect witness.evidence.held == steady.witnesses[id].evidence.held
    }
  }
}

data Glimpse { wait: Wait, who: Who, length: Length?, is_leaving: Bool }
type Glimpses = List<Glimpse> where it.size <= 16

test "an honest log is never accused, however far behind its witnesses are" (
  glimpses: Glimpses,
  weather: Weather,
) {
  steps = glimpses.map(glimpse => {
    absence: Deed = if glimpse.is_leaving { :leave } else { :come_back }
    deed = glimpse.length.map(length => Deed.show(:main, length)) else absence
    Step { wait: glimpse.wait, who: glimpse.who, deed }
  })

  forks = Forks { second: 1, third: 1, fourth: 1 }
  story = Story { forks, first_shown: [:main; witness_count], steps }
  var trial = Trial(story, weather, everyone_returns: true)
  trial.settle(now => now.is_resolved())
  expect earliest_fork(trial.ever_shown()) is none
}

fn label(entries: [Name]) -> Text {
  if entries.last() is some(author) { "{author.name}@{entries.size}" } else { "nothing" }
}

// The shortest proof, and of those the narrowest.
fn best_of(proofs: [ForkProof]) -> ForkProof? {
  shortest = try proofs.map(found => found.left.length).min()
  proofs.filter(found => found.left.length == shortest).max_by(found => found.agreed)
}

fn range_of(found: ForkProof) -> Text {
  (first, last) = (found.agreed + 1, found.left.length)
  if first == last { "entry {last}" } else { "entries {first} to {last}" }
}

fn Trial.proofs(self, id: WitnessId) -> List<ForkProof> {
  @simulation.witnesses[id].evidence.held.map(held => held.fork)
}

fn Trial.best_proof(self) -> ForkProof? {
  best_of(@simulation.witnesses.flat_map(witness => @proofs(witness.id)))
}

// The entries before any that the best proof, or a present witness's, leaves in doubt.
fn Trial.undisputed(self) -> Int {
  best = @best_proof() else return 12
  ([best] + @present().flat_map(id => @proofs(id))).map(found => found.agreed).min() else 12
}

// What one of those who are present would say to a question.
fn Trial.ask_around(self, question: Question) -> Answer? {
  for id in @present() {
    var witness = copy @simulation.witnesses[id]
    if witness.receive(id, :ask(question))?.message is some(:answer(answer)) { return answer }
  }

  none
}

// The undisputed entries that also come before absent witnesses' proofs, as far as those present
// can't settle them.
fn Trial.unquestioned(self) -> Int {
  finished = @present().flat_map(id => @proofs(id)).filter(found => found.is_exact())
  var entries = @undisputed()
  for id in 0..witness_count {
    if @is_present[id] { continue }
    for stale in @proofs(id) {
      found = stale.narrowed(question => @ask_around(question))
      sides = [found.left, found.right]
      if finished.any(exact => sides.has(exact.left) and sides.has(exact.right)) { continue }
      entries = min(entries, found.agreed)
    }
  }

  entries
}

// The report's opening words, for each proof that's as good as the best.
fn Trial.verdicts(self) -> List<Text> {
  best = @best_proof() else return ["No witness found a fork.\n"]
  place = if best.agreed + 1 == best.left.length { "at" } else { "somewhere in" }
  proofs = @simulation.witnesses.flat_map(witness => @proofs(witness.id))
  proofs.filter(found => range_of(found) == range_of(best)).map(found => {
    sides = ["{found.left}", "{found.right}"].sorted()
    "FORK {place} {range_of(best)}.\nThe log showed both {sides[0]} and {sides[1]}, "
  })
}

fn Trial.history_row(self, name: Name, quorum: Int) -> HistoryRow {
  findings = List.filled_by(witness_count, id => @corroborated(id, quorum))
  var entries = @forks.entries(name, @undisputed())
  while not findings.any(finding => finding.first_items(entries.size) == entries) {
    _ = entries.pop()
  }

  HistoryRow { name: name.name, entries: "12", corroborated: "{entries.size}" }
}

fn Trial.witness_row(self, id: WitnessId, quorum: Int) -> WitnessRow {
  name = match (@is_present[id], @groups[id]) {
    (false, _) => "w{id} (absent)"
    (true, some(_)) => "w{id} (isolated)"
    (true, none) => "w{id}"
  }

  proofs = @proofs(id)
  best = best_of(proofs).map(found => range_of(found)) else "none"
  others = if proofs.size > 1 { ", and {proofs.size - 1} more unfinished" } else { "" }
  WitnessRow {
    name,
    shown: label(@kept[id]),
    endorses: label(@endorsed(id)),
    corroborated: label(@corroborated(id, quorum)),
    proof_range: "{best}{others}",
  }
}

type Needed = Int where 1 <= it <= witness_count

fn expect_reports_of_model(take trial: Trial, quorum: Needed) {
  for _ in 0..trial.last_round + 20 {
    trial.play_round()
    text = report.render(trial.script, trial.simulation, quorum)
    actual = Report(text)
    expect trial.verdicts().any(verdict => text.starts_with(verdict))
    has_doubt = trial.unquestioned() < (trial.best_proof()?.agreed else 0)
    expect actual.verdict.lines().size == 1 + Int(trial.best_proof() is not none) + Int(has_doubt)
    if has_doubt {
      expect actual.verdict.ends_with(" as early as entry {trial.unquestioned() + 1}.")
    }

    expect actual.histories == Name.all.map(name => trial.history_row(name, quorum))
    expect actual.witnesses == List.filled_by(witness_count, id => trial.witness_row(id, quorum))
  }
}

test "the report says what the model does, whenever the run is stopped" (
  story: Story,
  weather: Weather,
  quorum: Needed,
  moves: Moves,
) {
  trial = Trial(story, weather, everyone_returns: false, moves: each([], moves))
  expect_reports_of_model(trial, quorum)
}

test "the report says what the model does when two leave a bisection that nobody else has seen" (
  story: Story,
  weather: Weather,
  quorum: Needed,
  waits: [Wait; 2],
) {
  apart = Move { round: 1, is_rejoining: false, who: 0, companions: [1] }
  leaving = List.filled_by(2, who => Step { wait: waits[who], who, deed: :leave })
  steps = leaving + story.steps.first_items(14)
  trial = Trial(Story { ..story, steps }, weather, everyone_returns: false, moves: [apart])
  expect_reports_of_model(trial, quorum)
}

// Whether the witness would corroborate more once it had heard all who are present in its group.
fn Trial.would_gain(self, id: WitnessId, quorum: Int) -> Bool {
  var told = copy self
  for other in @present() {
    (own, theirs) = (@endorsed(id), @endorsed(other))
    if @groups[other] == @groups[id] and first_difference(own, theirs) is none {
      told.counted[id][other] = max(@counted[id][other], min(own.size, theirs.size))
    }
  }

  told.corroborated(id, quorum).size > @corroborated(id, quorum).size
}

test "more could be corroborated just when the model says so, whenever the run is stopped" (
  story: Story,
  weather: Weather,
  quorum: Needed,
  moves: Moves,
) {
  var trial = Trial(story, weather, everyone_returns: false, moves: moves)
  for _ in 0..trial.last_round + 10 {
    trial.play_round()
    expect trial.simulation.could_corroborate_more(quorum)
      == trial.present().any(id => trial.would_gain(id, quorum))
  }
}

test "the log's contradiction is the model's, whenever the run is stopped" (story: Story) {
  var trial = Trial(story, Weather { loss: 0, max_delay: 1, seed: 0 }, everyone_returns: false)
  var fork_by_round = List<Int?>()
  for round in 1..=trial.last_round {
    trial.play_round()
    fork = earliest_fork(trial.ever_shown())
    fork_by_round.push(fork)
    found = contradiction.earliest(contradiction.showings(trial.script, round))
    expect found?.entry == fork
    if found is some(known) { expect fork_by_round.find(fork) == known.round - 1 }
  }
}
