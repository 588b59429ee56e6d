// The rules that each witness follows. A witness knows nothing of the network: it's given events,
// and returns the messages that it wants sent. Any of them may be lost, repeated or overtaken.
import ./evidence { Evidence }
import ./fork { ForkProof }
import ./log { Answer, Checkpoint, History, Question }
import ./tally { BackerCount, Quorum, Tally }
import ./witness_id { WitnessId }

// Where a witness stands. Comparing `seen` finds forks, and it goes on doing so while an unfinished
// bisection holds `endorsed` back.
pub data Digest { seen: Checkpoint, endorsed: Checkpoint, fork: ForkProof? }

pub type Message = gossip(Digest) | reply(Digest) | warn(ForkProof) | ask(Question) | answer(Answer)

// Only this module can write an envelope, so nothing that carries one can change its sender.
pub type Envelope {
  pub readonly from: WitnessId,
  pub readonly to: WitnessId,
  pub readonly message: Message,
}

pub spec fn Message.digest(self) -> Digest? {
  match self {
    :gossip(digest) | :reply(digest) => digest
    :warn(_) | :ask(_) | :answer(_) => none
  }
}

// The proof that it passes on.
pub spec fn Message.fork(self) -> ForkProof? {
  if self is :warn(found) { found } else { @digest()?.fork }
}

// Whether the sender endorses this checkpoint in it, alone or as part of a longer one.
pub spec fn Envelope.endorses(self, checkpoint: Checkpoint) -> Bool {
  @message.digest() is some(digest) and checkpoint.is_prefix_of(digest.endorsed)
}

pub type Witness {
  pub readonly id: WitnessId,
  pub readonly shown: History,
  pub readonly evidence: Evidence,
  tally: Tally,  // how much of `shown` each other witness has endorsed
}
  claim @tally.counted_from(@id) == 0

  // A longer count would back whichever history the witness was shown next.
  claim every other: WitnessId { @tally.heard_from(other) <= @shown.head.length }

  claim every method { @id == old @id }

  // A witness never forgets a fork, and never changes sides.
  claim every method {
    (old self).shown.head.is_prefix_of(@shown.head) and every length: Size {
      if (old self).evidence.forks_within(length) { @evidence.forks_within(length) }
    }
  }

  // Its best proof never gets worse.
  claim every method {
    every found: ForkProof {
      if (old self).evidence.has_one_as_good_as(found) { @evidence.has_one_as_good_as(found) }
    }
  }

// `cached_quorum` changes only the speed: `corroborated_length` is quick for that quorum.
pub fn Witness.new(id: WitnessId, cached_quorum: Quorum? = none) -> Witness {
  claim result.id == id and result.shown.head.length == 0 and result.evidence.held.is_empty()
  claim every other: WitnessId { result.heard_from(other) == 0 }

  cached_backers = BackerCount.of((cached_quorum else 1) - 1)
  Witness { id, shown: History.empty(), evidence: Evidence.new(), tally: Tally.new(cached_backers) }
}

// How much of the witness's own history it has ever heard `other` endorse, even before a restart.
pub spec fn Witness.heard_from(self, other: WitnessId) -> Size { @tally.heard_from(other) }

// How much of that counts toward a quorum, since it was heard after the last restart.
pub fn Witness.counted_from(self, other: WitnessId) -> Size { @tally.counted_from(other) }

pub spec fn Witness.endorses(self, checkpoint: Checkpoint) -> Bool {
  checkpoint.is_prefix_of(@shown.head) and @evidence.clears(checkpoint.length)
}

pub spec fn Witness.has_quorum_for(self, checkpoint: Checkpoint, quorum: Quorum) -> Bool {
  @endorses(checkpoint) and 1 + @tally.backers(checkpoint.length) >= quorum
}

spec fn Witness.may_endorse(self, checkpoint: Checkpoint) -> Bool {
  checkpoint.is_prefix_of(@shown.head) and not @evidence.forks_within(checkpoint.length)
}

// What every digest that leaves a witness is like.
spec fn Witness.may_send(self, digest: Digest) -> Bool {
  has_best_proof = match digest.fork {
    some(passed_on) => @evidence.holds(passed_on) and @evidence.has_none_better_than(passed_on)
    none => @evidence.held.is_empty()
  }

  @may_endorse(digest.endorsed)
    and digest.endorsed.is_prefix_of(digest.seen)
    and digest.seen.is_prefix_of(@shown.head)
    and has_best_proof
}

// A witness writes only in its own name, and passes on only proofs that it holds.
spec fn Witness.may_post(self, envelope: Envelope) -> Bool {
  envelope.from == @id
    and (envelope.message.digest() is not some(digest) or @may_send(digest))
    and (envelope.message.fork() is not some(found) or @evidence.holds(found))
}

// Whether one of the witness's history and the checkpoint's is a prefix of the other.
spec fn Witness.is_consistent_with(self, checkpoint: Checkpoint) -> Bool {
  checkpoint.is_prefix_of(@shown.head) or @shown.head.is_prefix_of(checkpoint)
}

spec fn Witness.has_no_quarrel_with(self, message: Message) -> Bool {
  message.digest() is not some(digest) or @is_consistent_with(digest.seen)
}

// Whether the digest, and all that the witness has heard `from` endorse, are parts of one history.
// A witness can't check this. It relies on it because only the log lies.
pub spec fn Witness.could_hear(self, from: WitnessId, digest: Digest) -> Bool {
  heard = @shown.head.prefix(@heard_from(from))
  digest.endorsed.is_prefix_of(digest.seen)
    and (heard.is_prefix_of(digest.seen) or digest.seen.is_prefix_of(heard))
}

// How many of the witness's entries a message shows that its sender endorses.
spec fn Witness.credit(self, from: WitnessId, message: Message) -> Size {
  digest = message.digest() else return 0
  if from != @id and digest.endorsed.is_prefix_of(@shown.head) { digest.endorsed.length } else { 0 }
}

pub fn Witness.endorsed(self) -> Checkpoint {
  claim @may_endorse(result)
  claim if @evidence.held.is_empty() { result == @shown.head }

  // It's all that the witness was shown, as far as that's known to come before every fork.
  claim every length: Size {
    (length <= result.length) == (length <= @shown.head.length and @evidence.clears(length))
  }

  @shown.checkpoint(@evidence.safe_length(@shown.head.length))
}

// The longest prefix that the witness endorses, and has heard enough others endorse for a quorum.
pub fn Witness.corroborated(self, quorum: Quorum) -> Checkpoint {
  claim @may_endorse(result)
  claim every part: Checkpoint {
    if part.length > 0 and part.is_prefix_of(result) { @has_quorum_for(part, quorum) }
  }

  // Nothing longer has both the witness's endorsement and a quorum.
  claim every length: Size {
    if result.length < length <= @endorsed().length { 1 + @tally.backers(length) < quorum }
  }

  @shown.checkpoint(@corroborated_length(quorum))
}

// This makes no checkpoint, so for the cached quorum it's quick enough to ask every round.
pub fn Witness.corroborated_length(self, quorum: Quorum) -> Size {
  own = @evidence.safe_length(@shown.head.length)
  needed = BackerCount.of(quorum - 1) else return own
  min(own, @tally.length_backed_by(needed))
}

// The log shows the witness a history. One that contradicts what it showed before is a fork too.
pub fn Witness.see(edit self, history: History) {
  claim identical(@tally, old @tally)
  claim if (old self).is_consistent_with(history.head) {
    @evidence.held == old @evidence.held and history.head.is_prefix_of(@shown.head)
  } else {
    not @evidence.held.is_empty() and identical(@shown, old @shown)
  }

  // A contradiction is binding from its first entry, and takes nothing away before that.
  claim every length: Size {
    if length <= min(history.head.length, old @shown.head.length) {
      if history.head.prefix(length) == (old @shown).head.prefix(length) {
        @evidence.clears(length) or not (old self).evidence.clears(length)
      } else {
        @evidence.forks_within(length)
      }
    }
  }

  if ForkProof.between(@shown, history) is some(found) {
    @evidence.keep_rival(history)
    @evidence.hold(found, @id, @shown)
  } else if history.head.length > @shown.head.length {
    @shown = history
  }
}

// The witness has to hear its quorum again. It keeps its proofs, or it would endorse a fork again.
// It also keeps its answers and how far it had agreed with each other witness, or an old copy of a
// proof, or its next disagreement, would cost everyone entries that come before the fork.
pub fn Witness.restart(edit self) {
  claim every other: WitnessId {
    @counted_from(other) == 0 and @heard_from(other) == (old self).heard_from(other)
  }

  // That count is all that it costs.
  claim identical(self, Witness { ..old self, tally: @tally })

  // It endorses just what it did, and nobody else's word backs any of that.
  claim @endorsed() == (old self).endorsed()
  claim every quorum: Quorum {
    @corroborated(quorum).length == if quorum == 1 { @endorsed().length } else { 0 }
  }

  @tally.restart()
}

// Describes the first `limit` entries at most.
fn Witness.digest(self, limit: Size) -> Digest {
  claim @may_send(result)
  claim result.endorsed.length == min(limit, @endorsed().length)

  fork = @evidence.best()
  var length = min(limit, @shown.head.length)

  // Only an earlier fork would be news. Any other length on the far side of a known fork would
  // start its bisection all over again, so this stops short of an exact proof, and at a wide one.
  if fork is some(known) {
    length = min(length, if known.is_exact() { known.agreed } else { known.length() })
  }

  endorsed = @shown.checkpoint(@evidence.safe_length(length))
  Digest { seen: @shown.checkpoint(length), endorsed, fork }
}

// Once a round, a witness gossips to a partner, and asks whatever its bisections are waiting on.
// Asking again is what makes up for lost messages. It's inline because a quiet turn is so short.
pub inline fn Witness.tick(edit self, partner: WitnessId) -> List<Envelope> {
  claim every envelope in result { @may_post(envelope) }

  // The partner is sent all that the witness endorses.
  claim result.first() is some(first)
    and first.to == partner
    and first.message is :gossip(digest)
    and digest.endorsed == @endorsed()

  // It's also sent a proof that holds it back at least as far as any that the witness has.
  claim @evidence.held.is_empty() or any envelope in result {
    envelope.to == partner
      and envelope.message.fork() is some(found)
      and @evidence.clears(found.agreed)
  }

  // Taking a turn finds no fork, and takes back no endorsement.
  claim if old @evidence.held.is_empty() { @evidence.held.is_empty() }
  claim @endorsed().length >= (old self).endorsed().length
  claim identical(@shown, old @shown)
  claim identical(@tally, old @tally)

  @evidence.review(@shown)
  var outbox: List<Envelope> = [@envelope(partner, :gossip(@digest(@shown.head.length)))]
  if @evidence.stricter_than_best() is some(found) { outbox.push(@envelope(partner, :warn(found))) }
  for (question, source) in @evidence.open_questions(@shown) {
    // The source may have left, so the partner is asked too.
    outbox.push(@envelope(partner, :ask(question)))
    if source != partner { outbox.push(@envelope(source, :ask(question))) }
  }

  @evidence.end_turn()
  outbox
}

// Returns the response, if the message calls for one.
pub fn Witness.receive(edit self, from: WitnessId, message: Message) -> Envelope? {
  proved require message.digest() is not some(digest) or @could_hear(from, digest)

  claim if result is some(response) { @may_post(response) and response.to == from }

  // Gossip gets the witness's endorsement in reply, as far as its sender can check it.
  claim if message is :gossip(heard) {
    result?.message is some(:reply(digest))
      and digest.endorsed.length == min(heard.seen.length, @endorsed().length)
  }

  // A question about the witness's own history is answered.
  claim if message is :ask(question) and @shown.answer(question) is not none {
    result?.message is some(:answer(answer)) and answer.question == question
  }

  // A proof that arrives is binding from then on, and the witness's best is at least as good.
  claim if message.fork() is some(given) {
    @evidence.has_one_as_good_as(given) and every length: Size {
      if given.forks_within(length) { @evidence.forks_within(length) }
    }
  }

  // So is a checkpoint that differs from the witness's own, from the first entry where it does.
  claim if message.digest() is some(digest) and digest.seen.length <= @shown.head.length {
    every length: Size {
      if length <= digest.seen.length and digest.seen.prefix(length) != @shown.head.prefix(length) {
        @evidence.forks_within(length)
      }
    }
  }

  // Being behind the sender, or ahead of it, changes nothing.
  claim if message.fork() is none and @has_no_quarrel_with(message) {
    @evidence.held == old @evidence.held
  }

  // If such a sender passes a proof on, that's the only fork that the witness learns of.
  claim if message.fork() is some(given) and @has_no_quarrel_with(message) {
    every length: Size {
      if @evidence.forks_within(length) {
        (old self).evidence.forks_within(length) or given.forks_within(length)
      }
    }
  }

  // A disagreement costs none of the entries that the sender has been heard to endorse, and a proof
  // that's passed on costs none before its range.
  claim every length: Size {
    if (old self).evidence.clears(length)
        and (@has_no_quarrel_with(message) or length <= @heard_from(from))
        and (message.fork() is not some(given) or length <= given.agreed) {
      @evidence.clears(length)
    }
  }

  // The tally counts what this sender has endorsed of this witness's own history, and nothing else.
  claim every other: WitnessId {
    before = (old self).tally.counted_from(other)
    @tally.counted_from(other)
      == if other == from { max(before, @credit(from, message)) } else { before }
  }

  claim every other: WitnessId {
    @heard_from(other) == max((old self).heard_from(other), @counted_from(other))
  }

  claim identical(@shown, old @shown)

  match message {
    :gossip(digest) => {
      @compare(from, digest)

      // The reply stops where the gossip did, so that a sender who is behind can check it. It also
      // stops where the endorsement does, since any disagreement beyond that is in hand.
      return @envelope(from, :reply(@digest(@evidence.safe_length(digest.seen.length))))
    }
    :reply(digest) => @compare(from, digest)
    :warn(found) => @evidence.hold(found, from, @shown)
    :ask(question) => return @envelope(from, :answer(try @evidence.answer(question, @shown)))
    :answer(answer) => @evidence.learn(answer)
  }

  none
}

fn Witness.compare(edit self, from: WitnessId, digest: Digest) {
  proved require @could_hear(from, digest)

  if digest.fork is some(given) { @evidence.hold(given, from, @shown) }
  if from != @id and @shown.has(digest.endorsed) { @tally.record(from, digest.endorsed.length) }

  // A longer checkpoint can't be judged here. Its sender will judge ours.
  if digest.seen.length > @shown.head.length { return }

  // The sender never changes sides, so its history still has what it was heard to endorse of ours.
  agreed = @tally.heard_from(from)
  found = ForkProof.of(@shown.checkpoint(digest.seen.length), digest.seen, agreed) else return
  if digest.fork is some(given) and given.supersedes(found) { return }
  @evidence.hold(found, from, @shown)
}

fn Witness.envelope(self, to: WitnessId, take message: Message) -> Envelope {
  Envelope { from: @id, to, message }
}

// A quorum is made of different witnesses, so a list that has them all is at least that long.
pub proof fn quorum_is_among(
  witness: Witness,
  checkpoint: Checkpoint,
  quorum: Quorum,
  ids: [WitnessId],
) {
  require checkpoint.length > 0, witness.has_quorum_for(checkpoint, quorum), ids.has(witness.id)
  require every other: WitnessId {
    if witness.counted_from(other) >= checkpoint.length { ids.has(other) }
  }

  claim ids.size >= quorum

  tally.backers_are_among(witness.tally, checkpoint.length, ids.filter(id => id != witness.id))
}
