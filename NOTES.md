# Notes

## Open questions about the spec
- **Where is "the fork" while a proof is still being narrowed?** Two different checkpoints of
  length 1000 only say that the fork is somewhere in entries 1 to 1000. We take the safe reading:
  the witness endorses only as far as the two are known to agree. If everyone who could answer has
  left for good, it stays that way. Such a proof spreads even when an exact one is known, since its
  fork may be earlier. The price is that one unanswerable proof can stop all endorsing, though it may
  only be of the known fork again. Should the witnesses give up on it in the end?
- **Does each of several forks need its own proof?** We take it that the earliest is enough, since
  nothing is endorsed beyond it. A proof is dropped once another, which is shorter or at least as
  narrow, is known to show a fork that's no later.
- **Should an absent witness's unfinished proof hold the report back?** We take it that it does only
  if it's the best proof. Otherwise anyone who left partway through a bisection would wipe out what
  the others went on to establish. So a history's row can pass a fork that only such a proof shows.
- **What does "corroborated" mean?** We take it to mean that a witness has heard a quorum of
  witnesses, itself included, endorse that prefix. The quorum is a majority unless the user says.
- **Can a witness lie?** We take it that only the log does. Witnesses are honest, but may be absent.

## Rules that must always hold
1. A witness that is merely behind is never treated as evidence of a fork.
2. Every proof shows two different checkpoints for the same length.
3. A witness that has been given a proof never again endorses anything at or beyond its fork.
4. When a proof names one entry, that is the first entry where its two histories differ.
5. Nothing is called corroborated, in a witness's row or a history's, unless a quorum of different
   witnesses has endorsed it by then. With the default quorum, two sides of a fork never both are.
6. If witnesses who were shown different histories stay and can sometimes reach each other, everyone
   who stays ends up with a proof. None of them goes on endorsing a fork that another can prove.
7. A witness's best proof never gets worse, and a bisection is finished if witnesses who stay were
   shown both of its sides.

## Other rules that a user would notice
- An absent witness sends nothing, and misses both messages and whatever the log shows it then. It
  remembers what it knew, and the report includes that.
- A witness that's shown less than before keeps what it had. One that's shown a contradicting
  history endorses only the first, and holds a proof of the fork. It answers questions about both.
- An endorsement that has been heard goes on counting after its witness leaves or endorses less. A
  witness only counts those that it hears first-hand, and that are no longer than its own history.
- A history's row has the most of it that any witness found a quorum for, but stops before the fork
  that the report shows, and before any that a present witness is still narrowing. So two histories
  are both corroborated as far as they're the same, even if nobody was shown one of them.
- The report shows the shortest proof that anyone holds, and of those the narrowest. Someone may have
  reached a narrower range in a longer proof. "And 1 more unfinished" in a witness's row is a wide
  proof whose fork may be earlier, and which holds that witness's endorsement back.
- With a quorum of half or less, witnesses who haven't met can each corroborate a different side of
  a fork.
- The events of one round happen in the order written, before its messages arrive. Events after
  `--rounds` don't happen.
- A name can't have a space, `@`, `#` or a control character in it. A history has to fork from
  another at an entry that both have. Two that are declared without `forks` differ from entry 1.
