# Notes

## Open questions about the spec
- Should a default run go on for two witnesses who endorse different sides of a fork, and haven't met?
  Once they had found it, they could corroborate the entries before it. But the ticket asks what a
  witness could corroborate "by hearing" the others, and an endorsement that contradicts its own counts
  for nothing, so the run doesn't go on for that.

## Rules that must always hold
1. A witness that is merely behind is never treated as evidence of a fork.
2. Every proof shows two different checkpoints for the same length.
3. A witness that has been given a proof never again endorses anything at or beyond its fork.
4. A proof's range always contains the first entry where its two histories differ. So when it names
   one entry, that's the one.
5. Nothing is called corroborated, in a witness's row or a history's, unless a quorum of different
   witnesses has endorsed it by then. With the default quorum, two sides of a fork never both are.
6. If witnesses who were shown different histories stay and can sometimes reach each other, everyone
   who stays in their group ends up with a proof. None of them goes on endorsing a fork that another
   in that group can prove.
7. A witness's best proof never gets worse, and a bisection is finished if witnesses who stay in its
   holder's group were shown both of its sides.
8. A disagreement that two witnesses find between them never costs anyone the entries that those two
   had already heard each other endorse.
9. No message reaches a witness who was in a different group from its sender when it was sent, or is
   when it's due.
10. The exposure agrees with the reports that the same run prints when stopped after each round, and
    asking for it changes nothing else. The verdict and the exit code come only from what witnesses
    proved.
11. Groups, restarts and the exposure change nothing in a run that doesn't use them, seed for seed.
12. After a restart, a witness counts toward a quorum only itself and the endorsements that reach it
    from then on.
13. With the same seed and `--rounds`, restarts never change what anyone endorses or can prove.
14. If any witness, present or not, holds a proof of a fork before the verdict's range, the verdict
    warns of an entry no later than that fork.
15. A run whose report wasn't written never exits with 0 or 1.

## Other rules that a user would notice
- Only the log lies. Witnesses are honest, but may be absent.
- A witness never gives up on a proof that nobody can narrow. It endorses only as far as the two
  sides are known to agree. Such a proof spreads even when an exact one is known, since its fork may
  be earlier.
- A bisection is stuck once its holder has taken 100 turns without narrowing it. A witness with more
  than two that are stuck asks about one of them a turn, in rotation. When an answer narrows a stuck
  one, none of that witness's counts as stuck for another 100 turns.
- A proof of the earliest fork is enough. A proof is dropped once another, which is shorter or at
  least as narrow, is known to show a fork that's no later.
- Corroborated means endorsed by a quorum, which is a majority by default.
- A proof's range starts after all that its finder has heard the other witness endorse, up to and
  including the message that shows the disagreement. The other needn't have heard anything in return.
  What a third witness endorsed doesn't count. What the finder heard before a restart does.
- An absent witness sends nothing, and misses both messages and whatever the log shows it then. It
  remembers what it knew, and the report includes that.
- A witness that's shown less than before keeps what it had. One that's shown a contradicting
  history endorses only the first, and holds a proof of the fork. It answers questions about both.
- An endorsement that has been heard goes on counting after its witness leaves, restarts or endorses
  less. A witness only counts those that it hears first-hand, and that are no longer than its own
  history. That goes for where a range starts, as well as for a quorum.
- A restart takes no time, and nobody is told of it. Messages on their way to or from the witness
  carry on, and it takes its turn that round. It stays in its group, and if it's absent, stays absent.
- A history's row has the most of it that any witness counts a quorum for when the run stops, so
  restarts can lower it. It stops before the fork that the report shows, and before any that a present
  witness is still narrowing. So two histories are both corroborated as far as they're the same, even
  if nobody was shown one of them.
- An absent witness's unfinished proof holds the history rows back only if it's the best proof. So a
  row can pass a fork that only such a proof shows.
- The verdict's warning counts an absent witness's proof as narrowed by all that those who are present
  can answer, in whatever group. It gives none if one of them has an exact proof with the two
  checkpoints that it's narrowed to.
- The report shows the shortest proof that anyone holds, and of those the narrowest. Someone may have
  reached a narrower range in a longer proof. "And 1 more unfinished" in a witness's row is a wide
  proof whose fork may be earlier, and which holds that witness's endorsement back.
- With a quorum of half or less, witnesses who haven't met can each corroborate a different side of
  a fork.
- In judging whether a default run goes on, a witness keeps the endorsements that it counts already,
  even of those who have left, and a longer endorsement of its history backs all of its own.
- The events of one round happen in the order written, before its messages arrive. Events after
  `--rounds` don't happen.
- Each `isolate` line makes a new group, even if it names the same witnesses as an earlier one.
  `isolate` and `rejoin` move absent witnesses too, who stay absent.
- Witnesses aren't told about groups, and pick partners among everyone. An isolated witness is still
  present: the log reaches it, the quorum is the same, and its proofs hold the history rows back.
- A message counts as at most one of lost, blocked and missed, in that order. It's counted as blocked
  when it's sent, or else when it's due. A separation that's over by then doesn't stop it.
- A refusal that lists a scenario's keywords names `isolate`, `rejoin` and `restart`, even if the
  scenario uses none of them. Rule 11 is about scenarios that are played.
- The report counts blocked messages if the scenario has an `isolate` line, even one that comes after
  `--rounds`. A witness that's both absent and isolated is only marked "(absent)".
- The exposure's entry comes from all that the log showed in the whole run, so a longer run may name
  an earlier one. What an absent witness missed wasn't shown, but a history that a witness rejected
  was.
- A witness is judged for exposure at the end of every round, present or not, and even before the
  entry's second side was shown. A proof of any fork counts as a warning, so a witness that knows
  only of a later fork can be both warned and exposed. A restart takes away none of its earlier
  rounds, though it may leave a gap between the first and the last.
- A pipe whose reader has gone, as with `| head`, ends a run quietly with 141.
- A name can't have a space, `@`, `#` or a control character in it. A history has to fork from
  another at an entry that both have. Two that are declared without `forks` differ from entry 1.
