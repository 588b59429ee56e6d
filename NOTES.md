# Notes

## Rules that must always hold
1. A witness that is merely behind is never treated as evidence of a fork.
2. Every proof shows two different checkpoints for the same length, and its range contains the first
   entry where their histories differ. So when it names one entry, that's the one.
3. A witness that has been given a proof never again endorses anything at or beyond its fork, and its
   best proof never gets worse.
4. Nothing is called corroborated, in a witness's row or a history's, unless a quorum of different
   witnesses has endorsed it by then. With the default quorum, two sides of a fork never both are.
5. If witnesses who were shown different histories stay and can sometimes reach each other, everyone
   who stays in their group ends up with a proof. None of them goes on endorsing a fork that another
   in that group can prove. A bisection is finished if witnesses who stay in its holder's group were
   shown both of its sides.
6. A disagreement that two witnesses find between them never costs anyone the entries that those two
   had already heard each other endorse.
7. No message reaches a witness who was in a different group from its sender when it was sent, or is
   when it's due.
8. After a restart, a witness counts toward a quorum only itself and the endorsements that reach it
   from then on. With the same seed and `--rounds`, restarts never change what anyone endorses or can
   prove.
9. The verdict and the exit code come only from what witnesses proved. If any witness, present or not,
   holds a proof of a fork before the verdict's range, the verdict warns of an entry no later than that
   fork.
10. The exposure agrees with the reports that the same run prints when stopped after each round, and
    asking for it changes nothing else.
11. A run whose report wasn't written never exits with 0 or 1.

## Other rules that a user would notice
These are the ones that neither SPEC.md nor README.md gives.

### Witnesses
- A witness that's shown less than before keeps what it had. One that's shown a contradicting history
  goes on endorsing only the first.
- An absent witness misses whatever the log shows it then. It remembers what it knew, and the report
  includes that.
- A witness counts only the endorsements that it hears first-hand, and goes on counting one after its
  sender leaves or endorses less.
- A proof's range starts after all that its finder has heard the other witness endorse, up to and
  including the message that shows the disagreement. The other needn't have heard anything in return,
  and what a third witness endorsed doesn't count.
- A proof is dropped only once another, which is shorter or at least as narrow, is known to show a
  fork that's no later.
- A bisection is stuck once its holder has taken 100 turns without narrowing it. When an answer
  narrows a stuck one, none of that witness's counts as stuck for another 100 turns.
- Nobody is told of groups or restarts. A witness picks its partners among everyone, and takes its turn
  in the round in which it restarts.

### Scenarios and runs
- A name can't have an ASCII space, `@`, `#` or a control character in it. A history has to fork from
  another at an entry that both have. Two that are declared without `forks` differ from entry 1.
- The events of one round happen in the order written, before its messages arrive. Events after
  `--rounds` don't happen.
- Each `isolate` line makes a new group, even if it names the same witnesses as an earlier one.
  `isolate` and `rejoin` move absent witnesses too, who stay absent. Isolation doesn't make a witness
  absent or change the quorum, so its proofs still hold the history rows back.
- In judging whether a default run goes on, a witness keeps the endorsements that it counts already,
  even of those who have left, and a longer endorsement of its history backs all of its own. One that
  contradicts its own counts for nothing, so a run doesn't go on for witnesses on different sides of a
  fork.
- A pipe whose reader has gone, as with `| head`, ends a run quietly with 141.

### The report
- Two histories are both corroborated as far as they're the same, even if nobody was shown one of them.
  With a quorum of half or less, witnesses who haven't met can each corroborate a different side of a
  fork.
- The verdict's warning counts an absent witness's proof as narrowed by all that those who are present
  can answer, in whatever group. It gives none if one of them has an exact proof with the two
  checkpoints that it's narrowed to.
- "And 1 more unfinished" in a witness's row is a wide proof whose fork may be earlier, and which holds
  that witness's endorsement back.
- A witness that's both absent and isolated is only marked "(absent)".
- A message counts as at most one of lost, blocked and missed, in that order. It's counted as blocked
  when it's sent, or else when it's due. An `isolate` line brings that count into the report even if
  it comes after `--rounds`.
- The exposure's entry comes from all that the log showed in the whole run, including a history that a
  witness rejected, so a longer run may name an earlier one. A witness that knows only of a later fork
  can be both warned and exposed.
