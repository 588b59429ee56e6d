# twofaced

Volunteers who rebuild software rely on a public log of results that should only ever grow. A faulty
log might show different histories to different people, which is called a *fork*. `twofaced` lets you
try out how well a set of witnesses would catch that.

You write a scenario that says what the log shows each witness, and who is away or cut off. The program
simulates the witnesses as they gossip over a network that loses messages. When two disagree, they
*bisect* their histories to find the first entry that differs, and spread a *proof* of the fork. The
report gives the fork that they found, and how much of each history enough of them vouch for.

## Running it
Build the program, and give it a scenario. In this one, the log shows dan and eve a different entry 613.

    $ stet build -o tmp/twofaced
    $ tmp/twofaced examples/two-faced.txt
    FORK at entry 613.
    The log showed both evil@613 and main@613, which differ only in that entry.

    history  entries  corroborated
    main        1000           612
    evil        1200           612

    witness  shown      endorses  corroborated  proof
    ann      main@1000  main@612  main@612      entry 613
    bob      main@1000  main@612  main@612      entry 613
    cat      main@400   main@400  main@400      entry 613
    dan      evil@1200  main@612  main@612      entry 613
    eve      evil@1200  main@612  main@612      entry 613

    1,090 rounds, with a quorum of 3. 10,028 messages sent, 2,039 lost, 72 missed by absent witnesses.

A *checkpoint* is an unforgeable label for a history. `main@612` is the checkpoint of main's first 612
entries, which are also evil's. A proof is two different checkpoints for the same length. A witness
*endorses* the entries that it was shown, as far as it knows them to come before every fork that it has
a proof of. Those entries are *corroborated* once it has heard a quorum endorse them, counting itself.

The exit code is 0 if no fork was found, 1 if one was, 2 for a mistake in the input, and 101 if the
report couldn't be written.

## What you can rely on
Only the log lies in these runs. The witnesses are honest, though they may be absent. The compiler has
proved these promises for every scenario, whatever messages are lost or late:
- An honest log is never accused, however far behind some of its witnesses are.
- Every proof shows two different checkpoints for the same length, and its range contains the first
  entry where their histories differ.
- A witness that has been given a proof never again endorses anything at or beyond that fork.
- Nothing is corroborated unless a quorum of different witnesses has endorsed it. With the default
  quorum, the two sides of a fork never both are.
- If any witness holds a proof of a fork before the one that's reported, there's a warning of it.

It's only tested that witnesses who can reach each other do find their fork, and that the default
number of rounds gives them time to. Reading the scenario and printing the report are only tested too.
[What's proved](#whats-proved) and [What's only tested](#whats-only-tested) have the details.

## Limits
- The earliest fork can go unreported, with no warning. The report knows only of forks that some
  witness has a proof of, and a witness doesn't compare a proof that it's passed with its own history.
  So one that's passed a proof of entry 613 may go on endorsing 612 entries, although its own history
  left both sides of that proof at entry 100.
- If a witness gets a proof in the round in which it leaves, `--trace` says only that it "is absent".
- In a scenario, a no-break space doesn't separate names, and a bare CR doesn't end a comment. Neither
  is refused, so two names become one, or the comment runs on to the next LF.
- Some large scenarios take minutes, as [Speed](#speed) describes.

## Options
| Option | Default | Meaning |
|-|-|-|
| `--loss PERCENT` | 20 | the share of messages that are lost |
| `--delay ROUNDS` | 2 | the most rounds that a message takes |
| `--quorum N` | a majority | how many witnesses it takes to corroborate |
| `--rounds N` | the last event + 1000 + n log n for n witnesses, or longer | when to stop |
| `--seed N` | 1 | the same seed repeats a run exactly |
| `--trace` | | print each change in what a witness endorses or can prove |
| `--exposure` | | report who trusted a forked entry, how far, and for how long |

In the default for `--rounds`, log n is to base 2, rounded down, and at least 2. If by then a witness
who is present could corroborate more by hearing what those present in its group endorse, the run goes
on for another n log n rounds and looks again, three times at most. The last line gives the rounds
played, and `--rounds` stops a run exactly. The default suits the default loss and delay. With much more
of either, give more rounds, since the report only has what the witnesses had learned when the run
stopped.

## Scenarios
A scenario is a file, or `-` for standard input. Names are declared before they're used. Entries and
rounds count from 1, up to 2^56, and a line without `at` happens in round 1.

    witnesses ann bob cat                # any number, on any number of lines
    history main 1000                    # a name and a length
    history evil 1200 forks main at 613  # entry 613 is the first that differs
    show main to ann bob
    show main@400 to cat                 # just the first 400 entries
    at 5 leave bob
    at 10 show evil to cat
    at 20 isolate bob cat                # into a new group of their own
    at 50 rejoin cat                     # back to the main group
    at 80 return bob
    at 200 restart bob cat               # they have to hear their quorum again

Everyone starts in one main group. A message that isn't lost is *blocked* if its sender and recipient
are in different groups when it's sent, or when it's due. The log still reaches every group. The
report marks those who end outside the main group with "(isolated)", and if the scenario has an
`isolate` line, it counts the blocked messages.

A witness that restarts counts toward a quorum only itself and the endorsements that reach it from
then on, so restarts can lower a history's row. That's all that it loses. It keeps what the log showed
it, its proofs, the answers that it collected and how far it had agreed with each other witness, and
none of these counts toward a quorum. A restart takes no time, applies to an absent witness too, and
the others go on counting what they had heard from it. Stop the run with `--rounds` to see whether the
witness has its corroboration back by then.

## Exposure
The report says where the witnesses ended up. `--exposure` adds what the fork cost on the way:

    $ tmp/twofaced examples/split-view.txt --exposure
    ...
    The log had shown both sides of entry 613 by round 50.
    Witnesses warned: 5 of 5, first in round 502, last in round 505.

    witness  warned  trusted    first  last  rounds
    ann      505     -          -      -     0
    bob      505     -          -      -     0
    cat      502     evil@1200  59     501   443
    dan      504     evil@1200  52     503   452
    eve      502     evil@1200  57     501   445
    ...

The entry is the earliest at which two things that the log showed differ, whether or not anyone found
that. What an absent witness missed, or what comes after `--rounds`, wasn't shown. With no such entry,
the section is just "The log never contradicted itself."

Every witness is judged at the end of every round, present or not. *warned* is the first round in
which it held any proof. It's *exposed* in a round if what it counts as corroborated includes that
entry, on any side, even before the second side was shown. *trusted* is the longest checkpoint that it
counted so, *first* and *last* are its first and last exposed rounds, and *rounds* is how many there
were, leaving out any gaps, such as one after a restart. The verdict and the exit code still come only
from what witnesses proved.

## How it works
Each round, a witness sends a random partner its checkpoint, its endorsement and its best proof, and
gets a reply. Two checkpoints of one length that differ are already a proof. A witness never changes
sides, so the fork is after the entries that the two had heard each other endorse. If that leaves
more than one entry, the proof is *wide*. Its holder asks about shorter prefixes, again each round
until it's answered, and meanwhile endorses only as far as the two sides are known to agree. If a
wide proof holds it back further than its best one does, it sends its partner that one too. Once more
than two of a witness's bisections have been stuck for 100 rounds, it asks about those in rotation, one a
round, until one of them moves again.

Of several proofs, the report shows the shortest, and of those the narrowest. It adds a warning if a
bisection that's still open could show an earlier fork. That goes for an absent witness's bisection
too, unless what those who are present know rules an earlier fork out.

Where two witnesses have heard each other endorse nothing, their range may start at entry 1. If
nobody who stays can narrow it, one such proof stops all endorsing, whatever the others had agreed.
When the log itself shows a witness a history that contradicts its own, the fork is where those two
differ, even among entries that everyone had endorsed.

## Speed
With two histories of 2^56 entries, 1,000 witnesses take about 12 seconds, and 5,000 take six
minutes and 1.6 GB. Most of that is waiting for the last endorsements, which `--rounds` can cut short.
`--exposure` adds up to a fifth, whether or not the fork is found, or about half if the log keeps
growing. While it shows each of the 1,000 a new and different length every 100 rounds, those rounds
take two and a half times as long. Restarting all 1,000 adds little time to a round, and takes their
memory from about 70 MB to 120 MB.

Bisections that can't finish cost more. If 10 of the 1,000 are each shown a face of their own and then
isolated, the run takes two and a half times as long, and with 50 it takes four to five times as long.
A default run that goes on for those who are behind plays up to four times as many rounds.

Four kinds of scenario are slow:
- A log with many faces that all fork early is slow, since each pair is bisected separately. 100
  witnesses who each saw their own take 8 seconds, and 1,000 take two minutes and 1.8 GB. The 100 take
  half as long again if they had first agreed on prefixes of different lengths.
- Many faces are slower still if witnesses leave in the middle of their bisections, since the others
  keep every proof that's stuck. If each witness has its own face of 1,000 entries, 400 take 17
  seconds when 199 leave in round 3, and 1,000 take three and a half minutes when 100 do. Victims who
  come back one at a time set everyone asking again, so the 50 above take two minutes if one rejoins
  every 200 rounds.
- A long chain of histories that each fork from the last is slow. With a few witnesses, 2,000 take 2
  seconds, and 8,000 take half a minute and 2.4 GB. More witnesses take far longer: with 100 on a chain
  of 2,000, one round took 98 seconds.
- A very late event is slow to reach, since every round before it is played. One in round 2^56 is never
  reached.

## What's proved
These hold for one witness, whatever messages it gets, in whatever order, and however often it
restarts, so long as each sender keeps to one history. That every sender in a run does so is proved
too. An endorsement counts as *heard* only if the witness has all of its entries when it arrives.
- Every proof has two different checkpoints of the same length, which can't both come from one
  history. Its range contains the first entry where its two histories differ.
- Finding that it disagrees with another witness never costs a witness the entries that it has heard
  that one endorse, even if it has restarted since. A proof that another witness passes to it costs
  it nothing before that proof's range, though the range may start at entry 1.
- A checkpoint that's only behind or ahead of a witness's own never gives it a proof.
- Once a witness has received a proof, or gossip that differs from its own checkpoint of that
  length, it never again endorses or counts as corroborated anything at or beyond that fork, even if
  the proof is still wide or is later dropped for another. The same goes for a log that contradicts
  what it showed that witness, and there the witness loses nothing before the first differing entry.
- A witness endorses all that it has accepted from the log, as far as that's known to come before
  every fork that it holds a proof of. It counts as corroborated just as much of that as it has
  heard a quorum endorse since it last restarted, counting itself and each other witness once. A
  later message never takes an endorsement back.
- A restart leaves a witness's history, proofs, answers and endorsement as they were, and how far it
  had agreed with each other witness. Straight after one, it has nothing corroborated unless the
  quorum is 1.
- A witness writes only in its own name. On its turn it sends its partner all that it endorses, and
  it replies to gossip and answers questions about its own history. The proof that it passes on is
  the best that it holds: the shortest, and of those the narrowest. On its turn, it also passes on
  one that holds an endorsement back as far as any that it has, which may be the same one.
- A witness's best proof is at least as good as every proof that it has held or received.

These hold for a whole run, whatever the scenario, the losses and the delays, and whenever it stops.
- If all that the log shows is part of one history, no witness ever holds a proof, and no fork is
  reported.
- Once all the witnesses endorse the same entries and have heard each other do so, with no proof yet
  sent that puts them in doubt, they all endorse them for good, unless the log shows one of them a
  history that contradicts those entries.
- Whatever a witness counts as corroborated, and the length that's worked out for each history's
  row, has been endorsed by a quorum of different witnesses. Each of them has sent that endorsement
  by then, or endorses it still.
- A history's row has the most of it that any witness has corroborated, but stops where the two sides
  of the reported proof, or of any that a present witness holds, are no longer known to agree. So a
  row can pass a fork that only an absent witness has a proof of.
- The default quorum is more than half of the witnesses. With such a quorum, two rows never vouch
  for different sides of a fork, even one that nobody has found.
- The report's proof is the best that any witness holds. A longer, unfinished one may still be of an
  earlier fork. A run counts as having found a fork just when some witness holds a proof, present or
  not.
- If any witness, present or not, holds a proof of a fork before the range of the report's proof,
  there's a warning of an entry no later than that fork. A warning is only ever of an entry before that
  range, which some witness's proof leaves in doubt. That an old copy of a finished bisection gives none
  is only tested.
- A run exits with 0 or 1 only if all that it printed was then written out without a failure.
- A message to a witness in another group is never put on its way. Of the messages that are due, just
  those whose sender and recipient are then in one group arrive, and the rest are counted as blocked.
- A witness that restarts, present or not, stops counting the endorsements that it had heard. No
  other event makes a witness forget any. A restart changes nobody's group or absence, and no message
  that's on its way.

These hold for the exposure.
- Its entry is the earliest at which two of the histories shown differ, and there's none only if no
  two differ. Its round is the first by which both sides of that entry had been shown. Working out
  which histories were shown, and in what order, is only tested.
- Each time that a witness is judged, it's by whether it holds a proof and by what it counts as
  corroborated, just as in a report. Its warning, the length that it trusted, and its first, last and
  number of exposed rounds sum up just those judgments. That it's judged once a round, with the
  report's quorum, is only tested.

The proofs start from the scenario once it has been read, and stop at the values that the report
prints and the exit code comes from. They don't say that a run ends, or that it never panics. They
take as given that witnesses are honest, and that checkpoints are equal just when their entries are.

## What's only tested
Generated scenarios test that forks are found. They have five witnesses and four histories of 12
entries, with loss, delay and absences. Larger cases are tested by example.
- Everyone who stays gets a proof of any fork among them, and stops endorsing any fork that one of them
  can prove. Their bisections finish unless none of them was shown one of the sides.
- If all come back, each has the earliest fork's exact entry, and is corroborated as far as it can be,
  even if it has restarted.
- Where they're split into groups, a fork within a group is proved to all who stay in it. Once all have
  rejoined and come back, each has the earliest fork's exact entry.
- With the same seed, a run with restarts and one without have the same endorsements and proofs in
  every round.
- The report prints the right values in the right places. Its verdict and both tables are compared
  with a plain model after every round.

These are only tested as well.
- A witness with many stuck bisections asks about few in a turn, and gives up on none. When those who
  were cut off rejoin, all reach the earliest fork within the default rounds.
- A witness skips looking over its proofs only when that would change nothing.
- A witness answers about a history that contradicts its own, and about the agreed entries that its
  bisection skipped, so that a wider one can finish after its source has left.
- The default number of rounds makes a miss unlikely, though not impossible. A default run goes on just
  when more could be corroborated, three times at most.
- Events happen in their round, and an absent witness neither sends nor hears anything. `isolate` and
  `rejoin` put witnesses in the right groups.
- The printed exposure agrees with the reports of the same run when it's stopped after each round, and
  asking for it changes nothing else. This is tried in generated scenarios of three witnesses.
- Checkpoints are equal just when their entries are.
- Tests also cover the network's losses and delays, reading scenarios, the other options, `--trace`,
  the counts of messages, and the numbers of the exit codes.

## What's checked as it runs
Each time that a bisection uses an answer, the program checks that it's to the question that was asked.
It also checks that no checkpoint is made for more entries than its history has.

## Working on it
NOTES.md has the rules that must always hold. A change has to pass `stet prove --thorough` and
`stet test --thorough --scripts`.

| Files in src/ | What they do |
|-|-|
| log, fork | They define checkpoints, which a witness can't forge or look inside, and proofs and their bisection. |
| witness | It has the rules that each witness follows. |
| evidence, answers, pacer, tally | They keep a witness's proofs, its answers, the pace of its stuck bisections, and the endorsements that it has heard. |
| scenario, simulation, network, deadline | They read a scenario, play it, carry its messages, and decide when it stops. |
| findings, contradiction, exposure | They work out what a run found. |
| report, trace, main | They lay that out, and run the command. |

A module's tests are beside it or in it. The tests of the whole command are in src/end_to_end/, with a
file for each subject, and src/simulation.tests compares generated runs with a plain model. The scripts
in test/ try the built program on large scenarios. slow/stuck.sh times stuck bisections with 1,000
witnesses, and is run by hand.
