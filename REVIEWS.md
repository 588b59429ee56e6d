# Reviews

## 2027-01-07, of 14e5816 (after `restart`)
I ran 60,000 random scenarios of up to 12 witnesses and 6 histories, with absences, groups and
restarts, against a separate model. It checked proofs' ranges, rules 6 and 7, what's corroborated after
a late restart, and in a tenth of them the exposure against each round's report. None differed. I also
tried odd names, CR LF, a byte order mark, mistaken `restart` lines, the options' limits and the
program's own output as its input. For speed I tried 1,000 witnesses with stuck or stale proofs, 200
who restart every round, a log that grows for 50,000 rounds, and 10,000 faces. The slowest took 19 s.

### Bugs
**1. With the default rounds, witnesses who are behind are reported as having no quorum, though they
have one.** The log is honest, a bare majority stays, and 100 of them are ten entries behind:

    {
      echo witnesses $(seq -f 'w%g' 501)
      echo history main 100
      echo show main@90 to $(seq -f 'w%g' 100)
      echo show main to $(seq -f 'w%g' 101 251)
      echo leave $(seq -f 'w%g' 252 501)
    } > story
    tmp/main story | grep -v absent | grep -c nothing

- Right: 0. All 251 who stay endorse main@90, and `--rounds 15000` does give 0. README.md says that
  the default "suits the default loss and delay" and "makes a miss unlikely".
- Seen: 18 have `nothing` corroborated, with no warning. Every seed from 1 to 12 misses, by 13 to 31
  witnesses, and none does if nobody is behind. With 1,001 witnesses it's about half of the 100, and
  a single one who's behind is missed in 9 seeds of 12. With 101 witnesses I saw no miss.
- It also gives the wrong answer to the ticket's question, whether a restarted witness gets its
  corroboration back while others are away. Add `at 15000 restart w1 … w100`. All 100 have it in round
  14,999, the default run says that 20 didn't get it back, and `--rounds 30000` says that all did.
- An earlier ticket said "The default number of rounds stays", so the owner may have a view on the cure.

**2. The verdict names a later fork with no warning, though the same report has an open bisection of an
earlier one.** With the default options:

    witnesses ann bob cat dan eve
    history main 1000
    history early 1000 forks main at 100
    history late 1000 forks main at 500
    show main to ann bob cat dan
    show early to eve
    isolate dan eve
    at 6 leave dan eve
    at 100 show late to ann

- Right: the verdict adds "Another bisection is unfinished, so there may be a fork as early as entry
  1". README.md's first paragraph promises "a warning if a bisection that's still open could show an
  earlier one". dan's and eve's rows have "entries 1 to 1000", and their fork is at entry 100.
- Seen: "FORK at entry 500." and no warning. It appears if dan stays.
- The owner has ruled that an absent witness's proof needn't hold the history rows back (NOTES.md), so
  main's row of 499 is allowed. That rule doesn't mention the warning.

### For the owner to decide
NOTES.md or README.md names each of these.
- **Restarts can cost everyone, for good, entries that they had shown to be before the fork.** Without
  the restart line, this ends with main@612 corroborated. With it, ann and bob still hold the exact
  proof of entry 613, but all who are present endorse nothing, and both rows are 0. The ticket speaks
  only of losing corroboration until a quorum is heard again. Should a restart keep the answers that
  its bisections collected?

      witnesses ann bob cat dan
      history main 1000
      history evil 1000 forks main at 613
      show main to ann bob cat
      show evil to dan
      at 4 leave cat
      at 200 leave dan
      at 300 restart ann bob
      at 400 return cat

- **A restarted witness keeps its proofs, and how far it had agreed with the others,** though the
  ticket says that it forgets what it had heard. That's NOTES.md's open question. I saw neither count
  toward a quorum.
- **One round's visit by a stranger can stop all endorsing.** ann, bob and cat have corroborated
  main@1000. dan, absent until then, returns in round 100, is shown a fork at entry 990, and leaves in
  round 101. The three endorse nothing from then on, and both rows are 0. The owner has accepted this.

## 2027-01-07, a second look, of bcf03f6
This looked where the review above didn't. The code is the same, so its two bugs stand. With random
scenarios, I compared:
- 15,000 runs with the builds from before groups and before restarts (rule 11). None differed.
- 11,000 traces with the reports of the same run when it's stopped early. None differed.
- 3,300 default runs of 13 to 60 witnesses with the same run at 5,000 rounds. Where all had come back
  and rejoined, none differed. 19 others did, though none in the fork that it named. In the six that I
  read, an isolated witness was still bisecting, and its row said so.

I also tried output that can't be written, a link, a pipe and a folder as the scenario, the same
scenario twice, keywords and lookalikes as names, and many faces together with `leave` and `isolate`.

### Bugs
**1. If a fork is found and the report can't be written, the report is lost without a word.**

    tmp/main examples/two-faced.txt > /dev/full; echo $?

- Right: 101, and a message. README.md says that the exit code is "101 if the report couldn't be
  written". examples/honest.txt does give 101 and "The program couldn't write its standard output."
- Seen: 1, and nothing on standard error, just as if the report had been saved. So it's the runs that
  have a proof to show whose loss goes unnoticed. It's the same with `--trace`, with a file that's at
  its size limit, and with standard output closed (`>&-`). No pipe is involved.

**2. A split-view attack on 50 of 1,000 witnesses takes eight minutes, where seconds would do.** The log
shows each victim a face of its own, and cuts it off in round 4:

    {
      echo witnesses $(seq -f 'w%g' 1000)
      echo history main 1000000
      echo show main to $(seq -f 'w%g' 51 1000)
      for i in $(seq 50); do
        echo history f$i 1000000 forks main at $((i * 19997))
        echo show f$i to w$i
        echo at 4 isolate w$i
      done
    } > story
    time tmp/main story

- Right: seconds. It takes 9 s without the `isolate` lines. README.md gives about 12 s for 1,000
  witnesses, and two minutes if every one of them has its own face. Its three slow kinds of scenario
  don't include bisections that can't finish.
- Seen: 496 s, and 831 million messages. `--rounds 600` gives the same report, but for its last line
  and some counts of "more unfinished". A like scenario with ten victims takes 71 s.
- Witnesses who leave do the same. Show each witness its own face, all forking at entry 613 of 1,000.
  400 witnesses take 6 s, or 324 s if 199 of them leave in round 3. 1,000 take 31 s, but with 100
  leaving in round 3, I stopped the run after 22 minutes. The owner said that the slow scenarios in
  README.md stay, but it gives this one as two minutes.

**3. (Minor) The trace leaves out a proof that a witness gets in the round in which it leaves.**

    witnesses ann bob
    history main 10
    history evil 10 forks main at 5
    show main to ann bob
    at 5 show evil to ann
    at 5 leave ann

- Right: `--trace` says that in round 5 ann endorses main@4 and places a fork in entry 5. README.md
  says that it prints "each change in what a witness endorses or can prove".
- Seen: after round 1 it has only "round 5: ann is absent". The report below it says "FORK at entry 5",
  from a proof that the trace never mentions.

### For the owner to decide
- **A witness doesn't compare a proof that it's passed with its own history.** Here bob, who was shown
  nothing, passes on ann's proof of entry 613. cat, dan and eve then hold main@613 and have early@613
  of their own, which differ from entry 100. But they go on endorsing early@612, early's row is 612,
  and the verdict is "FORK at entry 613." with no warning. It's entry 100 if ann returns and rejoins.
  No rule requires the comparison, and the proof that it would give couldn't be narrowed without ann.
  But README.md says "Of several forks, the earliest is reported".

      witnesses ann bob cat dan eve
      history main 1000
      history evil 1000 forks main at 613
      history early 1000 forks main at 100
      isolate ann bob
      show main to ann
      show evil to ann
      show early to cat dan eve
      at 50 leave ann
      at 60 rejoin bob

- **README.md's times for a long chain of histories hold only for a few witnesses.** It says that 2,000
  take 2 seconds. With 2,000 of a million entries each, and the last shown to everyone, 5 witnesses
  take 7 s and 100 take two minutes, even with `--rounds 1`.
- **A scenario with unusual separators can be misread without a refusal.** A no-break space between
  two names on a `witnesses` line makes them one witness, though NOTES.md says that a name can't have a
  space. If lines end in a bare CR, a comment swallows the rest of the file, which can end in "No
  witness found a fork." Both show in the report's tables.
