# Reviews

## 2027-01-07, of 14e5816 (after `restart`)
I ran 60,000 random scenarios of up to 12 witnesses and 6 histories, with absences, groups and
restarts, against a separate model. It checked proofs' ranges, rules 6 and 7, what's corroborated after
a late restart, and in a tenth of them the exposure against each round's report. None differed. I also
tried odd names, CR LF, a byte order mark, mistaken `restart` lines, the options' limits and the
program's own output as its input. For speed I tried 1,000 witnesses with stuck or stale proofs, 200
who restart every round, a log that grows for 50,000 rounds, and 10,000 faces. The slowest took 19 s.

### Bugs
**1. With the default rounds, witnesses who are behind are reported as having no quorum, though they
have one.** The log is honest, a bare majority stays, and 100 of them are ten entries behind:

    {
      echo witnesses $(seq -f 'w%g' 501)
      echo history main 100
      echo show main@90 to $(seq -f 'w%g' 100)
      echo show main to $(seq -f 'w%g' 101 251)
      echo leave $(seq -f 'w%g' 252 501)
    } > story
    tmp/main story | grep -v absent | grep -c nothing

- Right: 0. All 251 who stay endorse main@90, and `--rounds 15000` does give 0. README.md says that
  the default "suits the default loss and delay" and "makes a miss unlikely".
- Seen: 18 have `nothing` corroborated, with no warning. Every seed from 1 to 12 misses, by 13 to 31
  witnesses, and none does if nobody is behind. With 1,001 witnesses it's about half of the 100, and
  a single one who's behind is missed in 9 seeds of 12. With 101 witnesses I saw no miss.
- It also gives the wrong answer to the ticket's question, whether a restarted witness gets its
  corroboration back while others are away. Add `at 15000 restart w1 … w100`. All 100 have it in round
  14,999, the default run says that 20 didn't get it back, and `--rounds 30000` says that all did.
- An earlier ticket said "The default number of rounds stays", so the owner may have a view on the cure.

**2. The verdict names a later fork with no warning, though the same report has an open bisection of an
earlier one.** With the default options:

    witnesses ann bob cat dan eve
    history main 1000
    history early 1000 forks main at 100
    history late 1000 forks main at 500
    show main to ann bob cat dan
    show early to eve
    isolate dan eve
    at 6 leave dan eve
    at 100 show late to ann

- Right: the verdict adds "Another bisection is unfinished, so there may be a fork as early as entry
  1". README.md's first paragraph promises "a warning if a bisection that's still open could show an
  earlier one". dan's and eve's rows have "entries 1 to 1000", and their fork is at entry 100.
- Seen: "FORK at entry 500." and no warning. It appears if dan stays.
- The owner has ruled that an absent witness's proof needn't hold the history rows back (NOTES.md), so
  main's row of 499 is allowed. That rule doesn't mention the warning.

### For the owner to decide
NOTES.md or README.md names each of these.
- **Restarts can cost everyone, for good, entries that they had shown to be before the fork.** Without
  the restart line, this ends with main@612 corroborated. With it, ann and bob still hold the exact
  proof of entry 613, but all who are present endorse nothing, and both rows are 0. The ticket speaks
  only of losing corroboration until a quorum is heard again. Should a restart keep the answers that
  its bisections collected?

      witnesses ann bob cat dan
      history main 1000
      history evil 1000 forks main at 613
      show main to ann bob cat
      show evil to dan
      at 4 leave cat
      at 200 leave dan
      at 300 restart ann bob
      at 400 return cat

- **A restarted witness keeps its proofs, and how far it had agreed with the others,** though the
  ticket says that it forgets what it had heard. That's NOTES.md's open question. I saw neither count
  toward a quorum.
- **One round's visit by a stranger can stop all endorsing.** ann, bob and cat have corroborated
  main@1000. dan, absent until then, returns in round 100, is shown a fork at entry 990, and leaves in
  round 101. The three endorse nothing from then on, and both rows are 0. The owner has accepted this.
