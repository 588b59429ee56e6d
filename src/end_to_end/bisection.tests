// Bisections that are unfinished or stuck, and what finishes them.
import server/scenarios { run_command }
import ../main { expect_report, two_histories, with_tool }
import ../printed { Report }

test "a run that's cut short reports the range that the fork is in" with scenarios {
  story = "witnesses ann bob\n{two_histories}show main to ann\nshow evil to bob"
  with_tool(() => {
    result = run_command("- --loss 0 --delay 1 --rounds 4", input: story)
    expect result.exit_code == 1
    expect result.stdout.starts_with("""
      FORK somewhere in entries 65 to 100.
      The log showed both evil@100 and main@100, and their bisection is unfinished.
      """)
  })
}

test "of unfinished proofs of one length, the report shows the narrowest" with scenarios {
  // cat hears of the fork, and leaves before the first answer.
  story = "witnesses {each("cat ann bob", "ann bob cat")}\n{two_histories}"
    + "show main to ann cat\nshow evil to bob\nat 4 leave cat"
  with_tool(() => {
    report = run_command("- --loss 0 --delay 1 --rounds 5", input: story).stdout
    expect report.contains("cat (absent)  main@100  nothing   nothing       entries 1 to 100\n")
    expect report.starts_with("FORK somewhere in entries 65 to 100.\n")
  })
}

test "a proof that can't be narrowed still holds a witness back after an exact one" with scenarios {
  story = "witnesses ann bob\n{two_histories}history early 100 forks main at 20\n"
    + "show main to ann\nshow early to bob\nat 2 leave bob\nat 9 show evil to ann"
  with_tool(() => {
    report = run_command("- --loss 0 --delay 1", input: story).stdout
    expect report.starts_with("FORK at entry 70.\n")
    expect report.contains("main@100   nothing    nothing       entry 70, and 1 more unfinished\n")
  })
}

const two_forks = "witnesses ann bob cat dan eve\n{two_histories}"
  + "history early 100 forks main at 20\nshow main to ann bob cat dan\n"

test "the exact proof of a later fork doesn't keep a wide one from spreading" with scenarios {
  // One witness hears from eve before she leaves, just as they all catch the later fork.
  story = two_forks + "show early to eve\nat 2 leave eve\nat 2 show evil to ann bob cat dan"
  with_tool(() => {
    report = run_command("- --loss 0 --delay 1", input: story).stdout
    expect report.count("main@100   nothing    nothing       entry 70, and 1 more unfinished\n")
      == 4
  })
}

test "the report doesn't vouch for entries that a second proof puts in doubt" with scenarios {
  // dan has corroborated all of main, and leaves before either fork comes to light.
  story = two_forks
    + "leave eve\nat 50 leave dan\nat 50 return eve\nat 50 show early to eve\n"
    + "at 51 leave eve\nat 51 show evil to ann bob cat"
  with_tool(() => {
    report = run_command("- --loss 0 --delay 1", input: story).stdout
    expect report.count("main@100   nothing    nothing       entry 70, and 1 more unfinished\n")
      == 3
    expect report.contains("main         100             0\n")
    expect report.starts_with("""
      FORK at entry 70.
      The log showed both evil@70 and main@70, which differ only in that entry.
      Another bisection is unfinished, so there may be a fork as early as entry 1.
      """)
  })
}

test "an exact proof finishes the bisection of the same two checkpoints" with scenarios {
  // cat leaves before it can answer, and then the log itself shows ann the fork.
  story = "witnesses ann bob cat\nhistory main 100\nhistory evil 100 forks main at 100\n"
    + "show main to ann bob\nshow evil to cat\nat 3 leave cat\nat 10 show evil to ann"
  with_tool(() => {
    report = run_command("- --loss 0 --delay 1", input: story).stdout
    expect report.starts_with("FORK at entry 100.\n")
    expect report.count("main@100  main@99   main@99       entry 100\n") == 2
  })
}

test "a witness that was shown both histories finishes their bisection for everyone"
    with scenarios {
  // cat leaves before it can answer, but the log shows ann all that cat had.
  story = "witnesses ann bob cat\n{two_histories}"
    + "show main to ann bob\nshow evil to cat\nat 3 leave cat\nat 10 show evil to ann"
  with_tool(() => {
    report = run_command("- --loss 0 --delay 1", input: story).stdout
    expect report.contains("main         100            69\nevil         100            69\n")
    expect report.count("main@100  main@69   main@69       entry 70\n") == 2
  })
}

test "a witness's row counts the unfinished proofs that it holds besides its best" with scenarios {
  story = """
    witnesses ann bob cat dan
    history main 1000
    history one 1000 forks main at 200
    history two 1000 forks main at 400
    history three 1000 forks main at 600
    show main to ann
    show one to bob
    show two to cat
    show three to dan
    at 3 leave bob cat dan
    """
  report = """
    FORK somewhere in entries 1 to 1000.
    The log showed both main@1000 and two@1000, and their bisection is unfinished.

    history  entries  corroborated
    main        1000             0
    one         1000             0
    two         1000             0
    three       1000             0

    witness       shown       endorses  corroborated  proof
    ann           main@1000   nothing   nothing       entries 1 to 1000, and 2 more unfinished
    bob (absent)  one@1000    one@1000  nothing       none
    cat (absent)  two@1000    two@1000  nothing       none
    dan (absent)  three@1000  nothing   nothing       entries 1 to 1000, and 1 more unfinished

    300 rounds, with a quorum of 3. 1,151 messages sent, 0 lost, 1,140 missed by absent witnesses.
    """
  expect_report("--loss 0 --delay 1 --rounds 300 --seed 7", story, 1, report)
}

test "one bisection is asked about in every round, however long it's stuck" with scenarios {
  story = """
    witnesses ann bob
    history main 1000
    history evil 1000 forks main at 613
    show main to ann
    show evil to bob
    at 4 isolate bob
    at 500 rejoin bob
    """
  report = """
    FORK at entry 613.
    The log showed both evil@613 and main@613, which differ only in that entry.

    history  entries  corroborated
    main        1000           612
    evil        1000           612

    witness  shown      endorses  corroborated  proof
    ann      main@1000  main@612  main@612      entry 613
    bob      evil@1000  main@612  main@612      entry 613

    1,504 rounds, with a quorum of 2. 6,098 messages sent, 0 lost, 0 missed by absent witnesses, 1,992 blocked.
    """
  expect_report("--loss 0 --delay 1", story, 1, report)
}

type Entry = Int where 1 <= it <= 1_000_000
type Victims = List<Entry> where 3 <= it.size <= 9
type Reunion = Int where 100 <= it <= 400

test "however late those who were cut off rejoin, all reach the earliest fork by default" (
  forks: Victims,
  reunion: Reunion,
  seed: u8,
) with scenarios {
  names = List.filled_by(12, id => "w{id}")
  var story = "witnesses {names.join(" ")}\nhistory main 1000000\n"
    + "show main to {names[forks.size..].join(" ")}\n"
  for id, entry in forks {
    story.add("history f{id} 1000000 forks main at {entry}\nshow f{id} to w{id}\n")
    story.add("at 4 isolate w{id}\nat {reunion} rejoin w{id}\n")
  }

  earliest = forks.min() else panic("there are victims")
  agreed: Text = if earliest == 1 { "nothing" } else { "main@{earliest - 1}" }
  with_tool(() => {
    for row in Report(run_command("- --seed {seed}", input: story).stdout).witnesses {
      expect row.endorses == agreed and row.corroborated == agreed
      expect row.proof_range == "entry {earliest}"
    }
  })
}
