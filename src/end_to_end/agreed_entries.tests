// That a proof's range starts after the entries that two witnesses had agreed on.
import server/scenarios { run_command }
import ../main { expect_report, with_tool }
import ../printed { Report, first_number_in, length_in, numbers_in }

// Plays 20 rounds in which every message arrives in the next, and compares the whole report.
fn expect_fork_report(story: Str, report: Str) {
  expect_report("--loss 0 --delay 1 --rounds 20", story, 1, report)
}

test "a fork is placed after the entries that two witnesses had heard each other endorse"
    with scenarios {
  story = """
    witnesses ann bob
    history main 1000
    history evil 1000 forks main at 990
    show main@900 to ann bob
    at 10 show main to ann
    at 10 show evil to bob
    at 11 leave bob
    """
  report = """
    FORK somewhere in entries 901 to 1000.
    The log showed both evil@1000 and main@1000, and their bisection is unfinished.

    history  entries  corroborated
    main        1000           900
    evil        1000           900

    witness       shown      endorses   corroborated  proof
    ann           main@1000  main@900   main@900      entries 901 to 1000
    bob (absent)  evil@1000  evil@1000  main@900      none

    20 rounds, with a quorum of 2. 59 messages sent, 0 lost, 21 missed by absent witnesses.
    """
  expect_fork_report(story, report)
}

test "entries count as agreed when one witness was behind, and the other confirmed them in a reply"
    with scenarios {
  story = """
    witnesses ann bob
    history main 1000
    history evil 1000 forks main at 990
    show main to ann
    show main@900 to bob
    at 10 show evil to bob
    at 11 leave bob
    """
  report = """
    FORK somewhere in entries 901 to 1000.
    The log showed both evil@1000 and main@1000, and their bisection is unfinished.

    history  entries  corroborated
    main        1000           900
    evil        1000           900

    witness       shown      endorses  corroborated  proof
    ann           main@1000  main@900  main@900      entries 901 to 1000
    bob (absent)  evil@1000  main@900  main@900      entries 901 to 1000

    20 rounds, with a quorum of 2. 61 messages sent, 0 lost, 22 missed by absent witnesses.
    """
  expect_fork_report(story, report)
}

test "the entries that witnesses have agreed on grow with the log" with scenarios {
  story = """
    witnesses ann bob
    history main 1000
    history evil 1200 forks main at 850
    show main@300 to ann bob
    at 5 show main@600 to ann bob
    at 10 show main@800 to ann bob
    at 15 show main to ann
    at 15 show evil to bob
    at 16 leave ann
    """
  report = """
    FORK somewhere in entries 801 to 1000.
    The log showed both evil@1000 and main@1000, and their bisection is unfinished.

    history  entries  corroborated
    main        1000           800
    evil        1200           800

    witness       shown      endorses   corroborated  proof
    ann (absent)  main@1000  main@1000  main@800      none
    bob           evil@1200  main@800   main@800      entries 801 to 1000

    20 rounds, with a quorum of 2. 69 messages sent, 0 lost, 11 missed by absent witnesses.
    """
  expect_fork_report(story, report)
}

test "a proof is exact at once if only one entry wasn't agreed" with scenarios {
  story = """
    witnesses ann bob
    history main 1000
    history evil 1000 forks main at 901
    show main@900 to ann bob
    at 10 show main@901 to ann
    at 10 show evil@901 to bob
    at 11 leave bob
    """
  report = """
    FORK at entry 901.
    The log showed both evil@901 and main@901, which differ only in that entry.

    history  entries  corroborated
    main        1000           900
    evil        1000           900

    witness       shown     endorses  corroborated  proof
    ann           main@901  main@900  main@900      entry 901
    bob (absent)  evil@901  evil@901  main@900      none

    20 rounds, with a quorum of 2. 49 messages sent, 0 lost, 12 missed by absent witnesses.
    """
  expect_fork_report(story, report)
}

test "one exchange of gossip is enough for two witnesses to agree on their entries" with scenarios {
  story = """
    witnesses ann bob
    history main 1000
    history evil 1000 forks main at 990
    show main@900 to ann bob
    at 2 show main to ann
    at 2 show evil to bob
    at 3 leave bob
    """
  report = """
    FORK somewhere in entries 901 to 1000.
    The log showed both evil@1000 and main@1000, and their bisection is unfinished.

    history  entries  corroborated
    main        1000           900
    evil        1000           900

    witness       shown      endorses   corroborated  proof
    ann           main@1000  main@900   main@900      entries 901 to 1000
    bob (absent)  evil@1000  evil@1000  main@900      none

    20 rounds, with a quorum of 2. 43 messages sent, 0 lost, 37 missed by absent witnesses.
    """
  expect_fork_report(story, report)
}

test "witnesses who had agreed on nothing place their fork from entry 1" with scenarios {
  story = """
    witnesses ann bob
    history main 1000
    history evil 1000 forks main at 990
    show main to ann
    show evil to bob
    at 2 leave bob
    """
  report = """
    FORK somewhere in entries 1 to 1000.
    The log showed both evil@1000 and main@1000, and their bisection is unfinished.

    history  entries  corroborated
    main        1000             0
    evil        1000             0

    witness       shown      endorses   corroborated  proof
    ann           main@1000  nothing    nothing       entries 1 to 1000
    bob (absent)  evil@1000  evil@1000  nothing       none

    20 rounds, with a quorum of 2. 41 messages sent, 0 lost, 38 missed by absent witnesses.
    """
  expect_fork_report(story, report)
}

test "a log that rewrites agreed entries is caught at the first of them" with scenarios {
  story = """
    witnesses ann bob
    history main 1000
    history evil 1000 forks main at 20
    show main@900 to ann bob
    at 10 show evil to bob
    at 11 leave bob
    """
  report = """
    FORK at entry 20.
    The log showed both evil@20 and main@20, which differ only in that entry.

    history  entries  corroborated
    main        1000            19
    evil        1000            19

    witness       shown     endorses  corroborated  proof
    ann           main@900  main@19   main@19       entry 20
    bob (absent)  main@900  main@19   main@19       entry 20

    20 rounds, with a quorum of 2. 49 messages sent, 0 lost, 12 missed by absent witnesses.
    """
  expect_fork_report(story, report)
}

test "a late fork costs none of the entries that all had agreed on, whenever its witness leaves"
    with scenarios {
  story = """
    witnesses a b c d e
    history main 1000000
    history evil 1000000 forks main at 999990
    show main@999000 to a b c d e
    at 50 show main to a b c d
    at 50 show evil to e
    at {each(51, 52, 53, 60)} leave e
    """
  with_tool(() => {
    for seed in 1..=10 {
      result = run_command("- --rounds 150 --seed {seed}", input: story)
      report = Report(result.stdout)
      if result.exit_code != 0 {
        expect result.exit_code == 1 and first_number_in(report.verdict) > 999000
      }

      for row in report.histories { expect first_number_in(row.corroborated) >= 999000 }
      for row in report.witnesses[..4] {
        labels = [row.shown, row.endorses, row.corroborated]
        expect labels.all(label => label.starts_with("main@") and length_in(label) >= 999000)
        expect numbers_in(row.proof_range).all(entry => entry >= 999000)
      }
    }
  })
}
