// When an absent witness's unfinished proof makes the verdict warn of an earlier fork.
import server/scenarios { run_command }
import ../main { expect_report, with_tool }

test "the verdict warns of a bisection that only absent witnesses have open" with scenarios {
  story = """
    witnesses ann bob cat dan eve
    history main 1000
    history early 1000 forks main at 100
    history late 1000 forks main at 500
    show main to ann bob cat dan
    show early to eve
    isolate dan eve
    at 6 leave dan eve
    at 100 show late to ann
    """
  report = """
    FORK at entry 500.
    The log showed both late@500 and main@500, which differ only in that entry.
    Another bisection is unfinished, so there may be a fork as early as entry 1.

    history  entries  corroborated
    main        1000           499
    early       1000            99
    late        1000           499

    witness       shown       endorses  corroborated  proof
    ann           main@1000   main@499  main@499      entry 500
    bob           main@1000   main@499  main@499      entry 500
    cat           main@1000   main@499  main@499      entry 500
    dan (absent)  main@1000   nothing   nothing       entries 1 to 1000
    eve (absent)  early@1000  nothing   nothing       entries 1 to 1000

    1,110 rounds, with a quorum of 3. 4,666 messages sent, 955 lost, 5 missed by absent witnesses, 1,332 blocked.
    """
  expect_report("", story, 1, report)
}

test "a warning of absent witnesses' bisection starts at the entry that they had got to"
    with scenarios {
  story = """
    witnesses ann bob cat dan eve
    history main 1000
    history early 1000 forks main at 600
    history late 1000 forks main at 700
    show main to ann bob cat dan
    show early to eve
    isolate dan eve
    at 6 leave dan eve
    at 100 show late to ann
    """
  report = """
    FORK at entry 700.
    The log showed both late@700 and main@700, which differ only in that entry.
    Another bisection is unfinished, so there may be a fork as early as entry 513.

    history  entries  corroborated
    main        1000           699
    early       1000           599
    late        1000           699

    witness       shown       endorses  corroborated  proof
    ann           main@1000   main@699  main@699      entry 700
    bob           main@1000   main@699  main@699      entry 700
    cat           main@1000   main@699  main@699      entry 700
    dan (absent)  main@1000   main@512  nothing       entries 513 to 1000
    eve (absent)  early@1000  main@512  nothing       entries 513 to 1000

    200 rounds, with a quorum of 3. 937 messages sent, 0 lost, 5 missed by absent witnesses, 303 blocked.
    """
  expect_report("--loss 0 --delay 1 --rounds 200", story, 1, report)
}

test "an absent witness's bisection gives no warning if its range is after the verdict's"
    with scenarios {
  story = """
    witnesses ann bob cat dan eve
    history main 1000
    history early 1000 forks main at 600
    history late 1000 forks main at 500
    show main to ann bob cat dan
    show early to eve
    isolate dan eve
    at 6 leave dan eve
    at 100 show late to ann
    """
  report = """
    FORK at entry 500.
    The log showed both late@500 and main@500, which differ only in that entry.

    history  entries  corroborated
    main        1000           499
    early       1000           499
    late        1000           499

    witness       shown       endorses  corroborated  proof
    ann           main@1000   main@499  main@499      entry 500
    bob           main@1000   main@499  main@499      entry 500
    cat           main@1000   main@499  main@499      entry 500
    dan (absent)  main@1000   main@512  nothing       entries 513 to 1000
    eve (absent)  early@1000  main@512  nothing       entries 513 to 1000

    200 rounds, with a quorum of 3. 937 messages sent, 0 lost, 5 missed by absent witnesses, 303 blocked.
    """
  expect_report("--loss 0 --delay 1 --rounds 200", story, 1, report)
}

test "an absent witness's old copy of a finished bisection gives no warning" with scenarios {
  story = """
    witnesses ann bob cat dan
    history main 1000
    history evil 1000 forks main at 613
    show main to ann bob cat
    show evil to dan
    at 4 leave cat
    at 200 leave dan
    at 300 restart ann bob
    """
  report = """
    FORK at entry 613.
    The log showed both evil@613 and main@613, which differ only in that entry.

    history  entries  corroborated
    main        1000           612
    evil        1000           612

    witness       shown      endorses  corroborated  proof
    ann           main@1000  main@612  nothing       entry 613
    bob           main@1000  main@612  nothing       entry 613
    cat (absent)  main@1000  nothing   nothing       entries 1 to 1000
    dan (absent)  evil@1000  main@612  main@612      entry 613

    400 rounds, with a quorum of 3. 1,674 messages sent, 349 lost, 427 missed by absent witnesses.
    """
  expect_report("--rounds 400", story, 1, report)
}

test "an old copy gives no warning if those who are present have finished its very checkpoints"
    with scenarios {
  // ann and bob had agreed on 99 entries, so they never needed the answers that cat and dan lack.
  story = """
    witnesses ann bob cat dan
    history main 100
    history evil 100 forks main at 100
    show main@99 to ann bob
    isolate cat dan
    show main to cat
    show evil to dan
    at 4 leave cat dan
    at 50 show main to ann
    at 50 show evil to bob
    at 60 leave bob
    """
  with_tool(() => {
    report = run_command("- --loss 0 --delay 1", input: story).stdout
    expect report.contains(" entries 1 to 100\n")
    expect report.starts_with("FORK at entry 100.\n") and not report.contains("Another bisection")
  })
}

test "an old copy of a finished bisection gives a warning once those who finished it have left"
    with scenarios {
  story = """
    witnesses ann bob cat dan
    history main 100
    history evil 100 forks main at 100
    show main@99 to ann bob
    isolate cat dan
    show main to cat
    show evil to dan
    at 4 leave cat dan
    at 50 show main to ann
    at 50 show evil to bob
    at 60 leave ann bob
    """
  report = """
    FORK at entry 100.
    The log showed both evil@100 and main@100, which differ only in that entry.
    Another bisection is unfinished, so there may be a fork as early as entry 1.

    history  entries  corroborated
    main         100             0
    evil         100             0

    witness       shown     endorses  corroborated  proof
    ann (absent)  main@100  main@99   nothing       entry 100
    bob (absent)  evil@100  main@99   nothing       entry 100
    cat (absent)  main@100  nothing   nothing       entries 1 to 100
    dan (absent)  evil@100  nothing   nothing       entries 1 to 100

    100 rounds, with a quorum of 3. 176 messages sent, 0 lost, 5 missed by absent witnesses, 78 blocked.
    """
  expect_report("--loss 0 --delay 1 --rounds 100", story, 1, report)
}
