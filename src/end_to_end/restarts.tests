// What a restart costs a witness, and what it keeps.
import server/scenarios { run_command }
import ../main { expect_report, two_histories, with_tool }

test "a restarted witness has no quorum while the others are away" with scenarios {
  story = """
    witnesses ann bob
    history main 1000
    show main to ann bob
    at 5 leave ann
    at 10 restart bob
    """
  report = """
    No witness found a fork.

    history  entries  corroborated
    main        1000          1000

    witness       shown      endorses   corroborated  proof
    ann (absent)  main@1000  main@1000  main@1000     none
    bob           main@1000  main@1000  nothing       none

    20 rounds, with a quorum of 2. 31 messages sent, 0 lost, 18 missed by absent witnesses.
    """
  expect_report("--loss 0 --delay 1 --rounds 20", story, 0, report)
}

test "restarts can lower a history's row, and count toward the default rounds" with scenarios {
  story = """
    witnesses ann bob
    history main 1000
    show main to ann bob
    at 5 leave ann
    at 200 restart ann bob
    """
  report = """
    No witness found a fork.

    history  entries  corroborated
    main        1000             0

    witness       shown      endorses   corroborated  proof
    ann (absent)  main@1000  main@1000  nothing       none
    bob           main@1000  main@1000  nothing       none

    1,204 rounds, with a quorum of 2. 1,215 messages sent, 0 lost, 1,202 missed by absent witnesses.
    """
  expect_report("--loss 0 --delay 1", story, 0, report)
}

test "a message that's on its way counts after a restart" with scenarios {
  story = """
    witnesses ann bob
    history main 1000
    show main to ann bob
    at 10 leave ann
    at 10 restart bob
    """
  report = """
    No witness found a fork.

    history  entries  corroborated
    main        1000          1000

    witness       shown      endorses   corroborated  proof
    ann (absent)  main@1000  main@1000  main@1000     none
    bob           main@1000  main@1000  main@1000     none

    20 rounds, with a quorum of 2. 46 messages sent, 0 lost, 13 missed by absent witnesses.
    """
  expect_report("--loss 0 --delay 1 --rounds 20", story, 0, report)
}

test "a witness that restarted while it was absent gets its quorum back on its return"
    with scenarios {
  story = """
    witnesses ann bob
    history main 1000
    show main to ann
    show main@400 to bob
    at 5 leave ann
    at 10 restart ann bob
    at 15 return ann
    """
  report = """
    No witness found a fork.

    history  entries  corroborated
    main        1000           400

    witness  shown      endorses   corroborated  proof
    ann      main@1000  main@1000  main@400      none
    bob      main@400   main@400   main@400      none

    20 rounds, with a quorum of 2. 48 messages sent, 0 lost, 12 missed by absent witnesses.
    """
  expect_report("--loss 0 --delay 1 --rounds 20", story, 0, report)
}

test "a restarted witness stays in its group, and is still a quorum of one" with scenarios {
  story = """
    witnesses ann bob
    history main 1000
    show main to ann bob
    at 5 isolate bob
    at 10 restart bob
    """
  report = """
    No witness found a fork.

    history  entries  corroborated
    main        1000          1000

    witness         shown      endorses   corroborated  proof
    ann             main@1000  main@1000  main@1000     none
    bob (isolated)  main@1000  main@1000  main@1000     none

    20 rounds, with a quorum of 1. 46 messages sent, 0 lost, 0 missed by absent witnesses, 36 blocked.
    """
  expect_report("--loss 0 --delay 1 --quorum 1 --rounds 20", story, 0, report)
}

test "a restart leaves a gap in a witness's exposure" with scenarios {
  story = """
    witnesses ann bob
    history main 1000
    history evil 1200 forks main at 613
    show evil to ann bob
    at 10 isolate bob
    at 20 restart bob
    at 30 rejoin bob
    at 50 show main to bob
    """
  report = """
    FORK at entry 613.
    The log showed both evil@613 and main@613, which differ only in that entry.

    history  entries  corroborated
    main        1000           612
    evil        1200           612

    witness  shown      endorses  corroborated  proof
    ann      evil@1200  main@612  main@612      entry 613
    bob      evil@1200  main@612  main@612      entry 613

    The log had shown both sides of entry 613 by round 50.
    Witnesses warned: 2 of 2, first in round 50, last in round 51.

    witness  warned  trusted    first  last  rounds
    ann      51      evil@1200  2      50    49
    bob      50      evil@1200  2      49    37

    60 rounds, with a quorum of 2. 196 messages sent, 0 lost, 0 missed by absent witnesses, 44 blocked.
    """
  expect_report("--loss 0 --delay 1 --rounds 60 --exposure", story, 1, report)
}

test "a witness that restarts after a fork was proved doesn't endorse it again" with scenarios {
  story = "witnesses ann bob\n{two_histories}show main to ann\nshow evil to bob\n"
    + "at 50 leave bob\nat 60 restart ann bob"
  with_tool(() => {
    result = run_command("-", input: story)
    expect result.exit_code == 1 and result.stdout.starts_with("FORK at entry 70.\n")
    expect result.stdout.count("main@69   nothing       entry 70\n") == 2
  })
}

test "restarted witnesses finish the bisection of one who returns with an old copy of it"
    with scenarios {
  story = """
    witnesses ann bob cat dan
    history main 1000
    history evil 1000 forks main at 613
    show main to ann bob cat
    show evil to dan
    at 4 leave cat
    at 200 leave dan
    at 300 restart ann bob
    at 400 return cat
    """
  report = """
    FORK at entry 613.
    The log showed both evil@613 and main@613, which differ only in that entry.

    history  entries  corroborated
    main        1000           612
    evil        1000           612

    witness       shown      endorses  corroborated  proof
    ann           main@1000  main@612  main@612      entry 613
    bob           main@1000  main@612  main@612      entry 613
    cat           main@1000  main@612  main@612      entry 613
    dan (absent)  evil@1000  main@612  main@612      entry 613

    1,408 rounds, with a quorum of 3. 6,411 messages sent, 1,361 lost, 1,279 missed by absent witnesses.
    """
  expect_report("", story, 1, report)
}

test "a restart changes no message, and isn't traced" with scenarios {
  story = "witnesses ann bob cat\n{two_histories}show main to ann bob cat\n"
  with_tool(() => {
    expect run_command("- --trace --rounds 99", input: story + "restart ann\nat 20 restart bob cat")
      == run_command("- --trace --rounds 99", input: story)
  })
}
