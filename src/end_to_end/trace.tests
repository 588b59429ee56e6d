// What --trace prints.
import server/scenarios { run_command }
import ../main { expect_report, with_tool }

test "a trace follows the bisection, and doesn't change the run" with scenarios {
  story = "witnesses ann bob\nhistory main 4\nhistory evil 4 forks main at 3\n"
    + "show main to ann\nshow evil to bob\nat 20 leave bob"
  with_tool(() => {
    plain = run_command("- --loss 0 --delay 1", input: story).stdout
    expect run_command("- --loss 0 --delay 1 --trace", input: story).stdout == """
      round 1: ann endorses main@4
      round 1: bob endorses evil@4
      round 2: ann endorses nothing, and places a fork in entries 1 to 4
      round 2: bob endorses nothing, and places a fork in entries 1 to 4
      round 4: ann endorses main@2, and places a fork in entries 3 to 4
      round 4: bob endorses main@2, and places a fork in entries 3 to 4
      round 6: ann endorses main@2, and places a fork in entry 3
      round 6: bob endorses main@2, and places a fork in entry 3
      round 20: bob is absent

      {plain}
      """
  })
}

test "a trace says only that a witness is absent, if it gets a proof as it leaves" with scenarios {
  story = """
    witnesses ann bob
    history main 10
    history evil 10 forks main at 5
    show main to ann bob
    at 5 show evil to ann
    at 5 leave ann
    at 9 return ann
    """
  report = """
    round 1: ann endorses main@10
    round 1: bob endorses main@10
    round 5: ann is absent
    round 9: ann endorses main@4, and places a fork in entry 5
    round 10: bob endorses main@4, and places a fork in entry 5

    FORK at entry 5.
    The log showed both evil@5 and main@5, which differ only in that entry.

    history  entries  corroborated
    main          10             4
    evil          10             4

    witness  shown    endorses  corroborated  proof
    ann      main@10  main@4    main@4        entry 5
    bob      main@10  main@4    main@4        entry 5

    12 rounds, with a quorum of 2. 34 messages sent, 0 lost, 6 missed by absent witnesses.
    """
  expect_report("--loss 0 --delay 1 --rounds 12 --trace", story, 1, report)
}

test "a run of one round and one witness is traced and reported" with scenarios {
  story = """
    witnesses ann
    history main 3
    show main to ann
    """
  report = """
    round 1: ann endorses main@3

    No witness found a fork.

    history  entries  corroborated
    main           3             3

    witness  shown   endorses  corroborated  proof
    ann      main@3  main@3    main@3        none

    1 round, with a quorum of 1. 0 messages sent, 0 lost, 0 missed by absent witnesses.
    """
  expect_report("--rounds 1 --trace", story, 0, report)
}
