// What `isolate` and `rejoin` do, and how blocked messages are counted.
import server/scenarios { run_command }
import ../main { expect_report, with_tool }

test "witnesses in three different groups never hear from each other" with scenarios {
  story = """
    witnesses ann bob cat
    history main 1000
    history evil 1200 forks main at 613
    isolate ann bob
    isolate bob
    show main to ann cat
    show evil to bob
    at 3 leave bob
    """
  report = """
    No witness found a fork.

    history  entries  corroborated
    main        1000             0
    evil        1200             0

    witness         shown      endorses   corroborated  proof
    ann (isolated)  main@1000  main@1000  nothing       none
    bob (absent)    evil@1200  evil@1200  nothing       none
    cat             main@1000  main@1000  nothing       none

    5 rounds, with a quorum of 2. 12 messages sent, 0 lost, 0 missed by absent witnesses, 12 blocked.
    """
  expect_report("--loss 0 --rounds 5", story, 0, report)
}

test "witnesses who are isolated together still hear each other" with scenarios {
  story = """
    witnesses ann bob
    history main 1000
    show main@600 to ann bob
    at 30 show main to ann bob
    at 31 isolate ann bob
    """
  report = """
    No witness found a fork.

    history  entries  corroborated
    main        1000          1000

    witness         shown      endorses   corroborated  proof
    ann (isolated)  main@1000  main@1000  main@1000     none
    bob (isolated)  main@1000  main@1000  main@1000     none

    1,035 rounds, with a quorum of 2. 4,138 messages sent, 0 lost, 0 missed by absent witnesses, 0 blocked.
    """
  expect_report("--loss 0 --delay 1", story, 0, report)
}

test "a message for an absent witness in another group is blocked, and not missed" with scenarios {
  // Two are on their way when bob is isolated, and ann sends three more before he rejoins.
  story = "witnesses ann bob\nat 2 leave bob\nat 3 isolate bob\nat 6 rejoin bob"
  with_tool(() => {
    report = run_command("- --loss 0 --delay 1 --rounds 10", input: story).stdout
    expect report.contains("\nbob (absent)  ")
    expect report.ends_with("12 messages sent, 0 lost, 5 missed by absent witnesses, 5 blocked.\n")
  })
}

test "blocked messages are reported just if the scenario has an isolate line" with scenarios {
  with_tool(() => {
    plain = run_command("- --rounds 600", input: "witnesses ann bob").stdout
    expect run_command("- --rounds 600", input: "witnesses ann bob\nrejoin bob").stdout == plain
    expect run_command("- --rounds 600", input: "witnesses ann bob\nat 601 isolate bob").stdout
      == plain.trim_suffix(".\n") + ", 0 blocked.\n"
    expect run_command("- --rounds 600 --loss 0", input: "witnesses ann bob\nisolate bob").stdout
      .ends_with(" 0 missed by absent witnesses, 1,200 blocked.\n")
  })
}

test "moving between groups counts toward the default rounds, and isn't traced" with scenarios {
  with_tool(() => {
    story = "witnesses ann bob\nat 5 isolate bob\nat 2000 rejoin bob"
    plain = run_command("-", input: story).stdout
    expect plain.contains("\n3,004 rounds, ") and not plain.contains("(isolated)")
    expect run_command("- --trace", input: story).stdout == "\n{plain}"
  })
}
