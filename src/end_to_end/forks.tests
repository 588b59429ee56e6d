// That a fork is found and reported, and when it isn't.
import server/scenarios { run_command }
import ../main { expect_report, two_histories, with_tool, without_statistics }

test "a two-faced log is caught at the same entry, whatever the network does" with scenarios {
  options = each("", "--seed -7", "--loss 0 --delay 1", "--loss 60 --delay 5 --rounds 2000")
  with_tool(() => {
    result = run_command("two-faced {options}")
    expect result.exit_code == 1 and result.stderr == ""
    expect without_statistics(result) == """
      FORK at entry 613.
      The log showed both evil@613 and main@613, which differ only in that entry.

      history  entries  corroborated
      main        1000           612
      evil        1200           612

      witness  shown      endorses  corroborated  proof
      ann      main@1000  main@612  main@612      entry 613
      bob      main@1000  main@612  main@612      entry 613
      cat      main@400   main@400  main@400      entry 613
      dan      evil@1200  main@612  main@612      entry 613
      eve      evil@1200  main@612  main@612      entry 613

      """
  })
}

test "a lone witness catches a log that changes its story" with scenarios {
  story = "witnesses ann\n{two_histories}show main to ann\nat 5 show evil to ann"
  with_tool(() => {
    expect run_command("-", input: story).stdout.starts_with("FORK at entry 70.\n")
  })
}

test "any two witnesses find their fork, when all the others have left" with scenarios {
  others = List.filled_by(20, id => "w{id}")
  between = each(0, 5, 10, 20)
  names = ["ann"] + others[..between] + ["bob"] + others[between..]
  story = "witnesses {names.join(" ")}\n{two_histories}leave {others.join(" ")}\n"
    + "show main to ann\nshow evil to bob"
  with_tool(() => {
    report = run_command("-", input: story).stdout
    expect report.count(" main@69   nothing       entry 70\n") == 2
  })
}

test "a fork is reported even if its only witness has left" with scenarios {
  story = "witnesses ann bob\n{two_histories}show main to ann\nshow evil to ann\nleave ann"
  with_tool(() => {
    result = run_command("-", input: story)
    expect result.exit_code == 1 and result.stdout.starts_with("FORK at entry 70.\n")
    expect result.stdout.contains("bob           nothing   nothing   nothing       none\n")
  })
}

test "a witness doesn't compare a proof that it's passed with its own history" with scenarios {
  story = """
    witnesses ann bob cat dan eve
    history main 1000
    history evil 1000 forks main at 613
    history early 1000 forks main at 100
    isolate ann bob
    show main to ann
    show evil to ann
    show early to cat dan eve
    at 50 leave ann
    at 60 rejoin bob
    """
  report = """
    FORK at entry 613.
    The log showed both evil@613 and main@613, which differ only in that entry.

    history  entries  corroborated
    main        1000            99
    evil        1000            99
    early       1000           612

    witness       shown       endorses   corroborated  proof
    ann (absent)  main@1000   main@612   nothing       entry 613
    bob           nothing     nothing    nothing       entry 613
    cat           early@1000  early@612  early@612     entry 613
    dan           early@1000  early@612  early@612     entry 613
    eve           early@1000  early@612  early@612     entry 613

    1,070 rounds, with a quorum of 3. 6,803 messages sent, 1,373 lost, 3 missed by absent witnesses, 981 blocked.
    """
  expect_report("", story, 1, report)
}
