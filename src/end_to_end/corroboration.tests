// What a quorum is, and how far the rows call a history corroborated.
import server/scenarios { run_command }
import ../main { two_histories, with_tool, without_statistics }

test "an honest log is corroborated as far as a quorum has seen it" with scenarios {
  with_tool(() => {
    result = run_command("honest")
    expect result.exit_code == 0 and result.stderr == ""
    expect without_statistics(result) == """
      No witness found a fork.

      history  entries  corroborated
      main        1000           700

      witness       shown      endorses   corroborated  proof
      ann           main@1000  main@1000  main@700      none
      bob           main@1000  main@1000  main@700      none
      cat           main@700   main@700   main@700      none
      dan           main@200   main@200   main@200      none
      eve (absent)  main@200   main@200   main@200      none

      """
    expect run_command("honest --quorum 2").stdout.contains("main        1000          1000\n")
    expect run_command("honest --quorum 5").stdout.contains("main        1000           200\n")
  })
}

test "when every message is lost, nothing is proved or corroborated" with scenarios {
  with_tool(() => {
    result = run_command("two-faced --loss 100 --rounds 10")
    expect result.exit_code == 0
    expect result.stdout.contains(
      "main        1000             0\nevil        1200             0\n"
    )
    expect result.stdout.ends_with(
      "10 rounds, with a quorum of 3. 41 messages sent, 41 lost, 0 missed by absent witnesses.\n"
    )
  })
}

test "the default quorum is the smallest majority, of an odd or an even number" with scenarios {
  with_tool(() => {
    for (count, quorum) in [(1, 1), (2, 2), (3, 2), (4, 3), (5, 3), (6, 4)] {
      story = "witnesses " + List.filled_by(count, id => "w{id}").join(" ")
      expect run_command("- --rounds 1", input: story).stdout.contains("a quorum of {quorum}. ")
    }
  })
}

test "two halves that never meet corroborate neither side, unless half is a quorum" with scenarios {
  story = "witnesses ann bob cat dan\n{two_histories}leave cat dan\nshow main to ann bob\n"
    + "at 50 leave ann bob\nat 60 return cat dan\nat 60 show evil to cat dan"
  with_tool(() => {
    expect run_command("-", input: story).stdout
      .contains("main         100             0\nevil         100             0\n")
    expect run_command("- --quorum 2", input: story).stdout
      .contains("main         100           100\nevil         100           100\n")
  })
}

test "a history that nobody reported is corroborated only where it's shared" with scenarios {
  with_tool(() => {
    result = run_command("-", input: "witnesses ann bob\n{two_histories}show main to ann bob")
    expect result.exit_code == 0
    expect result.stdout.contains(
      "main         100           100\nevil         100            69\n"
    )
  })
}

test "a witness who left before the proof doesn't corroborate past the fork" with scenarios {
  story = "witnesses ann bob cat\n{two_histories}show main to ann bob\n"
    + "at 50 leave ann\nat 51 show evil to cat"
  with_tool(() => {
    report = run_command("-", input: story).stdout
    expect report.contains("ann (absent)  main@100  main@100  main@100      none\n")
    expect report.contains("main         100            69\nevil         100            69\n")
  })
}

test "witnesses who are shown nothing endorse nothing" with scenarios {
  with_tool(() => {
    result = run_command("-", input: "witnesses ann bob")
    expect result.exit_code == 0
    expect result.stdout.contains("bob      nothing  nothing   nothing       none\n")
  })
}
