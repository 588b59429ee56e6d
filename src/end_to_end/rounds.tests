// When a run stops, by default and with --rounds.
import server/scenarios { run_command }
import ../main { expect_report, two_histories, with_tool }
import ../printed { Report, length_in }
import ../stories { Length, Lines, Needed, first_difference, small_log, story_of }

test "by default, there's time to bisect the longest history" with scenarios {
  story = "witnesses ann bob\nhistory main 72057594037927936\n"
    + "history evil 72057594037927936 forks main at 72057594037927936\n"
    + "show main to ann\nshow evil to bob"
  with_tool(() => {
    expect run_command("-", input: story).stdout.starts_with("FORK at entry 72057594037927936.\n")
  })
}

test "a run outlasts its last event, unless --rounds stops it first" with scenarios {
  story = "witnesses ann bob\n{two_histories}show main to ann\nat 2000 show evil to ann"
  with_tool(() => {
    result = run_command("-", input: story)
    expect result.exit_code == 1 and result.stdout.contains("\n3,004 rounds, ")
    expect run_command("- --rounds 2000", input: story).exit_code == 1
    expect run_command("- --rounds 1999", input: story).exit_code == 0
  })
}

test "a default run waits three more times at most for a quorum that could be heard"
    with scenarios {
  story = """
    witnesses ann bob
    history main 10
    show main to ann bob
    """
  report = """
    No witness found a fork.

    history  entries  corroborated
    main          10             0

    witness  shown    endorses  corroborated  proof
    ann      main@10  main@10   nothing       none
    bob      main@10  main@10   nothing       none

    1,017 rounds, with a quorum of 2. 2,034 messages sent, 2,034 lost, 0 missed by absent witnesses.
    """
  expect_report("--loss 100", story, 0, report)
}

test "a default run stops going on once the quorum has been heard" with scenarios {
  story = """
    witnesses ann bob cat
    history main 10
    show main to ann bob
    leave cat
    """
  report = """
    No witness found a fork.

    history  entries  corroborated
    main          10            10

    witness       shown    endorses  corroborated  proof
    ann           main@10  main@10   main@10       none
    bob           main@10  main@10   main@10       none
    cat (absent)  nothing  nothing   nothing       none

    1,013 rounds, with a quorum of 2. 2,029 messages sent, 2,017 lost, 9 missed by absent witnesses.
    """
  expect_report("--loss 99 --delay 1 --seed 350", story, 0, report)
}

test "a default run doesn't go on for witnesses on different sides of a fork" with scenarios {
  story = """
    witnesses ann bob
    history main 10
    history evil 10 forks main at 6
    show main to ann
    show evil to bob
    """
  report = """
    No witness found a fork.

    history  entries  corroborated
    main          10             0
    evil          10             0

    witness  shown    endorses  corroborated  proof
    ann      main@10  main@10   nothing       none
    bob      evil@10  evil@10   nothing       none

    1,005 rounds, with a quorum of 2. 2,010 messages sent, 2,010 lost, 0 missed by absent witnesses.
    """
  expect_report("--loss 100", story, 0, report)
}

// How much of one endorsement another backs. One that contradicts it backs none of it.
fn backed_length(a: Str, b: Str) -> Int {
  (own, other) = (small_log.entries_labeled(a), small_log.entries_labeled(b))
  if first_difference(own, other) is none { min(own.size, other.size) } else { 0 }
}

type HeavyLoss = Int where 97 <= it <= 100

test "a default run stops with a quorum still to be heard only after it has waited three times" (
  lines: Lines,
  quorum: Needed,
  behind: Length,
  loss: HeavyLoss,
  seed: u8,
) with scenarios {
  story = story_of(lines) + "show main@{behind} to w2"
  command = "- --quorum {quorum} --loss {loss} --seed {seed} --exposure"
  least = (lines.map(line => line.round).max() else 1) + 1000 + 6
  with_tool(() => {
    result = run_command(command, input: story)
    report = Report(result.stdout)
    rounds = report.rounds()
    expect [0, 6, 12, 18].has(rounds - least)
    expect result == run_command("{command} --rounds {rounds}", input: story)
    if rounds == least + 18 { return }

    // Those in the main group who are present. These stories isolate the others one by one.
    rows = report.witnesses.filter(row => not row.name.contains("("))
    for row in rows {
      corroborated = length_in(row.corroborated)
      expect rows.count(other => backed_length(row.endorses, other.endorses) > corroborated)
        < quorum
    }
  })
}
