// What --exposure reports.
import server/scenarios { CommandResult, run_command }
import ../main { expect_report, with_tool }
import ../printed { Report, after_trace, first_number_in, length_in, numbers_in }
import ../stories { Lines, Needed, run_length, story_of }

test "witnesses on both sides of a fork are exposed until their groups meet" with scenarios {
  story = """
    witnesses ann bob
    history main 1000
    history evil 1200 forks main at 613
    isolate bob
    show main to ann
    show evil to bob
    at 50 rejoin bob
    """
  report = """
    FORK at entry 613.
    The log showed both evil@613 and main@613, which differ only in that entry.

    history  entries  corroborated
    main        1000           612
    evil        1200           612

    witness  shown      endorses  corroborated  proof
    ann      main@1000  main@612  main@612      entry 613
    bob      evil@1200  main@612  main@612      entry 613

    The log had shown both sides of entry 613 by round 1.
    Witnesses warned: 2 of 2, first in round 51, last in round 52.

    witness  warned  trusted    first  last  rounds
    ann      52      main@1000  1      51    51
    bob      51      evil@1200  1      50    50

    100 rounds, with a quorum of 1. 380 messages sent, 0 lost, 0 missed by absent witnesses, 98 blocked.
    """
  expect_report("--loss 0 --delay 1 --quorum 1 --rounds 100 --exposure", story, 1, report)
}

test "the exposure names a contradiction that no witness found" with scenarios {
  story = """
    witnesses ann bob
    history main 1000
    history evil 1200 forks main at 613
    show main@600 to ann bob
    at 10 isolate bob
    at 10 show main to ann
    at 12 show evil to bob
    """
  report = """
    No witness found a fork.

    history  entries  corroborated
    main        1000           600
    evil        1200           600

    witness         shown      endorses   corroborated  proof
    ann             main@1000  main@1000  main@600      none
    bob (isolated)  evil@1200  evil@1200  main@600      none

    The log had shown both sides of entry 613 by round 12.
    Witnesses warned: 0 of 2.

    witness  warned  trusted  first  last  rounds
    ann      never   -        -      -     0
    bob      never   -        -      -     0

    20 rounds, with a quorum of 2. 56 messages sent, 0 lost, 0 missed by absent witnesses, 26 blocked.
    """
  expect_report("--loss 0 --delay 1 --rounds 20 --exposure", story, 0, report)
}

test "what an absent witness missed, or what comes after the last round, wasn't shown"
    with scenarios {
  story = """
    witnesses ann bob
    history main 1000
    history evil 1200 forks main at 613
    show main to ann bob
    at 5 leave bob
    at 6 show evil to bob
    at 8 isolate bob
    at 11 rejoin bob
    at 13 return bob
    at 16 show evil to ann
    """
  report = """
    No witness found a fork.

    history  entries  corroborated
    main        1000          1000
    evil        1200           612

    witness  shown      endorses   corroborated  proof
    ann      main@1000  main@1000  main@1000     none
    bob      main@1000  main@1000  main@1000     none

    The log never contradicted itself.

    15 rounds, with a quorum of 2. 34 messages sent, 0 lost, 6 missed by absent witnesses, 4 blocked.
    """
  expect_report("--loss 0 --delay 1 --rounds 15 --exposure", story, 0, report)
}

test "the exposure shows how long a quorum trusted the wrong history" with scenarios {
  story = """
    witnesses ann bob cat dan eve
    history main 1000
    history evil 1200 forks main at 613
    show main@600 to ann bob cat dan eve
    at 50 show main to ann bob
    at 50 leave ann bob
    at 50 show evil to cat dan eve
    at 500 return ann bob
    """
  report = """
    FORK at entry 613.
    The log showed both evil@613 and main@613, which differ only in that entry.

    history  entries  corroborated
    main        1000           612
    evil        1200           612

    witness  shown      endorses  corroborated  proof
    ann      main@1000  main@612  main@612      entry 613
    bob      main@1000  main@612  main@612      entry 613
    cat      evil@1200  main@612  main@612      entry 613
    dan      evil@1200  main@612  main@612      entry 613
    eve      evil@1200  main@612  main@612      entry 613

    The log had shown both sides of entry 613 by round 50.
    Witnesses warned: 5 of 5, first in round 501, last in round 505.

    witness  warned  trusted    first  last  rounds
    ann      503     -          -      -     0
    bob      505     -          -      -     0
    cat      502     evil@1200  56     501   446
    dan      501     evil@1200  54     500   447
    eve      502     evil@1200  57     501   445

    600 rounds, with a quorum of 3. 3,560 messages sent, 719 lost, 534 missed by absent witnesses.
    """
  expect_report("--rounds 600 --exposure", story, 1, report)
}

test "a witness is exposed before the second side is shown, and while it's absent" with scenarios {
  story = """
    witnesses ann bob
    history main 1000
    history evil 1000 forks main at 20
    show main@500 to ann bob
    at 5 show main@900 to ann bob
    at 9 leave ann
    at 10 show evil to bob
    """
  report = """
    FORK at entry 20.
    The log showed both evil@20 and main@20, which differ only in that entry.

    history  entries  corroborated
    main        1000            19
    evil        1000            19

    witness       shown     endorses  corroborated  proof
    ann (absent)  main@900  main@900  main@900      none
    bob           main@900  main@19   main@19       entry 20

    The log had shown both sides of entry 20 by round 10.
    Witnesses warned: 1 of 2, first in round 10, last in round 10.

    witness  warned  trusted   first  last  rounds
    ann      never   main@900  2      20    19
    bob      10      main@900  2      9     8

    20 rounds, with a quorum of 2. 43 messages sent, 0 lost, 14 missed by absent witnesses.
    """
  expect_report("--loss 0 --delay 1 --rounds 20 --exposure", story, 1, report)
}

test "witnesses who know only of a later fork are warned, and still exposed" with scenarios {
  story = """
    witnesses ann bob cat
    history main 1000
    history late 1000 forks main at 900
    history early 1000 forks main at 100
    show main to ann
    show late to bob
    at 5 show early to cat
    at 5 leave cat
    """
  report = """
    FORK at entry 900.
    The log showed both late@900 and main@900, which differ only in that entry.

    history  entries  corroborated
    main        1000           899
    late        1000           899
    early       1000            99

    witness       shown       endorses  corroborated  proof
    ann           main@1000   main@899  main@899      entry 900
    bob           late@1000   main@899  main@899      entry 900
    cat (absent)  early@1000  nothing   nothing       entries 1 to 1000

    The log had shown both sides of entry 100 by round 5.
    Witnesses warned: 3 of 3, first in round 2, last in round 4.

    witness  warned  trusted    first  last  rounds
    ann      2       main@1000  1      60    58
    bob      2       late@1000  1      60    58
    cat      4       -          -      -     0

    60 rounds, with a quorum of 1. 301 messages sent, 0 lost, 69 missed by absent witnesses.
    """
  expect_report("--loss 0 --delay 1 --quorum 1 --rounds 60 --exposure", story, 1, report)
}

test "rounds in which a bisection held a witness back aren't counted as exposed" with scenarios {
  // Both stop endorsing entry 100 in round 2, and start again in round 4.
  story = "witnesses ann bob\nhistory main 1000\nhistory late 1000 forks main at 900\n"
    + "history early 1000 forks main at 100\nshow main to ann\nshow late to bob\n"
    + "at 30 show early to bob"
  with_tool(() => {
    expect run_command("- --loss 0 --delay 1 --quorum 1 --exposure", input: story).stdout.contains(
      "ann      2       main@1000  1      30    28\nbob      2       late@1000  1      29    27\n"
    )
  })
}

test "the exposure's numbers have no commas" with scenarios {
  story = "witnesses ann\nhistory main 3000\nhistory evil 3000 forks main at 2000\n"
    + "at 1000 show main to ann\nat 2500 show evil to ann"
  with_tool(() => {
    expect run_command("- --exposure", input: story).stdout.contains("""
      The log had shown both sides of entry 2000 by round 2500.
      Witnesses warned: 1 of 1, first in round 2500, last in round 2500.

      witness  warned  trusted    first  last  rounds
      ann      2500    main@3000  1000   2499  1500
      """)
  })
}

// The first round whose report gives the witness a proof.
fn round_warned(reports: [Report], id: Int) -> Int? {
  (try reports.find_where(report => report.witnesses[id].proof_range != "none")) + 1
}

// A witness's row of the exposure, worked out from its row in each round's report.
fn exposure_row(reports: [Report], id: Int, entry: Int) -> List<Text> {
  var exposed_rounds = List<Int>(), labels = List<Text>()
  for index, report in reports {
    label = report.witnesses[id].corroborated
    if length_in(label) < entry { continue }
    exposed_rounds.push(index + 1)
    labels.push(label)
  }

  warned = round_warned(reports, id).map(round => "{round}") else "never"
  trusted =
    labels.max_by(label => length_in(label)) else return ["w{id}", warned, "-", "-", "-", "0"]
  (first, last) = (exposed_rounds[0], exposed_rounds[exposed_rounds.size - 1])
  ["w{id}", warned, trusted, "{first}", "{last}", "{exposed_rounds.size}"]
}

test "the exposure agrees with each round's report, and changes nothing else" (
  lines: Lines,
  quorum: Needed,
  seed: u8,
) with scenarios {
  (story, command) = (story_of(lines), "- --quorum {quorum} --seed {seed} --rounds")
  with_tool(() => {
    reports = List.filled_by(run_length, index => {
      Report(run_command("{command} {index + 1}", input: story).stdout)
    })

    plain = run_command("{command} {run_length} --trace", input: story)
    asked = run_command("{command} {run_length} --trace --exposure", input: story)
    whole = Report(after_trace(asked.stdout))
    without_exposure =
      asked.stdout.replace(whole.exposure_text + whole.statistics, whole.statistics)
    expect plain == CommandResult { ..asked, stdout: without_exposure }

    section = whole.exposure()
    entry = first_number_in(section.contradiction)
    expect section.rows == List.filled_by(3, id => exposure_row(reports, id, entry))
    warnings = [0, 1, 2].filter_map(id => round_warned(reports, id)).sorted()
    expect numbers_in(section.warnings)
      == [warnings.size, 3] + warnings.first_items(1) + warnings.last_items(1)
  })
}
