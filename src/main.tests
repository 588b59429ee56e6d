// These tests run the real main on a simulated machine. This file has the helpers for that, and the
// tests of the command's options and input. end_to_end/ has the rest, in a file for each subject.
import server/scenarios { CommandResult, run_command }
import ./printed { Report, after_trace, first_number_in, length_in, numbers_in }
import ./stories { Lines, Needed, run_length, story_of }

const two_faced: [u8] = embed "../examples/two-faced.txt"
const honest: [u8] = embed "../examples/honest.txt"

pub const two_histories = "history main 100\nhistory evil 100 forks main at 70\n"

// Runs the scene on a machine that has the command, and two of the examples as files.
pub fn with_tool(scene: fn()) {
  scenarios.run(main, autostart: false, () => {
    scenarios.write_file("two-faced", two_faced)
    scenarios.write_file("honest", honest)
    scene()
  })
}

// Gives the story as standard input, and compares all that the command prints.
pub fn expect_report(options: Str, story: Str, exit_code: u8, report: Str) {
  with_tool(() => {
    expect run_command("- {options}", input: story)
      == CommandResult { exit_code, stdout: "{report}\n" }
  })
}

// The last line counts messages, which depends on the seed.
pub fn without_statistics(result: CommandResult) -> Text {
  result.stdout.cut_text(" rounds, with").0.cut_last('\n').0
}

test "the options have the defaults that README.md gives" with scenarios {
  with_tool(() => {
    expect run_command("two-faced")
      == run_command("two-faced --loss 20 --delay 2 --quorum 3 --rounds 1090 --seed 1")
  })
}

test "each message that arrives for an absent witness is counted as missed" with scenarios {
  with_tool(() => {
    result = run_command("- --loss 0 --delay 1 --rounds 10", input: "witnesses ann bob\nleave bob")
    expect result.stdout.ends_with("10 messages sent, 0 lost, 9 missed by absent witnesses.\n")
  })
}

test "witnesses on both sides of a fork are exposed until their groups meet" with scenarios {
  story = """
    witnesses ann bob
    history main 1000
    history evil 1200 forks main at 613
    isolate bob
    show main to ann
    show evil to bob
    at 50 rejoin bob
    """
  report = """
    FORK at entry 613.
    The log showed both evil@613 and main@613, which differ only in that entry.

    history  entries  corroborated
    main        1000           612
    evil        1200           612

    witness  shown      endorses  corroborated  proof
    ann      main@1000  main@612  main@612      entry 613
    bob      evil@1200  main@612  main@612      entry 613

    The log had shown both sides of entry 613 by round 1.
    Witnesses warned: 2 of 2, first in round 51, last in round 52.

    witness  warned  trusted    first  last  rounds
    ann      52      main@1000  1      51    51
    bob      51      evil@1200  1      50    50

    100 rounds, with a quorum of 1. 380 messages sent, 0 lost, 0 missed by absent witnesses, 98 blocked.
    """
  expect_report("--loss 0 --delay 1 --quorum 1 --rounds 100 --exposure", story, 1, report)
}

test "the exposure names a contradiction that no witness found" with scenarios {
  story = """
    witnesses ann bob
    history main 1000
    history evil 1200 forks main at 613
    show main@600 to ann bob
    at 10 isolate bob
    at 10 show main to ann
    at 12 show evil to bob
    """
  report = """
    No witness found a fork.

    history  entries  corroborated
    main        1000           600
    evil        1200           600

    witness         shown      endorses   corroborated  proof
    ann             main@1000  main@1000  main@600      none
    bob (isolated)  evil@1200  evil@1200  main@600      none

    The log had shown both sides of entry 613 by round 12.
    Witnesses warned: 0 of 2.

    witness  warned  trusted  first  last  rounds
    ann      never   -        -      -     0
    bob      never   -        -      -     0

    20 rounds, with a quorum of 2. 56 messages sent, 0 lost, 0 missed by absent witnesses, 26 blocked.
    """
  expect_report("--loss 0 --delay 1 --rounds 20 --exposure", story, 0, report)
}

test "what an absent witness missed, or what comes after the last round, wasn't shown"
    with scenarios {
  story = """
    witnesses ann bob
    history main 1000
    history evil 1200 forks main at 613
    show main to ann bob
    at 5 leave bob
    at 6 show evil to bob
    at 8 isolate bob
    at 11 rejoin bob
    at 13 return bob
    at 16 show evil to ann
    """
  report = """
    No witness found a fork.

    history  entries  corroborated
    main        1000          1000
    evil        1200           612

    witness  shown      endorses   corroborated  proof
    ann      main@1000  main@1000  main@1000     none
    bob      main@1000  main@1000  main@1000     none

    The log never contradicted itself.

    15 rounds, with a quorum of 2. 34 messages sent, 0 lost, 6 missed by absent witnesses, 4 blocked.
    """
  expect_report("--loss 0 --delay 1 --rounds 15 --exposure", story, 0, report)
}

test "the exposure shows how long a quorum trusted the wrong history" with scenarios {
  story = """
    witnesses ann bob cat dan eve
    history main 1000
    history evil 1200 forks main at 613
    show main@600 to ann bob cat dan eve
    at 50 show main to ann bob
    at 50 leave ann bob
    at 50 show evil to cat dan eve
    at 500 return ann bob
    """
  report = """
    FORK at entry 613.
    The log showed both evil@613 and main@613, which differ only in that entry.

    history  entries  corroborated
    main        1000           612
    evil        1200           612

    witness  shown      endorses  corroborated  proof
    ann      main@1000  main@612  main@612      entry 613
    bob      main@1000  main@612  main@612      entry 613
    cat      evil@1200  main@612  main@612      entry 613
    dan      evil@1200  main@612  main@612      entry 613
    eve      evil@1200  main@612  main@612      entry 613

    The log had shown both sides of entry 613 by round 50.
    Witnesses warned: 5 of 5, first in round 501, last in round 505.

    witness  warned  trusted    first  last  rounds
    ann      503     -          -      -     0
    bob      505     -          -      -     0
    cat      502     evil@1200  56     501   446
    dan      501     evil@1200  54     500   447
    eve      502     evil@1200  57     501   445

    600 rounds, with a quorum of 3. 3,560 messages sent, 719 lost, 534 missed by absent witnesses.
    """
  expect_report("--rounds 600 --exposure", story, 1, report)
}

test "a witness is exposed before the second side is shown, and while it's absent" with scenarios {
  story = """
    witnesses ann bob
    history main 1000
    history evil 1000 forks main at 20
    show main@500 to ann bob
    at 5 show main@900 to ann bob
    at 9 leave ann
    at 10 show evil to bob
    """
  report = """
    FORK at entry 20.
    The log showed both evil@20 and main@20, which differ only in that entry.

    history  entries  corroborated
    main        1000            19
    evil        1000            19

    witness       shown     endorses  corroborated  proof
    ann (absent)  main@900  main@900  main@900      none
    bob           main@900  main@19   main@19       entry 20

    The log had shown both sides of entry 20 by round 10.
    Witnesses warned: 1 of 2, first in round 10, last in round 10.

    witness  warned  trusted   first  last  rounds
    ann      never   main@900  2      20    19
    bob      10      main@900  2      9     8

    20 rounds, with a quorum of 2. 43 messages sent, 0 lost, 14 missed by absent witnesses.
    """
  expect_report("--loss 0 --delay 1 --rounds 20 --exposure", story, 1, report)
}

test "witnesses who know only of a later fork are warned, and still exposed" with scenarios {
  story = """
    witnesses ann bob cat
    history main 1000
    history late 1000 forks main at 900
    history early 1000 forks main at 100
    show main to ann
    show late to bob
    at 5 show early to cat
    at 5 leave cat
    """
  report = """
    FORK at entry 900.
    The log showed both late@900 and main@900, which differ only in that entry.

    history  entries  corroborated
    main        1000           899
    late        1000           899
    early       1000            99

    witness       shown       endorses  corroborated  proof
    ann           main@1000   main@899  main@899      entry 900
    bob           late@1000   main@899  main@899      entry 900
    cat (absent)  early@1000  nothing   nothing       entries 1 to 1000

    The log had shown both sides of entry 100 by round 5.
    Witnesses warned: 3 of 3, first in round 2, last in round 4.

    witness  warned  trusted    first  last  rounds
    ann      2       main@1000  1      60    58
    bob      2       late@1000  1      60    58
    cat      4       -          -      -     0

    60 rounds, with a quorum of 1. 301 messages sent, 0 lost, 69 missed by absent witnesses.
    """
  expect_report("--loss 0 --delay 1 --quorum 1 --rounds 60 --exposure", story, 1, report)
}

test "rounds in which a bisection held a witness back aren't counted as exposed" with scenarios {
  // Both stop endorsing entry 100 in round 2, and start again in round 4.
  story = "witnesses ann bob\nhistory main 1000\nhistory late 1000 forks main at 900\n"
    + "history early 1000 forks main at 100\nshow main to ann\nshow late to bob\n"
    + "at 30 show early to bob"
  with_tool(() => {
    expect run_command("- --loss 0 --delay 1 --quorum 1 --exposure", input: story).stdout.contains(
      "ann      2       main@1000  1      30    28\nbob      2       late@1000  1      29    27\n"
    )
  })
}

test "the exposure's numbers have no commas" with scenarios {
  story = "witnesses ann\nhistory main 3000\nhistory evil 3000 forks main at 2000\n"
    + "at 1000 show main to ann\nat 2500 show evil to ann"
  with_tool(() => {
    expect run_command("- --exposure", input: story).stdout.contains("""
      The log had shown both sides of entry 2000 by round 2500.
      Witnesses warned: 1 of 1, first in round 2500, last in round 2500.

      witness  warned  trusted    first  last  rounds
      ann      2500    main@3000  1000   2499  1500
      """)
  })
}

// The first round whose report gives the witness a proof.
fn round_warned(reports: [Report], id: Int) -> Int? {
  (try reports.find_where(report => report.witnesses[id].proof_range != "none")) + 1
}

// A witness's row of the exposure, worked out from its row in each round's report.
fn exposure_row(reports: [Report], id: Int, entry: Int) -> List<Text> {
  var exposed_rounds = List<Int>(), labels = List<Text>()
  for index, report in reports {
    label = report.witnesses[id].corroborated
    if length_in(label) < entry { continue }
    exposed_rounds.push(index + 1)
    labels.push(label)
  }

  warned = round_warned(reports, id).map(round => "{round}") else "never"
  trusted =
    labels.max_by(label => length_in(label)) else return ["w{id}", warned, "-", "-", "-", "0"]
  (first, last) = (exposed_rounds[0], exposed_rounds[exposed_rounds.size - 1])
  ["w{id}", warned, trusted, "{first}", "{last}", "{exposed_rounds.size}"]
}

test "the exposure agrees with each round's report, and changes nothing else" (
  lines: Lines,
  quorum: Needed,
  seed: u8,
) with scenarios {
  (story, command) = (story_of(lines), "- --quorum {quorum} --seed {seed} --rounds")
  with_tool(() => {
    reports = List.filled_by(run_length, index => {
      Report(run_command("{command} {index + 1}", input: story).stdout)
    })

    plain = run_command("{command} {run_length} --trace", input: story)
    asked = run_command("{command} {run_length} --trace --exposure", input: story)
    whole = Report(after_trace(asked.stdout))
    without_exposure =
      asked.stdout.replace(whole.exposure_text + whole.statistics, whole.statistics)
    expect plain == CommandResult { ..asked, stdout: without_exposure }

    section = whole.exposure()
    entry = first_number_in(section.contradiction)
    expect section.rows == List.filled_by(3, id => exposure_row(reports, id, entry))
    warnings = [0, 1, 2].filter_map(id => round_warned(reports, id)).sorted()
    expect numbers_in(section.warnings)
      == [warnings.size, 3] + warnings.first_items(1) + warnings.last_items(1)
  })
}

test "a trace follows the bisection, and doesn't change the run" with scenarios {
  story = "witnesses ann bob\nhistory main 4\nhistory evil 4 forks main at 3\n"
    + "show main to ann\nshow evil to bob\nat 20 leave bob"
  with_tool(() => {
    plain = run_command("- --loss 0 --delay 1", input: story).stdout
    expect run_command("- --loss 0 --delay 1 --trace", input: story).stdout == """
      round 1: ann endorses main@4
      round 1: bob endorses evil@4
      round 2: ann endorses nothing, and places a fork in entries 1 to 4
      round 2: bob endorses nothing, and places a fork in entries 1 to 4
      round 4: ann endorses main@2, and places a fork in entries 3 to 4
      round 4: bob endorses main@2, and places a fork in entries 3 to 4
      round 6: ann endorses main@2, and places a fork in entry 3
      round 6: bob endorses main@2, and places a fork in entry 3
      round 20: bob is absent

      {plain}
      """
  })
}

test "a seed repeats its run, and another gives another" with scenarios {
  with_tool(() => {
    expect run_command("two-faced --seed 2") == run_command("two-faced --seed 2")
    expect run_command("two-faced --seed 2") != run_command("two-faced --seed 3")
  })
}

test "the longest delay doesn't overflow" with scenarios {
  with_tool(() => {
    expect run_command("honest --delay 9223372036854775807").exit_code == 0
  })
}

fn refusal(message: Str) -> CommandResult {
  CommandResult { exit_code: 2, stderr: "twofaced: {message}\n" }
}

test "mistakes in the options or the scenario are refused" with scenarios {
  with_tool(() => {
    scenarios.write_file("binary", [u8(0xff)])
    expect run_command("missing") == refusal(`"missing": no such file or folder`)
    expect run_command("binary") == refusal("the scenario isn't UTF-8")
    expect run_command("-", input: "") == refusal("the scenario has no witnesses")
    expect run_command("-", input: "\nleave zed") == refusal("line 2: no witness is named zed")
    story = "witnesses ann bob\nhistory main 1000\nshow main to ann bob\nat 10 restart"
    expect run_command("-", input: "{story} bob zed") == refusal("line 4: no witness is named zed")
    expect run_command("-", input: story) == refusal("line 4: expected `restart WITNESS...`")
    expect run_command("honest --quorum 6")
      == refusal("--quorum is 6, but the scenario has only 5 witnesses")
    for option in ["--loss 101", "--delay 0", "--quorum 0", "--rounds 0"] {
      expect run_command("honest {option}").exit_code == 2
    }
  })
}

test "a trace says only that a witness is absent, if it gets a proof as it leaves" with scenarios {
  story = """
    witnesses ann bob
    history main 10
    history evil 10 forks main at 5
    show main to ann bob
    at 5 show evil to ann
    at 5 leave ann
    at 9 return ann
    """
  report = """
    round 1: ann endorses main@10
    round 1: bob endorses main@10
    round 5: ann is absent
    round 9: ann endorses main@4, and places a fork in entry 5
    round 10: bob endorses main@4, and places a fork in entry 5

    FORK at entry 5.
    The log showed both evil@5 and main@5, which differ only in that entry.

    history  entries  corroborated
    main          10             4
    evil          10             4

    witness  shown    endorses  corroborated  proof
    ann      main@10  main@4    main@4        entry 5
    bob      main@10  main@4    main@4        entry 5

    12 rounds, with a quorum of 2. 34 messages sent, 0 lost, 6 missed by absent witnesses.
    """
  expect_report("--loss 0 --delay 1 --rounds 12 --trace", story, 1, report)
}

test "a scenario's file may have CR LF, comments and names that aren't ASCII" with scenarios {
  story = "witnesses zoë 李雷\r\nhistory main 5  # no forks line\r\nhistory other 3\r\n"
    + "show main to zoë\r\nshow other to 李雷\r\n"
  report = """
    FORK at entry 1.
    The log showed both main@1 and other@1, which differ only in that entry.

    history  entries  corroborated
    main           5             0
    other          3             0

    witness  shown    endorses  corroborated  proof
    zoë      main@5   nothing   nothing       entry 1
    李雷     other@3  nothing   nothing       entry 1

    The log had shown both sides of entry 1 by round 1.
    Witnesses warned: 2 of 2, first in round 2, last in round 3.

    witness  warned  trusted  first  last  rounds
    zoë      2       -        -      -     0
    李雷     3       -        -      -     0

    10 rounds, with a quorum of 2. 54 messages sent, 0 lost, 0 missed by absent witnesses.
    """
  with_tool(() => {
    scenarios.write_file("story.txt", story)
    expect run_command("story.txt --loss 0 --delay 1 --rounds 10 --exposure")
      == CommandResult { exit_code: 1, stdout: "{report}\n" }
  })
}

test "a run of one round and one witness is traced and reported" with scenarios {
  story = """
    witnesses ann
    history main 3
    show main to ann
    """
  report = """
    round 1: ann endorses main@3

    No witness found a fork.

    history  entries  corroborated
    main           3             3

    witness  shown   endorses  corroborated  proof
    ann      main@3  main@3    main@3        none

    1 round, with a quorum of 1. 0 messages sent, 0 lost, 0 missed by absent witnesses.
    """
  expect_report("--rounds 1 --trace", story, 0, report)
}
