// These tests run the real main on a simulated machine. This file has the helpers for that, and the
// tests of the command's options and input. end_to_end/ has the rest, in a file for each subject.
import server/scenarios { CommandResult, run_command }

const two_faced: [u8] = embed "../examples/two-faced.txt"
const honest: [u8] = embed "../examples/honest.txt"

pub const two_histories = "history main 100\nhistory evil 100 forks main at 70\n"

// Runs the scene on a machine that has the command, and two of the examples as files.
pub fn with_tool(scene: fn()) {
  scenarios.run(main, autostart: false, () => {
    scenarios.write_file("two-faced", two_faced)
    scenarios.write_file("honest", honest)
    scene()
  })
}

// Gives the story as standard input, and compares all that the command prints.
pub fn expect_report(options: Str, story: Str, exit_code: u8, report: Str) {
  with_tool(() => {
    expect run_command("- {options}", input: story)
      == CommandResult { exit_code, stdout: "{report}\n" }
  })
}

// The last line counts messages, which depends on the seed.
pub fn without_statistics(result: CommandResult) -> Text {
  result.stdout.cut_text(" rounds, with").0.cut_last('\n').0
}

test "the options have the defaults that README.md gives" with scenarios {
  with_tool(() => {
    expect run_command("two-faced")
      == run_command("two-faced --loss 20 --delay 2 --quorum 3 --rounds 1090 --seed 1")
  })
}

test "each message that arrives for an absent witness is counted as missed" with scenarios {
  with_tool(() => {
    result = run_command("- --loss 0 --delay 1 --rounds 10", input: "witnesses ann bob\nleave bob")
    expect result.stdout.ends_with("10 messages sent, 0 lost, 9 missed by absent witnesses.\n")
  })
}

test "a seed repeats its run, and another gives another" with scenarios {
  with_tool(() => {
    expect run_command("two-faced --seed 2") == run_command("two-faced --seed 2")
    expect run_command("two-faced --seed 2") != run_command("two-faced --seed 3")
  })
}

test "the longest delay doesn't overflow" with scenarios {
  with_tool(() => {
    expect run_command("honest --delay 9223372036854775807").exit_code == 0
  })
}

fn refusal(message: Str) -> CommandResult {
  CommandResult { exit_code: 2, stderr: "twofaced: {message}\n" }
}

test "mistakes in the options or the scenario are refused" with scenarios {
  with_tool(() => {
    scenarios.write_file("binary", [u8(0xff)])
    expect run_command("missing") == refusal(`"missing": no such file or folder`)
    expect run_command("binary") == refusal("the scenario isn't UTF-8")
    expect run_command("-", input: "") == refusal("the scenario has no witnesses")
    expect run_command("-", input: "\nleave zed") == refusal("line 2: no witness is named zed")
    story = "witnesses ann bob\nhistory main 1000\nshow main to ann bob\nat 10 restart"
    expect run_command("-", input: "{story} bob zed") == refusal("line 4: no witness is named zed")
    expect run_command("-", input: story) == refusal("line 4: expected `restart WITNESS...`")
    expect run_command("honest --quorum 6")
      == refusal("--quorum is 6, but the scenario has only 5 witnesses")
    for option in ["--loss 101", "--delay 0", "--quorum 0", "--rounds 0"] {
      expect run_command("honest {option}").exit_code == 2
    }
  })
}

test "a scenario's file may have CR LF, comments and names that aren't ASCII" with scenarios {
  story = "witnesses zoë 李雷\r\nhistory main 5  # no forks line\r\nhistory other 3\r\n"
    + "show main to zoë\r\nshow other to 李雷\r\n"
  report = """
    FORK at entry 1.
    The log showed both main@1 and other@1, which differ only in that entry.

    history  entries  corroborated
    main           5             0
    other          3             0

    witness  shown    endorses  corroborated  proof
    zoë      main@5   nothing   nothing       entry 1
    李雷     other@3  nothing   nothing       entry 1

    The log had shown both sides of entry 1 by round 1.
    Witnesses warned: 2 of 2, first in round 2, last in round 3.

    witness  warned  trusted  first  last  rounds
    zoë      2       -        -      -     0
    李雷     3       -        -      -     0

    10 rounds, with a quorum of 2. 54 messages sent, 0 lost, 0 missed by absent witnesses.
    """
  with_tool(() => {
    scenarios.write_file("story.txt", story)
    expect run_command("story.txt --loss 0 --delay 1 --rounds 10 --exposure")
      == CommandResult { exit_code: 1, stdout: "{report}\n" }
  })
}
