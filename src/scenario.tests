test "every kind of line is read, and events are put in order" {
  scenario = parse("""
    # A comment, and a blank line.

    witnesses ann bob
    witnesses cat  # More may follow.
    history main 100
    history evil 120 forks main at 37
    at 9 return cat
    at 5 leave cat bob
    show main@40 to ann
    at 5 show evil to bob
    at 5 restart ann
    """)

  main = History.empty().branch("main", 1, 100)
  evil = main.branch("evil", 37, 120)
  expect scenario.witnesses == ["ann", "bob", "cat"]
  expect scenario.histories == Map.of_pairs([("main", main), ("evil", evil)])
  expect scenario.events == [
    Event { round: 1, witness: 0, action: :show(main.shortened(40)) },
    Event { round: 5, witness: 2, action: :leave },
    Event { round: 5, witness: 1, action: :leave },
    Event { round: 5, witness: 1, action: :show(evil) },
    Event { round: 5, witness: 0, action: :restart },
    Event { round: 9, witness: 2, action: :come_back },
  ]
}

test "each isolate line makes a group of its own" {
  scenario = parse("witnesses ann bob\nat 9 isolate bob\nisolate ann bob\nat 5 rejoin bob")
  expect scenario.events == [
    Event { round: 1, witness: 0, action: :isolate(2) },
    Event { round: 1, witness: 1, action: :isolate(2) },
    Event { round: 5, witness: 1, action: :rejoin },
    Event { round: 9, witness: 1, action: :isolate(1) },
  ]
}

fn mistake_in(third_line: Str) -> Text {
  _ = parse("witnesses ann\nhistory main 100\n{third_line}") catch problem { return "{problem}" }
  "accepted"
}

test mistake_in {
  "witnesses bob ann"               => "line 3: there's already a witness named ann"
  "witnesses a@b"                   => "line 3: a name can't have @ or a control character in it"
  "history \u{1b}c 5"               => "line 3: a name can't have @ or a control character in it"
  "history main 5"                  => "line 3: there's already a history named main"
  "history evil 5 forks evil at 1"  => "line 3: no history is named evil"
  "history evil 5 forks main at 5"  => "accepted"
  "history evil 5 forks main at 6"  => "line 3: evil has no entry 6"
  "history e 200 forks main at 100" => "accepted"
  "history e 200 forks main at 101" => "line 3: main has no entry 101"
  "history e 200 forks main at 0"   => `line 3: expected a number from 1 to 2^56, but got "0"`
  "history e 72057594037927936"     => "accepted"
  "show main@0 to ann"              => "accepted"
  "show main@100 to ann"            => "accepted"
  "show main@101 to ann"            => "line 3: main has no entry 101"
  "show main@-1 to ann"             => `line 3: expected a number from 0 to 2^56, but got "-1"`
  "show main to bob"                => "line 3: no witness is named bob"
  "show main ann"                   => "line 3: expected `show HISTORY[@LENGTH] to WITNESS...`"
  "at 0 leave ann"                  => `line 3: expected a number from 1 to 2^56, but got "0"`
  "at 5"                            => "line 3: expected `at ROUND` and then show, leave, return, isolate, rejoin or restart"
  "leave"                           => "line 3: expected `leave WITNESS...`"
  "return"                          => "line 3: expected `return WITNESS...`"
  "isolate"                         => "line 3: expected `isolate WITNESS...`"
  "at 5 rejoin"                     => "line 3: expected `rejoin WITNESS...`"
  "isolate ann bob"                 => "line 3: no witness is named bob"
  "rejoin bob"                      => "line 3: no witness is named bob"
  "at 0 isolate ann"                => `line 3: expected a number from 1 to 2^56, but got "0"`
  "rejoin ann ann"                  => "accepted"
  "restart"                         => "line 3: expected `restart WITNESS...`"
  "at 0 restart ann"                => `line 3: expected a number from 1 to 2^56, but got "0"`
  "restart ann ann"                 => "accepted"
  "at 5 witnesses bob"              => "line 3: expected `witnesses NAME...` on a line of its own"
  "history e"                       => "line 3: expected `history NAME LENGTH [forks NAME at ENTRY]` on a line of its own"
  "dance"                           => "line 3: expected witnesses, history, show, leave, return, isolate, rejoin, restart or at"
}

expect mistake_in("history e 72057594037927937").contains("expected a number from 1 to 2^56")
expect parse("history main 100") fails :no_witnesses
