// Returns the entry and the round, for a run of 20 rounds.
fn found_in(events: Str) -> (Int, Int)? {
  story = scenario.parse("""
    witnesses ann bob
    history main 100
    history late 100 forks main at 70
    history twin 100 forks main at 70
    history early 100 forks main at 20
    history other 100
    {events.replace("; ", "\n")}
    """)
  found = try earliest(showings(story, 20))
  (found.entry, found.round)
}

test found_in {
  ""                                         => none
  "show main@0 to ann; show other to bob"    => none
  "show main to ann; show late@69 to bob"    => none
  "show main to ann; at 3 show late@70 to bob" => (70, 3)
  "show main to ann; at 3 show other@1 to ann" => (1, 3)
  "show main@5 to ann; show late to bob; show main to bob" => (70, 1)
  "show main to ann; show late to bob; at 5 show twin to bob" => (70, 1)
  "show main to ann; at 9 show early to bob; show late to bob" => (20, 9)
  "show main to ann; show early to bob; at 5 show late to bob" => (20, 1)
  "show main to ann; at 20 show late to bob" => (70, 20)
  "show main to ann; at 21 show late to bob" => none
  "show main to ann; leave bob; show late to bob; return bob" => none
  "show main to ann; leave bob; return bob; show late to bob" => (70, 1)
  "show main to ann; show late to bob; leave bob" => (70, 1)
  "show main to ann; isolate bob; show late to bob" => (70, 1)
  "show main to ann; restart ann; show late to ann" => (70, 1)
  "show main to ann; leave bob; restart bob; show late to bob" => none
}
