type Crowd = Int where 2 <= it <= 100_000

// One that's behind can count only the replies to its own gossip, so it may need the extensions.
test "the default rounds let a witness that isn't behind hear from every other, however many" (
  count: Crowd,
) {
  story = Scenario { witnesses: List.filled(count, ""), histories: Map(), events: [] }

  // In a round, the other's gossip may reach it, or the reply to its own. A fifth are lost.
  chance = (0.8 + 0.8 * 0.8) / F64(count)
  expected_unheard = F64(count - 1) * (1.0 - chance).pow(F64(default_rounds(story)))
  expect expected_unheard < 0.001
}
