test "a verdict names the winner, and says how they won" (outcome: Outcome) {
  winner = if outcome.winner == :west { outcome.sides.west } else { outcome.sides.east }
  expect verdict(outcome).contains("{winner.title} won")
  expect verdict(outcome).contains("smooth last") == (outcome.west == outcome.east)
}
