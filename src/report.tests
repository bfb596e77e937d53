test "a verdict names the winner, and says how they won" (outcome: Outcome) {
  winner = if outcome.winner == :west { outcome.sides.west } else { outcome.sides.east }
  expect verdict(outcome).contains("{winner.title()} won")
  expect verdict(outcome).contains("smooth last") == (outcome.west == outcome.east)
}

test "the star is on the winner's side of the score" (outcome: Outcome) {
  (west, east) = (outcome.west, outcome.east)
  expect score_line(outcome).replace("*", "") == "{west}-{east}"
  expect score_line(outcome).starts_with("*") == (outcome.winner == :west)
  expect score_line(outcome).ends_with("*") == (outcome.winner == :east)
}
