import ./guests { Guest, Habit }
import ./lineups { as_keeper, guest }

test "a verdict names the winner, and says how they won" (outcome: Outcome) {
  winner = if outcome.winner == :west { outcome.sides.west } else { outcome.sides.east }
  expect verdict(outcome).contains("{winner.title()} won")
  expect verdict(outcome).contains("smooth last") == (outcome.west == outcome.east)
}

test "the star is on the winner's side of the score" (outcome: Outcome) {
  (west, east) = (outcome.west, outcome.east)
  expect score_line(outcome).replace("*", "") == "{west}-{east}"
  expect score_line(outcome).starts_with("*") == (outcome.winner == :west)
  expect score_line(outcome).ends_with("*") == (outcome.winner == :east)
}

test "the standings show a guest's habit as it was written" {
  habit: Habit = each("two  spaces, <b> & é", "\u{5e9}\u{200f}!", "\u{202b}embedded\u{202c}")
  keeper = as_keeper(Guest { ..guest([:like(:echo)]), habit })
  expect standings_table([Standing { keeper, minutes: 65, wins: 10, losses: 0 }])
    == "   Keeper  Smooth  Won  Lost  Habit\n1  Nora    1h 05m   10     0  {habit}\n"
}
