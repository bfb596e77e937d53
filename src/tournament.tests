import ./keepers { Resident }
import ./lineups { versus }

test "each pairing is listed once from each side" {
  entrants = [Resident.wisp, :echo, :wisp, :chase].map(resident => Keeper.resident(resident))
  names = fixtures(entrants).map(sides => "{sides.west.title()}-{sides.east.title()}".lower_ascii())
  expect names.join(" ") == "wisp-echo echo-wisp wisp-chase chase-wisp echo-chase chase-echo"
}

test "a pairing's two matches are those that are played alone, with the same seed" {
  expect play_all([:resident(:chase), :resident(:echo)], 4) == [
    scoring.judge(matches.play(versus(:chase, :echo), 4)),
    scoring.judge(matches.play(versus(:echo, :chase), 4)),
  ]
}

fn place_in_readme(keeper: Keeper) -> Int {
  listed = [Resident.esther, :chase, :echo, :wisp, :mary, :doodle, :sage]
  match keeper {
    :resident(resident) => listed.find(resident) else panic("not listed")
    :guest(guest) => listed.size + guest.number
  }
}

expect Resident.all.all(resident => place_in_readme(:resident(resident)) == Int(resident))

// No two guests of one file have the same number, though two generated ones may.
fn follows(below: Keeper, above: Keeper) -> Bool {
  if above is :guest(first) and below is :guest(second) { return first.number <= second.number }
  place_in_readme(above) < place_in_readme(below)
}

test "the standings agree with a tally kept match by match" (any_outcomes: List<Outcome>) {
  outcomes = any_outcomes.filter(outcome => outcome.sides.west != outcome.sides.east)
  var tally = Map<Keeper, Standing>()
  for outcome in outcomes {
    for (keeper, minutes, half) in [
      (outcome.sides.west, outcome.west, Half.west),
      (outcome.sides.east, outcome.east, Half.east),
    ] {
      edit row = tally.get_or_insert(keeper, Standing { keeper, minutes: 0, wins: 0, losses: 0 })
      row.minutes += minutes
      if outcome.winner == half { row.wins += 1 } else { row.losses += 1 }
    }
  }

  rows = standings(outcomes)
  expect rows.size == tally.size
  expect Map.of(rows, row => (row.keeper, row)) == tally
  for i in 1..rows.size {
    (above, below) = (rows[i - 1], rows[i])
    expect (above.minutes, above.wins) >= (below.minutes, below.wins)
    if (above.minutes, above.wins) == (below.minutes, below.wins) {
      expect follows(below.keeper, above.keeper)
    }
  }
}

test "of equally close matches, the liveliest is chosen" (first: Outcome, rest: List<Outcome>) {
  outcomes = [first] + rest
  chosen = closest(outcomes)
  expect outcomes.all(other => other.margin() > chosen.margin() or other.passes <= chosen.passes)
}
