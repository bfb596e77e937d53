import ./lineups { versus }

test winner_of {
  10, 5, :east => :west
  5, 10, :west => :east
  5, 5, :west  => :west
  5, 5, :east  => :east
}

test hours {
  0   => "0h 00m"
  185 => "3h 05m"
  720 => "12h 00m"
}

test "a match is judged as an umpire with a stopwatch would judge it" {
  sides = each(versus(:chase, :echo), versus(:wisp, :esther))
  played = matches.play(sides, 3)
  var watches = [0, 0], passes = 0, holder = Half.west
  for leg in 1..=legs_per_day {
    found = played.frames[leg].cowlicks
    if found.all(cowlick => cowlick.half == found[0].half) {
      watches[Int(found[0].half.other())] += 5
      if found[0].half != holder { passes += 1 }
      holder = found[0].half
    }

    expect Half.all.all(half => minutes_after(played, leg, half) == watches[Int(half)])
  }

  outcome = judge(played)
  expect [outcome.west, outcome.east, outcome.passes] == [watches[0], watches[1], passes]
  expect outcome.minutes(outcome.winner) - outcome.minutes(outcome.winner.other())
    == outcome.margin()
}

test "a tie goes to the half that was smooth last, which needn't be the one that was smooth first" {
  (sides, seed, winner) =
    each((versus(:mary, :wisp), 5, Half.west), (versus(:echo, :esther), 4, Half.east))

  played = matches.play(sides, seed)
  outcome = judge(played)
  expect outcome.west == outcome.east and outcome.winner == winner
  expect played.frames[0].is_smooth(:east)

  last = played.frames.last_where(frame => frame.is_smooth(:west) or frame.is_smooth(:east))
  expect last?.is_smooth(winner) == true
}
