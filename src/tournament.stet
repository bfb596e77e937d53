// Every pairing from both sides, the standings, and the closest match.
import parallel
import ./globe { Half }
import ./guests { Guest }
import ./keepers { Keeper, Resident }
import ./matches { Sides }
import ./scoring { Outcome }

pub data Standing { keeper: Keeper, minutes: Int, wins: Int, losses: Int }

pub data BadNames { problem: Text }

// Those who are named, or else everyone. The seven come first, whatever the order of the names.
pub fn enter(guests: [Guest], names: [Text]) -> List<Keeper> {
  claim if succeeds {
    any a in result {
      any b in result { a != b }
    }
  }

  claim if succeeds {
    every keeper: Keeper {
      is_known = keeper is :resident(_) or (keeper is :guest(guest) and guests.has(guest))
      result.has(keeper)
        == (is_known and (names.is_empty() or names.any(name => keeper.is_called(name))))
    }
  }

  everyone = Resident.all.map(resident => Keeper.resident(resident))
    + guests.map(guest => Keeper.guest(Frozen.of(guest)))
  if names.is_empty() { return everyone }

  if not names.all(name => everyone.any(keeper => keeper.is_called(name))) {
    choices = everyone.map(keeper => keeper.title().lower_ascii()).join(", ")
    fail BadNames { problem: "KEEPER has to be one of {choices}" }
  }

  named = everyone.filter(keeper => names.any(name => keeper.is_called(name)))
  if named.all(keeper => keeper == named[0]) {
    fail BadNames { problem: "name at least two different keepers" }
  }

  named
}

// A keeper who's named twice still enters once.
pub fn fixtures(entrants: [Keeper]) -> List<Sides> {
  claim every sides: Sides {
    should_meet = sides.west != sides.east and entrants.has(sides.west) and entrants.has(sides.east)
    result.count(each => each == sides) == if should_meet { 1 } else { 0 }
  }

  var all = List<Sides>()
  for i, west in entrants {
    invariant every sides: Sides {
      all.count(each => each == sides)
        == if is_pairing(sides, entrants[..i], entrants) { 1 } else { 0 }
    }

    for j, east in entrants {
      invariant every sides: Sides {
        is_listed =
          is_pairing(sides, entrants[..i], entrants) or is_pairing(sides, [west], entrants[..j])
        all.count(each => each == sides) == if is_listed { 1 } else { 0 }
      }

      if west != east {
        all.push_unique(Sides { west, east })
        all.push_unique(Sides { west: east, east: west })
      }
    }
  }

  all
}

// Whether `sides` sets one of `these` against a different one of `those`, either way round.
spec fn is_pairing(sides: Sides, these: [Keeper], those: [Keeper]) -> Bool {
  sides.west != sides.east
    and (these.has(sides.west) and those.has(sides.east)
      or these.has(sides.east) and those.has(sides.west))
}

// The same seed gives every match the same dawn, and the same luck.
pub fn play_all(entrants: [Keeper], seed: Int) -> List<Outcome> {
  claim result.map(outcome => outcome.sides) == fixtures(entrants)
  claim every outcome in result { outcome == scoring.judge(matches.play(outcome.sides, seed)) }

  parallel.map(fixtures(entrants), sides => scoring.judge(matches.play(sides, seed)))
}

// The match with the smallest margin. Among equals, it's the first with the most passes.
pub fn closest(outcomes: [Outcome]) -> Outcome {
  claim outcomes.has(result)
  claim every other in outcomes {
    (result.west - result.east).abs() <= (other.west - other.east).abs()
  }

  // Of those that are as close, none has more passes, and none with as many was played earlier.
  claim any chosen in 0..outcomes.size {
    outcomes[chosen] == result and every i, other in outcomes {
      if (other.west - other.east).abs() == (result.west - result.east).abs() {
        other.passes < result.passes or (other.passes == result.passes and i >= chosen)
      }
    }
  }

  outcomes.min_by(outcome => (outcome.margin(), -outcome.passes)) else panic("nobody played")
}

// Most smooth time first, and then most wins.
pub fn standings(outcomes: [Outcome]) -> List<Standing> {
  // Whoever played has one row, and nobody else has any.
  claim every keeper: Keeper {
    result.any(row => row.keeper == keeper) == has_played(keeper, outcomes)
  }

  claim every j in 0..result.size {
    every i in 0..j { result[i].keeper != result[j].keeper }
  }

  claim every row in result { adds_up(row, outcomes) }
  claim every j in 0..result.size {
    every i in 0..j { ranks_above(result[i], result[j]) }
  }

  var rows = players(outcomes).map(keeper => standing_of(keeper, outcomes))

  rows.sort_by(row => (-row.minutes, -row.wins, row.keeper.seniority()))
  rows
}

fn players(outcomes: [Outcome]) -> List<Keeper> {
  claim every keeper: Keeper { result.has(keeper) == has_played(keeper, outcomes) }
  claim every j in 0..result.size {
    every i in 0..j { result[i] != result[j] }
  }

  var found = List<Keeper>()
  for outcome in outcomes {
    found.push_unique(outcome.sides.west)
    found.push_unique(outcome.sides.east)
  }

  found
}

spec fn has_played(keeper: Keeper, outcomes: [Outcome]) -> Bool {
  outcomes.any(outcome => outcome.sides.west == keeper or outcome.sides.east == keeper)
}

// Whether the row has all of its keeper's minutes, wins and losses, from both sides.
spec fn adds_up(row: Standing, outcomes: [Outcome]) -> Bool {
  row.minutes == outcomes.sum(outcome => {
    (if outcome.sides.west == row.keeper { outcome.west } else { 0 })
      + (if outcome.sides.east == row.keeper { outcome.east } else { 0 })
  })
    and row.wins == outcomes.count(outcome => {
      row.keeper == if outcome.winner == :west { outcome.sides.west } else { outcome.sides.east }
    })
    and row.losses == outcomes.count(outcome => {
      row.keeper == if outcome.winner == :west { outcome.sides.east } else { outcome.sides.west }
    })
}

// Keepers who are level on time and on wins go by seniority.
spec fn ranks_above(a: Standing, b: Standing) -> Bool {
  if a.minutes != b.minutes { return a.minutes > b.minutes }
  if a.wins != b.wins { return a.wins > b.wins }
  a.keeper.seniority() <= b.keeper.seniority()
}

fn standing_of(keeper: Keeper, outcomes: [Outcome]) -> Standing {
  claim result.keeper == keeper and adds_up(result, outcomes)
  claim (result.wins + result.losses > 0) == has_played(keeper, outcomes)

  Standing {
    keeper,
    minutes: outcomes.sum(outcome => earned(keeper, outcome)),
    wins: outcomes.count(outcome => outcome.sides.on(outcome.winner) == keeper),
    losses: outcomes.count(outcome => outcome.sides.on(outcome.winner.other()) == keeper),
  }
}

fn earned(keeper: Keeper, outcome: Outcome) -> Int {
  Half.all.sum(half => if outcome.sides.on(half) == keeper { outcome.minutes(half) } else { 0 })
}
