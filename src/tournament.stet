// Every pairing from both sides, the standings, and the closest match.
import parallel
import ./globe { Half }
import ./keepers { Keeper }
import ./matches { Sides }
import ./scoring { Outcome }

pub data Standing { keeper: Keeper, minutes: Int, wins: Int, losses: Int }

// A keeper who's named twice still enters once.
pub fn fixtures(entrants: [Keeper]) -> List<Sides> {
  claim every sides: Sides {
    should_meet = sides.west != sides.east and entrants.has(sides.west) and entrants.has(sides.east)
    result.count(each => each == sides) == if should_meet { 1 } else { 0 }
  }

  var all = List<Sides>()
  for i, west in entrants {
    invariant every sides: Sides {
      all.count(each => each == sides)
        == if is_pairing(sides, entrants[..i], entrants) { 1 } else { 0 }
    }

    for j, east in entrants {
      invariant every sides: Sides {
        is_listed =
          is_pairing(sides, entrants[..i], entrants) or is_pairing(sides, [west], entrants[..j])
        all.count(each => each == sides) == if is_listed { 1 } else { 0 }
      }

      if west != east {
        all.push_unique(Sides { west, east })
        all.push_unique(Sides { west: east, east: west })
      }
    }
  }

  all
}

// Whether `sides` sets one of `these` against a different one of `those`, either way round.
spec fn is_pairing(sides: Sides, these: [Keeper], those: [Keeper]) -> Bool {
  sides.west != sides.east
    and (these.has(sides.west) and those.has(sides.east)
      or these.has(sides.east) and those.has(sides.west))
}

// The same seed gives every match the same dawn, and the same luck.
pub fn play_all(entrants: [Keeper], seed: Int) -> List<Outcome> {
  claim result.map(outcome => outcome.sides) == fixtures(entrants)

  parallel.map(fixtures(entrants), sides => scoring.judge(matches.play(sides, seed)))
}

// The match with the smallest margin. Among equals, it's the first with the most passes.
pub fn closest(outcomes: [Outcome]) -> Outcome {
  claim outcomes.has(result)
  claim every other in outcomes {
    (result.west - result.east).abs() <= (other.west - other.east).abs()
  }

  outcomes.min_by(outcome => (outcome.margin(), -outcome.passes)) else panic("nobody played")
}

// Most smooth time first, and then most wins.
pub fn standings(outcomes: [Outcome]) -> List<Standing> {
  var rows = Keeper.all.map(keeper => standing_of(keeper, outcomes))
  rows.retain(row => row.wins + row.losses > 0)
  rows.sort_by(row => (-row.minutes, -row.wins))
  rows
}

fn standing_of(keeper: Keeper, outcomes: [Outcome]) -> Standing {
  Standing {
    keeper,
    minutes: outcomes.sum(outcome => earned(keeper, outcome)),
    wins: outcomes.count(outcome => outcome.sides.on(outcome.winner) == keeper),
    losses: outcomes.count(outcome => outcome.sides.on(outcome.winner.other()) == keeper),
  }
}

fn earned(keeper: Keeper, outcome: Outcome) -> Int {
  if outcome.sides.west == keeper { return outcome.west }
  if outcome.sides.east == keeper { outcome.east } else { 0 }
}
