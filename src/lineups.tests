// Who plays, for the tests that need a match.
import ./guests { Guest, Moves, Rule }
import ./keepers { Resident }
import ./matches { Sides }

pub fn versus(west: Resident, east: Resident) -> Sides {
  Sides { west: :resident(west), east: :resident(east) }
}

pub fn guest(always: Moves, rules: [Rule] = []) -> Guest {
  Guest { number: 0, name: "Nora", habit: "mows", rules, always }
}
