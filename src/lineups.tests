// Who plays, for the tests that need a match.
import ./guests { Guest, Moves, Name, Rule }
import ./keepers { Keeper, Resident }
import ./matches { Sides }

pub fn versus(west: Resident, east: Resident) -> Sides {
  Sides { west: :resident(west), east: :resident(east) }
}

pub fn guest(always: Moves, rules: [Rule] = []) -> Guest {
  Guest { number: 0, name: "Nora", habit: "mows", rules, always }
}

pub fn as_keeper(guest: Guest) -> Keeper { :guest(Frozen.of(guest)) }

// A guest whose only rule is to be like this resident.
pub fn twin_of(resident: Resident, name: Name = "Nora") -> Keeper {
  as_keeper(Guest { ..guest([:like(resident)]), name })
}
