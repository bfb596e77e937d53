// Who plays, for the tests that need a match.
import ./keepers { Resident }
import ./matches { Sides }

pub fn versus(west: Resident, east: Resident) -> Sides {
  Sides { west: :resident(west), east: :resident(east) }
}
