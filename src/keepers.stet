// The keepers, and how each one chooses a stroke.
import vectors { vec2 }
import ./comb { Stroke }
import ./cowlicks { Cowlick }
import ./globe { Half, Spot }

pub table Keeper | title: Str | habit: Str {
  esther         | "Esther"   | "always brushes east"
  chase          | "Chase"    | "chases the nearest tuft"
  echo           | "Echo"     | "copies the last stroke"
  wisp           | "Wisp"     | "barely touches a hair"
}

// What a keeper knows when their turn comes.
pub data View {
  half: Half,
  round: Size,  // How many strokes this keeper has made today.
  cowlicks: List<Cowlick>,
  last_stroke: Stroke?,  // The other keeper's, on the other keeper's map.
}

pub fn Keeper.choose(self, view: View) -> Stroke {
  match self {
    :esther => brush_east(view.round)
    :chase => run_at(nearest_tuft(view))
    :echo => view.last_stroke else opening_stroke()
    :wisp => pat(nearest_tuft(view))
  }
}

fn nearest_tuft(view: View) -> Spot {
  view.half.to_map(cowlicks.nearest(view.cowlicks, view.half).at)
}

// For a keeper who answers the last stroke, when there hasn't been one.
fn opening_stroke() -> Stroke { Stroke.straight(:firm, vec2(0.0, -0.5), vec2(0.0, 0.5)) }

// One row of latitude after another, like mowing a lawn.
fn brush_east(round: Size) -> Stroke {
  rows = [0.0, 25.0, 50.0, -50.0, -25.0]
  latitude = rows[round % rows.size]

  // Both maps are drawn alike, so a row of the east half serves for either.
  Stroke.along(:firm, progress => {
    Half.east.to_map(globe.at_latitude(latitude, 30.0 + 120.0 * progress))
  })
}

// Takes a run-up, and combs through the tuft toward the border. If the tuft is already over the
// border, the run ends there.
fn run_at(tuft: Spot) -> Stroke {
  outward = tuft.normalize() else vec2(1.0, 0.0)
  finish = min(tuft.length() + 0.5, 1.0)
  Stroke.straight(:firm, outward * (finish - 1.2), outward * finish)
}

// A tiny stroke toward the tuft, from a polite distance.
fn pat(tuft: Spot) -> Stroke {
  outward = tuft.normalize() else vec2(1.0, 0.0)
  finish = min(tuft.length(), 1.0) - 0.25
  Stroke.straight(:light, outward * (finish - 0.15), outward * finish)
}
