// Cowlicks and views that are made up, for the tests that don't play a match to get them.
import vectors { vec3 }
import ./coat { Coat }
import ./comb { Stroke }
import ./cowlicks { Cowlick, Kind }
import ./globe { Half, Point, Spot }
import ./keepers { View }

// It wasn't found in any hair, so its eyes mean nothing.
pub fn cowlick_at(kind: Kind, at: Point) -> Cowlick {
  Cowlick { kind, half: globe.half_at(at), at, eyes: [0, 0] }
}

// A keeper sees a whorl at each of these spots on their map. The coat doesn't follow them, and
// always has the great cowlick in the middle of the west.
pub fn view_of(half: Half, tufts: [Spot], lead: Int = 0, last_stroke: Stroke? = none) -> View {
  whorls = tufts.map(tuft => cowlick_at(:whorl, half.to_globe(tuft)))
  coat = Coat.with_great_cowlick(vec3(0.0, -1.0, 0.0), vec3(0.0, 0.0, 1.0))
  View { half, coat, cowlicks: whorls, last_stroke, strokes_made: 0, lead, opponent: none }
}
