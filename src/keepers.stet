// The keepers, and how each one chooses a stroke.
import math { pi }
import random { Rng }
import vectors { vec2 }
import ./coat { Coat }
import ./comb { Stroke }
import ./cowlicks { Cowlick }
import ./globe { Half, Spot }
import ./guests { Guest, Move }

// The seven who live on the planet.
pub table Resident | title: Str | habit: Str {
  esther           | "Esther"   | "always brushes east"
  chase            | "Chase"    | "chases the nearest tuft"
  echo             | "Echo"     | "copies the last stroke"
  wisp             | "Wisp"     | "barely touches a hair"
  mary             | "Mary"     | "combs the last stroke backward"
  doodle           | "Doodle"   | "draws curls wherever she likes"
  sage             | "Sage"     | "thinks of three strokes, and makes the best"
}

// A guest may have any number of rules, so all of their matches share one copy.
pub type Keeper = resident(Resident) | guest(Frozen<Guest>)

pub table Keeper.title(self) -> Str {
  :resident(resident) => resident.title
  :guest(guest)       => guest.name
}

pub table Keeper.habit(self) -> Str {
  :resident(resident) => resident.habit
  :guest(guest)       => guest.habit
}

// Where order settles a tie, the lower number comes first.
pub table Keeper.seniority(self) -> Int {
  :resident(resident) => Int(resident)
  :guest(guest)       => Resident.all.size + guest.number
}

pub fn Keeper.is_called(self, name: Str) -> Bool { @title().equals_no_case_ascii(name) }

// Which of the seven an opponent takes this keeper for. A guest whose only rule is
// `always: like sage` has to score just what Sage would, so nobody may tell the two apart.
pub fn Keeper.taken_for(self) -> Resident? {
  claim every one: Resident {
    is_twin = self is :guest(guest) and guest.rules.is_empty() and guest.always == [Move.like(one)]
    (result == one) == (self == :resident(one) or is_twin)
  }

  match self {
    :resident(resident) => resident
    :guest(guest) if guest.rules.is_empty() and guest.always is [:like(resident)] => resident
    :guest(_) => none
  }
}

// What a keeper knows when their turn comes.
pub data View {
  half: Half,
  coat: Coat,
  cowlicks: List<Cowlick>,
  last_stroke: Stroke?,  // The other keeper's, on the other keeper's map.
  strokes_made: Size,    // By this keeper, in this match.
  lead: Int,             // This keeper's minutes so far, less the other's.
  opponent: Resident?,   // Which of the seven the other keeper is taken for, if any.
}

pub fn Keeper.choose(self, view: View, edit whim: Rng) -> Stroke {
  match self {
    :resident(resident) => resident.choose(view, edit whim)
    :guest(guest) => guest.choose(view, edit whim)
  }
}

// `whim` keeps the keepers from falling into a rut, and making the same two strokes all day.
pub fn Resident.choose(self, view: View, edit whim: Rng) -> Stroke {
  match self {
    :esther => brush_east(edit whim)
    :chase => run_at(nearest_tuft(view), edit whim)
    :echo => view.last_stroke else opening_stroke()
    :wisp => pat(nearest_tuft(view), edit whim)
    :mary => (view.last_stroke else opening_stroke()).reversed()
    :doodle => curl(edit whim)
    :sage => best_of(List.filled_by(3, _ => sweep(edit whim)), view)
  }
}

pub fn nearest_tuft(view: View) -> Spot {
  view.half.to_map(cowlicks.nearest(view.cowlicks, view.half).at)
}

// For a keeper who answers the last stroke, when there hasn't been one.
fn opening_stroke() -> Stroke { Stroke.straight(:firm, vec2(0.0, -0.5), vec2(0.0, 0.5)) }

fn give_or_take(most: F64, edit whim: Rng) -> F64 { (2.0 * whim.float() - 1.0) * most }

fn unit(radians: F64) -> Spot { vec2(radians.cos(), radians.sin()) }

// The way from the middle of the map toward `tuft`, give or take a little.
fn roughly_toward(tuft: Spot, edit whim: Rng) -> Spot {
  (tuft.normalize() else unit(0.0)).rotate(unit(give_or_take(0.8, edit whim)))
}

fn brush_east(edit whim: Rng) -> Stroke {
  latitude = give_or_take(55.0, edit whim)
  start = 35.0 + give_or_take(25.0, edit whim)

  // Both maps are drawn alike, so a row of the east half serves for either.
  Stroke.along(:firm, progress => {
    Half.east.to_map(globe.at_latitude(latitude, start + 110.0 * progress))
  })
}

// Takes a run-up, and combs through the tuft toward the border. If the tuft is already over the
// border, the run ends there.
fn run_at(tuft: Spot, edit whim: Rng) -> Stroke {
  way = roughly_toward(tuft, edit whim)
  target = comb.within_reach(tuft)
  past = min(comb.footing - target.length(), 0.5)
  Stroke.straight(:firm, target - way * (1.1 - past), target + way * past)
}

// A tiny stroke toward the tuft, from a polite distance.
fn pat(tuft: Spot, edit whim: Rng) -> Stroke {
  way = roughly_toward(tuft, edit whim)
  target = comb.within_reach(tuft)
  Stroke.straight(:light, target - way * 0.45, target - way * 0.3)
}

// Half of a circle, anywhere and either way round.
fn curl(edit whim: Rng) -> Stroke {
  center = vec2(give_or_take(0.4, edit whim), give_or_take(0.4, edit whim))
  start = give_or_take(pi, edit whim)
  turn = if whim.chance(0.5) { pi } else { -pi }
  Stroke.along(:firm, progress => center + unit(start + turn * progress) * 0.38)
}

// A straight stroke in any direction, somewhere near the middle.
fn sweep(edit whim: Rng) -> Stroke {
  center = vec2(give_or_take(0.3, edit whim), give_or_take(0.3, edit whim))
  way = unit(give_or_take(pi, edit whim))
  Stroke.straight(:firm, center - way * 0.5, center + way * 0.5)
}

fn best_of(ideas: [Stroke], view: View) -> Stroke {
  ideas.min_by(idea => trouble_after(idea, view)) else panic("there's at least one idea")
}

// How deep in the keeper's half the nearest cowlick would be, if they made this stroke.
fn trouble_after(stroke: Stroke, view: View) -> F64 {
  var imagined = copy view.coat
  for leg in 0..comb.legs_per_stroke { stroke.pull(edit imagined, view.half, leg) }
  view.half.depth(cowlicks.nearest(cowlicks.find(imagined.lie()), view.half).at)
}
