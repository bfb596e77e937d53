// A comb stroke, and what it does to the hair.
import ./coat { Coat }
import ./globe { Half, Point, Spot }
import ./planet { planet }

// A stroke is made in this many legs, and the coat settles a little during each.
pub const legs_per_stroke = 4
pub type Leg = Int where 0 <= it < legs_per_stroke

// The comb presses this many times along a leg, so that it leaves no gaps.
const presses_per_leg = 3

// How near the rim of their map a keeper may stand.
pub const footing = 0.97

// Steps that are pulled in to one place on the rim can be this far apart, from rounding alone.
const rounding = 1e-12

// `reach` is in degrees. `grip` is how much of a hair's old lie is combed out by one press.
pub table Touch | reach: F64 | grip: F64 {
  firm          | 28.0       | 0.3
  light         | 10.0       | 0.03
}

// The path is on the map of whoever makes the stroke, so it can be made on either half.
pub type Stroke { pub readonly path: [Spot; legs_per_stroke + 1], pub readonly touch: Touch }
  // No step of it leaves that half, which fills the circle of radius 1.
  claim every step in @path { step.length() < 1.0 }

// The nearest that a keeper can get to `spot`.
pub fn within_reach(spot: Spot) -> Spot {
  require spot.x.abs() <= 1e6 and spot.y.abs() <= 1e6

  claim result.length() < 1.0

  // A spot that they can stand on isn't moved.
  claim if spot.length() <= footing { identical(result, spot) }

  if spot.length() > footing { spot * (footing / spot.length()) } else { spot }
}

// Follows `route` from 0 to 1. Where that would leave the keeper's half, it follows the border.
pub fn Stroke.along(touch: Touch, route: fn(F64) -> Spot) -> Stroke {
  var path = [within_reach(route(0.0)); legs_per_stroke + 1]
  for i in 1..=legs_per_stroke {
    invariant every step in path { step.length() < 1.0 }

    path[i] = step_from(path[i - 1], within_reach(route(F64(i) / F64(legs_per_stroke))))
  }

  Stroke { path, touch }
}

// A leg has to go exactly nowhere, or the comb would turn the hair whichever way it rounded.
fn step_from(last: Spot, next: Spot) -> Spot {
  claim identical(result, last) or identical(result, next)

  if (next - last).length() < rounding { last } else { next }
}

pub fn Stroke.straight(touch: Touch, from: Spot, to: Spot) -> Stroke {
  Stroke.along(touch, progress => from.mix(to, progress))
}

pub fn Stroke.reversed(self) -> Stroke {
  var path = @path
  path.reverse()
  Stroke { path, touch: @touch }
}

// Makes one leg of the stroke, on `half`. Near the border, the comb reaches over it.
pub fn Stroke.pull(self, edit coat: Coat, half: Half, leg: Leg) {
  coat.settle()
  (from, to) = (half.to_globe(@path[leg]), half.to_globe(@path[leg + 1]))
  axis = from.cross(to).normalize() else return  // A comb that isn't moving turns no hair.
  for i in 0..presses_per_leg {
    at = globe.surface_above(from.mix(to, (F64(i) + 0.5) / F64(presses_per_leg)))
    press(edit coat, at, axis, @touch)
  }
}

// Turns the hairs around `at` the way that the comb is going, which is around `axis`.
fn press(edit coat: Coat, at: Point, axis: Point, touch: Touch) {
  edge = touch.reach.to_radians().cos()
  for id, root in planet.roots {
    nearness = (root.at.dot(at) - edge) / (1.0 - edge)
    if nearness > 0.0 {
      combed = root.flatten(axis.cross(root.at))
      coat.hairs[id] = coat.hairs[id].mix(combed, touch.grip * nearness)
    }
  }
}
