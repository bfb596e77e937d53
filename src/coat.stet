// The planet's hair, and how it settles when it's left alone.
import vectors { Vec2, Vec3, vec2 }
import ./angles { Heading }
import ./globe { Point }
import ./planet { Seam, planet, root_count }

// How far each of the great cowlick's two eyes is from its middle.
const eye_degrees = 6.0

// Each time the coat settles, hairs lean on their neighbors this often, and this hard. Above 1/6
// they would overshoot, since a hair has six neighbors.
const settling_passes = 4
const lean = 0.16

// The share of its firmness that a hair keeps. Fresh strokes outweigh stale ones, which is what
// lets a keeper push back a cowlick that the other has pressed into their half.
const firmness_kept = 0.85

// How far the hair creeps back toward a great cowlick, each time that it settles.
const homesickness = 0.55

// The way that a hair points, with x to the east and y to the north. Its length is how firmly it's
// set, from 0 for loose to 1 for just combed.
pub type Hair = Vec2<F64>

// One hair for each of the planet's roots.
pub data Coat { hairs: [Hair; root_count] }

// What can be seen of a coat, which is the way that each hair points.
pub data Lie { headings: [Heading; root_count] }

// Lays each hair along `flow`, which gives a direction for every point.
pub fn Coat.along(flow: fn(Point) -> Vec3<F64>) -> Coat {
  var hairs: [Hair; root_count] = [Vec2.zero(); root_count]
  for id, root in planet.roots { hairs[id] = root.flatten(flow(root.at)) }
  Coat { hairs }
}

// A coat that's smooth everywhere but `at`, where the great cowlick lies along `toward`. Its two
// eyes are a little apart, since hairs this sparse would show a single point as a tangle.
pub fn Coat.with_great_cowlick(at: Point, toward: Vec3<F64>) -> Coat {
  spread = (eye_degrees.to_radians() / 2.0).tan().powi(2)
  Coat.along(point => dipole(at, toward, point) + dipole(at * -1.0, toward, point) * spread)
}

// The flow that leaves `pole` along `toward`, and comes back to it from behind.
fn dipole(pole: Point, toward: Vec3<F64>, point: Point) -> Vec3<F64> {
  (toward * (1.0 - point.dot(pole)) + (pole - point) * point.dot(toward)) * 0.5
}

// Each seam's drift, as a cosine and a sine.
const drifts: List<Vec2<F64>> = planet.seams.map(seam => {
  vec2(angles.to_radians(seam.drift).cos(), angles.to_radians(seam.drift).sin())
})

pub fn Coat.settle(edit self) {
  for _ in 0..settling_passes { @lean_on_neighbors() }
  @creep_home()
  for edit hair in @hairs { hair = hair * firmness_kept }
}

// Every hair leans toward its neighbors, so firm ones sway loose ones.
fn Coat.lean_on_neighbors(edit self) {
  before = copy @hairs
  for id, seam in planet.seams {
    drift = drifts[id]
    pull = (before[seam.from].rotate(drift) - before[seam.to]) * lean
    @hairs[seam.to] += pull
    @hairs[seam.from] -= pull.rotate(vec2(drift.x, -drift.y))
  }
}

// The hair grew as one great cowlick, and creeps toward whichever one is most like the way that it
// lies now. This is what draws whorls together again.
fn Coat.creep_home(edit self) {
  var sweep = Vec3<F64>.zero(), spin = Vec3<F64>.zero()
  for id, root in planet.roots {
    hair = root.east * @hairs[id].x + root.north * @hairs[id].y
    sweep += hair
    spin += root.at.cross(hair)
  }

  // A great cowlick's hair sweeps one way and spins about another, equally hard and at right
  // angles to it and to each other. A coat that only sweeps or only spins is no nearer any one.
  at = spin.cross(sweep).normalize() else return
  toward = (sweep + at.cross(spin)) * (1.5 / F64(root_count))
  home = Coat.with_great_cowlick(at, toward)
  for id, edit hair in @hairs { hair = hair.mix(home.hairs[id], homesickness) }
}

pub fn Coat.lie(self) -> Lie {
  var headings: [Heading; root_count] = [0; root_count]
  for id, hair in @hairs { headings[id] = angles.heading_along(hair) }
  Lie { headings }
}

// How far the hair turns counterclockwise from one end of the seam to the other, give or take
// whole turns.
pub fn Lie.twist(self, seam: Seam) -> Int { @headings[seam.to] - @headings[seam.from] - seam.drift }
