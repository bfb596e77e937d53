// The planet's hair. Every hair lies flat, so all that it has is a heading.
import vectors { Vec3 }
import ./angles { Heading }
import ./globe { Point }
import ./planet { Seam, planet, root_count }

// How far each of the great cowlick's two eyes is from its middle.
const eye_degrees = 6.0

// One heading for each of the planet's roots.
pub data Coat { hairs: [Heading; root_count] }

// Lays each hair along `flow`, which gives a direction for every point.
pub fn Coat.along(flow: fn(Point) -> Vec3<F64>) -> Coat {
  var hairs: [Heading; root_count] = [0; root_count]
  for id, root in planet.roots { hairs[id] = root.heading(flow(root.at)) }
  Coat { hairs }
}

// A coat that's smooth everywhere but `at`, where the great cowlick lies along `toward`. Its two
// eyes are a little apart, since hairs this sparse would show a single point as a tangle.
pub fn Coat.with_great_cowlick(at: Point, toward: Vec3<F64>) -> Coat {
  spread = (eye_degrees.to_radians() / 2.0).tan().powi(2)
  Coat.along(point => dipole(at, toward, point) + dipole(at * -1.0, toward, point) * spread)
}

// The flow that leaves `pole` along `toward`, and comes back to it from behind.
fn dipole(pole: Point, toward: Vec3<F64>, point: Point) -> Vec3<F64> {
  toward * (1.0 - point.dot(pole)) + (pole - point) * point.dot(toward)
}

// How far the hair turns counterclockwise from one end of the seam to the other, give or take
// whole turns.
pub fn Coat.twist(self, seam: Seam) -> Int { @hairs[seam.to] - @hairs[seam.from] - seam.drift }
