// Points on the planet, its two halves, and the round map on which each half is seen.
import math { pi }
import vectors { Vec2, Vec3, vec2, vec3 }

// A unit vector. The north pole is at z = 1, and the middle of the east half at y = 1.
pub type Point = Vec3<F64>

// A place on one half's map, with x to the east and y to the north. The half fills the circle of
// radius 1, and the other half lies around it. Distances from the middle are true to scale.
pub type Spot = Vec2<F64>

pub table Half | facing: F64 {
  west         | -1.0
  east         | 1.0
}

pub fn Half.other(self) -> Half {
  if self == :west { :east } else { :west }
}

pub fn half_at(point: Point) -> Half {
  if point.y < 0.0 { :west } else { :east }
}

// 1 at the middle of this half, 0 on the border, and -1 at the middle of the other.
pub fn Half.depth(self, point: Point) -> F64 { @facing * point.y }

pub fn Half.to_globe(self, spot: Spot) -> Point {
  angle = spot.length() * pi / 2.0
  across = spot.normalize_or_zero() * angle.sin()
  vec3(-@facing * across.x, @facing * angle.cos(), across.y)
}

pub fn Half.to_map(self, point: Point) -> Spot {
  across = vec2(-@facing * point.x, point.z)
  angle = across.length().atan2(@facing * point.y)
  across.normalize_or_zero() * (angle * 2.0 / pi)
}

// The distance over the surface, in degrees.
pub fn degrees_between(a: Point, b: Point) -> F64 {
  a.cross(b).length().atan2(a.dot(b)).to_degrees()
}

// The point on the surface that's straight above `inside`.
pub fn surface_above(inside: Vec3<F64>) -> Point {
  inside.normalize() else panic("no one point is above the planet's core")
}

pub fn at_latitude(latitude: F64, longitude: F64) -> Point {
  around = latitude.to_radians().cos()
  (x, y) = (longitude.to_radians().cos(), longitude.to_radians().sin())
  vec3(around * x, around * y, latitude.to_radians().sin())
}
