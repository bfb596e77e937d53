import random
import vectors { vec3 }
import ./cowlicks

test "tousled hair settles down to a few cowlicks, and stays in range" {
  var rng = random.new(each(0..3))
  var coat = Coat.along(_ => vec3(rng.normal(), rng.normal(), rng.normal()).normalize_or_zero())
  expect cowlicks.find(coat.lie()).size > 100

  for _ in 0..30 {
    coat.settle()
    expect coat.hairs.all(hair => hair.length() <= 1.0)
  }

  expect cowlicks.find(coat.lie()).size <= 4
}

test "the great cowlick stays where it is if nobody combs it" {
  at = globe.at_latitude(20.0, -80.0)
  var coat = Coat.with_great_cowlick(at, at.cross(vec3(0.0, 0.0, 1.0)))
  for _ in 0..20 { coat.settle() }

  [cowlick] = cowlicks.find(coat.lie()) else panic("it should be the only one")
  expect cowlick.kind == :great and globe.degrees_between(cowlick.at, at) < 8.0
}

test "two whorls gather themselves up if nobody combs them" {
  (at, toward) = (globe.at_latitude(0.0, -90.0), vec3(0.0, 0.0, 1.0))
  var coat = Coat.along(point => dipole(at, toward, point) + dipole(at * -1.0, toward, point) * 0.3)
  expect cowlicks.find(coat.lie()).map(found => found.kind) == [:whorl, :whorl]

  for _ in 0..8 { coat.settle() }
  expect cowlicks.find(coat.lie()).map(found => found.kind) == [:great]
}
