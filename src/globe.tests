type Percent = Int where -70 <= it <= 70

test "a spot on a map is on that half, and maps back" (half: Half, x: Percent, y: Percent) {
  spot = vec2(F64(x), F64(y)) * 0.01
  point = half.to_globe(spot)
  expect half_at(point) == half
  expect point.length().is_near(1.0, 1e-9)
  expect (half.to_map(point) - spot).length() < 1e-9
}

test "north is up and east is to the right on both maps" {
  (half, longitude) = each((Half.west, -90.0), (Half.east, 90.0))
  expect (half.to_map(at_latitude(45.0, longitude)) - vec2(0.0, 0.5)).length() < 1e-9
  expect (half.to_map(at_latitude(0.0, longitude + 45.0)) - vec2(0.5, 0.0)).length() < 1e-9
}

test "the other half lies outside the map's rim" {
  expect (Half.west.to_map(at_latitude(0.0, 9.0)) - vec2(1.1, 0.0)).length() < 1e-9
}

expect degrees_between(at_latitude(80.0, 0.0), at_latitude(80.0, 180.0)).is_near(20.0, 1e-9)
