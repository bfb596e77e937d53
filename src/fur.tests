import ./globe { Half }

expect unwind([170, -170, -10, 100, -100]) == [170, 190, 350, 460, 620]

test "in the middle of either map, east is drawn to the right and north is drawn upward" {
  half = each(Half.all)
  root = planet.roots.max_by(root => half.depth(root.at)) else panic("there are roots")
  expect bearing(root, 0).abs() <= 1
  expect (bearing(root, 900) + 90).abs() <= 1
}

test "a dash's color doesn't depend on how often it has spun" (bearing: i16) {
  expect color(bearing) == color(Int(bearing) + 360)
  expect color(bearing) != color(Int(bearing) + 45)
}
