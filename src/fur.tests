import ./globe { Half }
import ./lineups { versus }
import ./viewer { glide_values }

expect unwind([170, -170, -10, 100, -100]) == [170, 190, 350, 460, 620]

test "in the middle of either map, east is drawn to the right and north is drawn upward" {
  half = each(Half.all)
  root = planet.roots.max_by(root => half.depth(root.at)) else panic("there are roots")
  expect bearing(root, 0).abs() <= 1
  expect (bearing(root, 900) + 90).abs() <= 1
}

test "a dash's color doesn't depend on how often it has spun" (bearing: i16) {
  expect color(bearing) == color(Int(bearing) + 360)
  expect color(bearing) != color(Int(bearing) + 45)
}

test "at every tick, each dash stands on its hair's root and lies as that hair did" {
  played = matches.play(versus(:doodle, :chase), 5)
  dashes = draw(played).lines().filter(line => line.starts_with("<g transform="))
  expect dashes.size == planet.roots.size
  for id, root in planet.roots {
    half: Half = if root.at.y < 0.0 { :west } else { :east }
    place = stage.xy(stage.pixel(half, half.to_map(root.at)))
    expect dashes[id].starts_with("<g transform='translate({place})'>")

    for tick, value in glide_values(dashes[id]) {
      frame = played.frames[(tick - film.dawn_tick).clamp(0, matches.legs_per_day)]
      drawn = value.to_int() else panic("a bearing is a number")
      expect (drawn - bearing(root, frame.lie.headings[id])) % 360 == 0
    }
  }
}
