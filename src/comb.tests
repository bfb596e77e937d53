import vectors { vec2, vec3 }
import ./angles
import ./cowlicks

type Tenths = Int where -30 <= it <= 30

fn spot(tenths: (Tenths, Tenths)) -> Spot { vec2(F64(tenths.0), F64(tenths.1)) * 0.1 }

fn make(stroke: Stroke, edit coat: Coat, half: Half) {
  for leg in 0..legs_per_stroke { stroke.pull(edit coat, half, leg) }
}

fn kinds(coat: Coat) -> List<cowlicks.Kind> { cowlicks.find(coat.lie()).map(found => found.kind) }

fn great_cowlick_in_the_west() -> Coat {
  Coat.with_great_cowlick(vec3(0.0, -1.0, 0.0), vec3(0.0, 0.0, 1.0))
}

test "a firm stroke lays the hair under it the way that it went" {
  half = each(Half.all)
  (to, heading) = each((vec2(0.5, 0.0), 0), (vec2(0.0, 0.5), 900), (vec2(-0.5, 0.0), 1800))
  var coat = great_cowlick_in_the_west()
  make(Stroke.straight(:firm, to * -1.0, to), edit coat, half)

  under = half.to_globe(to * 0.5)
  id = planet.roots.find_max_by(root => root.at.dot(under)) else panic("there are roots")
  expect angles.shortest(coat.lie().headings[id] - heading).abs() < 150
}

test "the comb turns no hair that's out of its reach" (touch: Touch) {
  var combed = great_cowlick_in_the_west(), left_alone = great_cowlick_in_the_west()
  Stroke.straight(touch, vec2(0.0, 0.0), vec2(0.4, 0.0)).pull(edit combed, :west, 0)
  left_alone.settle()

  expect combed != left_alone
  for id, root in planet.roots {
    if globe.degrees_between(root.at, Half.west.to_globe(vec2(0.05, 0.0))) > touch.reach + 4.5 {
      expect combed.hairs[id] == left_alone.hairs[id]
    }
  }
}

test "combing splits the great cowlick, and more combing drives it to the far side" {
  stroke = Stroke.straight(:firm, vec2(0.0, -0.3), vec2(0.0, 0.3))
  var coat = great_cowlick_in_the_west()
  make(stroke, edit coat, :west)
  expect kinds(coat) == [:whorl, :whorl]

  for _ in 0..12 { make(stroke, edit coat, :west) }
  expect cowlicks.is_smooth(cowlicks.find(coat.lie()), :west)
}

test "any stroke stays on its keeper's half, and keeps the hair in range" (
  half: Half,
  touch: Touch,
  from: (Tenths, Tenths),
  to: (Tenths, Tenths),
) {
  stroke = Stroke.straight(touch, spot(from), spot(to))
  expect stroke.path.all(step => globe.half_at(half.to_globe(step)) == half)

  var coat = great_cowlick_in_the_west()
  make(stroke, edit coat, half)
  expect coat.hairs.all(hair => hair.length() < 1.01)
}

test "a keeper at the very end of their reach is still on their own half" {
  for half in Half.all {
    for degrees in 0..360 {
      radians = F64(degrees).to_radians()
      step = within_reach(vec2(radians.cos(), radians.sin()) * 2.0)
      expect half.depth(half.to_globe(step)) > 0.04
    }
  }
}

test "each leg turns only the hair beside that leg, and near the border it reaches over" {
  (half, leg) = (each(Half.all), each(0..legs_per_stroke))
  stroke = Stroke.straight(:firm, vec2(0.9, -0.3), vec2(0.9, 0.3))
  var combed = great_cowlick_in_the_west(), left_alone = great_cowlick_in_the_west()
  stroke.pull(edit combed, half, leg)
  left_alone.settle()

  middle = half.to_globe(stroke.path[leg].mix(stroke.path[leg + 1], 0.5))
  var halves_touched = Set<Half>()
  for id, root in planet.roots {
    away = globe.degrees_between(root.at, middle)
    is_turned = combed.hairs[id] != left_alone.hairs[id]
    if away < 27.0 { expect is_turned }
    if away > 32.0 { expect not is_turned }
    if is_turned { halves_touched.add(globe.half_at(root.at)) }
  }

  expect halves_touched.size == 2
}

test "a leg that goes nowhere turns no hair, even if it was only the rim that stopped it" {
  (from, to) = each(
    (vec2(0.3, -0.7), vec2(0.3, -0.7)),
    (vec2(0.7, 0.7), vec2(1.0, 1.0)),
    (vec2(-1.0, 0.6), vec2(-0.85, 0.51)),
    (vec2(0.6, -0.8), vec2(0.75, -1.0)),
  )

  var combed = great_cowlick_in_the_west(), left_alone = great_cowlick_in_the_west()
  make(Stroke.straight(:firm, from, to), edit combed, :west)
  for _ in 0..legs_per_stroke { left_alone.settle() }
  expect combed == left_alone
}

test "the shortest of legs along the rim still turns the hair" {
  var combed = great_cowlick_in_the_west(), left_alone = great_cowlick_in_the_west()
  Stroke.straight(:firm, vec2(1.0, 0.99), vec2(0.99, 0.98)).pull(edit combed, :west, 0)
  left_alone.settle()
  expect combed != left_alone
}
