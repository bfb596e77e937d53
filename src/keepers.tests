import vectors { vec3 }
import ./angles
import ./guests { Rule }
import ./lineups { as_keeper, guest, twin_of }
import ./stand_ins { view_of }

type Tenths = Int where -13 <= it <= 13

fn choice(keeper: Resident, view: View, seed: Int = 0) -> Stroke {
  var whim = random.new(seed)
  keeper.choose(view, edit whim)
}

// How many hairs end up visibly turned, compared with leaving the coat alone.
fn hairs_turned(stroke: Stroke) -> Int {
  var combed = Coat.along(point => vec3(0.6, 0.0, 0.8).cross(point))
  var left_alone = copy combed
  for leg in 0..comb.legs_per_stroke {
    stroke.pull(edit combed, :west, leg)
    left_alone.settle()
  }

  (a, b) = (combed.lie().headings, left_alone.lie().headings)
  List.filled_by(a.size, id => angles.shortest(a[id] - b[id])).count(turn => turn.abs() > 100)
}

test "Esther brushes due east, on either half" (half: Half, seed: Int) {
  stroke = choice(:esther, view_of(half, [vec2(0.3, 0.3)]), seed)
  for leg in 0..comb.legs_per_stroke {
    (from, to) = (half.to_globe(stroke.path[leg]), half.to_globe(stroke.path[leg + 1]))
    expect from.z.is_near(to.z, 1e-9) and from.cross(to).z > 0.1
  }
}

test "Chase combs through the nearest tuft" {
  near = each(vec2(0.0, 0.0), vec2(-0.4, 0.3), vec2(0.1, -0.8))
  stroke = choice(:chase, view_of(each(Half.all), [vec2(0.9, 0.0), near, vec2(0.0, 1.5)]))
  (from, to) = (stroke.path[0], stroke.path[comb.legs_per_stroke])
  expect ((near - from).length() + (to - near).length()).is_near((to - from).length(), 1e-6)
}

test "Chase runs to the border after a tuft that's beyond it" {
  stroke = choice(:chase, view_of(:east, [vec2(0.0, 1.4), vec2(-1.2, 0.0)]))
  expect (stroke.path[comb.legs_per_stroke] - vec2(-0.97, 0.0)).length() < 1e-6
}

test "Echo makes the last stroke again, or a plain one if there's none" (touch: comb.Touch) {
  last = Stroke.straight(touch, vec2(0.1, 0.7), vec2(-0.3, 0.2))
  expect choice(:echo, view_of(:east, [vec2(0.0, 0.0)], last_stroke: last)) == last
  expect choice(:echo, view_of(:west, [vec2(0.0, 0.0)])) == opening_stroke()
}

test "Wisp barely touches a hair, where Chase turns a great many" {
  view = view_of(:west, [each(vec2(0.0, -0.6), vec2(-0.5, 0.2))])
  expect hairs_turned(choice(:wisp, view)) < 10
  expect hairs_turned(choice(:chase, view)) > 100
}

test "Mary makes the last stroke from its end to its start" {
  (from, to) = (vec2(0.5, 0.0), vec2(-0.5, 0.25))
  view = view_of(:east, [vec2(0.0, 0.0)], last_stroke: Stroke.straight(:light, from, to))
  expect choice(:mary, view) == Stroke.straight(:light, to, from)
}

test "Doodle's strokes bend right round" (seed: Int) {
  path = choice(:doodle, view_of(:west, [vec2(0.0, 0.0)]), seed).path
  expect (path[1] - path[0]).dot(path[4] - path[3]) < 0.0
}

test "Sage prefers a stroke with the grain to one that raises a tuft" {
  // The cowlick is in the west, and the east's hair all runs north.
  view = view_of(:east, [])
  north = opening_stroke()
  expect best_of([north.reversed(), north], view) == north
  expect best_of([north, north.reversed()], view) == north
}

test "every keeper has a stroke that moves, wherever the tuft is" (
  keeper: Resident,
  half: Half,
  x: Tenths,
  y: Tenths,
  seed: Int,
) {
  stroke = choice(keeper, view_of(half, [vec2(F64(x), F64(y)) * 0.1]), seed)
  expect stroke.path.all(step => step.length() < 1.0)
  expect (stroke.path[1] - stroke.path[0]).length() > 0.01
}

test "when they open a match, Echo combs north through the middle, and Mary south" {
  (keeper, northward) = each((Resident.echo, 1.0), (Resident.mary, -1.0))
  stroke = choice(keeper, view_of(:west, [vec2(0.3, 0.3)]))
  expect stroke.touch == :firm and stroke.path[2] == vec2(0.0, 0.0)
  for leg in 0..comb.legs_per_stroke {
    step = stroke.path[leg + 1] - stroke.path[leg]
    expect step.x == 0.0 and step.y * northward > 0.0
  }
}

test "Sage makes the best of her three ideas, judged from her own half" (half: Half, seed: Int) {
  view = view_of(half, [vec2(0.0, 0.0)])
  var whim = random.new(seed)
  ideas = List.filled_by(3, _ => sweep(edit whim))
  made = choice(:sage, view, seed)
  expect ideas.has(made)
  expect ideas.all(idea => deepest_tuft_after(made, view) <= deepest_tuft_after(idea, view))
}

fn deepest_tuft_after(stroke: Stroke, view: View) -> F64 {
  var coat = copy view.coat
  for leg in 0..comb.legs_per_stroke { stroke.pull(edit coat, view.half, leg) }
  inward = if view.half == :west { -1.0 } else { 1.0 }
  cowlicks.find(coat.lie()).map(found => found.at.y * inward).max() else panic("there's a cowlick")
}

test "each of the seven is taken for themselves, and so is their twin" {
  resident = each(Resident.all)
  keeper = each(Keeper.resident(resident), twin_of(resident))
  expect keeper.taken_for() == resident
}

test "no other guest is taken for one of the seven" {
  middle = guests.Place { x: 0, y: 0 }
  other = each(
    guest([:like(:sage), :like(:mary)]),
    guest([:like(:sage), :like(:sage)]),
    guest([:like(:sage)], [Rule { conditions: [:ahead], moves: [:like(:sage)] }]),
    guest([:straight(guests.Line { touch: :firm, from: middle, to: middle, is_at_tuft: false })]),
  )

  expect as_keeper(other).taken_for() is none
}
