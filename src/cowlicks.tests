import math { tau }
import random
import vectors { vec3 }
import ./coat { Coat }
import ./globe { at_latitude, degrees_between }
import ./lineups { versus }
import ./matches
import ./stand_ins { cowlick_at }

fn has_near(found: [Cowlick], kind: Kind, at: Point) -> Bool {
  found.any(cowlick => cowlick.kind == kind and degrees_between(cowlick.at, at) < 8.0)
}

fn tousled(seed: Int) -> Lie {
  var rng = random.new(seed)
  Coat.along(_ => vec3(rng.normal(), rng.normal(), rng.normal())).lie()
}

test "hair that circles an axis has a whorl at each end of it" {
  axis = each(vec3(0.0, 0.0, 1.0), at_latitude(30.0, 70.0), at_latitude(-5.0, -120.0))
  found = find(Coat.along(point => axis.cross(point)).lie())
  expect found.size == 2
  expect has_near(found, :whorl, axis) and has_near(found, :whorl, axis * -1.0)
}

test "hair that runs downhill has whorls at two peaks and two pits, and partings at two passes" {
  found = find(Coat.along(point => vec3(point.x, 0.0, -point.z)).lie())
  expect found.size == 6
  for side in [-1.0, 1.0] {
    expect has_near(found, :whorl, vec3(side, 0.0, 0.0))
    expect has_near(found, :whorl, vec3(0.0, 0.0, side))
    expect has_near(found, :parting, vec3(0.0, side, 0.0))
  }
}

test "the great cowlick is found where it was put, and the other half is smooth" {
  at = at_latitude(each(-50.0, 0.0, 35.0), each(-90.0, 50.0))
  found = find(Coat.with_great_cowlick(at, at.cross(vec3(0.0, 0.6, 0.8))).lie())
  expect found.size == 1 and has_near(found, :great, at)
  expect not is_smooth(found, globe.half_at(at)) and is_smooth(found, globe.half_at(at).other())
}

test "two whorls gather only if they're close, and on one half" {
  (longitude, do_gather) = each((40.0, true), (42.0, false), (-5.0, false))
  whorls = [at_latitude(0.0, 5.0), at_latitude(0.0, longitude)].map(at => cowlick_at(:whorl, at))

  expect nearest_whorls(whorls) == if do_gather { (0, 1) } else { none }
}

// The same hair, on a planet that has made half a turn about its poles.
fn half_turned(lie: Lie) -> Lie {
  var turned = copy lie
  for id, root in planet.roots {
    opposite = vec3(-root.at.x, -root.at.y, root.at.z)
    twin = planet.roots.find_max_by(other => other.at.dot(opposite)) else panic("there are roots")
    turned.headings[twin] = lie.headings[id]
  }

  turned
}

test "a stray whorl doesn't take an eye from the great cowlick, on either half" {
  // Here two whorls are 8 degrees apart, and a third is nearly 36 degrees from one of them.
  lie = matches.play(versus(:esther, :echo), 130).frames[34].lie
  found = find(if each(false, true) { half_turned(lie) } else { lie })
  [great] = found.filter(cowlick => cowlick.kind == :great) else panic("there should be one")
  expect degrees_between(planet.patches[great.eyes[0]].at, planet.patches[great.eyes[1]].at) < 9.0
}

test "even tousled hair totals two" (seed: Int) {
  found = find(tousled(seed))
  expect found.size > 100
  expect found.sum(cowlick => cowlick.kind.count) == 2
}

// This walks around each patch in space, with none of the drifts and compass windings.
test "windings agree with a plain walk around each patch" (seed: Int) {
  lie = tousled(seed)
  var walked = List.filled(patch_count, 0.0), is_too_close_to_call = Set<Int>()
  for seam in planet.seams {
    from = planet.roots[seam.from].direction(lie.headings[seam.from])
    to = planet.roots[seam.to].direction(lie.headings[seam.to])
    for (id, a, b) in [(seam.left, from, to), (seam.right, to, from)] {
      up = planet.patches[id].at
      turn = a.cross(b).dot(up).atan2(a.dot(b) - a.dot(up) * b.dot(up))
      walked[id] += turn / tau

      // Hairs that are all but opposite could be said to turn either way.
      if turn.abs() > 3.13 { is_too_close_to_call.add(id) }
    }
  }

  expect is_too_close_to_call.size < 60
  for id, winding in windings(lie) {
    expect is_too_close_to_call.has(id) or walked[id].is_near(F64(winding), 1e-6)
  }
}

test "every cowlick lies on the half that it's charged to, even at the border" (seed: Int) {
  found = find(tousled(seed))
  expect found.any(cowlick => cowlick.kind == :great and cowlick.at.y.abs() < 0.2)
  expect found.all(cowlick => (cowlick.half == :west) == (cowlick.at.y < 0.0))
}

test "a whorl and a parting add up to nothing, but their half isn't smooth" {
  // One hair that's turned against its neighbors raises the pair.
  west = at_latitude(0.0, -90.0)
  var coat = Coat.with_great_cowlick(west, vec3(0.0, 0.0, 1.0))
  id = planet.roots.find_min_by(root => degrees_between(root.at, at_latitude(25.0, 70.0)))
    else panic("there are roots")
  coat.hairs[id] = coat.hairs[id] * -1.0

  found = find(coat.lie())
  in_the_east = found.filter(cowlick => cowlick.half == :east)
  expect in_the_east.map(cowlick => cowlick.kind.count).sorted() == [-1, 1]
  expect in_the_east.all(cowlick => degrees_between(cowlick.at, planet.roots[id].at) < 6.0)
  expect not is_smooth(found, :east)
}
