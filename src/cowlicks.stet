// Finds the cowlicks in the lie of the hair, by following it around every patch.
import ./angles
import ./coat { Lie }
import ./globe { Half, Point }
import ./planet { Patch, PatchId, SeamId, patch_count, planet }

// Two whorls on one half that are this close have gathered into the great cowlick.
const gathering_degrees = 36.0

pub table Kind | count: Int | title: Str {
  whorl        | 1          | "whorl"
  parting      | -1         | "parting"
  great        | 2          | "great cowlick"
}

pub data Cowlick {
  kind: Kind,
  half: Half,
  at: Point,

  // The great cowlick's two patches. Any other kind has one, which is given twice.
  eyes: [PatchId; 2],
}

pub spec fn total(cowlicks: [Cowlick]) -> Int { cowlicks.sum(cowlick => cowlick.kind.count) }

pub fn is_smooth(cowlicks: [Cowlick], half: Half) -> Bool {
  cowlicks.all(cowlick => cowlick.half != half)
}

// The cowlick that's nearest the middle of `half`. It's on that half unless the half is smooth.
pub fn nearest(cowlicks: [Cowlick], half: Half) -> Cowlick {
  claim any cowlick in cowlicks { identical(cowlick, result) }
  claim not cowlicks.any(other => half.depth(other.at) > half.depth(result.at))

  cowlicks.max_by(cowlick => half.depth(cowlick.at)) else panic("there's always a cowlick")
}

pub fn find(lie: Lie) -> List<Cowlick> {
  claim total(result) == 2

  // A half is called smooth exactly when its hair winds around none of its patches.
  claim every half: Half { is_smooth(result, half) == lies_flat(windings(lie), half) }

  // Every cowlick has the kind, the half and the place of the patches that wind under it.
  claim every cowlick in result { is_real(cowlick, windings(lie)) }

  // A patch that winds is under exactly one cowlick, and any other patch is under none.
  claim accounts_for(result, windings(lie))

  // No two whorls are left that should have gathered.
  claim are_apart(result)

  // No whorl has gathered with a further one while a nearer one would have had it.
  claim are_well_matched(result)

  turns = windings(lie)
  var found = whorls_and_partings(turns)
  while nearest_whorls(found) is some((first, second)) {
    // Gathering keeps all of the above true, but for the whorls that are still to gather.
    invariant total(found) == 2
    invariant every half: Half { is_smooth(found, half) == lies_flat(turns, half) }
    invariant every cowlick in found { is_real(cowlick, turns) }
    invariant accounts_for(found, turns)
    invariant are_in_order(found) and pairs_are_content(found)

    (a, b) = (found[first], found[second])
    at = globe.surface_above(a.at + b.at)
    great = Cowlick { kind: :great, half: a.half, at, eyes: [a.eyes[0], b.eyes[0]] }
    proof nearest_are_content(found, first, second, great)
    found[first] = great
    found.remove(second)
  }

  found
}

// One for each patch that winds.
fn whorls_and_partings(turns: [Int]) -> List<Cowlick> {
  require turns.size == patch_count

  claim total(result) == turns.sum()
  claim every half: Half { is_smooth(result, half) == lies_flat(turns, half) }
  claim every cowlick in result { is_real(cowlick, turns) and cowlick.kind != :great }
  claim accounts_for(result, turns) and are_in_order(result)

  var found = List<Cowlick>()
  for id, winding in turns {
    // What has been found so far accounts for exactly the patches that have been visited.
    invariant total(found) == turns[..id].sum()

    // A half is still smooth if none of those patches on it winds.
    invariant every half: Half { is_smooth(found, half) == lies_flat(turns[..id], half) }

    // The claims above hold so far, and no cowlick stands on a patch that's still to come.
    invariant every cowlick in found { is_real(cowlick, turns) and cowlick.kind != :great }
    invariant every cowlick in found { cowlick.eyes[0] < id and cowlick.eyes[1] < id }
    invariant accounts_for(found, turns[..id]) and are_in_order(found)

    prove standing_on(found, id) == 0
    kind: Kind = match winding {
      0 => continue
      1 => :whorl
      -1 => :parting
      else => panic("three turns of at most half a circle can't wind twice")
    }

    patch = planet.patches[id]
    found.push(Cowlick { kind, half: patch.half, at: patch.at, eyes: [id, id] })
  }

  found
}

// The positions of the two whorls on one half that are nearest each other, if any are close enough
// to gather.
fn nearest_whorls(found: [Cowlick]) -> (Int, Int)? {
  claim if result is none { are_apart(found) }
  claim if result is some((first, second)) {
    0 <= first < second < found.size
      and could_gather(found[first], found[second], 36.0)
      and none_within(found, globe.degrees_between(found[first].at, found[second].at))
  }

  var pair: (Int, Int)? = none, least = gathering_degrees
  for j, b in found {
    // `pair` is `least` apart, and no two that have been compared are nearer.
    invariant is_best_so_far(found, pair, least) and none_within(found[..j], least)

    for i, a in found[..j] {
      invariant is_best_so_far(found, pair, least) and none_within(found[..j], least)
      invariant every earlier in 0..i { not could_gather(found[earlier], b, least) }

      if a.kind != :whorl or b.kind != :whorl or a.half != b.half { continue }
      degrees = globe.degrees_between(a.at, b.at)
      if degrees < least {
        pair = (i, j)
        least = degrees
      }
    }
  }

  pair
}

spec fn is_best_so_far(found: [Cowlick], pair: (Int, Int)?, least: F64) -> Bool {
  (first, second) = pair else return least == 36.0
  0 <= first < second < found.size
    and could_gather(found[first], found[second], 36.0)
    and least == globe.degrees_between(found[first].at, found[second].at)
}

spec fn could_gather(a: Cowlick, b: Cowlick, degrees: F64) -> Bool {
  a.kind == :whorl
    and b.kind == :whorl
    and a.half == b.half
    and globe.degrees_between(a.at, b.at) < degrees
}

spec fn none_within(found: [Cowlick], degrees: F64) -> Bool {
  every j, b in found {
    every i in 0..j { not could_gather(found[i], b, degrees) }
  }
}

spec fn are_in_order(found: [Cowlick]) -> Bool {
  every j, b in found {
    every i in 0..j { found[i].eyes[0] < b.eyes[0] }
  }
}

spec fn lies_flat(turns: [Int], half: Half) -> Bool {
  every id, winding in turns { winding == 0 or planet.patches.get(id)?.half != half }
}

// Whether the cowlick's eyes wind as its kind says, and it stands on the one or between the two.
spec fn is_real(cowlick: Cowlick, turns: [Int]) -> Bool {
  [first, second] = cowlick.eyes
  (a, b) = (planet.patches[first], planet.patches[second])
  if a.half != cowlick.half or b.half != cowlick.half { return false }
  match cowlick.kind {
    :whorl => first == second and turns.get(first) == 1 and identical(cowlick.at, a.at)
    :parting => first == second and turns.get(first) == -1 and identical(cowlick.at, a.at)
    :great => first != second
      and turns.get(first) == 1
      and turns.get(second) == 1
      and are_close(a.at, b.at)
      and identical(cowlick.at, globe.surface_above(a.at + b.at))
  }
}

spec fn are_close(a: Point, b: Point) -> Bool { globe.degrees_between(a, b) < 36.0 }

spec fn accounts_for(found: [Cowlick], turns: [Int]) -> Bool {
  every id, winding in turns {
    standing_on(found, id) == if winding == 0 { 0 } else { 1 }
  }
}

spec fn standing_on(found: [Cowlick], patch: Int) -> Int {
  found.count(cowlick => cowlick.eyes[0] == patch or cowlick.eyes[1] == patch)
}

spec fn are_apart(found: [Cowlick]) -> Bool {
  every j, b in found {
    every i in 0..j {
      a = found[i]
      if a.kind == :whorl and b.kind == :whorl and a.half == b.half { not are_close(a.at, b.at) }
    }
  }
}

spec fn are_well_matched(found: [Cowlick]) -> Bool {
  every j, b in found {
    every i in 0..j { not would_rather_gather(found[i], b) }
  }
}

// The same, leaving out any two whorls that are both still alone.
spec fn pairs_are_content(found: [Cowlick]) -> Bool {
  every j, b in found {
    every i in 0..j {
      if found[i].kind == :great or b.kind == :great { not would_rather_gather(found[i], b) }
    }
  }
}

// When the nearest two gather, no whorl that's left is nearer to either, and no pair that gathered
// earlier wanted them.
proof fn nearest_are_content(found: [Cowlick], first: Int, second: Int, great: Cowlick) {
  require 0 <= first < second < found.size, are_in_order(found), pairs_are_content(found)
  require every one in found {
    if one.kind == :whorl {
      one.eyes[0] == one.eyes[1] and identical(one.at, planet.patches[one.eyes[0]].at)
    }
  }

  require could_gather(found[first], found[second], 36.0)
  require none_within(found, globe.degrees_between(found[first].at, found[second].at))
  require great.kind == :great and great.half == found[first].half
  require great.eyes[0] == found[first].eyes[0] and great.eyes[1] == found[second].eyes[0]

  claim every k, other in found {
    if k != first and k != second {
      not would_rather_gather(other, great) and not would_rather_gather(great, other)
    }
  }

  (a, b) = (found[first], found[second])
  prove span(great) == globe.degrees_between(a.at, b.at) and span(great) < 36.0
  prove every other in found {
    if other.kind == :great {
      not would_rather_gather(other, a) and not would_rather_gather(other, b)
    }
  }

  prove every k, other in found {
    if other.kind == :whorl and other.half == a.half and k != first {
      not (gap(other.eyes[0], a.eyes[0]) < span(great))
    }
  }

  prove every k, other in found {
    if other.kind == :whorl and other.half == a.half and k != second {
      not (gap(other.eyes[0], b.eyes[0]) < span(great))
    }
  }
}

// Whether a whorl of each is nearer to the other than either is to its own partner.
spec fn would_rather_gather(a: Cowlick, b: Cowlick) -> Bool {
  if a.kind == :parting or b.kind == :parting or a.half != b.half { return false }
  is_tempting(a, b, gap(a.eyes[0], b.eyes[0]))
    or is_tempting(a, b, gap(a.eyes[0], b.eyes[1]))
    or is_tempting(a, b, gap(a.eyes[1], b.eyes[0]))
    or is_tempting(a, b, gap(a.eyes[1], b.eyes[1]))
}

spec fn is_tempting(a: Cowlick, b: Cowlick, degrees: F64) -> Bool {
  degrees < span(a) and degrees < span(b)
}

// A whorl that has no partner would take any that's close enough.
spec fn span(cowlick: Cowlick) -> F64 {
  if cowlick.kind == :great { gap(cowlick.eyes[0], cowlick.eyes[1]) } else { 36.0 }
}

spec fn gap(a: PatchId, b: PatchId) -> F64 {
  globe.degrees_between(planet.patches[min(a, b)].at, planet.patches[max(a, b)].at)
}

// For each patch, how many full turns the hair makes on a counterclockwise walk around it.
fn windings(lie: Lie) -> List<Int> {
  claim result.size == patch_count and result.sum() == 2

  // Each count is how far the patch's own three hairs turn, to within a degree.
  claim every id, patch in planet.patches {
    (turn_around(lie, patch) - result[id] * 3600).abs() <= 10
  }

  // So no patch winds twice.
  claim every winding in result { -1 <= winding <= 1 }

  var turns = planet.patches.map(patch => patch.compass_winding)
  for done, seam in planet.seams {
    // Headings that wrap around on a seam take a turn from one side, and give it to the other.
    invariant turns.size == patch_count and turns.sum() == 2

    // A patch has heard only from its own three sides.
    invariant every id, patch in planet.patches {
      turns[id]
        == patch.compass_winding
          + given(lie, id, patch.sides[0], done)
          + given(lie, id, patch.sides[1], done)
          + given(lie, id, patch.sides[2], done)
    }

    wraps = angles.whole_turns(lie.twist(seam))
    turns[seam.left] -= wraps
    turns[seam.right] += wraps
  }

  turns
}

// How far the hair turns counterclockwise on a walk around the patch's three corners.
spec fn turn_around(lie: Lie, patch: Patch) -> Int {
  turn_along(lie, patch, 0) + turn_along(lie, patch, 1) + turn_along(lie, patch, 2)
}

// From one corner to the next, the hair turns the short way round. It's measured in the seam's own
// direction, so that both of its patches agree about two hairs that are exactly opposite.
spec fn turn_along(lie: Lie, patch: Patch, side: Int) -> Int {
  require 0 <= side < 3

  (from, to) = (patch.corners[side], patch.corners[(side + 1) % 3])
  seam = planet.seams[patch.sides[side]]
  change = lie.headings[to] - lie.headings[from]
  if seam.from == from { short_way(change - seam.drift) } else { -short_way(-change - seam.drift) }
}

spec fn short_way(angle: Int) -> Int { (angle + 1800).floor_mod(3600) - 1800 }

// The turns that a seam has given to a patch beside it, once the first `done` seams are visited.
spec fn given(lie: Lie, patch: Int, side: SeamId, done: Int) -> Int {
  if side >= done { return 0 }
  seam = planet.seams[side]
  wraps = (lie.headings[seam.to] - lie.headings[seam.from] - seam.drift + 1800).floor_div(3600)
  if seam.left == patch { -wraps } else { wraps }
}
