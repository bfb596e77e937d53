test "the planet is a closed ball of triangles" {
  expect planet.roots.size - planet.seams.size + planet.patches.size == 2

  var sides = List.filled(patch_count, 0)
  for seam in planet.seams {
    sides[seam.left] += 1
    sides[seam.right] += 1
  }

  expect sides.all(count => count == 3)
}

test "seams are short, and each has its left patch on its left" {
  for seam in planet.seams {
    (from, to) = (planet.roots[seam.from].at, planet.roots[seam.to].at)
    expect 5.0 < globe.degrees_between(from, to) < 9.0
    expect from.cross(to).dot(planet.patches[seam.left].at) > 0.0
    expect from.cross(to).dot(planet.patches[seam.right].at) < 0.0
  }
}

test "east winds once around each pole, and nowhere else" {
  winding = planet.patches.filter(patch => patch.compass_winding != 0)
  expect winding.map(patch => patch.compass_winding) == [1, 1]
  expect winding[0].at.z * winding[1].at.z < -0.99
}

test "the halves are alike, and nothing lies on the border" {
  for root in planet.roots {
    twin = vec3(-root.at.x, -root.at.y, root.at.z)
    expect planet.roots.any(other => (other.at - twin).length() < 1e-9)
    expect root.at.y.abs() > 1e-6
  }

  expect planet.patches.count(patch => patch.half == :west) == patch_count / 2
  expect planet.patches.all(patch => patch.at.y.abs() > 1e-6)
}

test "a heading comes back from its direction" (id: RootId, heading: Heading) {
  root = planet.roots[id]
  expect root.heading(root.direction(heading)) == heading
}

test "each patch is in the middle of its corners, which go counterclockwise" {
  for patch in planet.patches {
    [a, b, c] = patch.corners.map(corner => planet.roots[corner].at) else panic("three corners")
    expect (b - a).cross(c - a).dot(patch.at) > 0.0
    expect ((a + b + c) / 3.0 - patch.at).length() < 0.01
    expect (patch.half == :west) == (patch.at.y < 0.0)
  }
}

test "a patch that's sewn wrong wouldn't pass the build's checks" {
  (patch, seam) = (planet.patches[0], planet.seams[0])
  [a, b, c] = patch.corners
  expect is_hemmed(0, patch, planet.seams) and is_shared(0, seam, planet.patches)
  expect not is_hemmed(1, patch, planet.seams)
  expect not is_hemmed(0, Patch { ..patch, corners: [a, c, b] }, planet.seams)
  expect not is_hemmed(0, Patch { ..patch, compass_winding: 1 }, planet.seams)
  expect not is_shared(0, Seam { ..seam, right: patch_count - 1 }, planet.patches)
}
