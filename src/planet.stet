// The bare planet: a geodesic ball of triangular patches, with a hair's root at every corner.
import vectors { Vec2, Vec3, vec2, vec3 }
import ./angles { Heading }
import ./globe { Half, Point, surface_above }

// Each side of an icosahedron is cut into this many. An odd number leaves no root at a pole, where
// east would have no meaning.
const cuts = 9

// The ball is turned this far about its axis, so that no root or patch lies right on the border.
const spin_degrees = 17.0

// A hair that's carried once around a patch comes back turned by at most this, which is a degree.
const curvature = 10

pub const root_count = 10 * cuts * cuts + 2
const seam_count = 30 * cuts * cuts
pub const patch_count = 20 * cuts * cuts

pub type RootId = Int where 0 <= it < root_count
pub type SeamId = Int where 0 <= it < seam_count
pub type PatchId = Int where 0 <= it < patch_count

pub data Root { at: Point, east: Vec3<F64>, north: Vec3<F64> }

// A seam joins two neighboring roots, and has a patch on each side.
pub data Seam {
  from: RootId,
  to: RootId,
  left: PatchId,
  right: PatchId,

  // Compasses disagree on a ball. A hair that's carried along the seam without turning arrives
  // with this much added to its heading.
  drift: Int,
}

// Corners go counterclockwise, as seen from space.
pub type Triangle = [RootId; 3]

pub data Patch {
  at: Point,
  half: Half,
  corners: Triangle,

  // The seam that joins each corner to the next.
  sides: [SeamId; 3],

  // How many times east itself winds around the patch, which is only so at the poles.
  compass_winding: Int,
}

pub type Planet {
  pub readonly roots: List<Root>,
  pub readonly seams: List<Seam>,
  pub readonly patches: List<Patch>,
}
  claim @roots.size == root_count and @seams.size == seam_count and @patches.size == patch_count
  claim @patches.sum(patch => patch.compass_winding) == 2
  claim every id, patch in @patches { is_hemmed(id, patch, @seams) }
  claim every id, seam in @seams { is_shared(id, seam, @patches) }

pub const planet: Planet = build()

// How far a direction in space goes east and north, as seen from this root.
pub fn Root.flatten(self, direction: Vec3<F64>) -> Vec2<F64> {
  vec2(direction.dot(@east), direction.dot(@north))
}

pub fn Root.heading(self, direction: Vec3<F64>) -> Heading {
  angles.heading_along(@flatten(direction))
}

pub fn Root.direction(self, heading: Heading) -> Vec3<F64> {
  radians = angles.to_radians(heading)
  @east * radians.cos() + @north * radians.sin()
}

fn Root.new(at: Point) -> Root {
  east = vec3(-at.y, at.x, 0.0).normalize() else panic("no root is at a pole")
  Root { at, east, north: at.cross(east) }
}

fn build() -> Planet {
  (roots, triangles) = geodesic_ball()
  seams = sew(roots, triangles)

  // Around a patch, the drifts add up to whole turns, apart from its slight curvature.
  var drifts = List.filled(triangles.size, 0)
  var seam_between = Map<(RootId, RootId), SeamId>()
  for id, seam in seams {
    drifts[seam.left] -= seam.drift
    drifts[seam.right] += seam.drift
    seam_between[(seam.from, seam.to)] = id
    seam_between[(seam.to, seam.from)] = id
  }

  patches = List.filled_by(triangles.size, id => {
    [a, b, c] = triangles[id]
    at = surface_above(roots[a].at + roots[b].at + roots[c].at)
    Patch {
      at,
      half: globe.half_at(at),
      corners: [a, b, c],
      sides: [seam_between[(a, b)], seam_between[(b, c)], seam_between[(c, a)]],
      compass_winding: angles.whole_turns(drifts[id]),
    }
  })

  // This runs once, as the program is built, and a ball with a hole or a fold would stop the build.
  is_whole = roots.size == root_count and seams.size == seam_count and patches.size == patch_count
  if not is_whole or patches.sum(patch => patch.compass_winding) != 2 { panic("not a closed ball") }
  for id, patch in patches {
    if not is_hemmed(id, patch, seams) { panic("a patch's seams don't go round it") }
  }

  for id, seam in seams {
    if not is_shared(id, seam, patches) { panic("a seam isn't a side of both its patches") }
  }

  Planet { roots, seams, patches }
}

// Whether three different seams lead from corner to corner with the patch on their inner side, and
// their drifts add up to its compass winding.
fn is_hemmed(id: Int, patch: Patch, seams: [Seam]) -> Bool {
  [a, b, c] = patch.corners
  first = drift_along(seams.get(patch.sides[0]), a, b, id) else return false
  second = drift_along(seams.get(patch.sides[1]), b, c, id) else return false
  third = drift_along(seams.get(patch.sides[2]), c, a, id) else return false
  a != b
    and b != c
    and c != a
    and (first + second + third + patch.compass_winding * angles.full_turn).abs() <= curvature
}

// The drift on a walk between two roots, if this seam joins them and has the patch on the left.
fn drift_along(side: Seam?, from: RootId, to: RootId, patch: Int) -> Int? {
  seam = try side
  if seam.from == from and seam.to == to and seam.left == patch { return seam.drift }
  if seam.from == to and seam.to == from and seam.right == patch { -seam.drift } else { none }
}

fn is_shared(id: Int, seam: Seam, patches: [Patch]) -> Bool {
  left = patches.get(seam.left) else return false
  right = patches.get(seam.right) else return false
  seam.left != seam.right and left.has_side(id) and right.has_side(id)
}

fn Patch.has_side(self, seam: Int) -> Bool {
  @sides[0] == seam or @sides[1] == seam or @sides[2] == seam
}

fn sew(roots: [Root], triangles: [Triangle]) -> List<Seam> {
  var patch_left_of = Map<(RootId, RootId), PatchId>()
  for id, corners in triangles {
    for i in 0..3 { patch_left_of[(corners[i], corners[(i + 1) % 3])] = id }
  }

  var seams = List<Seam>()
  for (from, to), left in patch_left_of {
    if from > to { continue }
    right = patch_left_of.get((to, from)) else panic("a seam has a patch on each side")
    along = roots[to].at - roots[from].at
    drift = angles.shortest(roots[to].heading(along) - roots[from].heading(along))
    seams.push(Seam { from, to, left, right, drift })
  }

  seams
}

fn geodesic_ball() -> (List<Root>, List<Triangle>) {
  var roots = List<Root>(), triangles = List<Triangle>()
  var known = Map<[Int; 12], RootId>()
  corners = icosahedron_corners()
  for [a, b, c] in icosahedron_faces(corners) {
    var grid = Map<(Int, Int), RootId>()
    for i in 0..=cuts {
      for j in 0..=cuts - i {
        // A root is known by its share of each corner, on which the faces that meet there agree.
        var shares = [0; 12]
        shares[a] = cuts - i - j
        shares[b] = i
        shares[c] = j
        if not known.has(shares) {
          known[shares] = roots.size
          mix = corners[a] * F64(shares[a]) + corners[b] * F64(i) + corners[c] * F64(j)
          roots.push(Root(surface_above(mix)))
        }

        grid[(i, j)] = known[shares]
      }
    }

    for i in 0..cuts {
      for j in 0..cuts - i {
        (next, above) = (grid[(i + 1, j)], grid[(i, j + 1)])
        triangles.push([grid[(i, j)], next, above])
        if grid.get((i + 1, j + 1)) is some(across) { triangles.push([next, across, above]) }
      }
    }
  }

  (roots, triangles)
}

// Half a turn about the poles maps these onto each other, so the two halves are exactly alike.
fn icosahedron_corners() -> List<Point> {
  golden = (1.0 + F64(5).sqrt()) / 2.0
  spin = vec2(spin_degrees.to_radians().cos(), spin_degrees.to_radians().sin())
  var corners = List<Point>()
  for short in [-1.0, 1.0] {
    for long in [-golden, golden] {
      for corner in [vec3(0.0, short, long), vec3(short, long, 0.0), vec3(long, 0.0, short)] {
        corners.push(surface_above(Vec3.of(corner.xy().rotate(spin), corner.z)))
      }
    }
  }

  corners
}

// Any three corners that are all neighbors make a face.
fn icosahedron_faces(corners: [Point]) -> List<[Int; 3]> {
  var faces = List<[Int; 3]>()
  for a, p in corners {
    for b, q in corners {
      for c, r in corners {
        are_neighbors = p.dot(q) > 0.0 and q.dot(r) > 0.0 and r.dot(p) > 0.0
        is_counterclockwise = p.cross(q).dot(r) > 0.1
        if a < b and a < c and are_neighbors and is_counterclockwise { faces.push([a, b, c]) }
      }
    }
  }

  faces
}
