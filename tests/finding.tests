// Finding the closest place to a point in space.

import geodesic { BadPoint, Closest, Mesh }
import random
import vectors { Vec3, vec3 }

import ./support/draws { some_place }
import ./support/paths { is_near, point_at }
import ./support/shapes { fold, odd_mesh, sheet, sphere, spot_a, spot_b, spot_c, stretched }

fn find(mesh: Mesh, point: Vec3<F64>) -> Closest {
  mesh.finder().closest(point) else panic("the mesh has faces")
}

test "the mesh gives the point of any place" {
  expect fold().point_at(spot_a) == vec3(1.0, 1.5, 0.0)
  expect fold().point_at(spot_b) == vec3(1.0, 0.0, 2.0)
  expect fold().point_at(spot_c) == vec3(0.5, 0.0, 0.0)
  expect fold().point_at(:vertex(3)) == vec3(1.0, 0.0, 4.0)
  expect fold().point_at(:edge(2, 3, 0.5)) fails :bad_place
}

test "the closest place may be in a face or on an edge" {
  inside = find(fold(), vec3(1.0, 1.5, -2.0))
  expect inside.place is :face(0, _) and is_near(inside.point, point_at(fold(), spot_a))
  expect inside.gap.is_near(2.0, 1e-9)

  crease = find(fold(), vec3(0.5, -3.0, -4.0))
  expect crease.place is :edge(_, _, _) and is_near(crease.point, point_at(fold(), spot_c))
  expect crease.gap.is_near(5.0, 1e-9)
}

test "a vertex that no face uses is never the closest" {
  point = vec3(1.0, 0.0, 6.0)
  found = find(Mesh.new(fold().positions() + [point], fold().faces()), point)
  expect found.place == :vertex(3) and found.gap == 2.0
  expect Mesh.new([point], []).finder().closest(point) is none
}

test "a face with no area can be the closest" {
  positions = [vec3(0.0, 0.0, 0.0), vec3(4.0, 0.0, 0.0), vec3(1.0, 0.0, 0.0)]
  expect find(Mesh.new(positions, [each([0, 1, 2], [0, 0, 1])]), vec3(3.0, 4.0, 0.0)).gap == 4.0
  expect find(Mesh.new(positions, [[0, 0, 0]]), vec3(3.0, 4.0, 0.0)).gap == 5.0
}

test "a point is refused if a mesh would refuse it" {
  bad = each(F64.nan(), F64.infinity(), -2e100)
  point = each(vec3(bad, 0.0, 0.0), vec3(0.0, bad, 0.0), vec3(0.0, 0.0, bad))
  expect fold().finder().closest(point) fails BadPoint {}
  expect Mesh.new([], []).finder().closest(point) fails BadPoint {}
}

// The least value of a convex function between 0 and 1.
fn least(height: fn(F64) -> F64) -> F64 {
  var low = 0.0, high = 1.0
  for _ in 0..45 {
    (left, right) = (0.55 * low + 0.45 * high, 0.45 * low + 0.55 * high)
    if height(left) < height(right) { high = right } else { low = left }
  }

  height(low)
}

// The plain model: closes in on the nearest point of every face, with no geometry at all.
fn least_gap(mesh: Mesh, point: Vec3<F64>) -> F64? {
  gaps = mesh.faces().map(face => {
    (a, b, c) = (mesh.positions()[face[0]], mesh.positions()[face[1]], mesh.positions()[face[2]])
    least(up => least(along => (a.mix(b, along).mix(c, up) - point).length()))
  })

  gaps.min()
}

test "no point of any mesh is closer than the one that's found" (seed: u32) {
  mesh = odd_mesh(seed)
  var rng = random.stream(seed, 2)
  point = vec3(rng.normal(), rng.normal(), rng.normal()) * 2.0 + vec3(1.0, 1.0, 0.5)
  found = mesh.finder().closest(point) else {
    expect mesh.faces().is_empty()
    return
  }

  expect least_gap(mesh, point) is some(gap) and found.gap.is_near(gap, 1e-9)
  expect is_near(found.point, point_at(mesh, found.place))
  expect mesh.point_at(found.place) == found.point and found.gap == (found.point - point).length()
  expect find(mesh, point) == found
}

test "a point of the surface is found where it is, on slivers and in any unit" (seed: u32) {
  var rng = random.stream(seed, 2)
  (unit, width) = ([1e-100, 1.0, 1e98][rng.below(3)], 0.1.powi(rng.below(16)))
  slivers = sheet(5, 5, (x, y) => vec3(0.3, 0.5, 0.7) * x + vec3(1.0, rng.float(), 0.0) * y * width)
  mesh = stretched(if rng.chance(0.5) { slivers } else { odd_mesh(seed) }, vec3(unit, unit, unit))
  finder = mesh.finder()
  for face in 0..mesh.faces().size {
    point = point_at(mesh, some_place(mesh, face, edit rng))
    expect finder.closest(point) is some(found) and found.gap <= 1e-12 * unit
  }
}

test "the middle of a sphere, and a point that's as far off as can be, have closest places" {
  expect 0.98 < find(sphere(3), vec3(0.0, 0.0, 0.0)).gap < 1.0
  expect find(sphere(3), vec3(1e100, 0.0, 0.0)).gap == 1e100
}
