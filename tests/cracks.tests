// Faces with no area add nothing to a shape, so they mustn't change a walk on it.

import geodesic { Mesh, Place }
import random
import vectors { Vec3, vec3 }

import ./support/draws { some_place }
import ./support/paths { expect_unbroken, is_near, point_at }
import ./support/shapes { cracked, cube, nudged, sphere, square, tube }

fn twice_the_area(corners: [Vec3<F64>]) -> F64 {
  (corners[1] - corners[0]).cross(corners[2] - corners[0]).length()
}

// Returns the vertex that a point is at, or else the edge or the face that it's on.
fn place_of(mesh: Mesh, point: Vec3<F64>) -> Place {
  at = mesh.positions()
  if at.find_where(position => is_near(position, point)) is some(vertex) { return :vertex(vertex) }

  for face, vertices in mesh.faces() {
    (a, b, c) = (at[vertices[0]], at[vertices[1]], at[vertices[2]])
    whole = twice_the_area([a, b, c])
    weights = [
      twice_the_area([point, b, c]) / whole,
      twice_the_area([a, point, c]) / whole,
      twice_the_area([a, b, point]) / whole,
    ]

    if weights.sum() > 1.0 + 1e-13 { continue }
    k = weights.find_where(weight => weight < 1e-12) else return :face(face, weights)
    return :edge(vertices[(k + 1) % 3], vertices[(k + 2) % 3], weights[(k + 2) % 3])
  }

  panic("the point is on the mesh")
}

fn expect_cracks_to_change_nothing(seed: Int, is_rounded: Bool) {
  var rng = random.new(seed)
  whole = match rng.below(4) {
    0 => square(3)
    1 => cube()
    2 => sphere(1)
    else => tube(5)
  }

  exact = cracked(whole, edit rng)
  mesh = if is_rounded { nudged(exact, edit rng) } else { exact }
  for face, vertices in mesh.faces() {
    start = some_place(mesh, face, edit rng)
    same_start = place_of(whole, point_at(mesh, start))

    // On a face's outline, naming the face chooses its plane.
    has_plane = twice_the_area(vertices.map(vertex => mesh.positions()[vertex])) > 1e-12
    if start is :face(_, _) and has_plane and same_start is not :face(_, _) { continue }

    (direction, length) = (vec3(rng.normal(), rng.normal(), rng.normal()), 3.0 * rng.float())
    expected = whole.walk(same_start, direction, length) catch :bad_direction {
      expect mesh.walk(start, direction, length) fails :bad_direction
      continue
    }

    walk = mesh.walk(start, direction, length)
    expect_unbroken(mesh, walk.path)
    expect walk.stop == expected.stop
    expect is_near(point_at(mesh, walk.path.end()), point_at(whole, expected.path.end()))
  }
}

test "faces with no area don't change a walk, wherever it starts" (seed: u32) {
  expect_cracks_to_change_nothing(seed, is_rounded: false)
}

test "faces with no area don't change a walk if their vertices differ by rounding" (seed: u32) {
  expect_cracks_to_change_nothing(seed, is_rounded: true)
}

// There, rounding gives each of them a plane of its own.
test "faces with no area don't change a walk that's far from the origin" (seed: u32) {
  var rng = random.new(seed)
  (east, north) = (vec3(0.6, 0.8, 0.0), vec3(-0.48, 0.36, 0.8))
  flat = cracked(square(3), edit rng)
  mesh = Mesh.new(flat.positions().map(p => east * p.x + north * p.y + 1e5), flat.faces())
  for face in 0..mesh.faces().size {
    start = some_place(mesh, face, edit rng)
    direction = (east * rng.normal() + north * rng.normal()).normalize_or_zero()
    goal = point_at(flat, start) + vec3(direction.dot(east), direction.dot(north), 0.0)
    if not (0.01 < goal.x < 2.99 and 0.01 < goal.y < 2.99) { continue }

    end = point_at(flat, mesh.walk(start, direction, 1.0).path.end())
    expect (end - goal).length() < 1e-6
  }
}
