// Walks on meshes that have a vertex far from the rest, as a height map's "no data" value gives.

import geodesic { Mesh }
import random
import vectors { Vec3, vec3 }

import ./support/answers { expect_end }
import ./support/draws { some_place }
import ./support/shapes {
  cracked, jittered_square, no_data, nudged, rag, sheet, sphere, square, stretched, tube,
  with_vertex_at,
}

test "a corner with no data doesn't stop a walk elsewhere" {
  mesh = with_vertex_at(square(10), 120, vec3(10.0, 10.0, each(no_data, -1e14, 1e100)))
  walk = mesh.walk(:vertex(12), vec3(1.0, 0.0, 0.0), 3.0)
  expect_end(walk, :finished, vec3(4.0, 1.0, 0.0), 3.0)
}

test "a walk goes past a vertex with no data, to the border" {
  mesh = with_vertex_at(square(10), 60, vec3(5.0, 5.0, no_data))
  walk = mesh.walk(:edge(34, 45, 0.5), vec3(1.0, 0.0, 0.0), 20.0)
  expect_end(walk, :border, vec3(10.0, 3.5, 0.0), 9.0)
}

fn some_direction(edit rng: random.Rng) -> Vec3<F64> {
  vec3(rng.normal(), rng.normal(), rng.normal())
}

fn expect_an_outlier_to_change_nothing(seed: Int) {
  var rng = random.stream(seed, 2)
  shape = match rng.below(5) {
    0 => jittered_square(4, seed)
    1 => sphere(1)
    2 => tube(9)
    3 => rag(seed)
    else => nudged(cracked(square(3), edit rng), edit rng)
  }

  unit = [1.0, 1e-20, 1e20][rng.below(3)]
  mesh = stretched(shape, vec3(unit, unit, unit))
  vertex = rng.below(mesh.positions().size)
  away = if rng.chance(0.5) { vec3(0.0, 0.0, -1.0) } else { some_direction(edit rng) }
  offset = away * (unit * 10.0.pow(6.0 + 34.0 * rng.float()))
  moved = with_vertex_at(mesh, vertex, mesh.positions()[vertex] + offset)
  its_faces = Mesh.new(mesh.positions(), mesh.faces().filter(face => face.has(vertex))).finder()
  for face in 0..mesh.faces().size {
    (start, direction) = (some_place(mesh, face, edit rng), some_direction(edit rng))
    length = 2.0 * unit * rng.float()
    expected = mesh.walk(start, direction, length) catch :bad_direction { continue }
    gaps = expected.path.points.filter_map(point => its_faces.closest(point)?.gap)
    if gaps.any(gap => gap < 1e-9 * unit) { continue }

    walk = moved.walk(start, direction, length)
    miss = moved.point_at(walk.path.end()) - mesh.point_at(expected.path.end())
    expect walk.stop == expected.stop and miss.length() < 1e-9 * unit
  }
}

test "moving one vertex far away doesn't change a walk that touches none of its faces" (seed: u32) {
  set_time_limit(120s)
  expect_an_outlier_to_change_nothing(seed)
}

test "a distant vertex doesn't change a walk if its faces close a crack farther along the border" {
  expect_an_outlier_to_change_nothing(4928)
}

test "walks go straight on the ground, however much of the map has no data" (seed: u32) {
  var rng = random.new(seed)
  share = min(1.5 * rng.float(), 1.0)
  mesh = sheet(8, 8, (x, y) => {
    is_kept = (2.0 <= x <= 6.0 and 2.0 <= y <= 6.0) or not rng.chance(share)
    vec3(x, y, if is_kept { 0.0 } else { no_data })
  })

  direction = vec3(rng.normal(), rng.normal(), 0.0).normalize_or_zero()
  walk = mesh.walk(:vertex(40), direction, 1.9)
  expect_end(walk, :finished, vec3(4.0, 4.0, 0.0) + direction * 1.9, 1.9)
}
