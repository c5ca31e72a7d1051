// Meshes whose numbers are at the edge of what floats can hold.

import random
import vectors { Vec3, vec3 }

import ./support/draws { some_place, some_places, some_sources }
import ./support/shapes { odd_mesh, sheet, stretched }

test "routes and walks don't depend on the size of the mesh's unit" {
  unit = each(1e-100, 1e98)
  mesh = sheet(8, 8, (x, y) => vec3(x + 2.0 * y, y, 0.0) * unit)
  route = mesh.distances_from([0]).route_from(:vertex(33)) else panic("it's reachable")
  expect (route.length / unit).is_near(12.0.hypot(3.0), 1e-9)

  walk = mesh.walk(:vertex(0), vec3(12.0, 3.0, 0.0), route.length)
  expect (walk.path.points.last()?.x else 0.0).is_near(12.0 * unit, 1e-9 * unit)
}

fn some_stretch(edit rng: random.Rng) -> Vec3<F64> {
  units = [1e-320, 1e-200, 1e-162, 1e-155, 1e-16, 1.0, 1e98]
  vec3(units[rng.below(7)], units[rng.below(7)], units[rng.below(7)])
}

// The answers can't be accurate here, since the lengths' squares are rounded away.
fn expect_finite_answers(seed: Int) {
  var rng = random.stream(seed, 2)
  stretch = some_stretch(edit rng)
  mesh = stretched(odd_mesh(seed), stretch)

  sources = some_sources(mesh, seed)
  field = mesh.distances_from(sources)
  for face in 0..mesh.faces().size {
    start = some_place(mesh, face, edit rng)
    if field.route_from(start) is some(route) {
      expect route.length.is_finite() and route.end() is :vertex(end) and sources.has(end)
    }

    direction = vec3(rng.normal(), rng.normal(), rng.normal())
    length = min(stretch.x, min(stretch.y, stretch.z)) * F64(rng.below(9))
    walk = mesh.walk(start, direction, length) catch :bad_direction { continue }
    expect walk.path.length.is_finite() and walk.heading.is_finite()
  }
}

test "sources at any places get finite answers, however tiny or lopsided the mesh" (seed: u32) {
  set_time_limit(120s)
  var rng = random.stream(seed, 2)
  mesh = stretched(odd_mesh(seed), some_stretch(edit rng))
  if mesh.faces().is_empty() { return }
  sources = some_places(mesh, edit rng)
  field = mesh.distances_from_places(sources)
  expect sources.all(source => field.read_at(source)?.distance == 0.0)

  start = some_place(mesh, rng.below(mesh.faces().size), edit rng)
  expect mesh.finder().closest(mesh.point_at(start)) is some(found) and found.gap.is_finite()
  if field.read_at(start) is some(reading) { expect reading.distance.is_finite() }
  if field.route_from(start) is some(route) { expect route.length.is_finite() }
  if mesh.route_between(start, sources[0]) is some(route) { expect route.length.is_finite() }
}

test "every call ends with a finite answer, however tiny or lopsided the mesh" (seed: u32) {
  expect_finite_answers(seed)
}

test "a walk ends even if a billionth of its length rounds to zero" { expect_finite_answers(17) }

test "a very short walk ends on a tube that has no girth" { expect_finite_answers(1716684638) }
