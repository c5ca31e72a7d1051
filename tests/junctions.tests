// Distances and routes over edges that have three or more faces.

import geodesic { Mesh }
import math { tau }
import random
import vectors { vec3 }

import ./support/answers { reading }
import ./support/draws { some_place }
import ./support/shapes {
  doubled, jittered_square, notched, plate_with_fin, sheared, sphere, stretched,
}

test "distance goes straight past a fin, and up it" {
  (mesh, vertex) = (plate_with_fin(), each(3, 4))
  expect mesh.distances_from([2]).distance(vertex) is some(found) and found.is_near(2.0, 1e-9)
  expect mesh.distances_near([2], 5.0).vertices().sorted() == [2, 3, 4]
  expect mesh.distances_from([2, 0]).nearest_source(vertex) == 2
}

test "a sheet with each face given twice is measured exactly" {
  mesh = doubled(sheared(20, 3.0))
  field = mesh.distances_from([220])
  expect field.distance(274) is some(found) and found.is_near(3.0, 1e-9)
  expect field.route_from(:vertex(274)) is some(route) and route.length.is_near(3.0, 1e-9)
  expect mesh.distances_near([220], 5.01).vertices().size == 63
}

// Stands a fin on some of the edges. A fin is no shortcut, since it has only that edge in common.
fn finned(mesh: Mesh, edit rng: random.Rng) -> Mesh {
  var positions = copy mesh.positions(), faces = copy mesh.faces()
  share = rng.float()
  for face in mesh.faces() {
    if not rng.chance(share) { continue }
    k = rng.below(3)
    (from, to) = (face[k], face[(k + 1) % 3])
    height = (positions[to] - positions[from]).length() * (0.05 + rng.float())
    faces.push([from, to, positions.size])
    positions.push(positions[from].mix(positions[to], rng.float()) + vec3(0.0, 0.0, height))
  }

  Mesh.new(positions, faces)
}

test "fins and repeated faces hardly change a distance or a route" {
  set_time_limit(120s)
  seed = each(0..120)
  var rng = random.stream(seed, 2)
  plain = match rng.below(4) {
    0 => sheared(8, 8.0 * rng.float() - 4.0)
    1 => jittered_square(8, seed)
    2 => notched(sheared(12, 3.0 * rng.float()))
    else => stretched(sphere(2), vec3(1.0, 1.0 + rng.float(), 1.0 + rng.float()))
  }

  mesh = if rng.chance(0.5) { doubled(plain) } else { finned(plain, edit rng) }
  count = plain.faces().size
  sources = List.filled_by(1 + rng.below(4), _ => some_place(plain, rng.below(count), edit rng))
  (model, field) = (plain.distances_from_places(sources), mesh.distances_from_places(sources))
  for face in 0..count {
    place = some_place(plain, face, edit rng)
    expected = reading(model, place).distance
    expect reading(field, place).distance.is_near(expected, 0.02 * expected)
    expect field.route_from(place) is some(route)
      and model.route_from(place) is some(other)
      and route.length <= 1.02 * other.length
  }
}

test "distance goes straight into each of any number of faces" {
  (pages, half) = (each(3, 10, 60, 300), each(0.5, 1.5, 10.0))
  positions = List.filled_by(pages, page => {
    angle = tau * F64(page) / F64(pages)
    vec3(0.0, angle.cos(), angle.sin())
  })

  spine = [vec3(-half, 0.0, 0.0), vec3(half, 0.0, 0.0)]
  book = Mesh.new(positions + spine, List.filled_by(pages, page => [page, pages, pages + 1]))
  field = book.distances_from([0])
  for tip in 1..pages {
    expect field.distance(tip) is some(found) and found.is_near(2.0, 1e-9)
    expect field.route_from(:vertex(tip)) is some(route) and route.length.is_near(2.0, 1e-9)
  }
}
