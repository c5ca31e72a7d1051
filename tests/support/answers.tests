// Gets the answers that a test expects there to be, and checks them.

import geodesic { Field, Mesh, Place, Reading, Stop, Walk }
import vectors { Vec3 }

import ./paths { expect_unbroken, is_near, point_at, spellings }

pub fn reading(field: Field, place: Place) -> Reading {
  field.read_at(place) else panic("it's reachable")
}

// Checks what's read at a place on a face, and the route from there.
pub fn expect_sound_reading(
  mesh: Mesh,
  field: Field,
  face: Int,
  place: Place,
  place_of: fn(Int) -> Place,
) {
  corners = mesh.faces()[face]
  found = field.read_at(place) else {
    expect field.distance(corners[0]) is none and field.route_from(place) is none
    return
  }

  (point, source) = (point_at(mesh, place), point_at(mesh, place_of(found.source)))
  expect found.distance >= (source - point).length() - 1e-6
  for corner in corners {
    expect field.distance(corner) is some(rest)
      and found.distance <= (mesh.positions()[corner] - point).length() + rest + 1e-12
  }

  for spelling in spellings(mesh, place) {
    other = reading(field, spelling)
    expect other.distance.is_near(found.distance, 1e-9)

    route = field.route_from(spelling) else panic("it's reachable")
    expect_unbroken(mesh, route)
    expect is_near(route.points[0], point)
    expect is_near(point_at(mesh, route.end()), point_at(mesh, place_of(other.source)))
    expect reading(field, route.end()) == Reading { distance: 0.0, source: other.source }
  }
}

pub fn expect_end(walk: Walk, stop: Stop, end: Vec3<F64>, length: F64) {
  expect walk.stop == stop
  expect (walk.path.points[walk.path.faces.size] - end).length() <= 1e-9 * length
  expect walk.path.length.is_near(length, 1e-9 * length)
}
