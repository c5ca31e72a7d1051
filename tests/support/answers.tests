// Gets the answers that a test expects there to be, and checks them.

import geodesic { Field, Mesh, NearField, Path, Place, Problem, Reading, Stop, Walk }
import vectors { Vec3 }

import ./paths { expect_unbroken, is_near, point_at, spellings }

// Lets the helpers below take either kind of field.
pub trait Readable {
  reading_at(self, place: Place) -> Reading? fails Problem
  route_at(self, place: Place) -> Path? fails Problem
}

pub Field is Readable {
  fn reading_at(self, place: Place) -> Reading? fails Problem { @read_at(place) }
  fn route_at(self, place: Place) -> Path? fails Problem { @route_from(place) }
}

pub NearField is Readable {
  fn reading_at(self, place: Place) -> Reading? fails Problem { @read_at(place) }
  fn route_at(self, place: Place) -> Path? fails Problem { @route_from(place) }
}

pub fn reading(field: any Readable, place: Place) -> Reading {
  field.reading_at(place) else panic("it has a reading")
}

pub fn route(field: any Readable, start: Place) -> Path {
  field.route_at(start) else panic("it has a route")
}

pub fn reads(field: any Readable, place: Place, distance: F64, source: Int = 0) -> Bool {
  found = reading(field, place)
  found.distance.is_near(distance, 1e-9) and found.source == source
}

// The largest errors so far, as fractions of the true distances.
pub data Errors { reading: F64 = 0.0, route: F64 = 0.0 }

pub fn Errors.include(edit self, distance: F64, route_length: F64, truth: F64) {
  @reading = max(@reading, (distance / truth - 1.0).abs())
  @route = max(@route, (route_length / truth - 1.0).abs())
}

// Checks what's read at a place on a face, and the route from there.
pub fn expect_sound_reading(
  mesh: Mesh,
  field: Field,
  face: Int,
  place: Place,
  place_of: fn(Int) -> Place,
) {
  corners = mesh.faces()[face]
  found = field.read_at(place) else {
    expect field.distance(corners[0]) is none and field.route_from(place) is none
    return
  }

  (point, source) = (point_at(mesh, place), point_at(mesh, place_of(found.source)))
  expect found.distance >= (source - point).length() - 1e-6
  for corner in corners {
    expect field.distance(corner) is some(rest)
      and found.distance <= (mesh.positions()[corner] - point).length() + rest + 1e-12
  }

  for spelling in spellings(mesh, place) {
    other = reading(field, spelling)
    expect other.distance.is_near(found.distance, 1e-9)

    path = route(field, spelling)
    expect_unbroken(mesh, path)
    expect is_near(path.points[0], point)
    expect is_near(point_at(mesh, path.end()), point_at(mesh, place_of(other.source)))
    expect reading(field, path.end()) == Reading { distance: 0.0, source: other.source }
  }
}

pub fn expect_end(walk: Walk, stop: Stop, end: Vec3<F64>, length: F64) {
  expect walk.stop == stop
  expect (walk.path.points[walk.path.faces.size] - end).length() <= 1e-9 * length
  expect walk.path.length.is_near(length, 1e-9 * length)
}
