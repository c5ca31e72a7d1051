// A line across the surface, which is straight within each face.

import vectors { Vec3 }

import ./place { Place, is_on_face, position_of, spots_at }
import ./rules { is_part_of, is_sound, is_unbroken, leads_to, lies_on }
import ./surface { Surface }

pub type Path {
  // Where it starts, each point where it leaves a face, and where it ends.
  pub readonly places: List<Place>,

  // The same points, in space.
  pub readonly points: List<Vec3<F64>>,

  // faces[i] is the face in which it goes from places[i] to places[i + 1].
  pub readonly faces: List<Int>,

  pub readonly length: F64,
}

pub fn Path.end(self) -> Place { @places[@places.size - 1] }

pub fn start_at(surface: Surface, place: Place) -> Path {
  Path { places: [place], points: [position_of(surface, place)], faces: [], length: 0.0 }
}

// Puts the points where the places are on another surface, which has the same faces.
pub fn move_to(edit path: Path, surface: Surface) {
  for at, place in path.places { path.points[at] = position_of(surface, place) }
}

pub fn extend(edit path: Path, surface: Surface, face: Int, place: Place) {
  proved require leads_to(surface.faces, path, face), lies_on(surface.faces, place, face)

  claim is_unbroken(surface.faces, path) and identical(path.places, old path.places + [place])

  point = position_of(surface, place)
  path.length += (point - path.points[path.points.size - 1]).length()
  path.places.push(place)
  path.points.push(point)
  path.faces.push(face)
}

// Keeps only this many steps.
pub fn cut(edit path: Path, steps: Int) {
  require 0 <= steps <= path.faces.size < path.places.size

  claim identical(path.places, (old path.places)[..steps + 1])
    and path.faces == (old path.faces)[..steps]

  path.places.truncate(steps + 1)
  path.points.truncate(steps + 1)
  path.faces.truncate(steps)
  path.length = 0.0
  for at in 0..steps {
    path.length += (path.points[at + 1] - path.points[at]).length()
  }
}

pub fn turn_round(edit path: Path, faces: ProofOnly<List<[Int; 3]>>) {
  proved require is_unbroken(faces, path)

  claim is_unbroken(faces, path)
  claim identical(path.places[0], old path.end()) and identical(path.end(), old path.places[0])

  path.places.reverse()
  path.points.reverse()
  path.faces.reverse()
}

// Takes a path that ends at the simplest form of a place, and ends it at the place as it's written.
// That takes a step of no length if the place names another face than the path's last.
pub fn end_as_written(edit path: Path, surface: Surface, place: Place) {
  proved require is_unbroken(surface.faces, path), is_sound(surface.faces, place)
  proved require is_part_of(surface.faces, path.end(), place)

  claim is_unbroken(surface.faces, path)
  claim identical(path.places[0], old path.places[0]) and path.end() == place

  if path.end() == place { return }
  if path.faces.last() is some(face) and is_on_face(surface, place, face) {
    cut(edit path, path.faces.size - 1)
    if path.end() != place { extend(edit path, surface, face, place) }
  } else {
    extend(edit path, surface, spots_at(surface, place)[0].side.face, place)
  }
}

pub fn start_as_written(edit path: Path, surface: Surface, place: Place) {
  proved require is_unbroken(surface.faces, path), is_sound(surface.faces, place)
  proved require is_part_of(surface.faces, path.places[0], place)

  claim is_unbroken(surface.faces, path)
  claim path.places[0] == place and identical(path.end(), old path.end())

  if path.places[0] == place { return }
  turn_round(edit path, proof_only(surface.faces))
  end_as_written(edit path, surface, place)
  turn_round(edit path, proof_only(surface.faces))
}
