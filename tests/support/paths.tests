// What any route or walk has to satisfy, worked out from the mesh's own lists.

import geodesic { Mesh, Path, Place }
import vectors { Vec3 }

// The vertices that a place is a blend of, with their weights.
pub fn blend(mesh: Mesh, place: Place) -> List<(Int, F64)> {
  match place {
    :vertex(vertex) => [(vertex, 1.0)]
    :edge(from, to, fraction) => [(from, 1.0 - fraction), (to, fraction)]
    :face(face, weights) => List.filled_by(3, k => (mesh.faces()[face][k], weights[k]))
  }
}

pub fn point_at(mesh: Mesh, place: Place) -> Vec3<F64> {
  var point = Vec3<F64>.zero()
  for (vertex, weight) in blend(mesh, place) { point += mesh.positions()[vertex] * weight }
  point
}

pub fn is_near(a: Vec3<F64>, b: Vec3<F64>) -> Bool { (a - b).length() < 1e-8 }

pub fn expect_unbroken(mesh: Mesh, path: Path) {
  expect path.places.size == path.points.size == path.faces.size + 1
  for index, place in path.places {
    expect blend(mesh, place).all(((_, weight)) => 0.0 <= weight <= 1.0)
    expect is_near(point_at(mesh, place), path.points[index])
  }

  var length = 0.0
  for index, face in path.faces {
    for place in path.places[index..index + 2] {
      expect blend(mesh, place).all(((vertex, _)) => mesh.faces()[face].has(vertex))
    }

    length += (path.points[index + 1] - path.points[index]).length()
  }

  expect path.length.is_near(length, 1e-8)
}

// Every way to write a place: as it is, as an edge either way round, and in each face that has it.
pub fn spellings(mesh: Mesh, place: Place) -> List<Place> {
  var weights = Map<Int, F64>(), places: List<Place> = [place]
  for (vertex, weight) in blend(mesh, place) {
    if weight > 0.0 { weights.get_or_insert(vertex, 0.0) += weight }
  }

  for face, corners in mesh.faces() {
    if not weights.keys().all(vertex => corners.has(vertex)) { continue }

    // Two faces with the same vertices still have separate insides.
    if weights.size == 3 { continue }
    var own = [0.0; 3]
    for vertex, weight in weights { own[corners.find(vertex) else panic("it has it")] = weight }
    places.push(:face(face, own))
    for from in corners {
      for to in corners {
        if from != to and weights.keys().all(vertex => vertex == from or vertex == to) {
          places.push(:edge(from, to, weights.get(to) else 0.0))
        }
      }
    }
  }

  places
}
