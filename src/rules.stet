// The terms that claims about a mesh are written in. They only read its lists, and call none of
// the code that they judge.

import vectors { Vec3 }

import ./path { Path }
import ./place { Place }
import ./walk { Stop }

// Names the piece that a vertex is on, by one of its vertices. With no faces each vertex is a piece
// by itself, and each face merges the pieces of its three.
pub spec fn piece_of(faces: [[Int; 3]], vertex: Int) -> Int {
  opaque
  [a, b, c] = faces.last() else return vertex
  others = faces[..faces.size - 1]
  own = piece_of(others, vertex)
  if own == piece_of(others, b) or own == piece_of(others, c) { piece_of(others, a) } else { own }
}

pub proof fn face_is_on_one_piece(faces: [[Int; 3]], face: Int) {
  require 0 <= face < faces.size

  claim piece_of(faces, faces[face][1]) == piece_of(faces, faces[face][0])
  claim piece_of(faces, faces[face][2]) == piece_of(faces, faces[face][0])

  if face < faces.size - 1 { face_is_on_one_piece(faces[..faces.size - 1], face) }
}

// Whether no face joins one of these vertices to one that's left out.
pub spec fn is_cut_off(faces: [[Int; 3]], vertices: [Int]) -> Bool {
  every face in faces {
    vertices.has(face[1]) == vertices.has(face[0])
      and vertices.has(face[2]) == vertices.has(face[0])
  }
}

pub proof fn piece_is_never_cut(faces: [[Int; 3]], vertices: [Int], vertex: Int) {
  require is_cut_off(faces, vertices)

  claim vertices.has(piece_of(faces, vertex)) == vertices.has(vertex)

  if faces.last() is some([a, b, c]) {
    others = faces[..faces.size - 1]
    piece_is_never_cut(others, vertices, vertex)
    piece_is_never_cut(others, vertices, a)
    piece_is_never_cut(others, vertices, b)
    piece_is_never_cut(others, vertices, c)
  }
}

pub spec fn lies_on(faces: [[Int; 3]], place: Place, face: Int) -> Bool {
  [a, b, c] = faces.get(face) else return false
  match place {
    :vertex(vertex) => vertex == a or vertex == b or vertex == c
    :edge(from, to, _) => (from == a or from == b or from == c) and (to == a or to == b or to == c)
    :face(own, _) => own == face
  }
}

pub spec fn has_edge(faces: [[Int; 3]], from: Int, to: Int) -> Bool {
  any corner in 0..3 * faces.size {
    face = faces[corner / 3]
    face[corner % 3] == from and (face[(corner + 1) % 3] == to or face[(corner + 2) % 3] == to)
  }
}

pub proof fn edge_goes_both_ways(faces: [[Int; 3]], from: Int, to: Int) {
  claim if has_edge(faces, from, to) { has_edge(faces, to, from) }
}

pub proof fn face_has_its_edges(faces: [[Int; 3]], face: Int) {
  require 0 <= face < faces.size

  claim every from in faces[face] {
    every to in faces[face] { from == to or has_edge(faces, from, to) }
  }

  prove faces[(3 * face + 2) / 3][(3 * face + 2) % 3] == faces[face][2]
}

// Whether a place is one that a caller can count on being accepted.
pub spec fn is_on_mesh(faces: [[Int; 3]], vertex_count: Int, place: Place) -> Bool {
  match place {
    :vertex(vertex) => 0 <= vertex < vertex_count
    :edge(from, to, fraction) => has_edge(faces, from, to) and 0.0 <= fraction <= 1.0
    :face(face, [a, b, c]) => 0 <= face < faces.size
      and a >= 0.0
      and b >= 0.0
      and c >= 0.0
      and (a + b + c - 1.0).abs() <= 1e-6
  }
}

// Where a place is in space.
pub spec fn point_of(positions: [Vec3<F64>], faces: [[Int; 3]], place: Place) -> Vec3<F64> {
  opaque
  match place {
    :vertex(vertex) => vertex_point(positions, vertex)
    :edge(from, to, fraction) =>
      vertex_point(positions, from).mix(vertex_point(positions, to), fraction)
    :face(face, weights) => {
      [a, b, c] = faces.get(face) else return Vec3.zero()
      vertex_point(positions, a) * weights[0]
        + vertex_point(positions, b) * weights[1]
        + vertex_point(positions, c) * weights[2]
    }
  }
}

spec fn vertex_point(positions: [Vec3<F64>], vertex: Int) -> Vec3<F64> {
  positions.get(vertex) else Vec3.zero()
}

// One of the vertices that a place is between.
pub spec fn vertex_beside(faces: [[Int; 3]], place: Place) -> Int {
  match place {
    :vertex(vertex) | :edge(vertex, _, _) => vertex
    :face(face, _) => if faces.get(face) is some(vertices) { vertices[0] } else { -1 }
  }
}

// Whether faces join a place to a vertex.
pub spec fn is_on_piece(faces: [[Int; 3]], place: Place, vertex: Int) -> Bool {
  piece_of(faces, vertex_beside(faces, place)) == piece_of(faces, vertex)
}

// Whether each place shares a face with the next, and that's the face which the path lists.
pub spec fn is_unbroken(faces: [[Int; 3]], path: Path) -> Bool {
  path.places.size == path.faces.size + 1 and every at, face in path.faces {
    lies_on(faces, path.places[at], face) and lies_on(faces, path.places[at + 1], face)
  }
}

pub spec fn starts_at(faces: [[Int; 3]], path: Path, start: Place) -> Bool {
  path.places.first() is some(first) and stands_for(faces, first, start)
}

pub spec fn ends_at(faces: [[Int; 3]], path: Path, end: Place) -> Bool {
  path.places.last() is some(last) and stands_for(faces, last, end)
}

// Whether a place is the one that a caller gave. Its weights are left out, since they get
// corrected. A face that names a vertex twice is only an edge, so it may be on that.
pub spec fn stands_for(faces: [[Int; 3]], place: Place, given: Place) -> Bool {
  match given {
    :vertex(_) => place == given
    :edge(from, to, _) => place == :vertex(from)
      or place == :vertex(to)
      or (place is :edge(a, b, _) and a == from and b == to)
    :face(face, _) => faces.get(face) is some(vertices)
      and lies_on(faces, place, face)
      and (place is :face(_, _) or not has_three_vertices(vertices))
  }
}

// Whether a place is on the vertex, edge or face that another is written by, or on its rim.
pub spec fn is_part_of(faces: [[Int; 3]], inner: Place, outer: Place) -> Bool {
  match outer {
    :vertex(_) => inner == outer
    :edge(from, to, _) => inner == :vertex(from)
      or inner == :vertex(to)
      or (inner is :edge(a, b, _) and ((a == from and b == to) or (a == to and b == from)))
    :face(face, _) => lies_on(faces, inner, face)
  }
}

// Whether a place's edge or face exists and names no vertex twice, and it has no NaN.
pub spec fn is_sound(faces: [[Int; 3]], place: Place) -> Bool {
  place == place and match place {
    :vertex(_) => true
    :edge(from, to, _) => from != to and has_edge(faces, from, to)
    :face(face, _) => faces.get(face) is some(vertices) and has_three_vertices(vertices)
  }
}

// Whether a path is unbroken, and goes from exactly one place to exactly another.
pub spec fn joins(faces: [[Int; 3]], path: Path, from: Place, to: Place) -> Bool {
  is_unbroken(faces, path) and path.places[0] == from and path.places[path.faces.size] == to
}

pub proof fn path_is_on_one_piece(faces: [[Int; 3]], path: Path, steps: Int) {
  require is_unbroken(faces, path), 0 <= steps <= path.faces.size
  decreases steps

  claim is_on_piece(faces, path.places[steps], vertex_beside(faces, path.places[0]))

  if steps > 0 {
    path_is_on_one_piece(faces, path, steps - 1)
    face_is_on_one_piece(faces, path.faces[steps - 1])
  }
}

// Whether two places are the same vertex, or have a face in common.
pub spec fn are_together(faces: [[Int; 3]], a: Place, b: Place) -> Bool {
  (a is :vertex(_) and a == b)
    or any face in 0..faces.size { lies_on(faces, a, face) and lies_on(faces, b, face) }
}

pub proof fn together_is_on_one_piece(faces: [[Int; 3]], a: Place, b: Place) {
  require are_together(faces, a, b)

  claim is_on_piece(faces, a, vertex_beside(faces, b))
}

// Whether a path is unbroken so far, and can go on across this face.
pub spec fn leads_to(faces: [[Int; 3]], path: Path, face: Int) -> Bool {
  is_unbroken(faces, path) and lies_on(faces, path.places[path.faces.size], face)
}

pub spec fn has_three_vertices(face: [Int; 3]) -> Bool {
  face[0] != face[1] and face[1] != face[2] and face[2] != face[0]
}

// A face that names a vertex twice has no inside, and is joined to no other.
pub spec fn is_joined_at(face: [Int; 3], from: Int, to: Int) -> Bool {
  has_three_vertices(face) and from != to and face.has(from) and face.has(to)
}

// How many faces meet at an edge.
pub spec fn face_count(faces: [[Int; 3]], from: Int, to: Int) -> Int {
  faces.count(face => is_joined_at(face, from, to))
}

pub proof fn count_ignores_direction(faces: [[Int; 3]], from: Int, to: Int) {
  claim face_count(faces, from, to) == face_count(faces, to, from)
}

// Whether an edge is a reason for a walk to stop in this way.
pub spec fn is_barrier(faces: [[Int; 3]], from: Int, to: Int, stop: Stop) -> Bool {
  match stop {
    :border => face_count(faces, from, to) == 1 or any face in faces {
      not has_three_vertices(face) and face.has(from) and face.has(to)
    }
    :junction => face_count(faces, from, to) >= 3
    else => false
  }
}

// Whether a place is on such an edge, or is at the same point as one of its ends.
pub spec fn is_at_barrier(
  positions: [Vec3<F64>],
  faces: [[Int; 3]],
  place: Place,
  stop: Stop,
) -> Bool {
  match place {
    :edge(from, to, _) => is_barrier(faces, from, to, stop)
    :vertex(vertex) => any from: Int {
      is_same_point(positions, vertex, from) and any to: Int { is_barrier(faces, from, to, stop) }
    }
    :face(_, _) => false
  }
}

pub spec fn is_same_point(positions: [Vec3<F64>], a: Int, b: Int) -> Bool {
  a == b
    or (positions.get(a) is some(first) and positions.get(b) is some(second) and first == second)
}

// The same, but a vertex also counts as being wherever its twins are.
pub spec fn is_at_barrier_or_twin(
  positions: [Vec3<F64>],
  faces: [[Int; 3]],
  place: Place,
  stop: Stop,
) -> Bool {
  :vertex(vertex) = place else return is_at_barrier(positions, faces, place, stop)
  any from: Int {
    (any to: Int { is_barrier(faces, from, to, stop) }) and any own: Int {
      are_twins(positions, faces, vertex, own) and any other: Int {
        are_twins(positions, faces, from, other) and is_same_point(positions, own, other)
      }
    }
  }
}

// Whether two vertices are the same, or are in one cluster. That starts from a vertex, and spreads
// along any edges that are within its margin.
pub spec fn are_twins(positions: [Vec3<F64>], faces: [[Int; 3]], a: Int, b: Int) -> Bool {
  opaque
  a == b or any face in 0..faces.size {
    any first: Int {
      margin = twin_margin(positions, faces[face], first)
      faces[face].has(first)
        and is_chained(positions, faces, margin, first, a)
        and is_chained(positions, faces, margin, first, b)
    }
  }
}

pub spec fn twin_margin(positions: [Vec3<F64>], face: [Int; 3], vertex: Int) -> F64 {
  a = positions.get(face[0]) else return 0.0
  b = positions.get(face[1]) else return 0.0
  c = positions.get(face[2]) else return 0.0
  own = positions.get(vertex) else return 0.0
  side =
    min((b - a).max_abs_component(), min((c - b).max_abs_component(), (a - c).max_abs_component()))
  max(1e-14 * own.max_abs_component(), 1e-12 * side)
}

// Whether no coordinate of two vertices differs by more than a margin.
pub spec fn differ_by_at_most(positions: [Vec3<F64>], margin: F64, a: Int, b: Int) -> Bool {
  positions.get(a) is some(first)
    and positions.get(b) is some(second)
    and (second - first).max_abs_component() <= margin
}

// Whether edges that are each within a margin lead from one vertex to another.
pub spec fn is_chained(
  positions: [Vec3<F64>],
  faces: [[Int; 3]],
  margin: F64,
  from: Int,
  to: Int,
) -> Bool {
  any count: Int { is_chained_by(positions, faces, margin, from, to, count) }
}

pub spec fn is_chained_by(
  positions: [Vec3<F64>],
  faces: [[Int; 3]],
  margin: F64,
  from: Int,
  to: Int,
  count: Int,
) -> Bool {
  if count <= 0 { return from == to }
  any last: Int {
    has_edge(faces, last, to)
      and differ_by_at_most(positions, margin, last, to)
      and is_chained_by(positions, faces, margin, from, last, count - 1)
  }
}

// Whether each edge that a path goes over, from one face to the next, has just two faces.
pub spec fn crosses_only_folds(faces: [[Int; 3]], path: Path) -> Bool {
  every at in 1..path.places.size - 1 {
    if path.places[at] is :edge(from, to, _) { face_count(faces, from, to) == 2 }
  }
}
