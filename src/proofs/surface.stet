// Why an edge's ring has each of its faces, and so tells a border from a fold and a junction.

part of surface

// Whether these are the corners that get linked, in order of their edges and then their numbers.
spec fn is_sorted_by_edge(faces: [[Int; 3]], corners: [Int]) -> Bool {
  (every corner in corners { is_linked(faces, corner) })
    and (every corner in 0..3 * faces.size {
      if is_linked(faces, corner) { corners.has(corner) }
    })
    and every j in 0..corners.size {
      every i in 0..j {
        (edge_at(faces, corners[i]), corners[i]) < (edge_at(faces, corners[j]), corners[j])
      }
    }
}

// Whether the first of the sorted corners are in their rings, and all others are by themselves.
spec fn is_linked_up_to(faces: [[Int; 3]], corners: [Int], rings: [Int], count: Int) -> Bool {
  (every corner, next in rings { is_linked(faces, corner) or next == corner })
    and every i, corner in corners {
      rings.get(corner) is some(next)
        and if i >= count {
          next == corner
        } else if i + 1 < min(count, corners.size)
            and edge_at(faces, corners[i + 1]) == edge_at(faces, corner) {
              next == corners[i + 1]
            } else {
              is_linked(faces, next) and every other in corners {
                if edge_at(faces, other) == edge_at(faces, corner) { next <= other }
              }
            }
    }
}

proof fn linking_skips_none(faces: [[Int; 3]], corners: [Int], rings: [Int]) {
  require is_sorted_by_edge(faces, corners), is_linked_up_to(faces, corners, rings, corners.size)

  claim skips_none(faces, rings)
}

spec fn apex_corner(faces: [[Int; 3]], side: Side) -> Int {
  [a, b, _] = faces.get(side.face) else return 0
  3 * side.face + if side.apex == a { 0 } else if side.apex == b { 1 } else { 2 }
}

proof fn ring_counts_faces(surface: Surface, side: Side) {
  claim if side.is_in(surface.faces) {
    first = apex_corner(surface.faces, side)
    second = surface.rings[first]
    count = face_count(surface.faces, side.from, side.to)
    if not has_three_vertices(surface.faces[side.face]) {
      second == first
    } else if second / 3 == side.face {
      count == 1
    } else {
      is_linked(surface.faces, second)
        and if surface.rings[second] / 3 == side.face { count == 2 } else { count >= 3 }
    }
  }

  if side.is_in(surface.faces) and has_three_vertices(surface.faces[side.face]) {
    faces = surface.faces
    first = apex_corner(faces, side)
    second = surface.rings[first]
    third = surface.rings[second]
    prove edge_at(faces, first) == (min(side.from, side.to), max(side.from, side.to))
    prove is_linked(faces, second) and is_linked(faces, third)
    prove (second / 3 == first / 3) == (second == first)
    prove (third / 3 == first / 3) == (third == first)
    prove (third / 3 == second / 3) == (second == first)
    prove every face in 0..faces.size {
      if third == first and is_joined_at(faces[face], side.from, side.to) {
        face == first / 3 or face == second / 3
      }
    } by {
      other = corner_opposite(faces, face, side.from, side.to)
      prove is_linked(faces, other)
        and edge_at(faces, other) == edge_at(faces, first)
        and other / 3 == face
    }

    counts_these(faces, side.from, side.to, first / 3, second / 3, third / 3)
  }
}

spec fn corner_opposite(faces: [[Int; 3]], face: Int, from: Int, to: Int) -> Int {
  [a, b, _] = faces.get(face) else return 0
  3 * face + if a != from and a != to { 0 } else if b != from and b != to { 1 } else { 2 }
}

// Takes three faces, which may repeat. An edge's count has each of them that's joined there, and no
// more unless another is.
proof fn counts_these(faces: [[Int; 3]], from: Int, to: Int, a: Int, b: Int, c: Int) {
  claim face_count(faces, from, to) >= count_among(faces, from, to, a, b, c)
  claim if every at, face in faces {
    not is_joined_at(face, from, to) or at == a or at == b or at == c
  } {
    face_count(faces, from, to) == count_among(faces, from, to, a, b, c)
  }

  if faces.size > 0 { counts_these(faces[..faces.size - 1], from, to, a, b, c) }
}

spec fn count_among(faces: [[Int; 3]], from: Int, to: Int, a: Int, b: Int, c: Int) -> Int {
  count_at(faces, from, to, a)
    + (if b == a { 0 } else { count_at(faces, from, to, b) })
    + (if c == a or c == b { 0 } else { count_at(faces, from, to, c) })
}

spec fn count_at(faces: [[Int; 3]], from: Int, to: Int, at: Int) -> Int {
  if faces.get(at) is some(face) and is_joined_at(face, from, to) { 1 } else { 0 }
}
