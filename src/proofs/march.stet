// The terms that the front's claims are written in, and lemmas about them.

part of march

// What holds of a front wherever it stops. Only a vertex that's waiting can have an edge that's a
// quicker way, and in the end none waits.
pub spec fn Front.is_under_way(self, surface: Surface) -> Bool {
  @marks.size == surface.positions.size
    and @sources.are_on(surface.faces)
    and @has_own_beams(surface)
    and starts_from(@marks, @sources.places)
    and is_traceable(surface, @sources.places, @marks)
    and every corner in 0..3 * surface.faces.size {
      is_waiting(@marks[surface.vertex(corner)]) or is_followed(surface, @marks, corner)
    }
}

// Whether a front has gone everywhere that it can.
pub spec fn is_whole(surface: Surface, front: Front) -> Bool {
  front.is_finished() and covers_whole_faces(surface, front.marks)
}

pub spec fn is_readable(surface: Surface, front: Front, place: Place) -> Bool {
  front.marks.size == surface.positions.size
    and front.sources.are_on(surface.faces)
    and front.has_own_beams(surface)
    and is_sound(surface.faces, place)
}

pub spec fn Front.has_own_beams(self, surface: Surface) -> Bool {
  @beams.come_from(surface.faces, @sources.places)
}

// Whether every vertex that's still waiting is beyond a limit.
pub spec fn is_settled_to(marks: [Mark?], limit: F64) -> Bool {
  every mark in marks {
    if mark is some(known) and known.rank is none { limit < known.distance }
  }
}

// Whether a vertex has been reached, at no more than this distance.
pub spec fn is_reached_within(marks: [Mark?], vertex: Int, limit: F64) -> Bool {
  0 <= vertex < marks.size and marks[vertex] is some(mark) and mark.distance <= limit
}

spec fn is_source(marks: [Mark?], vertex: Int) -> Bool {
  0 <= vertex < marks.size and marks[vertex] is some(mark) and mark.back is :at_source
}

// Whether a mark names a source, and is at it if it says so.
spec fn Mark.suits(self, places: [Place], vertex: Int) -> Bool {
  0 <= @source < places.size
    and (@back is not :at_source or (places[@source] == :vertex(vertex) and @distance == 0.0))
}

// Whether those of these places that are vertices are sources.
pub spec fn starts_from(marks: [Mark?], places: [Place]) -> Bool {
  every place in places {
    if place is :vertex(vertex) { is_source(marks, vertex) }
  }
}

spec fn can_reach(surface: Surface, places: [Place], source: Int, vertex: Int) -> Bool {
  0 <= source < places.size and is_on_piece(surface.faces, places[source], vertex)
}

// Whether each mark's source is on the same piece as its vertex, and its way back starts there.
pub spec fn is_traceable(surface: Surface, places: [Place], marks: [Mark?]) -> Bool {
  every vertex, mark in marks {
    if mark is some(known) {
      can_reach(surface, places, known.source, vertex)
        and if known.back is :traced(sight) {
          0 <= sight.corner < 3 * surface.faces.size
            and surface.faces[sight.corner / 3][sight.corner % 3] == vertex
        } else {
          true
        }
    }
  }
}

// Whether the front has reached all of each face's vertices, or none of them.
pub spec fn covers_whole_faces(surface: Surface, marks: [Mark?]) -> Bool {
  marks.size == surface.positions.size and every face in surface.faces {
    every vertex in face { is_reached(marks, vertex) == is_reached(marks, face[0]) }
  }
}

pub proof fn following_covers_faces(surface: Surface, marks: [Mark?]) {
  require marks.size == surface.positions.size
  require every corner in 0..3 * surface.faces.size { is_followed(surface, marks, corner) }

  claim covers_whole_faces(surface, marks)

  prove every face in 0..surface.faces.size {
    every vertex in surface.faces[face] {
      is_reached(marks, vertex) == is_reached(marks, surface.faces[face][0])
    }
  } by {
    prove is_followed(surface, marks, 3 * face)
    prove is_followed(surface, marks, 3 * face + 1)
    prove is_followed(surface, marks, 3 * face + 2)
  }
}

pub proof fn finishing_covers_faces(surface: Surface, front: Front) {
  require front.is_under_way(surface)

  claim if front.is_finished() { covers_whole_faces(surface, front.marks) }

  if front.is_finished() { following_covers_faces(surface, front.marks) }
}

pub proof fn piece_is_reached_alike(faces: [[Int; 3]], marks: [Mark?], vertex: Int) {
  require every face in faces {
    every each in face { is_reached(marks, each) == is_reached(marks, face[0]) }
  }

  claim is_reached(marks, piece_of(faces, vertex)) == is_reached(marks, vertex)

  if faces.last() is some([a, b, c]) {
    others = faces[..faces.size - 1]
    piece_is_reached_alike(others, marks, vertex)
    piece_is_reached_alike(others, marks, a)
    piece_is_reached_alike(others, marks, b)
    piece_is_reached_alike(others, marks, c)
  }
}

pub spec fn is_reached(marks: [Mark?], vertex: Int) -> Bool { marks.get(vertex) is some(some(_)) }

spec fn is_waiting(mark: Mark?) -> Bool { mark is some(known) and known.rank is none }

// Whether each mark is as it was, or is nearer and waiting to be settled. The sources stay the
// same.
spec fn only_improved(before: [Mark?], after: [Mark?]) -> Bool {
  after.size == before.size and every vertex in 0..after.size {
    identical(after[vertex], before[vertex])
      or (is_waiting(after[vertex])
        and not is_source(before, vertex)
        and not is_source(after, vertex)
        and if before[vertex] is some(mark) {
          is_reached_within(after, vertex, mark.distance)
        } else {
          true
        })
  }
}

pub spec fn is_no_worse(before: [Mark?], after: [Mark?]) -> Bool {
  after.size == before.size and every vertex, mark in before {
    if mark is some(known) { is_reached_within(after, vertex, known.distance) }
  }
}

// Whether a place is a vertex, or the corners of its faces are no farther than straight from it.
pub spec fn reaches_corners(surface: Surface, marks: [Mark?], place: Place) -> Bool {
  place is :vertex(_) or every face in 0..surface.faces.size {
    if lies_on(surface.faces, place, face) { reaches_corners_of(surface, marks, place, face) }
  }
}

spec fn reaches_corners_of(surface: Surface, marks: [Mark?], place: Place, face: Int) -> Bool {
  [a, b, c] = surface.faces.get(face) else return false
  reaches_straight(surface, marks, place, a)
    and reaches_straight(surface, marks, place, b)
    and reaches_straight(surface, marks, place, c)
}

spec fn reaches_straight(surface: Surface, marks: [Mark?], place: Place, vertex: Int) -> Bool {
  surface.positions.get(vertex) is some(point)
    and is_reached_within(
      marks,
      vertex,
      (point_of(surface.positions, surface.faces, place) - point).length(),
    )
}

// Whether the two other vertices of a corner's face are within one edge of this distance.
pub spec fn reaches_neighbors(
  surface: Surface,
  marks: [Mark?],
  corner: Int,
  distance: F64,
) -> Bool {
  0 <= corner < 3 * surface.faces.size and {
    vertex = surface.vertex(corner)
    next = surface.vertex(other_corners(corner)[0])
    previous = surface.vertex(other_corners(corner)[1])
    is_reached_within(marks, next, distance + surface.length(vertex, next))
      and is_reached_within(marks, previous, distance + surface.length(vertex, previous))
  }
}

// Whether the front has gone along a corner's two edges, if it has come to that corner at all.
pub spec fn is_followed(surface: Surface, marks: [Mark?], corner: Int) -> Bool {
  0 <= corner < 3 * surface.faces.size
    and marks.size == surface.positions.size
    and if marks[surface.vertex(corner)] is some(mark) {
      reaches_neighbors(surface, marks, corner, mark.distance)
    } else {
      true
    }
}
