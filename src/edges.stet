// What's on the other side of an edge. There are three things to ask:
//
// - `beyond` is for walks, and counts every face. The rim of a double-sided sheet is a fold.
// - `passage` is for distances, and counts a repeated face once. That same rim is a dead end. It's
//   the only one that gives up on an edge of very many faces, and it says when it has.
// - `neighbors` goes through the faces themselves, however many there are, and leaves none out.

part of surface

// An edge of n faces would otherwise take n * n steps to look over. Stopping only costs accuracy.
const max_faces_at_edge = 64

// A junction is an edge of three or more faces.
pub type Beyond = fold(Side) | border | junction

pub fn Surface.beyond(self, side: Side) -> Beyond {
  claim if side.is_in(@faces) and has_three_vertices(@faces[side.face]) {
    count = face_count(@faces, side.from, side.to)
    match result {
      :border => count == 1
      :fold(_) => count == 2
      :junction => count >= 3
    }
  }

  claim if side.is_in(@faces) and not has_three_vertices(@faces[side.face]) { result is :border }
  claim if result is :fold(next) {
    next.from == side.from and next.to == side.to and (next.is_in(@faces) or not side.is_in(@faces))
  }

  next = @next_around(side)
  proof ring_counts_faces(self, side)
  if next.face == side.face { return :border }
  if @next_around(next).face == side.face { :fold(next) } else { :junction }
}

// Returns the same edge, in the same direction, as a side of the next face that has it. Repeating
// this visits each of those faces and comes back, which on a border it does at once.
fn Surface.next_around(self, side: Side) -> Side {
  claim result.from == side.from and result.to == side.to
  claim if side.is_in(@faces) {
    result.is_in(@faces)
      and result.face == @rings[apex_corner(@faces, side)] / 3
      and result.apex == @faces[result.face][@rings[apex_corner(@faces, side)] % 3]
  }

  next = @side(@rings[@corner(side)])
  Side { face: next.face, from: side.from, to: side.to, apex: next.apex }
}

pub type Passage =
  // The edge has only one face, however often that's repeated.
  | dead_end
  // At least one of its neighbors leads on.
  | open
  // It has too many faces to look through them all.
  | crowded

pub fn Surface.passage(self, side: Side) -> Passage { @passages[@corner(side)] }

fn find_passages(faces: [[Int; 3]], rings: [Int]) -> List<Passage> {
  var passages = List.filled(rings.size, Passage.open)
  for last, first in rings {
    // Only a ring's highest corner leads back down, so this goes round each ring once.
    if first > last { continue }
    apex = faces[last / 3][last % 3]
    var count = 1, is_open = false, corner = first
    while corner != last {
      count += 1
      is_open = is_open or faces[corner / 3][corner % 3] != apex
      corner = rings[corner]
    }

    if is_open and count <= max_faces_at_edge { continue }
    for _ in 0..count {
      passages[corner] = if count > max_faces_at_edge { :crowded } else { :dead_end }
      corner = rings[corner]
    }
  }

  passages
}

// Another face at an edge, as a side that goes in the same direction. It leads on unless it's a
// repeat, either of the face that a line comes from or of another neighbor.
pub data Neighbor { side: Side, leads_on: Bool }

pub type Neighbors { surface: read Surface, first: Side, last: Side }

pub fn Surface.neighbors(self, side: Side) -> Neighbors {
  Neighbors { surface: self, first: side, last: side }
}

pub Neighbors is Iterator {
  fn next(edit self) -> Neighbor? {
    claim @surface.faces == old @surface.faces and @first == old @first
    claim if (old self).are_at(@surface.faces, @first) {
      @are_at(@surface.faces, @first) and (result is not some(next) or next.side == @last)
    }

    side = @surface.next_around(@last)
    if side.face == @first.face { return none }
    @last = side
    Neighbor { side, leads_on: side.apex != @first.apex and not @surface.is_repeat[side.face] }
  }
}

// Whether each neighbor has this side's edge, and is a side of its own face.
pub spec fn Neighbors.are_at(self, faces: [[Int; 3]], side: Side) -> Bool {
  @surface.faces == faces
    and @first == side
    and @last.from == side.from
    and @last.to == side.to
    and (@last.is_in(faces) or not side.is_in(faces))
}
