// Points on the surface.

import vectors { Vec2, Vec3, vec2 }

import ./flat { Flat, lay_flat, rounding_margin }
import ./rules { edge_goes_both_ways, has_edge, is_sound, lies_on, point_of }
import ./surface { Side, Surface }

pub type Place =
  | vertex(Int)
  // Two vertices, and the fraction of the way from the first to the second.
  | edge(Int, Int, F64)
  // A face, and a weight for each of its vertices in order. They add up to 1.
  | face(Int, [F64; 3])

pub Place is Shown {
  fn text(self) -> Text {
    match self {
      :vertex(vertex) => "vertex {vertex}"
      :edge(from, to, fraction) => "edge {from}-{to} at {fraction}"
      :face(face, weights) => "face {face} at ({weights[0]}, {weights[1]}, {weights[2]})"
    }
  }
}

// An edge's end is on all of that vertex's faces, and not only on the edge's.
pub fn along_edge(from: Int, to: Int, fraction: F64) -> Place {
  if fraction == 0.0 or from == to { return :vertex(from) }
  if fraction == 1.0 { :vertex(to) } else { :edge(from, to, fraction) }
}

pub fn normalized(weights: [F64; 3]) -> [F64; 3] {
  [a, b, c] = weights
  [a / (a + b + c), b / (a + b + c), c / (a + b + c)]
}

pub fn position_of(surface: Surface, place: Place) -> Vec3<F64> {
  claim identical(result, point_of(surface.positions, surface.faces, place))

  match place {
    :vertex(vertex) => surface.positions[vertex]
    :edge(from, to, fraction) => surface.positions[from].mix(surface.positions[to], fraction)
    :face(face, weights) => {
      [a, b, c] = surface.faces[face]
      surface.positions[a] * weights[0]
        + surface.positions[b] * weights[1]
        + surface.positions[c] * weights[2]
    }
  }
}

// How much a vertex counts in a place.
pub fn weight_of(surface: Surface, place: Place, vertex: Int) -> F64 {
  match place {
    :vertex(own) => if vertex == own { 1.0 } else { 0.0 }
    :edge(from, to, fraction) => if vertex == to {
      fraction
    } else if vertex == from {
      1.0 - fraction
    } else {
      0.0
    }
    :face(face, weights) => if surface.faces[face].find(vertex) is some(k) {
      weights[k]
    } else {
      0.0
    }
  }
}

pub fn is_on_face(surface: Surface, place: Place, face: Int) -> Bool {
  claim result == lies_on(surface.faces, place, face)

  vertices = surface.faces[face]
  match place {
    :vertex(vertex) => vertices.has(vertex)
    :edge(from, to, _) => vertices.has(from) and vertices.has(to)
    :face(own, _) => own == face
  }
}

// A point in a particular face, given by the weights of a side's from, to and apex.
pub data Spot { side: Side, weights: [F64; 3] }

// Whether the spot is in one of the faces that a place is on.
pub spec fn Spot.is_beside(self, faces: [[Int; 3]], place: Place) -> Bool {
  @side.is_in(faces) and lies_on(faces, place, @side.face)
}

// Returns the place as a spot in each face that it's on.
pub fn spots_at(surface: Surface, place: Place) -> List<Spot> {
  claim every spot in result { spot.is_beside(surface.faces, place) }
  claim if place is :edge(from, to, _) { (result.size > 0) == has_edge(surface.faces, from, to) }
  claim if place is :face(_, _) { result.size > 0 }
  claim if place is not :vertex(_) and is_sound(surface.faces, place) {
    every face in 0..surface.faces.size {
      if lies_on(surface.faces, place, face) {
        any spot in result { spot.side.face == face }
      }
    }
  }

  match place {
    :vertex(vertex) => surface.corners_at[vertex].map(corner => Spot.at_apex(surface.side(corner)))
    :edge(from, to, fraction) => {
      // Either end has all of the edge's faces, but one may have thousands more.
      is_from_quicker = surface.corners_at[from].size <= surface.corners_at[to].size
      (near, far) = if is_from_quicker { (from, to) } else { (to, from) }
      proof edge_goes_both_ways(surface.faces, from, to)
      proof edge_goes_both_ways(surface.faces, to, from)
      var spots = List<Spot>()
      for at, corner in surface.corners_at[near] {
        invariant every spot in spots { spot.is_beside(surface.faces, place) }
        invariant if spots.size > 0 { has_edge(surface.faces, near, far) }
        invariant every done in surface.corners_at[near][..at] {
          if surface.faces[done / 3][(done + 1) % 3] == far
              or surface.faces[done / 3][(done + 2) % 3] == far {
            any spot in spots { spot.side.face == done / 3 }
          }
        }

        opposite = surface.side(corner)
        if opposite.from != far and opposite.to != far { continue }
        apex = if opposite.from == far { opposite.to } else { opposite.from }
        spots.push(Spot.on_edge(Side { face: opposite.face, from, to, apex }, fraction))
      }

      prove every face in 0..surface.faces.size {
        if from != to and lies_on(surface.faces, place, face) {
          any spot in spots { spot.side.face == face }
        }
      } by {
        corner = 3 * face
          + if surface.faces[face][0] == near {
            0
          } else if surface.faces[face][1] == near {
            1
          } else {
            2
          }

        prove corner / 3 == face and surface.faces[corner / 3][corner % 3] == near
        prove surface.corners_at[near].has(corner)
      }

      spots
    }
    :face(face, weights) => [Spot { side: surface.side(3 * face + 2), weights }]
  }
}

pub fn Spot.at_apex(side: Side) -> Spot { Spot { side, weights: [0.0, 0.0, 1.0] } }

pub fn Spot.on_edge(side: Side, fraction: F64) -> Spot {
  Spot { side, weights: [1.0 - fraction, fraction, 0.0] }
}

// Returns the same point, given by each of the face's three sides in turn.
pub fn Spot.from_each_side(self) -> List<Spot> {
  claim every spot in result { spot.side.is_a_turn_of(@side) }

  [self, @turned(), @turned().turned()]
}

fn Spot.turned(self) -> Spot {
  side = Side { face: @side.face, from: @side.to, to: @side.apex, apex: @side.from }
  Spot { side, weights: [@weights[1], @weights[2], @weights[0]] }
}

// Where the point is, in its side's frame.
pub fn Spot.in_frame(self, flat: Flat) -> Vec2<F64> {
  vec2(flat.length, 0.0) * @weights[1] + flat.apex * @weights[2]
}

// Returns the same point, given by its face's longest side. That has a direction if any does.
pub fn Spot.from_longest_side(self, surface: Surface) -> Spot {
  claim result.side.is_a_turn_of(@side)

  var longest = self, most = surface.length(@side.from, @side.to)
  for spot in [@turned(), @turned().turned()] {
    length = surface.length(spot.side.from, spot.side.to)
    if length > most { (longest, most) = (spot, length) }
  }

  longest
}

pub fn longest_side(surface: Surface, face: Int) -> Side {
  claim result.face == face

  Spot.at_apex(surface.side(3 * face)).from_longest_side(surface).side
}

// Whether the spot's face has an area, and so a plane.
pub fn Spot.has_area(self, surface: Surface) -> Bool {
  longest = @from_longest_side(surface).side
  lay_flat(surface, longest).apex.y > rounding_margin(surface, longest)
}

pub fn Spot.place(self, surface: Surface) -> Place {
  claim result is :face(face, _) and face == @side.face

  var weights = [0.0; 3]
  for index, vertex in @side.vertices() {
    weights[surface.position_in(@side.face, vertex)] += @weights[index]
  }

  :face(@side.face, normalized(weights))
}

// Goes this fraction of the way to the point that has the other weights.
pub fn Spot.toward(self, other: [F64; 3], fraction: F64) -> Spot {
  var weights = @weights
  for k in 0..3 {
    weights[k] = weights[k] * (1.0 - fraction) + other[k] * fraction
  }

  Spot { side: @side, weights }
}

// Returns how far each corner is from this point, along an axis. It subtracts before it weighs, so
// that rounding can't put the point beyond all three.
pub fn Spot.offsets(self, corners: [Vec2<F64>; 3], axis: Vec2<F64>) -> [F64; 3] {
  var offsets = [0.0; 3]
  for i in 0..3 {
    for j in 0..3 {
      offsets[i] += @weights[j] * (axis.dot(corners[i]) - axis.dot(corners[j]))
    }
  }

  offsets
}
