// Points on the surface.

import vectors { Vec2, Vec3, vec2 }

import ./flat { Flat }
import ./surface { Side, Surface }

pub type Place =
  | vertex(Int)
  // Two vertices, and the fraction of the way from the first to the second.
  | edge(Int, Int, F64)

pub fn position_of(surface: Surface, place: Place) -> Vec3<F64> {
  match place {
    :vertex(vertex) => surface.positions[vertex]
    :edge(from, to, fraction) => surface.positions[from].mix(surface.positions[to], fraction)
  }
}

pub fn is_on_face(surface: Surface, place: Place, face: Int) -> Bool {
  match place {
    :vertex(vertex) => surface.faces[face].has(vertex)
    :edge(from, to, _) => surface.faces[face].has(from) and surface.faces[face].has(to)
  }
}

// A point in a particular face, given by the weights of a side's from, to and apex.
pub data Spot { side: Side, weights: [F64; 3] }

pub fn Spot.at_apex(side: Side) -> Spot { Spot { side, weights: [0.0, 0.0, 1.0] } }

pub fn Spot.on_edge(side: Side, fraction: F64) -> Spot {
  Spot { side, weights: [1.0 - fraction, fraction, 0.0] }
}

// Returns the same point, given by each of the face's three sides in turn.
pub fn Spot.from_each_side(self) -> List<Spot> { [self, @turned(), @turned().turned()] }

fn Spot.turned(self) -> Spot {
  side = Side { face: @side.face, from: @side.to, to: @side.apex, apex: @side.from }
  Spot { side, weights: [@weights[1], @weights[2], @weights[0]] }
}

// Where the point is, in its side's frame.
pub fn Spot.in_frame(self, flat: Flat) -> Vec2<F64> {
  vec2(flat.length, 0.0) * @weights[1] + flat.apex * @weights[2]
}
