// Takes in a caller's place, and fails if it isn't on the surface. `forms.of` suits most calls.

import ./place { Place, along_edge, normalized, spots_at }
import ./problem { Problem }
import ./rules {
  are_together, face_has_its_edges, has_edge, is_on_mesh, is_on_piece, is_part_of, is_sound,
  stands_for, together_is_on_one_piece, vertex_beside,
}
import ./surface { Surface }

// How far a caller's weights may be off. It allows for ones that were worked out as F32s.
const weight_tolerance = 1e-6

pub data Forms {
  // The caller's own way of writing it, which is where their route begins or ends.
  written: Place,

  // The one way of writing its point that sources and readings go by: as a vertex if it's at one,
  // or else as an edge from its lower vertex if it's on one.
  simplest: Place,
}

// A vertex is read so quickly that a call here would show in the time.
pub inline fn of(surface: Surface, place: Place) -> Forms fails Problem {
  claim if is_on_mesh(surface.faces, surface.positions.size, place) { succeeds }
  claim if succeeds { result.are_of(surface.faces, place) }

  written = as_written(surface, place)
  simplest = simplified(surface, written)
  proof together_is_on_one_piece(surface.faces, simplest, place)
  Forms { written, simplest }
}

// Returns just the written form. Weights that are as right as floats can be are left alone, since
// correcting those again would move a place each time that it was handed back.
pub fn as_written(surface: Surface, place: Place) -> Place fails Problem {
  claim if is_on_mesh(surface.faces, surface.positions.size, place) { succeeds }
  claim if succeeds {
    is_sound(surface.faces, result) and stands_for(surface.faces, result, place)
  }

  claim if succeeds { are_together(surface.faces, result, place) }

  corrected = with_weights_rescaled(surface, place)
  if corrected is :face(_, _) and place is :face(_, weights) and are_exact(weights) {
    place
  } else {
    corrected
  }
}

fn are_exact(weights: [F64; 3]) -> Bool {
  weights.all(weight => 0.0 <= weight <= 1.0)
    and (weights[0] + weights[1] + weights[2]).is_near(1.0, 4.0 * F64.epsilon())
}

// Always scales the weights to add up to 1, even if that only changes a last digit. A walk starts
// from this.
pub fn with_weights_rescaled(surface: Surface, place: Place) -> Place fails Problem {
  claim if is_on_mesh(surface.faces, surface.positions.size, place) { succeeds }
  claim if succeeds and result is :edge(from, to, _) { has_edge(surface.faces, from, to) }

  match place {
    :vertex(vertex) => {
      if not surface.has_vertex(vertex) { fail :bad_place }
      place
    }
    :edge(from, to, fraction) => {
      if not (surface.has_vertex(from) and surface.has_vertex(to)) { fail :bad_place }
      if spots_at(surface, place).is_empty() { fail :bad_place }
      along_edge(from, to, rescaled([1.0 - fraction, fraction, 0.0])[1])
    }
    :face(face, given) => {
      [a, b, c] = surface.faces.get(face) else fail :bad_place
      weights = rescaled(given)

      // A face that names a vertex twice is only an edge, which other faces may have too.
      prove surface.vertex(3 * face) == a
        and surface.vertex(3 * face + 1) == b
        and surface.vertex(3 * face + 2) == c
      if a == b { return along_edge(a, c, weights[2]) }
      if b == c { return along_edge(b, a, weights[0]) }
      if c == a { return along_edge(c, b, weights[1]) }
      :face(face, weights)
    }
  }
}

fn rescaled(weights: [F64; 3]) -> [F64; 3] fails Problem {
  claim if succeeds { result == result }
  claim if weights.all(weight => weight >= 0.0)
      and (weights[0] + weights[1] + weights[2] - 1.0).abs() <= 1e-6 {
    succeeds
  }

  if not weights.all(weight => weight >= -weight_tolerance) { fail :bad_place }
  if not (weights[0] + weights[1] + weights[2]).is_near(1.0, weight_tolerance) { fail :bad_place }
  normalized([max(weights[0], 0.0), max(weights[1], 0.0), max(weights[2], 0.0)])
}

fn simplified(surface: Surface, place: Place) -> Place {
  proved require is_sound(surface.faces, place)

  claim is_sound(surface.faces, result) and is_part_of(surface.faces, result, place)

  match place {
    :vertex(_) => place
    :edge(from, to, fraction) => simplest_on_edge(from, to, fraction)
    :face(face, weights) => {
      [a, b, c] = surface.faces[face]
      proof face_has_its_edges(surface.faces, face)
      if rounded(weights[2]) == 0.0 { return simplest_on_edge(a, b, weights[1]) }
      if rounded(weights[0]) == 0.0 { return simplest_on_edge(b, c, weights[2]) }
      if rounded(weights[1]) == 0.0 { return simplest_on_edge(c, a, weights[0]) }
      place
    }
  }
}

fn simplest_on_edge(from: Int, to: Int, fraction: F64) -> Place {
  claim result == :vertex(from)
    or result == :vertex(to)
    or (result is :edge(a, b, own)
      and a == min(from, to)
      and b == max(from, to)
      and own.is_nan() == fraction.is_nan())

  // Turning an edge round loses a small fraction's last digits, so they're lost either way.
  rest = 1.0 - fraction
  if from < to {
    along_edge(from, to, rounded(1.0 - rest))
  } else {
    along_edge(to, from, rounded(rest))
  }
}

// As floats, 1 - 0.07 isn't 0.93 until both are rounded.
fn rounded(fraction: F64) -> F64 {
  claim result.is_nan() == fraction.is_nan()

  (fraction * 1e14).round() / 1e14
}

// Whether these are sound, and are the place that a caller gave.
pub spec fn Forms.are_of(self, faces: [[Int; 3]], given: Place) -> Bool {
  is_sound(faces, @written)
    and is_sound(faces, @simplest)
    and stands_for(faces, @written, given)
    and are_together(faces, @written, given)
    and is_part_of(faces, @simplest, @written)
    and is_on_piece(faces, @simplest, vertex_beside(faces, given))
}
