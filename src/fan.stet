// Measures angles around a vertex, on the surface.
//
// A side is used here as a wedge. Its tip is side.from, and it opens from side.to to side.apex.

import math { pi }

import ./flat { angle_of, lay_flat }
import ./rules { is_at_barrier, is_same_point, lies_on }
import ./surface { Beyond, Side, Surface }

// A vertex of n faces would otherwise take n * n steps. Stopping early only costs accuracy.
const max_faces_searched = 32

// A direction from the tip of a wedge, at an angle to its first edge.
pub data Bearing { wedge: Side, angle: F64 }

pub fn width(surface: Surface, wedge: Side) -> F64 {
  // The apex may be laid at (-0, 0), whose angle is a half turn.
  if surface.coincide(wedge.from, wedge.apex) { return 0.0 }
  angle_of(lay_flat(surface, wedge).apex)
}

// The same wedge, opening the other way.
//
// An edge with no length has no direction, so vertices that it joins are treated as one tip. A face
// with such an edge is then a wedge of no width, between its other two edges.
fn mirrored(surface: Surface, wedge: Side) -> Side {
  if surface.coincide(wedge.from, wedge.apex) {
    Side { ..wedge, from: wedge.apex, apex: wedge.from }
  } else {
    Side { ..wedge, to: wedge.apex, apex: wedge.to }
  }
}

fn next_wedge(surface: Surface, wedge: Side) -> Beyond { surface.beyond(mirrored(surface, wedge)) }

// Returns the same direction, measured from the wedge's other edge.
fn Bearing.mirrored(self, surface: Surface) -> Bearing {
  Bearing { wedge: mirrored(surface, @wedge), angle: width(surface, @wedge) - @angle }
}

// Returns the angle to the edge that leads to a neighbor, or a half turn if it's not found sooner.
pub fn Bearing.angle_to(self, surface: Surface, neighbor: Int) -> F64 {
  @mirrored(surface).angle_onward_to(surface, neighbor, @angle_onward_to(surface, neighbor, pi))
}

// Returns the limit unless it finds a smaller angle. At a junction, that may be by any of its
// faces.
fn Bearing.angle_onward_to(self, surface: Surface, neighbor: Int, limit: F64) -> F64 {
  var wedge = @wedge, angle = -@angle, least = limit
  var forks = List<(Side, F64)>()
  for _ in 0..max_faces_searched {
    angle += width(surface, wedge)
    if wedge.apex == neighbor { least = min(least, angle) }
    if angle < least {
      match next_wedge(surface, wedge) {
        :fold(next) => {
          wedge = next
          continue
        }
        :junction => {
          side = mirrored(surface, wedge)
          if surface.passage(side) is :open {
            for next in surface.neighbors(side) {
              if next.leads_on { forks.push((next.side, angle)) }
            }
          }
        }
        :border => {}
      }
    }

    (wedge, angle) = forks.pop() else break
  }

  least
}

// How a walk leaves a vertex. The wedges that it turned past are in order, and end with the one
// that it leaves by.
pub data Departure { wedges: List<Side>, angle: F64 }

pub type Ahead = open(Departure) | border | junction

// Takes the direction that a walk came from, and finds the one that's straight ahead.
//
// Where the faces go all the way around, that's the one that leaves the same angle on each side.
// Elsewhere it's a half turn, on whichever side has room. The wedge's first edge has to have a
// length.
pub fn Bearing.straight_ahead(self, surface: Surface) -> Ahead {
  proved require @wedge.is_in(surface.faces)

  claim if result is :open(departure) { turns_from(surface.faces, @wedge.face, departure.wedges) }
  claim if result is :border {
    is_at_barrier(surface.positions, surface.faces, :vertex(@wedge.from), :border)
  }

  claim if result is :junction {
    is_at_barrier(surface.positions, surface.faces, :vertex(@wedge.from), :junction)
  }

  fan = Fan.new(surface, @wedge)
  if fan.end is :fold(_) {
    total = fan.angles[fan.wedges.size]
    halfway = if total > 0.0 { (@angle + total / 2.0).floor_mod(total) } else { 0.0 }

    // The fan ends where it began, and blur mustn't choose which end to leave by.
    angle = if total - halfway < fan.slack { 0.0 } else { halfway }
    return :open(fan.depart(angle) else panic("the angle is within the fan"))
  }

  if fan.depart(@angle + pi) is some(departure) { return :open(departure) }

  mirror = @mirrored(surface)
  other_fan = Fan.new(surface, mirror.wedge)
  if other_fan.depart(mirror.angle + pi) is some(departure) { return :open(departure) }
  if fan.end is :border or other_fan.end is :border { :border } else { :junction }
}

// The wedges around a tip, until they come back to the first or can't go on. Wedge i lies between
// angles[i] and angles[i + 1]. The slack is how far blur may have put the last angle out.
data Fan { wedges: List<Side>, angles: List<F64>, end: Beyond, slack: F64 }

fn Fan.new(surface: Surface, first: Side) -> Fan {
  proved require first.is_in(surface.faces)

  claim turns_from(surface.faces, first.face, result.wedges)
  claim if result.end is :border {
    is_at_barrier(surface.positions, surface.faces, :vertex(first.from), :border)
  }

  claim if result.end is :junction {
    is_at_barrier(surface.positions, surface.faces, :vertex(first.from), :junction)
  }

  var wedges = List<Side>(), wedge = first
  var angles: List<F64> = [0.0]
  loop {
    invariant is_same_point(surface.positions, first.from, wedge.from)

    angles.push(angles[wedges.size] + width(surface, wedge))
    wedges.push(wedge)
    end = next_wedge(surface, wedge)
    if end is :fold(next) and next != first {
      wedge = next
    } else {
      slack = max(surface.slack(first), surface.slack(mirrored(surface, wedge)))
      return Fan { wedges, angles, end, slack }
    }
  }
}

// A straight border's angles may add up to this much less than a half turn.
const angle_tolerance = 1e-9

fn Fan.depart(self, wanted: F64) -> Departure? {
  total = @angles[@wedges.size]
  angle = if total < wanted <= total + @slack { total } else { wanted }
  at = try @angles[1..].find_where(limit => angle <= limit + angle_tolerance)
  Departure { wedges: @wedges[..at + 1], angle: min(angle, @angles[at + 1]) - @angles[at] }
}

// Whether the wedges start on this face, and each one's tip is on the face of the one before.
pub spec fn turns_from(faces: [[Int; 3]], face: Int, wedges: [Side]) -> Bool {
  wedges.size > 0 and wedges[0].face == face and every at, wedge in wedges {
    wedge.is_in(faces) and (at == 0 or lies_on(faces, :vertex(wedge.from), wedges[at - 1].face))
  }
}
