// A beam is the straight lines from a source that cross one stretch of an edge, once the faces on
// the way are laid flat.

import vectors { Vec2, vec2 }

import ./flat { Crossing, Flat, lay_flat }
import ./place { Spot }
import ./surface { Side, Surface }

// Centers that are apart by less than this fraction of their distance count as one. That allows
// for a flat surface whose coordinates were rounded to F32s.
const same_center = 1e-5

// A stretch that's no wider than this, for its distance, is left over from rounding.
const least_width = 1e-9

// If a source is within this fraction of an edge's length of it, rounding decides where its lines
// cross.
const touching = 1e-11

pub data Beam {
  source: Int,

  // Its face is the one that the beam is leaving. It goes from the lower vertex.
  side: Side,
  length: F64,

  // Where the source lies, in the side's frame.
  center: Vec2<F64>,

  // The stretch, as lengths along the edge.
  low: F64,
  high: F64,

  // Nothing that's measured by this beam, or by one that it leads to, is nearer than this.
  least: F64,
}

// The beam from a source at a spot, through the whole of its side's edge.
pub fn Beam.first(surface: Surface, source: Int, spot: Spot) -> Beam {
  claim result.source == source and result.side.is_alike(spot.side)

  flat = lay_flat(surface, spot.side)
  (length, center) = (flat.length, spot.in_frame(flat))
  Beam { source, side: spot.side, length, center, low: 0.0, high: length, least: 0.0 }.tidied()
}

// Turns it to go from its lower vertex, and brings its least distance up to its edge's.
//
// That's the whole edge's and not the stretch's, so the parts of a beam that a vertex has split
// take their turns together, and can be joined again.
fn Beam.tidied(self) -> Beam {
  claim result.source == @source and result.side.is_alike(@side)

  least = max(@least, @distance_at(@center.x.clamp(0.0, @length)))
  if @side.from < @side.to { return Beam { ..self, least } }
  Beam {
    ..self,
    side: Side { ..@side, from: @side.to, to: @side.from },
    center: vec2(@length - @center.x, @center.y),
    low: @length - @high,
    high: @length - @low,
    least,
  }
}

fn Beam.distance_at(self, along: F64) -> F64 { (@center - vec2(along, 0.0)).length() }

// Where the line from the source to a point beyond the edge crosses it. The point is in the frame
// of its own face.
fn Beam.meets(self, eye: Vec2<F64>) -> F64 {
  if @center.y == 0.0 { return @center.x }
  @center.x + (eye.x - @center.x) * (@center.y / (@center.y + eye.y))
}

// The way from such a point to the source. It bends at the stretch's end if it has to.
pub fn Beam.way_from(self, eye: Vec2<F64>) -> Crossing {
  along = @meets(eye).clamp(@low, @high)
  distance = (eye - vec2(along, 0.0)).length() + @distance_at(along)
  Crossing { fraction: along / @length, distance: max(distance, @least) }
}

// Carries it over the next face, to the edge between the apex and one end of its own edge. Returns
// none if it misses that edge.
pub fn Beam.onward(self, surface: Surface, next: Side, flat: Flat, end: Int) -> Beam? {
  claim if result is some(beam) {
    beam.source == @source
      and beam.side.face == next.face
      and (beam.side.is_in(surface.faces) or not next.is_in(surface.faces))
  }

  split = @meets(flat.apex)
  (side, corner, near, far, is_hit, is_split) = if end == next.from {
    (Side { ..next, to: next.apex, apex: next.to }, 0.0, @low, @high, @low < split, split <= @high)
  } else {
    turned = Side { ..next, from: next.to, to: next.apex, apex: next.from }
    (turned, @length, @high, @low, split < @high, @low <= split)
  }

  is_touched = @distance_at(@center.x.clamp(@low, @high)) <= touching * @length
  if not (is_hit or is_touched) { return none }

  // These are measured from the end.
  (edge, source) = (flat.apex - vec2(corner, 0.0), vec2(@center.x - corner, -@center.y))
  along = try edge.normalize()
  length = surface.length(side.from, side.to)
  low = if is_touched { 0.0 } else { shadow(source, near - corner, along) }
  high = if is_touched or is_split { length } else { shadow(source, far - corner, along) }

  // Lines that run along the edge give NaN, which fails this test.
  if not (low < high and low < length and high > 0.0) { return none }
  center = vec2(along.dot(source), along.cross(source).abs())
  Beam { ..self, side, length, center, low: max(low, 0.0), high: min(high, length) }.tidied()
}

// How far along a direction from the origin a source casts a point on the x axis.
fn shadow(source: Vec2<F64>, x: F64, along: Vec2<F64>) -> F64 {
  x * source.y / (vec2(x, 0.0) - source).cross(along)
}

fn Beam.has_center_of(self, other: Beam) -> Bool {
  (@center - other.center).max_abs_component() <= same_center * @least + touching * @length
}

// Whether the two are parts of one beam, which went either side of a vertex where it's flat.
pub fn Beam.adjoins(self, other: Beam) -> Bool {
  @source == other.source
    and @side == other.side
    and @has_center_of(other)
    and max(@low, other.low) - min(@high, other.high) <= same_center * @distance_at(@low)
}

// The stretch where another beam on the same edge is at least as near to its source.
pub fn Beam.lost_to(self, other: Beam) -> (F64, F64)? {
  (low, high) = (max(@low, other.low), min(@high, other.high))
  if low >= high { return none }
  if @has_center_of(other) { return (low, high) }

  // The squares of the two distances differ by a straight line.
  (apart, sum) = (@center - other.center, @center + other.center)
  (first, last) = (apart.dot(sum - vec2(2.0 * low, 0.0)), apart.dot(sum - vec2(2.0 * high, 0.0)))
  if first < 0.0 and last < 0.0 { return none }
  level = low + (high - low) * (first / (first - last))
  (if first < 0.0 { level } else { low }, if last < 0.0 { level } else { high })
}

// Narrows it from both ends until they're clear of these stretches. Returns none if nothing's left.
pub fn Beam.without(self, take lost: List<(F64, F64)>) -> Beam? {
  claim if result is some(beam) { beam.source == @source and beam.side == @side }

  var low = @low, high = @high
  lost.sort_by(stretch => stretch.0)
  for (from, to) in lost {
    if @is_too_narrow(low, from) { low = max(low, to) }
  }

  lost.sort_by(stretch => -stretch.1)
  for (from, to) in lost {
    if @is_too_narrow(to, high) { high = min(high, from) }
  }

  if @is_too_narrow(low, high) { none } else { Beam { ..self, low, high } }
}

fn Beam.is_too_narrow(self, low: F64, high: F64) -> Bool {
  high - low <= least_width * @distance_at(low)
}
