// Walks straight ahead, a face at a time.
//
// The direction is kept as an angle within each face and not as a vector in space, so it carries
// over a fold of any sharpness, and through a face that has no area and so no plane.

import math { pi, tau }
import vectors { Vec2, Vec3 }

import ./fan { Bearing }
import ./flat { angle_of, axes_of, direction_at, lay_flat }
import ./path { Path }
import ./place { Spot }
import ./rules {
  count_ignores_direction, crosses_only_folds, face_count, is_at_barrier, is_unbroken, leads_to,
}
import ./surface { Side, Surface }

// Why a walk ended.
pub type Stop =
  // It went its whole length.
  | finished
  // Going on would have left the surface.
  | border
  // Three or more faces share the edge that it came to, so no way is straight ahead.
  | junction
  // It was going around and around with no hope of finishing, as on a tube that has no girth.
  | stuck

pub Stop is Shown {
  fn text(self) -> Text { @name }
}

// The heading is the unit direction in which it was going at the end.
pub data Walk { path: Path, stop: Stop, heading: Vec3<F64> }

// A point, and a direction from it at an angle to its side's edge.
pub data Ray { spot: Spot, angle: F64 }

// A ray that misses a vertex by less than this angle hits it, and a walk that has less than this
// fraction of its last step to go has finished. Otherwise rounding would decide both.
const tolerance = 1e-9

// A ray also hits a vertex that it misses by this many times its face's blur, since that error
// grows as a walk turns around blurred vertices.
const blur_growth = 10.0

// An edge that's shorter than this, for its face, loses its direction if it's found by subtracting.
const least_edge = 1e-4

// A step that's no more than this fraction of its face may be only rounding.
const least_headway = 1e-9

// A walk that can't finish may still come to a border, after any number of turns around the mesh.
// It gets this many more steps to do so, which take about 100 MB.
const extra_steps = 1_000_000

// A walk that's on course to finish gets this many times the steps of one that isn't.
const max_overrun = 10.0

// How many steps a walk has taken, and how many in a row have gone nowhere.
data Headway { steps: Int = 0, idle_steps: Int = 0 }

fn Headway.record(edit self, step: F64, face_size: F64) {
  @steps += 1
  @idle_steps = if step <= least_headway * face_size { @idle_steps + 1 } else { 0 }
}

fn Headway.is_stuck(self, surface: Surface, fraction_done: F64) -> Bool {
  // A face has three sides and three corners to leave by, so by then it has used one twice.
  exits = 6 * surface.faces.size
  allowance = F64(exits + extra_steps) * max(1.0, max_overrun * fraction_done)
  @idle_steps > exits or F64(@steps) > allowance
}

// Where a ray leaves its face. The number says which of its side's from, to and apex it leaves at,
// or which of them the edge starts from.
type Exit = at_corner(Int) | by_edge(Int, F64)

type Onward = ray(Ray) | stop(Stop)

// The lead-in goes from the walk's start to the first ray's face.
pub fn go(surface: Surface, take lead_in: Path, first: Ray, length: F64) -> Walk {
  proved require first.carries_on(surface.faces, lead_in)

  claim may_end(surface, result.path, result.stop)
  claim identical(result.path.places[0], lead_in.places[0])

  var trail = lead_in, stop = Stop.finished
  var ray = first, last_moving = first, remaining = length, headway = Headway {}
  while remaining > 0.0 {
    // Each step goes on from the face where the last one left the trail, so it can't jump.
    invariant ray.carries_on(surface.faces, trail)

    corners = lay_flat(surface, ray.spot.side).corners()
    size = max(corners[1].x, corners[2].length())
    (exit, step) = ray.exit(corners, surface.blur(ray.spot.side.face))
    is_last = remaining <= step * (1.0 + tolerance)

    // A face that's crossed in no distance may have no plane to give the heading in.
    if is_last or step > least_headway * size { last_moving = ray }
    if is_last {
      end = ray.spot.toward(exit.weights(), min(remaining / step, 1.0))
      path.extend(edit trail, surface, end.side.face, end.place(surface))
      break
    }

    headway.record(step, size)
    if headway.is_stuck(surface, 1.0 - remaining / length) {
      stop = :stuck
      break
    }

    remaining -= step
    onward = match exit {
      :by_edge(corner, fraction) => ray.cross_edge(surface, corners, corner, fraction, edit trail)
      :at_corner(corner) => ray.pass_vertex(surface, corners, corner, edit trail)
    }

    match onward {
      :ray(next) => ray = next
      :stop(reason) => {
        stop = reason
        break
      }
    }
  }

  Walk { path: trail, stop, heading: last_moving.heading(surface) }
}

// The ray's unit direction in space.
pub fn Ray.heading(self, surface: Surface) -> Vec3<F64> {
  axes_of(surface, @spot.side).in_space(direction_at(@angle)).normalize_or_zero()
}

// Returns where the ray leaves its face, and how far off that is.
//
// It goes by which side of the ray each corner is on. Unlike intersecting the ray with each edge,
// that always gives exactly one answer, however thin the face is.
fn Ray.exit(self, corners: [Vec2<F64>; 3], blur: F64) -> (Exit, F64) {
  direction = direction_at(@angle)
  ahead = @spot.offsets(corners, direction)
  var left = @spot.offsets(corners, direction.perpendicular())
  for corner in 0..3 {
    // Behind, only a twin's distance counts, or the walk could never get away from a short edge.
    miss = left[corner].abs()
    is_hit = if ahead[corner] > 0.0 {
      miss <= max(tolerance * ahead[corner], blur_growth * blur)
    } else {
      miss - ahead[corner] <= blur
    }

    if is_hit { left[corner] = 0.0 }
  }

  for corner in 0..3 {
    next = (corner + 1) % 3
    if left[corner] < 0.0 < left[next] {
      fraction = left[corner] / (left[corner] - left[next])
      step = ahead[corner] * (1.0 - fraction) + ahead[next] * fraction
      return (:by_edge(corner, fraction), max(step, 0.0))
    }
  }

  in_line = [0, 1, 2].filter(corner => left[corner] == 0.0)
  corner = in_line.max_by(each => ahead[each]) else panic("a ray from a face meets its outline")
  (:at_corner(corner), max(ahead[corner], 0.0))
}

fn Exit.weights(self) -> [F64; 3] {
  var weights = [0.0; 3]
  match self {
    :at_corner(corner) => weights[corner] = 1.0
    :by_edge(corner, fraction) => {
      weights[corner] = 1.0 - fraction
      weights[(corner + 1) % 3] = fraction
    }
  }

  weights
}

// Returns the side of the ray's face that goes from one of its corners to another.
fn Ray.side_between(self, from: Int, to: Int) -> Side {
  vertices = @spot.side.vertices()
  Side {
    face: @spot.side.face,
    from: vertices[from],
    to: vertices[to],
    apex: vertices[3 - from - to],
  }
}

fn Ray.cross_edge(
  self,
  surface: Surface,
  corners: [Vec2<F64>; 3],
  from: Int,
  fraction: F64,
  edit trail: Path,
) -> Onward {
  proved require @carries_on(surface.faces, trail)

  claim result.follows(surface, trail) and identical(trail.places[0], old trail.places[0])

  to = (from + 1) % 3
  side = @side_between(from, to)

  // A walk that starts on this edge and leaves by it hasn't crossed the face.
  is_there = trail.end() is :edge(a, b, _) and (min(a, b), max(a, b)) == side.edge()
  proof count_ignores_direction(surface.faces, side.from, side.to)
  if not is_there {
    path.extend(edit trail, surface, side.face, :edge(side.from, side.to, fraction))
  }

  // The next face is above the edge in its own frame, where this one was, so the angle is mirrored.
  angle = (@edge_angle(surface, corners, from) - @angle).floor_mod(tau)
  match surface.beyond(side) {
    :fold(next) => :ray(Ray { spot: Spot.on_edge(next, fraction), angle })
    :border => :stop(:border)
    :junction => :stop(:junction)
  }
}

// The direction of the edge that goes from one corner to the next.
fn Ray.edge_angle(self, surface: Surface, corners: [Vec2<F64>; 3], from: Int) -> F64 {
  edge = corners[(from + 1) % 3] - corners[from]
  if from != 1 or edge.max_abs_component() > least_edge * corners[1].x { return angle_of(edge) }

  // Both of its ends are far from the origin, so it's measured again from one of them.
  pi - angle_of(lay_flat(surface, @side_between(1, 0)).apex)
}

fn Ray.pass_vertex(
  self,
  surface: Surface,
  corners: [Vec2<F64>; 3],
  corner: Int,
  edit trail: Path,
) -> Onward {
  proved require @carries_on(surface.faces, trail)

  claim result.follows(surface, trail) and identical(trail.places[0], old trail.places[0])

  var vertex = @spot.side.vertices()[corner], face = @spot.side.face
  if trail.end() != :vertex(vertex) { path.extend(edit trail, surface, face, :vertex(vertex)) }

  departure = match @way_back(surface, corners, corner).straight_ahead(surface) {
    :open(found) => found
    :border => return :stop(:border)
    :junction => return :stop(:junction)
  }

  // It may leave from another vertex that's at the same point.
  for at, wedge in departure.wedges {
    invariant leads_to(surface.faces, trail, face) and trail.end() == :vertex(vertex)
    invariant crosses_only_folds(surface.faces, trail)
    invariant face == departure.wedges[max(at - 1, 0)].face

    if wedge.from != vertex { path.extend(edit trail, surface, face, :vertex(wedge.from)) }
    (vertex, face) = (wedge.from, wedge.face)
  }

  wedge = departure.wedges[departure.wedges.size - 1]
  :ray(Ray { spot: Spot.on_edge(wedge, 0.0), angle: departure.angle })
}

// The direction from a corner back along the ray, measured from the longer of the corner's edges.
fn Ray.way_back(self, surface: Surface, corners: [Vec2<F64>; 3], corner: Int) -> Bearing {
  claim if @spot.side.is_in(surface.faces) { result.wedge.is_in(surface.faces) }
  claim result.wedge.face == @spot.side.face and result.wedge.from == @spot.side.vertices()[corner]

  (next, previous) = ((corner + 1) % 3, (corner + 2) % 3)
  forward = @side_between(corner, next)
  is_forward = not surface.coincide(forward.from, forward.to)
    and surface.length(forward.from, forward.to) >= surface.length(forward.from, forward.apex)

  other = if is_forward { next } else { previous }
  wedge = @side_between(corner, other)
  counterclockwise = @angle + pi - angle_of(corners[other] - corners[corner])
  angle = if is_forward { counterclockwise } else { -counterclockwise }

  // Of the angles that are a whole turn apart, this takes the one that's nearest to the wedge.
  least = fan.width(surface, wedge) / 2.0 - pi
  Bearing { wedge, angle: least + (angle - least).floor_mod(tau) }
}

// The claims above are written in these terms.

// Whether the ray is in a face that the trail has come to, and it came there over folds.
pub spec fn Ray.carries_on(self, faces: [[Int; 3]], trail: Path) -> Bool {
  @spot.side.is_in(faces)
    and leads_to(faces, trail, @spot.side.face)
    and crosses_only_folds(faces, trail)
    and (trail.faces.size == 0
      or trail.places[trail.faces.size] is not :edge(from, to, _)
      or face_count(faces, from, to) == 2)
}

spec fn Onward.follows(self, surface: Surface, trail: Path) -> Bool {
  match self {
    :ray(ray) => ray.carries_on(surface.faces, trail)
    :stop(stop) => may_end(surface, trail, stop)
  }
}

spec fn may_end(surface: Surface, trail: Path, stop: Stop) -> Bool {
  is_unbroken(surface.faces, trail)
    and crosses_only_folds(surface.faces, trail)
    and (stop is :finished | :stuck
      or is_at_barrier(surface.positions, surface.faces, trail.places[trail.faces.size], stop))
}
