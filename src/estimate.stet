// Estimates the way to a source across an edge, from the distances of its two ends.
//
// That takes both ends to be on one circular front. But behind a corner or a hill, a front meets
// itself along a seam. Its two parts would combine into a source that isn't there, and routes would
// follow the seam toward it. So across a seam, each part is carried on by itself.

import ./flat { Crossing, Window, lay_flat, point_above }
import ./march { Front }
import ./surface { Side, Surface }

// A face's three distances fit one circle if they miss it by no more than this fraction of an edge.
const max_misfit = 0.005

// An edge's ends are on one front unless each one's front would get to the other late, by more than
// this fraction of the edge in all. On a curved surface they're always a little late.
const max_lateness = 0.05

// How hard to look for a seam. A quick look can miss one on a long edge, which matters little at a
// vertex, but puts the points along the edge several percent out.
pub type Care = quick | thorough

// Looks for a source through the edge between two settled vertices. It has to be the nearest source
// of at least one of them.
pub fn look(
  surface: Surface,
  front: Front,
  side: Side,
  window: Window,
  source: Int,
  care: Care,
) -> Crossing? {
  from = distance_from(surface, front, source, side.from, side.to)
  to = distance_from(surface, front, source, side.to, side.from)
  crossing = try window.look(from, to)
  if surface.passage(side) is :dead_end { return none }
  allowed = allowed_lateness(surface, front, side, max(from, to), care) else return crossing

  late_from = carried_on(surface, front, side.to, side.from)
  late_to = carried_on(surface, front, side.from, side.to)
  if (late_from - from) + (late_to - to) <= allowed * window.length { return crossing }

  first = window.look(from, max(to, late_to))
  second = window.look(max(from, late_from), to) else return first
  if first is some(other) and other.distance < second.distance { other } else { second }
}

// How late an edge's ends may get to each other without there being a seam, as a fraction of its
// length. It's none if that needn't be measured. The distance is the farther end's.
fn allowed_lateness(surface: Surface, front: Front, side: Side, distance: F64, care: Care) -> F64? {
  // Ends that have different sources are already carried on by themselves.
  if front.mark(side.from).source != front.mark(side.to).source { return none }

  // Beams measure exactly, so where they go any lateness is a seam. It's slight on a thin pipe.
  if front.beams.had_reached(surface, side, distance) { return 0.0 }
  if care is :quick and any_neighbor_fits_a_circle(surface, front, side) { return none }
  max_lateness
}

// One usually does, and testing for that takes far less time than carrying fronts on. At a crowded
// edge, only the first is tried.
fn any_neighbor_fits_a_circle(surface: Surface, front: Front, side: Side) -> Bool {
  for next in surface.neighbors(side) {
    if next.side.apex != side.apex and fits_a_circle(surface, front, next.side) { return true }
    if surface.passage(side) is :crowded { break }
  }

  false
}

// Whether one circle gives the distances of a face's three vertices.
fn fits_a_circle(surface: Surface, front: Front, side: Side) -> Bool {
  flat = lay_flat(surface, side)
  center = point_above(flat.length, front.mark(side.from).distance, front.mark(side.to).distance)
  front.mark(side.apex).distance.is_near((flat.apex - center).length(), max_misfit * flat.length)
}

// How far a vertex is from a source that's the nearest of either it or its neighbor.
//
// In the second case nothing has measured that. Its distance from another source won't do, since
// the two would combine into a source that isn't there. But leaving such edges out would leave only
// routes along edges, wherever sources are close together. So the neighbor's front is carried on.
fn distance_from(surface: Surface, front: Front, source: Int, vertex: Int, neighbor: Int) -> F64 {
  mark = front.mark(vertex)
  if mark.source == source { return mark.distance }

  // On a curved surface that's an estimate, so it's held to what the distance can't be less than.
  gap = front.sources.gap(surface, source, surface.positions[vertex])
  max(carried_on(surface, front, neighbor, vertex), max(mark.distance, gap))
}

// The distance at which a vertex's front would get to a neighbor, if it went on as a circle.
fn carried_on(surface: Surface, front: Front, vertex: Int, neighbor: Int) -> F64 {
  mark = front.mark(vertex)
  length = surface.length(vertex, neighbor)
  :direct(back) | :beamed(back) | :traced(back) = mark.back else return length
  angle = back.bearing(surface).angle_to(surface, neighbor)
  (mark.distance - length * angle.cos()).hypot(length * angle.sin())
}
