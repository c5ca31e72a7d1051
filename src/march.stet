// Fast marching: advances a front from the sources, settling the nearest vertex each time.

part front, seeding, proofs/march

import ./beams { Beams }
import ./estimate
import ./flat { Crossing, window_of }
import ./outlook { Outlook }
import ./place { Place, weight_of }
import ./rules { face_is_on_one_piece, is_on_piece, is_sound, lies_on, piece_of, point_of }
import ./sources { Sources }
import ./surface { Side, Surface, other_corners }
import ./unfold { Approach, Shortcuts, Sight }

// A rim of this many vertices is worth settling, however few are within it.
const cheap_rim = 256

pub fn spread(surface: Surface, shortcuts: Shortcuts, take starts: Sources) -> Front {
  proved require shortcuts.stay_on_their_pieces(surface.faces), starts.are_on(surface.faces)

  claim result.marks.size == surface.positions.size
  claim every place in starts.places { reaches_corners(surface, result.marks, place) }
  claim identical(result.sources, starts) and starts_from(result.marks, starts.places)
  claim is_traceable(surface, starts.places, result.marks)
  claim every corner in 0..3 * surface.faces.size { is_followed(surface, result.marks, corner) }
  claim result.is_finished() and result.has_own_beams(surface)

  var front = Front.new(surface, starts)
  front.advance(surface, shortcuts, F64.infinity())
  front
}

// Spreads as far as a limit. A place near there is read from vertices beyond it, so this goes on
// for a few times as many as are queued at the rim. That only saves time later, and changes no
// reading.
pub fn spread_to(
  surface: Surface,
  shortcuts: Shortcuts,
  take starts: Sources,
  limit: F64,
  spare_rims: Int = 4,
) -> Front {
  proved require shortcuts.stay_on_their_pieces(surface.faces),
    starts.are_on(surface.faces),
    limit >= 0.0

  claim identical(result.sources, starts) and result.is_under_way(surface)
  claim every place in starts.places { reaches_corners(surface, result.marks, place) }
  claim is_settled_to(result.marks, limit)

  var front = Front.new(surface, starts)
  front.advance(surface, shortcuts, limit)

  // The hub of a fan may have queued the whole mesh.
  rim = min(front.queue.size, front.settled_count + cheap_rim)
  front.advance(surface, shortcuts, limit, front.settled_count + spare_rims * rim)
  front
}

// Settles every vertex that's no farther than the limit, and goes on until it has settled the least
// count. However often a front stops, it takes the same steps in the same order, so what's settled
// is exactly as it is in a whole spread.
pub fn Front.advance(
  edit self,
  surface: Surface,
  shortcuts: Shortcuts,
  limit: F64,
  least_count: Int = 0,
) {
  proved require shortcuts.stay_on_their_pieces(surface.faces), @is_under_way(surface)

  claim identical(@sources, old @sources) and is_no_worse(old @marks, @marks)
  claim @is_under_way(surface) and (limit.is_nan() or is_settled_to(@marks, limit))
  claim if limit == F64.infinity() { @is_finished() }

  while @frontier() <= limit or @settled_count < least_count {
    invariant identical(@sources, old @sources) and is_no_worse(old @marks, @marks)
    invariant @is_under_way(surface)

    vertex = @settle_nearest(@settled_count) else return
    @settled_count += 1
    @follow_edges(surface, vertex)
    @cross_faces(surface, vertex)
    @take_shortcuts(surface, shortcuts, vertex)
    @carry_beams(surface)
  }
}

// Carries the beams on until none could come before the next vertex to be settled.
fn Front.carry_beams(edit self, surface: Surface) {
  proved require is_traceable(surface, @sources.places, @marks), @has_own_beams(surface)

  claim only_improved(old @marks, @marks)
  claim is_traceable(surface, @sources.places, @marks) and @has_own_beams(surface)

  while @beams.frontier(surface) is some(least) {
    if @queue.peek() is some(entry) and entry.distance < least {
      if not @is_settled(entry.vertex) { return }
      _ = @queue.pop(is_nearer)
      continue
    }

    for hit in @beams.step(surface, proof_only(@sources.places)) {
      vertex = surface.vertex(hit.sight.corner)
      distance = max(hit.distance, @sources.gap(surface, hit.source, surface.positions[vertex]))
      @offer(vertex, Mark { distance, source: hit.source, back: :beamed(hit.sight) })
    }
  }
}

fn Front.follow_edges(edit self, surface: Surface, vertex: Int) {
  proved require is_traceable(surface, @sources.places, @marks)

  claim only_improved(old @marks, @marks)
  claim is_traceable(surface, @sources.places, @marks)
  claim surface.has_vertex(vertex)
    and vertex < @marks.size
    and (old @marks)[vertex] is some(mark)
    and every corner in surface.corners_at[vertex] {
      reaches_neighbors(surface, @marks, corner, mark.distance)
    }

  mark = @mark(vertex)
  for at, corner in surface.corners_at[vertex] {
    invariant every done in surface.corners_at[vertex][..at] {
      reaches_neighbors(surface, @marks, done, mark.distance)
    }

    proof face_is_on_one_piece(surface.faces, corner / 3)
    [next, previous] = other_corners(corner)
    @follow_edge(surface, vertex, mark, next)
    @follow_edge(surface, vertex, mark, previous)
  }
}

// Goes from a vertex to another corner of one of its faces.
fn Front.follow_edge(edit self, surface: Surface, vertex: Int, mark: Mark, corner: Int) {
  proved require is_traceable(surface, @sources.places, @marks)
  proved require 0 <= corner < 3 * surface.faces.size
    and can_reach(surface, @sources.places, mark.source, surface.vertex(corner))

  claim only_improved(old @marks, @marks)
  claim is_traceable(surface, @sources.places, @marks)
  claim is_reached_within(
    @marks,
    surface.vertex(corner),
    mark.distance + surface.length(vertex, surface.vertex(corner)),
  )

  neighbor = surface.vertex(corner)
  distance = mark.distance + surface.length(vertex, neighbor)

  // Most edges are no quicker, and that's found sooner than their way back is.
  if @marks[neighbor] is some(known) and known.distance <= distance { return }
  back = Sight {
    corner,
    view: 0,
    fraction: if surface.side(corner).from == vertex { 0.0 } else { 1.0 },
  }

  @offer(neighbor, Mark { distance, source: mark.source, back: :traced(back) })
}

// Crosses each face that now has two settled vertices, to the third.
fn Front.cross_faces(edit self, surface: Surface, vertex: Int) {
  proved require is_traceable(surface, @sources.places, @marks)

  claim only_improved(old @marks, @marks)
  claim is_traceable(surface, @sources.places, @marks)

  for corner in surface.corners_at[vertex] {
    opposite = surface.side(corner)
    if @is_settled(opposite.from) == @is_settled(opposite.to) { continue }
    other = other_corners(corner)[if @is_settled(opposite.from) { 1 } else { 0 }]
    side = surface.side(other)
    proof face_is_on_one_piece(surface.faces, side.face)
    window = window_of(surface, side)
    @cross(surface, Approach { side, corner: other, view: 0, window })
  }
}

fn Front.take_shortcuts(edit self, surface: Surface, shortcuts: Shortcuts, vertex: Int) {
  proved require is_traceable(surface, @sources.places, @marks)
  proved require shortcuts.stay_on_their_pieces(surface.faces)

  claim only_improved(old @marks, @marks)
  claim is_traceable(surface, @sources.places, @marks)

  for position in shortcuts.at_vertex[vertex] {
    @take_shortcut(surface, shortcuts.all[position], vertex)
  }
}

fn Front.take_shortcut(edit self, surface: Surface, approach: Approach, vertex: Int) {
  proved require is_traceable(surface, @sources.places, @marks)
  proved require approach.stays_on_its_piece(surface.faces)
  proved require vertex == approach.side.from or vertex == approach.side.to

  claim only_improved(old @marks, @marks)
  claim is_traceable(surface, @sources.places, @marks)

  if @is_settled(surface.vertex(approach.corner)) { return }

  fraction = if vertex == approach.side.from { 0.0 } else { 1.0 }
  if approach.window.shows(fraction) {
    mark = @mark(vertex)
    distance = mark.distance + approach.window.distance_to(fraction)
    @arrive(surface, approach, Crossing { fraction, distance }, mark.source)
  }

  if @is_settled(approach.side.from) and @is_settled(approach.side.to) { @cross(surface, approach) }
}

fn Front.cross(edit self, surface: Surface, approach: Approach) {
  proved require is_traceable(surface, @sources.places, @marks)
  proved require approach.stays_on_its_piece(surface.faces)

  claim only_improved(old @marks, @marks)
  claim is_traceable(surface, @sources.places, @marks)

  (from, to) = (@mark(approach.side.from), @mark(approach.side.to))
  for index, source in [from.source, to.source] {
    if index == 1 and source == from.source { break }
    crossing =
      estimate.look(surface, self, approach.side, approach.window, source, :quick) else continue

    // The front never goes back, so that what's settled stays settled.
    var distance = max(crossing.distance, max(from.distance, to.distance))

    // Where a source is all but on an edge, the estimate loses half of its digits.
    if @sources.places[source] is not :vertex(_) {
      point = surface.positions[surface.vertex(approach.corner)]
      distance = max(distance, @sources.gap(surface, source, point))
    }

    @arrive(surface, approach, Crossing { ..crossing, distance }, source)
  }
}

fn Front.arrive(edit self, surface: Surface, approach: Approach, crossing: Crossing, source: Int) {
  proved require is_traceable(surface, @sources.places, @marks)
  proved require approach.stays_on_its_piece(surface.faces)
  proved require can_reach(surface, @sources.places, source, approach.side.from)

  claim only_improved(old @marks, @marks)
  claim is_traceable(surface, @sources.places, @marks)

  back = Sight { corner: approach.corner, view: approach.view, fraction: crossing.fraction }
  @offer(surface.vertex(approach.corner), Mark {
    distance: crossing.distance,
    source,
    back: :traced(back),
  })
}
