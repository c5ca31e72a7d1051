// Fast marching: advances a front from the sources, settling the nearest vertex each time.

import ./flat { Crossing, Window, window_of }
import ./surface { Side, Surface, other_corners }
import ./unfold { Approach, Shortcuts, Sight }

// The best that's known of a vertex, and the way back that gave it. A source has no way back.
pub data Mark { distance: F64, source: Int, back: Sight? }

data Entry { distance: F64, vertex: Int }

pub type Front {
  // A vertex has none until the front reaches it.
  pub readonly marks: List<Mark?>,

  // How many vertices were settled before each one. It has none until it's settled itself.
  ranks: List<Int?>,

  // A vertex is queued again each time that its mark improves, which makes its older entries stale.
  queue: Heap<Entry>,
}

pub fn spread(surface: Surface, shortcuts: Shortcuts, sources: [Int]) -> Front {
  count = surface.positions.size
  var front = Front {
    marks: List<Mark?>.filled(count, none),
    ranks: List<Int?>.filled(count, none),
    queue: Heap(),
  }

  for source in sources {
    front.offer(source, Mark { distance: 0.0, source, back: none })
  }

  var settled = 0
  while front.queue.pop(is_nearer) is some(entry) {
    mark = front.mark(entry.vertex)
    if mark.distance != entry.distance { continue }
    front.ranks[entry.vertex] = settled
    settled += 1
    front.follow_edges(surface, entry.vertex, mark)
    front.cross_faces(surface, entry.vertex)
    for position in shortcuts.at_vertex[entry.vertex] {
      front.take_shortcut(surface, shortcuts.all[position], entry.vertex)
    }
  }

  front
}

fn is_nearer(a: Entry, b: Entry) -> Bool { a.distance < b.distance }

pub fn Front.mark(self, vertex: Int) -> Mark { @marks[vertex] else panic("the vertex was reached") }

pub fn Front.rank(self, vertex: Int) -> Int { @ranks[vertex] else panic("the vertex was settled") }

fn Front.is_settled(self, vertex: Int) -> Bool { @ranks[vertex] is not none }

fn Front.offer(edit self, vertex: Int, mark: Mark) {
  if @marks[vertex] is some(known) and not mark.distance < known.distance { return }
  @marks[vertex] = mark
  @queue.push(Entry { distance: mark.distance, vertex }, is_nearer)
}

fn Front.follow_edges(edit self, surface: Surface, vertex: Int, mark: Mark) {
  for corner in surface.corners_at[vertex] {
    for other in other_corners(corner) {
      side = surface.side(other)
      distance = mark.distance + surface.length(vertex, side.apex)
      back = Sight { corner: other, view: 0, fraction: if side.from == vertex { 0.0 } else { 1.0 } }
      @offer(side.apex, Mark { distance, source: mark.source, back })
    }
  }
}

// Crosses each face that now has two settled vertices, to the third.
fn Front.cross_faces(edit self, surface: Surface, vertex: Int) {
  for corner in surface.corners_at[vertex] {
    for other in other_corners(corner) {
      side = surface.side(other)
      if @is_settled(side.from) and @is_settled(side.to) and not @is_settled(side.apex) {
        window = window_of(surface, side)
        @cross(surface, Approach { side, corner: other, view: 0, window })
      }
    }
  }
}

fn Front.take_shortcut(edit self, surface: Surface, approach: Approach, vertex: Int) {
  if @is_settled(surface.vertex(approach.corner)) { return }

  fraction = if vertex == approach.side.from { 0.0 } else { 1.0 }
  if approach.window.shows(fraction) {
    mark = @mark(vertex)
    distance = mark.distance + approach.window.distance_to(fraction)
    @arrive(surface, approach, Crossing { fraction, distance }, mark.source)
  }

  if @is_settled(approach.side.from) and @is_settled(approach.side.to) { @cross(surface, approach) }
}

fn Front.cross(edit self, surface: Surface, approach: Approach) {
  (from, to) = (@mark(approach.side.from), @mark(approach.side.to))
  for index, source in [from.source, to.source] {
    if index == 1 and source == from.source { break }
    crossing = @look(surface, approach.side, approach.window, source) else continue

    // The front never goes back, so that what's settled stays settled.
    distance = max(crossing.distance, max(from.distance, to.distance))
    @arrive(surface, approach, Crossing { ..crossing, distance }, source)
  }
}

fn Front.arrive(edit self, surface: Surface, approach: Approach, crossing: Crossing, source: Int) {
  back = Sight { corner: approach.corner, view: approach.view, fraction: crossing.fraction }
  @offer(surface.vertex(approach.corner), Mark { distance: crossing.distance, source, back })
}

// Looks for a source through the edge between two settled vertices. It has to be the nearest source
// of at least one of them.
pub fn Front.look(self, surface: Surface, side: Side, window: Window, source: Int) -> Crossing? {
  if surface.is_border(side) { return none }
  from = @distance_from(surface, source, side.from, side.to)
  to = @distance_from(surface, source, side.to, side.from)
  window.look(from, to)
}

// How far a vertex is from a source that's the nearest of either it or its neighbor.
//
// In the second case nothing has measured that. Its distance from another source won't do, since
// the two would combine into a source that isn't there. But leaving such edges out would leave only
// routes along edges, wherever sources are close together. So the neighbor's front is carried on.
fn Front.distance_from(self, surface: Surface, source: Int, vertex: Int, neighbor: Int) -> F64 {
  mark = @mark(vertex)
  if mark.source == source { return mark.distance }

  // On a curved surface that's an estimate, so it's held to what the distance can't be less than.
  max(@carried_on(surface, neighbor, vertex), max(mark.distance, surface.length(source, vertex)))
}

// The distance at which a vertex's front would get to a neighbor, if it went on as a circle.
fn Front.carried_on(self, surface: Surface, vertex: Int, neighbor: Int) -> F64 {
  mark = @mark(vertex)
  length = surface.length(vertex, neighbor)
  back = mark.back else return length
  angle = back.bearing(surface).angle_to(surface, neighbor)
  (mark.distance - length * angle.cos()).hypot(length * angle.sin())
}
