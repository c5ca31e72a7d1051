// Fast marching: advances a front from the sources, settling the nearest vertex each time.

import ./flat { Window, window_of }
import ./surface { Surface, other_corners }
import ./unfold { Shortcut, Shortcuts }

// The best that's known of a vertex.
pub data Mark { distance: F64, source: Int }

data Entry { distance: F64, vertex: Int }

pub type Front {
  // A vertex has none until the front reaches it.
  pub readonly marks: List<Mark?>,

  is_settled: List<Bool>,

  // A vertex is queued again each time that its mark improves, which makes its older entries stale.
  queue: Heap<Entry>,
}

pub fn spread(surface: Surface, shortcuts: Shortcuts, sources: [Int]) -> Front {
  count = surface.positions.size
  var front = Front {
    marks: List<Mark?>.filled(count, none),
    is_settled: List.filled(count, false),
    queue: Heap(),
  }

  for source in sources { front.offer(source, Mark { distance: 0.0, source }) }

  while front.queue.pop(is_nearer) is some(entry) {
    mark = front.mark(entry.vertex)
    if mark.distance != entry.distance { continue }
    front.is_settled[entry.vertex] = true
    front.follow_edges(surface, entry.vertex, mark)
    front.cross_faces(surface, entry.vertex)
    for position in shortcuts.at_vertex[entry.vertex] {
      front.take_shortcut(shortcuts.all[position], entry.vertex)
    }
  }

  front
}

fn is_nearer(a: Entry, b: Entry) -> Bool { a.distance < b.distance }

fn Front.mark(self, vertex: Int) -> Mark { @marks[vertex] else panic("the vertex was reached") }

fn Front.offer(edit self, vertex: Int, mark: Mark) {
  if @marks[vertex] is some(known) and not mark.distance < known.distance { return }
  @marks[vertex] = mark
  @queue.push(Entry { distance: mark.distance, vertex }, is_nearer)
}

fn Front.follow_edges(edit self, surface: Surface, vertex: Int, mark: Mark) {
  for corner in surface.corners_at[vertex] {
    side = surface.side(corner)
    for neighbor in [side.from, side.to] {
      distance = mark.distance + surface.length(vertex, neighbor)
      @offer(neighbor, Mark { distance, source: mark.source })
    }
  }
}

// Crosses each face that now has two settled vertices, to the third.
fn Front.cross_faces(edit self, surface: Surface, vertex: Int) {
  for corner in surface.corners_at[vertex] {
    for other in other_corners(corner) {
      side = surface.side(other)
      if @is_settled[side.from] and @is_settled[side.to] and not @is_settled[side.apex] {
        @cross(side.from, side.to, side.apex, window_of(surface, side))
      }
    }
  }
}

fn Front.take_shortcut(edit self, shortcut: Shortcut, vertex: Int) {
  Shortcut { from, to, target, window } = shortcut
  if @is_settled[target] { return }

  fraction = if vertex == from { 0.0 } else { 1.0 }
  if window.shows(fraction) {
    mark = @mark(vertex)
    @offer(target, Mark { ..mark, distance: mark.distance + window.distance_to(fraction) })
  }

  if @is_settled[from] and @is_settled[to] { @cross(from, to, target, window) }
}

fn Front.cross(edit self, from: Int, to: Int, target: Int, window: Window) {
  (a, b) = (@mark(from), @mark(to))
  if a.source != b.source { return }
  crossing = window.look(a.distance, b.distance) else return

  // The front never goes back, so that what's settled stays settled.
  distance = max(crossing.distance, max(a.distance, b.distance))
  @offer(target, Mark { distance, source: a.source })
}
