// Advances a front from the sources, settling the nearest vertex each time.

import ./surface { Surface }

// The best that's known of a vertex.
pub data Mark { distance: F64, source: Int }

data Entry { distance: F64, vertex: Int }

pub type Front {
  // A vertex has none until the front reaches it.
  pub readonly marks: List<Mark?>,

  // A vertex is queued again each time that its mark improves, which makes its older entries stale.
  queue: Heap<Entry>,
}

pub fn spread(surface: Surface, sources: [Int]) -> Front {
  var front = Front { marks: List<Mark?>.filled(surface.positions.size, none), queue: Heap() }
  for source in sources { front.offer(source, Mark { distance: 0.0, source }) }

  while front.queue.pop(is_nearer) is some(entry) {
    mark = front.mark(entry.vertex)
    if mark.distance == entry.distance { front.follow_edges(surface, entry.vertex, mark) }
  }

  front
}

fn is_nearer(a: Entry, b: Entry) -> Bool { a.distance < b.distance }

fn Front.mark(self, vertex: Int) -> Mark { @marks[vertex] else panic("the vertex was reached") }

fn Front.offer(edit self, vertex: Int, mark: Mark) {
  if @marks[vertex] is some(known) and not mark.distance < known.distance { return }
  @marks[vertex] = mark
  @queue.push(Entry { distance: mark.distance, vertex }, is_nearer)
}

fn Front.follow_edges(edit self, surface: Surface, vertex: Int, mark: Mark) {
  for corner in surface.corners_at[vertex] {
    side = surface.side(corner)
    for neighbor in [side.from, side.to] {
      distance = mark.distance + surface.length(vertex, neighbor)
      @offer(neighbor, Mark { distance, source: mark.source })
    }
  }
}
