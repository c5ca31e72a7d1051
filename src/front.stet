// A front's marks, and the queue of the vertices that are waiting to be settled.

part of march

// The way back that gave a vertex its distance.
pub type Back =
  | at_source
  // It sets off on a line that goes all the way to a source between vertices.
  | direct(Sight)
  // It follows beams all the way to its source.
  | beamed(Sight)
  | traced(Sight)

// The best that's known of a vertex.
pub data Mark {
  distance: F64,
  source: Int,
  back: Back,

  // How many vertices were settled before this one. It's none until this one is.
  rank: Int? = none,
}

data Entry { distance: F64, vertex: Int }

fn is_nearer(a: Entry, b: Entry) -> Bool { a.distance < b.distance }

pub type Front {
  pub readonly sources: Sources,

  // A vertex has none until the front reaches it.
  pub readonly marks: List<Mark?>,

  // They've always been carried past the nearest vertex that's waiting.
  pub readonly beams: Beams,

  // A vertex is queued again each time that its mark improves, which makes its older entries stale.
  queue: Heap<Entry>,

  settled_count: Int = 0,
}
  claim every mark in @marks {
    if mark is some(known) { known.distance >= 0.0 }
  }

  // Each mark names a source, and a source's mark names itself.
  claim every vertex, mark in @marks {
    if mark is some(known) { known.suits(@sources.places, vertex) }
  }

  // No vertex is forgotten.
  claim every vertex, mark in @marks {
    if is_waiting(mark) {
      any entry in @queue.items() { entry.vertex == vertex and mark?.distance == entry.distance }
    }
  }

  claim is_heap(@queue.items(), is_nearer)
    and every entry in @queue.items() { entry.distance >= 0.0 }

pub fn Front.mark(self, vertex: Int) -> Mark { @marks[vertex] else panic("the vertex was reached") }

pub fn Front.rank(self, vertex: Int) -> Int {
  @mark(vertex).rank else panic("the vertex was settled")
}

// If the front stopped before it reached a vertex, that's higher than any route goes.
pub fn Front.height(self, vertex: Int) -> F64 { @marks[vertex]?.distance else F64.infinity() }

fn Front.is_settled(self, vertex: Int) -> Bool { @marks[vertex]?.rank is not none }

// Whether both ends of an edge are settled.
pub fn Front.has_passed(self, side: Side) -> Bool {
  @is_settled(side.from) and @is_settled(side.to)
}

// Whether it has nowhere left to go, so that what it hasn't reached is unreachable.
pub fn Front.is_finished(self) -> Bool { @queue.is_empty() }

// No vertex that has yet to be settled will be nearer than this.
pub fn Front.frontier(self) -> F64 {
  claim result >= 0.0 and every mark in @marks {
    if mark is some(known) and known.rank is none { result <= known.distance }
  }

  proof heap_root_is_minimum(@queue.items(), is_nearer)
  @queue.peek()?.distance else F64.infinity()
}

// Every estimate goes through here, so none can make a distance worse.
fn Front.offer(edit self, vertex: Int, mark: Mark) {
  require mark.distance >= 0.0, mark.rank is none
  proved require mark.suits(@sources.places, vertex)

  claim if mark.back is not :at_source { only_improved(old @marks, @marks) }
  claim is_reached_within(@marks, vertex, mark.distance)
  claim identical(@marks, old @marks) or identical(@marks, (old @marks).with_item_at(vertex, mark))

  if @marks[vertex] is some(known) and known.distance <= mark.distance { return }
  @marks[vertex] = mark
  @queue.push(Entry { distance: mark.distance, vertex }, is_nearer)
}

// Returns none once every vertex that was reached has been settled.
fn Front.settle_nearest(edit self, rank: Int) -> Int? {
  claim @marks.size == old @marks.size
  claim if result is none {
    every mark in @marks { not is_waiting(mark) }
  }

  claim if result is some(vertex) {
    0 <= vertex < @marks.size
      and @marks[vertex] is some(mark)
      and (old @marks)[vertex] is some(before)
      and identical(mark, Mark { ..before, rank })
  }

  claim every other in 0..@marks.size {
    result == other or identical(@marks[other], (old @marks)[other])
  }

  loop {
    entry = try @queue.pop(is_nearer)
    if edit @marks[entry.vertex] is some(mark) and mark.rank is none {
      mark.rank = rank
      return entry.vertex
    }
  }
}
