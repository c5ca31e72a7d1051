// Fast marching: advances a front from the sources, settling the nearest vertex each time.

import ./beams { Beams }
import ./flat { Crossing, Window, lay_flat, point_above, window_of }
import ./outlook { Outlook }
import ./place { Place, weight_of }
import ./rules { face_is_on_one_piece, is_on_piece, lies_on, piece_of, point_of }
import ./sources { Sources }
import ./surface { Side, Surface, other_corners }
import ./unfold { Approach, Shortcuts, Sight }

// A face's three distances fit one circle if they miss it by no more than this fraction of an edge.
const max_misfit = 0.005

// An edge's ends are on one front unless each one's front would get to the other late, by more than
// this fraction of the edge in all. On a curved surface they're always a little late.
const max_lateness = 0.05

// A rim of this many vertices is worth settling, however few are within it.
const cheap_rim = 256

// The way back that gave a vertex its distance.
pub type Back =
  | at_source
  // It sets off on a line that goes all the way to a source between vertices.
  | direct(Sight)
  // It follows beams all the way to its source.
  | beamed(Sight)
  | traced(Sight)

// The best that's known of a vertex.
pub data Mark {
  distance: F64,
  source: Int,
  back: Back,

  // How many vertices were settled before this one. It's none until this one is.
  rank: Int? = none,
}

data Entry { distance: F64, vertex: Int }

pub type Front {
  pub readonly sources: Sources,

  // A vertex has none until the front reaches it.
  pub readonly marks: List<Mark?>,

  // They've always been carried past the nearest vertex that's waiting.
  pub readonly beams: Beams,

  // A vertex is queued again each time that its mark improves, which makes its older entries stale.
  queue: Heap<Entry>,

  settled_count: Int = 0,
}
  claim every mark in @marks {
    if mark is some(known) { known.distance >= 0.0 }
  }

  // Each mark names a source, and a source's mark names itself.
  claim every vertex, mark in @marks {
    if mark is some(known) { known.suits(@sources.places, vertex) }
  }

  // No vertex is forgotten.
  claim every vertex, mark in @marks {
    if is_waiting(mark) {
      any entry in @queue.items() { entry.vertex == vertex and mark?.distance == entry.distance }
    }
  }

  claim is_heap(@queue.items(), is_nearer)
    and every entry in @queue.items() { entry.distance >= 0.0 }

pub fn spread(surface: Surface, shortcuts: Shortcuts, take starts: Sources) -> Front {
  proved require shortcuts.stay_on_their_pieces(surface.faces), starts.are_on(surface.faces)

  claim result.marks.size == surface.positions.size
  claim every place in starts.places { reaches_corners(surface, result.marks, place) }
  claim identical(result.sources, starts) and starts_from(result.marks, starts.places)
  claim is_traceable(surface, starts.places, result.marks)
  claim every corner in 0..3 * surface.faces.size { is_followed(surface, result.marks, corner) }
  claim result.is_finished() and result.has_own_beams(surface)

  var front = Front.new(surface, starts)
  front.advance(surface, shortcuts, F64.infinity())
  front
}

// Spreads as far as a limit. A place near there is read from vertices beyond it, so this goes on
// for a few times as many as are queued at the rim. That only saves time later, and changes no
// reading.
pub fn spread_to(
  surface: Surface,
  shortcuts: Shortcuts,
  take starts: Sources,
  limit: F64,
  spare_rims: Int = 4,
) -> Front {
  proved require shortcuts.stay_on_their_pieces(surface.faces),
    starts.are_on(surface.faces),
    limit >= 0.0

  claim identical(result.sources, starts) and result.is_under_way(surface)
  claim every place in starts.places { reaches_corners(surface, result.marks, place) }
  claim is_settled_to(result.marks, limit)

  var front = Front.new(surface, starts)
  front.advance(surface, shortcuts, limit)

  // The hub of a fan may have queued the whole mesh.
  rim = min(front.queue.size, front.settled_count + cheap_rim)
  front.advance(surface, shortcuts, limit, front.settled_count + spare_rims * rim)
  front
}

// Settles every vertex that's no farther than the limit, and goes on until it has settled the least
// count. However often a front stops, it takes the same steps in the same order, so what's settled
// is exactly as it is in a whole spread.
pub fn Front.advance(
  edit self,
  surface: Surface,
  shortcuts: Shortcuts,
  limit: F64,
  least_count: Int = 0,
) {
  proved require shortcuts.stay_on_their_pieces(surface.faces), @is_under_way(surface)

  claim identical(@sources, old @sources) and is_no_worse(old @marks, @marks)
  claim @is_under_way(surface) and (limit.is_nan() or is_settled_to(@marks, limit))
  claim if limit == F64.infinity() { @is_finished() }

  while @frontier() <= limit or @settled_count < least_count {
    invariant identical(@sources, old @sources) and is_no_worse(old @marks, @marks)
    invariant @is_under_way(surface)

    vertex = @settle_nearest(@settled_count) else return
    @settled_count += 1
    @follow_edges(surface, vertex)
    @cross_faces(surface, vertex)
    @take_shortcuts(surface, shortcuts, vertex)
    @carry_beams(surface)
  }
}

// No vertex that has yet to be settled will be nearer than this.
pub fn Front.frontier(self) -> F64 {
  claim result >= 0.0 and every mark in @marks {
    if mark is some(known) and known.rank is none { result <= known.distance }
  }

  proof heap_root_is_minimum(@queue.items(), is_nearer)
  @queue.peek()?.distance else F64.infinity()
}

// Marks the vertices that are sources or in sight of one, and settles none of them.
fn Front.new(surface: Surface, take starts: Sources) -> Front {
  proved require starts.are_on(surface.faces)

  claim result.marks.size == surface.positions.size
  claim identical(result.sources, starts) and starts_from(result.marks, starts.places)
  claim every place in starts.places { reaches_corners(surface, result.marks, place) }
  claim is_traceable(surface, starts.places, result.marks)
  claim every mark in result.marks { mark is none or is_waiting(mark) }
  claim result.has_own_beams(surface)

  marks = List<Mark?>.filled(surface.positions.size, none)
  beams = Beams.new(surface, starts.places)
  var front = Front { sources: starts, marks, beams, queue: Heap() }

  // Vertices go first, so that each is its own nearest even if another source is at the same point.
  for source in 0..front.sources.places.size {
    invariant starts_from(front.marks, front.sources.places[..source])
    invariant every mark in front.marks {
      mark is none or (is_waiting(mark) and mark?.back is some(:at_source))
    }

    :vertex(vertex) = front.sources.places[source] else continue
    front.offer(vertex, Mark { distance: 0.0, source, back: :at_source })
  }

  for source in 0..front.sources.places.size {
    invariant every done in 0..source {
      reaches_corners(surface, front.marks, front.sources.places[done])
    }

    if front.sources.places[source] is not :vertex(_) { front.seed(surface, source) }
  }

  front.carry_beams(surface)
  front
}

fn is_nearer(a: Entry, b: Entry) -> Bool { a.distance < b.distance }

pub fn Front.mark(self, vertex: Int) -> Mark { @marks[vertex] else panic("the vertex was reached") }

pub fn Front.rank(self, vertex: Int) -> Int {
  @mark(vertex).rank else panic("the vertex was settled")
}

// If the front stopped before it reached a vertex, that's higher than any route goes.
pub fn Front.height(self, vertex: Int) -> F64 { @marks[vertex]?.distance else F64.infinity() }

fn Front.is_settled(self, vertex: Int) -> Bool { @marks[vertex]?.rank is not none }

// Whether both ends of an edge are settled.
pub fn Front.has_passed(self, side: Side) -> Bool {
  @is_settled(side.from) and @is_settled(side.to)
}

// Whether it has nowhere left to go, so that what it hasn't reached is unreachable.
pub fn Front.is_finished(self) -> Bool { @queue.is_empty() }

// Returns none once every vertex that was reached has been settled.
fn Front.settle_nearest(edit self, rank: Int) -> Int? {
  claim @marks.size == old @marks.size
  claim if result is none {
    every mark in @marks { not is_waiting(mark) }
  }

  claim if result is some(vertex) {
    0 <= vertex < @marks.size
      and @marks[vertex] is some(mark)
      and (old @marks)[vertex] is some(before)
      and identical(mark, Mark { ..before, rank })
  }

  claim every other in 0..@marks.size {
    result == other or identical(@marks[other], (old @marks)[other])
  }

  loop {
    entry = try @queue.pop(is_nearer)
    if edit @marks[entry.vertex] is some(mark) and mark.rank is none {
      mark.rank = rank
      return entry.vertex
    }
  }
}

// Every estimate goes through here, so none can make a distance worse.
fn Front.offer(edit self, vertex: Int, mark: Mark) {
  require mark.distance >= 0.0, mark.rank is none
  proved require mark.suits(@sources.places, vertex)

  claim if mark.back is not :at_source { only_improved(old @marks, @marks) }
  claim is_within(@marks, vertex, mark.distance)
  claim identical(@marks, old @marks) or identical(@marks, (old @marks).with_item_at(vertex, mark))

  if @marks[vertex] is some(known) and known.distance <= mark.distance { return }
  @marks[vertex] = mark
  @queue.push(Entry { distance: mark.distance, vertex }, is_nearer)
}

// Measures the vertices that are in sight of a source between vertices.
fn Front.seed(edit self, surface: Surface, source: Int) {
  proved require is_traceable(surface, @sources.places, @marks), @sources.are_on(surface.faces)
  proved require 0 <= source < @sources.places.size and @sources.places[source] is not :vertex(_)

  claim only_improved(old @marks, @marks)
  claim is_traceable(surface, @sources.places, @marks)
  claim reaches_corners(surface, @marks, @sources.places[source])

  outlook = Outlook.new(surface, @sources.places[source])
  for position, pane in outlook.panes {
    for k in 0..3 {
      invariant every done in outlook.panes[..position] {
        if done.through is none {
          reaches_corners_of(surface, @marks, outlook.center, done.side.face)
        }
      }

      invariant if pane.through is none {
        every done in 0..k {
          reaches_straight(surface, @marks, outlook.center, surface.faces[pane.side.face][done])
        }
      }

      @seed_corner(surface, source, outlook, position, k)
    }
  }
}

fn Front.seed_corner(
  edit self,
  surface: Surface,
  source: Int,
  outlook: Outlook,
  position: Int,
  k: Int,
) {
  proved require is_traceable(surface, @sources.places, @marks), outlook.is_on(surface.faces)
  proved require 0 <= position < outlook.panes.size, 0 <= k < 3, 0 <= source < @sources.places.size
  proved require identical(outlook.center, @sources.places[source]),
    outlook.center is not :vertex(_)

  claim only_improved(old @marks, @marks)
  claim is_traceable(surface, @sources.places, @marks)
  claim if outlook.panes[position].through is none {
    reaches_straight(
      surface,
      @marks,
      outlook.center,
      surface.faces[outlook.panes[position].side.face][k],
    )
  }

  corner = 3 * outlook.panes[position].side.face + k
  proof face_is_on_one_piece(surface.faces, corner / 3)
  side = surface.side(corner)
  if outlook.panes[position].is_entered_at(:vertex(side.apex)) { return }
  gap = @sources.gap(surface, source, surface.positions[side.apex])
  if @marks[side.apex] is some(known) and known.distance <= gap { return }

  line = outlook.line_from(surface, position, :vertex(side.apex))
  from = weight_of(surface, line.places[1], side.from)
  to = weight_of(surface, line.places[1], side.to)
  sight = Sight { corner, view: 0, fraction: to / (from + to) }
  @offer(side.apex, Mark { distance: line.length, source, back: :direct(sight) })
}

// Carries the beams on until none could come before the next vertex to be settled.
fn Front.carry_beams(edit self, surface: Surface) {
  proved require is_traceable(surface, @sources.places, @marks), @has_own_beams(surface)

  claim only_improved(old @marks, @marks)
  claim is_traceable(surface, @sources.places, @marks) and @has_own_beams(surface)

  while @beams.frontier(surface) is some(least) {
    if @queue.peek() is some(entry) and entry.distance < least {
      if not @is_settled(entry.vertex) { return }
      _ = @queue.pop(is_nearer)
      continue
    }

    for hit in @beams.step(surface, proof_only(@sources.places)) {
      vertex = surface.vertex(hit.sight.corner)
      distance = max(hit.distance, @sources.gap(surface, hit.source, surface.positions[vertex]))
      @offer(vertex, Mark { distance, source: hit.source, back: :beamed(hit.sight) })
    }
  }
}

fn Front.follow_edges(edit self, surface: Surface, vertex: Int) {
  proved require is_traceable(surface, @sources.places, @marks)

  claim only_improved(old @marks, @marks)
  claim is_traceable(surface, @sources.places, @marks)
  claim surface.has_vertex(vertex)
    and vertex < @marks.size
    and (old @marks)[vertex] is some(mark)
    and every corner in surface.corners_at[vertex] {
      reaches_neighbors(surface, @marks, corner, mark.distance)
    }

  mark = @mark(vertex)
  for at, corner in surface.corners_at[vertex] {
    invariant every done in surface.corners_at[vertex][..at] {
      reaches_neighbors(surface, @marks, done, mark.distance)
    }

    proof face_is_on_one_piece(surface.faces, corner / 3)
    [next, previous] = other_corners(corner)
    @follow_edge(surface, vertex, mark, next)
    @follow_edge(surface, vertex, mark, previous)
  }
}

// Goes from a vertex to another corner of one of its faces.
fn Front.follow_edge(edit self, surface: Surface, vertex: Int, mark: Mark, corner: Int) {
  proved require is_traceable(surface, @sources.places, @marks)
  proved require 0 <= corner < 3 * surface.faces.size
    and can_reach(surface, @sources.places, mark.source, surface.vertex(corner))

  claim only_improved(old @marks, @marks)
  claim is_traceable(surface, @sources.places, @marks)
  claim is_within(
    @marks,
    surface.vertex(corner),
    mark.distance + surface.length(vertex, surface.vertex(corner)),
  )

  neighbor = surface.vertex(corner)
  distance = mark.distance + surface.length(vertex, neighbor)

  // Most edges are no quicker, and that's found sooner than their way back is.
  if @marks[neighbor] is some(known) and known.distance <= distance { return }
  back = Sight {
    corner,
    view: 0,
    fraction: if surface.side(corner).from == vertex { 0.0 } else { 1.0 },
  }

  @offer(neighbor, Mark { distance, source: mark.source, back: :traced(back) })
}

// Crosses each face that now has two settled vertices, to the third.
fn Front.cross_faces(edit self, surface: Surface, vertex: Int) {
  proved require is_traceable(surface, @sources.places, @marks)

  claim only_improved(old @marks, @marks)
  claim is_traceable(surface, @sources.places, @marks)

  for corner in surface.corners_at[vertex] {
    opposite = surface.side(corner)
    if @is_settled(opposite.from) == @is_settled(opposite.to) { continue }
    other = other_corners(corner)[if @is_settled(opposite.from) { 1 } else { 0 }]
    side = surface.side(other)
    proof face_is_on_one_piece(surface.faces, side.face)
    window = window_of(surface, side)
    @cross(surface, Approach { side, corner: other, view: 0, window })
  }
}

fn Front.take_shortcuts(edit self, surface: Surface, shortcuts: Shortcuts, vertex: Int) {
  proved require is_traceable(surface, @sources.places, @marks)
  proved require shortcuts.stay_on_their_pieces(surface.faces)

  claim only_improved(old @marks, @marks)
  claim is_traceable(surface, @sources.places, @marks)

  for position in shortcuts.at_vertex[vertex] {
    @take_shortcut(surface, shortcuts.all[position], vertex)
  }
}

fn Front.take_shortcut(edit self, surface: Surface, approach: Approach, vertex: Int) {
  proved require is_traceable(surface, @sources.places, @marks)
  proved require approach.stays_on_its_piece(surface.faces)
  proved require vertex == approach.side.from or vertex == approach.side.to

  claim only_improved(old @marks, @marks)
  claim is_traceable(surface, @sources.places, @marks)

  if @is_settled(surface.vertex(approach.corner)) { return }

  fraction = if vertex == approach.side.from { 0.0 } else { 1.0 }
  if approach.window.shows(fraction) {
    mark = @mark(vertex)
    distance = mark.distance + approach.window.distance_to(fraction)
    @arrive(surface, approach, Crossing { fraction, distance }, mark.source)
  }

  if @is_settled(approach.side.from) and @is_settled(approach.side.to) { @cross(surface, approach) }
}

fn Front.cross(edit self, surface: Surface, approach: Approach) {
  proved require is_traceable(surface, @sources.places, @marks)
  proved require approach.stays_on_its_piece(surface.faces)

  claim only_improved(old @marks, @marks)
  claim is_traceable(surface, @sources.places, @marks)

  (from, to) = (@mark(approach.side.from), @mark(approach.side.to))
  for index, source in [from.source, to.source] {
    if index == 1 and source == from.source { break }
    crossing = @look(surface, approach.side, approach.window, source) else continue

    // The front never goes back, so that what's settled stays settled.
    var distance = max(crossing.distance, max(from.distance, to.distance))

    // Where a source is all but on an edge, the estimate loses half of its digits.
    if @sources.places[source] is not :vertex(_) {
      point = surface.positions[surface.vertex(approach.corner)]
      distance = max(distance, @sources.gap(surface, source, point))
    }

    @arrive(surface, approach, Crossing { ..crossing, distance }, source)
  }
}

fn Front.arrive(edit self, surface: Surface, approach: Approach, crossing: Crossing, source: Int) {
  proved require is_traceable(surface, @sources.places, @marks)
  proved require approach.stays_on_its_piece(surface.faces)
  proved require can_reach(surface, @sources.places, source, approach.side.from)

  claim only_improved(old @marks, @marks)
  claim is_traceable(surface, @sources.places, @marks)

  back = Sight { corner: approach.corner, view: approach.view, fraction: crossing.fraction }
  @offer(surface.vertex(approach.corner), Mark {
    distance: crossing.distance,
    source,
    back: :traced(back),
  })
}

// Looks for a source through the edge between two settled vertices. It has to be the nearest source
// of at least one of them.
//
// A wary look doesn't trust the quick test for a seam. That can miss one on a long edge, which
// matters little at a vertex, but puts the points along the edge several percent out.
pub fn Front.look(
  self,
  surface: Surface,
  side: Side,
  window: Window,
  source: Int,
  is_wary: Bool = false,
) -> Crossing? {
  from = @distance_from(surface, source, side.from, side.to)
  to = @distance_from(surface, source, side.to, side.from)
  crossing = try window.look(from, to)
  if surface.passage(side) is :dead_end { return none }
  if @mark(side.from).source != @mark(side.to).source { return crossing }

  // Beams measure exactly, so where they go any lateness is a seam. It's slight on a thin pipe.
  is_exact = @beams.had_reached(surface, side, max(from, to))
  if not (is_wary or is_exact) and @fits_a_circle(surface, side) { return crossing }

  // Behind a corner or a hill, a front meets itself. The two parts would combine into a source that
  // isn't there, and routes would follow the seam toward it. So each part is carried on by itself.
  late_from = @carried_on(surface, side.to, side.from)
  late_to = @carried_on(surface, side.from, side.to)
  allowed = if is_exact { 0.0 } else { max_lateness * window.length }
  if (late_from - from) + (late_to - to) <= allowed { return crossing }
  first = window.look(from, max(to, late_to))
  second = window.look(max(from, late_from), to) else return first
  if first is some(other) and other.distance < second.distance { other } else { second }
}

// Whether one circle gives the distances of a face that's beyond an edge. That's the usual case,
// and testing for it takes far less time than carrying fronts on. Only one face of a crowd is
// tried.
fn Front.fits_a_circle(self, surface: Surface, side: Side) -> Bool {
  for next in surface.neighbors(side) {
    if next.side.apex != side.apex and @face_fits_a_circle(surface, next.side) { return true }
    if surface.passage(side) is :crowded { break }
  }

  false
}

fn Front.face_fits_a_circle(self, surface: Surface, beyond: Side) -> Bool {
  flat = lay_flat(surface, beyond)
  center = point_above(flat.length, @mark(beyond.from).distance, @mark(beyond.to).distance)
  @mark(beyond.apex).distance.is_near((flat.apex - center).length(), max_misfit * flat.length)
}

// How far a vertex is from a source that's the nearest of either it or its neighbor.
//
// In the second case nothing has measured that. Its distance from another source won't do, since
// the two would combine into a source that isn't there. But leaving such edges out would leave only
// routes along edges, wherever sources are close together. So the neighbor's front is carried on.
fn Front.distance_from(self, surface: Surface, source: Int, vertex: Int, neighbor: Int) -> F64 {
  mark = @mark(vertex)
  if mark.source == source { return mark.distance }

  // On a curved surface that's an estimate, so it's held to what the distance can't be less than.
  gap = @sources.gap(surface, source, surface.positions[vertex])
  max(@carried_on(surface, neighbor, vertex), max(mark.distance, gap))
}

// The distance at which a vertex's front would get to a neighbor, if it went on as a circle.
fn Front.carried_on(self, surface: Surface, vertex: Int, neighbor: Int) -> F64 {
  mark = @mark(vertex)
  length = surface.length(vertex, neighbor)
  :direct(back) | :beamed(back) | :traced(back) = mark.back else return length
  angle = back.bearing(surface).angle_to(surface, neighbor)
  (mark.distance - length * angle.cos()).hypot(length * angle.sin())
}

// The claims above are written in these terms.

// What holds of a front wherever it stops. Only a vertex that's waiting can have an edge that's a
// quicker way, and in the end none waits.
pub spec fn Front.is_under_way(self, surface: Surface) -> Bool {
  @marks.size == surface.positions.size
    and @sources.are_on(surface.faces)
    and @has_own_beams(surface)
    and starts_from(@marks, @sources.places)
    and is_traceable(surface, @sources.places, @marks)
    and every corner in 0..3 * surface.faces.size {
      is_waiting(@marks[surface.vertex(corner)]) or is_followed(surface, @marks, corner)
    }
}

pub spec fn Front.has_own_beams(self, surface: Surface) -> Bool {
  @beams.come_from(surface.faces, @sources.places)
}

// Whether every vertex that's still waiting is beyond a limit.
pub spec fn is_settled_to(marks: [Mark?], limit: F64) -> Bool {
  every mark in marks {
    if mark is some(known) and known.rank is none { limit < known.distance }
  }
}

// Whether a vertex has been reached, at no more than this distance.
pub spec fn is_within(marks: [Mark?], vertex: Int, limit: F64) -> Bool {
  0 <= vertex < marks.size and marks[vertex] is some(mark) and mark.distance <= limit
}

spec fn is_source(marks: [Mark?], vertex: Int) -> Bool {
  0 <= vertex < marks.size and marks[vertex] is some(mark) and mark.back is :at_source
}

// Whether a mark names a source, and is at it if it says so.
spec fn Mark.suits(self, places: [Place], vertex: Int) -> Bool {
  0 <= @source < places.size
    and (@back is not :at_source or (places[@source] == :vertex(vertex) and @distance == 0.0))
}

// Whether those of these places that are vertices are sources.
pub spec fn starts_from(marks: [Mark?], places: [Place]) -> Bool {
  every place in places {
    if place is :vertex(vertex) { is_source(marks, vertex) }
  }
}

spec fn can_reach(surface: Surface, places: [Place], source: Int, vertex: Int) -> Bool {
  0 <= source < places.size and is_on_piece(surface.faces, places[source], vertex)
}

// Whether each mark's source is on the same piece as its vertex, and its way back starts there.
pub spec fn is_traceable(surface: Surface, places: [Place], marks: [Mark?]) -> Bool {
  every vertex, mark in marks {
    if mark is some(known) {
      can_reach(surface, places, known.source, vertex)
        and if known.back is :traced(sight) {
          0 <= sight.corner < 3 * surface.faces.size
            and surface.faces[sight.corner / 3][sight.corner % 3] == vertex
        } else {
          true
        }
    }
  }
}

// Whether the front has reached all of each face's vertices, or none of them.
pub spec fn covers_whole_faces(surface: Surface, marks: [Mark?]) -> Bool {
  marks.size == surface.positions.size and every face in surface.faces {
    every vertex in face { is_reached(marks, vertex) == is_reached(marks, face[0]) }
  }
}

pub proof fn following_covers_faces(surface: Surface, marks: [Mark?]) {
  require marks.size == surface.positions.size
  require every corner in 0..3 * surface.faces.size { is_followed(surface, marks, corner) }

  claim covers_whole_faces(surface, marks)

  prove every face in 0..surface.faces.size {
    every vertex in surface.faces[face] {
      is_reached(marks, vertex) == is_reached(marks, surface.faces[face][0])
    }
  } by {
    prove is_followed(surface, marks, 3 * face)
    prove is_followed(surface, marks, 3 * face + 1)
    prove is_followed(surface, marks, 3 * face + 2)
  }
}

pub proof fn finishing_covers_faces(surface: Surface, front: Front) {
  require front.is_under_way(surface)

  claim if front.is_finished() { covers_whole_faces(surface, front.marks) }

  if front.is_finished() { following_covers_faces(surface, front.marks) }
}

pub proof fn piece_is_reached_alike(faces: [[Int; 3]], marks: [Mark?], vertex: Int) {
  require every face in faces {
    every each in face { is_reached(marks, each) == is_reached(marks, face[0]) }
  }

  claim is_reached(marks, piece_of(faces, vertex)) == is_reached(marks, vertex)

  if faces.last() is some([a, b, c]) {
    others = faces[..faces.size - 1]
    piece_is_reached_alike(others, marks, vertex)
    piece_is_reached_alike(others, marks, a)
    piece_is_reached_alike(others, marks, b)
    piece_is_reached_alike(others, marks, c)
  }
}

pub spec fn is_reached(marks: [Mark?], vertex: Int) -> Bool { marks.get(vertex) is some(some(_)) }

spec fn is_waiting(mark: Mark?) -> Bool { mark is some(known) and known.rank is none }

// Whether each mark is as it was, or is nearer and waiting to be settled. The sources stay the
// same.
spec fn only_improved(before: [Mark?], after: [Mark?]) -> Bool {
  after.size == before.size and every vertex in 0..after.size {
    identical(after[vertex], before[vertex])
      or (is_waiting(after[vertex])
        and not is_source(before, vertex)
        and not is_source(after, vertex)
        and if before[vertex] is some(mark) {
          is_within(after, vertex, mark.distance)
        } else {
          true
        })
  }
}

pub spec fn is_no_worse(before: [Mark?], after: [Mark?]) -> Bool {
  after.size == before.size and every vertex, mark in before {
    if mark is some(known) { is_within(after, vertex, known.distance) }
  }
}

// Whether a place is a vertex, or the corners of its faces are no farther than straight from it.
pub spec fn reaches_corners(surface: Surface, marks: [Mark?], place: Place) -> Bool {
  place is :vertex(_) or every face in 0..surface.faces.size {
    if lies_on(surface.faces, place, face) { reaches_corners_of(surface, marks, place, face) }
  }
}

spec fn reaches_corners_of(surface: Surface, marks: [Mark?], place: Place, face: Int) -> Bool {
  [a, b, c] = surface.faces.get(face) else return false
  reaches_straight(surface, marks, place, a)
    and reaches_straight(surface, marks, place, b)
    and reaches_straight(surface, marks, place, c)
}

spec fn reaches_straight(surface: Surface, marks: [Mark?], place: Place, vertex: Int) -> Bool {
  surface.positions.get(vertex) is some(point)
    and is_within(
      marks,
      vertex,
      (point_of(surface.positions, surface.faces, place) - point).length(),
    )
}

// Whether the two other vertices of a corner's face are within one edge of this distance.
pub spec fn reaches_neighbors(
  surface: Surface,
  marks: [Mark?],
  corner: Int,
  distance: F64,
) -> Bool {
  0 <= corner < 3 * surface.faces.size and {
    vertex = surface.vertex(corner)
    next = surface.vertex(other_corners(corner)[0])
    previous = surface.vertex(other_corners(corner)[1])
    is_within(marks, next, distance + surface.length(vertex, next))
      and is_within(marks, previous, distance + surface.length(vertex, previous))
  }
}

// Whether the front has gone along a corner's two edges, if it has come to that corner at all.
pub spec fn is_followed(surface: Surface, marks: [Mark?], corner: Int) -> Bool {
  0 <= corner < 3 * surface.faces.size
    and marks.size == surface.positions.size
    and if marks[surface.vertex(corner)] is some(mark) {
      reaches_neighbors(surface, marks, corner, mark.distance)
    } else {
      true
    }
}
