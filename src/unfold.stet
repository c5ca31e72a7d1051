// Lays faces flat beyond a wide angle.
//
// The front gives a vertex its distance by crossing an edge whose two ends are settled. If that
// edge fills more than a right angle as seen from the vertex, the front may get to the vertex
// before it gets to one of the ends. So the face beyond is laid flat, and its two far edges stand
// in for it. At a junction, so is each face that's beyond.

import vectors { Vec2, vec2 }

import ./fan { Bearing }
import ./flat { Window, lay_flat }
import ./place { Spot }
import ./rules { face_is_on_one_piece, piece_of }
import ./surface { Side, Surface }

// A fan of n slivers would otherwise take n * n steps. Stopping early only costs accuracy.
const max_faces_in_a_row = 32

// This bounds the rows that branch off at junctions.
const max_views = 256

// An edge that can be seen from a spot, once the faces between them are laid flat. The spot is at
// the origin, and the axes are those of its side's frame.
pub data View {
  // Its face is the one that's nearer to the spot.
  side: Side,
  from: Vec2<F64>,
  to: Vec2<F64>,

  // The stretch that's in sight, in fractions of the way along.
  low: F64 = 0.0,
  high: F64 = 1.0,

  // The position in the list of the view that this one is seen through.
  parent: Int?,
}

// Returns the spot's side, followed by what's seen through it if it fills a wide angle.
pub fn views_from(surface: Surface, spot: Spot) -> List<View> {
  claim if spot.side.is_in(surface.faces) { is_strip(surface.faces, spot.side, result) }
  claim result.size > 0
    and result[0].side == spot.side
    and result[0].low == 0.0
    and result[0].high == 1.0

  var views: List<View> = [first_view(surface, spot)], done = 0

  // A spot that's on the edge is in the next face too, and can look from there.
  if spot.weights[2] == 0.0 { return views }
  for _ in 0..max_faces_in_a_row {
    invariant if spot.side.is_in(surface.faces) { is_strip(surface.faces, spot.side, views) }

    count = views.size
    if done == count { break }
    for position in done..count {
      view = views[position]
      if not view.is_wide() or views.size > max_views { continue }
      if surface.passage(view.side) is :dead_end | :crowded { continue }
      for next in surface.neighbors(view.side) {
        invariant position < views.size and identical(views[position], view)
        invariant _rest.are_at(surface.faces, view.side)

        if next.leads_on {
          views.extend(view.look_through(surface, next.side, position))
        }
      }
    }

    done = count
  }

  views
}

// Whether the views start from this side, and each of the others is on a face that has the edge
// which it's seen through.
pub spec fn is_strip(faces: [[Int; 3]], first: Side, views: [View]) -> Bool {
  views.size > 0 and views[0].side == first and every position, view in views {
    view.side.is_in(faces)
      and if view.parent is some(parent) {
        0 <= parent < position and has_edge_of(faces, view.side, views[parent].side)
      } else {
        position == 0
      }
  }
}

// Whether a side's face has another side's edge.
spec fn has_edge_of(faces: [[Int; 3]], side: Side, other: Side) -> Bool {
  faces.get(side.face) is some(face) and face.has(other.from) and face.has(other.to)
}

proof fn strip_is_on_one_piece(faces: [[Int; 3]], first: Side, views: [View], position: Int) {
  require is_strip(faces, first, views), 0 <= position < views.size
  decreases position

  claim piece_of(faces, views[position].side.from) == piece_of(faces, first.apex)
  claim piece_of(faces, views[position].side.to) == piece_of(faces, first.apex)

  face_is_on_one_piece(faces, views[position].side.face)
  if views[position].parent is some(parent) { strip_is_on_one_piece(faces, first, views, parent) }
}

// A straight line from a corner to a point that's some fraction of the way along one of its views.
pub data Sight { corner: Int, view: Int, fraction: F64 }

pub fn Sight.bearing(self, surface: Surface) -> Bearing {
  spot = Spot.at_apex(surface.side(@corner))
  first = first_view(surface, spot)
  view = if @view == 0 { first } else { views_from(surface, spot)[@view] }
  end = view.at(@fraction)
  Side { face, from, to, apex } = first.side
  Bearing {
    wedge: Side { face, from: apex, to: from, apex: to },
    angle: first.from.cross(end).abs().atan2(first.from.dot(end)),
  }
}

// Follows a straight line from a spot to a point on one of its views. Returns each edge that it
// meets, as a side of the face that it's leaving, and the fraction along it.
pub fn crossings_to(
  faces: ProofOnly<List<[Int; 3]>>,
  views: [View],
  position: Int,
  fraction: F64,
) -> List<(Side, F64)> {
  proved require views.size > 0 and is_strip(faces, views[0].side, views)

  claim result.size > 0
    and result[0].0 == views[0].side
    and result[result.size - 1].0 == views[position].side
  claim every at, crossing in result {
    crossing.0.is_in(faces) and (at == 0 or has_edge_of(faces, crossing.0, result[at - 1].0))
  }

  var view = views[position]
  var crossings: List<(Side, F64)> = [(view.side, fraction)]
  end = view.at(fraction)
  while view.parent is some(parent) {
    invariant any at in 0..views.size { identical(view, views[at]) }
    invariant crossings.size > 0
      and crossings[0].0 == views[position].side
      and crossings[crossings.size - 1].0 == view.side
    invariant every at, crossing in crossings {
      crossing.0.is_in(faces) and (at == 0 or has_edge_of(faces, crossings[at - 1].0, crossing.0))
    }

    view = views[parent]

    // A line that grazes a vertex can miss the edge by a rounding error.
    crossings.push((view.side, view.fraction_toward(end).clamp(0.0, 1.0)))
  }

  crossings.reversed()
}

pub fn first_view(surface: Surface, spot: Spot) -> View {
  flat = lay_flat(surface, spot.side)
  eye = spot.in_frame(flat)
  View { side: spot.side, from: -eye, to: vec2(flat.length, 0.0) - eye, parent: none }
}

fn View.is_wide(self) -> Bool { @from.dot(@to) < 0.0 }

pub fn View.at(self, fraction: F64) -> Vec2<F64> { @from.mix(@to, fraction) }

// The angle that's filled by the stretch in sight.
pub fn View.angle(self) -> F64 {
  (right, left) = (@at(@low), @at(@high))
  right.cross(left).abs().atan2(right.dot(left))
}

// Where the next face's apex is laid, or none if the edge has no length to lay it along.
pub fn View.apex_beyond(self, surface: Surface, next: Side) -> Vec2<F64>? {
  along = try (@to - @from).normalize()
  flat = lay_flat(surface, next)
  @from + vec2(flat.apex.x, -flat.apex.y).rotate(along)
}

// Returns those far edges of the next face that are in sight.
pub fn View.look_through(self, surface: Surface, next: Side, position: Int) -> List<View> {
  claim every view in result {
    view.parent == position
      and view.side.face == next.face
      and if next.is_in(surface.faces) { view.side.is_in(surface.faces) } else { true }
  }

  apex = @apex_beyond(surface, next) else return []
  (right, left) = (@at(@low), @at(@high))
  shows_first = right.cross(apex) > 0.0
  shows_second = left.cross(apex) < 0.0

  var views = List<View>()
  if shows_first {
    side = Side { ..next, to: next.apex, apex: next.to }
    var view = View { side, from: @from, to: apex, parent: position }
    if @low > 0.0 { view.low = view.fraction_toward(right) }
    if not shows_second { view.high = view.fraction_toward(left) }
    views.push(view)
  }

  if shows_second {
    side = Side { ..next, from: next.apex, apex: next.from }
    var view = View { side, from: apex, to: @to, parent: position }
    if not shows_first { view.low = view.fraction_toward(right) }
    if @high < 1.0 { view.high = view.fraction_toward(left) }
    views.push(view)
  }

  views
}

// Where a line of sight meets the edge. If it runs along the edge, that's the point nearest the
// spot.
pub fn View.fraction_toward(self, sight: Vec2<F64>) -> F64 {
  edge = @to - @from
  if edge.cross(sight) == 0.0 { return -@from.dot(edge) / edge.length_squared() }
  sight.cross(@from) / edge.cross(sight)
}

pub fn View.window(self) -> Window {
  along = (@to - @from).normalize() else vec2(1.0, 0.0)  // Any axis suits an edge with no length.
  eye = vec2(-along.dot(@from), along.cross(@from).abs())
  Window { length: (@to - @from).length(), eye, low: @low, high: @high }
}

// An edge from which the front can get straight to the vertex at a corner. It's the one at position
// view of the corner's views.
pub data Approach { side: Side, corner: Int, view: Int, window: Window }

// Whether the edge is on the same piece as the corner.
pub spec fn Approach.stays_on_its_piece(self, faces: [[Int; 3]]) -> Bool {
  0 <= @corner < 3 * faces.size and {
    piece = piece_of(faces, faces[@corner / 3][@corner % 3])
    piece_of(faces, @side.from) == piece and piece_of(faces, @side.to) == piece
  }
}

// The approaches that cross two or more faces. They don't depend on the sources, so they're only
// found once.
pub type Shortcuts {
  pub readonly all: List<Approach>,

  // For each vertex, the positions of those whose edge has it as an end.
  pub readonly at_vertex: List<List<Int>>,
}

pub spec fn Shortcuts.stay_on_their_pieces(self, faces: [[Int; 3]]) -> Bool {
  (every approach in @all { approach.stays_on_its_piece(faces) })
    and every vertex, positions in @at_vertex {
      every position in positions {
        @all.get(position) is some(approach)
          and (approach.side.from == vertex or approach.side.to == vertex)
      }
    }
}

pub fn Shortcuts.new(surface: Surface) -> Shortcuts {
  claim result.stay_on_their_pieces(surface.faces)

  var all = List<Approach>(), at_vertex = List.filled(surface.positions.size, List<Int>())
  for corner in 0..3 * surface.faces.size {
    opposite = surface.side(corner)
    if is_acute(surface, opposite) { continue }
    views = views_from(surface, Spot.at_apex(opposite))
    for position in 1..views.size {
      // An edge that was itself looked through has been replaced by the ones beyond it.
      if views.any(view => view.parent == position) { continue }
      side = views[position].side
      proof strip_is_on_one_piece(surface.faces, views[0].side, views, position)
      at_vertex[side.from].push(all.size)
      at_vertex[side.to].push(all.size)
      all.push(Approach { side, corner, view: position, window: views[position].window() })
    }
  }

  Shortcuts { all, at_vertex }
}

// Most corners are, and that's found sooner than their faces are laid flat.
fn is_acute(surface: Surface, side: Side) -> Bool {
  apex = surface.positions[side.apex]
  (surface.positions[side.from] - apex).dot(surface.positions[side.to] - apex) > 0.0
}
