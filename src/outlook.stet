// Finds straight lines to a place from the faces around it, by laying them flat.
//
// The front only knows of a source through the vertices that it's nearest to. That's too little
// close to one that's between vertices, which may be nearest to none at all.

import math { pi }
import vectors { Vec2 }

import ./path { Path }
import ./place { Place, position_of, spots_at, weight_of }
import ./rules { face_is_on_one_piece, is_on_piece, is_sound, is_unbroken, leads_to, lies_on }
import ./snap { straight_margin }
import ./surface { Side, Surface }
import ./unfold { View, first_view }

// On an even mesh, this reaches about three edges from the place. Stopping only costs accuracy.
const max_edges_crossed = 96

// An edge may have any number of faces beyond it.
const max_panes_beyond = 4 * max_edges_crossed

// A face that's in sight. Unless the center is on it, it's seen through a view of its side's edge,
// whose parent is the position of the pane before. A face may be seen by several ways.
pub data Pane { side: Side, through: View? }

pub type Outlook { pub readonly center: Place, pub readonly panes: List<Pane> }

// A view, and the angle that it fills. The widest are looked through first. Going by the nearest
// instead would spend all of the faces on the narrow gaps between the tips of slivers.
data Opening { view: View, angle: F64 }

pub fn Outlook.new(surface: Surface, center: Place) -> Outlook {
  proved require is_sound(surface.faces, center)

  claim result.is_on(surface.faces) and identical(result.center, center)
  claim if center is not :vertex(_) {
    every face in 0..surface.faces.size {
      if lies_on(surface.faces, center, face) {
        any pane in result.panes { pane.side.face == face and pane.through is none }
      }
    }
  }

  spots = spots_at(surface, center)
  var panes = spots.map(spot => Pane { side: spot.side, through: none })
  var openings = Heap<Opening>()
  prove every pane in panes { pane.fits(surface.faces, center, panes) } by {
    face_is_on_one_piece(surface.faces, pane.side.face)
  }

  for parent, spot in spots {
    if parent > 0 and surface.is_repeat[spot.side.face] { continue }
    for turned in spot.from_each_side() {
      // The center is on this edge, so it's in the faces beyond too.
      if turned.weights[2] == 0.0 { continue }
      view = View { ..first_view(surface, turned), parent }
      openings.push(Opening { view, angle: pi }, is_wider)
    }
  }

  limit = panes.size + max_panes_beyond
  var crossed = 0
  while crossed < max_edges_crossed and openings.pop(is_wider) is some(Opening { view, .. }) {
    if surface.passage(view.side) is not :dead_end { crossed += 1 }
    proof face_is_on_one_piece(surface.faces, view.side.face)
    for next in surface.neighbors(view.side) {
      invariant every each in openings.items() { is_view_from(surface.faces, panes, each.view) }
      invariant every pane in panes { pane.fits(surface.faces, center, panes) }
      invariant _rest.are_at(surface.faces, view.side)

      if panes.size >= limit { break }
      proof face_is_on_one_piece(surface.faces, next.side.face)
      panes.push(Pane { side: next.side, through: view })
      if not next.leads_on { continue }
      for beyond in view.look_through(surface, next.side, panes.size - 1) {
        angle = beyond.angle()
        if angle > 0.0 { openings.push(Opening { view: beyond, angle }, is_wider) }
      }
    }
  }

  Outlook { center, panes }
}

fn is_wider(a: Opening, b: Opening) -> Bool { a.angle > b.angle }

// Whether a place is on the edge that the pane is seen through, and so is on the pane before.
pub fn Pane.is_entered_at(self, place: Place) -> Bool {
  @through is not none and match place {
    :vertex(vertex) => vertex != @side.apex
    :edge(from, to, _) => from != @side.apex and to != @side.apex
    :face(_, _) => false
  }
}

// Returns the way to the center from a place on one of the panes. If the place is out of sight,
// that bends round the corners that hide it. So it never leaves the surface, whatever rounding
// does.
pub fn Outlook.line_from(self, surface: Surface, position: Int, start: Place) -> Path {
  proved require @is_on(surface.faces), 0 <= position < @panes.size
  proved require lies_on(surface.faces, start, @panes[position].side.face)

  claim is_unbroken(surface.faces, result)
    and identical(result.places[0], start)
    and result.end() == @center
  claim if @panes[position].through is none and start != @center and result.length >= 0.0 {
    result.length == (position_of(surface, @center) - position_of(surface, start)).length()
  }

  var line = path.start_at(surface, start), pane = @panes[position]
  var aim = pane.laid_flat(surface, start)
  while pane.through is some(view) {
    invariant pane.fits(surface.faces, @center, @panes)
      and leads_to(surface.faces, line, pane.side.face)
    invariant if @panes[position].through is none {
      pane.through is none and identical(line, path.start_at(surface, start))
    }

    // Out of sight, the line misses the edge altogether, and has to be brought to an end of it.
    toward = view.fraction_toward(aim)
    (fraction, place) = if toward > 1.0 - straight_margin {
      (1.0, Place.vertex(view.side.to))
    } else if toward >= straight_margin {
      (toward, Place.edge(view.side.from, view.side.to, toward))
    } else {
      (0.0, Place.vertex(view.side.from))
    }

    if line.end() != place { path.extend(edit line, surface, pane.side.face, place) }
    aim = view.at(fraction)
    pane = @panes[view.parent else panic("it's a view from a pane")]
  }

  if line.end() != @center { path.extend(edit line, surface, pane.side.face, @center) }
  line
}

// Where a place on the pane is, in the frame of the view that it's seen through.
fn Pane.laid_flat(self, surface: Surface, place: Place) -> Vec2<F64> {
  view = @through else return Vec2.zero()
  apex = view.apex_beyond(surface, @side) else return view.from
  view.from * weight_of(surface, place, @side.from)
    + view.to * weight_of(surface, place, @side.to)
    + apex * weight_of(surface, place, @side.apex)
}

// The claims above are written in these terms.

pub spec fn Outlook.is_on(self, faces: [[Int; 3]]) -> Bool {
  is_sound(faces, @center) and every pane in @panes { pane.fits(faces, @center, @panes) }
}

// Whether a pane is on the center's piece, and has either the center or an edge of the pane before.
spec fn Pane.fits(self, faces: [[Int; 3]], center: Place, panes: [Pane]) -> Bool {
  @side.is_in(faces)
    and is_on_piece(faces, center, faces[@side.face][0])
    and if @through is some(view) {
      is_view_from(faces, panes, view) and view.side.from == @side.from and view.side.to == @side.to
    } else {
      lies_on(faces, center, @side.face)
    }
}

spec fn is_view_from(faces: [[Int; 3]], panes: [Pane], view: View) -> Bool {
  view.side.is_in(faces)
    and view.parent is some(parent)
    and 0 <= parent < panes.size
    and panes[parent].side.face == view.side.face
}
