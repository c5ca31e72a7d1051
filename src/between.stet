// Finds a route between two places, by spreading distance over no more of the surface than it
// needs.

import ./march
import ./patch { Patch }
import ./path { Path }
import ./place { Place, position_of }
import ./route
import ./rules { is_on_piece, is_sound, joins, path_is_on_one_piece, vertex_beside }
import ./sources { Sources }
import ./surface { Surface }
import ./unfold { Shortcuts }

// Distances are poor at the rim of a patch, so it has to have room for a route this much longer.
const room = 1.2

// A patch costs several times as much for each face as the whole surface, which is already
// prepared.
const least_saving = 16

// Both places have to be in their simplest form. Returns none if nothing joins them.
pub fn find_route(surface: Surface, shortcuts: Shortcuts, from: Place, to: Place) -> Path? {
  proved require shortcuts.stay_on_their_pieces(surface.faces)
  proved require is_sound(surface.faces, from), is_sound(surface.faces, to)

  claim if result is some(found) { joins(surface.faces, found, from, to) }
  claim (result is not none) == is_on_piece(surface.faces, from, vertex_beside(surface.faces, to))

  found = try (over_a_patch(surface, from, to) else over_all(surface, shortcuts, from, to))
  proof path_is_on_one_piece(surface.faces, found, found.faces.size)
  found
}

fn over_all(surface: Surface, shortcuts: Shortcuts, from: Place, to: Place) -> Path? {
  proved require shortcuts.stay_on_their_pieces(surface.faces)
  proved require is_sound(surface.faces, from), is_sound(surface.faces, to)

  claim if result is some(found) { joins(surface.faces, found, from, to) }
  claim if is_on_piece(surface.faces, from, vertex_beside(surface.faces, to)) { result is not none }

  front = march.spread(surface, shortcuts, Sources.new([to]))
  proof march.following_covers_faces(surface, front.marks)
  prove march.is_reached(front.marks, vertex_beside(surface.faces, to))
  proof march.piece_is_reached_alike(surface.faces, front.marks, vertex_beside(surface.faces, from))
  route.trace(surface, front, from)?.route
}

// Tries larger and larger patches. Returns none if the route isn't in any that's worth making.
fn over_a_patch(surface: Surface, from: Place, to: Place) -> Path? {
  proved require is_sound(surface.faces, from), is_sound(surface.faces, to)

  claim if result is some(found) { joins(surface.faces, found, from, to) }

  point = position_of(surface, from)
  var length = room * (position_of(surface, to) - point).length()
  loop {
    patch = try Patch.new(surface, to, point, room * length, surface.faces.size / least_saving)
    if patch.own_place(surface, from) is some(start) and patch.own_place(surface, to) is some(end) {
      found = try over_all(patch.surface, Shortcuts.new(patch.surface), start, end)
      if room * found.length <= patch.reach { return patch.whole_path(surface, found) }
    }

    if not patch.reach.is_finite() { return none }
    length = max(2.0 * length, patch.reach)
  }
}
