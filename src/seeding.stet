// Starts a front, from its sources and the vertices that are in sight of them.

part of march

// Marks the vertices that are sources or in sight of one, and settles none of them.
fn Front.new(surface: Surface, take starts: Sources) -> Front {
  proved require starts.are_on(surface.faces)

  claim result.marks.size == surface.positions.size
  claim identical(result.sources, starts) and starts_from(result.marks, starts.places)
  claim every place in starts.places { reaches_corners(surface, result.marks, place) }
  claim is_traceable(surface, starts.places, result.marks)
  claim every mark in result.marks { mark is none or is_waiting(mark) }
  claim result.has_own_beams(surface)

  marks = List<Mark?>.filled(surface.positions.size, none)
  beams = Beams.new(surface, starts.places)
  var front = Front { sources: starts, marks, beams, queue: Heap() }

  // Vertices go first, so that each is its own nearest even if another source is at the same point.
  for source in 0..front.sources.places.size {
    invariant starts_from(front.marks, front.sources.places[..source])
    invariant every mark in front.marks {
      mark is none or (is_waiting(mark) and mark?.back is some(:at_source))
    }

    :vertex(vertex) = front.sources.places[source] else continue
    front.offer(vertex, Mark { distance: 0.0, source, back: :at_source })
  }

  for source in 0..front.sources.places.size {
    invariant every done in 0..source {
      reaches_corners(surface, front.marks, front.sources.places[done])
    }

    if front.sources.places[source] is not :vertex(_) { front.seed(surface, source) }
  }

  front.carry_beams(surface)
  front
}

// Measures the vertices that are in sight of a source between vertices.
fn Front.seed(edit self, surface: Surface, source: Int) {
  proved require is_traceable(surface, @sources.places, @marks), @sources.are_on(surface.faces)
  proved require 0 <= source < @sources.places.size and @sources.places[source] is not :vertex(_)

  claim only_improved(old @marks, @marks)
  claim is_traceable(surface, @sources.places, @marks)
  claim reaches_corners(surface, @marks, @sources.places[source])

  outlook = Outlook.new(surface, @sources.places[source])
  for position, pane in outlook.panes {
    for k in 0..3 {
      invariant every done in outlook.panes[..position] {
        if done.through is none {
          reaches_corners_of(surface, @marks, outlook.center, done.side.face)
        }
      }

      invariant if pane.through is none {
        every done in 0..k {
          reaches_straight(surface, @marks, outlook.center, surface.faces[pane.side.face][done])
        }
      }

      @seed_corner(surface, source, outlook, position, k)
    }
  }
}

fn Front.seed_corner(
  edit self,
  surface: Surface,
  source: Int,
  outlook: Outlook,
  position: Int,
  k: Int,
) {
  proved require is_traceable(surface, @sources.places, @marks), outlook.is_on(surface.faces)
  proved require 0 <= position < outlook.panes.size, 0 <= k < 3, 0 <= source < @sources.places.size
  proved require identical(outlook.center, @sources.places[source]),
    outlook.center is not :vertex(_)

  claim only_improved(old @marks, @marks)
  claim is_traceable(surface, @sources.places, @marks)
  claim if outlook.panes[position].through is none {
    reaches_straight(
      surface,
      @marks,
      outlook.center,
      surface.faces[outlook.panes[position].side.face][k],
    )
  }

  corner = 3 * outlook.panes[position].side.face + k
  proof face_is_on_one_piece(surface.faces, corner / 3)
  side = surface.side(corner)
  if outlook.panes[position].is_entered_at(:vertex(side.apex)) { return }
  gap = @sources.gap(surface, source, surface.positions[side.apex])
  if @marks[side.apex] is some(known) and known.distance <= gap { return }

  line = outlook.line_from(surface, position, :vertex(side.apex))
  from = weight_of(surface, line.places[1], side.from)
  to = weight_of(surface, line.places[1], side.to)
  sight = Sight { corner, view: 0, fraction: to / (from + to) }
  @offer(side.apex, Mark { distance: line.length, source, back: :direct(sight) })
}
