// A front's spare rims cover much of a small mesh, which would hide a fault here from the tests of
// the public calls. So these fronts have none.

import random
import vectors { vec3 }

import ../tests/support/draws { some_limit, some_mesh, some_place, some_places }
import ./forms
import ./sources { Sources }

fn simplified(whole: Surface, places: [Place]) -> List<Place> {
  places.map(each => forms.of(whole, each).simplest)
}

test "a front that stops right at the limit is read as a whole one is" (seed: u32) {
  set_time_limit(120s)
  var rng = random.stream(seed, 2)
  mesh = some_mesh(seed, edit rng)
  if mesh.faces().is_empty() { return }
  ground = Surface.new(mesh.positions(), mesh.faces())
  shortcuts = Shortcuts.new(ground)
  starts = Sources.new(simplified(ground, some_places(mesh, edit rng)))
  whole = march.spread(ground, shortcuts, starts)

  others = List.filled_by(mesh.faces().size, face => some_place(mesh, face, edit rng))
  places = starts.places + simplified(ground, others)
  readings = places.map(each => measure.read_at(ground, whole, each))
  limit = some_limit(readings.filter_map(reading => reading?.distance), edit rng)
  front = march.spread_to(ground, shortcuts, starts, limit, spare_rims: 0)
  for at, each in places {
    expected = if readings[at] is some(found) and found.distance <= limit { found } else { none }
    expect read_at(ground, shortcuts, front, limit, each) == expected
    expect trace(ground, shortcuts, front, limit, each)?.source == expected?.source
  }
}

test "a front doesn't go on to settle all that a fan's hub has queued" {
  positions = List.filled_by(20_002, vertex => vec3(F64(vertex), F64(min(vertex, 1)), 0.0))
  fan = Surface.new(positions, List.filled_by(20_000, face => [0, face + 1, face + 2]))
  front = march.spread_to(fan, Shortcuts.new(fan), Sources.new([:vertex(0)]), 100.0)
  expect front.marks.count(mark => mark?.rank is not none) < 2000
}
