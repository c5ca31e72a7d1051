// Carries beams from the sources across slivers, nearest first.
//
// The front knows an edge only by its two ends. A sliver's may both be far from where a route
// crosses it, and nearer to other sources. So each edge of a sliver keeps the beams that get to it,
// except where others are nearer. A few other faces take beams too, as Surface.suits_beams says.
// Beams start on a source's own faces, stop at the first face that doesn't take them, and don't go
// round corners. All else is left to the front.

import ./beam { Beam }
import ./flat { Crossing, lay_flat }
import ./place { Place, Spot, spots_at }
import ./rules { face_is_on_one_piece, is_on_piece, lies_on }
import ./surface { Side, Surface }
import ./unfold { Sight }

// Beams multiply on a curved surface, and with thousands of sources. So they're carried over no
// more faces than this, plus the number in the mesh. Stopping only costs accuracy.
const max_crossings = 1_000_000

// How many comparisons of two beams count as one crossing.
const crossing_cost = 64

data Entry { least: F64, position: Int }

pub type Beams {
  all: List<Beam> = [],

  // The positions of those that are on each edge.
  by_edge: Map<(Int, Int), List<Int>> = Map(),

  // When each was carried on, by the work that had been done. It's none while it's in the queue.
  turns: List<Int?> = [],
  queue: Heap<Entry> = Heap(),
  work: Int = 0,
}
  claim every edge, listed in @by_edge {
    every position in listed {
      0 <= position < @all.size and @all[position].side.edge() == edge
    }
  }

pub fn Beams.new(surface: Surface, sources: [Place]) -> Beams {
  claim result.come_from(surface.faces, sources)

  var beams = Beams {}
  for source, place in sources {
    if beams.is_spent(surface) { break }
    for spot in spots_at(surface, place) {
      beams.work += 1
      if not surface.takes_beams[spot.side.face] { continue }
      proof face_is_on_one_piece(surface.faces, spot.side.face)
      for turned in spot.from_each_side() {
        // A source that's on this edge is in the faces beyond too.
        if turned.weights[2] != 0.0 {
          beams.add(surface, proof_only(sources), Beam.first(surface, source, turned))
        }
      }
    }
  }

  beams
}

fn Beams.is_spent(self, surface: Surface) -> Bool {
  @work > crossing_cost * (max_crossings + surface.faces.size)
}

fn Beams.add(edit self, surface: Surface, sources: ProofOnly<List<Place>>, whole: Beam) {
  proved require @come_from(surface.faces, sources), comes_from(surface.faces, sources, whole)

  claim @come_from(surface.faces, sources)

  // It's only kept if it has somewhere to go.
  if surface.passage(whole.side) is :dead_end { return }
  if surface.beyond(whole.side) is :fold(next) and not surface.takes_beams[next.face] { return }

  edit rivals = @by_edge.get_or_insert(whole.side.edge(), [])
  @work += rivals.size
  beam = whole.without(rivals.filter_map(rival => whole.lost_to(@all[rival]))) else return
  if rivals.first_where(rival => @turns[rival] is none and beam.adjoins(@all[rival]))
      is some(part) {
    @all[part].low = min(@all[part].low, beam.low)
    @all[part].high = max(@all[part].high, beam.high)
    return
  }

  rivals.push(@all.size)
  @queue.push(Entry { least: beam.least, position: @all.size }, is_sooner)
  @all.push(beam)
  @turns.push(none)
}

fn is_sooner(a: Entry, b: Entry) -> Bool {
  a.least < b.least or (a.least == b.least and a.position < b.position)
}

// Nothing that's yet to be measured is nearer than this. It's none once the beams have finished.
pub fn Beams.frontier(self, surface: Surface) -> F64? {
  least = try @queue.peek()?.least
  if @is_spent(surface) { none } else { least }
}

// A vertex that a beam has measured, which is at the sight's corner.
pub data Hit { sight: Sight, distance: F64, source: Int }

// Carries the nearest beam over each face beyond its edge that takes beams.
pub fn Beams.step(edit self, surface: Surface, sources: ProofOnly<List<Place>>) -> List<Hit> {
  proved require @come_from(surface.faces, sources)

  claim @come_from(surface.faces, sources)
  claim every hit in result { hit.is_from(surface.faces, sources) }

  entry = @queue.pop(is_sooner) else return []
  @turns[entry.position] = @work
  beam = @all[entry.position]
  var hits = List<Hit>()
  for next in surface.neighbors(beam.side) {
    @work += crossing_cost
    if next.leads_on and surface.takes_beams[next.side.face] {
      hits.push(@cross(surface, sources, beam, next.side))
    }
  }

  hits
}

fn Beams.cross(
  edit self,
  surface: Surface,
  sources: ProofOnly<List<Place>>,
  beam: Beam,
  next: Side,
) -> Hit {
  proved require @come_from(surface.faces, sources), comes_from(surface.faces, sources, beam)
  proved require next.is_in(surface.faces), next.from == beam.side.from

  claim @come_from(surface.faces, sources) and result.is_from(surface.faces, sources)

  proof face_is_on_one_piece(surface.faces, next.face)
  flat = lay_flat(surface, next)
  for end in [next.from, next.to] {
    if beam.onward(surface, next, flat, end) is some(onward) { @add(surface, sources, onward) }
  }

  (way, corner) = (beam.way_from(flat.apex), surface.corner(next))
  fraction = if surface.side(corner).from == next.from { way.fraction } else { 1.0 - way.fraction }
  Hit { sight: Sight { corner, view: 0, fraction }, distance: way.distance, source: beam.source }
}

// Whether a beam had come to an edge by the time that the front was at this distance.
pub fn Beams.had_reached(self, surface: Surface, side: Side, distance: F64) -> Bool {
  surface.takes_beams[side.face]
    and @by_edge.get(side.edge()) is some(listed)
    and listed.any(position => @all[position].least <= distance)
}

// A way over a face to the beam at a position, which is on one of its edges.
pub data Lead { face: Int, position: Int, source: Int, way: Crossing }

// Returns the shortest way from a place by a beam, to the given source or else to any.
pub fn Beams.lead_from(self, surface: Surface, place: Place, source: Int? = none) -> Lead? {
  claim if result is some(lead) {
    @has_lead(surface.faces, lead)
      and lies_on(surface.faces, place, lead.face)
      and (source is none or source == lead.source)
  }

  if @all.is_empty() { return none }
  var leads = List<Lead>()
  for spot in spots_at(surface, place) {
    invariant every lead in leads {
      @has_lead(surface.faces, lead)
        and lies_on(surface.faces, place, lead.face)
        and (source is none or source == lead.source)
    }

    if @lead_over(surface, spot, source, none) is some(lead) { leads.push(lead) }
  }

  leads.min_by(lead => lead.way.distance)
}

// The edge that a lead crosses, as a side of the face that's nearer to its source.
pub fn Beams.side_of(self, lead: Lead) -> Side { @all[lead.position].side }

// Returns the lead that goes on from where this one crosses its edge, over that side's face.
pub fn Beams.lead_after(self, surface: Surface, lead: Lead) -> Lead? {
  proved require @side_of(lead).is_in(surface.faces)

  claim if result is some(next) {
    @has_lead(surface.faces, next)
      and next.face == @side_of(lead).face
      and next.source == lead.source
  }

  turn = @turns[lead.position] else Int.max_value()
  @lead_over(surface, Spot.on_edge(@side_of(lead), lead.way.fraction), lead.source, turn)
}

// Returns the shortest way over one face. If there's a turn, only the beams that were carried on
// before it count.
fn Beams.lead_over(self, surface: Surface, spot: Spot, source: Int?, turn: Int?) -> Lead? {
  proved require spot.side.is_in(surface.faces)

  claim if result is some(lead) {
    @has_lead(surface.faces, lead)
      and lead.face == spot.side.face
      and (source is none or source == lead.source)
  }

  if not surface.takes_beams[spot.side.face] { return none }
  var best: Lead? = none
  for turned in spot.from_each_side() {
    if turn is none and turned.weights[2] == 0.0 { continue }
    listed = @by_edge.get(turned.side.edge()) else continue
    flat = lay_flat(surface, turned.side)
    var eye = turned.in_frame(flat)
    if turned.side.from > turned.side.to { eye.x = flat.length - eye.x }
    for position in listed {
      beam = @all[position]
      if source is some(wanted) and beam.source != wanted { continue }
      if turn is some(now) and not (@turns[position] is some(own) and own < now) { continue }
      way = beam.way_from(eye)
      if best is not some(other) or way.distance < other.way.distance {
        best = Lead { face: spot.side.face, position, source: beam.source, way }
      }
    }
  }

  best
}

// The claims above are written in these terms.

// Whether each beam is on the same piece as its source.
pub spec fn Beams.come_from(self, faces: [[Int; 3]], sources: [Place]) -> Bool {
  every beam in @all { comes_from(faces, sources, beam) }
}

spec fn comes_from(faces: [[Int; 3]], sources: [Place], beam: Beam) -> Bool {
  beam.side.is_in(faces)
    and 0 <= beam.source < sources.size
    and is_on_piece(faces, sources[beam.source], beam.side.from)
}

pub spec fn Hit.is_from(self, faces: [[Int; 3]], sources: [Place]) -> Bool {
  0 <= @sight.corner < 3 * faces.size
    and 0 <= @source < sources.size
    and is_on_piece(faces, sources[@source], faces[@sight.corner / 3][@sight.corner % 3])
}

// Whether a lead is to a beam of its source, on an edge of its face.
pub spec fn Beams.has_lead(self, faces: [[Int; 3]], lead: Lead) -> Bool {
  @all.get(lead.position) is some(beam)
    and beam.source == lead.source
    and lies_on(faces, :edge(beam.side.from, beam.side.to, 0.0), lead.face)
}
