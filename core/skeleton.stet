// Picks out an outline's corners, and straightens the edges between them.
//
// Smoothing lays its steps out on this. A vertex that counted as a corner would move the steps
// around it, and so the distance, however little it turned. One that was added along an edge and
// then written to a few decimals mustn't do that.

import ./grid { GridPoint }
import ./heading { Heading }
import ./path { Path }
import ./ticks { Ticks, to_share }

// A vertex that turns by fewer radians than this is on a straight edge.
const straight = 1e-5

// A vertex that turns by more than this isn't over that line just because of rounding.
const clearly_bent = 1.01 * straight

// A vertex has to make more than one part in this many of the turn that's measured around it.
const turn_parts = 10.0

// A run of vertices has *slack*, which is the share of a lap by which it's longer than its chord.
// Straightening it would change an unsmoothed profile by the square root of twice that. At this
// share of the window's reach, that's comparable to what another corner does to the steps.
const most_slack_per_reach = 1e-5

// Less slack than this is too near to rounding for two copies of a shape to agree on it.
const least_slack = 1e-11

// Each round of thinning the corners allows this many times the slack of the one before.
const slack_growth = 10.0

// Two equal runs' slacks differ by less than this, from counting their lengths in ticks.
const slack_rounding = to_share(16)

// The path has all of the outline's vertices, at the same ticks.
pub data Skeleton { path: Path, corners: List<Ticks> }

pub fn Skeleton.of(actual: Path, blur: F64, reach: Ticks) -> Skeleton {
  most_slack = most_slack_per_reach * to_share(reach)
  gauge = Gauge { path: actual, perimeter: actual.perimeter() }
  found = gauge.with_curves(turning_vertices(actual, blur, reach), blur)
  corners = gauge.thinned(found, most_slack)
  Skeleton {
    path: gauge.straightened(corners, most_slack),
    corners: corners.map(corner => actual.edges.start(corner)),
  }
}

// Returns the vertices that stand out as turning, by more than the last few bits.
fn turning_vertices(path: Path, blur: F64, reach: Ticks) -> List<Size> {
  clear = ticks.from_share(min(blur / straight, to_share(reach)))
  all = List<Size>.filled_by(path.ring.size, vertex => vertex)
  turning = all.filter(vertex => {
    // Beside a very short edge, rounding can make a vertex seem to turn. So the turn is measured
    // from further off, and a fair part of it has to be this vertex's own and not a neighbor's.
    turn = turn_at(path, path.tick_of(vertex), clear)
    turn > straight and turn_at(path, path.tick_of(vertex), 1) > turn / turn_parts
  })

  // A circle can be drawn so finely that none of its vertices stands out, or only by rounding.
  has_corner = turning.any(vertex => turn_at(path, path.tick_of(vertex), clear) > clearly_bent)
  if has_corner { turning } else { all }
}

// Returns the angle between the chords that reach this far to each side of a tick.
fn turn_at(path: Path, tick: Int, reach: Ticks) -> F64 {
  var heading = Heading.new(path.chord_between(tick - reach, tick))
  before = heading.radians
  heading.turn_to(path.chord_between(tick, tick + reach))
  (heading.radians - before).abs()
}

type Gauge { path: read Path, perimeter: F64 }

fn Gauge.slack(self, from: Int, to: Int) -> F64 {
  along = F64(@path.tick_of(to) - @path.tick_of(from)) / F64(ticks.lap)
  along - @path.vertex(from).distance_to(@path.vertex(to)) / @perimeter
}

// Adds the vertices of each run between these that isn't straight. On a finely drawn curve, such as
// a small fillet, no vertex stands out, though together they make a corner.
fn Gauge.with_curves(self, vertices: [Size], blur: F64) -> List<Size> {
  var kept = List<Size>()
  for index, from in vertices {
    to = number_at(@path, vertices, index + 1)
    last = if @is_straight(from, to, blur) { from } else { to - 1 }
    for number in from..=last { kept.push(number % @path.ring.size) }
  }

  kept.sorted()
}

// Whether each vertex of a run is on its chord as seen from both ends, give or take rounding.
fn Gauge.is_straight(self, from: Int, to: Int, blur: F64) -> Bool {
  for number in from + 1..to {
    vertex = @path.vertex(number)
    to_end = min(vertex.distance_to(@path.vertex(from)), vertex.distance_to(@path.vertex(to)))
    off_chord = vertex.distance_to(on_chord(@path, from, to, number))
    if off_chord > straight * to_end + blur * @perimeter { return false }
  }

  true
}

// Drops the vertices that are only ever inside runs with little slack. One that's beside a corner
// would pass for the end of the next edge, if given enough slack. So each is first tried with
// little.
fn Gauge.thinned(self, take vertices: List<Size>, most_slack: F64) -> List<Size> {
  var kept = vertices, slack = least_slack
  while slack < most_slack {
    slack = min(slack_growth * slack, most_slack)
    kept = @run_ends(kept, slack)
  }

  kept
}

// Returns the vertices at which some longest run with no more than this slack begins or ends. The
// runs may overlap, so there are no ties to break, and the first vertex makes no difference. On an
// evenly drawn curve, every vertex is kept.
fn Gauge.run_ends(self, vertices: [Size], slack: F64) -> List<Size> {
  // Such a curve's runs may have just this slack. Rounding then puts some over it and some under,
  // and only some of its vertices are marked. But all of those runs are clearly under a slack
  // that's a little greater, so marking by both slacks keeps every vertex.
  var is_end = List.filled(vertices.size, false)
  @mark_run_ends(vertices, slack, edit is_end)
  @mark_run_ends(vertices, slack + slack_rounding, edit is_end)

  List
    .filled_by(vertices.size, index => index)
    .filter(index => is_end[index])
    .map(index => vertices[index])
}

fn Gauge.mark_run_ends(self, vertices: [Size], slack: F64, edit is_end: [Bool]) {
  var last = 0

  // The run from -1 only shows whether the one from 0 is part of it.
  for first in -1..vertices.size {
    from = number_at(@path, vertices, first)
    reached = last
    last = max(last, first + 1)
    while @slack(from, number_at(@path, vertices, last + 1)) <= slack { last += 1 }
    if first >= 0 and last > reached {
      is_end[first] = true
      is_end[last % vertices.size] = true
    }
  }
}

// Moves the vertices between each two corners onto their chord, unless that run has too much slack.
fn Gauge.straightened(self, corners: [Size], most_slack: F64) -> Path {
  var ring = copy @path.ring
  for index, from in corners {
    to = number_at(@path, corners, index + 1)
    if @slack(from, to) > most_slack { continue }
    for number in from + 1..to { ring[number % ring.size] = on_chord(@path, from, to, number) }
  }

  Path { ring, edges: @path.edges }
}

// Takes an index in any lap, and returns the vertex's number in that lap.
fn number_at(path: Path, vertices: [Size], index: Int) -> Int {
  vertices[index.floor_mod(vertices.size)] + index.floor_div(vertices.size) * path.ring.size
}

// Returns where a vertex would be if the run that it's in were straight.
fn on_chord(path: Path, from: Int, to: Int, number: Int) -> GridPoint {
  (start, end) = (path.vertex(from), path.vertex(to))
  done = i128(path.tick_of(number) - path.tick_of(from))
  whole = max(1, path.tick_of(to) - path.tick_of(from))
  GridPoint {
    x: start.x + Int(done * (end.x - start.x) / whole),
    y: start.y + Int(done * (end.y - start.y) / whole),
  }
}
