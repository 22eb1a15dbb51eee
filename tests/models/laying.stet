// A model of an Overlay, which checks its turn, its gap and the arcs that are out of tolerance, and
// a match's scale. It measures shapes in the plainest way and with none of the package's code. The
// package only says how they're laid.

import math { tau }
import outlines { Arc, Match, Outline, Overlay, Pin, Point, Smoothing, compare }
import random { Rng }
import ./pairing { Curve, Pairing }
import /tests/shapes/disguises
import /tests/shapes/drawn
import /tests/shapes/measure

// This is negative if the shape runs clockwise.
pub fn signed_area(shape: [Point]) -> F64 {
  var area = 0.0
  for i, edge in measure.edges(shape) { area += (shape[i] - shape[0]).cross(edge) / 2.0 }
  area
}

pub fn center_of_area(shape: [Point]) -> Point {
  var moment = Point.zero()
  for i, edge in measure.edges(shape) {
    from = shape[i] - shape[0]
    moment += (from + from + edge).scale(from.cross(edge) / 6.0)
  }

  shape[0] + moment.scale(1.0 / signed_area(shape))
}

// Returns the position of each vertex.
pub fn positions(shape: [Point]) -> List<F64> {
  var marks = List<F64>(), so_far = 0.0
  for edge in measure.edges(shape) {
    marks.push(so_far)
    so_far += edge.length()
  }

  marks.map(mark => mark / so_far)
}

// Returns the counterclockwise heading at each of these positions.
fn headings_at(shape: [Point], places: [F64]) -> List<F64> {
  (marks, edges) = (positions(shape), measure.edges(shape))
  sense = signed_area(shape).sign()
  places.map(place => {
    edge = edges[marks.partition_point(mark => mark <= place) - 1].scale(sense)
    edge.y.atan2(edge.x)
  })
}

// Returns the turn of an overlay without smoothing, as README.md and NOTES.md word it.
pub fn turn_of(found: Match, query: [Point], candidate: [Point]) -> F64 {
  across = positions(candidate).map(position => found.on_query(position))
  cuts = (positions(query) + across + [1.0]).sorted()
  middles = List.filled_by(cuts.size - 1, i => (cuts[i] + cuts[i + 1]) / 2.0)
  here =
    headings_at(if found.is_mirrored { disguises.mirrored(query) } else { copy query }, middles)
  there = headings_at(candidate, middles.map(position => found.on_candidate(position)))
  middle_tenth(
    found,
    List.filled_by(middles.size, i => (there[i] - here[i], cuts[i + 1] - cuts[i])),
  )
}

// With smoothing, the angles and lengths are those of the exact averages.
pub fn smoothed_turn_of(found: Match, query: [Point], candidate: [Point], width: F64) -> F64 {
  here =
    Curve.smoothed(if found.is_mirrored { disguises.mirrored(query) } else { copy query }, width)
  paired = Pairing.new(here, Curve.smoothed(candidate, width), found.shift(), found.rotation)
  middle_tenth(found, paired.pieces().map(piece => (piece.angle + found.rotation, piece.length)))
}

// Takes each angle with its share of the query's length.
fn middle_tenth(found: Match, slants: [(F64, F64)]) -> F64 {
  angles = slants.map(((angle, length)) => {
    (angle - tau * ((angle - found.rotation) / tau - 1e-10).round(), length)
  })

  var total = 0.0, start = 0.0
  for (angle, length) in angles.sorted() {
    total += angle * ((start + length).clamp(0.45, 0.55) - start.clamp(0.45, 0.55))
    start += length
  }

  total / 0.1
}

pub fn distance_to_edge(point: Point, from: Point, to: Point) -> F64 {
  edge = to - from
  along = if from == to { 0.0 } else { (point - from).dot(edge) / edge.length_squared() }
  (point - from - edge.scale(along.clamp(0.0, 1.0))).length()
}

pub fn distance_to(point: Point, shape: [Point]) -> F64 {
  var least = F64.infinity()
  for i, vertex in shape {
    least = min(least, distance_to_edge(point, vertex, shape[(i + 1) % shape.size]))
  }

  least
}

// Whether every point from `from` to `to` is within reach of the shape. If both ends are within
// reach of one edge, so is all that's between them. Otherwise the line is halved.
pub fn stays_near(from: Point, to: Point, shape: [Point], reach: F64) -> Bool {
  var lines: List<(Point, Point)> = [(from, to)]
  while lines.pop() is some((start, end)) {
    if distance_to(start, shape) > reach or distance_to(end, shape) > reach { return false }
    is_settled = (end - start).length() <= 1e-14 * (to - from).length()
      or List.filled_by(shape.size, i => (shape[i], shape[(i + 1) % shape.size])).any(((a, b)) => {
        distance_to_edge(start, a, b) <= reach and distance_to_edge(end, a, b) <= reach
      })

    middle = start.mix(end, 0.5)
    if not is_settled and middle != start and middle != end {
      lines.append([(start, middle), (middle, end)])
    }
  }

  true
}

// An overlay, with both outlines and their vertices in the candidate's coordinates.
pub data Laid { overlay: Overlay, query: List<Point>, candidate: List<Point> }

// Draws two shapes, and lays them in any of the ways that a caller can.
pub fn Laid.draw(edit rng: Rng) -> Laid {
  (a, b) = drawn.any_pair(edit rng)
  smoothing: Smoothing = if rng.chance(0.1) { 0.05 } else { 0.0 }
  found = compare(Outline(a), Outline(b), rng.chance(0.5), smoothing)
  pin: Pin? = if rng.chance(0.3) {
    Pin { query: a[rng.below(a.size)], candidate: b[rng.below(b.size)] }
  } else {
    none
  }

  laid = found.overlay(rng.chance(0.5), pin)
  Laid { overlay: laid, query: a.map(point => laid.to_candidate(point)), candidate: b }
}

pub fn Laid.longer_perimeter(self) -> F64 {
  max(measure.perimeter(@query), measure.perimeter(@candidate))
}

pub fn point_at(shape: [Point], position: F64) -> Point {
  marks = positions(shape) + [1.0]
  place = position.floor_mod(1.0)
  i = marks.partition_point(mark => mark <= place) - 1
  shape[i].mix(shape[(i + 1) % shape.size], (place - marks[i]) / (marks[i + 1] - marks[i]))
}

// Whether the overlay's gap is within this share of the longer perimeter of the true one, and its
// positions are a furthest point and the point nearest to that.
pub fn Laid.has_true_gap(self, accuracy: F64) -> Bool {
  gap = @overlay.gap()
  within = accuracy * @longer_perimeter()
  here = point_at(@query, gap.query_position)
  there = point_at(@candidate, gap.candidate_position)
  reached = match gap.furthest_on {
    :query => distance_to(here, @candidate)
    :candidate => distance_to(there, @query)
  }

  0.0 <= gap.query_position < 1.0
    and 0.0 <= gap.candidate_position < 1.0
    and reached.is_near(gap.distance, within)
    and (here - there).length().is_near(gap.distance, within)
    and all_stays_near(@query, @candidate, gap.distance + within)
    and all_stays_near(@candidate, @query, gap.distance + within)
}

fn all_stays_near(shape: [Point], other: [Point], reach: F64) -> Bool {
  for i, vertex in shape {
    if not stays_near(vertex, shape[(i + 1) % shape.size], other, reach) { return false }
  }

  true
}

// Returns the points from one position to a later one, with the vertices between them.
fn line_along(shape: [Point], start: F64, end: F64) -> List<Point> {
  marks = positions(shape)
  inside = (marks + marks.map(mark => mark + 1.0)).filter(mark => start < mark < end)
  ([start] + inside + [end]).map(position => point_at(shape, position))
}

// Returns the least distance from any point of a line to the shape.
fn clearance(from: Point, to: Point, shape: [Point]) -> F64 {
  var least = min(distance_to(from, shape), distance_to(to, shape))
  for i, vertex in shape {
    next = shape[(i + 1) % shape.size]
    (before, after) = ((to - from).cross(vertex - from), (to - from).cross(next - from))
    nearest = if before * after < 0.0 {
      vertex.mix(next, before / (before - after))
    } else {
      vertex
    }

    least = min(least, min(distance_to_edge(vertex, from, to), distance_to_edge(nearest, from, to)))
  }

  least
}

// Whether the arcs are in order and apart, all of each is further than the tolerance from the other
// shape, and all that's between them is within it.
pub fn are_just_the_far_parts(
  arcs: [Arc],
  shape: [Point],
  other: [Point],
  tolerance: F64,
  within: F64,
) -> Bool {
  if arcs.is_empty() { return all_stays_near(shape, other, tolerance + within) }

  for i, arc in arcs {
    far = line_along(shape, arc.start(), arc.end())
    for k in 1..far.size {
      if clearance(far[k - 1], far[k], other) < tolerance - within { return false }
    }

    if arc.length() == 1.0 { return arcs.size == 1 }
    next = if i + 1 < arcs.size { arcs[i + 1].start() } else { arcs[0].start() + 1.0 }
    if not (0.0 <= arc.start() < arc.end() < next and arc.start() < 1.0) { return false }
    near = line_along(shape, arc.end(), next)
    for k in 1..near.size {
      if not stays_near(near[k - 1], near[k], other, tolerance + within) { return false }
    }
  }

  true
}
