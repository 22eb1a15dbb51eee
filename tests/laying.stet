// Measures shapes as they were drawn, in the plainest way and with none of the package's code.

import math { tau }
import outlines { Match, Point }
import ./shapes

// This is negative if the shape runs clockwise.
pub fn signed_area(shape: [Point]) -> F64 {
  var area = 0.0
  for i, edge in shapes.edges(shape) { area += (shape[i] - shape[0]).cross(edge) / 2.0 }
  area
}

pub fn center_of_area(shape: [Point]) -> Point {
  var moment = Point.zero()
  for i, edge in shapes.edges(shape) {
    from = shape[i] - shape[0]
    moment += (from + from + edge).scale(from.cross(edge) / 6.0)
  }

  shape[0] + moment.scale(1.0 / signed_area(shape))
}

// Returns the position of each vertex.
pub fn positions(shape: [Point]) -> List<F64> {
  var marks = List<F64>(), so_far = 0.0
  for edge in shapes.edges(shape) {
    marks.push(so_far)
    so_far += edge.length()
  }

  marks.map(mark => mark / so_far)
}

// Returns the counterclockwise heading at each of these positions.
fn headings_at(shape: [Point], places: [F64]) -> List<F64> {
  (marks, edges) = (positions(shape), shapes.edges(shape))
  sense = signed_area(shape).sign()
  places.map(place => {
    edge = edges[marks.partition_point(mark => mark <= place) - 1].scale(sense)
    edge.y.atan2(edge.x)
  })
}

// Returns the overlay's turn as the ticket words it.
pub fn turn_of(found: Match, query: [Point], candidate: [Point]) -> F64 {
  across = positions(candidate).map(position => found.on_query(position))
  cuts = (positions(query) + across + [1.0]).sorted()
  middles = List.filled_by(cuts.size - 1, i => (cuts[i] + cuts[i + 1]) / 2.0)
  here = headings_at(if found.is_mirrored { shapes.mirrored(query) } else { copy query }, middles)
  there = headings_at(candidate, middles.map(position => found.on_candidate(position)))
  angles = List.filled_by(middles.size, i => {
    angle = there[i] - here[i]
    (angle - tau * ((angle - found.rotation) / tau - 1e-10).round(), cuts[i + 1] - cuts[i])
  })

  var total = 0.0, start = 0.0
  for (angle, length) in angles.sorted() {
    total += angle * ((start + length).clamp(0.45, 0.55) - start.clamp(0.45, 0.55))
    start += length
  }

  total / 0.1
}
