// A model of what a match reports. It pairs two shapes' headings at a match's shift and rotation,
// which checks the distance, the corresponding positions and the arcs. It also has the exact
// average that smoothing follows.
//
// It uses none of the package's code. The package turns a clockwise shape around, but this follows
// each in the order of its vertices.

import math { pi, tau }
import vectors { Vec2 }

// One lap of a curve. Each list has an item for the start of each edge, and `positions` and
// `lengths` have one more for the end of the last.
pub data Curve {
  positions: List<F64>,  // The places on the caller's outline that the points stand for.
  lengths: List<F64>,    // The shares of the curve's own perimeter.
  headings: List<F64>,   // These point counterclockwise.
  sense: F64,            // 1 if the points run counterclockwise, and -1 if they don't.
}

pub fn Curve.of(shape: [Vec2<F64>]) -> Curve { Curve.through(shape, lengths_along(shape)) }

// Replaces each point with the exact mean of the boundary around it. That's straight unless a
// vertex is in the window, so it's drawn in fine steps only there.
pub fn Curve.smoothed(shape: [Vec2<F64>], width: F64) -> Curve {
  marks = lengths_along(shape)
  steps_per_window = if width < 0.2 { 200 } else { 500 }
  count = (F64(steps_per_window) / width).round()
  var numbers = marks.flat_map(mark => {
    first = (mark * count - F64(steps_per_window) / 2.0).floor()
    List.filled_by(steps_per_window + 2, i => (first + F64(i)).floor_mod(count))
  })

  numbers.sort()
  numbers.dedup()
  centers = numbers.map(number => number / count)
  points =
    centers.map(center => mean_between(shape, marks, center - width / 2.0, center + width / 2.0))
  Curve.through(points, centers + [centers[0] + 1.0])
}

fn mean_between(shape: [Vec2<F64>], marks: [F64], low: F64, high: F64) -> Vec2<F64> {
  var sum = Vec2<F64>.zero(), weight = 0.0
  for i, vertex in shape {
    for laps in [-1.0, 0.0, 1.0] {
      from = max(low + laps, marks[i])
      to = min(high + laps, marks[i + 1])
      if to <= from { continue }
      along = ((from + to) / 2.0 - marks[i]) / (marks[i + 1] - marks[i])
      sum += vertex.mix(shape[(i + 1) % shape.size], along).scale(to - from)
      weight += to - from
    }
  }

  sum.scale(1.0 / weight)
}

fn Curve.through(points: [Vec2<F64>], positions: [F64]) -> Curve {
  var area = 0.0
  for i, edge in edges_of(points) { area += (points[i] - points[0]).cross(edge) }

  var headings = List<F64>(), heading = 0.0, before = Vec2<F64> { x: 1, y: 0 }
  for edge in edges_of(points) {
    if edge.length() > 0.0 {
      heading += before.cross(edge).atan2(before.dot(edge))
      before = edge
    }

    headings.push(if area > 0.0 { heading } else { heading + pi })
  }

  sense = if area > 0.0 { 1.0 } else { -1.0 }
  Curve { positions, lengths: lengths_along(points), headings, sense }
}

fn edges_of(points: [Vec2<F64>]) -> List<Vec2<F64>> {
  List.filled_by(points.size, i => points[(i + 1) % points.size] - points[i])
}

fn lengths_along(points: [Vec2<F64>]) -> List<F64> {
  var lengths: List<F64> = [0.0]
  for i, edge in edges_of(points) { lengths.push(lengths[i] + edge.length()) }
  lengths.map(length => length / lengths[points.size])
}

// Rounding moves every corner a little, which adds to a squared distance in proportion to this.
pub fn Curve.total_turn(self) -> F64 {
  List.filled_by(@headings.size - 1, i => (@headings[i + 1] - @headings[i]).abs()).sum()
}

// Splits a value into whole laps and the index of the last mark that isn't past the rest.
fn locate(marks: [F64], value: F64) -> (F64, Size) {
  laps = (value - marks[0]).floor()
  (laps, marks[1..marks.size - 1].partition_point(mark => mark <= value - laps))
}

fn Curve.heading_at(self, length: F64) -> F64 {
  (laps, edge) = locate(@lengths, length)
  @headings[edge] + @sense * tau * laps
}

fn Curve.length_at(self, position: F64) -> F64 {
  (laps, edge) = locate(@positions, position)
  past = position - laps - @positions[edge]
  span = @positions[edge + 1] - @positions[edge]
  part = if span > 0.0 { past / span } else { 0.0 }
  laps + @lengths[edge] + part * (@lengths[edge + 1] - @lengths[edge])
}

// Ranges and pieces are measured in the query's lengths. A range may be in any lap. A piece's angle
// is between the two headings, after the rotation.
pub data Range { start: F64, end: F64 }
pub data Piece { length: F64, angle: F64 }

// The offset is the length along the candidate at which the query's curve starts.
pub data Pairing { query: Curve, candidate: Curve, offset: F64, rotation: F64 = 0.0 }

pub fn Pairing.new(query: Curve, candidate: Curve, shift: F64, rotation: F64) -> Pairing {
  offset = candidate.length_at(shift) - query.sense * candidate.sense * query.length_at(0.0)
  var paired = Pairing { query, candidate, offset, rotation }

  // A rotation doesn't say how many whole turns it stands for.
  paired.rotation += tau * (paired.mean_angle() / tau).round()
  paired
}

fn Pairing.sense(self) -> F64 { @query.sense * @candidate.sense }

fn Pairing.from_candidate(self, length: F64) -> F64 { @sense() * (length - @offset) }

pub fn Pairing.query_range(self, start: F64, end: F64) -> Range {
  Range { start: @query.length_at(start), end: @query.length_at(end) }
}

pub fn Pairing.candidate_range(self, start: F64, end: F64) -> Range {
  first = @from_candidate(@candidate.length_at(start))
  second = @from_candidate(@candidate.length_at(end))
  Range { start: min(first, second), end: max(first, second) }
}

// Cuts a range at the corners of both curves.
pub fn Pairing.pieces(self, range: Range = Range { start: 0, end: 1 }) -> List<Piece> {
  corners = @query.lengths + @candidate.lengths.map(length => @from_candidate(length))
  inside = corners
    .map(corner => range.start + (corner - range.start).floor_mod(1.0))
    .filter(corner => corner < range.end)

  cuts = (inside + [range.start, range.end]).sorted()
  List.filled_by(cuts.size - 1, i => {
    middle = (cuts[i] + cuts[i + 1]) / 2.0
    angle =
      @candidate.heading_at(@offset + @sense() * middle) - @query.heading_at(middle) - @rotation
    Piece { length: cuts[i + 1] - cuts[i], angle }
  })
}

pub fn Pairing.mean_angle(self) -> F64 { @pieces().sum(piece => piece.length * piece.angle) }

pub fn squared_angles(pieces: [Piece]) -> F64 {
  pieces.sum(piece => piece.length * piece.angle * piece.angle)
}
