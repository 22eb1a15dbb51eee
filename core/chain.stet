// A ring of edges, in a tree that finds those near a point or another edge without trying them all.

import vectors { Vec2 }
import ./segment { Segment, Span }

// Some consecutive edges, which stay within `spread` of a spine between two of their own ends.
// Unlike a box, that fits a curve or a row of teeth closely whichever way it's turned. A single
// edge is its own spine.
data Run { first_edge: Size, edge_count: Size, spine: Segment, spread: F64 }

// Each run of several edges is followed by the runs of its first half, and then of its second.
pub type Chain { pub readonly edges: List<Segment>, runs: List<Run> }

pub fn Chain.new(corners: [Vec2<F64>]) -> Chain {
  ends = corners + [corners[0]]
  edges = List.filled_by(corners.size, i => Segment.new(ends[i], ends[i + 1]))
  var chain = Chain { edges, runs: [] }
  chain.add_runs(ends, 0, corners.size)
  chain
}

// allow(may-not-terminate): each call is given half of the edges.
fn Chain.add_runs(edit self, ends: [Vec2<F64>], first_edge: Size, edge_count: Size) {
  if edge_count == 1 {
    @runs.push(Run { first_edge, edge_count, spine: @edges[first_edge], spread: 0.0 })
    return
  }

  points = ends[first_edge..first_edge + edge_count + 1]
  tip = furthest_from(points[0], points)
  spine = Segment.new(tip, furthest_from(tip, points))
  var spread = 0.0
  for point in points { spread = max(spread, spine.distance_to(point)) }

  @runs.push(Run { first_edge, edge_count, spine, spread })
  @add_runs(ends, first_edge, edge_count / 2)
  @add_runs(ends, first_edge + edge_count / 2, edge_count - edge_count / 2)
}

fn furthest_from(origin: Vec2<F64>, points: [Vec2<F64>]) -> Vec2<F64> {
  points.max_by(point => (point - origin).length_squared()) else panic("a run has an edge")
}

fn Chain.halves(self, index: Size) -> (Size, Size) {
  (index + 1, index + @runs[index].edge_count / 2 * 2)
}

// A point of a chain, as a fraction of the way along one of its edges.
pub data Spot { edge: Size = 0, fraction: F64 = 0.0 }
pub data Nearest { spot: Spot = Spot {}, distance: F64 = F64.infinity() }

pub fn Chain.nearest(self, point: Vec2<F64>) -> Nearest {
  var best = Nearest {}
  @search(0, 0.0, point, edit best)
  best
}

// None of the run is nearer than the floor, and a single edge is just that near.
// allow(may-not-terminate): each call is given half of the edges.
fn Chain.search(self, index: Size, floor: F64, point: Vec2<F64>, edit best: Nearest) {
  if floor >= best.distance { return }
  run = @runs[index]
  if run.edge_count == 1 {
    spot = Spot { edge: run.first_edge, fraction: run.spine.nearest_fraction(point) }
    best = Nearest { spot, distance: floor }
    return
  }

  var (first, second) = @halves(index)
  var first_floor = @runs[first].floor(point), second_floor = @runs[second].floor(point)
  if second_floor < first_floor {
    swap(edit first, edit second)
    swap(edit first_floor, edit second_floor)
  }

  @search(first, first_floor, point, edit best)
  @search(second, second_floor, point, edit best)
}

fn Run.floor(self, point: Vec2<F64>) -> F64 { @spine.distance_to(point) - @spread }

// Leaves just the parts of another edge's spans that are further than `reach` from this chain. The
// spans are in order, and don't overlap.
pub fn Chain.keep_far(self, edge: Segment, reach: F64, edit spans: List<Span>) {
  @trim(0, edge, reach, edit spans)
}

// allow(may-not-terminate): each call is given half of the edges.
fn Chain.trim(self, index: Size, edge: Segment, reach: F64, edit spans: List<Span>) {
  run = @runs[index]
  near = edge.part_near(run.spine, reach + run.spread) else return
  first = spans.partition_point(span => span.end <= near.start)
  end = spans.partition_point(span => span.start < near.end)
  if first >= end { return }

  if run.edge_count > 1 {
    (first_half, second_half) = @halves(index)
    @trim(first_half, edge, reach, edit spans)
    @trim(second_half, edge, reach, edit spans)
    return
  }

  before = Span { ..spans[first], end: near.start }
  after = Span { ..spans[end - 1], start: near.end }
  spans.remove_range(first, end)
  if after.start < after.end { spans.insert(first, after) }
  if before.start < before.end { spans.insert(first, before) }
}
