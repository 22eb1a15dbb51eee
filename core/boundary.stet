// Checks a caller's vertices, and measures the way around them.

import vectors { Vec2 }
import ./arcs { Arc }
import ./crossing
import ./grid { GridPoint }
import ./ticks { Partition, Ticks, lap }

// Why some vertices aren't an outline. Vertices are numbered from 0, in the order they were given,
// and an edge has the number of the vertex that it starts at.
pub type Refusal = not_finite(Size) | no_area | crosses_itself(Size, Size)

pub Refusal is Shown {
  fn text(self) -> Text {
    match self {
      :not_finite(vertex) => "vertex {vertex} isn't finite"
      :no_area => "an outline needs three vertices that aren't on one line"
      :crosses_itself(first, second) => "edges {first} and {second} cross or touch"
    }
  }
}

// `points`, `ring` and `edges` each have an item for every vertex that isn't a repeat.
pub type Boundary {
  points: List<Vec2<F64>>,
  pub readonly ring: List<GridPoint>,
  pub readonly unit_exponent: Int,
  pub readonly edges: Partition,
  pub readonly vertex_positions: List<Ticks>,  // This has the repeats too.
  pub readonly blur: F64,  // The share of a lap by which rounding may have moved a vertex.
}
  claim @ring.size >= 3 and crossing.is_simple(@ring)

pub fn Boundary.new(vertices: [Vec2<F64>]) -> Boundary fails Refusal {
  if vertices.find_where(vertex => not vertex.is_finite()) is some(at) { fail :not_finite(at) }

  snapped = grid.snap(vertices)
  kept = edge_starts(snapped)
  ring = kept.map(vertex => snapped[vertex])
  if ring.size < 3 or ring.all(point => grid.side(ring[0], ring[1], point) == 0) { fail :no_area }
  if crossing.find_clash(ring) is some((first, second)) {
    fail :crosses_itself(kept[first], kept[second])
  }

  lengths = edge_lengths(ring)
  edges = Partition.proportional_to(lengths)
  vertex_positions = List<Ticks>.filled_by(vertices.size, vertex => {
    edges.start(kept.partition_point(start => start < vertex) % kept.size) % lap
  })

  points = kept.map(vertex => vertices[vertex])
  unit_exponent = grid.unit_exponent(vertices)
  Boundary { points, ring, unit_exponent, edges, vertex_positions, blur: blur_of(lengths) }
}

// Returns the indexes of the points that an edge leaves from. Of a run of points that coincide,
// that's the last. Steps within the run are only rounding, and could look like a crossing.
fn edge_starts(points: [GridPoint]) -> List<Size> {
  var kept = List<Size>()
  for index, point in reverse points {
    next_kept = kept.last() else 0
    if not point.coincides_with(points[next_kept]) { kept.push(index) }
  }

  kept.reversed()
}

fn edge_lengths(ring: [GridPoint]) -> List<F64> {
  List.filled_by(ring.size, i => ring[i].distance_to(ring[(i + 1) % ring.size]))
}

// An estimate. A vertex that strays on both axes can lengthen its two edges by nearly three times
// as much, and smaller errors in the other edges add up like a random walk.
fn blur_of(lengths: [F64]) -> F64 {
  unit = max(1.0 / lengths.sum(), ticks.to_share(1))
  unit * (F64(3 * grid.stray) + F64(lengths.size).sqrt())
}

pub fn Boundary.point_at(self, tick: Ticks) -> Vec2<F64> {
  edge = @edges.part_at(tick)
  along = F64(tick - @edges.start(edge)) / F64(@edges.length(edge))

  // The difference of the two ends could overflow, so they're weighted instead.
  @points[edge].scale(1.0 - along) + @points[(edge + 1) % @points.size].scale(along)
}

// Returns the arc's two ends, and the vertices between them.
pub fn Boundary.points_along(self, arc: Arc) -> List<Vec2<F64>> {
  start = arc.first_tick
  end = start + arc.tick_count
  first_edge = @edges.part_at(start)
  margin = @blur * F64(lap)  // An end this near to a vertex stands for it.

  var line: List<Vec2<F64>> = [@point_at(start)]
  for index in first_edge + 1..=first_edge + @points.size {
    vertex = index % @points.size
    laps = index / @points.size
    at = @edges.start(vertex) + laps * lap
    if F64(end - at) <= margin { break }
    if F64(at - start) > margin { line.push(@points[vertex]) }
  }

  line + [@point_at(end % lap)]
}
