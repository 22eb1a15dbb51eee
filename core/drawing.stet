// An outline as it was drawn, with the size and the place that its headings leave out.

import vectors { Vec2 }
import ./boundary { Boundary }
import ./grid { GridPoint }
import ./ticks { Partition, lap }

// It's measured in grid units and from its center of area, so that no size of outline overflows,
// and one that's far from the origin loses no more digits. Edge i runs from corner i to the next.
pub type Drawing {
  pub readonly corners: List<Vec2<F64>>,
  pub readonly edges: Partition,
  pub readonly unit_exponent: Int,  // A grid unit is two to this power, in the caller's units.
  pub readonly center: Vec2<F64>,   // This alone is in the caller's own coordinates.
  area: F64,
} where corners.size == edges.count()

pub fn Drawing.of(boundary: Boundary) -> Drawing {
  kept = corner_indexes(boundary.ring)
  ring = kept.map(index => boundary.ring[index])
  (area, center) = area_and_center(ring)
  Drawing {
    corners: ring.map(corner => offset_from(ring[0], corner) - center),
    edges: Partition { cuts: kept.map(index => boundary.edges.start(index)) + [lap] },
    unit_exponent: boundary.unit_exponent,
    center: times_power_of_two(
      center + Vec2 { x: F64(ring[0].x), y: F64(ring[0].y) },
      boundary.unit_exponent,
    ),
    area,
  }
}

// Leaves out the vertices on straight edges, since each match copies its candidate's drawing. The
// first stays, because positions start there.
fn corner_indexes(ring: [GridPoint]) -> List<Size> {
  var kept: List<Size> = [0]
  for i in 1..ring.size {
    if grid.side(ring[i - 1], ring[i], ring[(i + 1) % ring.size]) != 0 { kept.push(i) }
  }

  kept
}

// Adds up a fan of triangles from the first point, which the center is measured from. The area is
// exact, so it's the same from any vertex, and is never 0. A long spiral's may wrap on the way, but
// its total fits.
fn area_and_center(ring: [GridPoint]) -> (F64, Vec2<F64>) {
  var twice_area: i128 = 0, moment = Vec2<F64>.zero()
  for i in 2..ring.size {
    weight = grid.side(ring[0], ring[i - 1], ring[i])
    twice_area = twice_area +% weight
    moment += (offset_from(ring[0], ring[i - 1]) + offset_from(ring[0], ring[i])).scale(F64(weight))
  }

  (F64(twice_area).abs() / 2.0, moment.map(part => part / (3.0 * F64(twice_area))))
}

fn offset_from(origin: GridPoint, point: GridPoint) -> Vec2<F64> {
  Vec2 { x: F64(point.x - origin.x), y: F64(point.y - origin.y) }
}

pub fn times_power_of_two(vector: Vec2<F64>, exponent: Int) -> Vec2<F64> {
  vector.map(part => part.ldexp(exponent))
}

// A factor of `ratio` times two to the `exponent`, which may be more than an F64 can hold.
pub data Scale { ratio: F64 = 1.0, exponent: Int = 0 }

pub fn Scale.value(self) -> F64 { @ratio.ldexp(@exponent) }

// Returns what this drawing has to be resized by to have the other's area.
pub fn Drawing.scale_to(self, other: Drawing) -> Scale {
  Scale { ratio: (other.area / @area).sqrt(), exponent: other.unit_exponent - @unit_exponent }
}
