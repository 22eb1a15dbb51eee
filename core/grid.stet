// Points with whole coordinates, so that which side of a line a point is on has an exact answer.

import vectors { Vec2 }

// The grid is as fine as an F64 is at an outline's largest coordinate.
const precision = 53

pub type Coordinate = Int where -(1 << precision) <= it <= 1 << precision
pub data GridPoint { x: Coordinate, y: Coordinate }

// How many grid units a point may have strayed in the caller's own arithmetic.
pub const stray = 32

// Returns the power of two that a grid unit stands for, if these points are to fill the grid.
pub fn unit_exponent(points: [Vec2<F64>]) -> Int {
  var largest = 0.0
  for point in points { largest = max(largest, point.max_abs_component()) }
  largest.frexp().1 - precision
}

// Scales finite points by the power of two that makes them fill the grid.
pub fn snap(points: [Vec2<F64>]) -> List<GridPoint> {
  claim result.size == points.size

  exponent = unit_exponent(points)
  points.map(point => GridPoint { x: scaled(point.x, exponent), y: scaled(point.y, exponent) })
}

fn scaled(value: F64, exponent: Int) -> Coordinate {
  value.ldexp(-exponent).round().to_int(-(1 << precision), 1 << precision)
    else panic("a finite coordinate is below two to the largest exponent")
}

// Whether only rounding tells the two points apart.
pub fn GridPoint.coincides_with(self, other: GridPoint) -> Bool {
  (@x - other.x).abs() <= stray and (@y - other.y).abs() <= stray
}

// Positive if the point is left of the line through `from` and `to`, and zero if it's on it.
pub fn side(from: GridPoint, to: GridPoint, point: GridPoint) -> i128 {
  i128(to.x - from.x) * (point.y - from.y) - i128(to.y - from.y) * (point.x - from.x)
}

pub fn GridPoint.distance_to(self, other: GridPoint) -> F64 {
  F64(other.x - @x).hypot(F64(other.y - @y))
}
