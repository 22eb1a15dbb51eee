// Straight edges, and which part of one is near another.

import vectors { Vec2 }

// A part of a segment, in fractions of the way along it.
pub data Span { start: F64, end: F64 }

pub type Segment { pub readonly from: Vec2<F64>, direction: Vec2<F64>, length: F64 }

// An edge may shrink to a point when it's laid beside a far larger outline. The square of a length
// below this could lose digits, and any direction will do for it.
const point_like = 1e-150

pub fn Segment.new(from: Vec2<F64>, to: Vec2<F64>) -> Segment {
  length = (to - from).length()
  if length < point_like {
    return Segment { from, direction: Vec2 { x: 1, y: 0 }, length: 0.0 }
  }

  Segment { from, direction: (to - from).map(part => part / length), length }
}

pub fn Segment.point_at(self, fraction: F64) -> Vec2<F64> {
  @from + @direction.scale(fraction * @length)
}

// Returns a vector's parts along the segment and across it.
fn Segment.resolve(self, vector: Vec2<F64>) -> Vec2<F64> {
  Vec2 { x: @direction.dot(vector), y: @direction.cross(vector) }
}

// Returns the fraction that's this far along, or else the nearer end.
fn Segment.fraction_at(self, along: F64) -> F64 {
  if along <= 0.0 { 0.0 } else if along >= @length { 1.0 } else { along / @length }
}

pub fn Segment.nearest_fraction(self, point: Vec2<F64>) -> F64 {
  @fraction_at(@direction.dot(point - @from))
}

pub fn Segment.distance_to(self, point: Vec2<F64>) -> F64 {
  offset = @resolve(point - @from)
  Vec2 { ..offset, x: offset.x - offset.x.clamp(0.0, @length) }.length()
}

// Returns the part that's within `reach` of the other segment. The points in reach make a rectangle
// with a disk at each end. That's convex, so there's just one part.
pub fn Segment.part_near(self, other: Segment, reach: F64) -> Span? {
  start = other.resolve(@from - other.from)
  direction = other.resolve(@direction)
  beside = in_band(start.x, direction.x, 0.0, other.length)
    .common(in_band(start.y, direction.y, -reach, reach))
  near = beside
    .joined(in_disk(start, direction, reach))
    .joined(in_disk(Vec2 { ..start, x: start.x - other.length }, direction, reach))

  if near.high < 0.0 or near.low > @length { return none }
  Span {
    start: @fraction_at(near.low),
    end: if near.high >= @length { 1.0 } else { @fraction_at(near.high) },
  }
}

// The distances along a line at which it enters and leaves some area.
data Passage { low: F64, high: F64 }

const missed = Passage { low: F64.infinity(), high: -F64.infinity() }
const endless = Passage { low: -F64.infinity(), high: F64.infinity() }

fn Passage.common(self, other: Passage) -> Passage {
  (low, high) = (max(@low, other.low), min(@high, other.high))
  if low <= high { Passage { low, high } } else { missed }
}

fn Passage.joined(self, other: Passage) -> Passage {
  Passage { low: min(@low, other.low), high: max(@high, other.high) }
}

// Where a coordinate that changes at this rate is between two values.
fn in_band(start: F64, rate: F64, low: F64, high: F64) -> Passage {
  if rate == 0.0 {
    return if low <= start <= high { endless } else { missed }
  }

  (first, second) = ((low - start) / rate, (high - start) / rate)
  Passage { low: min(first, second), high: max(first, second) }
}

// The disk is around the origin.
fn in_disk(start: Vec2<F64>, direction: Vec2<F64>, radius: F64) -> Passage {
  aside = direction.cross(start).abs()
  if aside > radius { return missed }
  middle = -direction.dot(start)
  half = ((radius - aside) * (radius + aside)).sqrt()
  Passage { low: middle - half, high: middle + half }
}
