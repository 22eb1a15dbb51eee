// Finds where a ring of points crosses or touches itself. Edge i runs from point i to the next.

import ./grid { GridPoint, side }

data Edge { from: GridPoint, to: GridPoint }

fn Edge.left(self) -> Int { min(@from.x, @to.x) }
fn Edge.right(self) -> Int { max(@from.x, @to.x) }
fn Edge.bottom(self) -> Int { min(@from.y, @to.y) }
fn Edge.top(self) -> Int { max(@from.y, @to.y) }

fn Edge.reaches_line_of(self, other: Edge) -> Bool {
  first = side(other.from, other.to, @from)
  second = side(other.from, other.to, @to)
  min(first, second) <= 0 <= max(first, second)
}

// Whether the edges have a point in common, which may be an end.
fn Edge.meets(self, other: Edge) -> Bool {
  @bottom() <= other.top()
    and other.bottom() <= @top()
    and @left() <= other.right()
    and other.left() <= @right()
    and @reaches_line_of(other)
    and other.reaches_line_of(self)
}

fn edge(ring: [GridPoint], index: Size) -> Edge {
  require index < ring.size

  Edge { from: ring[index], to: ring[if index + 1 == ring.size { 0 } else { index + 1 }] }
}

// Whether two edges meet that aren't neighbors. An edge that doubles back along its neighbor needs
// no test of its own: unless the ring is a flat triangle, one of the two then touches a third.
pub fn edges_clash(ring: [GridPoint], first: Size, second: Size) -> Bool {
  require first < ring.size, second < ring.size

  1 < (first - second).abs() < ring.size - 1 and edge(ring, first).meets(edge(ring, second))
}

pub spec fn is_simple(ring: [GridPoint]) -> Bool {
  every first in 0..ring.size {
    every second in 0..ring.size { not edges_clash(ring, first, second) }
  }
}

// Returns two edges that clash, if any do.
pub fn find_clash(ring: [GridPoint]) -> (Size, Size)? {
  claim if result is some((first, second)) {
    first < second < ring.size and edges_clash(ring, first, second)
  } else {
    is_simple(ring)
  }

  // Going from left to right, an edge can only meet those that begin before it ends.
  order = edges_from_left(ring)
  for rank, first in order {
    // Each edge that's been passed is clear of all that come after it.
    invariant every i in 0..rank {
      every j in i..order.size { not edges_clash(ring, order[i], order[j]) }
    }

    right = edge(ring, first).right()
    for later in rank + 1..order.size {
      invariant every j in rank..later { not edges_clash(ring, first, order[j]) }

      second = order[later]
      if edge(ring, second).left() > right { break }
      if edges_clash(ring, first, second) { return (min(first, second), max(first, second)) }
    }
  }

  prove every first in order {
    every second in order { not edges_clash(ring, first, second) }
  }

  none
}

fn edges_from_left(ring: [GridPoint]) -> List<Size> {
  claim every index in result { index < ring.size }
  claim every index in 0..ring.size { result.has(index) }
  claim every j in 0..result.size {
    every i in 0..j { edge(ring, result[i]).left() <= edge(ring, result[j]).left() }
  }

  List<Size>.filled_by(ring.size, index => index).sorted_by(index => edge(ring, index).left())
}

// The test for meeting misses no common point, here `s / whole` of the way along one edge and
// `t / whole` along the other.
pub proof fn common_point_is_found(a: Edge, b: Edge, s: Int, t: Int, whole: Int) {
  require whole > 0, 0 <= s <= whole, 0 <= t <= whole
  require a.from.x * (whole - s) + a.to.x * s == b.from.x * (whole - t) + b.to.x * t
  require a.from.y * (whole - s) + a.to.y * s == b.from.y * (whole - t) + b.to.y * t
  claim a.meets(b)

  blends_overlap(a.from.x, a.to.x, s, b.from.x, b.to.x, t, whole)
  blends_overlap(a.from.y, a.to.y, s, b.from.y, b.to.y, t, whole)
  blends_overlap(side(b.from, b.to, a.from), side(b.from, b.to, a.to), s, 0, 0, t, whole)
  blends_overlap(side(a.from, a.to, b.from), side(a.from, a.to, b.to), t, 0, 0, s, whole)
}

// Two ranges overlap if a blend of one's ends equals a blend of the other's.
proof fn blends_overlap(a: Int, b: Int, s: Int, c: Int, d: Int, t: Int, whole: Int) {
  require whole > 0, 0 <= s <= whole, 0 <= t <= whole
  require a * (whole - s) + b * s == c * (whole - t) + d * t
  claim min(a, b) <= max(c, d) and min(c, d) <= max(a, b)
}
