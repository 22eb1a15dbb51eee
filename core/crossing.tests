type Small = Int where 0 <= it <= 5

fn ring_of(pairs: [(Int, Int)]) -> List<GridPoint> { pairs.map(((x, y)) => GridPoint { x, y }) }

// Solves a + s(b - a) = c + t(d - c) by Cramer's rule, for s and t from 0 to 1.
fn share_a_point(a: GridPoint, b: GridPoint, c: GridPoint, d: GridPoint) -> Bool {
  divisor = F64((b.x - a.x) * (d.y - c.y) - (b.y - a.y) * (d.x - c.x))
  if divisor == 0.0 {
    return is_between(a, c, b) or is_between(a, d, b) or is_between(c, a, d) or is_between(c, b, d)
  }

  s = F64((c.x - a.x) * (d.y - c.y) - (c.y - a.y) * (d.x - c.x)) / divisor
  t = F64((c.x - a.x) * (b.y - a.y) - (c.y - a.y) * (b.x - a.x)) / divisor
  0.0 <= s <= 1.0 and 0.0 <= t <= 1.0
}

fn is_between(a: GridPoint, middle: GridPoint, b: GridPoint) -> Bool {
  distance(a, middle) + distance(middle, b) < distance(a, b) + 1e-9
}

fn distance(a: GridPoint, b: GridPoint) -> F64 { F64(a.x - b.x).hypot(F64(a.y - b.y)) }

test "every pair of edges on a small grid meets just if it shares a point" {
  points = List.filled_by(16, i => GridPoint { x: i % 4, y: i / 4 })
  edges = points.flat_map(from => points.map(to => Edge { from, to }))
  for a in edges {
    for b in edges {
      expect a.meets(b) == share_a_point(a.from, a.to, b.from, b.to)
    }
  }
}

test "the sweep agrees with trying every pair" (pairs: List<(Small, Small)>) {
  ring = pairs.map(((x, y)) => GridPoint { x, y })
  size = ring.size
  var has_clash = false
  for i in 0..size {
    for j in i + 2..size {
      if (j + 1) % size != i
          and share_a_point(ring[i], ring[i + 1], ring[j], ring[(j + 1) % size]) {
        has_clash = true
      }
    }
  }

  expect (find_clash(ring) is not none) == has_clash
}

test "one grid unit decides, even across the whole grid" {
  far = 1 << 53
  expect find_clash(ring_of([(-far, -far), (far, far), (0, far), (0, 1), (-far, 0)])) is none
  expect find_clash(ring_of([(-far, -far), (far, far), (0, far), (0, 0), (-far, 0)])) is not none
}
