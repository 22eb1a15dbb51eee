import math { tau }
import vectors { Vec2 }
import ./boundary { Boundary }

// Returns the indexes of the corners, for a window of a tenth of the lap.
fn corners_of(pairs: [(F64, F64)]) -> List<Int> {
  outline = Boundary.new(pairs.map(((x, y)) => Vec2 { x, y }))
  actual = Path { ring: outline.ring, edges: outline.edges }
  Skeleton.of(actual, outline.blur, ticks.lap / 20).corners.map(tick => actual.place_at(tick).edge)
}

test "a vertex is a corner once it's clearly off its edge, even if it's the first" {
  expect corners_of([(1, 1e-3), (2, 0), (2, 2), (0, 2), (0, 0)]) == [1, 2, 3, 4]
  expect corners_of([(1, 1e-2), (2, 0), (2, 2), (0, 2), (0, 0)]) == [0, 1, 2, 3, 4]
}

test "a rounded vertex beside a corner isn't one" {
  expect corners_of([(0, 0), (2e-6, 1e-8), (2, 0), (2, 2), (0, 2)]) == [0, 2, 3, 4]
}

test "a finely drawn circle keeps every vertex" {
  count = each(100, 1000, 5000)
  angles = List.filled_by(count, i => tau * F64(i) / F64(count))
  expect corners_of(angles.map(angle => (angle.cos(), angle.sin()))).size == count
}

test "a wave has corners, even if each of its vertices hardly turns" {
  count = each(100, 5000)
  wave = List.filled_by(count + 1, i => {
    along = F64(i) / F64(count)
    (along, 0.001 * (tau * along).sin())
  })

  corners = corners_of(wave + [(1, 1), (0, 1)])
  expect corners.any(vertex => 0 < vertex < count / 2)
  expect corners.any(vertex => count / 2 < vertex < count)
}
