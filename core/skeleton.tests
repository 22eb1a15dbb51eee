import math { tau }
import random
import vectors { Vec2 }
import ./boundary { Boundary }

// Returns the indexes of the corners, by default for a window of a tenth of the lap.
fn corners_of(pairs: [(F64, F64)], reach: Ticks = ticks.lap / 20) -> List<Int> {
  outline = Boundary.new(pairs.map(((x, y)) => Vec2 { x, y }))
  actual = Path { ring: outline.ring, edges: outline.edges }
  Skeleton.of(actual, outline.blur, reach).corners.map(tick => actual.place_at(tick).edge)
}

test "a vertex is a corner once it's clearly off its edge, even if it's the first" {
  expect corners_of([(1, 1e-3), (2, 0), (2, 2), (0, 2), (0, 0)]) == [1, 2, 3, 4]
  expect corners_of([(1, 1e-2), (2, 0), (2, 2), (0, 2), (0, 0)]) == [0, 1, 2, 3, 4]
}

test "a rounded vertex beside a corner isn't a corner" {
  expect corners_of([(0, 0), (2e-6, 1e-8), (2, 0), (2, 2), (0, 2)]) == [0, 2, 3, 4]
}

test "a finely drawn circle keeps every vertex" {
  count = each(100, 1000, 5000)
  angles = List.filled_by(count, i => tau * F64(i) / F64(count))
  expect corners_of(angles.map(angle => (angle.cos(), angle.sin()))).size == count
}

test "a wave has corners, even if each of its vertices hardly turns" {
  count = each(100, 5000)
  wave = List.filled_by(count + 1, i => {
    along = F64(i) / F64(count)
    (along, 0.001 * (tau * along).sin())
  })

  corners = corners_of(wave + [(1, 1), (0, 1)])
  expect corners.any(vertex => 0 < vertex < count / 2)
  expect corners.any(vertex => count / 2 < vertex < count)
}

// The window is chosen so that every run of some length has just the most slack that's allowed.
test "rounding doesn't choose among a circle's equal vertices" (seed: u32) {
  var rng = random.new(seed)
  (count, edges) = (500 + rng.below(500), F64(2 + rng.below(2)))
  half_turn = 0.5 * tau / F64(count)
  slack = (edges - (edges * half_turn).sin() / half_turn.sin()) / F64(count)
  angles = List.filled_by(count, i => tau * F64(i) / F64(count))
  circle = angles.map(angle => (angle.cos(), angle.sin()))
  expect corners_of(circle, ticks.from_share(slack / most_slack_per_reach)).size == count
}
