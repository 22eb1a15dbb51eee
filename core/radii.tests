import random
import ./boundary { Boundary }
import ./matching { best_match }
import ./profile { Profile }
import ./query { Query }
import /tests/shapes/disguises
import /tests/shapes/drawn
import /tests/shapes/fixed

// Returns the floor for two shapes' gap, and the gap.
fn floor_and_gap(a: [Vec2<F64>], b: [Vec2<F64>]) -> (F64, F64) {
  (query, candidate) = (Profile.unsmoothed(Boundary.new(a)), Profile.unsmoothed(Boundary.new(b)))
  floor = Radii.of(query.drawing).gap_floor(Radii.of(candidate.drawing))
  (floor, best_match(Query.new(query, true, 0.0), candidate).overlay().gap().distance)
}

test "a floor is no more than the gap, at any size" (seed: u32) {
  var rng = random.new(seed)
  (a, b) = drawn.any_pair(edit rng)
  size = if rng.chance(0.5) { 1.0 } else { 10.0.pow(600.0 * rng.float() - 300.0) }
  (floor, gap) = floor_and_gap(disguises.resized(a, size), disguises.resized(b, size))
  expect floor <= gap
}

test "a floor is no more than the gap for the largest and smallest outlines that an F64 holds" {
  size = each(F64.max_value(), 0.72 * F64.max_value(), 1e-320)
  square = disguises.resized(fixed.points([(-1, -1), (1, -1), (1, 1), (-1, 1)]), size)
  (floor, gap) = floor_and_gap(square, disguises.resized(square, 0.97))
  expect floor <= gap and (gap / size).is_near(0.03 * 2.0.sqrt(), 0.001)
}

test "a floor is nearly the gap if one part reaches further out, or further in" {
  disk = fixed.regular(100)
  for radius in [1.2, 0.8] {
    (floor, gap) = floor_and_gap(disk, [Vec2 { x: radius, y: 0.0 }] + disk[1..])
    expect 0.95 * gap < floor <= gap
  }
}
