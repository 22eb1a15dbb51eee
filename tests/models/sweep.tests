import random
import ./slow
import /tests/shapes/disguises
import /tests/shapes/drawn

test "the sweep agrees with the slow model" (seed: u32) {
  var rng = random.new(seed)
  a = disguises.any_pose(drawn.any_shape(edit rng), edit rng)
  b = disguises.any_pose(drawn.any_shape(edit rng), edit rng)
  expect squared_distance(Curve.of(a), Curve.of(b)).is_near(slow.squared_distance(a, b), 1e-11)
}
