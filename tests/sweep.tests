import outlines { Outline, compare }
import random
import ./model
import ./shapes { Family }

test "the sweep agrees with the slow model" (seed: u32) {
  var rng = random.new(seed)
  a = shapes.any_pose(shapes.any_shape(edit rng), edit rng)
  b = shapes.any_pose(shapes.any_shape(edit rng), edit rng)
  expect squared_distance(Curve.of(a), Curve.of(b)).is_near(model.squared_distance(a, b), 1e-11)
}

// test/largest_outlines.stet does the same at 10,000 vertices.
test "the distance is the sweep's for hundreds of vertices" (seed: u32, family: Family) {
  var rng = random.new(seed)
  size = 20 + rng.below(400)
  other_family = if rng.chance(0.5) { family } else { Family.all[rng.below(Family.all.size)] }
  other_size = if rng.chance(0.5) { size } else { 8 + rng.below(400) }
  a = shapes.any_pose(family.draw(edit rng, size), edit rng)
  b = shapes.any_pose(other_family.draw(edit rng, other_size), edit rng)
  distance = compare(Outline(a), Outline(b)).distance
  expect distance.powi(2).is_near(squared_distance(Curve.of(a), Curve.of(b)), 1e-11)
}
