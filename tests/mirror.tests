import outlines { Outline, compare }
import random
import ./model
import ./shapes

test "a left-handed bracket only matches a right-handed one on request" {
  angle = each(0.0, 0.7, -2.0)
  left = Outline(shapes.bracket())
  right = Outline(shapes.rotated(shapes.mirrored(shapes.bracket()), angle))

  direct = compare(left, right)
  expect direct.distance > 0.3 and not direct.is_mirrored

  either = compare(left, right, try_mirror: true)
  expect either.distance < 1e-6 and either.is_mirrored and either.rotation.is_near(angle, 1e-12)
}

test "a match with a symmetric outline is never labeled as mirrored" (seed: u32) {
  var rng = random.new(seed)
  symmetric = Outline(shapes.disguised(shapes.regular(3 + rng.below(6)), edit rng))
  other = Outline(shapes.disguised(shapes.any_shape(edit rng), edit rng))
  expect not compare(symmetric, other, try_mirror: true).is_mirrored
  expect not compare(other, symmetric, try_mirror: true).is_mirrored
}

test "the closer of the model's two distances is reported and labeled" (seed: u32) {
  var rng = random.new(seed)
  a = shapes.any_shape(edit rng)
  b = shapes.any_shape(edit rng)
  direct = model.squared_distance(a, b)
  mirrored = model.squared_distance(shapes.mirrored(a), b)

  found = compare(Outline(a), Outline(b), try_mirror: true)
  expect found.distance.powi(2).is_near(min(direct, mirrored), 1e-11)
  expect found.is_mirrored == (mirrored < direct - 1e-11)
}
