import outlines { Outline, Point, compare }
import random
import ./model
import ./shapes

test "a left-handed bracket only matches a right-handed one on request" {
  angle = each(0.0, 0.7, -2.0)
  left = Outline(shapes.bracket())
  right = Outline(shapes.rotated(shapes.mirrored(shapes.bracket()), angle))

  direct = compare(left, right)
  expect direct.distance > 0.3 and not direct.is_mirrored

  either = compare(left, right, try_mirror: true)
  expect either.distance < 1e-6 and either.is_mirrored and either.rotation.is_near(angle, 1e-12)
}

test "a match with a symmetric outline is never labeled as mirrored" (seed: u32) {
  var rng = random.new(seed)
  symmetric = Outline(shapes.disguised(shapes.regular(3 + rng.below(6)), edit rng))
  other = Outline(shapes.disguised(shapes.any_shape(edit rng), edit rng))
  expect not compare(symmetric, other, try_mirror: true).is_mirrored
  expect not compare(other, symmetric, try_mirror: true).is_mirrored
}

test "nor is a match with one that was written to a few decimals" (seed: u32) {
  var rng = random.new(seed)
  shape = shapes.symmetric_star(edit rng, 2 + rng.below(4))
  decimals = 6 + rng.below(7)
  part = Outline(shapes.rounded(shapes.any_pose(shape, edit rng), decimals))
  twin = Outline(shapes.rounded(shapes.any_pose(shape, edit rng), decimals))
  for other in [twin, Outline(shapes.any_shape(edit rng))] {
    expect not compare(part, other, try_mirror: true).is_mirrored
    expect not compare(other, part, try_mirror: true).is_mirrored
  }
}

test "the label is given just if the model's mirror image wins by the margin" (seed: u32) {
  var rng = random.new(seed)
  a = shapes.nearly_symmetric(edit rng)
  b = if rng.chance(0.7) { shapes.mirrored(a) } else { shapes.any_shape(edit rng) }
  direct = model.squared_distance(a, b)
  mirrored = max(model.squared_distance(shapes.mirrored(a), b), 0.0)
  gain = direct.sqrt() - mirrored.sqrt()

  // The model's distances are only good to about 1e-6, so it can't call a closer contest.
  found = compare(Outline(a), Outline(b), try_mirror: true)
  expect found.is_mirrored == (gain > 0.01) or gain.is_near(0.01, 1e-6)
  expect found.distance.powi(2).is_near(if found.is_mirrored { mirrored } else { direct }, 1e-11)
}

test "the closer of the model's two distances is reported and labeled" (seed: u32) {
  var rng = random.new(seed)
  a = shapes.any_shape(edit rng)
  b = shapes.any_shape(edit rng)
  direct = model.squared_distance(a, b)
  mirrored = model.squared_distance(shapes.mirrored(a), b)

  found = compare(Outline(a), Outline(b), try_mirror: true)
  expect found.distance.powi(2).is_near(min(direct, mirrored), 1e-11)
  expect found.is_mirrored == (mirrored < direct - 1e-11)
}

fn ell() -> List<Point> {
  shapes.points([(0, 0), (100, 0), (100, 20), (30, 20), (30, 60), (0, 60)])
}

// A 100 by 60 plate that was turned by 20 degrees, and written to three decimals.
fn plate_from_file() -> Outline {
  Outline.from_pairs([(0, 0), (93.969, 34.202), (73.448, 90.584), (-20.521, 56.382)])
}

test "a plate that's read from a file has no hand" {
  found = compare(plate_from_file(), Outline(ell()), try_mirror: true)
  expect not found.is_mirrored and found.distance.to_fixed(6) == "0.785403"
  expect not compare(plate_from_file(), Outline(ell()), true, smoothing: 0.05).is_mirrored
}

test "nor do two copies of a T" {
  first = Outline.from_pairs([
    (37.588, 13.681),
    (56.382, 20.521),
    (35.86, 76.903),
    (73.448, 90.584),
    (66.608, 109.377),
    (-27.362, 75.175),
    (-20.521, 56.382),
    (17.066, 70.062),
  ])
  second = Outline.from_pairs([
    (25.712, 30.642),
    (38.567, 45.963),
    (-7.395, 84.53),
    (18.316, 115.172),
    (2.995, 128.027),
    (-61.284, 51.423),
    (-45.963, 38.567),
    (-20.251, 69.209),
  ])

  found = compare(first, second, try_mirror: true)
  expect not found.is_mirrored and found.distance.to_fixed(5) == "0.00638"
}
