import outlines {
  Catalog, Match, MirrorMargin, Outline, Point, Smoothing, compare, default_mirror_margin,
}
import random
import sim
import tasks
import ./models/slow
import ./shapes/disguises
import ./shapes/drawn
import ./shapes/fixed { ell }

test "a left-handed bracket only matches a right-handed one on request" {
  angle = each(0.0, 0.7, -2.0)
  left = Outline(fixed.bracket())
  right = Outline(disguises.rotated(disguises.mirrored(fixed.bracket()), angle))

  direct = compare(left, right)
  expect direct.distance > 0.3 and not direct.is_mirrored

  either = compare(left, right, try_mirror: true)
  expect either.distance < 1e-6 and either.is_mirrored and either.rotation.is_near(angle, 1e-12)
}

test "a match with a symmetric outline is never labeled as mirrored" (seed: u32) {
  var rng = random.new(seed)
  symmetric = Outline(disguises.disguised(fixed.regular(3 + rng.below(6)), edit rng))
  other = Outline(disguises.disguised(drawn.any_shape(edit rng), edit rng))
  margin: MirrorMargin = each(0.0, 1e-300, 0.01)
  expect not compare(symmetric, other, try_mirror: true, mirror_margin: margin).is_mirrored
  expect not compare(other, symmetric, try_mirror: true, mirror_margin: margin).is_mirrored
}

test "a symmetric outline that was written to a few decimals has no hand" (seed: u32) {
  var rng = random.new(seed)
  shape = drawn.symmetric_star(edit rng, 2 + rng.below(4))
  decimals = 6 + rng.below(7)
  part = Outline(disguises.rounded(disguises.any_pose(shape, edit rng), decimals))
  twin = Outline(disguises.rounded(disguises.any_pose(shape, edit rng), decimals))
  for other in [twin, Outline(drawn.any_shape(edit rng))] {
    expect not compare(part, other, try_mirror: true).is_mirrored
    expect not compare(other, part, try_mirror: true).is_mirrored
  }
}

test "the label is given just if the model's mirror image wins by the margin" (seed: u32) {
  var rng = random.new(seed)
  a = drawn.nearly_symmetric(edit rng)
  b = if rng.chance(0.7) { disguises.mirrored(a) } else { drawn.any_shape(edit rng) }
  direct = slow.squared_distance(a, b)
  mirrored = max(slow.squared_distance(disguises.mirrored(a), b), 0.0)
  gain = direct.sqrt() - mirrored.sqrt()
  margin: MirrorMargin = if rng.chance(0.5) { 0.01 } else { (-8.0 * rng.float()).exp() }

  // The model's distances are only good to about 1e-6, so it can't call a closer contest.
  found = compare(Outline(a), Outline(b), try_mirror: true, mirror_margin: margin)
  expect found.is_mirrored == (gain > margin) or gain.is_near(margin, 1e-6)
  expect found.distance.powi(2).is_near(if found.is_mirrored { mirrored } else { direct }, 1e-11)
}

test "with no margin, the closer of the model's two distances is reported and labeled" (seed: u32) {
  var rng = random.new(seed)
  a = drawn.any_shape(edit rng)
  b = drawn.any_shape(edit rng)
  direct = slow.squared_distance(a, b)
  mirrored = slow.squared_distance(disguises.mirrored(a), b)

  found = compare(Outline(a), Outline(b), try_mirror: true, mirror_margin: 0.0)
  expect found.distance.powi(2).is_near(min(direct, mirrored), 1e-11)
  expect found.is_mirrored == (mirrored < direct - 1e-11)
}

// A 100 by 60 plate that was turned by 20 degrees, and written to three decimals.
fn plate_from_file() -> Outline {
  Outline.from_pairs([(0, 0), (93.969, 34.202), (73.448, 90.584), (-20.521, 56.382)])
}

test "a plate that's read from a file has no hand" {
  found = compare(plate_from_file(), Outline(ell()), try_mirror: true)
  expect not found.is_mirrored and found.distance.to_fixed(6) == "0.785403"
  expect not compare(plate_from_file(), Outline(ell()), true, smoothing: 0.05).is_mirrored

  exact = compare(plate_from_file(), Outline(ell()), true, mirror_margin: 0.0)
  expect exact.is_mirrored and exact.distance.to_fixed(6) == "0.785400"
}

test "two copies of a T that are read from files have no hand" {
  first = Outline.from_pairs([
    (37.588, 13.681),
    (56.382, 20.521),
    (35.86, 76.903),
    (73.448, 90.584),
    (66.608, 109.377),
    (-27.362, 75.175),
    (-20.521, 56.382),
    (17.066, 70.062),
  ])
  second = Outline.from_pairs([
    (25.712, 30.642),
    (38.567, 45.963),
    (-7.395, 84.53),
    (18.316, 115.172),
    (2.995, 128.027),
    (-61.284, 51.423),
    (-45.963, 38.567),
    (-20.251, 69.209),
  ])

  found = compare(first, second, try_mirror: true)
  expect not found.is_mirrored and found.distance.to_fixed(5) == "0.00638"

  exact = compare(first, second, try_mirror: true, mirror_margin: 0.0)
  expect exact.is_mirrored and exact.distance.to_fixed(5) == "0.00469"
}

fn against_opposite(shape: [Point], try_mirror: Bool, margin: MirrorMargin) -> Match {
  compare(Outline(disguises.mirrored(shape)), Outline(shape), try_mirror, mirror_margin: margin)
}

test "a wide margin makes even an L symmetric" {
  usual = against_opposite(ell(), true, default_mirror_margin)
  expect usual.is_mirrored and usual.distance < 1e-5

  wide = against_opposite(ell(), true, each(0.7, F64.max_value()))
  expect not wide.is_mirrored and wide.distance.to_fixed(5) == "0.68017"
}

test "a hand that's just within the usual margin is only seen with a smaller one" {
  plate = fixed.tapered_plate(60.9)
  usual = compare(Outline(disguises.mirrored(plate)), Outline(plate), try_mirror: true)
  expect not usual.is_mirrored and usual.distance.to_fixed(5) == "0.00900"

  fine = against_opposite(plate, true, 0.005)
  expect fine.is_mirrored and fine.distance < 1e-5
}

test "a hand that's just past the usual margin is seen, but only on request" {
  plate = fixed.tapered_plate(61.1)
  usual = compare(Outline(disguises.mirrored(plate)), Outline(plate), try_mirror: true)
  expect usual.is_mirrored and usual.distance < 1e-5

  unasked = against_opposite(plate, false, each(0.0, 0.01, 0.7))
  expect not unasked.is_mirrored and unasked.distance.to_fixed(5) == "0.01100"
}

test "smoothing can hide a small notch's hand, until the margin is smaller" {
  notch = fixed.points([(0, 0), (20, 0), (20, 1), (21, 1), (21, 0)])
  plate = notch + fixed.rectangle(100, 60)[1..]
  (query, candidate) = (Outline(plate), Outline(disguises.mirrored(plate)))
  sharp = compare(query, candidate, try_mirror: true)
  expect sharp.is_mirrored and sharp.overlay().gap().distance == 0.0

  faded = compare(query, candidate, try_mirror: true, smoothing: 0.05)
  expect not faded.is_mirrored and faded.distance.is_near(0.009, 0.001)
  expect faded.overlay().gap().distance.is_near(1.0, 0.001)
  expect compare(query, candidate, true, smoothing: 0.05, mirror_margin: 0.001).is_mirrored
}

test "a gain of exactly the margin isn't enough, with or without smoothing" {
  smoothing: Smoothing = each(0.0, 0.05)
  (left, right) = (Outline(fixed.bracket()), Outline(disguises.mirrored(fixed.bracket())))
  direct = compare(left, right, false, smoothing)
  gain = direct.distance - compare(left, right, true, smoothing).distance
  expect not compare(left, right, true, smoothing, gain).is_mirrored
  expect compare(left, right, true, smoothing, gain - 1e-12).is_mirrored
}

test "a margin that's negative or isn't finite is the caller's mistake" {
  margin = each(-1e-300, F64.infinity(), F64.nan())
  expect MirrorMargin.of(margin) is none

  try_mirror = each(false, true)
  outline = Outline(ell())
  sim.allow_panics(2)
  expect tasks.isolated(() => compare(outline, outline, try_mirror, 0.0, margin).distance) fails _
  expect tasks.isolated(() => Catalog<Int>.new().rank(outline, 1, try_mirror, margin).size) fails _
}
