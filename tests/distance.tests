import math { pi }
import outlines { Outline, Point, compare }
import random
import ./helpers { distance }
import ./models/pairing { Curve }
import ./models/slow
import ./models/sweep
import ./shapes/disguises { Disguise }
import ./shapes/drawn { Family }
import ./shapes/fixed

test "a square and a 2 by 1 rectangle are a right angle apart on a sixth of the way" {
  expected = pi / 2.0 * (1.0 / 6.0 * 5.0 / 6.0).sqrt()
  expect distance(fixed.regular(4), fixed.rectangle(2, 1)).is_near(expected, 1e-12)
}

test "a regular polygon differs from a circle by a sawtooth" {
  sides = each(3, 4, 7)
  expected = pi / F64(sides) / 3.0.sqrt()
  expect distance(fixed.regular(sides), fixed.regular(1000)).is_near(expected, 1e-4)
}

test "the distance is the model's, in either order" (seed: u32) {
  var rng = random.new(seed)
  a = drawn.any_shape(edit rng)
  b = drawn.any_shape(edit rng)
  expected = slow.squared_distance(a, b)
  expect distance(a, b).powi(2).is_near(expected, 1e-11)
  expect distance(b, a).powi(2).is_near(expected, 1e-11)
}

// test/largest_outlines.stet does the same at 10,000 vertices.
test "the distance is the sweep's for hundreds of vertices" (seed: u32, family: Family) {
  var rng = random.new(seed)
  size = 20 + rng.below(400)
  other_family = if rng.chance(0.5) { family } else { Family.all[rng.below(Family.all.size)] }
  other_size = if rng.chance(0.5) { size } else { 8 + rng.below(400) }
  a = disguises.any_pose(family.draw(edit rng, size), edit rng)
  b = disguises.any_pose(other_family.draw(edit rng, other_size), edit rng)
  expect distance(a, b).powi(2).is_near(sweep.squared_distance(Curve.of(a), Curve.of(b)), 1e-11)
}

test "no disguise changes a distance" (seed: u32) {
  var rng = random.new(seed)
  shape = drawn.any_shape(edit rng)
  other = drawn.any_shape(edit rng)
  expected = distance(shape, other).powi(2)
  for disguise in Disguise.all {
    changed = disguise.apply(shape, edit rng)
    expect distance(shape, changed) < 1e-5
    expect distance(changed, other).powi(2).is_near(expected, 1e-10)
  }
}

test "the rotation turns the query into the candidate" {
  angle = each(-3.0, -0.5, 0.0, 1.0, 3.1)
  turned = disguises.started_at(disguises.rotated(fixed.bracket(), angle), each(0, 4))
  candidate = if each(false, true) { turned.reversed() } else { turned }
  expect compare(Outline(fixed.bracket()), Outline(candidate)).rotation.is_near(angle, 1e-12)
}

test "a symmetric outline matches itself without turning" {
  outline = Outline(fixed.regular(each(3, 4, 6, 50)))
  found = compare(outline, outline)
  expect found.distance == 0.0 and found.rotation == 0.0
}

test "a slight flaw in a symmetric outline is lined up" {
  var flawed = fixed.regular(200)
  flawed[0] = flawed[0].scale(1.0001)
  found = compare(Outline(flawed), Outline(disguises.started_at(flawed, 77)))
  expect found.distance < 1e-7 and found.rotation.abs() < 1e-9
}

test "a jagged outline of a thousand vertices is recognized" {
  var rng = random.new(1)
  shape = drawn.star(edit rng, 1000)
  expect distance(shape, disguises.disguised(shape, edit rng)) < 1e-4
}

test "a closing vertex that just misses the first doesn't change a distance" {
  sink = disguises.started_at(fixed.heat_sink(73, 115), 99)
  closed = sink + [sink[0] + Point { x: 0, y: 1e-12 }]
  expect distance(fixed.bracket(), closed).is_near(distance(fixed.bracket(), sink), 1e-9)
}

// On so long a perimeter, the edge between the two is often too short to have a position of its
// own.
test "a near repeat of a vertex changes no distance, from any start" (seed: u32) {
  var rng = random.new(seed)
  shape = disguises.any_pose(drawn.star(edit rng, 600), edit rng)
  other = drawn.any_shape(edit rng)
  miss =
    Point { x: rng.float() - 0.5, y: rng.float() - 0.5 }.scale((-33.0 + 5.0 * rng.float()).exp())
  repeated = shape + [shape[0] + miss]

  // One that overshoots by more than rounding is a crossing.
  _ = Outline(repeated) catch :crosses_itself(_, _) { return }
  expected = distance(other, shape)
  for first in [0, shape.size, rng.below(shape.size)] {
    restarted = disguises.started_at(repeated, first)
    expect distance(other, restarted).is_near(expected, 1e-9)
    expect distance(restarted.reversed(), other).is_near(expected, 1e-9)
  }
}
