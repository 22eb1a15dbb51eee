import outlines { Gap, Outline, Pin, Point, Smoothing, compare }
import random
import ./helpers { is_at, origins }
import ./models/laying { Laid }
import ./shapes/disguises { Disguise }
import ./shapes/drawn
import ./shapes/fixed { ell }
import ./shapes/measure { perimeter }

fn gap_between(a: [Point], b: [Point]) -> Gap { compare(Outline(a), Outline(b)).overlay().gap() }

test "a larger part has no gap when it's resized, and is furthest at a tip when it isn't" {
  large = Outline(fixed.large_ell())
  found = compare(Outline(ell()), large)
  expect found.overlay(resize: true).gap().distance == 0.0

  gap = found.overlay().gap()
  expect gap.distance.is_near(66.606, 0.001) and gap.furthest_on == :candidate
  expect is_at(large.point_at(gap.candidate_position), 500, 500)
  expect is_at(Outline(ell()).point_at(gap.query_position), 100, 0)
}

test "a plate that's 2 longer has a gap of just 1, on its side too" {
  longer = each(fixed.rectangle(102, 60), fixed.rectangle(60, 102))
  expect gap_between(fixed.rectangle(100, 60), longer).distance == 1.0
}

test "the furthest point may be inside an edge, with or without smoothing" {
  slotted = Outline(fixed.slotted_ell())
  gap = compare(slotted, Outline(ell()), smoothing: each(0.0, 0.05)).overlay(pin: origins).gap()
  furthest = slotted.point_at(gap.query_position)
  expect gap.distance.is_near(10.0, 1e-9) and gap.furthest_on == :query
  expect is_at(furthest, 48, 10) or is_at(furthest, 52, 10)
}

test "a pin changes the gap" {
  found = compare(Outline(disguises.started_at(ell(110), 2)), Outline(ell()))
  expect found.scale.is_near(0.970, 0.001) and found.overlay().gap().distance.is_near(6.029, 0.001)
  expect found.overlay(pin: origins).gap().distance.is_near(10.0, 1e-9)
}

test "no point is further than the gap, and its two positions are that far apart" (seed: u32) {
  set_time_limit(120s)
  var rng = random.new(seed)
  expect Laid.draw(edit rng).has_true_gap(1e-11)
}

test "the gap keeps its accuracy when a pin is far away" (seed: u32) {
  var rng = random.new(seed)
  (a, b) = (drawn.any_shape(edit rng), drawn.any_shape(edit rng))
  pin = Pin {
    query: a[0],
    candidate: Point { x: rng.float(), y: 1 }.scale(10.0.pow(9.0 * rng.float())),
  }

  overlay = compare(Outline(a), Outline(b)).overlay(pin: pin)
  laid = Laid { overlay, query: a.map(point => overlay.to_candidate(point)), candidate: b }
  expect laid.has_true_gap(1e-6)
}

test "a turned copy has no gap at all" (seed: u32) {
  var rng = random.new(seed)
  shape = drawn.any_shape(edit rng)
  expect gap_between(shape, disguises.any_pose(shape, edit rng)).distance == 0.0
}

test "restarting, reversing or adding a vertex changes no scale or gap" (
  seed: u32,
  try_mirror: Bool,
) {
  set_time_limit(120s)
  var rng = random.new(seed)
  smoothing: Smoothing = if rng.chance(0.1) { 0.05 } else { 0.0 }

  // Two drawn stars have no fits that tie.
  a = drawn.star(edit rng, 4 + rng.below(9))
  b = drawn.star(edit rng, 4 + rng.below(9))
  before = compare(Outline(a), Outline(b), try_mirror, smoothing)
  for disguise in [Disguise.restart, :turn_back, :add_vertex] {
    (c, d) = (disguise.apply(a, edit rng), disguise.apply(b, edit rng))
    for (query, candidate) in [(c, b), (a, d)] {
      after = compare(Outline(query), Outline(candidate), try_mirror, smoothing)
      expect after.scale.is_near(before.scale, 1e-12)
      expect after.overlay().gap().distance.is_near(before.overlay().gap().distance, 1e-9)
    }
  }
}

test "a disguise changes no gap between square-cornered parts, whose angles tie" (seed: u32) {
  set_time_limit(120s)
  var rng = random.new(seed)
  a = disguises.any_pose(drawn.Family.skyline.draw(edit rng, 4 + rng.below(10)), edit rng)
  b = disguises.any_pose(drawn.Family.skyline.draw(edit rng, 4 + rng.below(10)), edit rng)
  before = compare(Outline(a), Outline(b))
  changed = Disguise.add_vertex.apply(Disguise.restart.apply(b.reversed(), edit rng), edit rng)
  after = compare(Outline(a), Outline(changed))
  expect after.overlay().gap().distance.is_near(before.overlay().gap().distance, 1e-9)
}

test "a gap is right at any size that an F64 holds" {
  size = each(1e-300, 1e300)
  (a, b) = (disguises.resized(ell(), size), disguises.resized(ell(101), size))
  expect (gap_between(a, b).distance / size).is_near(0.609, 0.001)

  // At true size, the smaller of these two is only a point beside the other.
  found = compare(Outline(disguises.resized(ell(), 1.0 / size)), Outline(a))
  expect found.overlay(resize: true).gap().distance == 0.0
  expect (found.overlay().gap().distance / max(size, 1.0 / size)).is_near(66.606, 0.001)
}
