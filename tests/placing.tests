// Where an overlay puts the query.

import math { pi, tau }
import outlines { Match, Outline, Pin, Point, compare }
import random
import sim
import tasks
import ./helpers { is_at }
import ./models/laying { center_of_area }
import ./shapes/disguises
import ./shapes/drawn
import ./shapes/fixed { ell, large_ell }
import ./shapes/measure { perimeter }

test "a hole's center is carried to a larger part that's on its side, and back" {
  found = compare(Outline(ell()), Outline(large_ell()))
  hole = Point { x: 15, y: 10 }
  expect found.scale == 2.0 and found.overlay().turn == 0.5 * pi

  resized = found.overlay(resize: true)
  expect is_at(resized.to_candidate(hole), 480, 330)
  expect is_at(resized.to_query(Point { x: 480, y: 330 }), 15, 10)
  expect is_at(found.overlay().to_candidate(hole), 468.75, 351.875)
}

test "a mirrored match's overlay mirrors the query" {
  found = compare(Outline(disguises.mirrored(ell())), Outline(large_ell()), try_mirror: true)
  expect is_at(found.overlay(resize: true).to_candidate(Point { x: -15, y: 10 }), 480, 330)
}

test "two plates' edges come out parallel, though the rotation is askew" {
  found = compare(Outline(fixed.rectangle(100, 60)), Outline(fixed.rectangle(102, 60)))
  expect found.rotation.to_degrees().abs().is_near(0.417, 0.001)
  expect found.overlay().turn == 0.0
}

test "a slot doesn't turn a part, with or without smoothing" {
  found = compare(Outline(fixed.slotted_ell()), Outline(ell()), smoothing: each(0.0, 0.05))
  expect found.overlay().turn == 0.0
}

fn has_turn(found: Match, expected: F64, within: F64) -> Bool {
  turn = found.overlay().turn
  error = turn - expected
  turn.abs() <= pi and (error - tau * (error / tau).round()).abs() < within
}

test "the turn is the average of the middle tenth of the angles" (seed: u32, try_mirror: Bool) {
  var rng = random.new(seed)
  a = disguises.any_pose(drawn.any_shape(edit rng), edit rng)
  b = disguises.any_pose(drawn.any_shape(edit rng), edit rng)
  found = compare(Outline(a), Outline(b), try_mirror)
  expect has_turn(found, laying.turn_of(found, a, b), 1e-9)
}

// The tolerance is the error of following the average in steps. Between unlike outlines the angles
// are far apart, so a small error in their lengths counts for more.
test "with smoothing, the turn goes by the exact averages' angles" (seed: u32, try_mirror: Bool) {
  set_time_limit(120s)
  var rng = random.new(seed)
  width = drawn.width(edit rng)
  a = disguises.any_pose(drawn.any_shape(edit rng), edit rng)
  b = disguises.any_pose(drawn.any_shape(edit rng), edit rng)
  found = compare(Outline(a), Outline(b), try_mirror, width)
  within = 0.02 * (1.0 + found.distance.powi(2))
  expect has_turn(found, laying.smoothed_turn_of(found, a, b, width), within)
}

test "the query is mirrored, turned, resized and moved" (seed: u32, resize: Bool, is_pinned: Bool) {
  var rng = random.new(seed)
  a = disguises.Disguise.move.apply(drawn.any_shape(edit rng), edit rng)
  b = disguises.any_pose(drawn.any_shape(edit rng), edit rng)
  found = compare(Outline(a), Outline(b), try_mirror: true)
  pin = if is_pinned {
    Pin { query: a[1], candidate: Point { x: rng.float(), y: -7 } }
  } else {
    Pin { query: center_of_area(a), candidate: center_of_area(b) }
  }

  laid = found.overlay(resize, if is_pinned { pin } else { none })
  offsets = a.map(point => point - pin.query)
  turned = disguises.rotated(
    if found.is_mirrored { disguises.mirrored(offsets) } else { offsets },
    laid.turn,
  )
  within = 1e-11 * (perimeter(a) + perimeter(b))
  for i, offset in disguises.resized(turned, if resize { found.scale } else { 1.0 }) {
    expect (laid.to_candidate(a[i]) - pin.candidate - offset).length() < within
    expect (laid.to_query(pin.candidate + offset) - a[i]).length() < within
  }
}

test "a pin that isn't finite is the caller's mistake" {
  (good, bad) = (Point.zero(), Point { x: 0, y: each(F64.infinity(), F64.nan()) })
  found = compare(Outline(ell()), Outline(ell()))
  sim.allow_panics(2)
  for pin in [Pin { query: bad, candidate: good }, Pin { query: good, candidate: bad }] {
    expect tasks.isolated(() => found.overlay(pin: pin).turn) fails _
  }
}
