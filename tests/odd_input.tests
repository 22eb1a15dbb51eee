// Vertices that nobody chose with care.

import outlines { Outline, Overlay, Pin, Point, Smoothing, compare }
import random
import ./models/slow
import ./shapes/disguises
import ./shapes/drawn
import ./shapes/fixed

// On a 3 by 3 grid, edges can only meet at a multiple of 1/120 of the way along them.
fn visits_no_point_twice(cells: [Int]) -> Bool {
  var seen = Set<(Int, Int)>()
  for i, from in cells {
    to = cells[(i + 1) % cells.size]
    if from == to { continue }
    for step in 0..120 {
      point = (from % 3 * (120 - step) + to % 3 * step, from / 3 * (120 - step) + to / 3 * step)
      if seen.has(point) { return false }
      seen.add(point)
    }
  }

  seen.size > 0
}

test "a walk on a small grid is an outline just if it visits no point twice" (seed: u32) {
  var rng = random.new(seed)
  for size in 3..=8 {
    cells = List.filled_by(size, _ => rng.below(9))
    shape = cells.map(cell => Point { x: F64(cell % 3), y: F64(cell / 3) })
    outline = Outline(shape) catch _ {
      expect not visits_no_point_twice(cells)
      continue
    }

    expect visits_no_point_twice(cells)
    distance = compare(outline, Outline(fixed.bracket())).distance
    expect distance.powi(2).is_near(slow.squared_distance(shape, fixed.bracket()), 1e-11)
  }
}

fn expect_refused_or_comparable(shape: [Point]) {
  outline = Outline(shape) catch _ { return }
  widths: List<Smoothing> = [0.0, 6e-8, 0.1, 0.49]
  for smoothing in widths {
    expect compare(outline, outline, smoothing: smoothing).distance == 0.0
    expect compare(outline, outline, smoothing: smoothing).overlay().gap().distance == 0.0

    found = compare(outline, Outline(fixed.bracket()), true, smoothing)
    expect found.distance.is_finite() and found.rotation.is_finite() and 0.0 <= found.shift() < 1.0
    for pair in found.arcs {
      expect outline.points_along(pair.query).all(point => point.is_finite())
    }

    for pin in [none, Pin { query: shape[0], candidate: shape[1] }] {
      for resize in [false, true] { expect_measurable(found.overlay(resize, pin)) }
    }
  }
}

fn expect_measurable(laid: Overlay) {
  gap = laid.gap()
  expect laid.turn.is_finite() and gap.distance >= 0.0
  expect 0.0 <= gap.query_position < 1.0 and 0.0 <= gap.candidate_position < 1.0
  for tolerance in [0.0, 1.0, F64.max_value()] {
    out = laid.out_of_tolerance(tolerance)
    if gap.distance <= tolerance { expect out.query.is_empty() and out.candidate.is_empty() }
    if gap.distance == F64.infinity() { expect out.query.size + out.candidate.size > 0 }
  }
}

test "any floats are refused or can be compared" (pairs: [(F64, F64); 5]) {
  for size in 3..=5 { expect_refused_or_comparable(fixed.points(pairs[..size])) }
}

test "an outline that's barely wider than rounding is refused or can be compared" (seed: u32) {
  var rng = random.new(seed)
  shape = drawn.any_shape(edit rng)
  squeeze = 10.0.pow(-12.0 - 5.0 * rng.float())
  sliver =
    disguises.rotated(shape.map(point => Point { ..point, y: point.y * squeeze }), rng.float())
  speck = shape.map(point => point.scale(squeeze) + Point { x: 1, y: 1 })
  expect_refused_or_comparable(sliver)
  expect_refused_or_comparable(speck)
}
