import math { pi }
import outlines { Catalog, Outline, Point, Smoothing, compare }
import random
import sim
import tasks
import ./helpers { distance }
import ./models/pairing { Curve }
import ./models/slow
import ./models/sweep
import ./shapes/disguises { Disguise }
import ./shapes/drawn { Family }
import ./shapes/fixed

fn slotted_plate(width: F64, depth: F64) -> List<Point> {
  slot = fixed.points([(0, 0), (3, 0), (3, depth), (3.0 + width, depth), (3.0 + width, 0)])
  slot + fixed.rectangle(10, 6)[1..]
}

test "smoothing fades a notch, and keeps a change of proportion" {
  plate = fixed.rectangle(10, 6)
  notched = slotted_plate(0.2, 0.2)
  wider = fixed.rectangle(10.2, 6)
  expect distance(plate, notched, 0.0) > distance(plate, wider, 0.0)
  expect distance(plate, notched, 0.1) < distance(plate, notched, 0.0) / 10.0
  expect distance(plate, notched, 0.1) < distance(plate, wider, 0.1)
}

test "smoothing agrees with averaging points along the boundary" {
  var rng = random.new(each(0..6))
  a = drawn.any_shape(edit rng)
  b = drawn.any_shape(edit rng)
  expected = distance(slow.averaged(a, 0.1), slow.averaged(b, 0.1), 0.0)
  expect distance(a, b, 0.1).is_near(expected, 0.003)
}

test "smoothing agrees with the exact average at any width" (seed: u32) {
  set_time_limit(120s)
  var rng = random.new(seed)
  a = disguises.any_pose(drawn.any_shape(edit rng), edit rng)
  b = disguises.any_pose(drawn.any_shape(edit rng), edit rng)
  width = if rng.chance(0.2) { drawn.listed_width(edit rng) } else { drawn.width(edit rng) }
  expected = if width < 1e-7 {
    slow.squared_distance(a, b)
  } else {
    sweep.squared_distance(Curve.smoothed(a, width), Curve.smoothed(b, width))
  }

  expect distance(a, b, width).is_near(max(expected, 0.0).sqrt(), 0.02)
}

test "no disguise changes a smoothed distance" (seed: u32) {
  var rng = random.new(seed)
  shape = drawn.any_shape(edit rng)
  other = drawn.any_shape(edit rng)
  width = drawn.listed_width(edit rng)
  expected = distance(shape, other, width).powi(2)
  for disguise in Disguise.all {
    changed = disguise.apply(shape, edit rng)
    expect distance(shape, changed, width) < 1e-5
    expect distance(changed, other, width).powi(2).is_near(expected, 1e-10)
  }
}

test "a larger shape is the same as its disguise, with smoothing" (seed: u32, family: Family) {
  set_time_limit(120s)
  var rng = random.new(seed)

  // A star has some sixty steps for each vertex.
  shape = family.draw(edit rng, 20 + rng.below(if family == :star { 20 } else { 200 }))
  expect distance(shape, disguises.disguised(shape, edit rng), drawn.width(edit rng)) < 1e-5
}

test "a vertex that's written to a few decimals counts for less with smoothing than without" {
  triangle = fixed.points([(0, 0), (3, 1), (0, 2)])
  added = Point { x: 0.2, y: each(0.067, 0.0667, 0.06667, 0.066667, 0.0666667) }
  split = triangle[..1] + [added] + triangle[1..]
  expect distance(triangle, split, each(0.01, 0.1, 0.49)) < distance(triangle, split, 0.0)
}

// Returns how far some added vertices move a shape, without smoothing and with it.
fn moved_by_rounding(edit rng: random.Rng) -> (F64, F64) {
  shape = if rng.chance(0.8) { drawn.any_shape(edit rng) } else { Family.blob.draw(edit rng, 100) }
  posed = disguises.any_pose(shape, edit rng)
  count = if rng.chance(0.5) { 1 } else { rng.below(40) }
  split = disguises.with_rounded_vertices(posed, count, 3 + rng.below(10), edit rng)

  // Rounding can carry a vertex past its neighbor, and that's a crossing.
  _ = Outline(split) catch :crosses_itself(_, _) { return (0.0, 0.0) }
  (distance(posed, split, 0.0), distance(posed, split, drawn.width(edit rng)))
}

// The exception is a vertex so near to a shallow corner that either could be the corner, which is
// about one draw in 40,000. It's held to the accuracy of the steps.
test "smoothing doesn't blow up the rounding in added vertices" (seed: u32) {
  set_time_limit(120s)
  var rng = random.new(seed)
  moves = List.filled_by(8, _ => moved_by_rounding(edit rng))
  expect moves.count(((plain, smoothed)) => smoothed > 10.0 * plain + 1e-6) <= 1
  expect moves.all(((plain, smoothed)) => smoothed < 10.0 * plain + 0.02)
}

test "added vertices move the smoothing's steps in none of 2,000 draws" {
  set_time_limit(120s)
  var rng = random.new(1)
  moves = List.filled_by(2000, _ => moved_by_rounding(edit rng))
  expect moves.all(((plain, smoothed)) => smoothed <= 10.0 * plain + 1e-6)
}

test "a vertex that could be taken for a shallow corner only moves the steps" {
  var rng = random.new(each(32868, 41334, 80100, 121488))
  (_, smoothed) = moved_by_rounding(edit rng)
  expect smoothed < 0.01
}

test "with smoothing, a faint bend still counts for what it is" {
  plate = fixed.rectangle(10, 6)
  bent = plate[..1] + [Point { x: 5, y: each(1e-5, 1e-3) }] + plate[1..]
  expect 0.3 < distance(plate, bent, 0.1) / distance(plate, bent, 0.0) < 1.0
}

test "two added vertices that nearly coincide aren't a corner" {
  plate = fixed.rectangle(10, 6)
  split = plate[..1] + fixed.points([(1, 0), (1.000000000001, 1e-15)]) + plate[1..]
  expect distance(plate, split, 0.1) < 1e-6
}

test "a vertex that's added just beside a corner isn't another corner" {
  plate = fixed.rectangle(10, 6)
  split = plate[..1] + fixed.points([(1e-9, 2e-14)]) + plate[1..]
  expect compare(Outline(plate), Outline(split), smoothing: 0.1).main_differences().is_empty()
}

test "a hairline slit is smoothed like a thin one" {
  angle = each(0.0, 0.3, 1.0, 2.5)
  tip = fixed.points([(0, 0), (3, 0), (3, 4)])
  rest = fixed.rectangle(10, 6)[1..]
  hairline = disguises.rotated(tip + [Point { x: 3.0 + 1e-14, y: 0 }] + rest, angle)
  expect distance(hairline, tip + [Point { x: 3.0 + 1e-6, y: 0 }] + rest, each(0.0, 0.001, 0.1))
    < 0.002
}

test "a smoothed match gives positions on the original outlines" {
  query = Outline(fixed.bracket())
  images = disguises.rotated(disguises.mirrored(fixed.bracket()), 1.0)
  candidate = Outline(disguises.started_at(images, 3))
  found = compare(query, candidate, try_mirror: true, smoothing: 0.1)
  expect found.is_mirrored and found.rotation.is_near(1.0, 1e-9)
  for vertex, image in images {
    position = query.position_of(vertex) else panic("it has as many vertices as its image")
    expect (candidate.point_at(found.on_candidate(position)) - image).length() < 1e-9
  }
}

test "with smoothing, rounding is neither a difference nor a reason to mirror" (seed: u32) {
  var rng = random.new(seed)
  shape = fixed.regular(3 + rng.below(6))
  symmetric = Outline(disguises.disguised(shape, edit rng))
  width = drawn.listed_width(edit rng)
  expect compare(symmetric, Outline(shape), smoothing: width).main_differences().is_empty()
  other = Outline(drawn.any_shape(edit rng))
  expect not compare(symmetric, other, true, width, mirror_margin: 0.0).is_mirrored
}

test "a smoothing under 2^-24 is exactly the same as none" {
  (part, plate) = (Outline(fixed.ell()), Outline(fixed.rectangle(100, 60)))
  plain = compare(part, plate)
  expect plain.distance.is_near(0.785, 0.001)

  found = compare(part, plate, smoothing: each(1e-300, 5e-8))
  expect found.distance == plain.distance and found.rotation == plain.rotation
  expect found.shift() == plain.shift() and found.arcs == plain.arcs
}

test "a smoothing from outside can be checked" {
  expect Smoothing.of(each(-0.1, 0.6, F64.nan())) is none
}

test "an L that's upside down is turned over, even at the greatest smoothing" {
  var rng = random.new(each(0..12))
  part = disguises.from_any_start(fixed.ell(), edit rng)
  upside_down = disguises.from_any_start(disguises.resized(fixed.ell(), -1.0), edit rng)
  found = compare(part, upside_down, smoothing: 0.49)
  expect found.rotation.is_near(pi, 1e-9) and found.overlay().gap().distance == 0.0
  expect (found.overlay().to_candidate(Point { x: 15, y: 10 }) + Point { x: 15, y: 10 }).length()
    < 1e-9
}

test "a smoothing over 0.49 is the caller's mistake" {
  width = each(0.491, 0.5, 0.6)
  expect Smoothing.of(width) is none

  outline = Outline(fixed.ell())
  sim.allow_panics(2)
  expect tasks.isolated(() => compare(outline, outline, smoothing: width).distance) fails _
  expect tasks.isolated(() => Catalog<Int>.new(width).size()) fails _
}

// The width is generated from its type, so this tries the ends of whatever range that allows.
test "at any width that's allowed, a turned copy is laid on itself" (width: Smoothing, seed: u32) {
  set_time_limit(120s)
  var rng = random.new(seed)
  shape = drawn.star(edit rng, 3 + rng.below(6))
  found = compare(Outline(shape), Outline(disguises.any_pose(shape, edit rng)), smoothing: width)
  expect found.overlay().gap().distance < 1e-9
}
