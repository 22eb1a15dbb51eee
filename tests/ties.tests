// Which fit is reported when several are equally good.

import math { pi, tau }
import outlines { Catalog, Match, Outline, Point, Smoothing, compare }
import random { Rng }
import ./helpers { turns_by }
import ./models/slow
import ./shapes/disguises { from_any_start, rotated, started_at }
import ./shapes/drawn { Gear }
import ./shapes/fixed { points, rectangle, regular }

fn plate() -> List<Point> { rectangle(100, 60) }

// Returns the outline from each of its vertices, in both directions.
fn from_each_start(shape: [Point]) -> List<Outline> {
  var ways = List<Outline>()
  for vertex in 0..shape.size {
    restarted = started_at(shape, vertex)
    ways.append([Outline(restarted), Outline(restarted.reversed())])
  }

  ways
}

fn each_match(
  query: [Point],
  candidate: [Point],
  try_mirror: Bool = false,
  smoothing: Smoothing = 0.0,
) -> List<Match> {
  others = from_each_start(candidate)
  from_each_start(query).flat_map(a => others.map(b => compare(a, b, try_mirror, smoothing)))
}

fn takes_hole_to(found: Match, x: F64, y: F64) -> Bool {
  hole = found.overlay().to_candidate(Point { x: 15, y: 10 })
  hole.x.is_near(x, 0.001) and hole.y.is_near(y, 0.001)
}

test "a plate isn't turned to fit itself, wherever it starts" {
  for found in each_match(plate(), plate(), smoothing: each(0.0, 0.05)) {
    expect found.distance < 1e-6 and turns_by(found, 0) and takes_hole_to(found, 15, 10)
  }
}

test "of two quarter turns, the positive one is taken" {
  for found in each_match(plate(), rectangle(60, 100), smoothing: each(0.0, 0.05)) {
    expect turns_by(found, 90) and takes_hole_to(found, 50, 15)
  }
}

test "a square is turned the shortest way" {
  square = points([(-25, -25), (25, -25), (25, 25), (-25, 25)])
  for found in each_match(square, rotated(square, 70.0.to_radians())) {
    expect turns_by(found, -20) and takes_hole_to(found, 17.516, 4.267)
  }

  for found in each_match(square, rotated(square, 45.0.to_radians())) { expect turns_by(found, 45) }
}

test "a negative turn that's less by more than rounding is taken" {
  for found in each_match(regular(4), rotated(regular(4), 45.0.to_radians() + 1e-11)) {
    expect turns_by(found, -45)
  }
}

test "a slotted plate fits a plain one in four ways, and is turned least" {
  slotted = points([(0, 0), (20, 0), (20, 5), (24, 5), (24, 0)]) + plate()[1..]
  for found in each_match(slotted, plate()) {
    expect found.distance.is_near(0.386, 0.001) and turns_by(found, 1.705)
  }

  for found in each_match(slotted, plate(), smoothing: each(0.0, 0.05)) {
    expect found.overlay().turn == 0.0 and found.overlay().gap().distance.is_near(4.908, 0.001)
    expect takes_hole_to(found, 14.906, 9.908)
  }
}

test "a mirror image is turned least" {
  zed = points([(0, 0), (60, 0), (60, 40), (100, 40), (100, 60), (40, 60), (40, 20), (0, 20)])
  for found in each_match(zed, disguises.mirrored(zed), try_mirror: true) {
    expect found.is_mirrored and found.distance < 1e-6
    expect turns_by(found, 0) and takes_hole_to(found, -15, 10)
  }
}

test "a part with one best fit is turned as far as that needs" {
  chamfered = points([(0, 0), (100, 0), (100, 59.9), (99.9, 60), (0, 60)])
  for found in each_match(chamfered, disguises.resized(chamfered, -1.0)) {
    expect turns_by(found, 180) and found.overlay().gap().distance == 0.0
  }
}

test "half a revolution is positive, whichever way rounding leans" {
  turned = rotated(fixed.bracket(), each(-pi, pi, 3.0 * pi))
  for found in each_match(fixed.bracket(), turned, smoothing: each(0.0, 0.05)) {
    expect pi - 1e-12 < found.rotation <= pi and pi - 1e-12 < found.overlay().turn <= pi
  }
}

test "a turn that's past half a revolution by more than rounding is negative" {
  for found in each_match(fixed.bracket(), rotated(fixed.bracket(), pi + 1e-11)) {
    expect turns_by(found, -180) and found.overlay().turn < 0.0
  }
}

test "a search lists a plate unturned, wherever it starts" {
  var catalog = Catalog<Int>.new()
  for vertex in 0..4 { catalog.put(vertex, Outline(started_at(plate(), vertex))) }
  for query in from_each_start(plate()) {
    ranking = catalog.rank(query, 4, max_gap: 0.1)
    expect ranking.size == 4 and ranking.all(ranked => turns_by(ranked.comparison, 0))
  }
}

test "a greatest gap goes by the reported fit, though one that ties with it has a smaller gap" {
  notched = points([(0, 0), (55, 0), (55, 1), (60, 1), (60, 0), (100, 0), (100, 60), (0, 60)])
  tabbed =
    Outline.from_pairs([(-1, 1), (54, 1), (54, 0), (60, 0), (60, 1), (100, 1), (100, 60), (-1, 60)])
  var catalog = Catalog<Text>.new()
  catalog.put("tabbed", tabbed)

  upright = compare(Outline(notched), tabbed)
  expect upright.distance.is_near(0.247, 0.001) and turns_by(upright, 0.559)
  expect upright.overlay().gap().distance.is_near(1.445, 0.001)
  expect catalog.rank(Outline(notched), 1, max_gap: 1.0).is_empty()

  on_its_side = Outline(notched.map(point => Point { x: -point.y, y: point.x }))
  sideways = compare(on_its_side, tabbed)
  expect sideways.distance.is_near(upright.distance, 1e-12) and turns_by(sideways, 89.441)
  expect sideways.overlay().gap().distance.is_near(0.506, 0.001)
  expect catalog.rank(on_its_side, 1, max_gap: 1.0).size == 1
}

test "a polygon of 360 sides is turned by less than one of them" {
  set_time_limit(120s)
  queries = from_each_start(regular(360))
  candidates = from_each_start(rotated(regular(360), 100.25.to_radians()))

  // Each start of either is tried once, since all of the pairs would take minutes.
  for i, query in queries {
    expect turns_by(compare(query, candidates[(i * 7 + i / 360) % 360 + i / 360 * 360]), 0.25)
  }
}

fn expect_same_from_any_start(
  a: [Point],
  b: [Point],
  try_mirror: Bool,
  smoothing: Smoothing,
  edit rng: Rng,
) {
  before = compare(Outline(a), Outline(b), try_mirror, smoothing)
  for _ in 0..3 {
    after = compare(from_any_start(a, edit rng), from_any_start(b, edit rng), try_mirror, smoothing)
    expect after.rotation.is_near(before.rotation, 1e-9)
    for point in a[..2] {
      moved = after.overlay().to_candidate(point) - before.overlay().to_candidate(point)
      expect moved.length() < 1e-8
    }
  }
}

test "restarting or reversing changes no rotation or overlay" (seed: u32, try_mirror: Bool) {
  set_time_limit(120s)
  var rng = random.new(seed)
  (a, b) = drawn.tying_pair(edit rng)
  smoothing: Smoothing = if rng.chance(0.7) { 0.0 } else { drawn.width(edit rng) }
  expect_same_from_any_start(a, b, try_mirror, smoothing, edit rng)
}

// Rounding makes a dip beside the negative fit here, and none beside the positive one.
test "restarting changes no rotation where a smoothed fit has several dips" {
  var rng = random.new(7639)
  (a, b) = drawn.tying_pair(edit rng)
  for _ in 0..10 {
    expect_same_from_any_start(a, b, false, 0.00004239754417630122, edit rng)
  }
}

// The bottom of the dip is level here, and from some starts the lap ends on it.
test "restarting changes no rotation between smoothed copies that were written to a few decimals" {
  var rng = random.new(5706)
  (a, b) = drawn.tying_pair(edit rng)
  decimals = each(8..16)
  (query, candidate) = (disguises.rounded(a, decimals), disguises.rounded(b, decimals))
  for found in each_match(query, candidate, smoothing: 0.0005090595606853914) {
    expect turns_by(found, 30)
  }
}

test "the rotation is the model's least turn" (seed: u32, try_mirror: Bool) {
  set_time_limit(120s)
  var rng = random.new(seed)
  (a, b) = if rng.chance(0.7) {
    drawn.tying_pair(edit rng)
  } else {
    (drawn.any_shape(edit rng), drawn.any_shape(edit rng))
  }

  found = compare(from_any_start(a, edit rng), from_any_start(b, edit rng), try_mirror)
  laid = if found.is_mirrored { disguises.mirrored(a) } else { a }
  expect found.rotation.is_near(slow.rotation(laid, b), 1e-9)
}

// test/largest_ties.stet does the same at 10,000 vertices.
test "a gear is turned by no more than half a tooth" (seed: u32, gear: Gear) {
  set_time_limit(120s)
  var rng = random.new(seed)
  teeth = 3 + rng.below(60)
  smoothing: Smoothing = if teeth < 10 { drawn.width(edit rng) } else { 0.0 }
  shape = gear.draw(edit rng, teeth)
  pitch = tau / F64(teeth)
  least = pitch * (if rng.chance(0.5) { 0.5 } else { rng.float() - 0.5 })
  turned = rotated(shape, least + pitch * F64(rng.below(teeth)))
  found =
    compare(from_any_start(shape, edit rng), from_any_start(turned, edit rng), false, smoothing)
  expect found.rotation.is_near(least, 1e-9) and found.overlay().gap().distance < 1e-9
}

test "a flaw that's more than rounding breaks a tie" {
  var flawed = plate()
  flawed[2].x += each(1e-3, 1e-6, 1e-9)
  for found in each_match(flawed, disguises.resized(flawed, -1.0)) { expect turns_by(found, 180) }
}

test "a mirror image isn't used for turning less" {
  tee = points([(1, 0), (2, 0), (2, 2), (3, 2), (3, 3), (0, 3), (0, 2), (1, 2)])
  lying = rotated(tee, pi / 2.0)
  for found in each_match(lying, disguises.mirrored(lying), try_mirror: true) {
    expect not found.is_mirrored and turns_by(found, 180)
  }
}

// It's exact only when turned by half a revolution, and is a few roundings off without that.
test "the distance is the closest fit's, though another is reported" {
  var nearly = plate()
  nearly[2].x += 5e-12
  found = compare(Outline(nearly), Outline(disguises.resized(nearly, -1.0)))
  expect turns_by(found, 0) and found.distance < 1e-12
}
