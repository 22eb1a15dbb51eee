// Which fit is reported when several are equally good.

import math { pi }
import outlines { Catalog, Match, Outline, Point, Smoothing, compare }
import ./shapes { points, rectangle, regular, rotated, started_at }

fn plate() -> List<Point> { rectangle(100, 60) }

// Returns the outline from each of its vertices, in both directions.
fn from_each_start(shape: [Point]) -> List<Outline> {
  var ways = List<Outline>()
  for vertex in 0..shape.size {
    restarted = started_at(shape, vertex)
    ways.append([Outline(restarted), Outline(restarted.reversed())])
  }

  ways
}

fn each_match(
  query: [Point],
  candidate: [Point],
  try_mirror: Bool = false,
  smoothing: Smoothing = 0.0,
) -> List<Match> {
  others = from_each_start(candidate)
  from_each_start(query).flat_map(a => others.map(b => compare(a, b, try_mirror, smoothing)))
}

fn turns_by(found: Match, degrees: F64) -> Bool {
  found.rotation.to_degrees().is_near(degrees, 0.001)
}

fn takes_hole_to(found: Match, x: F64, y: F64) -> Bool {
  hole = found.overlay().to_candidate(Point { x: 15, y: 10 })
  hole.x.is_near(x, 0.001) and hole.y.is_near(y, 0.001)
}

test "a plate isn't turned to fit itself, wherever it starts" {
  for found in each_match(plate(), plate(), smoothing: each(0.0, 0.05)) {
    expect found.distance < 1e-6 and turns_by(found, 0) and takes_hole_to(found, 15, 10)
  }
}

test "of two quarter turns, the positive one is taken" {
  for found in each_match(plate(), rectangle(60, 100), smoothing: each(0.0, 0.05)) {
    expect turns_by(found, 90) and takes_hole_to(found, 50, 15)
  }
}

test "a square is turned the shortest way" {
  square = points([(-25, -25), (25, -25), (25, 25), (-25, 25)])
  for found in each_match(square, rotated(square, 70.0.to_radians())) {
    expect turns_by(found, -20) and takes_hole_to(found, 17.516, 4.267)
  }

  for found in each_match(square, rotated(square, 45.0.to_radians())) { expect turns_by(found, 45) }
}

test "a negative turn that's less by more than rounding is taken" {
  for found in each_match(regular(4), rotated(regular(4), 45.0.to_radians() + 1e-11)) {
    expect turns_by(found, -45)
  }
}

test "a slotted plate fits a plain one in four ways, and is turned least" {
  slotted = points([(0, 0), (20, 0), (20, 5), (24, 5), (24, 0)]) + plate()[1..]
  for found in each_match(slotted, plate()) {
    expect found.distance.is_near(0.386, 0.001) and turns_by(found, 1.705)
  }

  for found in each_match(slotted, plate(), smoothing: each(0.0, 0.05)) {
    expect found.overlay().turn == 0.0 and found.overlay().gap().distance.is_near(4.908, 0.001)
    expect takes_hole_to(found, 14.906, 9.908)
  }
}

test "a mirror image is turned least too" {
  zed = points([(0, 0), (60, 0), (60, 40), (100, 40), (100, 60), (40, 60), (40, 20), (0, 20)])
  for found in each_match(zed, shapes.mirrored(zed), try_mirror: true) {
    expect found.is_mirrored and found.distance < 1e-6
    expect turns_by(found, 0) and takes_hole_to(found, -15, 10)
  }
}

test "a part with one best fit is turned as far as that needs" {
  chamfered = points([(0, 0), (100, 0), (100, 59.9), (99.9, 60), (0, 60)])
  for found in each_match(chamfered, shapes.resized(chamfered, -1.0)) {
    expect turns_by(found, 180) and found.overlay().gap().distance == 0.0
  }
}

test "half a revolution is positive, whichever way rounding leans" {
  turned = rotated(shapes.bracket(), each(-pi, pi, 3.0 * pi))
  for found in each_match(shapes.bracket(), turned, smoothing: each(0.0, 0.05)) {
    expect pi - 1e-12 < found.rotation <= pi and pi - 1e-12 < found.overlay().turn <= pi
  }
}

test "a turn that's past it by more than rounding is negative" {
  for found in each_match(shapes.bracket(), rotated(shapes.bracket(), pi + 1e-11)) {
    expect turns_by(found, -180) and found.overlay().turn < 0.0
  }
}

test "a search lists a plate unturned, wherever it starts" {
  var catalog = Catalog<Int>.new()
  for vertex in 0..4 { catalog.put(vertex, Outline(started_at(plate(), vertex))) }
  for query in from_each_start(plate()) {
    ranking = catalog.rank(query, 4, max_gap: 0.1)
    expect ranking.size == 4 and ranking.all(ranked => turns_by(ranked.comparison, 0))
  }
}

test "a polygon of 360 sides is turned by less than one of them" {
  set_time_limit(120s)
  queries = from_each_start(regular(360))
  candidates = from_each_start(rotated(regular(360), 100.25.to_radians()))

  // Each start of either is tried once, since all of the pairs would take minutes.
  for i, query in queries {
    expect turns_by(compare(query, candidates[(i * 7 + i / 360) % 360 + i / 360 * 360]), 0.25)
  }
}
