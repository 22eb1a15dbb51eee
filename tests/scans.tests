// Outlines that are traced around the pixels of a scan.

import outlines { Catalog, Outline, Overlay, Point, compare }
import random
import ./shapes/disguises { from_any_start, rotated }
import ./shapes/fixed { ell }

const pixel = 0.25

fn is_inside(point: Point, shape: [Point]) -> Bool {
  var crossings = 0
  for i, from in shape {
    to = shape[(i + 1) % shape.size]
    if (from.y > point.y) == (to.y > point.y) { continue }
    if from.mix(to, (point.y - from.y) / (to.y - from.y)).x > point.x { crossings += 1 }
  }

  crossings % 2 == 1
}

// Returns the corners of the boundary of the pixels whose centers are inside the shape. It walks
// right from a point that's well inside, and then around, with those pixels on its left.
fn scan(shape: [Point], inside: Point) -> List<Point> {
  var at = inside.map(part => (part / pixel).round() * pixel)
  while is_inside(at + Point { x: 0.5 * pixel, y: 0.5 * pixel }, shape) { at.x += pixel }

  var corners = List<Point>(), step = Point { x: 0, y: pixel }
  loop {
    at += step
    if corners.first() == at { return corners }
    left = step.perpendicular()
    ahead_left = is_inside(at + (step + left).scale(0.5), shape)
    if ahead_left and not is_inside(at + (step - left).scale(0.5), shape) { continue }
    corners.push(at)
    step = if ahead_left { -left } else { left }
  }
}

fn scanned_ell(degrees: F64, part: [Point] = ell()) -> List<Point> {
  angle = degrees.to_radians()
  scan(rotated(part, angle), rotated([Point { x: 15, y: 10 }], angle)[0])
}

fn fits_at(laid: Overlay, degrees: F64) -> Bool {
  laid.turn.to_degrees().is_near(degrees, 0.5) and laid.gap().distance < 0.8
}

test "with smoothing, a scan is laid along the part and not along its pixels" {
  var rng = random.new(each(0..4))
  expect scanned_ell(20).size == 880
  (traced, part) = (from_any_start(scanned_ell(20), edit rng), from_any_start(ell(), edit rng))
  laid = compare(traced, part, smoothing: 0.05).overlay()
  expect fits_at(laid, -20)
  expect (laid.to_candidate(Point { x: 15, y: 10 }) - Point { x: 17.511, y: 4.267 }).length() < 0.25

  var catalog = Catalog<Text>.new(0.05)
  catalog.put("L", part)
  expect catalog.rank(traced, 1, max_gap: 1.0).size == 1
}

test "a search finds a scan that lay face down, but only with mirroring" {
  face_down = Outline(disguises.mirrored(scanned_ell(20)))
  var catalog = Catalog<Text>.new(0.05)
  catalog.put("L", Outline(ell()))
  ranking = catalog.rank(face_down, 1, try_mirror: true, max_gap: 1.0)
  expect ranking.size == 1 and ranking[0].comparison.is_mirrored
  expect fits_at(ranking[0].comparison.overlay(), -20)
  expect catalog.rank(face_down, 1, max_gap: 1.0).is_empty()
}

test "without smoothing, a scan is laid along its pixels" {
  expect compare(Outline(scanned_ell(20)), Outline(ell())).overlay().turn == 0.0
}

test "a scan at any angle may be the query or the candidate" {
  degrees = each(5.0, 10.0, 30.0, 45.0, 110.0)
  var rng = random.new(each(0..2))
  (traced, part) = (from_any_start(scanned_ell(degrees), edit rng), from_any_start(ell(), edit rng))
  expect fits_at(compare(traced, part, smoothing: 0.05).overlay(), -degrees)
  expect fits_at(compare(part, traced, smoothing: 0.05).overlay(), degrees)
}

test "two scans at different angles are laid along each other" {
  var rng = random.new(each(0..2))
  query = from_any_start(scanned_ell(10), edit rng)
  found = compare(query, from_any_start(scanned_ell(30), edit rng), smoothing: 0.05)
  expect found.overlay().turn.to_degrees().is_near(20, 0.5)
}

test "a scan of any L lands on that L, however it lay on the glass" (seed: u32) {
  set_time_limit(120s)
  var rng = random.new(seed)
  (part, degrees) = (ell(70.0 + 50.0 * rng.float()), 358.0 * rng.float() - 179.0)
  traced = from_any_start(scanned_ell(degrees, part), edit rng)
  expect fits_at(compare(Outline(part), traced, smoothing: 0.05).overlay(), degrees)
}
