// Parts that are far from the origin, as they are in map coordinates.

import math { pi, tau }
import outlines { Catalog, Match, Outline, Point, Smoothing, compare }
import random
import ./shapes { from_any_start, regular, resized, rotated, started_at }

fn far(shape: [Point]) -> List<Point> { shape.map(point => point + Point { x: 5e5, y: 5e6 }) }

fn turned_and_far(shape: [Point], degrees: F64) -> List<Point> {
  far(rotated(shape, degrees.to_radians()))
}

fn disk_with_flat(sides: Size) -> List<Point> { regular(sides)[1..] }

fn turns_by(found: Match, degrees: F64) -> Bool {
  found.rotation.to_degrees().is_near(degrees, 0.001)
}

fn expect_rotation(shape: [Point], turned_by: F64, smoothing: Smoothing, degrees: F64) {
  var rng = random.new(1)
  for _ in 0..3 {
    query = from_any_start(shape, edit rng)
    candidate = from_any_start(turned_and_far(shape, turned_by), edit rng)
    expect turns_by(compare(query, candidate, false, smoothing), degrees)
  }
}

test "a disk's one small flat is lined up" {
  disk = disk_with_flat(1000)
  copied = Outline(started_at(turned_and_far(disk, 150), each(0, 2, 600)))
  found = compare(Outline(disk), copied)
  expect turns_by(found, 150) and found.overlay().turn.to_degrees().is_near(150, 0.001)
  expect found.distance < 2e-5

  var catalog = Catalog<Text>.new()
  catalog.put("disk", copied)
  expect catalog.rank(Outline(disk), 1, max_gap: 1e-6).size == 1
}

test "it is from any start, and with smoothing" {
  expect_rotation(disk_with_flat(1000), 150, 0.0, 150)
  expect_rotation(resized(disk_with_flat(360), 5), 150, 0.05, 150)
}

test "so is an oval that's nearly round" {
  expect_rotation(regular(1000).map(point => Point { ..point, y: 0.999 * point.y }), 60, 0.0, 60)
}

test "real ties still get the least turn" {
  smoothing: Smoothing = each(0.0, 0.05)
  expect_rotation(shapes.points([(-25, -25), (25, -25), (25, 25), (-25, 25)]), 70, smoothing, -20)
  expect_rotation(resized(regular(360), 5), 100.25, smoothing, 0.25)
}
