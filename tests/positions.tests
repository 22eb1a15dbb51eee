import outlines { Outline, Point, compare }
import random
import sim
import tasks
import ./shapes/disguises
import ./shapes/drawn
import ./shapes/fixed

test "the shift is where the query's first vertex is on the candidate" {
  found = compare(Outline(fixed.bracket()), Outline(disguises.started_at(fixed.bracket(), 2)))
  expect found.shift() == 10.0 / 16.0
}

test "each point corresponds to its own image" (seed: u32, is_reversed: Bool, is_mirrored: Bool) {
  var rng = random.new(seed)
  shape = drawn.star(edit rng, 9)
  images = disguises.started_at(shape.map(point => image(point, is_mirrored)), rng.below(9))
  query = Outline(shape)
  candidate = Outline(if is_reversed { images.reversed() } else { images })

  found = compare(query, candidate, try_mirror: true)
  expect found.is_mirrored == is_mirrored
  for position in [0.0, rng.float(), 1.0, -rng.float()] {
    there = candidate.point_at(found.on_candidate(position))
    expect (image(query.point_at(position), is_mirrored) - there).length() < 1e-12
    back = query.point_at(found.on_query(position))
    expect (image(back, is_mirrored) - candidate.point_at(position)).length() < 1e-12
  }
}

fn image(point: Point, is_mirrored: Bool) -> Point {
  flipped = if is_mirrored { Point { ..point, x: -point.x } } else { point }
  flipped.perpendicular().scale(3.0) + Point { x: 5, y: -2 }
}

test "an arc has a position in any lap just if it has it in the first" {
  found = compare(Outline(fixed.ell()), Outline(fixed.rectangle(100, 60)))
  arcs = found.arcs.flat_map(pair => [pair.query, pair.candidate])
  expect arcs.count(arc => arc.has(0.25)) == 2
  for arc in arcs {
    expect arc.has(1.25) == arc.has(0.25) and arc.has(-0.75) == arc.has(0.25)
  }
}

test "a position that isn't finite is the caller's mistake" {
  position = each(F64.nan(), F64.infinity(), -F64.infinity())
  part = Outline(fixed.ell())
  found = compare(part, Outline(fixed.rectangle(100, 60)))
  sim.allow_panics(4)
  expect tasks.isolated(() => part.point_at(position)) fails _
  expect tasks.isolated(() => found.on_candidate(position)) fails _
  expect tasks.isolated(() => found.on_query(position)) fails _
  expect tasks.isolated(() => found.arcs[0].query.has(position)) fails _
}
