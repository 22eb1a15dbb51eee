import outlines { Outline, Point, compare }
import random
import ./shapes

test "the shift is where the query's first vertex is on the candidate" {
  found = compare(Outline(shapes.bracket()), Outline(shapes.started_at(shapes.bracket(), 2)))
  expect found.shift() == 10.0 / 16.0
}

test "each point corresponds to its own image" (seed: u32, is_reversed: Bool) {
  var rng = random.new(seed)
  shape = shapes.star(edit rng, 9)
  images = shapes.started_at(shape.map(image), rng.below(9))
  query = Outline(shape)
  candidate = Outline(if is_reversed { images.reversed() } else { images })

  found = compare(query, candidate)
  for position in [0.0, rng.float(), 1.0, -rng.float()] {
    there = candidate.point_at(found.on_candidate(position))
    expect (image(query.point_at(position)) - there).length() < 1e-12
    back = query.point_at(found.on_query(position))
    expect (image(back) - candidate.point_at(position)).length() < 1e-12
  }
}

fn image(point: Point) -> Point { point.perpendicular().scale(3.0) + Point { x: 5, y: -2 } }
