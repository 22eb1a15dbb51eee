import outlines { Arc, Limit, Outline, Pin, Point, Smoothing, compare }
import random
import sim
import tasks
import ./helpers { origins }
import ./models/laying { Laid, are_just_the_far_parts }
import ./shapes/disguises
import ./shapes/fixed { ell }

fn lines(outline: Outline, arcs: [Arc]) -> List<List<Point>> {
  arcs.map(arc => disguises.rounded(outline.points_along(arc), 6))
}

test "a longer plate is out at both ends, until the tolerance reaches its gap" {
  (plate, longer) = (Outline(fixed.rectangle(100, 60)), Outline(fixed.rectangle(102, 60)))
  laid = compare(plate, longer).overlay()
  out = laid.out_of_tolerance(0.5)
  expect lines(plate, out.query)
    == [fixed.points([(100, 0.5), (100, 59.5)]), fixed.points([(0, 59.5), (0, 0.5)])]
  expect out.candidate.size == 2

  wider = laid.out_of_tolerance(each(1.0, 1.5))
  expect wider.query.is_empty() and wider.candidate.is_empty()
}

test "a slot is one arc, and so is the edge across its mouth, with or without smoothing" {
  (slotted, plain) = (Outline(fixed.slotted_ell()), Outline(ell()))
  out = compare(slotted, plain, smoothing: each(0.0, 0.05))
    .overlay(pin: origins)
    .out_of_tolerance(1.0)
  expect lines(slotted, out.query) == [fixed.points([(48, 1), (48, 15), (52, 15), (52, 1)])]
  expect lines(plain, out.candidate) == [fixed.points([(49, 0), (51, 0)])]
}

test "an arc runs on through the first vertex" {
  long = Outline(disguises.started_at(ell(110), 2))
  out = compare(long, Outline(ell())).overlay(pin: origins).out_of_tolerance(1.0)
  expect lines(long, out.query) == [fixed.points([(101, 0), (110, 0), (110, 20), (101, 20)])]
}

test "an arc may be the whole boundary" {
  shape = disguises.started_at(ell(110), 2)
  pin = Pin { ..origins, candidate: Point { x: 1000, y: 0 } }
  out = compare(Outline(shape), Outline(ell())).overlay(pin: pin).out_of_tolerance(1.0)
  expect lines(Outline(shape), out.query) == [shape + shape[..1]]
  expect lines(Outline(ell()), out.candidate) == [ell() + ell()[..1]]
}

test "at a tolerance of 0, arcs end where the boundaries cross, and leave out shared edges" {
  square = Outline(fixed.rectangle(10, 10))
  found = compare(square, square)
  aslant = found.overlay(pin: Pin { ..origins, candidate: Point { x: 5, y: 5 } })
  expect lines(square, aslant.out_of_tolerance(0.0).query) == [
    fixed.points([(5, 0), (10, 0), (10, 10), (0, 10), (0, 5)]),
    fixed.points([(0, 5), (0, 0), (5, 0)]),
  ]

  beside = found.overlay(pin: Pin { ..origins, candidate: Point { x: 10, y: 0 } })
  expect lines(square, beside.out_of_tolerance(0.0).query) == [fixed.rectangle(10, 10)]
}

test "the arcs are just the stretches that are too far" (seed: u32) {
  set_time_limit(120s)
  var rng = random.new(seed)
  laid = Laid.draw(edit rng)
  within = 1e-11 * laid.longer_perimeter()
  gap = laid.overlay.gap().distance
  for tolerance in [
    0.0,
    gap * rng.float(),
    gap * rng.float().powi(8),
    max(gap - within, 0.0),
    gap,
  ] {
    out = laid.overlay.out_of_tolerance(tolerance)
    expect are_just_the_far_parts(out.query, laid.query, laid.candidate, tolerance, within)
    expect are_just_the_far_parts(out.candidate, laid.candidate, laid.query, tolerance, within)
    if tolerance == gap or tolerance <= gap - within {
      expect (out.query + out.candidate).is_empty() == (tolerance == gap)
    }
  }
}

test "a tolerance that's negative or isn't finite is the caller's mistake" {
  tolerance = each(-1e-300, F64.infinity(), F64.nan())
  expect Limit.of(tolerance) is none

  laid = compare(Outline(ell()), Outline(ell())).overlay()
  sim.allow_panics(1)
  expect tasks.isolated(() => laid.out_of_tolerance(tolerance).query.size) fails _
}
