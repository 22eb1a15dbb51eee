import outlines { Arc, Match, Outline, Point, compare }
import random
import sim
import tasks
import ./shapes/disguises
import ./shapes/drawn
import ./shapes/fixed
import ./shapes/measure

// Checks what must be true of any match's arcs.
fn expect_sound_arcs(found: Match, query: [Point], candidate: [Point]) {
  expect_covered_once(found.arcs.map(pair => pair.query), query)
  expect_covered_once(found.arcs.map(pair => pair.candidate), candidate)

  for pair in found.arcs {
    expect pair.candidate.has(found.on_candidate(middle(pair.query)))
    expect pair.query.has(found.on_query(middle(pair.candidate)))
  }

  if found.distance > 1e-4 {
    expect found.arcs.sum(pair => pair.share).is_near(1.0, 1e-12)
  }
}

fn middle(arc: Arc) -> F64 { (arc.start() + arc.end()) / 2.0 }

fn expect_covered_once(arcs: [Arc], shape: [Point]) {
  expect arcs.sum(arc => arc.length()) == 1.0
  for arc in arcs {
    for position in [arc.start(), middle(arc), arc.end()] {
      expect arcs.count(other => other.has(position)) == 1
    }
  }

  outline = Outline(shape)
  var traced = 0.0
  for arc in arcs {
    line = outline.points_along(arc)
    for i in 1..line.size { traced += (line[i] - line[i - 1]).length() }
  }

  expect (traced / measure.perimeter(shape)).is_near(1.0, 1e-11)
}

test "the arcs cover each boundary once" (seed: u32, try_mirror: Bool) {
  var rng = random.new(seed)
  a = disguises.disguised(drawn.any_shape(edit rng), edit rng)
  b = drawn.any_shape(edit rng)
  expect_sound_arcs(compare(Outline(a), Outline(b), try_mirror), a, b)
}

test "smoothed arcs cover the original boundaries once" (seed: u32, try_mirror: Bool) {
  var rng = random.new(seed)
  a = disguises.disguised(drawn.any_shape(edit rng), edit rng)
  b = drawn.any_shape(edit rng)
  expect_sound_arcs(compare(Outline(a), Outline(b), try_mirror, drawn.listed_width(edit rng)), a, b)
}

// Returns the points along each main difference, rounded and sorted.
fn marked_lines(query: Outline, candidate: Outline) -> List<List<(F64, F64)>> {
  lines = compare(query, candidate).main_differences().map(pair => query.points_along(pair.query))
  lines.map(line => line.map(point => (point.x.round_to(6), point.y.round_to(6)))).sorted()
}

test "a nick differs from a burr on just its two sides, wherever the outline starts" {
  nicked = Outline(disguises.started_at(fixed.nicked_plate(), each(0..7)))
  var burred = fixed.nicked_plate()
  burred[2].y = -0.2
  expect marked_lines(nicked, Outline(burred)) == [[(3, 0), (3.2, 0.2)], [(3.2, 0.2), (3.4, 0)]]
}

test "a nick lengthens the boundary, which also puts corners out of step" {
  extra = 0.4 * 2.0.sqrt() - 0.4
  bottom = (10.0 - extra * 16.0 / 32.0).round_to(6)
  side = (6.0 - extra * 10.0 / 32.0).round_to(6)
  expect marked_lines(Outline(fixed.nicked_plate()), Outline(fixed.rectangle(10, 6)))
    == [[(3, 0), (3.2, 0.2)], [(3.2, 0.2), (3.4, 0)], [(bottom, 0), (10, 0)], [(10, side), (10, 6)]]
}

test "an arc's share is its length times its squared angle" {
  // The angle is 75 degrees on two twelfths of the way, and 15 degrees on the rest.
  found = compare(Outline(fixed.rectangle(1, 1)), Outline(fixed.rectangle(2, 1)))
  twelfths = found.main_differences(1.0).map(pair => {
    ((12.0 * pair.query.length()).round_to(9), (12.0 * pair.share).round_to(9))
  })

  expect twelfths == [(1, 5), (1, 5), (5, 1), (5, 1)]
}

test "an angle of just a third of the distance is level" {
  // The angle is 81 degrees on two twentieths of the way, and 9 on the rest. The distance is 27.
  plate = disguises.rotated(fixed.rectangle(3, 2), each(0.0, 0.3, 2.0))
  found = compare(Outline(fixed.rectangle(1, 1)), Outline(plate))
  twentieths = found.main_differences(1.0).map(pair => {
    ((20.0 * pair.query.length()).round_to(9), (20.0 * pair.share).round_to(9))
  })

  expect twentieths == [(1, 9), (1, 9), (9, 1), (9, 1)]
}

test "the main differences are the fewest that reach the portion" (seed: u32) {
  var rng = random.new(seed)
  found = compare(Outline(drawn.star(edit rng, 9)), Outline(drawn.any_shape(edit rng)))
  portion = 0.01 + 0.98 * rng.float()
  shares = found.main_differences(portion).map(pair => pair.share)
  expect shares == found.arcs.map(pair => pair.share).sorted().reversed().first_items(shares.size)
  expect shares[..shares.size - 1].sum() < portion <= shares.sum()
}

test "there are no main differences for a portion of 0" {
  found = compare(Outline(fixed.ell()), Outline(fixed.rectangle(100, 60)))
  expect found.main_differences(0.0).is_empty()
}

test "a portion that isn't from 0 to 1 is the caller's mistake" {
  portion = each(-0.1, 1.1, F64.nan())
  found = compare(Outline(fixed.ell()), Outline(fixed.rectangle(100, 60)))
  sim.allow_panics(1)
  expect tasks.isolated(() => found.main_differences(portion).size) fails _
}

test "rounding isn't reported as a difference" (seed: u32) { expect_no_difference(seed) }

test "a corner that's merged with a vertex beside it isn't a difference" {
  expect_no_difference(3683117800)
}

fn expect_no_difference(seed: u32) {
  var rng = random.new(seed)
  shape = drawn.any_shape(edit rng)
  found = compare(Outline(shape), Outline(disguises.disguised(shape, edit rng)))
  expect found.arcs.size == 1 and found.main_differences(1.0).is_empty()
}

test "a disguise doesn't change how the boundary is cut" (seed: u32) { expect_same_cuts(seed) }

test "an edge so short that its heading is unsure doesn't change the cuts" {
  expect_same_cuts(4198585901)
}

fn expect_same_cuts(seed: u32) {
  var rng = random.new(seed)
  shape = drawn.star(edit rng, 8)
  other = Outline(drawn.star(edit rng, 6))
  before = compare(Outline(shape), other).main_differences(1.0)
  after = compare(Outline(disguises.disguised(shape, edit rng)), other).main_differences(1.0)
  expect after.size == before.size
  for i, pair in before {
    expect after[i].query.length().is_near(pair.query.length(), 1e-9)
  }
}
