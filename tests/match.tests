// Checks all that a match reports about two different shapes against the pairing that it describes.

import outlines { Match, Outline, Point, Smoothing, compare }
import random
import ./models/pairing { Curve, Pairing, Piece, squared_angles }
import ./shapes/disguises
import ./shapes/drawn
import ./shapes/fixed

fn matched(seed: u32, try_mirror: Bool) -> (Match, Pairing) {
  var rng = random.new(seed)
  a = disguises.any_pose(drawn.any_shape(edit rng), edit rng)
  b = disguises.any_pose(drawn.any_shape(edit rng), edit rng)
  found = compare(Outline(a), Outline(b), try_mirror)
  query = if found.is_mirrored { disguises.mirrored(a) } else { a }
  (found, Pairing.new(Curve.of(query), Curve.of(b), found.shift(), found.rotation))
}

test "the label, shift and rotation give the distance" (seed: u32, try_mirror: Bool) {
  (found, paired) = matched(seed, try_mirror)
  expect squared_angles(paired.pieces()).is_near(found.distance.powi(2), 1e-11)

  // Any other rotation would add its square to that.
  expect paired.mean_angle().abs() < 1e-11
}

test "corresponding positions are equally far from the shift" (seed: u32, try_mirror: Bool) {
  (found, paired) = matched(seed, try_mirror)
  for position in [0.0, 0.123, 0.5, 0.987] {
    there = found.on_candidate(position)
    expect is_whole(paired.candidate_range(there, there).start - position)
    expect is_whole(paired.candidate_range(position, position).start - found.on_query(position))
  }
}

fn is_whole(laps: F64, within: F64 = 1e-12) -> Bool { laps.is_near(laps.round(), within) }

test "a pair's arcs lie on each other, and hold its share" (seed: u32, try_mirror: Bool) {
  (found, paired) = matched(seed, try_mirror)
  for pair in found.arcs {
    here = paired.query_range(pair.query.start(), pair.query.end())
    there = paired.candidate_range(pair.candidate.start(), pair.candidate.end())
    expect is_whole(here.start - there.start) and pair.query.length() == pair.candidate.length()
    expect squared_angles(paired.pieces(here)).is_near(pair.share * found.distance.powi(2), 1e-11)
  }
}

type Veer = left | level | right

// Leaves out the slivers that rounding makes where two corners meet.
fn veers_of(pieces: [Piece], distance: F64) -> List<Veer> {
  slight = 0.333_334 * distance
  pieces.filter(piece => piece.length > 1e-12).map(piece => {
    if piece.angle > slight { Veer.left } else if piece.angle < -slight { :right } else { :level }
  })
}

test "each arc is a longest stretch that veers one way" (seed: u32, try_mirror: Bool) {
  (found, paired) = matched(seed, try_mirror)
  if found.distance < 1e-5 { return }

  veers = found.arcs.map(pair => {
    veers_of(
      paired.pieces(paired.query_range(pair.query.start(), pair.query.end())),
      found.distance,
    )
  })

  for i, on_arc in veers {
    expect on_arc.size > 0 and on_arc.all(veer => veer == on_arc[0])
    expect veers[(i + 1) % veers.size].first() != on_arc[0]
  }
}

// The tolerances are the error of following the average in steps.
fn expect_smoothed_match(a: [Point], b: [Point], try_mirror: Bool, width: Smoothing) {
  found = compare(Outline(a), Outline(b), try_mirror, width)
  query = Curve.smoothed(if found.is_mirrored { disguises.mirrored(a) } else { copy a }, width)
  paired = Pairing.new(query, Curve.smoothed(b, width), found.shift(), found.rotation)
  expect squared_angles(paired.pieces()).sqrt().is_near(found.distance, 0.02)
  expect paired.mean_angle().abs() < 0.02

  for pair in found.arcs {
    here = paired.query_range(pair.query.start(), pair.query.end())
    there = paired.candidate_range(pair.candidate.start(), pair.candidate.end())
    expect is_whole(here.start - there.start, 0.003) and is_whole(here.end - there.end, 0.003)
    expect squared_angles(paired.pieces(here))
      .sqrt()
      .is_near(pair.share.sqrt() * found.distance, 0.03)
  }
}

test "a smoothed match describes the exact averages" (seed: u32, try_mirror: Bool) {
  set_time_limit(120s)
  var rng = random.new(seed)
  a = disguises.any_pose(drawn.any_shape(edit rng), edit rng)
  b = disguises.any_pose(drawn.any_shape(edit rng), edit rng)
  expect_smoothed_match(a, b, try_mirror, drawn.width(edit rng))
}

test "a smoothed match describes an average that slows down along a spike" {
  spiked = fixed.points([(0, 0), (2, 0), (2, 1), (1.05, 1), (1, 5), (0.95, 1), (0, 1)])
  expect_smoothed_match(spiked, fixed.bracket(), false, each(0.2, 0.3, 0.4, 0.49))
}

test "a smoothed match describes the averages of two copies that turn sharply" {
  var rng = random.new(832068542)
  a = disguises.any_pose(drawn.any_shape(edit rng), edit rng)
  b = disguises.any_pose(drawn.any_shape(edit rng), edit rng)
  expect_smoothed_match(a, b, false, drawn.width(edit rng))
}
