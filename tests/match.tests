// Checks all that a match reports about two different shapes against the overlay that it describes.

import outlines { Match, Outline, compare }
import random
import ./overlay { Curve, Overlay, squared_gap }
import ./shapes

fn matched(seed: u32, try_mirror: Bool) -> (Match, Overlay) {
  var rng = random.new(seed)
  a = shapes.any_pose(shapes.any_shape(edit rng), edit rng)
  b = shapes.any_pose(shapes.any_shape(edit rng), edit rng)
  found = compare(Outline(a), Outline(b), try_mirror)
  laid = if found.is_mirrored { shapes.mirrored(a) } else { a }
  (found, Overlay.new(Curve.of(laid), Curve.of(b), found.shift(), found.rotation))
}

test "the label, shift and rotation give the distance" (seed: u32, try_mirror: Bool) {
  (found, laid) = matched(seed, try_mirror)
  expect squared_gap(laid.pieces()).is_near(found.distance.powi(2), 1e-11)

  // Any other rotation would add its square to that.
  expect laid.mean_gap().abs() < 1e-11
}

test "corresponding positions are equally far from the shift" (seed: u32, try_mirror: Bool) {
  (found, laid) = matched(seed, try_mirror)
  for position in [0.0, 0.123, 0.5, 0.987] {
    there = found.on_candidate(position)
    expect is_whole(laid.candidate_range(there, there).start - position)
    expect is_whole(laid.candidate_range(position, position).start - found.on_query(position))
  }
}

fn is_whole(laps: F64) -> Bool { laps.is_near(laps.round(), 1e-12) }

test "a pair's arcs lie on each other, and hold its share" (seed: u32, try_mirror: Bool) {
  (found, laid) = matched(seed, try_mirror)
  for pair in found.arcs {
    here = laid.query_range(pair.query.start(), pair.query.end())
    there = laid.candidate_range(pair.candidate.start(), pair.candidate.end())
    expect is_whole(here.start - there.start) and pair.query.length() == pair.candidate.length()
    expect squared_gap(laid.pieces(here)).is_near(pair.share * found.distance.powi(2), 1e-11)
  }
}
