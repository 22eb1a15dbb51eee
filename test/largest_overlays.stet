// Times the overlay of two circles of 10,000 vertices, and checks large overlays against the model.

import cores
import outlines { Outline, compare }
import random
import ./faults
import /tests/models/laying { Laid, are_just_the_far_parts }
import /tests/shapes/disguises
import /tests/shapes/drawn { Family }
import /tests/shapes/fixed

// The model takes minutes at 10,000.
const size = 2000

fn fault_in_circles() -> Text? {
  circle = fixed.regular(10_000)
  found =
    compare(Outline(disguises.resized(circle, 100.0)), Outline(disguises.resized(circle, 101.0)))

  start = Clock.monotonic()
  laid = found.overlay()
  gap = laid.gap().distance
  out = laid.out_of_tolerance(0.5)
  elapsed = Clock.monotonic() - start

  lengths = (out.query + out.candidate).map(arc => arc.length())
  if gap.is_near(1.0, 1e-6) and lengths == [1.0, 1.0] and elapsed < 10s { return none }
  "circles: a gap of {gap} and arcs of {lengths} took {elapsed}"
}

fn fault_in(family: Family) -> Text? {
  var rng = random.new(1)
  a = disguises.any_pose(family.draw(edit rng, size), edit rng)
  b = disguises.any_pose(family.draw(edit rng, size), edit rng)
  overlay = compare(Outline(a), Outline(b)).overlay()
  laid = Laid { overlay, query: a.map(point => overlay.to_candidate(point)), candidate: b }
  if not laid.has_true_gap(1e-11) { return "{family}: the gap is wrong" }

  tolerance = overlay.gap().distance / 2.0
  out = overlay.out_of_tolerance(tolerance)
  within = 1e-11 * laid.longer_perimeter()
  if are_just_the_far_parts(out.query, laid.query, b, tolerance, within)
      and are_just_the_far_parts(out.candidate, b, laid.query, tolerance, within) {
    return none
  }

  "{family}: the arcs are wrong"
}

fn main() -> u8 {
  checked = [fault_in_circles()] + cores.map(Family.all, family => fault_in(family))
  faults.report(checked)
}
