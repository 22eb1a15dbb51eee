// Checks the best shift against the sweep model, for outlines of 10,000 vertices.

import cores
import outlines { Outline, compare }
import random
import ./faults
import /tests/models/pairing { Curve, Pairing, squared_angles }
import /tests/models/sweep
import /tests/shapes/disguises
import /tests/shapes/drawn { Family }

const size = 10_000

// Returns what's wrong with the match of two shapes of this family, if anything is.
fn fault_in(family: Family) -> Text? {
  var rng = random.new(1)
  a = disguises.any_pose(family.draw(edit rng, size), edit rng)
  b = disguises.any_pose(family.draw(edit rng, size), edit rng)
  found = compare(Outline(a), Outline(b))
  reported = found.distance.powi(2)

  paired = Pairing.new(Curve.of(a), Curve.of(b), found.shift(), found.rotation)
  measured = squared_angles(paired.pieces())
  least = sweep.squared_distance(paired.query, paired.candidate)
  tolerance = 1e-13 * (paired.query.total_turn() + paired.candidate.total_turn())
  if reported.is_near(measured, tolerance) and reported.is_near(least, tolerance) { return none }
  "{family}: the squared distance is {reported}, its shift gives {measured}, and the least is {least}"
}

fn main() -> u8 {
  faults.report(cores.map(Family.all, family => fault_in(family)))
}
