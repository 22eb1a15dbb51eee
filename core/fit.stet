// Chooses the way that two profiles agree best, and says how far apart they are.

import math { tau }
import ./heading
import ./noise { Noise }
import ./pieces { Alignment }
import ./profile { Profile }
import ./shift { Sweep }
import ./ticks { Ticks, lap }

// A symmetric outline fits in several ways, and `chosen` is the one that turns the query least. The
// distance is the least of any, so that choosing among ties never changes it.
pub data Fit { chosen: Alignment, squared_distance: F64, noise: Noise }

pub fn Fit.best(query: Profile, candidate: Profile) -> Fit {
  sweep = Sweep.of(query.corners(), candidate.corners())
  swept = Alignment.at(query, candidate, sweep.best_shift())
  noise = Noise.of(query, candidate, swept)
  closest = Fit.closer_of(swept, Alignment.at(query, candidate, 0), noise)

  shift = closest.least_turning_tie(sweep) else return closest
  Fit { ..closest, chosen: Alignment.at(query, candidate, shift) }
}

// The sweep may be off by a tick or two, and an outline should be exactly 0 from itself. So a
// shift of 0 is tried too, and is chosen unless the sweep's is clearly better.
fn Fit.closer_of(take swept: Alignment, take unshifted: Alignment, noise: Noise) -> Fit {
  squared_distance = min(swept.mean_square, unshifted.mean_square)
  is_better = noise.clearly_less(swept.mean_square, unshifted.mean_square)
  Fit { chosen: if is_better { swept } else { unshifted }, squared_distance, noise }
}

// Of the shifts that tie with this fit, returns the one that turns the query least. It's none if
// that's this fit's own, give or take rounding.
fn Fit.least_turning_tie(self, sweep: Sweep) -> Ticks? {
  // The rotation grows evenly with the shift, by a revolution in a lap.
  unturned = (@chosen.shift - ticks.from_share(@rotation() / tau)).floor_mod(lap)
  leeway = ticks.from_share(min(@noise.rotation / tau, 0.5))
  shift = sweep.tie_nearest(unturned, @noise.squared_distance, leeway)
  if ticks.between(@chosen.shift, shift).abs() <= leeway { none } else { shift }
}

pub fn Fit.distance(self) -> F64 { @squared_distance.sqrt() }

pub fn Fit.rotation(self) -> F64 { heading.principal(@chosen.mean_angle, @noise.rotation) }

pub fn Fit.clearly_beats(self, other: Fit) -> Bool {
  @noise.clearly_less(@squared_distance, other.squared_distance)
}

// Whether rounding could explain all of the difference between the two outlines.
pub fn Fit.is_same_shape(self) -> Bool { @chosen.mean_square <= @noise.squared_distance }
