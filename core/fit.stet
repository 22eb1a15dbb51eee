// Lays one profile over another, and measures how far apart they are.

import math { tau }
import ./heading
import ./noise { Noise }
import ./pieces { Piece, pieces_at, remove_mean, squared_gap }
import ./profile { Profile }
import ./shift { Sweep }
import ./ticks { Ticks, lap }

pub data Fit {
  shift: Ticks,  // The candidate's tick that's set against the query's first.
  rotation: F64,
  pieces: List<Piece>,    // Their gaps are what's left after the rotation.
  squared_distance: F64,  // What the pieces add up to.
  reported_square: F64,   // The closest fit's, so that choosing among ties changes no distance.
  noise: F64,             // How much of the squared distance could come from rounding.
}

// A symmetric outline fits in several ways, and this is the one that turns the query least.
pub fn Fit.best(query: Profile, candidate: Profile) -> Fit {
  sweep = Sweep.of(query.corners(), candidate.corners())
  noise = Noise.of(query, candidate, sweep.best_shift())
  shifted = Fit.at(query, candidate, sweep.best_shift(), noise)

  // The search may be off by a tick or two, and an outline should be exactly 0 from itself.
  unshifted = Fit.at(query, candidate, 0, noise)
  reported_square = min(shifted.squared_distance, unshifted.squared_distance)
  closest = if shifted.clearly_beats(unshifted) { shifted } else { unshifted }

  // The rotation grows evenly with the shift, by a revolution in a lap.
  unturned = (closest.shift - ticks.from_share(closest.rotation / tau)).floor_mod(lap)
  slack = ticks.from_share(min(noise.rotation / tau, 0.5))
  shift = sweep.tie_nearest(unturned, noise.squared_distance, slack)
  is_closest = ticks.between(closest.shift, shift).abs() <= slack
  chosen = if is_closest { closest } else { Fit.at(query, candidate, shift, noise) }
  Fit { ..chosen, reported_square }
}

fn Fit.at(query: Profile, candidate: Profile, shift: Ticks, noise: Noise) -> Fit {
  var pieces = pieces_at(query, candidate, shift)
  mean_gap = remove_mean(edit pieces)
  squared_distance = squared_gap(pieces)
  Fit {
    shift,
    rotation: heading.principal(mean_gap, noise.rotation),
    squared_distance,
    reported_square: squared_distance,
    pieces,
    noise: noise.squared_distance,
  }
}

pub fn Fit.distance(self) -> F64 { @reported_square.sqrt() }

pub fn Fit.clearly_beats(self, other: Fit) -> Bool {
  @reported_square + @noise < other.reported_square
}
