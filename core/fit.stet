// Lays one profile over another, and measures how far apart they are.

import math { tau }
import ./heading
import ./pieces { Piece, pieces_at, remove_mean, squared_gap }
import ./profile { Profile }
import ./shift { Sweep }
import ./ticks { Ticks, lap }

pub data Fit {
  shift: Ticks,  // The candidate's tick that's set against the query's first.
  rotation: F64,
  pieces: List<Piece>,    // Their gaps are what's left after the rotation.
  squared_distance: F64,  // What the pieces add up to.
  reported_square: F64,   // The closest fit's, so that choosing among ties changes no distance.
  noise: F64,             // How much of the squared distance could come from rounding.
}

// A symmetric outline fits in several ways, and this is the one that turns the query least.
pub fn Fit.best(query: Profile, candidate: Profile) -> Fit {
  sweep = Sweep.of(query.corners(), candidate.corners())
  shifted = Fit.at(query, candidate, sweep.best_shift())

  // The search may be off by a tick or two, and an outline should be exactly 0 from itself.
  unshifted = Fit.at(query, candidate, 0)
  closest = if shifted.clearly_beats(unshifted) { shifted } else { unshifted }

  // The rotation grows evenly with the shift, by a revolution in a lap.
  unturned = (closest.shift - ticks.from_share(closest.rotation / tau)).floor_mod(lap)
  slack = ticks.from_share(min(rotation_noise(closest.noise, closest.pieces) / tau, 0.5))
  shift = sweep.tie_nearest(unturned, closest.noise, slack)
  if ticks.between(closest.shift, shift).abs() <= slack { return closest }
  Fit { ..Fit.at(query, candidate, shift), reported_square: closest.reported_square }
}

fn Fit.at(query: Profile, candidate: Profile, shift: Ticks) -> Fit {
  var pieces = pieces_at(query, candidate, shift)
  mean_gap = remove_mean(edit pieces)
  squared_distance = squared_gap(pieces)
  noise = noise_of(query) + noise_of(candidate)
  Fit {
    shift,
    rotation: heading.principal(mean_gap, rotation_noise(noise, pieces)),
    squared_distance,
    reported_square: squared_distance,
    pieces,
    noise,
  }
}

pub fn Fit.distance(self) -> F64 { @reported_square.sqrt() }

pub fn Fit.clearly_beats(self, other: Fit) -> Bool {
  @reported_square + @noise < other.reported_square
}

// Moving the corners changes the mean gap by about as much as the squared one, and each piece
// that's added to the mean is rounded.
fn rotation_noise(noise: F64, pieces: [Piece]) -> F64 {
  noise + F64(pieces.size) * tau * F64.epsilon()
}

// Moving a corner changes the gap beside it by the size of its turn.
fn noise_of(outline: Profile) -> F64 {
  outline.blur * outline.corners().sum(corner => corner.turn.abs())
}
