// A short summary of a profile, which gives a floor for a distance without searching for a shift.
//
// A profile minus a circle's is periodic, so it's a sum of waves, and the squared distance is the
// sum of the waves' squared distances. A shift or a mirror only changes each wave's phase, and two
// waves are never closer than when they're in phase.

import math { tau }
import vectors { Vec2 }
import ./profile { Profile }
import ./ticks

const wave_count = 32

// This is far more than the rounding in a floor, so that rounding can't rule out a close outline.
const margin = 1e-7

// The root mean square of each of the longest waves.
pub type Spectrum { strengths: [F64; wave_count] }

pub fn Spectrum.of(outline: Profile) -> Spectrum {
  var sums = [Vec2<F64>.zero(); wave_count]
  for corner in outline.corners() {
    angle = tau * ticks.to_share(corner.at)
    phase = Vec2 { x: angle.cos(), y: angle.sin() }
    var term = Vec2 { x: corner.turn, y: 0.0 }
    for edit sum in sums {
      term = term.rotate(phase)
      sum += term
    }
  }

  var strengths = [0.0; wave_count]
  for index, sum in sums {
    strengths[index] = 2.0.sqrt() * sum.length() / (tau * F64(index + 1))
  }

  Spectrum { strengths }
}

// The two profiles are at least this far apart, mirrored or not.
pub fn Spectrum.distance_floor(self, other: Spectrum) -> F64 {
  math.sum_of_pairs(@strengths, other.strengths, (a, b) => (a - b) * (a - b)).sqrt() - margin
}
