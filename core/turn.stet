// Finds the turn that makes most of two outlines' edges parallel.
//
// A match's rotation is the mean of the angles between corresponding edges. Wherever two corners
// are out of step that angle is far off, and pulls the mean askew. It doesn't move the middle ones.

import ./heading { equivalent_near, principal }
import ./pieces { pieces_at }
import ./profile { Profile }
import ./ticks { Ticks, lap }

// The middle tenth of a lap.
const middle_start = lap * 9 / 20
const middle_end = lap - middle_start

// Square-cornered parts often have angles that are just half a revolution from the rotation. This
// sends them all the same way, so that rounding doesn't choose.
const tie_break = 1e-9

// A stretch of the query's profile, and the angle from it to the corresponding edge.
data Slant { angle: F64, length: Ticks }

// The profiles, the shift and the rotation are a match's, so they're smoothed if it was. The result
// is from -pi to pi.
pub fn between(query: Profile, candidate: Profile, shift: Ticks, rotation: F64) -> F64 {
  slants = pieces_at(query, candidate, shift).map(piece => Slant {
    angle: equivalent_near(piece.angle, rotation + tie_break),
    length: piece.end - piece.start,
  })

  principal(middle_average(slants), query.blur + candidate.blur)
}

// The lengths add up to a lap.
fn middle_average(slants: [Slant]) -> F64 {
  var middle = List<Slant>(), start = 0
  for slant in slants.sorted_by(slant => slant.angle) {
    inside = min(start + slant.length, middle_end) - max(start, middle_start)
    if inside > 0 { middle.push(Slant { ..slant, length: inside }) }
    start += slant.length
  }

  // Averaging what's over the least gives just that angle if they're all equal.
  least = middle[0].angle
  least
    + middle.sum(slant => (slant.angle - least) * F64(slant.length)) / F64(
      middle.sum(slant => slant.length)
    )
}
