// Estimates how much of a fit's figures could come from rounding. It goes from cause to effect:
//
// - An outline's *blur* is how far rounding may have moved its worst vertex, as a share of its
//   perimeter. Its Boundary works that out, and it grows as the outline gets further from the
//   origin.
// - A profile's *slip* is how far its corners usually move for that blur, as a share of its own
//   lap.
// - A fit's *noise* is what both outlines' blurs and slips could do to its squared distance and its
//   rotation. Figures that differ by no more than that count as equal.
//
// Moving a corner changes a piece's angle by the size of the corner's turn. So the mean angle moves
// by up to the blur times the total turn, and so does the mean square if the angles are near a
// radian. But between two round parts the angles are tiny, and the square moves far less. Far from
// the origin, where the blur is large, the rough figure would hide a real feature of such a part.
// So there a closer figure is worked out from the slip, and the square's noise is the lesser of the
// two.

import math { tau }
import ./pieces { Alignment, Piece, pieces_at, squared_angles }
import ./profile { Profile }
import ./ticks { Ticks, lap, to_share }

// This much blur always counts at the rough figure, since the search for a shift has rounding of
// its own, which doesn't shrink with the angles. An outline that's near the origin has no more.
const search_blur = to_share(1024)

// The blur allows for the worst vertex. On average, they slip by well under this share of it.
const usual_share = 0.25

pub data Noise { squared_distance: F64, rotation: F64 }

// It's for this alignment, and for any that ties with it.
pub fn Noise.of(query: Profile, candidate: Profile, aligned: Alignment) -> Noise {
  here = caused_by(query, 0, aligned.pieces)
  there = caused_by(candidate, aligned.shift, aligned.pieces)

  // Each piece that's added to the mean angle is rounded too.
  Noise {
    squared_distance: here.squared_distance + there.squared_distance,
    rotation: here.rotation + there.rotation + F64(aligned.pieces.size) * tau * F64.epsilon(),
  }
}

// Whether one squared distance is below another by more than rounding could explain.
pub fn Noise.clearly_less(self, square: F64, other: F64) -> Bool {
  square + @squared_distance < other
}

// The pieces begin at this tick of the outline.
fn caused_by(outline: Profile, first: Ticks, laid: [Piece]) -> Noise {
  total_turn = outline.corners().sum(corner => corner.turn.abs())
  rough = outline.blur * total_turn
  if outline.blur <= search_blur { return Noise { squared_distance: rough, rotation: rough } }

  // Smoothing may have made the profile's lap far shorter than the outline's.
  slip = min(usual_share * outline.blur / (outline.averaging?.perimeter else 1.0), 0.5)
  close = search_blur * total_turn
    + from_sliding(outline, slip)
    + from_tilting(outline, slip, first, laid)
  Noise { squared_distance: min(rough, close), rotation: rough }
}

// Corners that slip along the boundary fall out of step with those that they met.
fn from_sliding(outline: Profile, slip: F64) -> F64 {
  squared_angles(pieces_at(outline, outline, ticks.from_share(slip)))
}

// Corners that slip across it tilt each heading, by the slip over the span that it's measured on.
// That adds twice the tilt times the angle, which is a random walk from span to span. It also adds
// the tilt's own square, for which half the slip is plenty.
fn from_tilting(outline: Profile, slip: F64, first: Ticks, laid: [Piece]) -> F64 {
  var products = 0.0, squares = 0.0
  for piece in laid {
    span = outline.averaging?.span
      else to_share(outline.steps.length(outline.steps.part_at((first + piece.start) % lap)))
    tilt = slip / span
    products += (tilt * piece.angle).powi(2) * span * piece.length()
    squares += (0.5 * tilt).powi(2) * piece.length()
  }

  2.0 * products.sqrt() + squares
}
