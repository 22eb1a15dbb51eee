// A short summary of a drawing, which gives a floor for a gap without searching for a turn.
//
// With the centers together, no turn or mirror changes how far a point is from them. So if one
// boundary goes further out than the other, or further in, it's at least that far from it there.

import vectors { Vec2 }
import ./drawing { Drawing }
import ./segment { Segment }

// This share of the size is far more than the rounding in a gap, so that rounding can't rule out an
// outline that fits.
const margin = 1e-9

// The least and the most that the boundary is from its center of area, in the caller's units.
pub type Radii { inner: F64, outer: F64 }

pub fn Radii.of(outline: Drawing) -> Radii {
  var inner = F64.infinity(), outer = 0.0
  for i, corner in outline.corners {
    edge = Segment.new(corner, outline.corners[(i + 1) % outline.corners.size])
    inner = min(inner, edge.distance_to(Vec2.zero()))
    outer = max(outer, corner.length())
  }

  Radii { inner: inner.ldexp(outline.unit_exponent), outer: outer.ldexp(outline.unit_exponent) }
}

// At true size and with their centers together, the two drawings have at least this gap.
pub fn Radii.gap_floor(self, other: Radii) -> F64 {
  // A radius that overflowed says nothing, and nor do the digits of one that nearly underflowed.
  size = max(@outer, other.outer)
  if not size.is_finite() { return 0.0 }
  max((@inner - other.inner).abs(), (@outer - other.outer).abs())
    - margin * size
    - F64.smallest_normal()
}
