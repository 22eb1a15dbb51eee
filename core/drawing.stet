// An outline as it was drawn, with the size and the place that its headings leave out.

import ./boundary { Boundary }
import ./grid { GridPoint }

// It's measured in grid units, so that no size of outline overflows.
pub type Drawing {
  pub readonly unit_exponent: Int,  // A grid unit is two to this power, in the caller's units.
  area: F64,
}

pub fn Drawing.of(boundary: Boundary) -> Drawing {
  Drawing {
    unit_exponent: boundary.unit_exponent,
    area: F64(twice_area(boundary.ring)).abs() / 2.0,
  }
}

// This is exact, so it's the same from any vertex, and is never 0. A long spiral's sum may wrap on
// the way, but its total fits.
fn twice_area(ring: [GridPoint]) -> i128 {
  var total: i128 = 0
  for i in 2..ring.size { total = total +% grid.side(ring[0], ring[i - 1], ring[i]) }
  total
}

// Returns what this drawing has to be resized by to have the other's area.
pub fn Drawing.scale_to(self, other: Drawing) -> F64 {
  (other.area / @area).sqrt().ldexp(other.unit_exponent - @unit_exponent)
}
