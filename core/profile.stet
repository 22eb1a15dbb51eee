// An outline's turning function: its heading, as a function of the distance traveled around it.

import math { pi, tau }
import ./boundary { Boundary }
import ./heading { Direction, Heading }
import ./ticks { Partition, Ticks, lap }

// The heading is constant on each step. A profile runs counterclockwise, whichever way its vertices
// were given, so a lap adds one whole turn to the heading.
pub data Profile { steps: Partition, headings: List<F64>, blur: F64 }
  where headings.size == steps.count()

pub fn Profile.of(boundary: Boundary) -> Profile {
  ring = boundary.ring
  var heading = Heading.new(Direction.between(ring[ring.size - 1], ring[0]))
  var cuts = List<Ticks>(), headings = List<F64>()
  before = heading.radians
  for edge, point in ring {
    heading.turn_to(Direction.between(point, ring[(edge + 1) % ring.size]))
    if headings.last() == heading.radians { continue }
    cuts.push(boundary.edges.start(edge))
    headings.push(heading.radians)
  }

  as_given = Profile { steps: Partition { cuts: cuts + [lap] }, headings, blur: boundary.blur }
  if heading.radians > before { as_given } else { as_given.backward(angle => angle + pi) }
}

// Takes the same steps in the opposite order.
pub fn Profile.backward(self, new_heading: fn(F64) -> F64) -> Profile {
  Profile { steps: @steps.reversed(), headings: @headings.reversed().map(new_heading), blur: @blur }
}

// A turn is in radians, and is positive to the left.
pub data Corner { at: Ticks, turn: F64 }

// Returns the turn at the start of each step.
pub fn Profile.corners(self) -> List<Corner> {
  List.filled_by(@headings.size, step => {
    before = if step > 0 { @headings[step - 1] } else { @headings[@headings.size - 1] - tau }
    Corner { at: @steps.start(step), turn: @headings[step] - before }
  })
}
