// An outline's turning function: its heading, as a function of the distance traveled around it.

import math { pi, tau }
import ./arcs { Arc }
import ./boundary { Boundary }
import ./drawing { Drawing }
import ./heading { Direction, Heading }
import ./ticks { Partition, Route, Ticks, lap }

// The heading is constant on each step. A profile runs counterclockwise, whichever way its vertices
// were given, so a lap adds one whole turn to the heading.
pub data Profile {
  steps: Partition,
  headings: List<F64>,
  route: Route,
  blur: F64,
  averaging: Averaging?,  // There's one just if the profile is smoothed.
  drawing: Drawing,       // It stays as it was drawn, even if the profile is smoothed or mirrored.
}
  where headings.size == steps.count()
    and (if averaging is some(smoothed) { smoothed.sources.count() == steps.count() })

// How a smoothed profile relates to its boundary. The span and the perimeter are shares of the
// boundary's, and change the effect of rounding.
pub data Averaging {
  sources: Partition,  // The part of the route that each step stands for.
  span: F64,           // No heading is measured over less than this.
  perimeter: F64,      // The smoothed outline's.
}

fn Averaging.reversed(self) -> Averaging { Averaging { ..self, sources: @sources.reversed() } }

pub spec fn Profile.is_unsmoothed(self) -> Bool { @averaging is none }

pub fn Profile.unsmoothed(boundary: Boundary) -> Profile {
  claim result.is_unsmoothed()

  ring = boundary.ring
  var heading = Heading.new(Direction.between(ring[ring.size - 1], ring[0]))
  var cuts = List<Ticks>(), headings = List<F64>()
  before = heading.radians
  for edge, point in ring {
    heading.turn_to(Direction.between(point, ring[(edge + 1) % ring.size]))
    if headings.last() == heading.radians { continue }
    cuts.push(boundary.edges.start(edge))
    headings.push(heading.radians)
  }

  as_given = Profile {
    steps: Partition { cuts: cuts + [lap] },
    headings,
    route: Route {},
    blur: boundary.blur,
    averaging: none,
    drawing: Drawing.of(boundary),
  }

  as_given.counterclockwise(lap_turn: heading.radians - before)
}

// Finishes a profile that follows the vertices as they were given, and turned this far in a lap.
pub fn Profile.counterclockwise(take self, lap_turn: F64) -> Profile {
  if lap_turn > 0.0 { self } else { @backward(angle => angle + pi) }
}

// Returns the profile of the outline with every x negated. That makes a heading into pi minus it,
// and the route clockwise, so it's taken backward, which turns each heading by pi again.
pub fn Profile.mirrored(self) -> Profile {
  claim result.route == Route { ..@route, is_backward: not @route.is_backward }
  claim result.headings.size == @headings.size and identical(result.drawing, @drawing)
  claim if @is_unsmoothed() { result.is_unsmoothed() }
  claim every step, angle in @headings {
    opposite = @headings.size - 1 - step
    identical(result.headings[opposite], -angle)
      and result.steps.length(opposite) == @steps.length(step)
  }

  @backward(angle => -angle)
}

// Takes the same steps in the opposite order.
fn Profile.backward(self, new_heading: fn(F64) -> F64) -> Profile {
  Profile {
    steps: @steps.reversed(),
    headings: @headings.reversed().map(new_heading),
    route: @route.reversed(),
    blur: @blur,
    averaging: @averaging.map(averaging => averaging.reversed()),
    drawing: @drawing,
  }
}

// These two convert between the profile's ticks and the boundary's.
pub fn Profile.to_boundary(self, tick: Int) -> Ticks { @route.tick_after(@traveled(tick)) }

pub fn Profile.from_boundary(self, tick: Ticks) -> Ticks {
  claim if @is_unsmoothed() { result == @route.distance_to(tick) }

  averaging = @averaging else return @route.distance_to(tick)
  averaging.sources.carry(@route.distance_to(tick), @steps)
}

// Cuts the boundary at these ticks of the profile, which rise, and may go on into a second lap.
pub fn Profile.arcs_between(self, cuts: [Int]) -> List<Arc> {
  require cuts.size > 0
  claim result.size == cuts.size and arcs.cover_once(result)
  claim every index, arc in result {
    end = if index + 1 < cuts.size { @traveled(cuts[index + 1]) } else { @traveled(cuts[0]) + lap }
    arc.follows(@route, @traveled(cuts[index]), end)
  }

  first = @traveled(cuts[0])
  route = Route { ..@route, origin: @route.tick_after(first) }
  starts = List<Ticks>.filled_by(cuts.size, index => @traveled(cuts[index]) - first)
  arcs.along(route, Partition { cuts: starts + [lap] })
}

// Returns how far along the route a tick of the profile is, including whole laps.
pub fn Profile.traveled(self, tick: Int) -> Int {
  claim if @is_unsmoothed() { result == tick }

  averaging = @averaging else return tick
  @steps.carry(tick.floor_mod(lap), averaging.sources) + tick.floor_div(lap) * lap
}

// A turn is in radians, and is positive to the left. A step may be empty, so corners may share a
// tick, and the last may be at the very end of the lap.
pub data Corner { at: Ticks, turn: F64 }

// Returns the turn at the start of each step.
pub fn Profile.corners(self) -> List<Corner> {
  List.filled_by(@headings.size, step => {
    before = if step > 0 { @headings[step - 1] } else { @headings[@headings.size - 1] - tau }
    Corner { at: @steps.start(step), turn: @headings[step] - before }
  })
}
