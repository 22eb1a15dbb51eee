// An outline's turning function: its heading, as a function of the distance traveled around it.

import math { pi, tau }
import ./arcs { Arc }
import ./boundary { Boundary }
import ./drawing { Drawing }
import ./heading { Direction, Heading }
import ./ticks { Partition, Route, Ticks, lap }

// The heading is constant on each step. A profile runs counterclockwise, whichever way its vertices
// were given, so a lap adds one whole turn to the heading.
pub data Profile {
  steps: Partition,
  headings: List<F64>,
  route: Route,
  sources: Partition,  // The part of the route that each step stands for.
  blur: F64,
  averaging: Averaging?,
  drawing: Drawing,  // It stays as it was drawn, even if the profile is smoothed or mirrored.
} where headings.size == steps.count() and sources.count() == steps.count()

// How smoothing changes the effect of rounding. Both are shares of the boundary's perimeter.
pub data Averaging {
  span: F64,       // No heading is measured over less than this.
  perimeter: F64,  // The smoothed outline's.
}

pub spec fn Profile.is_unsmoothed(self) -> Bool { identical(@steps, @sources) }

pub fn Profile.of(boundary: Boundary) -> Profile {
  claim result.is_unsmoothed()

  ring = boundary.ring
  var heading = Heading.new(Direction.between(ring[ring.size - 1], ring[0]))
  var cuts = List<Ticks>(), headings = List<F64>()
  before = heading.radians
  for edge, point in ring {
    heading.turn_to(Direction.between(point, ring[(edge + 1) % ring.size]))
    if headings.last() == heading.radians { continue }
    cuts.push(boundary.edges.start(edge))
    headings.push(heading.radians)
  }

  steps = Partition { cuts: cuts + [lap] }
  as_given = Profile {
    steps,
    headings,
    route: Route {},
    sources: steps,
    blur: boundary.blur,
    averaging: none,
    drawing: Drawing.of(boundary),
  }

  as_given.counterclockwise(lap_turn: heading.radians - before)
}

// Finishes a profile that follows the vertices as they were given, and turned this far in a lap.
pub fn Profile.counterclockwise(take self, lap_turn: F64) -> Profile {
  if lap_turn > 0.0 { self } else { @backward(angle => angle + pi) }
}

// Returns the profile of the outline with every x negated. That makes a heading into pi minus it,
// and the route clockwise, so it's taken backward, which turns each heading by pi again.
pub fn Profile.mirrored(self) -> Profile {
  claim result.route == Route { ..@route, is_backward: not @route.is_backward }
  claim result.headings.size == @headings.size and identical(result.drawing, @drawing)
  claim if @is_unsmoothed() { result.is_unsmoothed() }
  claim every step, angle in @headings {
    opposite = @headings.size - 1 - step
    identical(result.headings[opposite], -angle)
      and result.steps.length(opposite) == @steps.length(step)
  }

  @backward(angle => -angle)
}

// Takes the same steps in the opposite order.
fn Profile.backward(self, new_heading: fn(F64) -> F64) -> Profile {
  Profile {
    steps: @steps.reversed(),
    headings: @headings.reversed().map(new_heading),
    route: @route.reversed(),
    sources: @sources.reversed(),
    blur: @blur,
    averaging: @averaging,
    drawing: @drawing,
  }
}

// These two convert between the profile's ticks and the boundary's.
pub fn Profile.to_boundary(self, tick: Int) -> Ticks { @route.tick_after(@traveled(tick)) }

pub fn Profile.from_boundary(self, tick: Ticks) -> Ticks {
  claim if @is_unsmoothed() { result == @route.distance_to(tick) }

  @sources.carry(@route.distance_to(tick), @steps)
}

// Cuts the boundary at these ticks of the profile, which rise, and may go on into a second lap.
pub fn Profile.arcs_between(self, cuts: [Int]) -> List<Arc> {
  require cuts.size > 0
  claim result.size == cuts.size and arcs.cover_once(result)
  claim every index, arc in result {
    end = if index + 1 < cuts.size { @traveled(cuts[index + 1]) } else { @traveled(cuts[0]) + lap }
    arc.follows(@route, @traveled(cuts[index]), end)
  }

  first = @traveled(cuts[0])
  route = Route { ..@route, origin: @route.tick_after(first) }
  starts = List<Ticks>.filled_by(cuts.size, index => @traveled(cuts[index]) - first)
  arcs.along(route, Partition { cuts: starts + [lap] })
}

// Returns how far along the route a tick of the profile is, including whole laps.
pub fn Profile.traveled(self, tick: Int) -> Int {
  claim if @is_unsmoothed() { result == tick }

  @steps.carry(tick.floor_mod(lap), @sources) + tick.floor_div(lap) * lap
}

// A turn is in radians, and is positive to the left. A step may be empty, so corners may share a
// tick, and the last may be at the very end of the lap.
pub data Corner { at: Ticks, turn: F64 }

// Returns the turn at the start of each step.
pub fn Profile.corners(self) -> List<Corner> {
  List.filled_by(@headings.size, step => {
    before = if step > 0 { @headings[step - 1] } else { @headings[@headings.size - 1] - tau }
    Corner { at: @steps.start(step), turn: @headings[step] - before }
  })
}
