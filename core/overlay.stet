// Lays a query's drawing over a candidate's, and says how far apart their boundaries are.

import math { pi }
import vectors { Vec2 }
import ./arcs { Arc }
import ./chain { Chain, Spot }
import ./drawing { Drawing, Scale, times_power_of_two }
import ./gap { arcs_beyond, furthest }
import ./grid
import ./limits { Limit }
import ./profile { Profile }
import ./ticks { Partition, lap, to_share }

// A point of the query's drawing, and the point of the candidate's that it's laid on.
pub data Pin { query: Vec2<F64>, candidate: Vec2<F64> }

pub type Side = query | candidate

// The furthest that any point of either boundary is from the other, in the candidate's units. One
// of the positions is that point, and the other is the point nearest to it.
pub data Gap { distance: F64, query_position: F64, candidate_position: F64, furthest_on: Side }

// The stretches of each outline that are too far from the other, in order of their starts.
pub data OutOfTolerance { query: List<Arc>, candidate: List<Arc> }

// The query is mirrored if its match is, and is then turned, resized and moved.
pub type Overlay {
  // The angle that the query is turned by. It's in radians, from -pi to pi, and is positive from
  // the x axis toward the y axis.
  pub readonly turn: F64,

  // Only their drawings are used. The whole profiles are kept to share them with the match.
  query: Frozen<Profile>,
  candidate: Frozen<Profile>,
  is_mirrored: Bool,
  turn_vector: Vec2<F64>,  // The turn's cosine and sine.
  scale: Scale,
  pin: Pin,
}

pub fn lay(
  query: Frozen<Profile>,
  candidate: Frozen<Profile>,
  is_mirrored: Bool,
  turn: F64,
  resize: Bool,
  pin: Pin?,
) -> Overlay {
  Overlay {
    turn,
    query,
    candidate,
    is_mirrored,
    turn_vector: turn_vector_of(turn),
    scale: if resize { query.drawing.scale_to(candidate.drawing) } else { Scale {} },
    pin: pin else Pin { query: query.drawing.center, candidate: candidate.drawing.center },
  }
}

// Whole quarter turns are exact, so that a part that's drawn on its side measures the same.
fn turn_vector_of(turn: F64) -> Vec2<F64> {
  quarters = (turn / (0.5 * pi)).round()
  rest = turn - quarters * 0.5 * pi
  var vector = Vec2 { x: rest.cos(), y: rest.sin() }
  for _ in 0..(quarters.floor_mod(4.0).to_int() else panic("a turn is finite")) {
    vector = vector.perpendicular()
  }

  vector
}

// Returns where a point of the query's drawing falls on the candidate's.
pub fn Overlay.to_candidate(self, query_point: Vec2<F64>) -> Vec2<F64> {
  turned = @flipped(query_point - @pin.query).rotate(@turn_vector)
  @pin.candidate + times_power_of_two(turned.scale(@scale.ratio), @scale.exponent)
}

// Returns the point of the query's drawing that falls on this one of the candidate's.
pub fn Overlay.to_query(self, candidate_point: Vec2<F64>) -> Vec2<F64> {
  turned = (candidate_point - @pin.candidate).rotate(Vec2 { ..@turn_vector, y: -@turn_vector.y })
  @pin.query + times_power_of_two(@flipped(turned).scale(1.0 / @scale.ratio), -@scale.exponent)
}

fn Overlay.flipped(self, vector: Vec2<F64>) -> Vec2<F64> {
  if @is_mirrored { Vec2 { ..vector, x: -vector.x } } else { vector }
}

// Both boundaries as they're laid, measured from the candidate's center. The unit is two to the
// exponent, and is large enough that nothing overflows. Distances that differ by less than the
// resolution aren't told apart.
data Scene { query: Chain, candidate: Chain, unit_exponent: Int, resolution: F64 }

// Distances in a scene are good to a few times 1e-16 of its largest coordinate. They're compared
// with this share of that to spare.
const resolution_share = 2.5e-13

fn Overlay.scene(self) -> Scene {
  // A pin can put the query further away than an F64 goes. Any gap is infinite by then.
  moved = @to_candidate(@query.drawing.center) - @candidate.drawing.center
  offset = if moved.is_finite() { moved } else { Vec2 { x: F64.max_value(), y: F64.max_value() } }

  query_exponent = @query.drawing.unit_exponent + @scale.exponent
  var unit_exponent = max(query_exponent, @candidate.drawing.unit_exponent)
  if offset != Vec2.zero() {
    unit_exponent = max(unit_exponent, grid.unit_exponent([offset]))
  }

  center = times_power_of_two(offset, -unit_exponent)
  query_unit = @scale.ratio.ldexp(query_exponent - unit_exponent)
  candidate_unit = 1.0.ldexp(@candidate.drawing.unit_exponent - unit_exponent)
  query = @query.drawing.corners.map(
    corner => center + @flipped(corner).rotate(@turn_vector).scale(query_unit)
  )
  candidate = @candidate.drawing.corners.map(corner => corner.scale(candidate_unit))

  var largest = 0.0
  for corner in query + candidate { largest = max(largest, corner.max_abs_component()) }
  Scene {
    query: Chain.new(query),
    candidate: Chain.new(candidate),
    unit_exponent,
    resolution: resolution_share * largest,
  }
}

// Points inside edges count. Another placing may have a smaller gap.
pub fn Overlay.gap(self) -> Gap {
  scene = @scene()
  outward = furthest(scene.query, scene.candidate, scene.resolution)
  inward = furthest(scene.candidate, scene.query, scene.resolution)
  (furthest_on, on_query, on_candidate) = if outward.nearest.distance >= inward.nearest.distance {
    (Side.query, outward.spot, outward.nearest.spot)
  } else {
    (Side.candidate, inward.nearest.spot, inward.spot)
  }

  // Copies of a part should pass a greatest gap of 0.
  distance = max(outward.nearest.distance, inward.nearest.distance)
  Gap {
    distance: if distance <= scene.resolution { 0.0 } else { distance.ldexp(scene.unit_exponent) },
    query_position: position_of(on_query, @query.drawing.edges),
    candidate_position: position_of(on_candidate, @candidate.drawing.edges),
    furthest_on,
  }
}

// Returns every stretch that's further than the tolerance from the other boundary. The tolerance is
// in the candidate's units.
pub fn Overlay.out_of_tolerance(self, tolerance: Limit) -> OutOfTolerance {
  // The gap may be short by twice the resolution, and as a tolerance it should leave nothing out.
  scene = @scene()
  reach = tolerance.ldexp(-scene.unit_exponent) + 3.0 * scene.resolution
  OutOfTolerance {
    query: arcs_beyond(scene.query, @query.drawing.edges, scene.candidate, reach),
    candidate: arcs_beyond(scene.candidate, @candidate.drawing.edges, scene.query, reach),
  }
}

fn position_of(spot: Spot, edges: Partition) -> F64 {
  to_share(edges.tick_in(spot.edge, spot.fraction) % lap)
}
