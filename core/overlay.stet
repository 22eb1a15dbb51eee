// Lays a query's drawing over a candidate's.

import math { pi }
import vectors { Vec2 }
import ./drawing { Drawing, Scale, times_power_of_two }

// A point of the query's drawing, and the point of the candidate's that it's laid on.
pub data Pin { query: Vec2<F64>, candidate: Vec2<F64> }

// The query is mirrored if its match is, and is then turned, resized and moved.
pub type Overlay {
  // The angle that the query is turned by. It's in radians, from -pi to pi, and is positive from
  // the x axis toward the y axis.
  pub readonly turn: F64,

  is_mirrored: Bool,
  heading: Vec2<F64>,  // The turn's cosine and sine.
  scale: Scale,
  pin: Pin,
}

pub fn lay(
  query: Drawing,
  candidate: Drawing,
  is_mirrored: Bool,
  turn: F64,
  resize: Bool,
  pin: Pin?,
) -> Overlay {
  Overlay {
    turn,
    is_mirrored,
    heading: heading_of(turn),
    scale: if resize { query.scale_to(candidate) } else { Scale {} },
    pin: pin else Pin { query: query.center, candidate: candidate.center },
  }
}

// Whole quarter turns are exact, so that a part that's drawn on its side measures the same.
fn heading_of(turn: F64) -> Vec2<F64> {
  quarters = (turn / (0.5 * pi)).round()
  rest = turn - quarters * 0.5 * pi
  var heading = Vec2 { x: rest.cos(), y: rest.sin() }
  for _ in 0..(quarters.floor_mod(4.0).to_int() else panic("a turn is finite")) {
    heading = heading.perpendicular()
  }

  heading
}

// Returns where a point of the query's drawing falls on the candidate's.
pub fn Overlay.to_candidate(self, query_point: Vec2<F64>) -> Vec2<F64> {
  turned = @flipped(query_point - @pin.query).rotate(@heading)
  @pin.candidate + times_power_of_two(turned.scale(@scale.ratio), @scale.exponent)
}

// Returns the point of the query's drawing that falls on this one of the candidate's.
pub fn Overlay.to_query(self, candidate_point: Vec2<F64>) -> Vec2<F64> {
  turned = (candidate_point - @pin.candidate).rotate(Vec2 { ..@heading, y: -@heading.y })
  @pin.query + times_power_of_two(@flipped(turned).scale(1.0 / @scale.ratio), -@scale.exponent)
}

fn Overlay.flipped(self, vector: Vec2<F64>) -> Vec2<F64> {
  if @is_mirrored { Vec2 { ..vector, x: -vector.x } } else { vector }
}
