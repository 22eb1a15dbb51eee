// Follows a direction as it turns, counting whole turns, so that a spiral's heading keeps growing.

import big
import math { pi, tau }
import ./grid { GridPoint }

pub data Direction { x: i128, y: i128 }

pub fn Direction.between(from: GridPoint, to: GridPoint) -> Direction {
  Direction { x: to.x - from.x, y: to.y - from.y }
}

pub fn Direction.length(self) -> F64 { F64(@x).hypot(F64(@y)) }

fn Direction.angle(self) -> F64 { F64(@y).atan2(F64(@x)) }

fn Direction.is_left_of(self, other: Direction) -> Bool {
  exact_product(other.x, @y).compare(exact_product(other.y, @x)) > 0
}

fn exact_product(a: i128, b: i128) -> big.Integer {
  big.Integer.from_i128(a).mul(big.Integer.from_i128(b))
}

pub type Heading { pub readonly direction: Direction, pub readonly radians: F64 }

pub fn Heading.new(direction: Direction) -> Heading {
  Heading { direction, radians: direction.angle() }
}

// Turns the shorter way.
pub fn Heading.turn_to(edit self, direction: Direction) {
  angle = direction.angle()
  var radians = equivalent_near(angle, @radians)

  // At the tip of a thin spike, floats can't tell which way is shorter.
  if (radians - @radians).abs() > 0.99 * pi {
    half_turn = if direction.is_left_of(@direction) { pi } else { -pi }
    radians = equivalent_near(angle, @radians + half_turn)
  }

  @direction = direction
  @radians = radians
}

// Adds whole turns to the angle until it's within half a turn of the target.
pub fn equivalent_near(angle: F64, target: F64) -> F64 {
  angle + tau * ((target - angle) / tau).round()
}

// Returns the same angle from -pi to pi. One that's within the noise of half a turn could come out
// at either end, so it's always the positive one.
pub fn principal(angle: F64, noise: F64) -> F64 {
  // An outline that's barely wider than rounding has radians of noise, and mustn't be spun for
  // that.
  near_zero = equivalent_near(angle, 0.0)
  if near_zero <= min(noise, 1e-6) - pi { pi } else { near_zero }
}
