// Shapes that are always the same for the same arguments.

import math { tau }
import outlines { Point }

pub fn points(pairs: [(F64, F64)]) -> List<Point> { pairs.map(((x, y)) => Point { x, y }) }

pub fn polar(radius: F64, angle: F64) -> Point {
  Point { x: angle.cos(), y: angle.sin() }.scale(radius)
}

pub fn regular(sides: Size) -> List<Point> {
  List.filled_by(sides, i => polar(1.0, tau * F64(i) / F64(sides)))
}

pub fn radial(count: Size, radius_at: fn(F64) -> F64) -> List<Point> {
  List.filled_by(count, i => {
    angle = tau * F64(i) / F64(count)
    polar(radius_at(angle), angle)
  })
}

pub fn rectangle(width: F64, height: F64) -> List<Point> {
  points([(0, 0), (width, 0), (width, height), (0, height)])
}

// A 100 by 60 plate whose left side has another height, which gives it a slight hand.
pub fn tapered_plate(left_height: F64) -> List<Point> {
  points([(0, 0), (100, 0), (100, 60), (0, left_height)])
}

// A 10 by 6 rectangle with a V in its bottom side, from x = 3 to 3.4.
pub fn nicked_plate() -> List<Point> {
  points([(0, 0), (3, 0), (3.2, 0.2), (3.4, 0), (10, 0), (10, 6), (0, 6)])
}

// An L with unequal arms, which isn't its own mirror image.
pub fn bracket() -> List<Point> { points([(0, 0), (5, 0), (5, 1), (1, 1), (1, 3), (0, 3)]) }

// An L that's 60 high, whose foot is this long.
pub fn ell(width: F64 = 100.0) -> List<Point> {
  points([(0, 0), (width, 0), (width, 20), (30, 20), (30, 60), (0, 60)])
}

// The usual L at twice the size, lying on its side somewhere else.
pub fn large_ell() -> List<Point> {
  points([(500, 300), (500, 500), (460, 500), (460, 360), (380, 360), (380, 300)])
}

// The usual L, with a slot in its bottom side that's 4 wide and 15 deep.
pub fn slotted_ell() -> List<Point> {
  points([(0, 0), (48, 0), (48, 15), (52, 15), (52, 0)]) + ell()[1..]
}

// A strip with upright fins that are 1 wide and 1 apart. Its perimeter is many times its size.
pub fn heat_sink(fins: Size, height: F64) -> List<Point> {
  var vertices = points([(0, 0), (F64(2 * fins - 1), 0)])
  for fin in reverse 0..fins {
    x = F64(2 * fin)
    vertices.append(points([(x + 1.0, height), (x, height)]))
    if fin > 0 { vertices.append(points([(x, 1), (x - 1.0, 1)])) }
  }

  vertices
}
