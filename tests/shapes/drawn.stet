// Shapes and smoothing widths that are drawn at random.
//
// Some tests keep the seed that once found a bug. So don't change what these functions draw, or in
// what order. That goes for the disguises too.

import math { pi, tau }
import outlines { Point, Smoothing }
import random { Rng }
import ./disguises { any_pose, mirrored, rotated }
import ./fixed { heat_sink, points, polar, radial, rectangle, regular }

pub fn star(edit rng: Rng, count: Size) -> List<Point> {
  List.filled_by(count, i => {
    polar(0.2 + rng.float(), tau * (F64(i) + 0.4 * rng.float()) / F64(count))
  })
}

// Its own mirror image, with this many vertices on each side of the y axis.
pub fn symmetric_star(edit rng: Rng, count: Size) -> List<Point> {
  right = List.filled_by(count, i => {
    polar(0.2 + rng.float(), pi * ((F64(i) + 0.3 + 0.4 * rng.float()) / F64(count) - 0.5))
  })

  right + mirrored(right).reversed()
}

// Is the same after a turn by one part in `folds` of a revolution, and has this many vertices in
// each part.
fn pinwheel(edit rng: Rng, folds: Size, count: Size) -> List<Point> {
  blade = star(edit rng, folds * count)[..count]
  List.filled_by(folds, fold => rotated(blade, tau * F64(fold) / F64(folds))).flat_map(part => part)
}

// A symmetric star with one vertex pulled out, so that its two hands are up to about 0.1 apart.
pub fn nearly_symmetric(edit rng: Rng) -> List<Point> {
  var shape = symmetric_star(edit rng, 2 + rng.below(4))
  shape[0] = shape[0].scale(1.0 + (-5.0 - 7.0 * rng.float()).exp())
  shape
}

// Bars of whole heights, which give ties, repeated vertices and vertices on straight edges.
fn skyline(edit rng: Rng, bars: Size) -> List<Point> {
  var vertices = points([(F64(bars), 0), (0, 0)])
  for bar in 0..bars {
    height = F64(1 + rng.below(3))
    vertices.append(points([(F64(bar), height), (F64(bar + 1), height)]))
  }

  vertices
}

// A band that winds outward, by this many radians at each step. A long one needs short steps, or it
// would cut into itself.
fn spiral(steps: Size, turn: F64) -> List<Point> {
  outer = List.filled_by(steps, i => polar(turn * F64(i) + 4.0, turn * F64(i)))
  inner = List.filled_by(steps, i => polar(turn * F64(i) + 3.0, turn * F64(i)))
  outer + inner.reversed()
}

// Kinds of shape that can have any number of vertices. Each is hard for the shift search in its own
// way, by its large turns, its near ties or its exact ones.
pub type Family = blob | rough_disk | star | skyline | spiral | near_circle | flawed_gear

pub fn Family.draw(self, edit rng: Rng, count: Size) -> List<Point> {
  match self {
    :blob => {
      (first, second) = (tau * rng.float(), tau * rng.float())
      radial(count, angle => 4.0 + (2.0 * angle + first).sin() + (5.0 * angle + second).sin())
    }
    :rough_disk => radial(count, _ => 1.0 + 30.0 * rng.float() / F64(count))
    :star => star(edit rng, count)
    :skyline => skyline(edit rng, count / 2)
    :spiral => spiral(count / 2, 0.05 + 0.05 * rng.float())
    :near_circle => radial(count, _ => 1.0 + rng.float() / F64(count * count))
    :flawed_gear => {
      var gear = regular(count / 2 * 2)
      for i in 0..gear.size by 2 { gear[i] = gear[i].scale(1.0 + 6.0 / F64(count)) }
      gear[0] = gear[0].scale(1.0 + 1.0 / F64(count))
      gear
    }
  }
}

// Kinds of shape that are the same after a turn by one tooth.
pub type Gear = polygon | wavy | spiky | ragged

pub fn Gear.draw(self, edit rng: Rng, teeth: Size) -> List<Point> {
  match self {
    :polygon => regular(teeth)
    :wavy => radial(8 * teeth, angle => 4.0 + (F64(teeth) * angle).cos() / F64(teeth))
    :spiky => radial(2 * teeth, angle => 3.0 + (F64(teeth) * angle).cos().round())
    :ragged => pinwheel(edit rng, teeth, 4)
  }
}

// These differ mostly in the height of one wave, so a search's floors are nearly their distances,
// and one that's slightly too high changes a ranking.
pub fn rippled_disk(edit rng: Rng, count: Size) -> List<Point> {
  (first, second) = (0.1 * rng.float(), 0.002 * rng.float())
  any_pose(
    radial(count, angle => 1.0 + first * (3.0 * angle).sin() + second * (2.0 * angle + 1.0).sin()),
    edit rng,
  )
}

pub fn any_shape(edit rng: Rng) -> List<Point> {
  size = 3 + rng.below(10)
  shape = match rng.below(6) {
    0 => regular(size)
    1 => spiral(size, 1.0)
    2 | 3 => skyline(edit rng, size / 2)
    else => star(edit rng, size)
  }

  if rng.chance(0.5) { shape } else { shape.reversed() }
}

// A shape of any kind, and something to lay over it: another shape, or a copy that's a little off.
pub fn any_pair(edit rng: Rng) -> (List<Point>, List<Point>) {
  shape = if rng.chance(0.8) {
    any_shape(edit rng)
  } else {
    Family.all[rng.below(Family.all.size)].draw(edit rng, 10 + rng.below(40))
  }

  stretch = 1.0 + (-20.0 * rng.float().powi(2)).exp()
  other = if rng.chance(0.5) {
    any_shape(edit rng)
  } else {
    shape.map(point => Point { ..point, x: stretch * point.x })
  }

  if rng.chance(0.3) {
    (shape, other)
  } else {
    (any_pose(shape, edit rng), any_pose(other, edit rng))
  }
}

// Two shapes whose fits usually tie, often at equal and opposite rotations.
pub fn tying_pair(edit rng: Rng) -> (List<Point>, List<Point>) {
  shape = any_symmetric(edit rng)
  other = match rng.below(4) {
    0 => copy shape
    1 => mirrored(shape)
    2 => any_symmetric(edit rng)
    else => any_shape(edit rng)
  }

  angle = if rng.chance(0.7) { tau * F64(rng.below(24)) / 24.0 } else { tau * rng.float() }
  turned = rotated(other, angle)
  if rng.chance(0.5) { (shape, turned) } else { (turned, shape) }
}

fn any_symmetric(edit rng: Rng) -> List<Point> {
  match rng.below(5) {
    0 => regular(3 + rng.below(10))
    1 => rectangle(1, 0.1 + rng.float())
    2 => symmetric_star(edit rng, 2 + rng.below(4))
    3 => heat_sink(2 + rng.below(3), F64(2 + rng.below(3)))
    else => pinwheel(edit rng, 2 + rng.below(3), 2 + rng.below(3))
  }
}

// Half of these are over 0.1, where a window holds several corners. Some are the greatest.
pub fn width(edit rng: Rng) -> Smoothing { min(0.5 * (-12.0 * rng.float().powi(3)).exp(), 0.49) }

// These include widths that are too narrow to count, and ones that divide a lap evenly.
const widths: List<F64> = [1e-300, 1e-15, 2e-12, 6e-8, 1e-6, 0.01, 0.05, 0.1, 0.125, 0.25, 0.49]

pub fn listed_width(edit rng: Rng) -> Smoothing { widths[rng.below(widths.size)] }
