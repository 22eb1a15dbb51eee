// Shapes for the other tests, and ways to disguise them.

import math { pi, tau }
import outlines { Outline, Point, Smoothing }
import random { Rng }

pub fn points(pairs: [(F64, F64)]) -> List<Point> { pairs.map(((x, y)) => Point { x, y }) }

fn polar(radius: F64, angle: F64) -> Point {
  Point { x: angle.cos(), y: angle.sin() }.scale(radius)
}

pub fn regular(sides: Size) -> List<Point> {
  List.filled_by(sides, i => polar(1.0, tau * F64(i) / F64(sides)))
}

pub fn rectangle(width: F64, height: F64) -> List<Point> {
  points([(0, 0), (width, 0), (width, height), (0, height)])
}

// A 100 by 60 plate whose left side has another height, which gives it a slight hand.
pub fn tapered_plate(left_height: F64) -> List<Point> {
  points([(0, 0), (100, 0), (100, 60), (0, left_height)])
}

// A 10 by 6 rectangle with a V in its bottom side, from x = 3 to 3.4.
pub fn nicked_plate() -> List<Point> {
  points([(0, 0), (3, 0), (3.2, 0.2), (3.4, 0), (10, 0), (10, 6), (0, 6)])
}

// An L with unequal arms, which isn't its own mirror image.
pub fn bracket() -> List<Point> { points([(0, 0), (5, 0), (5, 1), (1, 1), (1, 3), (0, 3)]) }

// An L that's 60 high, whose foot is this long.
pub fn ell(width: F64 = 100.0) -> List<Point> {
  points([(0, 0), (width, 0), (width, 20), (30, 20), (30, 60), (0, 60)])
}

// The usual L, with a slot in its bottom side that's 4 wide and 15 deep.
pub fn slotted_ell() -> List<Point> {
  points([(0, 0), (48, 0), (48, 15), (52, 15), (52, 0)]) + ell()[1..]
}

// A strip with upright fins that are 1 wide and 1 apart. Its perimeter is many times its size.
pub fn heat_sink(fins: Size, height: F64) -> List<Point> {
  var vertices = points([(0, 0), (F64(2 * fins - 1), 0)])
  for fin in reverse 0..fins {
    x = F64(2 * fin)
    vertices.append(points([(x + 1.0, height), (x, height)]))
    if fin > 0 { vertices.append(points([(x, 1), (x - 1.0, 1)])) }
  }

  vertices
}

pub fn star(edit rng: Rng, count: Size) -> List<Point> {
  List.filled_by(count, i => {
    polar(0.2 + rng.float(), tau * (F64(i) + 0.4 * rng.float()) / F64(count))
  })
}

// Its own mirror image, with this many vertices on each side of the y axis.
pub fn symmetric_star(edit rng: Rng, count: Size) -> List<Point> {
  right = List.filled_by(count, i => {
    polar(0.2 + rng.float(), pi * ((F64(i) + 0.3 + 0.4 * rng.float()) / F64(count) - 0.5))
  })

  right + mirrored(right).reversed()
}

// Is the same after a turn by one part in `folds` of a revolution, and has this many vertices in
// each part.
fn pinwheel(edit rng: Rng, folds: Size, count: Size) -> List<Point> {
  blade = star(edit rng, folds * count)[..count]
  List.filled_by(folds, fold => rotated(blade, tau * F64(fold) / F64(folds))).flat_map(part => part)
}

// A symmetric star with one vertex pulled out, so that its two hands are up to about 0.1 apart.
pub fn nearly_symmetric(edit rng: Rng) -> List<Point> {
  var shape = symmetric_star(edit rng, 2 + rng.below(4))
  shape[0] = shape[0].scale(1.0 + (-5.0 - 7.0 * rng.float()).exp())
  shape
}

// Bars of whole heights, which give ties, repeated vertices and vertices on straight edges.
fn skyline(edit rng: Rng, bars: Size) -> List<Point> {
  var vertices = points([(F64(bars), 0), (0, 0)])
  for bar in 0..bars {
    height = F64(1 + rng.below(3))
    vertices.append(points([(F64(bar), height), (F64(bar + 1), height)]))
  }

  vertices
}

// A band that winds outward, by this many radians at each step. A long one needs short steps, or it
// would cut into itself.
fn spiral(steps: Size, turn: F64) -> List<Point> {
  outer = List.filled_by(steps, i => polar(turn * F64(i) + 4.0, turn * F64(i)))
  inner = List.filled_by(steps, i => polar(turn * F64(i) + 3.0, turn * F64(i)))
  outer + inner.reversed()
}

// Kinds of shape that can have any number of vertices. Each is hard for the shift search in its own
// way, by its large turns, its near ties or its exact ones.
pub type Family = blob | rough_disk | star | skyline | spiral | near_circle | flawed_gear

pub fn Family.draw(self, edit rng: Rng, count: Size) -> List<Point> {
  match self {
    :blob => {
      (first, second) = (tau * rng.float(), tau * rng.float())
      radial(count, angle => 4.0 + (2.0 * angle + first).sin() + (5.0 * angle + second).sin())
    }
    :rough_disk => radial(count, _ => 1.0 + 30.0 * rng.float() / F64(count))
    :star => star(edit rng, count)
    :skyline => skyline(edit rng, count / 2)
    :spiral => spiral(count / 2, 0.05 + 0.05 * rng.float())
    :near_circle => radial(count, _ => 1.0 + rng.float() / F64(count * count))
    :flawed_gear => {
      var gear = regular(count / 2 * 2)
      for i in 0..gear.size by 2 { gear[i] = gear[i].scale(1.0 + 6.0 / F64(count)) }
      gear[0] = gear[0].scale(1.0 + 1.0 / F64(count))
      gear
    }
  }
}

// Kinds of shape that are the same after a turn by one tooth.
pub type Gear = polygon | wavy | spiky | ragged

pub fn Gear.draw(self, edit rng: Rng, teeth: Size) -> List<Point> {
  match self {
    :polygon => regular(teeth)
    :wavy => radial(8 * teeth, angle => 4.0 + (F64(teeth) * angle).cos() / F64(teeth))
    :spiky => radial(2 * teeth, angle => 3.0 + (F64(teeth) * angle).cos().round())
    :ragged => pinwheel(edit rng, teeth, 4)
  }
}

pub fn radial(count: Size, radius_at: fn(F64) -> F64) -> List<Point> {
  List.filled_by(count, i => {
    angle = tau * F64(i) / F64(count)
    polar(radius_at(angle), angle)
  })
}

// These differ mostly in the height of one wave, so a search's floors are nearly their distances,
// and one that's slightly too high changes a ranking.
pub fn rippled_disk(edit rng: Rng, count: Size) -> List<Point> {
  (first, second) = (0.1 * rng.float(), 0.002 * rng.float())
  any_pose(
    radial(count, angle => 1.0 + first * (3.0 * angle).sin() + second * (2.0 * angle + 1.0).sin()),
    edit rng,
  )
}

pub fn any_shape(edit rng: Rng) -> List<Point> {
  size = 3 + rng.below(10)
  shape = match rng.below(6) {
    0 => regular(size)
    1 => spiral(size, 1.0)
    2 | 3 => skyline(edit rng, size / 2)
    else => star(edit rng, size)
  }

  if rng.chance(0.5) { shape } else { shape.reversed() }
}

// A shape of any kind, and something to lay over it: another shape, or a copy that's a little off.
pub fn any_pair(edit rng: Rng) -> (List<Point>, List<Point>) {
  shape = if rng.chance(0.8) {
    any_shape(edit rng)
  } else {
    Family.all[rng.below(Family.all.size)].draw(edit rng, 10 + rng.below(40))
  }

  stretch = 1.0 + (-20.0 * rng.float().powi(2)).exp()
  other = if rng.chance(0.5) {
    any_shape(edit rng)
  } else {
    shape.map(point => Point { ..point, x: stretch * point.x })
  }

  if rng.chance(0.3) {
    (shape, other)
  } else {
    (any_pose(shape, edit rng), any_pose(other, edit rng))
  }
}

// Two shapes whose fits usually tie, often at equal and opposite rotations.
pub fn tying_pair(edit rng: Rng) -> (List<Point>, List<Point>) {
  shape = any_symmetric(edit rng)
  other = match rng.below(4) {
    0 => copy shape
    1 => mirrored(shape)
    2 => any_symmetric(edit rng)
    else => any_shape(edit rng)
  }

  angle = if rng.chance(0.7) { tau * F64(rng.below(24)) / 24.0 } else { tau * rng.float() }
  turned = rotated(other, angle)
  if rng.chance(0.5) { (shape, turned) } else { (turned, shape) }
}

fn any_symmetric(edit rng: Rng) -> List<Point> {
  match rng.below(5) {
    0 => regular(3 + rng.below(10))
    1 => rectangle(1, 0.1 + rng.float())
    2 => symmetric_star(edit rng, 2 + rng.below(4))
    3 => heat_sink(2 + rng.below(3), F64(2 + rng.below(3)))
    else => pinwheel(edit rng, 2 + rng.below(3), 2 + rng.below(3))
  }
}

pub fn rotated(shape: [Point], angle: F64) -> List<Point> {
  shape.map(point => point.rotate(polar(1.0, angle)))
}

pub fn resized(shape: [Point], factor: F64) -> List<Point> {
  shape.map(point => point.scale(factor))
}

pub fn mirrored(shape: [Point]) -> List<Point> {
  shape.map(point => Point { ..point, x: -point.x })
}

pub fn started_at(shape: [Point], vertex: Size) -> List<Point> { shape[vertex..] + shape[..vertex] }

pub fn from_any_start(shape: [Point], edit rng: Rng) -> Outline {
  restarted = started_at(shape, rng.below(shape.size))
  Outline(if rng.chance(0.5) { restarted } else { restarted.reversed() })
}

// Turns a shape, and starts it at any vertex.
pub fn any_pose(shape: [Point], edit rng: Rng) -> List<Point> {
  started_at(rotated(shape, tau * rng.float()), rng.below(shape.size))
}

// Half of these are over 0.1, where a window holds several corners. Some are the greatest.
pub fn drawn_width(edit rng: Rng) -> Smoothing {
  min(0.5 * (-12.0 * rng.float().powi(3)).exp(), 0.49)
}

const widths: List<F64> = [1e-300, 1e-15, 2e-12, 6e-8, 1e-6, 0.01, 0.05, 0.1, 0.125, 0.25, 0.49]

pub fn any_width(edit rng: Rng) -> Smoothing { widths[rng.below(widths.size)] }

pub type Disguise = move | resize | rotate | restart | turn_back | add_vertex

pub fn Disguise.apply(self, shape: [Point], edit rng: Rng) -> List<Point> {
  amount = rng.float()
  vertex = rng.below(shape.size)
  match self {
    :move => {
      offset = polar(20.0 * perimeter(shape), tau * amount)
      shape.map(point => point + offset)
    }
    :resize => shape.map(point => point.scale((60.0 * amount - 30.0).exp()))
    :rotate => rotated(shape, tau * amount)
    :restart => started_at(shape, vertex)
    :turn_back => shape.reversed()
    :add_vertex => {
      // Half of these are very near a corner, down to where only rounding parts them.
      along = if rng.chance(0.5) { amount } else { (-40.0 * amount).exp() }
      added = shape[vertex].mix(shape[(vertex + 1) % shape.size], along)
      shape[..vertex + 1] + [added] + shape[vertex + 1..]
    }
  }
}

pub fn disguised(shape: [Point], edit rng: Rng) -> List<Point> {
  var changed = copy shape
  for disguise in Disguise.all { changed = disguise.apply(changed, edit rng) }
  changed
}

pub fn rounded(shape: [Point], decimals: Size) -> List<Point> {
  shape.map(point => Point { x: point.x.round_to(decimals), y: point.y.round_to(decimals) })
}

// Adds vertices along the edges, as they'd be read from a file that keeps this many decimals.
pub fn with_rounded_vertices(
  shape: [Point],
  count: Size,
  decimals: Size,
  edit rng: Rng,
) -> List<Point> {
  var places = List.filled_by(count, _ => (rng.below(shape.size), rng.float()))
  var changed = copy shape
  places.sort()
  for (vertex, along) in reverse places {
    added = shape[vertex].mix(shape[(vertex + 1) % shape.size], along)
    changed.insert(vertex + 1, Point {
      x: added.x.round_to(decimals),
      y: added.y.round_to(decimals),
    })
  }

  changed
}

pub fn with_split_edges(shape: [Point], parts: Size) -> List<Point> {
  List.filled_by(shape.size * parts, i => {
    shape[i / parts].mix(shape[(i / parts + 1) % shape.size], F64(i % parts) / F64(parts))
  })
}

// Replaces each corner but the first with a curve of short edges, which begins this far from it.
pub fn with_fillets(shape: [Point], setback: F64, pieces: Size) -> List<Point> {
  var changed = copy shape[..1]
  for i in 1..shape.size {
    corner = shape[i]
    (before, after) = (shape[i - 1], shape[(i + 1) % shape.size])
    from = corner.mix(before, setback / (before - corner).length())
    to = corner.mix(after, setback / (after - corner).length())
    for piece in 0..=pieces {
      along = F64(piece) / F64(pieces)
      changed.push(from.mix(corner, along).mix(corner.mix(to, along), along))
    }
  }

  changed
}

pub fn edges(shape: [Point]) -> List<Point> {
  List.filled_by(shape.size, i => shape[(i + 1) % shape.size] - shape[i])
}

pub fn perimeter(shape: [Point]) -> F64 { edges(shape).sum(edge => edge.length()) }
