// Ways to give a shape again, so that it's the same shape or nearly so.

import math { tau }
import outlines { Outline, Point }
import random { Rng }
import ./fixed { polar }
import ./measure { perimeter }

pub fn rotated(shape: [Point], angle: F64) -> List<Point> {
  shape.map(point => point.rotate(polar(1.0, angle)))
}

pub fn resized(shape: [Point], factor: F64) -> List<Point> {
  shape.map(point => point.scale(factor))
}

pub fn mirrored(shape: [Point]) -> List<Point> {
  shape.map(point => Point { ..point, x: -point.x })
}

pub fn started_at(shape: [Point], vertex: Size) -> List<Point> { shape[vertex..] + shape[..vertex] }

pub fn from_any_start(shape: [Point], edit rng: Rng) -> Outline {
  restarted = started_at(shape, rng.below(shape.size))
  Outline(if rng.chance(0.5) { restarted } else { restarted.reversed() })
}

// Turns a shape, and starts it at any vertex.
pub fn any_pose(shape: [Point], edit rng: Rng) -> List<Point> {
  started_at(rotated(shape, tau * rng.float()), rng.below(shape.size))
}

pub type Disguise = move | resize | rotate | restart | turn_back | add_vertex

pub fn Disguise.apply(self, shape: [Point], edit rng: Rng) -> List<Point> {
  amount = rng.float()
  vertex = rng.below(shape.size)
  match self {
    :move => {
      offset = polar(20.0 * perimeter(shape), tau * amount)
      shape.map(point => point + offset)
    }
    :resize => shape.map(point => point.scale((60.0 * amount - 30.0).exp()))
    :rotate => rotated(shape, tau * amount)
    :restart => started_at(shape, vertex)
    :turn_back => shape.reversed()
    :add_vertex => {
      // Half of these are very near a corner, down to where only rounding parts them.
      along = if rng.chance(0.5) { amount } else { (-40.0 * amount).exp() }
      added = shape[vertex].mix(shape[(vertex + 1) % shape.size], along)
      shape[..vertex + 1] + [added] + shape[vertex + 1..]
    }
  }
}

pub fn disguised(shape: [Point], edit rng: Rng) -> List<Point> {
  var changed = copy shape
  for disguise in Disguise.all { changed = disguise.apply(changed, edit rng) }
  changed
}

pub fn rounded(shape: [Point], decimals: Size) -> List<Point> {
  shape.map(point => Point { x: point.x.round_to(decimals), y: point.y.round_to(decimals) })
}

// Adds vertices along the edges, as they'd be read from a file that keeps this many decimals.
pub fn with_rounded_vertices(
  shape: [Point],
  count: Size,
  decimals: Size,
  edit rng: Rng,
) -> List<Point> {
  var places = List.filled_by(count, _ => (rng.below(shape.size), rng.float()))
  var changed = copy shape
  places.sort()
  for (vertex, along) in reverse places {
    added = shape[vertex].mix(shape[(vertex + 1) % shape.size], along)
    changed.insert(vertex + 1, Point {
      x: added.x.round_to(decimals),
      y: added.y.round_to(decimals),
    })
  }

  changed
}

pub fn with_split_edges(shape: [Point], parts: Size) -> List<Point> {
  List.filled_by(shape.size * parts, i => {
    shape[i / parts].mix(shape[(i / parts + 1) % shape.size], F64(i % parts) / F64(parts))
  })
}

// Replaces each corner but the first with a curve of short edges, which begins this far from it.
pub fn with_fillets(shape: [Point], setback: F64, pieces: Size) -> List<Point> {
  var changed = copy shape[..1]
  for i in 1..shape.size {
    corner = shape[i]
    (before, after) = (shape[i - 1], shape[(i + 1) % shape.size])
    from = corner.mix(before, setback / (before - corner).length())
    to = corner.mix(after, setback / (after - corner).length())
    for piece in 0..=pieces {
      along = F64(piece) / F64(pieces)
      changed.push(from.mix(corner, along).mix(corner.mix(to, along), along))
    }
  }

  changed
}
