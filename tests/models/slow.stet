// A model of the search for the best fit, for small shapes. It works out the distance and the
// rotation slowly from their definitions, with none of the package's code.

import math { pi, tau }
import vectors { Vec2 }

data Step { start: F64, end: F64, heading: F64 }

fn turning_function(shape: [Vec2<F64>]) -> List<Step> {
  var area = 0.0
  for i, point in shape { area += point.cross(shape[(i + 1) % shape.size]) }
  ring = if area > 0.0 { copy shape } else { shape.reversed() }

  edges = List
    .filled_by(ring.size, i => ring[(i + 1) % ring.size] - ring[i])
    .filter(edge => edge.length() > 0.0)
  perimeter = edges.sum(edge => edge.length())

  var steps = List<Step>(), start = 0.0, heading = edges[0].y.atan2(edges[0].x)
  for i, edge in edges {
    end = start + edge.length() / perimeter
    steps.push(Step { start, end, heading })
    next = edges[(i + 1) % edges.size]
    heading += edge.cross(next).atan2(edge.dot(next))
    start = end
  }

  steps
}

// The best rotation is the mean difference, which leaves the variance.
data Fit { rotation: F64, variance: F64 }

fn fit_at(a: [Step], b: [Step], shift: F64) -> Fit {
  var sum = 0.0, sum_of_squares = 0.0
  for p in a {
    for q in b {
      for laps in [-1.0, 0.0, 1.0] {
        overlap = min(p.end + shift, q.end + laps) - max(p.start + shift, q.start + laps)
        if overlap <= 0.0 { continue }
        difference = q.heading + tau * laps - p.heading
        sum += overlap * difference
        sum_of_squares += overlap * difference * difference
      }
    }
  }

  Fit { rotation: sum - tau * (sum / tau).round(), variance: sum_of_squares - sum * sum }
}

// Tries each shift that brings two vertices together, and evenly spaced ones in case those miss it.
pub fn squared_distance(query: [Vec2<F64>], candidate: [Vec2<F64>]) -> F64 {
  a = turning_function(query)
  b = turning_function(candidate)
  shifts = a.flat_map(p => b.map(q => q.start - p.start)) + List.filled_by(50, i => F64(i) / 50.0)
  shifts.map(shift => fit_at(a, b, shift).variance).min() else panic("there are shifts to try")
}

// Of the best fits that bring two vertices together, returns the rotation that's nearest to 0, and
// the positive one if there are two. Half a revolution is both.
pub fn rotation(query: [Vec2<F64>], candidate: [Vec2<F64>]) -> F64 {
  a = turning_function(query)
  b = turning_function(candidate)
  fits = a.flat_map(p => b.map(q => fit_at(a, b, q.start - p.start)))
  least = fits.map(fit => fit.variance).min() else panic("there are fits")
  turns = fits.filter(fit => fit.variance < least + 1e-11).map(fit => fit.rotation)
  size = turns.map(turn => turn.abs()).min() else panic("the best ties with itself")
  if size > pi - 1e-10 or turns.any(turn => turn.is_near(size, 1e-10)) { size } else { -size }
}

// Takes a thousand evenly spaced points, and replaces each with the mean of those in its window.
pub fn averaged(shape: [Vec2<F64>], width: F64) -> List<Vec2<F64>> {
  count = 1000
  edges = List.filled_by(shape.size, i => shape[(i + 1) % shape.size] - shape[i])
  spacing = edges.sum(edge => edge.length()) / F64(count)

  var samples = List<Vec2<F64>>(), along = spacing / 2.0
  for i, edge in edges {
    while along < edge.length() {
      samples.push(shape[i] + edge.scale(along / edge.length()))
      along += spacing
    }

    along -= edge.length()
  }

  window = (width * F64(count)).round().to_int() else panic("the width is finite")
  List.filled_by(count, i => {
    var sum = Vec2<F64>.zero()
    for j in i..i + window { sum += samples[j % count] }
    sum.scale(1.0 / F64(window))
  })
}
