// Checks what must be true of any match's arcs.

import outlines { Arc, Match, Outline, Point }
import ./shapes

pub fn expect_sound_arcs(found: Match, query: [Point], candidate: [Point]) {
  expect_covered_once(found.arcs.map(pair => pair.query), query)
  expect_covered_once(found.arcs.map(pair => pair.candidate), candidate)

  for pair in found.arcs {
    expect pair.candidate.has(found.on_candidate(middle(pair.query)))
    expect pair.query.has(found.on_query(middle(pair.candidate)))
  }

  if found.distance > 1e-4 {
    expect found.arcs.sum(pair => pair.share).is_near(1.0, 1e-12)
  }
}

fn middle(arc: Arc) -> F64 { (arc.start() + arc.end()) / 2.0 }

fn expect_covered_once(arcs: [Arc], shape: [Point]) {
  expect arcs.sum(arc => arc.length()) == 1.0
  for arc in arcs {
    for position in [arc.start(), middle(arc), arc.end()] {
      expect arcs.count(other => other.has(position)) == 1
    }
  }

  outline = Outline(shape)
  var drawn = 0.0
  for arc in arcs {
    line = outline.points_along(arc)
    for i in 1..line.size { drawn += (line[i] - line[i - 1]).length() }
  }

  expect (drawn / shapes.perimeter(shape)).is_near(1.0, 1e-11)
}
