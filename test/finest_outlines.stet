// Checks that very finely drawn outlines are turned least, and the same from every start.

import cores
import outlines { Match, Outline, Point, compare }
import /tests/shapes { ell, regular, resized, started_at }

fn hole_in(found: Match) -> Point { found.overlay().to_candidate(Point { x: 15, y: 10 }) }

fn fault_in_circle_and_ell() -> Text? {
  circle = resized(regular(65_536), 50)
  starts: List<(Size, Size)> = [(0, 0), (100, 0), (0, 1)]
  matches = cores.map(starts, ((first, second)) => {
    compare(Outline(started_at(circle, first)), Outline(started_at(ell(), second)), smoothing: 0.1)
  })

  for found in matches {
    if not found.distance.is_near(0.785, 0.001)
        or found.rotation.to_degrees().abs() > 0.003
        or (hole_in(found) - hole_in(matches[0])).length() > 1e-6 {
      return "a circle and an L: the rotation is {found.rotation}, at a distance of {found.distance}"
    }
  }

  none
}

fn main() -> u8 {
  faults = [fault_in_circle_and_ell()].filter_map(fault => fault)
  for fault in faults { Log.line("{fault}") }
  if faults.is_empty() { 0 } else { 1 }
}
