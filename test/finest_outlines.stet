// Checks that very finely drawn outlines are turned least, and the same from every start.

import cores
import math { pi, tau }
import outlines { Match, Outline, Point, Smoothing, compare }
import random
import ./faults
import /tests/shapes/disguises { from_any_start, resized, started_at }
import /tests/shapes/fixed { ell, regular }

fn hole_in(found: Match) -> Point { found.overlay().to_candidate(Point { x: 15, y: 10 }) }

fn fault_in_circle_and_ell() -> Text? {
  circle = resized(regular(65_536), 50)
  starts: List<(Size, Size)> = [(0, 0), (100, 0), (0, 1)]
  matches = cores.map(starts, ((first, second)) => {
    compare(Outline(started_at(circle, first)), Outline(started_at(ell(), second)), smoothing: 0.1)
  })

  for found in matches {
    if not found.distance.is_near(0.785, 0.001)
        or found.rotation.to_degrees().abs() > 0.003
        or (hole_in(found) - hole_in(matches[0])).length() > 1e-6 {
      return "a circle and an L: the rotation is {found.rotation}, at a distance of {found.distance}"
    }
  }

  none
}

fn fault_in_circle(count: Size, first: Size) -> Text? {
  circle = Outline(started_at(resized(regular(count), 50), first))
  rotation = compare(circle, Outline(ell()), smoothing: 0.1).rotation
  if rotation.abs() <= pi / F64(count) { none } else { "{count} sides: the rotation is {rotation}" }
}

// Draws a circle or an oval of up to 400,000 vertices, and a coarse part as the query or the
// candidate. The fine one is the same after a turn by its pitch, so half of that is enough.
fn fault_in_draw(seed: Int) -> Text? {
  var rng = random.new(seed)
  count: Size = 2 * (10_000 + rng.below(if seed % 4 == 0 { 190_000 } else { 60_000 }))
  (height, pitch) = if rng.chance(0.7) { (50.0, tau / F64(count)) } else { (40.0, pi) }
  fine = regular(count).map(point => Point { x: 50.0 * point.x, y: height * point.y })
  coarse = disguises.any_pose([ell(), fixed.rectangle(100, 60), regular(3)][rng.below(3)], edit rng)
  smoothing: Smoothing = [0.0, 0.01, 0.05, 0.1, 0.3][seed % 5]
  is_query = rng.chance(0.5)
  matches = List.filled_by(2, _ => {
    (a, b) = (from_any_start(fine, edit rng), from_any_start(coarse, edit rng))
    if is_query { compare(a, b, false, smoothing) } else { compare(b, a, false, smoothing) }
  })

  (first, second) = (matches[0], matches[1])
  is_right = first.rotation.abs() <= 0.5 * pitch + 1e-9
    and second.rotation.is_near(first.rotation, 1e-9)
    and (hole_in(second) - hole_in(first)).length() < 1e-6
  if is_right {
    none
  } else {
    "seed {seed}: the rotations are {first.rotation} and {second.rotation}"
  }
}

type Check = circle(Size, Size) | draw(Int)

fn main() -> u8 {
  // These circles are right at the limits of what smoothing takes to be straight.
  circles: List<Check> = [:circle(628_318, 0), :circle(119_513, 31_000), :circle(119_513, 50_000)]
  checks = circles + List.filled_by(16, seed => Check.draw(seed))
  checked = [fault_in_circle_and_ell()] + cores.map(checks, check => match check {
    :circle(count, first) => fault_in_circle(count, first)
    :draw(seed) => fault_in_draw(seed)
  })

  faults.report(checked)
}
