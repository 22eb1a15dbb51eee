// Checks that gears and circles of 10,000 vertices are turned least, from different starts.

import cores
import math { tau }
import outlines { Outline, Point, compare }
import random
import ./faults
import /tests/shapes/disguises
import /tests/shapes/drawn { Gear }
import /tests/shapes/fixed

fn fault_in(gear: Gear) -> Text? {
  var rng = random.new(1)
  teeth = match gear {
    :polygon => 10_000
    :wavy => 1250
    :spiky => 5000
    :ragged => 2500
  }

  shape = gear.draw(edit rng, teeth)
  pitch = tau / F64(teeth)
  for least in [0.5 * pitch, -0.3 * pitch] {
    turned = disguises.rotated(shape, least + pitch * F64(rng.below(teeth)))
    restarted = disguises.started_at(turned, rng.below(shape.size)).reversed()
    found = compare(Outline(shape), Outline(restarted))
    if not found.rotation.is_near(least, 1e-9) {
      return "{gear}: the rotation is {found.rotation}, and not {least}"
    }
  }

  none
}

// All hundred million of their fits tie, so the least turn is within half the step between those.
fn fault_in_circles() -> Text? {
  other = disguises.started_at(disguises.rotated(fixed.regular(10_001), 2.0), 1234)
  rotation = compare(Outline(fixed.regular(10_000)), Outline(other)).rotation
  if rotation.abs() <= 0.5 * tau / 1e8 { none } else { "circles: the rotation is {rotation}" }
}

// Rounding tilts these edges. A quarter turn is exact, so that fit is perfect, and those that tie
// with it are not.
fn fault_in_far_circles() -> Text? {
  circle = fixed.regular(10_001).map(point => point + Point { x: 3e9, y: 4e9 })
  rotation = compare(Outline(circle), Outline(circle.map(point => point.perpendicular()))).rotation
  if rotation.abs() <= 0.5 * tau / 1e4 { none } else { "far circles: the rotation is {rotation}" }
}

fn main() -> u8 {
  checked =
    [fault_in_circles(), fault_in_far_circles()] + cores.map(Gear.all, gear => fault_in(gear))
  faults.report(checked)
}
