import random
import ./boundary { Boundary }
import ./matching { best_match }
import ./query { Query }
import ./smoothing { smoothed_profile }
import /tests/shapes/disguises
import /tests/shapes/drawn { Family }

fn radial(count: Size, radius_at: fn(F64) -> F64) -> Profile {
  Profile.unsmoothed(Boundary.new(List.filled_by(count, i => {
    angle = tau * F64(i) / F64(count)
    Vec2 { x: angle.cos(), y: angle.sin() }.scale(radius_at(angle))
  })))
}

// With no margin, this is the least that a ranking could report.
fn least_distance(a: Profile, b: Profile) -> F64 {
  best_match(Query.new(a, try_mirror: true, margin: 0.0), b).distance
}

fn floor_between(a: Profile, b: Profile) -> F64 { Spectrum.of(a).distance_floor(Spectrum.of(b)) }

test "the floor is never above the distance" (seed: u32) {
  var rng = random.new(seed)
  a = radial(3 + rng.below(20), _ => 0.1 + rng.float())
  b = radial(3 + rng.below(20), _ => 0.1 + rng.float())
  for other in [a, a.mirrored(), b] { expect floor_between(a, other) <= least_distance(a, other) }
}

test "the floor is never above the distance for large, smoothed or nearly equal outlines" (
  seed: u32,
  family: Family,
) {
  set_time_limit(120s)
  var rng = random.new(seed)
  width = if family != :star and rng.chance(0.3) { drawn.width(edit rng) } else { 0.0 }
  size = 8 + rng.below(if width > 0.0 { 40 } else { 400 })
  shape = family.draw(edit rng, size)
  stretch = 1.0 + (-30.0 * rng.float()).exp()
  others = [
    family.draw(edit rng, size),
    drawn.any_shape(edit rng),
    disguises.disguised(shape, edit rng),
    shape.map(point => Vec2 { ..point, x: -stretch * point.x }),
  ]

  a = smoothed_profile(Boundary.new(shape), width)
  for other in others {
    b = smoothed_profile(Boundary.new(other), width)
    expect floor_between(a, b) <= least_distance(a, b)
  }
}

test "the floor is nearly the distance when the outlines differ by one wave" {
  circle = radial(1000, _ => 1.0)
  wavy = radial(1000, angle => 1.0 + 0.05 * (3.0 * angle).sin())
  expect 0.999
    < floor_between(circle, wavy) / best_match(Query.new(circle, false, 0.0), wavy).distance
    <= 1.0
}
