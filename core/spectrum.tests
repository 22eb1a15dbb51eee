import random
import ./boundary { Boundary }
import ./matching { best_match }

fn radial(count: Size, radius_at: fn(F64) -> F64) -> Profile {
  Profile.of(Boundary.new(List.filled_by(count, i => {
    angle = tau * F64(i) / F64(count)
    Vec2 { x: angle.cos(), y: angle.sin() }.scale(radius_at(angle))
  })))
}

fn floor_between(a: Profile, b: Profile) -> F64 { Spectrum.of(a).distance_floor(Spectrum.of(b)) }

test "the floor is never above the distance" (seed: u32) {
  var rng = random.new(seed)
  a = radial(3 + rng.below(20), _ => 0.1 + rng.float())
  b = radial(3 + rng.below(20), _ => 0.1 + rng.float())
  for other in [a, a.mirrored(), b] {
    expect floor_between(a, other) <= best_match(a, other, try_mirror: true).distance
  }
}

test "the floor is nearly the distance when the outlines differ by one wave" {
  circle = radial(1000, _ => 1.0)
  wavy = radial(1000, angle => 1.0 + 0.05 * (3.0 * angle).sin())
  expect 0.999 < floor_between(circle, wavy) / best_match(circle, wavy, false).distance <= 1.0
}
