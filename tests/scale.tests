import outlines { Catalog, Outline, Point, Smoothing, compare }
import random
import ./models/laying { signed_area }
import ./shapes/disguises
import ./shapes/drawn
import ./shapes/fixed

fn scale_between(a: [Point], b: [Point]) -> F64 { compare(Outline(a), Outline(b)).scale }

test "a part of twice the size has a scale of 2, and one of the same area has 1" {
  expect scale_between(fixed.ell(), disguises.resized(fixed.ell(), 2.0)) == 2.0
  expect scale_between(fixed.rectangle(4, 9), fixed.rectangle(6, 6).reversed()) == 1.0
}

test "a scale goes by the areas as they were drawn" (seed: u32, try_mirror: Bool) {
  var rng = random.new(seed)
  smoothing: Smoothing = if rng.chance(0.2) { drawn.width(edit rng) } else { 0.0 }
  a = disguises.disguised(drawn.any_shape(edit rng), edit rng)
  b = disguises.disguised(drawn.any_shape(edit rng), edit rng)
  scale = compare(Outline(a), Outline(b), try_mirror, smoothing).scale
  expect (scale / (signed_area(b) / signed_area(a)).abs().sqrt()).is_near(1.0, 1e-11)
}

test "a scale is right even if an area is too large or small for an F64" {
  part = disguises.resized(fixed.ell(), each(1e-300, 1e300))
  expect scale_between(part, disguises.resized(part, 3.0)).is_near(3.0, 1e-14)
}

test "a scale that an F64 can't hold is infinite or 0, and a search goes by that" {
  small = Outline(disguises.resized(fixed.ell(), 1e-300))
  large = Outline(disguises.resized(fixed.ell(), 1e300))
  expect compare(small, large).scale == F64.infinity() and compare(large, small).scale == 0.0

  var catalog = Catalog<Text>.new()
  catalog.put("large", large)
  expect catalog.rank(small, 1, min_scale: 1e308).size == 1
  expect catalog.rank(small, 1, max_scale: 1e308).is_empty()
}
