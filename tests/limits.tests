// Searches that are limited by scale, distance and gap.

import outlines { Catalog, Limit, Outline, Ranked, Smoothing, compare }
import random { Rng }
import sim
import tasks
import ./shapes/disguises
import ./shapes/drawn
import ./shapes/fixed { ell }

fn stock() -> Catalog<Text> {
  var catalog = Catalog<Text>.new()
  catalog.put("double", Outline(disguises.resized(ell(), 2.0)))
  catalog.put("big", Outline(disguises.resized(ell(), 1.04)))
  catalog.put("long", Outline(ell(110)))
  catalog.put("near", Outline(ell(101)))
  catalog.put("other", Outline(disguises.mirrored(ell())))
  catalog
}

fn ids(ranking: [Ranked<Text>]) -> List<Text> { ranking.map(ranked => ranked.id) }

test "limits on scale and distance apply before the count" {
  ranking = stock().rank(Outline(ell()), 2, min_scale: 0.9, max_scale: 1.1)
  expect ranking.map(ranked => (ranked.id, ranked.comparison.distance.to_fixed(3)))
    == [("big", "0.000"), ("near", "0.093")]
  expect ids(stock().rank(Outline(ell()), 5, max_scale: 1.035, max_distance: 0.1)) == ["near"]
}

test "a greatest gap finds the part that fits, or none" {
  ranking = stock().rank(Outline(ell()), 1, max_gap: 1.0)
  expect ids(ranking) == ["near"]
  expect ranking[0].comparison.overlay().gap().distance.is_near(0.609, 0.001)
  expect stock().rank(Outline(ell()), 1, max_gap: 0.5).is_empty()

  either = stock().rank(Outline(ell()), 5, try_mirror: true, max_gap: 1.0)
  expect either.map(ranked => (ranked.id, ranked.comparison.is_mirrored))
    == [("other", true), ("near", false)]
}

test "a figure that's equal to its limit passes" {
  expect ids(stock().rank(Outline(ell()), 5, min_scale: 2.0, max_scale: 2.0)) == ["double"]
  expect ids(stock().rank(Outline(ell()), 5, try_mirror: true, max_gap: 0.0)) == ["other"]
  expect ids(stock().rank(Outline(ell(110)), 5, max_distance: 0.0)) == ["long"]
}

test "a limit goes by the reported match, and not by a mirror image that the margin holds back" {
  var catalog = Catalog<Text>.new()
  catalog.put("left", Outline(fixed.tapered_plate(60.9)))
  right = Outline(disguises.mirrored(fixed.tapered_plate(60.9)))
  expect catalog.rank(right, 1, true, max_gap: 0.01).is_empty()
  expect catalog.rank(right, 1, true, max_distance: 0.001).is_empty()
  expect ids(catalog.rank(right, 1, true, 0.0, max_distance: 0.001, max_gap: 0.01)) == ["left"]
}

data Figures { id: Int, distance: F64, scale: F64, gap: F64 }

// Returns no limit, one of the figures, or the F64 next to it.
fn drawn_limit(figures: [F64], edit rng: Rng) -> Limit? {
  figure = figures[rng.below(figures.size)]
  match rng.below(6) {
    0 | 1 => figure
    2 => figure.nextafter(if rng.chance(0.5) { 0.0 } else { F64.infinity() })
    else => none
  }
}

test "a ranking is the start of every comparison that passes, in order" (
  seed: u32,
  try_mirror: Bool,
) {
  set_time_limit(120s)
  var rng = random.new(seed)
  smoothing: Smoothing = if rng.chance(0.1) { 0.05 } else { 0.0 }
  margin = if rng.chance(0.5) { 0.01 } else { rng.float().powi(3) }
  shape = drawn.any_shape(edit rng)

  // Resized copies have the least gaps that their sizes allow, and repeats give ties.
  var catalog = Catalog<Int>.new(smoothing), all = List<Figures>(), latest = copy shape
  for id in 0..12 {
    if rng.chance(0.8) {
      like = if rng.chance(0.6) { copy shape } else { drawn.any_shape(edit rng) }
      handed = if rng.chance(0.3) { disguises.mirrored(like) } else { like }
      latest =
        disguises.any_pose(disguises.resized(handed, 0.8 + 0.1 * F64(rng.below(5))), edit rng)
    }

    catalog.put(id, Outline(latest))
    found = compare(Outline(shape), Outline(latest), try_mirror, smoothing, margin)
    all.push(Figures {
      id,
      distance: found.distance,
      scale: found.scale,
      gap: found.overlay().gap().distance,
    })
  }

  for _ in 0..6 {
    min_scale = drawn_limit(all.map(part => part.scale), edit rng)
    var max_scale = drawn_limit(all.map(part => part.scale), edit rng)
    if max_scale is some(greatest) and greatest < (min_scale else 0.0) { max_scale = min_scale }
    max_distance = drawn_limit(all.map(part => part.distance), edit rng)
    max_gap = drawn_limit(all.map(part => part.gap), edit rng)
    passing = all.sorted_by(part => part.distance).filter(part => {
      (min_scale else 0.0) <= part.scale <= (max_scale else 1e9)
        and part.distance <= (max_distance else 1e9)
        and part.gap <= (max_gap else 1e9)
    })

    count = rng.below(8)
    ranking = catalog.rank(
      Outline(shape),
      count,
      try_mirror,
      margin,
      min_scale,
      max_scale,
      max_distance,
      max_gap,
    )
    expect ranking.map(ranked => (ranked.id, ranked.comparison.distance))
      == passing.first_items(count).map(part => (part.id, part.distance))
  }
}

test "a limit that's negative or isn't finite is the caller's mistake" {
  bad = each(-1e-300, F64.infinity(), F64.nan())
  (empty, query) = (Catalog<Int>.new(), Outline(ell()))
  sim.allow_panics(4)
  expect tasks.isolated(() => empty.rank(query, 0, min_scale: bad).size) fails _
  expect tasks.isolated(() => empty.rank(query, 0, max_scale: bad).size) fails _
  expect tasks.isolated(() => empty.rank(query, 0, max_distance: bad).size) fails _
  expect tasks.isolated(() => empty.rank(query, 0, max_gap: bad).size) fails _
}

test "a least scale that's more than the greatest is the caller's mistake" {
  (catalog, query) = (stock(), Outline(ell()))
  least = each(1.0.nextafter(2.0), 2.0)
  sim.allow_panics(1)
  expect tasks.isolated(() => catalog.rank(query, 0, min_scale: least, max_scale: 1.0).size) fails _
}
