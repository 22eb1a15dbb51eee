import outlines { Catalog, Match, MirrorMargin, Outline, Smoothing, compare, default_mirror_margin }
import random
import ./shapes/disguises
import ./shapes/drawn
import ./shapes/fixed

fn parts() -> Catalog<Text> {
  var catalog = Catalog<Text>.new()
  catalog.put("square", Outline(fixed.rectangle(1, 1)))
  catalog.put("bracket", Outline(fixed.bracket()))
  catalog.put("plate", Outline(fixed.rectangle(2, 1)))
  catalog.put("tile", Outline(fixed.rectangle(1, 1)))
  catalog
}

fn ids(catalog: Catalog<Text>, limit: Size) -> List<Text> {
  catalog.rank(Outline(fixed.rectangle(19, 10)), limit).map(ranked => ranked.id)
}

test "the closest comes first, and a tie goes to the first added" {
  expect ids(parts(), 9) == ["plate", "square", "tile", "bracket"]
  expect ids(parts(), 2) == ["plate", "square"]
  expect ids(parts(), 0).is_empty() and ids(Catalog<Text>.new(), 3).is_empty()
}

test "an outline can be replaced or removed" {
  var catalog = parts()
  catalog.put("bracket", Outline(fixed.rectangle(10, 19)))
  expect catalog.remove("plate")
  expect not catalog.remove("plate")
  expect catalog.size() == 3 and ids(catalog, 9) == ["bracket", "square", "tile"]
}

test "a mirror image is found on request" {
  query = Outline(disguises.mirrored(fixed.bracket()))
  expect parts().rank(query, 1)[0].comparison.distance > 0.3

  best = parts().rank(query, 1, try_mirror: true)[0]
  expect best.id == "bracket" and best.comparison.is_mirrored and best.comparison.distance < 1e-6
}

test "a ranking goes by the distances that it reports" {
  right = Outline(disguises.mirrored(fixed.tapered_plate(60.9)))
  var catalog = Catalog<Text>.new()
  catalog.put("plate", Outline(fixed.tapered_plate(60)))
  catalog.put("left", Outline(fixed.tapered_plate(60.9)))
  catalog.put("right", right)

  ranking = catalog.rank(right, 3, try_mirror: true)
  expect ranking.map(ranked => (ranked.id, ranked.comparison.distance.to_fixed(5)))
    == [("right", "0.00000"), ("left", "0.00900"), ("plate", "0.08322")]
  expect not ranking.any(ranked => ranked.comparison.is_mirrored)
}

test "a ranking is the start of every comparison in order" (seed: u32, try_mirror: Bool) {
  var rng = random.new(seed)
  smoothing: Smoothing = if rng.chance(0.1) { 0.05 } else { 0.0 }
  shape = drawn.any_shape(edit rng)

  // Disguises of the query give distances that only rounding tells apart.
  candidates = List.filled_by(12, _ => {
    Outline(
      if rng.chance(0.2) { disguises.disguised(shape, edit rng) } else { drawn.any_shape(edit rng) }
    )
  })

  var catalog = Catalog<Int>.new(smoothing), expected = List<(F64, Int, Bool)>()
  for id, candidate in candidates {
    catalog.put(id, candidate)
    found = compare(Outline(shape), candidate, try_mirror, smoothing)
    expected.push((found.distance, id, found.is_mirrored))
  }

  limit = rng.below(14)
  ranking = catalog.rank(Outline(shape), limit, try_mirror).map(ranked => {
    (ranked.comparison.distance, ranked.id, ranked.comparison.is_mirrored)
  })

  expect ranking == expected.sorted().first_items(limit)
}

fn summary(id: Int, found: Match) -> (F64, Int, Bool, F64, F64, Size) {
  (found.distance, id, found.is_mirrored, found.rotation, found.shift(), found.arcs.size)
}

fn expect_full_search(
  catalog: Catalog<Int>,
  entries: [(Int, Outline)],
  query: Outline,
  limits: [Size],
  try_mirror: Bool,
  smoothing: Smoothing,
  margin: MirrorMargin = default_mirror_margin,
) {
  // The sort is stable, so ties stay in the order of the entries.
  expected = entries
    .map(((id, outline)) => summary(id, compare(query, outline, try_mirror, smoothing, margin)))
    .sorted_by(found => found.0)

  for limit in limits {
    ranking = catalog.rank(query, limit, try_mirror, margin)
      .map(ranked => summary(ranked.id, ranked.comparison))
    expect ranking == expected.first_items(limit)
  }
}

type Few = Int where 0 <= it <= 5
type Change = put(Few, Few) | remove(Few)
type Changes = List<Change> where it.size <= 20

test "a catalog agrees with a plain list after each change" (changes: Changes, try_mirror: Bool) {
  // With so few outlines, many entries tie.
  stock = [
    fixed.rectangle(1, 1),
    fixed.rectangle(2, 1),
    fixed.bracket(),
    disguises.mirrored(fixed.bracket()),
    fixed.regular(3),
    fixed.nicked_plate(),
  ]
  var catalog = Catalog<Int>.new(), entries = List<(Int, Outline)>()
  for change in changes {
    match change {
      :put(id, shape) => {
        outline = Outline(stock[shape])
        catalog.put(id, outline)
        if entries.find_where(entry => entry.0 == id) is some(at) {
          entries[at] = (id, outline)
        } else {
          entries.push((id, outline))
        }
      }
      :remove(id) => {
        expect catalog.remove(id) == entries.any(entry => entry.0 == id)
        entries.retain(entry => entry.0 != id)
      }
    }

    expect catalog.size() == entries.size
    expect_full_search(catalog, entries, Outline(fixed.bracket()), [1, 3, 9], try_mirror, 0.0)
  }
}

test "at any margin, a search among both hands of a part skips none that would rank" (seed: u32) {
  set_time_limit(120s)
  var rng = random.new(seed)
  smoothing: Smoothing = if rng.chance(0.1) { 0.05 } else { 0.0 }
  margin: MirrorMargin = if rng.chance(0.1) { 0.0 } else { (-7.0 * rng.float()).exp() }

  // The margin holds back some of the opposite hands, which then rank far behind their floors.
  var catalog = Catalog<Int>.new(smoothing)
  entries = List.filled_by(16, id => {
    plate = fixed.tapered_plate(60.0 + 5.0 * rng.float())
    (id, Outline(if rng.chance(0.5) { plate } else { disguises.mirrored(plate) }))
  })

  for (id, outline) in entries { catalog.put(id, outline) }
  query = Outline(fixed.tapered_plate(60.0 + 5.0 * rng.float()))
  expect_full_search(catalog, entries, query, [1, 2, 5, 16], true, smoothing, margin)
}

test "a search of many near copies skips none that would rank" (seed: u32, try_mirror: Bool) {
  set_time_limit(120s)
  var rng = random.new(seed)
  smoothing: Smoothing = if rng.chance(0.2) { 0.05 } else { 0.0 }
  size = 8 + rng.below(40)
  var catalog = Catalog<Int>.new(smoothing)
  entries = List.filled_by(
    if smoothing > 0.0 { 30 } else { 200 },
    id => (id, Outline(drawn.rippled_disk(edit rng, size))),
  )
  for (id, outline) in entries { catalog.put(id, outline) }
  query = Outline(drawn.rippled_disk(edit rng, size))
  expect_full_search(
    catalog,
    entries,
    query,
    [1, 2, 10, 1 + rng.below(entries.size)],
    try_mirror,
    smoothing,
  )
}
