import outlines { Catalog, Outline, Smoothing, compare }
import random
import ./shapes

fn parts() -> Catalog<Text> {
  var catalog = Catalog<Text>.new()
  catalog.put("square", Outline(shapes.rectangle(1, 1)))
  catalog.put("bracket", Outline(shapes.bracket()))
  catalog.put("plate", Outline(shapes.rectangle(2, 1)))
  catalog.put("tile", Outline(shapes.rectangle(1, 1)))
  catalog
}

fn ids(catalog: Catalog<Text>, limit: Size) -> List<Text> {
  catalog.rank(Outline(shapes.rectangle(19, 10)), limit).map(ranked => ranked.id)
}

test "the closest comes first, and a tie goes to the first added" {
  expect ids(parts(), 9) == ["plate", "square", "tile", "bracket"]
  expect ids(parts(), 2) == ["plate", "square"]
  expect ids(parts(), 0).is_empty() and ids(Catalog<Text>.new(), 3).is_empty()
}

test "an outline can be replaced or removed" {
  var catalog = parts()
  catalog.put("bracket", Outline(shapes.rectangle(10, 19)))
  expect catalog.remove("plate")
  expect not catalog.remove("plate")
  expect catalog.size() == 3 and ids(catalog, 9) == ["bracket", "square", "tile"]
}

test "a mirror image is found on request" {
  query = Outline(shapes.mirrored(shapes.bracket()))
  expect parts().rank(query, 1)[0].comparison.distance > 0.3

  best = parts().rank(query, 1, try_mirror: true)[0]
  expect best.id == "bracket" and best.comparison.is_mirrored and best.comparison.distance < 1e-6
}

test "a ranking is the start of every comparison in order" (seed: u32, try_mirror: Bool) {
  var rng = random.new(seed)
  smoothing: Smoothing = if rng.chance(0.1) { 0.05 } else { 0.0 }
  shape = shapes.any_shape(edit rng)

  // Disguises of the query give distances that only rounding tells apart.
  candidates = List.filled_by(12, _ => {
    Outline(
      if rng.chance(0.2) { shapes.disguised(shape, edit rng) } else { shapes.any_shape(edit rng) }
    )
  })

  var catalog = Catalog<Int>.new(smoothing), expected = List<(F64, Int, Bool)>()
  for id, candidate in candidates {
    catalog.put(id, candidate)
    found = compare(Outline(shape), candidate, try_mirror, smoothing)
    expected.push((found.distance, id, found.is_mirrored))
  }

  limit = rng.below(14)
  ranking = catalog.rank(Outline(shape), limit, try_mirror).map(ranked => {
    (ranked.comparison.distance, ranked.id, ranked.comparison.is_mirrored)
  })

  expect ranking == expected.sorted().first_items(limit)
}
