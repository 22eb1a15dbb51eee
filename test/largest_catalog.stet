// Checks searches of 20,000 outlines of 100 vertices against comparing every one.

import outlines { Catalog, Outline, compare }
import random
import /tests/shapes/drawn

fn main() -> u8 {
  var rng = random.new(1), catalog = Catalog<Int>.new()
  query = Outline(drawn.rippled_disk(edit rng, 100))
  var sizes = List<(F64, F64)>()
  var expected = List.filled_by(20_000, id => {
    outline = Outline(drawn.rippled_disk(edit rng, 100))
    catalog.put(id, outline)
    found = compare(query, outline, try_mirror: true)
    sizes.push((found.scale, found.overlay().gap().distance))
    (found.distance, id)
  })

  expected.sort()
  for limit in [1, 10, 1000] {
    ranking = catalog.rank(query, limit, try_mirror: true)
    if ranking.map(ranked => (ranked.comparison.distance, ranked.id)) != expected[..limit] {
      Log.line("the best {limit} aren't the closest of all")
      return 1
    }
  }

  // Only some of the closest are within these.
  (min_scale, max_gap) = (sizes[expected[50].1].0, sizes[expected[100].1].1)
  passing = expected.filter(((_, id)) => sizes[id].0 >= min_scale and sizes[id].1 <= max_gap)
  for limit in [10, 20_000] {
    ranking = catalog.rank(query, limit, true, min_scale: min_scale, max_gap: max_gap)
    listed = ranking.map(ranked => (ranked.comparison.distance, ranked.id))
    if passing.is_empty() or listed != passing.first_items(limit) {
      Log.line(
        "the best {limit} within the limits aren't the closest of the {passing.size} that pass"
      )
      return 1
    }
  }

  0
}
