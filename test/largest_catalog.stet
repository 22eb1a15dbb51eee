// Checks searches of 20,000 outlines of 100 vertices against comparing every one.

import outlines { Catalog, Outline, compare }
import random
import /tests/shapes

fn main() -> u8 {
  var rng = random.new(1), catalog = Catalog<Int>.new()
  query = Outline(shapes.rippled_disk(edit rng, 100))
  var expected = List.filled_by(20_000, id => {
    outline = Outline(shapes.rippled_disk(edit rng, 100))
    catalog.put(id, outline)
    (compare(query, outline, try_mirror: true).distance, id)
  })

  expected.sort()
  for limit in [1, 10, 1000] {
    ranking = catalog.rank(query, limit, try_mirror: true)
    if ranking.map(ranked => (ranked.comparison.distance, ranked.id)) != expected[..limit] {
      Log.line("the best {limit} aren't the closest of all")
      return 1
    }
  }

  0
}
