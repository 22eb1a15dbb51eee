import outlines { Catalog, MirrorMargin, Outline, default_mirror_margin }
import random
import tasks
import ./shapes/drawn { Family }

const parts = 1000

// A copy of the query in each match would take 400 MB, and the ranking takes about 6.
const limits = tasks.Limits { memory: 100_000_000 }

// Ranks quadrilaterals against a large outline, and fails the test if that's over the limit.
fn mirrored_matches_within_limit(margin: MirrorMargin) -> Size {
  var rng = random.new(1), catalog = Catalog<Int>.new()
  for id in 0..parts { catalog.put(id, Outline(drawn.star(edit rng, 4))) }
  query = Outline(Family.blob.draw(edit rng, 10_000))

  tasks.isolated(limits, f: () => {
    ranking = catalog.rank(query, parts, try_mirror: true, mirror_margin: margin)
    expect ranking.size == parts
    ranking.count(ranked => ranked.comparison.is_mirrored)
  })
}

test "a ranking's matches don't each hold a copy of the query" {
  set_time_limit(120s)
  expect mirrored_matches_within_limit(default_mirror_margin) < parts / 10
}

test "a ranking's matches don't each hold a copy of the query's mirror image" {
  set_time_limit(120s)
  expect parts / 3 < mirrored_matches_within_limit(0.0) < 2 * parts / 3
}
