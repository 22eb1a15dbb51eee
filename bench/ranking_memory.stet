// Measures a long ranking's peak memory in a real process. That depends on the machine, so this is
// run by hand. tests/memory.tests holds the same ranking to the same limit.

import outlines { Catalog, Outline }
import random
import unix
import /tests/shapes/drawn { Family }

const parts = 1000

// A copy of the query in each match would take 400 MB.
const most_bytes = 100_000_000

fn main() -> u8 {
  var rng = random.new(1), catalog = Catalog<Int>.new()
  for id in 0..parts { catalog.put(id, Outline(drawn.star(edit rng, 4))) }

  query = Outline(Family.blob.draw(edit rng, 10_000))
  ranking = catalog.rank(query, parts, try_mirror: true, mirror_margin: 0.0)
  mirrored = ranking.count(ranked => ranked.comparison.is_mirrored)
  if not (parts / 3 < mirrored < 2 * parts / 3) {
    Log.line("about half of the matches should be mirrored, and {mirrored} are")
    return 1
  }

  :ok(_, _, peak) = Process.resource_usage() else panic("a process can see its own usage")
  Console.print("ranking {parts} small outlines took {peak / 1_000_000} MB")
  if peak <= most_bytes { 0 } else { 1 }
}
