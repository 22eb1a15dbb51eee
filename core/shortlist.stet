// Keeps the closest few hits, in a heap that has the furthest of them on top.

import ./matching { Match }

pub data Hit { index: Size, comparison: Match }

// The earlier of two candidates wins a tie.
pub fn Hit.order(self) -> (F64, Int) { (@comparison.distance, @index) }

pub fn is_further(a: Hit, b: Hit) -> Bool { a.order() > b.order() }

// Whether a candidate is among the hits, or they're full and all rank ahead of it.
pub spec fn is_placed(hits: [Hit], count: Size, distance: F64, index: Int) -> Bool {
  (any hit in hits { hit.index == index and hit.comparison.distance == distance })
    or (hits.size == count and every hit in hits { is_ahead(hit, distance, index) })
}

spec fn is_ahead(hit: Hit, distance: F64, index: Int) -> Bool {
  hit.comparison.distance < distance or (hit.comparison.distance == distance and hit.index < index)
}

// Adds a hit, and drops the furthest if that makes too many.
pub fn offer(edit best: Heap<Hit>, take hit: Hit, count: Size) {
  proved require best.size <= count and is_heap(best.items(), is_further)
  proved require best.items().all_distinct(kept => kept.index)
  proved require every kept in best.items() { kept.index != hit.index }
  claim best.size == min(old best.size + 1, count) and is_heap(best.items(), is_further)
  claim best.items().all_distinct(kept => kept.index)
  claim every kept in best.items() {
    identical(kept, hit) or any before in (old best).items() { identical(before, kept) }
  }

  claim is_placed(best.items(), count, hit.comparison.distance, hit.index)
  claim every distance: F64 {
    every index: Size {
      if is_placed((old best).items(), count, distance, index) {
        is_placed(best.items(), count, distance, index)
      }
    }
  }

  spec earlier = best.items()
  spec added = hit
  prove is_strict_weak_order(earlier + [added], is_further)
  proof distinct_push(earlier, added, kept => kept.index)

  best.push(hit, is_further)
  spec grown = best.items()
  proof permutation_distinct(grown, earlier + [added], kept => kept.index)
  proof permutation_has_same_items(grown, earlier + [added])
  prove is_strict_weak_order(grown, is_further)
  if best.size > count {
    best.pop(is_further)
    proof drop_furthest(grown, best.items(), grown[0])
    prove any other in grown { identical(other, added) }
    proof keep_places(earlier, added, best.items(), grown[0], count)
  }
}

spec fn holds(hits: [Hit], hit: Hit) -> Bool {
  any other in hits { identical(other, hit) }
}

proof fn drop_furthest(all: [Hit], rest: [Hit], dropped: Hit) {
  require is_permutation(rest + [dropped], all) and is_minimum(dropped, all, is_further)
  require all.all_distinct(hit => hit.index)
  claim rest.all_distinct(hit => hit.index)
  claim every hit in rest { is_ahead(hit, dropped.comparison.distance, dropped.index) }
  claim every hit in all { identical(hit, dropped) or holds(rest, hit) }
}

// Whatever ranked behind a full list still does once its furthest is swapped for a closer hit.
proof fn keep_places(earlier: [Hit], added: Hit, later: [Hit], dropped: Hit, count: Size) {
  require later.size == count
  require every hit in later { is_ahead(hit, dropped.comparison.distance, dropped.index) }
  require every hit in later { identical(hit, added) or holds(earlier, hit) }
  require every hit in earlier { identical(hit, dropped) or holds(later, hit) }
  require identical(added, dropped) or (holds(later, added) and holds(earlier, dropped))
  claim is_placed(later, count, added.comparison.distance, added.index)
  claim every distance: F64 {
    every index: Size {
      if is_placed(earlier, count, distance, index) { is_placed(later, count, distance, index) }
    }
  }
}
