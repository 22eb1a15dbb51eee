// Keeps the closest few hits, in a heap that has the furthest of them on top.

import ./matching { Match }

pub data Hit { index: Size, comparison: Match }

// The earlier of two candidates wins a tie.
pub fn Hit.order(self) -> (F64, Int) { (@comparison.distance, @index) }

fn is_further(a: Hit, b: Hit) -> Bool { a.order() > b.order() }

// Whether a candidate is among the hits, or they're full and all rank ahead of it.
pub spec fn is_placed(hits: [Hit], count: Size, distance: F64, index: Int) -> Bool {
  (any hit in hits { hit.index == index and hit.comparison.distance == distance })
    or (hits.size == count and every hit in hits { is_ahead(hit, distance, index) })
}

spec fn is_ahead(hit: Hit, distance: F64, index: Int) -> Bool {
  hit.comparison.distance < distance or (hit.comparison.distance == distance and hit.index < index)
}

pub type Shortlist { pub readonly count: Size, heap: Heap<Hit> }
  claim @heap.size <= @count and is_heap(@heap.items(), is_further)
  claim @heap.items().all_distinct(hit => hit.index)

pub spec fn Shortlist.hits(self) -> [Hit] { @heap.items() }

pub fn Shortlist.new(count: Size) -> Shortlist { Shortlist { count, heap: Heap() } }

// Adds a hit, and drops the furthest if that makes too many.
pub fn Shortlist.offer(edit self, take hit: Hit) {
  proved require every kept in @hits() { kept.index != hit.index }
  claim @count == old @count and @hits().size == min((old self).hits().size + 1, @count)
  claim every kept in @hits() {
    identical(kept, hit) or any before in (old self).hits() { identical(before, kept) }
  }

  claim is_placed(@hits(), @count, hit.comparison.distance, hit.index)
  claim every distance: F64 {
    every index: Size {
      if is_placed((old self).hits(), @count, distance, index) {
        is_placed(@hits(), @count, distance, index)
      }
    }
  }

  spec earlier = @heap.items()
  spec added = hit
  prove is_strict_weak_order(earlier + [added], is_further)
  proof distinct_push(earlier, added, kept => kept.index)

  @heap.push(hit, is_further)
  spec grown = @heap.items()
  proof permutation_distinct(grown, earlier + [added], kept => kept.index)
  proof permutation_has_same_items(grown, earlier + [added])
  prove is_strict_weak_order(grown, is_further)
  if @heap.size > @count {
    @heap.pop(is_further)
    proof drop_furthest(grown, @heap.items(), grown[0])
    prove any other in grown { identical(other, added) }
    proof keep_places(earlier, added, @heap.items(), grown[0], @count)
  }
}

// Whether it's full of hits that are closer than this.
pub fn Shortlist.shuts_out(self, distance: F64) -> Bool {
  claim if result {
    @hits().size == @count and every hit in @hits() { hit.comparison.distance < distance }
  }

  // The top of the heap is the furthest hit.
  prove is_strict_weak_order(@heap.items(), is_further)
  @heap.size == @count and @heap.peek() is some(last) and distance > last.comparison.distance
}

pub fn Shortlist.closest_first(take self) -> List<Hit> {
  claim result.size == @hits().size and result.all_distinct(hit => hit.index)
  claim every hit in result {
    any kept in @hits() { identical(kept, hit) }
  }

  claim every j in 0..result.size {
    every i in 0..j { result[i].order() < result[j].order() }
  }

  claim every distance: F64 {
    every index: Size {
      if is_placed(@hits(), @count, distance, index) { is_placed(result, @count, distance, index) }
    }
  }

  var hits = (take @heap).into_list()
  hits.sort_by(hit => hit.order())
  hits
}

spec fn holds(hits: [Hit], hit: Hit) -> Bool {
  any other in hits { identical(other, hit) }
}

proof fn drop_furthest(all: [Hit], rest: [Hit], dropped: Hit) {
  require is_permutation(rest + [dropped], all) and is_minimum(dropped, all, is_further)
  require all.all_distinct(hit => hit.index)
  claim rest.all_distinct(hit => hit.index)
  claim every hit in rest { is_ahead(hit, dropped.comparison.distance, dropped.index) }
  claim every hit in all { identical(hit, dropped) or holds(rest, hit) }
}

// Whatever ranked behind a full list still does once its furthest is swapped for a closer hit.
proof fn keep_places(earlier: [Hit], added: Hit, later: [Hit], dropped: Hit, count: Size) {
  require later.size == count
  require every hit in later { is_ahead(hit, dropped.comparison.distance, dropped.index) }
  require every hit in later { identical(hit, added) or holds(earlier, hit) }
  require every hit in earlier { identical(hit, dropped) or holds(later, hit) }
  require identical(added, dropped) or (holds(later, added) and holds(earlier, dropped))
  claim is_placed(later, count, added.comparison.distance, added.index)
  claim every distance: F64 {
    every index: Size {
      if is_placed(earlier, count, distance, index) { is_placed(later, count, distance, index) }
    }
  }
}
