// Finds the profiles that are closest to a query.

import ./limits { Limits }
import ./matching { best_match }
import ./profile { Profile }
import ./query { Query }
import ./shortlist { Hit, is_further, is_placed, offer }
import ./spectrum { Spectrum }

pub type Candidate { pub readonly profile: Profile, spectrum: Spectrum }
  claim identical(@spectrum, Spectrum.of(@profile))

pub fn Candidate.new(take outline: Profile) -> Candidate {
  Candidate { spectrum: Spectrum.of(outline), profile: outline }
}

// The least that its distance from the query could be. That it's no more than that is only tested.
pub fn Candidate.floor_from(self, query: Profile) -> F64 {
  Spectrum.of(query).distance_floor(@spectrum)
}

pub fn closest<Id: Key>(
  query: Query,
  candidates: Map<Id, Candidate>,
  limit: Size,
  limits: Limits,
) -> List<Hit> {
  claim result.size <= limit
  claim if limits.are_absent() { result.size == min(limit, candidates.size) }
  claim every hit in result { limits.hold_for(hit.comparison) }
  claim every hit in result { query.tries_mirror() or not hit.comparison.is_mirrored }
  claim every j in 0..result.size {
    every i in 0..j { result[i].order() < result[j].order() }
  }

  claim result.all_distinct(hit => hit.index)
  claim every hit in result {
    hit.index < candidates.size
      and identical(hit.comparison, best_match(query, candidates.value_at(hit.index).profile))
  }

  // A candidate that's within the limits and is left out ranks behind all the rest, unless its
  // floor was wrong.
  claim every index in 0..candidates.size {
    candidate = candidates.value_at(index)
    found = best_match(query, candidate.profile)
    if limits.hold_for(found) and candidate.floor_from(query.direct.value) <= found.distance {
      is_placed(result, limit, found.distance, index)
    }
  }

  if limit == 0 { return [] }

  var best = Heap<Hit>()
  floors = floors_from_lowest(query.direct.value, candidates)
  for rank, (floor, index) in floors {
    invariant best.size <= limit and is_heap(best.items(), is_further)
    invariant if limits.are_absent() { best.size == min(rank, limit) }
    invariant every hit in best.items() { limits.hold_for(hit.comparison) }
    invariant best.items().all_distinct(hit => hit.index)
    invariant every hit in best.items() {
      any k in 0..rank { floors[k].1 == hit.index }
    }

    invariant every hit in best.items() {
      hit.index < candidates.size
        and identical(hit.comparison, best_match(query, candidates.value_at(hit.index).profile))
    }

    invariant every k in 0..rank {
      found = best_match(query, candidates.value_at(floors[k].1).profile)
      if limits.hold_for(found) { is_placed(best.items(), limit, found.distance, floors[k].1) }
    }

    if not limits.admit_distance(floor) { break }
    if best.size == limit and best.peek() is some(last) and floor > last.comparison.distance {
      prove is_strict_weak_order(best.items(), is_further)

      // The top of the heap is the furthest hit, and the floors that are left are no lower.
      proof heap_root_is_minimum(best.items(), is_further)
      prove every hit in best.items() { hit.comparison.distance < floor }
      break
    }

    candidate = candidates.value_at(index).profile
    if not limits.admit_scale(query.direct.drawing.scale_to(candidate.drawing).value()) { continue }

    comparison = best_match(query, candidate)
    if limits.admit(comparison) { offer(edit best, Hit { index, comparison }, limit) }
  }

  var hits = best.into_list()
  spec unsorted = hits
  prove every k in 0..floors.size {
    found = best_match(query, candidates.value_at(floors[k].1).profile)
    if limits.hold_for(found) and floors[k].0 <= found.distance {
      is_placed(unsorted, limit, found.distance, floors[k].1)
    }
  }

  hits.sort_by(hit => hit.order())
  prove every distance: F64 {
    every index: Size {
      if is_placed(unsorted, limit, distance, index) { is_placed(hits, limit, distance, index) }
    }
  }

  hits
}

// Returns the least that each candidate's distance could be, with its index.
fn floors_from_lowest<Id: Key>(
  query: Profile,
  candidates: Map<Id, Candidate>,
) -> List<(F64, Size)> {
  claim result.size == candidates.size and result.all_distinct(entry => entry.1)
  claim every index in 0..candidates.size {
    any entry in result { entry.1 == index }
  }

  claim every entry in result {
    entry.1 < candidates.size and identical(entry.0, candidates.value_at(entry.1).floor_from(query))
  }

  claim every j in 0..result.size {
    every i in 0..j { not (result[j].0 < result[i].0) }
  }

  wanted = Spectrum.of(query)
  List<(F64, Size)>
    .filled_by(candidates.size, index => {
      (wanted.distance_floor(candidates.value_at(index).spectrum), index)
    })
    .sorted()
}
