// Finds the candidates that are closest to a query.

import ./candidate { Candidate }
import ./limits { Limits }
import ./matching { best_match }
import ./profile { Profile }
import ./query { Query }
import ./radii { Radii }
import ./shortlist { Hit, Shortlist, is_placed }
import ./spectrum { Spectrum }

// Tries the candidates from the lowest floor up, and stops once a floor is too high to rank.
pub fn closest<Id: Key>(
  query: Query,
  candidates: Map<Id, Candidate>,
  count: Size,
  limits: Limits,
) -> List<Hit> {
  claim result.size <= count
  claim if limits.are_absent() { result.size == min(count, candidates.size) }
  claim every hit in result { limits.hold_for(hit.comparison) }
  claim every hit in result { is_own_match(hit, query, candidates) }
  claim every hit in result { query.tries_mirror() or not hit.comparison.is_mirrored }
  claim result.all_distinct(hit => hit.index)
  claim every j in 0..result.size {
    every i in 0..j { result[i].order() < result[j].order() }
  }

  claim every index in 0..candidates.size {
    has_its_place(candidates.value_at(index), index, query, limits, result, count)
  }

  if count == 0 { return [] }

  var best = Shortlist.new(count)
  radii = Radii.of(query.direct.drawing)
  floors = floors_from_lowest(query.direct.value, candidates)
  for rank, (floor, index) in floors {
    invariant best.count == count
    invariant if limits.are_absent() { best.hits().size == min(rank, count) }
    invariant every hit in best.hits() { limits.hold_for(hit.comparison) }
    invariant every hit in best.hits() { is_own_match(hit, query, candidates) }
    invariant every hit in best.hits() {
      any k in 0..rank { floors[k].1 == hit.index }
    }

    // A candidate has its place once it's been tried.
    invariant every other in 0..candidates.size {
      has_its_place(candidates.value_at(other), other, query, limits, best.hits(), count)
        or any k in rank..floors.size { floors[k].1 == other }
    }

    if limits.shut_out(floor) or best.shuts_out(floor) { break }
    comparison = candidates.value_at(index).match_within(query, radii, limits) else continue
    best.offer(Hit { index, comparison })
  }

  best.closest_first()
}

pub spec fn is_own_match<Id: Key>(hit: Hit, query: Query, candidates: Map<Id, Candidate>) -> Bool {
  hit.index < candidates.size
    and (best_match(query, candidates.value_at(hit.index).profile) returns _)
    and identical(hit.comparison, best_match(query, candidates.value_at(hit.index).profile))
}

// Whether a candidate that qualifies is among the hits, or they're full and all rank ahead of it.
pub spec fn has_its_place(
  candidate: Candidate,
  index: Size,
  query: Query,
  limits: Limits,
  hits: [Hit],
  count: Size,
) -> Bool {
  if best_match(query, candidate.profile) returns found
      and candidate.qualifies(query, limits, found) {
    is_placed(hits, count, found.distance, index)
  }
}

// Returns the least that each candidate's distance could be, with its index.
fn floors_from_lowest<Id: Key>(
  query: Profile,
  candidates: Map<Id, Candidate>,
) -> List<(F64, Size)> {
  claim result.size == candidates.size and result.all_distinct(entry => entry.1)
  claim every index in 0..candidates.size {
    any entry in result { entry.1 == index }
  }

  claim every entry in result {
    entry.1 < candidates.size and identical(entry.0, candidates.value_at(entry.1).floor_from(query))
  }

  claim every j in 0..result.size {
    every i in 0..j { not (result[j].0 < result[i].0) }
  }

  wanted = Spectrum.of(query)
  List<(F64, Size)>
    .filled_by(candidates.size, index => {
      (wanted.distance_floor(candidates.value_at(index).spectrum), index)
    })
    .sorted()
}
