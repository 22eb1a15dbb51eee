// Finds the profiles that are closest to a query.

import ./limits { Limits }
import ./matching { Match, best_match }
import ./profile { Profile }
import ./query { Query }
import ./radii { Radii }
import ./shortlist { Hit, Shortlist, is_placed }
import ./spectrum { Spectrum }

pub type Candidate { pub readonly profile: Profile, spectrum: Spectrum, radii: Radii }
  claim identical(@spectrum, Spectrum.of(@profile))
    and identical(@radii, Radii.of(@profile.drawing))

pub fn Candidate.new(take outline: Profile) -> Candidate {
  Candidate { spectrum: Spectrum.of(outline), radii: Radii.of(outline.drawing), profile: outline }
}

// The least that its distance from the query could be. That it's no more than that is only tested.
pub fn Candidate.floor_from(self, query: Profile) -> F64 {
  Spectrum.of(query).distance_floor(@spectrum)
}

// The same for its gap, at true size with the centers together.
pub fn Candidate.gap_floor_from(self, query: Profile) -> F64 {
  Radii.of(query.drawing).gap_floor(@radii)
}

// Whether its match, `found`, is within the limits, and the floors that a search relies on are no
// more than that match's figures.
pub spec fn Candidate.qualifies(self, query: Query, limits: Limits, found: Match) -> Bool {
  opaque
  limits.hold_for(found)
    and @floor_from(query.direct.value) <= found.distance
    and (limits.max_gap is none
      or @gap_floor_from(query.direct.value) <= found.overlay().gap().distance)
}

// Returns its match if that's within the limits. Its size alone often says that it won't be.
fn Candidate.match_within(self, query: Query, query_radii: Radii, limits: Limits) -> Match? {
  proved require identical(query_radii, Radii.of(query.direct.drawing))
  claim if result is some(found) {
    (best_match(query, @profile) returns _)
      and identical(found, best_match(query, @profile))
      and limits.hold_for(found)
  }

  claim if limits.are_absent() { result is not none }
  claim if best_match(query, @profile) returns found and @qualifies(query, limits, found) {
    result is not none
  }

  if not limits.admit_scale(query.direct.drawing.scale_to(@profile.drawing).value()) { return none }
  if not limits.admit_gap(query_radii.gap_floor(@radii)) { return none }
  found = best_match(query, @profile)
  if limits.admit(found) { found } else { none }
}

pub fn closest<Id: Key>(
  query: Query,
  candidates: Map<Id, Candidate>,
  count: Size,
  limits: Limits,
) -> List<Hit> {
  claim result.size <= count
  claim if limits.are_absent() { result.size == min(count, candidates.size) }
  claim every hit in result { limits.hold_for(hit.comparison) }
  claim every hit in result { query.tries_mirror() or not hit.comparison.is_mirrored }
  claim every j in 0..result.size {
    every i in 0..j { result[i].order() < result[j].order() }
  }

  claim result.all_distinct(hit => hit.index)
  claim every hit in result {
    hit.index < candidates.size
      and identical(hit.comparison, best_match(query, candidates.value_at(hit.index).profile))
  }

  // A candidate that's within the limits and is left out ranks behind all the rest, unless one of
  // its floors was wrong.
  claim every index in 0..candidates.size {
    candidate = candidates.value_at(index)
    if best_match(query, candidate.profile) returns found
        and candidate.qualifies(query, limits, found) {
      is_placed(result, count, found.distance, index)
    }
  }

  if count == 0 { return [] }

  var best = Shortlist.new(count)
  radii = Radii.of(query.direct.drawing)
  floors = floors_from_lowest(query.direct.value, candidates)
  for rank, (floor, index) in floors {
    invariant best.count == count
    invariant if limits.are_absent() { best.hits().size == min(rank, count) }
    invariant every hit in best.hits() { limits.hold_for(hit.comparison) }
    invariant every hit in best.hits() {
      any k in 0..rank { floors[k].1 == hit.index }
    }

    // Each hit holds its own candidate's match.
    invariant every hit in best.hits() {
      hit.index < candidates.size
        and identical(hit.comparison, best_match(query, candidates.value_at(hit.index).profile))
    }

    invariant every k in 0..rank {
      candidate = candidates.value_at(floors[k].1)
      if best_match(query, candidate.profile) returns found
          and candidate.qualifies(query, limits, found) {
        is_placed(best.hits(), count, found.distance, floors[k].1)
      }
    }

    if limits.max_distance is some(greatest) and floor > greatest { break }
    if best.shuts_out(floor) { break }
    comparison = candidates.value_at(index).match_within(query, radii, limits) else continue
    best.offer(Hit { index, comparison })
  }

  prove every k in 0..floors.size {
    candidate = candidates.value_at(floors[k].1)
    if best_match(query, candidate.profile) returns found
        and candidate.qualifies(query, limits, found) {
      is_placed(best.hits(), count, found.distance, floors[k].1)
    }
  }

  prove every index in 0..candidates.size {
    candidate = candidates.value_at(index)
    if best_match(query, candidate.profile) returns found
        and candidate.qualifies(query, limits, found) {
      is_placed(best.hits(), count, found.distance, index)
    }
  } by {
    spec k = floors.find_where(entry => entry.1 == index) else 0
    prove k < floors.size and floors[k].1 == index
  }

  best.closest_first()
}

// Returns the least that each candidate's distance could be, with its index.
fn floors_from_lowest<Id: Key>(
  query: Profile,
  candidates: Map<Id, Candidate>,
) -> List<(F64, Size)> {
  claim result.size == candidates.size and result.all_distinct(entry => entry.1)
  claim every index in 0..candidates.size {
    any entry in result { entry.1 == index }
  }

  claim every entry in result {
    entry.1 < candidates.size and identical(entry.0, candidates.value_at(entry.1).floor_from(query))
  }

  claim every j in 0..result.size {
    every i in 0..j { not (result[j].0 < result[i].0) }
  }

  wanted = Spectrum.of(query)
  List<(F64, Size)>
    .filled_by(candidates.size, index => {
      (wanted.distance_floor(candidates.value_at(index).spectrum), index)
    })
    .sorted()
}
