// An outline in a catalog, with the summaries that let a search skip it.

import ./limits { Limits }
import ./matching { Match, best_match }
import ./profile { Profile }
import ./query { Query }
import ./radii { Radii }
import ./spectrum { Spectrum }

// Its profile isn't Frozen, as a query's is, so each of its matches takes a copy. A constant can't
// hold a Frozen, and a caller may keep a Catalog in one.
pub type Candidate { pub readonly profile: Profile, pub readonly spectrum: Spectrum, radii: Radii }
  claim identical(@spectrum, Spectrum.of(@profile))
    and identical(@radii, Radii.of(@profile.drawing))

pub fn Candidate.new(take outline: Profile) -> Candidate {
  Candidate { spectrum: Spectrum.of(outline), radii: Radii.of(outline.drawing), profile: outline }
}

// Returns its match if that's within the limits. Its size alone often says that it won't be.
pub fn Candidate.match_within(self, query: Query, query_radii: Radii, limits: Limits) -> Match? {
  proved require identical(query_radii, Radii.of(query.direct.drawing))
  claim if result is some(found) {
    (best_match(query, @profile) returns _)
      and identical(found, best_match(query, @profile))
      and limits.hold_for(found)
  }

  claim if limits.are_absent() { result is not none }
  claim if best_match(query, @profile) returns found and @qualifies(query, limits, found) {
    result is not none
  }

  if not limits.admit_scale(query.direct.drawing.scale_to(@profile.drawing).value()) { return none }
  if not limits.admit_gap(query_radii.gap_floor(@radii)) { return none }
  found = best_match(query, @profile)
  if limits.admit(found) { found } else { none }
}

// Whether its match, `found`, is within the limits, and the floors that a search relies on are no
// more than that match's figures. That they always are is only tested.
pub spec fn Candidate.qualifies(self, query: Query, limits: Limits, found: Match) -> Bool {
  opaque
  limits.hold_for(found)
    and @floor_from(query.direct.value) <= found.distance
    and (limits.max_gap is none
      or @gap_floor_from(query.direct.value) <= found.overlay().gap().distance)
}

// The least that its distance from the query could be.
pub spec fn Candidate.floor_from(self, query: Profile) -> F64 {
  Spectrum.of(query).distance_floor(@spectrum)
}

// The same for its gap, at true size with the centers together.
spec fn Candidate.gap_floor_from(self, query: Profile) -> F64 {
  Radii.of(query.drawing).gap_floor(@radii)
}
