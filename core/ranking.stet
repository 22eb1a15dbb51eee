// Finds the profiles that are closest to a query.

import ./matching { Match, best_match }
import ./profile { Profile }
import ./spectrum { Spectrum }

pub type Candidate { profile: Profile, spectrum: Spectrum }

pub fn Candidate.new(take outline: Profile) -> Candidate {
  Candidate { spectrum: Spectrum.of(outline), profile: outline }
}

pub data Hit { index: Size, comparison: Match }

// The earlier of two candidates wins a tie.
fn Hit.order(self) -> (F64, Int) { (@comparison.distance, @index) }

fn is_further(a: Hit, b: Hit) -> Bool { a.order() > b.order() }

pub fn closest<Id: Key>(
  query: Profile,
  candidates: Map<Id, Candidate>,
  limit: Size,
  try_mirror: Bool,
) -> List<Hit> {
  claim result.size == min(limit, candidates.size)
  claim every hit in result { try_mirror or not hit.comparison.is_mirrored }
  claim every j in 0..result.size {
    every i in 0..j {
      not (result[j].comparison.distance < result[i].comparison.distance)
    }
  }

  if limit == 0 { return [] }

  var best = Heap<Hit>()
  for (floor, index) in floors_from_lowest(query, candidates) {
    invariant every hit in best.items() { try_mirror or not hit.comparison.is_mirrored }

    if best.size == limit and best.peek() is some(last) and floor > last.comparison.distance {
      break
    }

    comparison = best_match(query, candidates.value_at(index).profile, try_mirror)
    best.push(Hit { index, comparison }, is_further)
    if best.size > limit { best.pop(is_further) }
  }

  var hits = best.into_list()
  hits.sort_by(hit => hit.order())
  hits
}

// Returns the least that each candidate's distance could be, with its index.
fn floors_from_lowest<Id: Key>(
  query: Profile,
  candidates: Map<Id, Candidate>,
) -> List<(F64, Size)> {
  claim result.size == candidates.size

  wanted = Spectrum.of(query)
  List<(F64, Size)>
    .filled_by(candidates.size, index => {
      (wanted.distance_floor(candidates.value_at(index).spectrum), index)
    })
    .sorted()
}
