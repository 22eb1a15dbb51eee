// Finds the profiles that are closest to a query.

import ./matching { Match, best_match }
import ./profile { Profile }

pub data Hit { index: Size, comparison: Match }

// The earlier of two candidates wins a tie.
fn Hit.order(self) -> (F64, Int) { (@comparison.distance, @index) }

pub fn closest<Id: Key>(
  query: Profile,
  candidates: Map<Id, Profile>,
  limit: Size,
  try_mirror: Bool,
) -> List<Hit> {
  var hits = List.filled_by(candidates.size, index => {
    Hit { index, comparison: best_match(query, candidates.value_at(index), try_mirror) }
  })

  hits.sort_by(hit => hit.order())
  hits.truncate(limit)
  hits
}
