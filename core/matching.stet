// Puts a fit of two profiles in the caller's terms.

import ./fit { Fit }
import ./profile { Profile }
import ./ticks { Ticks }

// How a query and a candidate agree best.
pub type Match {
  // The root mean square of the difference between their headings, in radians. It's 0 for the same
  // shape, give or take rounding.
  pub readonly distance: F64,

  // The angle that turns the query to line up with the candidate. It's in radians, from -pi to pi,
  // and is positive from the x axis toward the y axis.
  pub readonly rotation: F64,

  query: Profile,
  candidate: Profile,
  shift_ticks: Ticks,
}

pub fn describe(best: Fit, query: Profile, candidate: Profile) -> Match {
  Match {
    distance: best.distance(),
    rotation: best.rotation,
    query,
    candidate,
    shift_ticks: best.shift,
  }
}

// Returns the position on the candidate that corresponds to the query's first vertex.
pub fn Match.shift(self) -> F64 { @on_candidate(0.0) }

// Returns the position on the candidate that corresponds to one on the query.
pub fn Match.on_candidate(self, query_position: F64) -> F64 {
  require query_position.is_finite()

  @candidate.position_of(@query.tick_at(query_position) + @shift_ticks)
}

// Returns the position on the query that corresponds to one on the candidate.
pub fn Match.on_query(self, candidate_position: F64) -> F64 {
  require candidate_position.is_finite()

  @query.position_of(@candidate.tick_at(candidate_position) - @shift_ticks)
}
