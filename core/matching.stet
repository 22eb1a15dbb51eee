// Puts a fit of two profiles in the caller's terms.

import ./fit { Fit }
import ./profile { Profile }
import ./ticks { Ticks }

// How a query and a candidate agree best.
pub type Match {
  // The root mean square of the difference between their headings, in radians. It's 0 for the same
  // shape, give or take rounding.
  pub readonly distance: F64,

  // Whether it's the query's mirror image that matches. If so, its x coordinates are negated before
  // it's rotated. Positions always refer to the outlines as they were given.
  pub readonly is_mirrored: Bool,

  // The angle that turns the query to line up with the candidate. It's in radians, from -pi to pi,
  // and is positive from the x axis toward the y axis.
  pub readonly rotation: F64,

  query: Profile,
  candidate: Profile,
  shift_ticks: Ticks,
}

pub fn best_match(query: Profile, candidate: Profile, try_mirror: Bool) -> Match {
  claim if not try_mirror { Profile.mirrored never called }
  claim try_mirror or not result.is_mirrored

  direct = Fit.best(query, candidate)
  if try_mirror {
    image = query.mirrored()
    mirrored = Fit.best(image, candidate)

    // A symmetric outline fits both ways, and rounding shouldn't get it labeled as mirrored.
    if mirrored.clearly_beats(direct) {
      return describe(mirrored, image, candidate, is_mirrored: true)
    }
  }

  describe(direct, query, candidate, is_mirrored: false)
}

fn describe(best: Fit, query: Profile, candidate: Profile, is_mirrored: Bool) -> Match {
  Match {
    distance: best.distance(),
    is_mirrored,
    rotation: best.rotation,
    query,
    candidate,
    shift_ticks: best.shift,
  }
}

// Returns the position on the candidate that corresponds to the query's first vertex.
pub fn Match.shift(self) -> F64 { @on_candidate(0.0) }

// Returns the position on the candidate that corresponds to one on the query.
pub fn Match.on_candidate(self, query_position: F64) -> F64 {
  require query_position.is_finite()

  @candidate.position_of(@query.tick_at(query_position) + @shift_ticks)
}

// Returns the position on the query that corresponds to one on the candidate.
pub fn Match.on_query(self, candidate_position: F64) -> F64 {
  require candidate_position.is_finite()

  @query.position_of(@candidate.tick_at(candidate_position) - @shift_ticks)
}
