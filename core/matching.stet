// Puts a fit of two profiles in the caller's terms.

import ./arcs { Arc, cover_once }
import ./fit { Fit }
import ./overlay { Overlay, Pin, lay }
import ./profile { Profile }
import ./query { Query }
import ./stretches
import ./ticks { Route, Ticks, from_share, lap, to_share }
import ./turn

// Two arcs that correspond, and their share of the squared distance.
pub data ArcPair { query: Arc, candidate: Arc, share: F64 }

// Whether its arcs are the same part of two routes, once the candidate's is shifted.
spec fn ArcPair.lines_up(self, query: Route, candidate: Route, shift: Ticks) -> Bool {
  to_first = if query.is_backward {
    query.origin - @query.first_tick - @query.tick_count
  } else {
    @query.first_tick - query.origin
  }

  @query.follows(query, to_first, to_first + @query.tick_count)
    and @candidate.follows(candidate, to_first + shift, to_first + shift + @query.tick_count)
}

// How a query and a candidate agree best.
pub type Match {
  // The root mean square of the difference between their headings, in radians. It's 0 for the same
  // shape, give or take rounding.
  pub readonly distance: F64,

  // Whether it's the query's mirror image that matches. If so, its x coordinates are negated before
  // it's rotated. Positions always refer to the outlines as they were given.
  pub readonly is_mirrored: Bool,

  // The angle that turns the query to line up with the candidate. It's in radians, from -pi to pi,
  // and is positive from the x axis toward the y axis.
  pub readonly rotation: F64,

  // The square root of the candidate's area over the query's, as they were drawn.
  pub readonly scale: F64,

  // Both boundaries, cut into arcs in order around them. The shares add up to 1, unless the
  // outlines are the same shape. Then there's one pair, whose share is 0.
  pub readonly arcs: List<ArcPair>,

  // Both are shared with this match's overlays, and the query with the rest of its ranking.
  query: Frozen<Profile>,
  candidate: Frozen<Profile>,
  shift_ticks: Ticks,
} where 0.0 <= distance < F64.infinity()
  claim cover_once(@arcs.map(pair => pair.query))
  claim cover_once(@arcs.map(pair => pair.candidate))
  claim if @query.value.is_unsmoothed() and @candidate.value.is_unsmoothed() {
    every pair in @arcs { pair.lines_up(@query.route, @candidate.route, @shift_ticks) }
  }

pub spec fn is_unsmoothed(found: Match) -> Bool {
  found.query.value.is_unsmoothed() and found.candidate.value.is_unsmoothed()
}

internal spec fn Match.reports(self, best: Fit, query: Profile, candidate: Profile) -> Bool {
  identical(@query.value, query)
    and identical(@candidate.value, candidate)
    and @distance == best.distance()
    and identical(@rotation, best.rotation())
    and @shift_ticks == best.chosen.shift
}

pub fn best_match(query: Query, candidate: Profile) -> Match {
  claim Profile.mirrored never called
  claim query.tries_mirror() or not result.is_mirrored
  claim identical(result.scale, query.direct.drawing.scale_to(candidate.drawing).value())

  // The label says which of the two was fitted, and that's the mirror image just if it's closer
  // by more than the margin, and by more than rounding.
  spec given = query.direct.value
  spec laid = if result.is_mirrored { given.mirrored() } else { given }
  claim result.reports(Fit.best(laid, candidate), laid, candidate)
  claim identical(result.arcs, arc_pairs(Fit.best(laid, candidate), laid, candidate))
  claim if query.tries_mirror() {
    (as_given, flipped) = (Fit.best(given, candidate), Fit.best(given.mirrored(), candidate))
    result.is_mirrored
      == (as_given.distance() - flipped.distance() > query.margin
        and flipped.clearly_beats(as_given))
  }

  direct = Fit.best(query.direct.value, candidate)
  if query.image is some(image) {
    mirrored = Fit.best(image.value, candidate)

    // A symmetric outline fits both ways, and rounding shouldn't get it labeled as mirrored. The
    // margin allows for a file's rounding. An F64's is allowed for however small the margin is.
    if direct.distance() - mirrored.distance() > query.margin and mirrored.clearly_beats(direct) {
      return describe(mirrored, image, candidate, is_mirrored: true)
    }
  }

  describe(direct, query.direct, candidate, is_mirrored: false)
}

fn describe(best: Fit, query: Frozen<Profile>, candidate: Profile, is_mirrored: Bool) -> Match {
  Match {
    distance: best.distance(),
    is_mirrored,
    rotation: best.rotation(),
    scale: query.drawing.scale_to(candidate.drawing).value(),
    arcs: arc_pairs(best, query.value, candidate),
    query,
    candidate: Frozen.of(candidate),
    shift_ticks: best.chosen.shift,
  }
}

fn arc_pairs(best: Fit, query: Profile, candidate: Profile) -> List<ArcPair> {
  // There's a pair for each stretch, and its arcs begin and end at corresponding ticks.
  spec cuts = stretches.of(best, query.blur + candidate.blur)
  claim result.size == cuts.size
  claim every index, pair in result {
    (start, end) = (cuts[index].start, cuts[(index + 1) % cuts.size].start)
    laps = if index + 1 == cuts.size { lap } else { 0 }
    pair.query.follows(query.route, query.traveled(start), query.traveled(end) + laps)
      and pair.candidate.follows(
        candidate.route,
        candidate.traveled(start + best.chosen.shift),
        candidate.traveled(end + best.chosen.shift) + laps,
      )
      and identical(pair.share, cuts[index].share)
  }

  claim if query.is_unsmoothed() and candidate.is_unsmoothed() {
    every pair in result {
      pair.lines_up(query.route, candidate.route, best.chosen.shift)
    }
  }

  claim cover_once(result.map(pair => pair.query))
    and cover_once(result.map(pair => pair.candidate))

  parts = stretches.of(best, query.blur + candidate.blur)
  on_query = query.arcs_between(parts.map(stretch => Int(stretch.start)))
  on_candidate = candidate.arcs_between(parts.map(stretch => stretch.start + best.chosen.shift))
  List.filled_by(parts.size, index => {
    ArcPair { query: on_query[index], candidate: on_candidate[index], share: parts[index].share }
  })
}

// Returns the position on the candidate that corresponds to the query's first vertex.
pub fn Match.shift(self) -> F64 { @on_candidate(0.0) }

// Returns the position on the candidate that corresponds to one on the query.
pub fn Match.on_candidate(self, query_position: F64) -> F64 {
  require query_position.is_finite()

  to_share(@candidate_tick(from_share(query_position)))
}

fn Match.candidate_tick(self, query_tick: Ticks) -> Ticks {
  // A tick inside an arc goes to its partner. Its first may go to just past the partner's end.
  claim if is_unsmoothed(self) {
    every pair in @arcs {
      if query_tick < lap
          and pair.query.has_tick(query_tick)
          and query_tick != pair.query.first_tick {
        pair.candidate.has_tick(result)
      }
    }
  }

  @candidate.value.to_boundary(@query.value.from_boundary(query_tick) + @shift_ticks)
}

// Returns the position on the query that corresponds to one on the candidate.
pub fn Match.on_query(self, candidate_position: F64) -> F64 {
  require candidate_position.is_finite()

  across = @candidate.value.from_boundary(from_share(candidate_position))
  to_share(@query.value.to_boundary(across - @shift_ticks))
}

// Lays the query over the candidate, as they were drawn. It's at true size unless it's to be
// resized by the scale, and the centers of area go together unless there's a pin. With smoothing,
// its turn alone goes by the smoothed outlines.
pub fn Match.overlay(self, resize: Bool = false, pin: Pin? = none) -> Overlay {
  require if pin is some(points) { points.query.is_finite() and points.candidate.is_finite() }

  angle = turn.between(@query.value, @candidate.value, @shift_ticks, @rotation)
  lay(@query, @candidate, @is_mirrored, angle, resize, pin)
}

// Returns the fewest arcs that make up this portion of the difference, with the largest first.
// There are none if the outlines are the same shape.
pub fn Match.main_differences(self, portion: F64 = 0.8) -> List<ArcPair> {
  require 0.0 <= portion <= 1.0

  var largest = List<ArcPair>(), total = 0.0
  for pair in @arcs.sorted_by(pair => -pair.share) {
    if total >= portion or pair.share == 0.0 { break }
    largest.push(pair)
    total += pair.share
  }

  largest
}
