// Compares closed outlines by how their edges turn, whatever their position, size, rotation or
// starting vertex, and shows where they differ. A match can then lay one over the other, and
// measure how far apart they are.
//
// A *position* on an outline is a share of its perimeter, from 0 up to 1. It's measured from the
// first vertex, in the direction that the vertices were given.

pub module

import vectors { Vec2 }
import ./core/arcs
import ./core/boundary { Boundary }
import ./core/candidate { Candidate }
import ./core/limits { Limits }
import ./core/matching
import ./core/overlay
import ./core/query { Query }
import ./core/ranking
import ./core/smoothing { smoothed_profile }
import ./core/ticks

pub type Point = Vec2<F64>
pub type Refusal = boundary.Refusal
pub type Match = matching.Match
pub type ArcPair = matching.ArcPair
pub type Arc = arcs.Arc
pub type Overlay = overlay.Overlay
pub type Pin = overlay.Pin
pub type Gap = overlay.Gap
pub type Side = overlay.Side
pub type OutOfTolerance = overlay.OutOfTolerance
pub type Limit = limits.Limit

// The share of the perimeter that each point is averaged over before outlines are compared. Notches
// and bumps fade if the way around them is well under that. 0 is no smoothing, and 0.05 is a good
// start. The most is just under a half.
pub type Smoothing = smoothing.Smoothing

// A mirror image is used only if it lessens the distance by more than this. So a part whose two
// hands are within the margin counts as symmetric, and coarsely rounded files may need a larger
// one.
pub type MirrorMargin = F64 where 0.0 <= it < F64.infinity()

pub const default_mirror_margin: MirrorMargin = 0.01

// A polygon that doesn't cross or touch itself.
pub type Outline { boundary: Boundary }

// The vertices may run either way around, and the last is joined to the first. A vertex may be
// given twice in a row, and the first may be given again at the end.
pub fn Outline.new(vertices: [Point]) -> Outline fails Refusal {
  Outline { boundary: Boundary.new(vertices) }
}

// The same as `Outline.new`, for pairs of x and y.
pub fn Outline.from_pairs(vertices: [(F64, F64)]) -> Outline fails Refusal {
  Outline.new(vertices.map(((x, y)) => Point { x, y }))
}

// Returns the position of a vertex, by its index among those that were given.
pub fn Outline.position_of(self, vertex: Int) -> F64? {
  ticks.to_share(try @boundary.vertex_positions.get(vertex))
}

// Returns the point at a position, which wraps around if it's below 0 or past 1.
pub fn Outline.point_at(self, position: F64) -> Point {
  require position.is_finite()

  @boundary.point_at(ticks.from_share(position))
}

// Returns a line to draw along an arc: its start, the vertices inside it and its end.
pub fn Outline.points_along(self, arc: Arc) -> List<Point> { @boundary.points_along(arc) }

// Finds the starting shift and the rotation that make two outlines agree best. Of several that are
// equally good, it's the one that turns the query least. The time that it takes grows with the
// product of their numbers of corners.
//
// With `try_mirror`, the query's mirror image is tried too, and is used if it's closer by more than
// `mirror_margin`. Otherwise the match is the one that you'd get without asking.
pub fn compare(
  query: Outline,
  candidate: Outline,
  try_mirror: Bool = false,
  smoothing: Smoothing = 0.0,
  mirror_margin: MirrorMargin = default_mirror_margin,
) -> Match {
  claim try_mirror or not result.is_mirrored
  claim if smoothing == 0.0 { matching.is_unsmoothed(result) }

  matching.best_match(
    Query.new(smoothed_profile(query.boundary, smoothing), try_mirror, mirror_margin),
    smoothed_profile(candidate.boundary, smoothing),
  )
}

// Outlines to search, each under an id of yours. They and the queries are all smoothed alike.
pub type Catalog<Id: Key + Copy + Owned> { smoothing: Smoothing, entries: Map<Id, Candidate> }

pub data Ranked<Id: Owned> { id: Id, comparison: Match }

pub fn Catalog.new(smoothing: Smoothing = 0.0) -> Catalog<Id> {
  Catalog { smoothing, entries: Map() }
}

pub fn Catalog.size(self) -> Size { @entries.size }

// Adds an outline, or replaces the one that has this id.
pub fn Catalog.put(edit self, take id: Id, outline: Outline) {
  claim @entries.get(id) is some(entry)
    and identical(entry.profile, smoothed_profile(outline.boundary, @smoothing))
  claim every other: Id {
    other == id or identical(@entries.get(other), (old @entries).get(other))
  }

  claim identical(@smoothing, old @smoothing)

  @entries.put(id, Candidate.new(smoothed_profile(outline.boundary, @smoothing)))
}

// Returns whether there was an outline with this id. It takes time in proportion to the catalog's
// size.
pub fn Catalog.remove(edit self, id: Id) -> Bool {
  claim result == (old @entries).has(id) and not @entries.has(id)
  claim every other: Id {
    other == id or identical(@entries.get(other), (old @entries).get(other))
  }

  claim identical(@smoothing, old @smoothing)

  if not @entries.has(id) { return false }
  @entries.retain((other, _) => other != id)
  true
}

// Returns the `limit` outlines that are closest to the query, or all of them if there are fewer.
// The closest is first, and equal distances are in the order that their ids were added. Each
// match is the one that `compare` gives.
//
// Only the matches that are within the given scales, distance and gap count, and a figure that's
// equal to one of those passes. The gap is the one at true size, with the centers together.
pub fn Catalog.rank(
  self,
  query: Outline,
  limit: Size,
  try_mirror: Bool = false,
  mirror_margin: MirrorMargin = default_mirror_margin,
  min_scale: Limit? = none,
  max_scale: Limit? = none,
  max_distance: Limit? = none,
  max_gap: Limit? = none,
) -> List<Ranked<Id>> {
  require if min_scale is some(least) and max_scale is some(greatest) { least <= greatest }

  spec asked = Limits { min_scale, max_scale, max_distance, max_gap }
  claim result.size <= limit
  claim if asked.are_absent() { result.size == min(limit, @size()) }
  claim every ranked in result { asked.hold_for(ranked.comparison) }
  claim every ranked in result { try_mirror or not ranked.comparison.is_mirrored }
  claim every j in 0..result.size {
    every i in 0..j {
      result[i].comparison.distance <= result[j].comparison.distance
    }
  }

  // Each id is listed once, with the match of its own outline.
  spec wanted = Query.new(smoothed_profile(query.boundary, @smoothing), try_mirror, mirror_margin)
  claim result.all_distinct(ranked => ranked.id)
  claim every ranked in result {
    @entries.get(ranked.id) is some(entry)
      and identical(ranked.comparison, matching.best_match(wanted, entry.profile))
  }

  // Nothing within the limits is left out while there's room, or for something further, as long as
  // its floors are no more than its distance and its gap.
  claim every id, entry in @entries {
    result.any(ranked => ranked.id == id) or may_be_left_out(entry, wanted, asked, result, limit)
  }

  sought = Query.new(smoothed_profile(query.boundary, @smoothing), try_mirror, mirror_margin)
  hits =
    ranking.closest(sought, @entries, limit, Limits { min_scale, max_scale, max_distance, max_gap })
  listed =
    hits.map(hit => Ranked<Id> { id: @entries.key_at(hit.index), comparison: hit.comparison })
  prove every index in 0..@entries.size {
    if not listed.any(ranked => ranked.id == @entries.key_at(index)) {
      every hit in hits { hit.index != index }
    }
  }

  prove every index in 0..@entries.size {
    listed.any(ranked => ranked.id == @entries.key_at(index))
      or may_be_left_out(@entries.value_at(index), wanted, asked, listed, limit)
  }

  listed
}

// Whether an entry doesn't qualify, or the ranking is full and has nothing that's further.
spec fn may_be_left_out<Id: Owned>(
  entry: Candidate,
  query: Query,
  asked: Limits,
  listed: [Ranked<Id>],
  count: Size,
) -> Bool {
  if matching.best_match(query, entry.profile) returns found
      and entry.qualifies(query, asked, found) {
    listed.size == count and every ranked in listed { ranked.comparison.distance <= found.distance }
  }
}
