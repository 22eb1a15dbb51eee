// Lays one profile over another, and measures how far apart they are.

import math { tau }
import ./heading
import ./profile { Corner, Profile }
import ./shift { best_shift }
import ./ticks { Ticks, lap, to_share }

// A run of the query's ticks on which neither heading changes. The gap is the candidate's heading
// minus the query's.
pub data Piece { start: Ticks, end: Ticks, gap: F64 }

pub fn Piece.length(self) -> F64 { to_share(@end - @start) }

pub data Fit {
  shift: Ticks,  // The candidate's tick that's set against the query's first.
  rotation: F64,
  pieces: List<Piece>,  // Their gaps are what's left after the rotation.
  squared_distance: F64,
  noise: F64,  // How much of the squared distance could come from rounding.
}

pub fn Fit.best(query: Profile, candidate: Profile) -> Fit {
  shifted = Fit.at(query, candidate, best_shift(query.corners(), candidate.corners()))

  // A symmetric outline fits in several ways, and the least surprising is the way it was given.
  unshifted = Fit.at(query, candidate, 0)
  if shifted.clearly_beats(unshifted) { shifted } else { unshifted }
}

fn Fit.at(query: Profile, candidate: Profile, shift: Ticks) -> Fit {
  var pieces = overlay(query, candidate, shift)
  mean_gap = pieces.sum(piece => piece.gap * piece.length())
  for edit piece in pieces { piece.gap -= mean_gap }

  Fit {
    shift,
    rotation: heading.equivalent_near(mean_gap, 0.0),
    squared_distance: squared_gap(pieces),
    pieces,
    noise: noise_of(query) + noise_of(candidate),
  }
}

pub fn Fit.distance(self) -> F64 { @squared_distance.sqrt() }

pub fn Fit.clearly_beats(self, other: Fit) -> Bool {
  @squared_distance + @noise < other.squared_distance
}

// Returns what these pieces add to the squared distance.
pub fn squared_gap(pieces: [Piece]) -> F64 {
  pieces.sum(piece => piece.gap * piece.gap * piece.length())
}

// Moving a corner changes the gap beside it by the size of its turn.
fn noise_of(outline: Profile) -> F64 {
  outline.blur * outline.corners().sum(corner => corner.turn.abs())
}

fn overlay(query: Profile, candidate: Profile, shift: Ticks) -> List<Piece> {
  var pieces = List<Piece>(), start: Ticks = 0
  while start < lap {
    laps = (start + shift) / lap
    across = (start + shift) % lap
    query_step = query.steps.part_at(start)
    candidate_step = candidate.steps.part_at(across)

    end = min(query.steps.end(query_step), start + candidate.steps.end(candidate_step) - across)
    gap = candidate.headings[candidate_step] + tau * F64(laps) - query.headings[query_step]
    pieces.push(Piece { start, end, gap })
    start = end
  }

  pieces
}
