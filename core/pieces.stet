// Sets two profiles against each other at some shift, and compares their headings.

import math { tau }
import ./profile { Profile }
import ./ticks { Ticks, lap, to_share }

// A run of the query's ticks on which neither heading changes. The angle is the candidate's heading
// minus the query's.
pub data Piece { start: Ticks, end: Ticks, angle: F64 }

pub fn Piece.length(self) -> F64 { to_share(@end - @start) }

// The shift is the candidate's tick that's set against the query's first.
pub fn pieces_at(query: Profile, candidate: Profile, shift: Ticks) -> List<Piece> {
  var pieces = List<Piece>(), start: Ticks = 0
  var query_step: Size = 0, candidate_step = candidate.steps.part_at(shift % lap)
  while start < lap {
    laps = (start + shift) / lap
    across = (start + shift) % lap
    if across == 0 { candidate_step = 0 }
    while query.steps.end(query_step) <= start { query_step += 1 }
    while candidate.steps.end(candidate_step) <= across { candidate_step += 1 }

    end = min(query.steps.end(query_step), start + candidate.steps.end(candidate_step) - across)
    angle = candidate.headings[candidate_step] + tau * F64(laps) - query.headings[query_step]
    pieces.push(Piece { start, end, angle })
    start = end
  }

  pieces
}

// Two profiles at one shift, with the query given the rotation that suits that shift best.
pub data Alignment {
  shift: Ticks,
  mean_angle: F64,      // That rotation, which may include whole turns.
  pieces: List<Piece>,  // Their angles are what's left after the rotation.
  mean_square: F64,     // What the pieces add up to.
}

pub fn Alignment.at(query: Profile, candidate: Profile, shift: Ticks) -> Alignment {
  var pieces = pieces_at(query, candidate, shift)
  mean_angle = pieces.sum(piece => piece.angle * piece.length())
  for edit piece in pieces { piece.angle -= mean_angle }
  Alignment { shift, mean_angle, mean_square: squared_angles(pieces), pieces }
}

// Returns what these pieces add to the squared distance.
pub fn squared_angles(pieces: [Piece]) -> F64 {
  pieces.sum(piece => piece.angle * piece.angle * piece.length())
}
