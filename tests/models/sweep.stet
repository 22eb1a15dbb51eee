// A model of the distance, for shapes that are too large for the slow model. It visits every shift
// at which two corners meet, in order, and skips none.

import math { tau }
import ./pairing { Curve, Pairing, squared_angles }

// Corners and shifts are measured counterclockwise.
data Corner { at: F64, turn: F64 }
data Meeting { shift: F64, kink: F64 }

const meetings_per_slice = 400_000

pub fn squared_distance(query: Curve, candidate: Curve) -> F64 {
  a = corners(query)
  b = corners(candidate).flat_map(q => [q, Corner { ..q, at: q.at + 1.0 }]).sorted_by(q => q.at)

  // The variance is measured afresh at the ends of each slice, so that rounding can't pile up.
  slices = 1 + a.size * b.size / 2 / meetings_per_slice
  ends = List.filled_by(slices + 1, i => F64(i) / F64(slices))
  variances = ends.map(shift => variance_at(query, candidate, shift))

  var best_shift = 0.0, least = variances[0]
  for i in 0..slices {
    meetings = meetings_between(a, b, ends[i], ends[i + 1])

    // Between meetings the variance is a parabola, and its first slope is what gets it to the end.
    width = ends[i + 1] - ends[i]
    bend = meetings.sum(meeting => meeting.kink * (ends[i + 1] - meeting.shift))
    var slope = (variances[i + 1] - variances[i] - bend) / width + tau * tau * width
    var variance = variances[i], shift = ends[i]
    for meeting in meetings {
      step = meeting.shift - shift
      variance += (slope - tau * tau * step) * step
      slope += meeting.kink - 2.0 * tau * tau * step
      shift = meeting.shift
      if variance < least { (best_shift, least) = (shift, variance) }
    }
  }

  variance_at(query, candidate, best_shift)
}

fn corners(curve: Curve) -> List<Corner> {
  headings = curve.headings
  List.filled_by(headings.size, i => {
    before = if i > 0 { headings[i - 1] } else { headings[headings.size - 1] - curve.sense * tau }
    at = (curve.sense * curve.lengths[i]).floor_mod(1.0)
    Corner { at, turn: curve.sense * (headings[i] - before) }
  })
}

// The second list is in order, and goes on for two laps.
fn meetings_between(a: [Corner], b: [Corner], low: F64, high: F64) -> List<Meeting> {
  var meetings = List<Meeting>()
  for p in a {
    for q in b[b.partition_point(q => q.at - p.at < low)..] {
      if q.at - p.at >= high { break }
      meetings.push(Meeting { shift: q.at - p.at, kink: 2.0 * p.turn * q.turn })
    }
  }

  meetings.sort_by_int(meeting => (meeting.shift * 1e18).to_int() else panic("it's within a lap"))
  meetings
}

fn variance_at(query: Curve, candidate: Curve, shift: F64) -> F64 {
  var paired = Pairing { query, candidate, offset: candidate.sense * shift }
  paired.rotation = paired.mean_angle()
  squared_angles(paired.pieces())
}
