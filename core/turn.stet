// Finds the turn that makes most of two outlines' edges parallel.
//
// A match's rotation is the mean of the angles between corresponding edges. Wherever two corners
// are out of step that angle is far off, and pulls the mean askew. It doesn't move the middle ones.

import vectors { Vec2 }
import ./heading { equivalent_near, principal }
import ./profile { Profile }
import ./ticks { Ticks, lap }

// The middle tenth of a lap.
const middle_start = lap * 9 / 20
const middle_end = lap - middle_start

// Square-cornered parts often have angles that are just half a revolution from the rotation. This
// sends them all the same way, so that rounding doesn't choose.
const tie_break = 1e-9

// A stretch of the query's boundary, and the angle from it to the corresponding edge.
data Slant { angle: F64, length: Ticks }

// The profiles, the shift and the rotation are a match's. The result is from -pi to pi.
pub fn between(
  query: Profile,
  candidate: Profile,
  shift: Ticks,
  rotation: F64,
  is_mirrored: Bool,
) -> F64 {
  across =
    candidate.drawing.edges.cuts.map(cut => query.to_boundary(candidate.from_boundary(cut) - shift))
  cuts = (query.drawing.edges.cuts + across).sorted()

  var slants = List<Slant>()
  for i in 1..cuts.size {
    if cuts[i] == cuts[i - 1] { continue }
    middle = (cuts[i - 1] + cuts[i]) / 2
    drawn = edge_at(query, middle)
    here = if is_mirrored { Vec2 { ..drawn, x: -drawn.x } } else { drawn }
    there = edge_at(candidate, candidate.to_boundary(query.from_boundary(middle) + shift))
    angle = equivalent_near(here.cross(there).atan2(here.dot(there)), rotation + tie_break)
    slants.push(Slant { angle, length: cuts[i] - cuts[i - 1] })
  }

  principal(middle_average(slants), query.blur + candidate.blur)
}

// Returns the drawn edge that has this tick of the boundary, pointing the way that the profile
// runs.
fn edge_at(outline: Profile, tick: Ticks) -> Vec2<F64> {
  corners = outline.drawing.corners
  edge = outline.drawing.edges.part_at(tick)
  (from, to) = (corners[edge], corners[(edge + 1) % corners.size])
  if outline.route.is_backward { from - to } else { to - from }
}

// The lengths add up to a lap.
fn middle_average(slants: [Slant]) -> F64 {
  var middle = List<Slant>(), start = 0
  for slant in slants.sorted_by(slant => slant.angle) {
    inside = min(start + slant.length, middle_end) - max(start, middle_start)
    if inside > 0 { middle.push(Slant { ..slant, length: inside }) }
    start += slant.length
  }

  // Averaging what's over the least gives just that angle if they're all equal.
  least = middle[0].angle
  least
    + middle.sum(slant => (slant.angle - least) * F64(slant.length)) / F64(
      middle.sum(slant => slant.length)
    )
}
