// Measures how far one boundary strays from another.

import ./arcs { Arc, TickRange }
import ./chain { Chain, Nearest, Spot }
import ./segment { Span }
import ./ticks { Partition }

// A point of one chain, and the point of the other that's nearest to it.
pub data Furthest { spot: Spot, nearest: Nearest }

const whole_edge = Span { start: 0, end: 1 }

// Each round at least halves every span, and an F64 can't halve an edge this often.
const most_rounds = 64

// Returns the point of `own` that's furthest from the other chain. None is further by more than
// the resolution, which has to be well above the rounding in a distance.
pub fn furthest(own: Chain, other: Chain, resolution: F64) -> Furthest {
  var best = probe(own, Spot {}, other)
  for edge in 1..own.edges.size { best.keep_further(probe(own, Spot { edge }, other)) }

  // The middle of a span that's further than the best is a new best, which cuts that span in two.
  for edge, segment in own.edges {
    var spans: List<Span> = [whole_edge]
    for round in 0..=most_rounds {
      other.keep_far(segment, best.nearest.distance + resolution, edit spans)
      if spans.is_empty() { break }
      if round == most_rounds {
        panic("the resolution is more than the rounding in a distance")
      }

      for span in spans {
        best.keep_further(probe(own, Spot { edge, fraction: (span.start + span.end) / 2.0 }, other))
      }
    }
  }

  best
}

fn probe(own: Chain, spot: Spot, other: Chain) -> Furthest {
  Furthest { spot, nearest: other.nearest(own.edges[spot.edge].point_at(spot.fraction)) }
}

fn Furthest.keep_further(edit self, other: Furthest) {
  if other.nearest.distance > @nearest.distance { self = other }
}

// Returns the stretches of `own` that are further than `reach` from the other chain. Each of its
// edges takes one of the parts of a lap.
pub fn arcs_beyond(own: Chain, parts: Partition, other: Chain, reach: F64) -> List<Arc> {
  var pieces = List<TickRange>()
  for edge, segment in own.edges {
    var spans: List<Span> = [whole_edge]
    other.keep_far(segment, reach, edit spans)
    for span in spans {
      pieces.push(TickRange {
        start: parts.tick_in(edge, span.start),
        end: parts.tick_in(edge, span.end),
      })
    }
  }

  arcs.join(pieces)
}
