// Finds the starting shift that makes two profiles agree best.
//
// With the best rotation, the squared distance at a shift t (in laps) is a constant plus
//
//     the sum over each pair of corners p and q of  p.turn * q.turn * x * (1 - x)
//
// where x is how far t is past the shift at which p and q meet. Call that the cost. It's made of
// downward parabolas, with a kink at each meeting, so it's lowest at one of the meetings (Arkin and
// others, 1991). Sorting all of those is slow. So they're totaled in bins, which gives the cost at
// each bin's ends and a floor for its inside, and only bins that could hold the lowest are sorted.

import math { tau }
import ./profile { Corner }
import ./ticks { Ticks, lap, to_share }

// More bins give tighter floors, which jagged outlines need, but each bin has a cost of its own.
const most_bins_per_corner = 4
const fewest_meetings_per_bin = 32

// Neighboring bins are sorted together, to share the search for their meetings.
const bins_per_sort = 64

// At this shift, the cost's slope jumps by `kink`.
data Meeting { shift: Ticks, kink: F64 }

fn Meeting.of(p: Corner, q: Corner) -> Meeting {
  Meeting { shift: (q.at - p.at).floor_mod(lap), kink: 2.0 * p.turn * q.turn }
}

// The sums of a bin's kinks, of its upward ones, and of each kink times its offset in the bin.
data Bin { kink: F64 = 0.0, upward_kink: F64 = 0.0, moment: F64 = 0.0 }

// The cost is relative to that of no shift. The slope leaves out any meetings at this very shift.
data Sample { shift: Ticks, cost: F64, slope: F64 }

// Follows the parabola, as if there were no meetings on the way.
fn Sample.move_to(edit self, shift: Ticks) {
  step = to_share(shift - @shift)
  @shift = shift
  @cost += (@slope - tau * tau * step) * step
  @slope -= 2.0 * tau * tau * step
}

// Returns the tick of `b` that the start of `a` should be set against.
pub fn best_shift(a: [Corner], b: [Corner]) -> Ticks {
  // Sorting a bin takes a search for each corner of the first list, so that's the shorter one.
  shift = if a.size <= b.size { cheapest_shift(a, b) } else { lap - cheapest_shift(b, a) }
  shift % lap
}

fn cheapest_shift(a: [Corner], b: [Corner]) -> Ticks {
  bins = fill_bins(a, b)
  ends = bin_ends(bins)
  floors = List.filled_by(bins.size, index => floor_of(bins[index], ends[index], ends[index + 1]))

  var best = ends[0]
  for end in ends {
    if end.cost < best.cost { best = end }
  }

  var next = 0
  for first, floor in floors {
    if first < next or floor >= best.cost { continue }
    next = first + 1
    while next < min(first + bins_per_sort, bins.size) and floors[next] < best.cost { next += 1 }

    var sample = ends[first]
    for meeting in meetings_between(a, b, sample.shift, ends[next].shift) {
      sample.move_to(meeting.shift)
      sample.slope += meeting.kink
      if sample.cost < best.cost { best = sample }
    }
  }

  best.shift
}

// Divides the lap into a power of two of equal bins.
fn fill_bins(a: [Corner], b: [Corner]) -> List<Bin> {
  wanted = min((a.size + b.size) * most_bins_per_corner, a.size * b.size / fewest_meetings_per_bin)
  var width_bits = ticks.lap_bits
  while lap >> width_bits < wanted { width_bits -= 1 }

  var bins = List.filled(lap >> width_bits, Bin {})

  // Nearby corners land in nearby bins, so taking them in chunks keeps those in the cache.
  for chunk in b.chunks(256) {
    for p in a {
      for q in chunk {
        meeting = Meeting.of(p, q)
        edit bin = bins[meeting.shift >> width_bits]
        bin.kink += meeting.kink
        bin.upward_kink += 0.5 * (meeting.kink + meeting.kink.abs())
        bin.moment += meeting.kink * to_share(meeting.shift & ((1 << width_bits) - 1))
      }
    }
  }

  bins
}

// Returns a sample at the start of each bin, and one at the end of the last.
fn bin_ends(bins: [Bin]) -> List<Sample> {
  var sample = Sample { shift: 0, cost: 0.0, slope: 0.0 }
  var ends: List<Sample> = [sample]
  for bin in bins {
    sample.slope += bin.kink
    sample.move_to(sample.shift + lap / bins.size)
    sample.cost -= bin.moment
    ends.push(sample)
  }

  // The first slope was a guess. The true one brings the cost back to zero after a lap.
  for edit end in ends {
    end.cost -= sample.cost * to_share(end.shift)
    end.slope -= sample.cost
  }

  ends
}

// An upward kink pulls the cost below the line between the bin's ends, and most of all from the
// middle, where it does so by its size times a quarter of the width. All else pushes the cost up.
fn floor_of(bin: Bin, start: Sample, end: Sample) -> F64 {
  min(start.cost, end.cost) - bin.upward_kink * to_share(end.shift - start.shift) / 4.0
}

// Returns the meetings from `low` up to `high`, in order.
fn meetings_between(a: [Corner], b: [Corner], low: Ticks, high: Ticks) -> List<Meeting> {
  var meetings = List<Meeting>()
  for p in a {
    // A corner at the end of the lap is in the same place as one at its start, and comes just
    // before it. So the search is for the end, in place of the start.
    from = (p.at + low - 1).floor_mod(lap) + 1
    first = b.partition_point(q => q.at < from)
    for index in first..first + b.size {
      meeting = Meeting.of(p, b[if index < b.size { index } else { index - b.size }])
      if not (low <= meeting.shift < high) { break }
      meetings.push(meeting)
    }
  }

  meetings.sort_by_int(meeting => meeting.shift)
  meetings
}
