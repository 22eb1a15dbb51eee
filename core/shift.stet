// Finds the starting shift that makes two profiles agree best.
//
// With the best rotation, the squared distance at a shift t (in laps) is a constant plus
//
//     the sum over each pair of corners p and q of  p.turn * q.turn * x * (1 - x)
//
// where x is how far t is past the shift at which p and q meet. Call that the cost. It's made of
// downward parabolas, with a kink at each meeting, so it's lowest at one of the meetings (Arkin and
// others, 1991). Sorting all of those is slow. So they're totaled in bins, which gives the cost at
// each bin's ends and a floor for its inside, and only bins that could hold the lowest are sorted.
//
// A *dip* is a meeting from which the cost doesn't clearly fall either way. Any other shift is just
// a worse version of a fit beside it, so the fits that tie with the best are looked for in the
// dips.

import math { tau }
import ./profile { Corner }
import ./ticks { Ticks, lap, to_share }

// More bins give tighter floors, which jagged outlines need, but each bin has a cost of its own.
const most_bins_per_corner = 4
const fewest_meetings_per_bin = 32

// Neighboring bins are sorted together, to share the search for their meetings.
const bins_per_sort = 64

// A cost that falls by less than this in a lap is level. Where meetings nearly coincide, rounding
// decides their order, and so which are dips. Down a steeper slope, ties are too near to matter.
const level_slope = 1e-3

// At this shift, the cost's slope jumps by `kink`.
data Meeting { shift: Ticks, kink: F64 }

fn Meeting.of(p: Corner, q: Corner) -> Meeting {
  Meeting { shift: (q.at - p.at).floor_mod(lap), kink: 2.0 * p.turn * q.turn }
}

// Kinks mostly cancel, and what rounding left of them would tilt the cost for the rest of the lap,
// by enough to hide a tie. So they're added up in two parts. The coarse parts are multiples of
// this, or products of two such, and add up exactly. The fine parts are too small to lose much.
const coarse_unit = 1.0 / F64(1 << 17)

// A number that's the sum of these two. It may be a turn, or a sum of kinks.
data Split { coarse: F64, fine: F64 }

fn Split.of(value: F64) -> Split {
  coarse = (value / coarse_unit).round() * coarse_unit
  Split { coarse, fine: value - coarse }
}

// The sums of a bin's kinks, in two parts, of its upward ones, and of each kink times its offset in
// the bin.
data Bin { coarse_kink: F64, fine_kink: F64, upward_kink: F64, moment: F64 }

// The cost is relative to that of no shift. The slope leaves out any meetings at this very shift.
data Sample { shift: Ticks, cost: F64, slope: F64 }

// Follows the parabola, as if there were no meetings on the way.
fn Sample.move_to(edit self, shift: Ticks) {
  step = to_share(shift - @shift)
  @shift = shift
  @cost += (@slope - tau * tau * step) * step
  @slope -= 2.0 * tau * tau * step
}

// What a search for the best shift has learned. No meeting in a bin costs less than the bin's
// floor.
pub type Sweep {
  a: List<Corner>,
  b: List<Corner>,
  is_swapped: Bool,
  ends: List<Sample>,
  floors: List<F64>,
  best: Sample,
}

// Its shifts are the ticks of `b` that the start of `a` could be set against.
pub fn Sweep.of(take a: List<Corner>, take b: List<Corner>) -> Sweep {
  // Sorting a bin takes a search for each corner of the first list, so that's the shorter one.
  if a.size <= b.size { Sweep.search(a, b, false) } else { Sweep.search(b, a, true) }
}

fn Sweep.search(take a: List<Corner>, take b: List<Corner>, is_swapped: Bool) -> Sweep {
  bins = fill_bins(a, b)
  ends = bin_ends(bins)
  width_bits = ticks.lap_bits - bins.size.trailing_zeros()
  var floors =
    List.filled_by(bins.size, index => floor_of(bins[index], ends[index], ends[index + 1]))

  var best = ends[0]
  for end in ends {
    if end.cost < best.cost { best = end }
  }

  var next = 0
  for first in 0..bins.size {
    if first < next or floors[first] >= best.cost { continue }
    next = first + 1
    while next < min(first + bins_per_sort, bins.size) and floors[next] < best.cost { next += 1 }

    // A sorted bin's floor becomes exact, so it's only sorted again if it holds a tie.
    floors[first..next].fill(F64.infinity())
    visit_meetings(a, b, ends[first], ends[next].shift, (sample, _) => {
      if sample.cost < best.cost { best = sample }
      bin = sample.shift >> width_bits
      floors[bin] = min(floors[bin], sample.cost)
    })
  }

  Sweep { a, b, is_swapped, ends, floors, best }
}

pub fn Sweep.best_shift(self) -> Ticks { @oriented(@best.shift) }

// Of the shifts that cost no more than `noise` over the best, returns the nearest to `aim`, either
// way around. If two are equally near, give or take `leeway`, it's the one that's past the aim.
pub fn Sweep.tie_nearest(self, aim: Ticks, noise: F64, leeway: Ticks) -> Ticks {
  nearest =
    @meeting_nearest(@oriented(aim), lap / 2, @best.cost + noise, only_dips: true) else @best
  past = ticks.between(aim, @oriented(nearest.shift))
  if past >= 0 { return @oriented(nearest.shift) }

  // Its opposite only has to tie with it, or rounding could part two that both barely tie.
  opposite = @meeting_nearest(@oriented(aim - past), leeway, nearest.cost + noise, only_dips: false)
    else nearest
  @oriented(opposite.shift)
}

// Converts between the caller's shifts and those of the lists as they're kept.
fn Sweep.oriented(self, shift: Int) -> Ticks {
  (if @is_swapped { -shift } else { shift }).floor_mod(lap)
}

// Returns the nearest meeting that's within reach and costs no more than the ceiling. It works
// outward and stops early, since a circle may have millions of them.
fn Sweep.meeting_nearest(
  self,
  from: Ticks,
  reach: Ticks,
  ceiling: F64,
  only_dips: Bool,
) -> Sample? {
  count = @floors.size
  width = lap / count
  var nearest: Sample? = none, within = reach
  for step in 0..count {
    bins_away = (step + 1) / 2
    if (bins_away - 1) * width > within { break }
    bin = (from / width + (if step % 2 == 0 { bins_away } else { -bins_away })) & (count - 1)
    if @floors[bin] > ceiling { continue }

    visit_meetings(@a, @b, @ends[bin], @ends[bin + 1].shift, (sample, is_dip) => {
      away = ticks.between(from, sample.shift).abs()
      if (is_dip or not only_dips) and sample.cost <= ceiling and away <= within {
        (nearest, within) = (sample, away)
      }
    })
  }

  nearest
}

// Follows the cost from a bin's start up to a later shift, and says whether each meeting is a dip.
fn visit_meetings(a: [Corner], b: [Corner], start: Sample, end: Ticks, visit: fn(Sample, Bool)) {
  var sample = start
  for meeting in meetings_between(a, b, start.shift, end) {
    sample.move_to(meeting.shift)
    was_falling = sample.slope <= level_slope
    sample.slope += meeting.kink
    visit(sample, was_falling and sample.slope >= -level_slope)
  }
}

// Divides the lap into a power of two of equal bins.
simd fn fill_bins(a: [Corner], b: [Corner]) -> List<Bin> {
  wanted = min((a.size + b.size) * most_bins_per_corner, a.size * b.size / fewest_meetings_per_bin)
  var width_bits = ticks.lap_bits
  while lap >> width_bits < wanted { width_bits -= 1 }

  var sums = List.filled(lap >> width_bits, lanes())
  b_factors = b.map(q => {
    turn = Split.of(q.turn)
    (q.at, lanes(coarse: turn.coarse, fine: turn.fine, size: q.turn.abs(), moment: q.turn))
  })

  // Nearby corners land in nearby bins, so taking them in chunks keeps those in the cache.
  for chunk in b_factors.chunks(256) {
    for p in a {
      turn = Split.of(p.turn)
      of_p = lanes(coarse: turn.coarse, fine: p.turn, size: p.turn.abs())
      per_tick = lanes(moment: p.turn)
      per_coarse = lanes(fine: turn.fine)
      for (at, of_q) in chunk {
        shift = (at - p.at).floor_mod(lap)
        offset = F64(shift & ((1 << width_bits) - 1))
        [q_coarse, ..] = of_q
        var sum = sums[shift >> width_bits]
        for k in 0..4 {
          sum[k] += (of_p[k] + per_tick[k] * offset) * of_q[k] + per_coarse[k] * q_coarse
        }

        sums[shift >> width_bits] = sum
      }
    }
  }

  // Those are of half of each kink.
  sums.map(([coarse, fine, size, moment]) => Bin {
    coarse_kink: 2.0 * coarse,
    fine_kink: 2.0 * fine,
    upward_kink: coarse + fine + size,
    moment: 2.0 * moment / F64(lap),
  })
}

// A meeting of corners p and q adds to four of its bin's sums:
//
//     coarse += p.coarse * q.coarse
//     fine   += p.turn * q.fine + p.fine * q.coarse
//     size   += |p.turn| * |q.turn|
//     moment += p.turn * q.turn * (its offset in the bin, in ticks)
//
// They're the lanes of one vector, since with a record's fields the search is far slower.
inline fn lanes(
  coarse: F64 = 0.0,
  fine: F64 = 0.0,
  size: F64 = 0.0,
  moment: F64 = 0.0,
) -> [F64; 4] {
  [coarse, fine, size, moment]
}

// Returns a sample at the start of each bin, and one at the end of the last.
fn bin_ends(bins: [Bin]) -> List<Sample> {
  width = lap / bins.size
  var coarse = 0.0
  var fine = 0.0
  var ends = List.filled(bins.size + 1, Sample { shift: 0, cost: 0.0, slope: 0.0 })
  for index, bin in bins {
    // A very fine outline's kinks are mostly fine parts, so their sum is kept small by carrying.
    carried = Split.of(fine + bin.fine_kink)
    coarse += bin.coarse_kink + carried.coarse
    fine = carried.fine
    edit end = ends[index + 1]
    end.shift = width * (index + 1)
    end.slope = coarse + fine - 2.0 * tau * tau * to_share(end.shift)
  }

  // The first slope was a guess. The true one brings the cost back to zero after a lap. A guess
  // that's far off gives large costs, which lose digits, so they're worked out twice.
  step = to_share(width)
  for _ in 0..2 {
    var cost = 0.0
    for index, bin in bins {
      cost += (ends[index + 1].slope + tau * tau * step) * step - bin.moment
      ends[index + 1].cost = cost
    }

    for edit end in ends {
      end.cost -= cost * to_share(end.shift)
      end.slope -= cost
    }
  }

  ends
}

// An upward kink pulls the cost below the line between the bin's ends, and most of all from the
// middle, where it does so by its size times a quarter of the width. All else pushes the cost up.
fn floor_of(bin: Bin, start: Sample, end: Sample) -> F64 {
  min(start.cost, end.cost) - bin.upward_kink * to_share(end.shift - start.shift) / 4.0
}

// Returns the meetings from `low` up to `high`, in order.
fn meetings_between(a: [Corner], b: [Corner], low: Ticks, high: Ticks) -> List<Meeting> {
  var meetings = List<Meeting>()
  for p in a {
    // A corner at the end of the lap is in the same place as one at its start, and comes just
    // before it. So the search is for the end, in place of the start.
    from = (p.at + low - 1).floor_mod(lap) + 1
    first = b.partition_point(q => q.at < from)
    for index in first..first + b.size {
      meeting = Meeting.of(p, b[if index < b.size { index } else { index - b.size }])
      if not (low <= meeting.shift < high) { break }
      meetings.push(meeting)
    }
  }

  meetings.sort_by_int(meeting => meeting.shift)
  meetings
}
