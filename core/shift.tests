import random

// Makes corners whose turns add up to one whole turn. With few slots, many of them coincide.
// Some are at the very end of the lap, as they are when a profile's last step is empty.
fn random_corners(edit rng: random.Rng, slots: Int) -> List<Corner> {
  var corners = List.filled_by(rng.between(2, 14), _ => {
    Corner { at: rng.below(slots + 1) * (lap / slots), turn: 6.0 * rng.float() - 3.0 }
  })

  excess = (corners.sum(corner => corner.turn) - tau) / F64(corners.size)
  for edit corner in corners { corner.turn -= excess }
  corners.sorted_by(corner => corner.at)
}

fn cost_at(a: [Corner], b: [Corner], shift: Int) -> F64 {
  a.sum(p => b.sum(q => {
    x = (F64(shift + p.at - q.at) / F64(lap)).floor_mod(1.0)
    p.turn * q.turn * x * (1.0 - x)
  }))
}

test "the best shift is found with more bins than one sort takes" {
  var rng = random.new(each(0..3))
  is_even = each(false, true)
  ring = List.filled_by(2, side => {
    count = 50 + side
    turns =
      List.filled_by(count, _ => if is_even { 1.0 + 1e-4 * rng.float() } else { rng.float() - 0.4 })
    List.filled_by(count, i => Corner { at: lap / count * i, turn: tau * turns[i] / turns.sum() })
  })

  expect_cheapest(ring[0], ring[1])
}

test "no meeting of two corners costs less than the best shift" (seed: u32) {
  var rng = random.new(seed)
  for slots in [8, 30, lap] {
    a = random_corners(edit rng, slots)
    expect_cheapest(a, random_corners(edit rng, slots))
  }
}

fn expect_cheapest(a: [Corner], b: [Corner]) {
  best = cost_at(a, b, Sweep.of(a, b).best_shift())
  for p in a {
    for q in b { expect best <= cost_at(a, b, q.at - p.at) + 1e-12 }
  }
}

// A fit's noise is at least 4e-14 times this total turn. Plain sums were off by 100 times that.
test "the cost of a gear against itself comes back to zero at each quarter of a lap" {
  (count, tooth) = (each(128, 1024, 4096), each(0.01, 1.3, 3.1))
  gear = List.filled_by(count, i => {
    Corner {
      at: lap / count * i,
      turn: tau / F64(count) + (if i % 2 == 0 { tooth } else { -tooth }),
    }
  })

  ends = bin_ends(fill_bins(gear, gear))
  for quarter in 1..4 {
    expect ends[ends.size / 4 * quarter].cost.abs() < 2e-15 * gear.sum(corner => corner.turn.abs())
  }
}
